// The wording of everything that's said and done in the bedroom, apart from the story itself, in
// the order of a night.
import ./layout { paragraph }
import ./night { Outcome, WhisperVerdict, too_sleepy_to_leave }
import ./objection { Verdict }
import ./reply { words_of }
import ./slips { Sleepiness, Slip, asleep }
import ./story/plot { Ending }
import ./story/story
import ./version { Change, Version }
import ./whisper { spelling }
import ./words { Workday }

// Settling down

pub const help = """
  Dad reads a line at a time, and gets sleepier as he goes. After each line:

    Enter        let it pass. If he slipped, that's how it goes from now on
    dragon!      give him the right word, which wakes him a little
    no!          object to a line that he has skipped, or made up
    whisper pug  put a slip into his head for later, three times a night
    again        have him go back a line, which makes him sleepier
    think        remember how this line is supposed to go
    hints        have his slips pointed out, or stop having them pointed out
    ours, book   read the version agreed so far, or the original
    help, quit   see this again, or stop for tonight

  At ten z's he's asleep. Get him to the end with eight or nine, and he'll stay.

  """

pub fn welcome(earlier_nights: Size) -> Text {
  instructions = if earlier_nights == 0 { help } else { "Press Enter to listen, or type help.\n" }
  "THAT'S NOT HOW IT GOES: night {earlier_nights + 1}\n\n{instructions}"
}

pub table arrival(today: Workday) -> Str {
  :accounts  => "Dad has spent all day with Linda from Accounts, looking for four pounds twenty."
  :printing  => "Dad has spent all day fighting the third-floor printer. He has toner on his ear."
  :meetings  => "Dad has been in meetings since nine, and Gary from Sales was in all of them."
  :commuting => "Dad's train was cancelled, and he has been on a bus for three hours."
}

pub fn recollection(agreed: Version) -> Text {
  told = words_of(story.tell(agreed).join(" "))
  favourites = agreed.changes_since(Version.book()).filter_map(change => match change {
    :swap(:beast, _) | :leave_out(_) => none
    :swap(_, word) if not told.has(word) => none  // Its line has since been skipped.
    :swap(_, word) => some("the {word}")
    :put_in(passage) => some("{passage.about}")
  })

  question = "'{story.title(agreed)}, again?"
  if favourites.is_empty() { return "{question} All right. Budge up.'" }
  "{question} The one with {favourites.last_items(2).join(" and ")}? All right. Budge up.'"
}

// While Dad reads

const meter_width = 10

pub fn meter(sleepiness: Sleepiness) -> Text {
  "z".repeat(sleepiness * meter_width / asleep).pad_end(meter_width, '.')
}

// How Dad looks, from the given sleepiness on.
pub table Droop | from: Int           | sign: Str {
  upright       | 0                   | "Dad is sitting up straight."
  yawning       | 400                 | "Dad yawns so widely that you can see his fillings."
  slumped       | 600                 | "Dad's glasses are sliding down his nose."
  lying_down    | too_sleepy_to_leave | "Dad lies down beside you, just to rest his back."
  nearly_gone   | 900                 | "The book is sinking towards Dad's face. He won't last much longer."
}

pub fn droop(sleepiness: Sleepiness) -> Droop {
  Droop.all.last_where(stage => stage.from <= sleepiness) else panic("the first stage starts at 0")
}

pub fn Droop.warning(self, lines_left: Int) -> Text {
  "{@sign} {lines_left.with_noun("line", "lines")} to go."
}

pub const straying_eye = "Dad's eye strays to what's printed on the page."

// What the child thinks, since she knows the story by heart.
pub fn hint(change: Change, agreed: Version) -> Text {
  match change {
    :swap(role, word) => "He said '{word}'. It's supposed to be '{agreed.word(role)}'."
    :leave_out(passage) => "He has skipped the bit about {passage.about}."
    :put_in(passage) => "There isn't supposed to be a bit about {passage.about}."
  }
}

pub table hints_switched(are_on: Bool) -> Str {
  true  => "Hints are on."
  false => "Hints are off."
}

pub fn thought(agreed_line: Str) -> Text { "It goes: {agreed_line}" }

// After an objection

// `slip` is the one that was waiting, and `corrections` is how many he had already had tonight.
pub fn answer(verdict: Verdict, slip: Slip?, agreed: Version, corrections: Size) -> Text {
  match verdict {
    :right => apology(slip else panic("only a slip can be put right"), agreed, corrections)
    :misremembered(role) if slip?.change is some(:swap(slipped, _)) and slipped == role =>
      "'No... that's not how we tell it, either.'"
    :misremembered(role) => {
      word = agreed.word(role)
      "'You mean the {word}. It's always been the {word}.'"
    }
    :unclear => "'Mm? How does it go, then?'"
    :no_slip => "'That IS how it goes. I could read it in my sleep.'"
    :chatter => "'Mm-hm.'"
  }
}

// The aside that follows Dad's answer.
pub fn advice(verdict: Verdict) -> Str? {
  match verdict {
    :unclear => "Tell him, or think, or let it pass."
    :chatter => "Enter lets it pass. To object, say 'no!' or the right word. Or type help."
    :right | :misremembered(_) | :no_slip => none
  }
}

const excuses: List<Text> = [
  "That's what I said.",
  "I was just checking that you were listening.",
  "It's very small print.",
  "Nothing gets past you, does it?",
  "I wasn't asleep, I was blinking slowly.",
]

fn apology(slip: Slip, agreed: Version, corrections: Size) -> Text {
  excuse = excuses[corrections % excuses.size]
  match (slip.change, slip.cause) {
    (:swap(role, _), :page) => "'Quite right, {agreed.word(role)}. They've printed it wrong.'"
    (:swap(role, word), :work) => "'Did I say {word}? Sorry, {agreed.word(role)}. Long day.'"
    (:swap(role, _), _) => "'Mm? Yes, {agreed.word(role)}. {excuse}'"
    (:leave_out(passage), :page) =>
      "'Oh, the bit about {passage.about}. Funny, it isn't on the page.'"
    (:leave_out(passage), _) => "'Oh, the bit about {passage.about}. I was saving it for later.'"
    (:put_in(_), :page) => "'No, we never have that bit, do we? Who put that in?'"
    (:put_in(passage), _) => "'What's {passage.about} doing here? Sorry. Go home.'"
  }
}

// After a whisper

pub fn in_his_ear(whispers: [Change]) -> Text {
  if whispers.is_empty() { return "There's nothing in Dad's ear." }
  "In Dad's ear: {whispers.map(spelling).join(", ")}."
}

pub const whisper_not_caught = "Dad doesn't catch that. Try 'whisper pug' or 'whisper no scarf'."

pub fn whisper_answer(verdict: WhisperVerdict, change: Change, may_wait: Bool) -> Text {
  match verdict {
    :already_agreed => "That's how it goes already."
    :as_printed => "You can't whisper the book back."
    :already_waiting => "That's in his ear already."
    :too_many => "That's enough whispering for one night."
    :accepted => {
      text = "You whisper '{spelling(change)}' in Dad's ear."
      if may_wait { "{text} It may have to wait for another night." } else { text }
    }
  }
}

// The end of the night

pub const tiptoeing_out = "Your eyes close first. Dad tiptoes out, and treads on a brick."
pub const last_mumble = "'And then... the... mmf.'"

pub fn farewell(outcome: Outcome, has_kept_a_slip: Bool) -> Text {
  // She's only told to correct him more if she let a slip pass tonight.
  claim if result.contains("correct him") { has_kept_a_slip }

  match outcome {
    :dozed_off => "The book lands on Dad's face, and he begins to snore. He never got to 'The end'. "
      + "Tomorrow you had better "
      + if has_kept_a_slip { "correct him a little more." } else { "not send him back so often." }
    :stayed =>
      "Dad closes the book, and then his eyes. By the time that Mum looks in, you are both "
        + "fast asleep, and she puts the blanket over the pair of you. That's exactly how it goes."
    :left => "Dad shuts the book and kisses the top of your head. He's awake enough to go and do a "
      + "few emails. If you had let him drift a little more, he might have stayed."
  }
}

pub fn what_changed(before: Version, now: Version) -> Text {
  changes = now.changes_since(before)
  if changes.is_empty() { return "\nThe story goes just as it did before.\n" }

  var text = "\nThis is how it goes from now on:\n"
  for change in changes { text += paragraph("  - ", summary(change, before)) }
  text
}

fn summary(change: Change, before: Version) -> Text {
  match change {
    :swap(role, word) => "It's '{word}' now, and not '{before.word(role)}'."
    :leave_out(passage) => "There's no bit about {passage.about}."
    :put_in(passage) => "There's a bit about {passage.about}."
  }
}

// The endings that she hasn't heard take turns to be hinted at.
pub fn endings_so_far(tonights: Ending, heard: Set<Ending>, earlier_nights: Size) -> Text {
  var text = "\nTonight's ending was '{tonights.title}'."
  text += " You have heard {heard.size} of the {Ending.all.size}.\n"
  unheard = Ending.all.filter(ending => not heard.has(ending))
  if unheard.size > 0 {
    text += paragraph("", unheard[earlier_nights % unheard.size].hint)
  }

  text
}

test "Dad remembers the story by what has got into it" {
  expect recollection(Version.book()) == "'Mabel and the Dragon, again? All right. Budge up.'"
  ours =
    Version.book().after(:swap(:beast, "wagon")).after(:swap(:gift, "slug")).after(:put_in(:gary))
  expect recollection(ours)
    .starts_with("'Mabel and the Wagon, again? The one with the slug and Gary from Sales?")
}

test "Dad doesn't remember a rake that Mabel no longer packs" {
  ours = Version.book().after(:swap(:snack, "rake")).after(:leave_out(:packing))
  expect not recollection(ours).contains("rake")
}

test "a troll who stamped doesn't remind Dad of a stamp that Mabel no longer takes" {
  ours = Version.book().after(:swap(:light, "stamp")).after(:leave_out(:lighting))
  expect not recollection(ours).contains("stamp")
}

test "Dad remembers a new word unless the line that brings it in is left out" {
  for word in words.vocabulary {
    if word.origin is :book or word.role is :beast { continue }  // The beast is in the title.
    for passage in version.Passage.all {
      ours = Version.book().after(:swap(word.role, word.text)).after(:leave_out(passage))
      is_gone = (word.role, passage) is (:snack, :packing) | (:light, :lighting)
      expect recollection(ours).contains("The one with the {word.text}?") != is_gone
    }
  }
}

test "the meter shows eight z's from the moment that Dad is too sleepy to leave" {
  expect meter(799) == "zzzzzzz..." and droop(799) == :slumped
  expect meter(800) == "zzzzzzzz.." and droop(800) == :lying_down
}
