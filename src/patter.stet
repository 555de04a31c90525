// Everything that's said and done in the bedroom, apart from the story itself.
import ./night { Outcome, too_sleepy_to_leave }
import ./objection { words_of }
import ./slips { Sleepiness, Slip, asleep }
import ./story/story
import ./version { Change, Version }
import ./words { Workday }

pub table arrival(today: Workday) -> Str {
  :accounts  => "Dad has spent all day with Linda from Accounts, looking for four pounds twenty."
  :printing  => "Dad has spent all day fighting the third-floor printer. He has toner on his ear."
  :meetings  => "Dad has been in meetings since nine, and Gary from Sales was in all of them."
  :commuting => "Dad's train was cancelled, and he has been on a bus for three hours."
}

pub fn recollection(agreed: Version) -> Text {
  told = words_of(story.tell(agreed).join(" "))
  favourites = agreed.changes_since(Version.book()).filter_map(change => match change {
    :swap(:beast, _) | :leave_out(_) => none
    :swap(_, word) if not told.has(word) => none  // Its line has since been skipped.
    :swap(_, word) => some("the {word}")
    :put_in(passage) => some("{passage.about}")
  })

  question = "'{story.title(agreed)}, again?"
  if favourites.is_empty() { return "{question} All right. Budge up.'" }
  "{question} The one with {favourites.last_items(2).join(" and ")}? All right. Budge up.'"
}

// How Dad looks, from the given sleepiness on.
pub table Droop | from: Int           | sign: Str {
  upright       | 0                   | "Dad is sitting up straight."
  yawning       | 400                 | "Dad yawns so widely that you can see his fillings."
  slumped       | 600                 | "Dad's glasses are sliding down his nose."
  lying_down    | too_sleepy_to_leave | "Dad lies down beside you, just to rest his back."
  nearly_gone   | 900                 | "The book is sinking towards Dad's face. He won't last much longer."
}

pub fn droop(sleepiness: Sleepiness) -> Droop {
  Droop.all.last_where(stage => stage.from <= sleepiness) else panic("the first stage starts at 0")
}

const meter_width = 10

pub fn meter(sleepiness: Sleepiness) -> Text {
  "z".repeat(sleepiness * meter_width / asleep).pad_end(meter_width, '.')
}

const excuses: List<Text> = [
  "That's what I said.",
  "I was just checking that you were listening.",
  "It's very small print.",
  "Nothing gets past you, does it?",
  "I wasn't asleep, I was blinking slowly.",
]

// `count` is how many times he has already been corrected tonight.
pub fn apology(slip: Slip, agreed: Version, count: Size) -> Text {
  excuse = excuses[count % excuses.size]
  match (slip.change, slip.cause) {
    (:swap(role, _), :page) => "'Quite right, {agreed.word(role)}. They've printed it wrong.'"
    (:swap(role, word), :work) => "'Did I say {word}? Sorry, {agreed.word(role)}. Long day.'"
    (:swap(role, _), _) => "'Mm? Yes, {agreed.word(role)}. {excuse}'"
    (:leave_out(passage), :page) =>
      "'Oh, the bit about {passage.about}. Funny, it isn't on the page.'"
    (:leave_out(passage), _) => "'Oh, the bit about {passage.about}. I was saving it for later.'"
    (:put_in(_), :page) => "'No, we never have that bit, do we? Who put that in?'"
    (:put_in(passage), _) => "'What's {passage.about} doing here? Sorry. Go home.'"
  }
}

// What the child thinks, since she knows the story by heart.
pub fn hint(change: Change, agreed: Version) -> Text {
  match change {
    :swap(role, word) => "He said '{word}'. It's supposed to be '{agreed.word(role)}'."
    :leave_out(passage) => "He has skipped the bit about {passage.about}."
    :put_in(passage) => "There isn't supposed to be a bit about {passage.about}."
  }
}

pub fn summary(change: Change, before: Version) -> Text {
  match change {
    :swap(role, word) => "It's '{word}' now, and not '{before.word(role)}'."
    :leave_out(passage) => "There's no bit about {passage.about}."
    :put_in(passage) => "There's a bit about {passage.about}."
  }
}

pub fn farewell(outcome: Outcome, has_kept_a_slip: Bool) -> Str {
  // She's only told to correct him more if she let a slip pass tonight.
  claim if result.contains("correct him") { has_kept_a_slip }

  match outcome {
    :dozed_off if has_kept_a_slip => """
      The book lands on Dad's face, and he begins to snore. He never got to 'The end'.
      Tomorrow you had better correct him a little more.
      """
    :dozed_off => """
      The book lands on Dad's face, and he begins to snore. He never got to 'The end'.
      Tomorrow you had better not send him back so often.
      """
    :stayed => """
      Dad closes the book, and then his eyes. By the time that Mum looks in, you are both fast
      asleep, and she puts the blanket over the pair of you. That's exactly how it goes.
      """
    :left => """
      Dad shuts the book and kisses the top of your head. He's awake enough to go and do a few
      emails. If you had let him drift a little more, he might have stayed.
      """
  }
}

test "Dad remembers the story by what has got into it" {
  expect recollection(Version.book()) == "'Mabel and the Dragon, again? All right. Budge up.'"
  ours =
    Version.book().after(:swap(:beast, "wagon")).after(:swap(:gift, "slug")).after(:put_in(:gary))
  expect recollection(ours)
    .starts_with("'Mabel and the Wagon, again? The one with the slug and Gary from Sales?")
}

test "Dad doesn't remember a rake that Mabel no longer packs" {
  ours = Version.book().after(:swap(:snack, "rake")).after(:leave_out(:packing))
  expect not recollection(ours).contains("rake")
}

test "a troll who stamped doesn't remind Dad of a stamp that Mabel no longer takes" {
  ours = Version.book().after(:swap(:light, "stamp")).after(:leave_out(:lighting))
  expect not recollection(ours).contains("stamp")
}

test "Dad remembers a new word unless the line that brings it in is left out" {
  for word in words.vocabulary {
    if word.origin is :book or word.role is :beast { continue }  // The beast is in the title.
    for passage in version.Passage.all {
      ours = Version.book().after(:swap(word.role, word.text)).after(:leave_out(passage))
      is_gone = (word.role, passage) is (:snack, :packing) | (:light, :lighting)
      expect recollection(ours).contains("The one with the {word.text}?") != is_gone
    }
  }
}

test "the meter shows eight z's from the moment that Dad is too sleepy to leave" {
  expect meter(799) == "zzzzzzz..." and droop(799) == :slumped
  expect meter(800) == "zzzzzzzz.." and droop(800) == :lying_down
}
