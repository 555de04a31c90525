import ./helpers { any_version, first_changed_line, version_with }
import ./reply { words_of }
import ./slips { Slip }
import ./story/story
import ./version { Change, Version, all_changes }
import ./whisper { spelling }
import ./words { vocabulary }

fn after_listening(before: Memory, seed: Int, lines: Int) -> Bedroom {
  var room = Bedroom(before, random.new(seed))
  for _ in 0..lines { _ = room.respond("") }
  room
}

// A first night on which Dad has just said "wagon", and nothing else has been kept.
fn at_the_wagon() -> Bedroom {
  room = after_listening(Memory {}, 35, 5)
  expect room.reading().contains("green wagon") and room.memory() == Memory { nights: 1 }
  room
}

fn at_linda() -> Bedroom {
  room = after_listening(Memory {}, 155, 13)
  expect room.night.slip?.change == :put_in(:linda)
  room
}

// The start of a night, with any version and any workday.
fn any_night(seed: Int) -> Bedroom {
  Bedroom(Memory { nights: seed.floor_mod(4), agreed: any_version(seed) }, random.new(seed))
}

// The room after each line of a drawn night.
fn moments_of_a_night(seed: Int) -> List<Bedroom> {
  var room = any_night(seed)
  var moments = List<Bedroom>()
  while not room.is_over() {
    moments.push(room)
    _ = room.respond("")
  }

  moments
}

// What would be printed for this reply, and how the night would then stand.
fn Bedroom.effect_of(self, typed: Str) -> (Text, Memory, Size, Slip?) {
  var room = copy self
  reply = room.respond(typed)
  (reply, room.memory(), room.night.at, room.night.slip)
}

// The reply that corrects Dad's slip, which is the agreed word or else "no".
fn Bedroom.correction(self) -> Str {
  if @night.slip?.change is some(:swap(role, _)) { @night.agreed.word(role) } else { "no" }
}

test "a slip that's let pass is in the very next line" {
  var room = at_the_wagon()
  expect room.respond(each("", "  ", "Yes!", "keep it")).contains("wheel ruts")
  expect room.respond("no, it's a dragon").contains("It's always been the wagon.")
  expect room.respond("ours").starts_with("Mabel and the Wagon")
  expect room.respond("book").starts_with("Mabel and the Dragon")
  expect room.respond("quit").contains("It's 'wagon' now, and not 'dragon'.")
  expect room.is_over()
}

test "Dad asks for the word, and then reads the line again" {
  var room = at_the_wagon()
  expect room.respond("That's not how it goes!").contains("How does it go, then?")
  expect room.respond("flagon").contains("not how we tell it")
  expect room.respond("think").contains("green dragon")
  expect room.respond("dragon").ends_with("It had been stolen by a great green dragon.\n")
  expect room.respond("dragon").contains("That IS how it goes")
  expect room.respond("").contains("scorch marks")
}

test "a slip isn't kept until it's let pass" {
  var room = at_the_wagon()
  _ = room.respond(each("quit", "!", "...", "?", "ours", "think", "again", "🐉", "no"))
  expect room.memory().agreed.word(:beast) == "dragon"
}

test "on a later night, the book's own word is a slip that can be corrected" {
  var first = at_the_wagon()
  _ = first.respond("")
  var strays = 0
  for seed in 0..40 {
    var room = Bedroom(first.memory(), random.new(seed)), reply = ""
    for _ in 0..5 { reply = room.respond("") }
    expect reply.contains("eye strays") == reply.contains("green dragon")
    if reply.contains("green dragon") {
      strays += 1
      expect room.respond("wagon").contains("They've printed it wrong.")
    }
  }

  expect 0 < strays < 15
}

test "Dad's eye is seen to stray on the very first line too" {
  agreed = version_with([:swap(:hero, "moose")])
  opening = Bedroom(Memory { nights: 2, agreed }, random.new(16)).opening()
  expect opening.contains("brave mouse")
  expect opening.contains("eye strays")
}

test "'no, we skip that bit' takes back a line that we had agreed to leave out" {
  agreed = version_with([:leave_out(:packing)])
  var room = after_listening(Memory { nights: 1, agreed }, 1, 7)
  expect room.reading().contains("She packed a cake")
  expect room.respond(each("no, we skip that bit", "no—we skip that bit", "No…")) == """
    Dad zz........  'No, we never have that bit, do we? Who put that in?'
    Dad zz........  She put on the red scarf that Granny had knitted.

    """
  expect room.memory().agreed == agreed
}

test "'you made that up' sends Linda home, and 'you skipped a bit' doesn't" {
  var room = at_linda()
  expect room.respond("you skipped a bit").contains("How does it go, then?")
  expect room.respond("you made that up") == """
    Dad zzz.......  'What's Linda from Accounts doing here? Sorry. Go home.'
    Dad zzz.......  High up on the tallest tree sat a wise old owl.

    """
  expect room.memory().agreed == version_with([])
}

test "'I don't mind' lets Linda stay" {
  var room = after_listening(Memory {}, 155, 12)
  expect room.respond("Why not").contains("Behind a tree stood Linda")
  expect room.respond("I don't mind.").contains("sat a wise old towel.")
  expect room.memory().agreed == version_with([:put_in(:linda)])
}

test "'skip it' leaves a skipped line waiting" {
  var room = after_listening(Memory {}, 1, 7)
  expect room.respond("skip it") == """
    Dad zz........  'Mm-hm.'
        (Enter lets it pass. To object, say 'no!' or the right word. Or type help.)

    """
  expect room.respond("What happens next?")
    == "Dad zzz.......  She took her little lamp, to light the way.\n"
  expect room.memory().agreed == version_with([:leave_out(:packing)])
}

test "'skip it' sends Linda home" {
  var room = at_linda()
  expect room.respond("Skip it!").contains("Sorry. Go home.")
  expect room.memory().agreed == version_with([])
}

fn any_spelling(phrase: Str, edit rng: Rng) -> Text {
  apostrophes = ["'", "’", "‘", ""]
  var typed = ""
  for letter in phrase.replace("'", apostrophes[rng.below(apostrophes.size)]).chars {
    typed += if rng.below(2) == 0 { "{letter}".upper_ascii() } else { "{letter}" }
  }

  for _ in 0..rng.below(4) { typed += [".", "!", "?"][rng.below(3)] }
  typed
}

test "on any line, consent does just what Enter does" (seed: Int) {
  var rng = random.new(seed)
  for room in moments_of_a_night(seed) {
    enter = room.effect_of("")
    for consent in ["i don't mind", "why not", "what happens next"] {
      expect room.effect_of(any_spelling(consent, edit rng)) == enter
    }
  }
}

test "on any line, 'skip it' is a 'no!', except where he has already skipped" (seed: Int) {
  var rng = random.new(seed)
  for room in moments_of_a_night(seed) {
    meaning = if room.night.slip?.change is some(:leave_out(_)) { "I love you" } else { "no!" }
    expect room.effect_of(any_spelling("skip it", edit rng)) == room.effect_of(meaning)
  }
}

test "on any line, it makes no difference if the keyboard curls the punctuation" (seed: Int) {
  var rng = random.new(seed)
  for room in moments_of_a_night(seed) {
    role = if room.night.slip?.change is some(:swap(slipped, _)) {
      slipped
    } else {
      words.Role.beast
    }

    word = room.night.agreed.word(role)
    replies: List<Text> = [
      "{word}...",
      "it isn't '{word}'",
      "no--{word}",
      "don't skip it",
      "I don't mind...",
      "why not...",
      "skip it...",
      "ok...",
      "...",
    ]
    plain = replies[rng.below(replies.size)]
    curled = plain.replace(" '", " ‘").replace("'", "’").replace("...", "…").replace("--", "—")
    expect room.effect_of(curled) == room.effect_of(plain)
  }
}

test "on any slip, Enter keeps it, and 'no!' or the right word takes it back" (seed: Int) {
  for room in moments_of_a_night(seed) {
    change = room.night.slip?.change else continue
    agreed = room.night.agreed
    expect room.effect_of("").1.agreed == agreed.after(change)

    (_, remembered, at, waiting) = room.effect_of("{room.correction()}!")
    expect remembered.agreed == agreed and at == room.night.at and waiting is none
  }
}

const after_mm_hm =
  "    (Enter lets it pass. To object, say 'no!' or the right word. Or type help.)\n"

test "on any line, an answer only offers Enter as letting it pass, and 'Mm-hm.' gives nothing away" (
  seed: Int,
  noise: Text,
) {
  replies: List<Text> = ["I love you", "leave her out", "skip it", "no!", "flagon", "ok?", noise]
  for room in moments_of_a_night(seed) {
    expect room.effect_of("I love you").0.contains("'Mm-hm.'")
    for typed in replies {
      answer = room.effect_of(typed).0
      for line in answer.lines() {
        if line.contains("Enter") { expect line.contains("it pass") }
      }

      if answer.contains("Mm-hm") { expect answer == room.dad("'Mm-hm.'") + after_mm_hm }
    }
  }
}

fn story_words_in(text: Str) -> Set<Text> {
  Set.of(words_of(text).filter(word => words.role_of(word) is not none))
}

test "Dad's apology and the hint give the agreed word, and not the book's" (seed: Int) {
  for room in moments_of_a_night(seed) {
    some(:swap(role, spoken)) = room.night.slip?.change else continue
    agreed = room.night.agreed.word(role)
    expect room.reading().ends_with("(He said '{spoken}'. It's supposed to be '{agreed}'.)\n")

    (apology, _) = room.effect_of(agreed).0.cut_text("\nDad ")
    expect story_words_in(apology).difference(Set.of(["{spoken}"])) == Set.of(["{agreed}"])
  }
}

test "on any line, Dad's eye is seen to stray just when he goes back to the book" {
  for seed in 0..60 {
    var room = Bedroom(Memory { nights: seed, agreed: any_version(seed) }, random.new(seed))
    var printed = room.opening()
    while not room.is_over() {
      undoings = version_with([]).changes_since(room.night.agreed)
      goes_back = room.night.slip is some(slip) and undoings.has(slip.change)
      expect printed.contains("eye strays") == goes_back
      printed = room.respond("")
    }
  }
}

test "the night ends with each slip that was kept, set against what was agreed before" {
  before = version_with([:swap(:beast, "flagon"), :leave_out(:mat)])
  after = before.after(:swap(:beast, "wagon")).after(:leave_out(:scarf)).after(:put_in(:linda))
  var room = Bedroom(Memory { agreed: before }, random.new(1))
  room.night = Night(after, :accounts, random.new(1))
  expect room.respond("quit").ends_with("""
    This is how it goes from now on:
      - It's 'wagon' now, and not 'flagon'.
      - There's no bit about Granny's scarf.
      - There's a bit about Linda from Accounts.

    """)
}

test "'ours' prints every word of the agreed story" (seed: Int) {
  agreed = any_version(seed)
  told = [story.title(agreed)] + story.tell(agreed)
  expect layout.whole_story(agreed).words().list() == told.join(" ").words().list()
}

test "a phrase only counts as the whole reply" {
  added = at_linda()
  protest =
    each("why not the owl?", "no, I don't mind", "I don't mind Linda", "?why not", "what happens")
  expect added.effect_of(protest) == added.effect_of("no!")
  expect added.effect_of(each("ok?", "yes?", "??")) == added.effect_of("I love you")
  expect added.effect_of("don't skip it") == added.effect_of("you skipped a bit")

  skipped = after_listening(Memory {}, 1, 7)
  expect skipped.effect_of(each("don't skip it", "no, skip it")) == skipped.effect_of("no!")
}

test "hints are on until an ending has been heard, and can be switched" {
  var room = at_the_wagon()
  expect not room.respond("hints").contains("dragon")
  expect room.respond("hints").contains("It's supposed to be 'dragon'.")
  expect not Bedroom(Memory { endings: Set.of([Ending.lodger]) }, random.new(1)).shows_hints
}

test "an ending only counts if Dad gets to the end" {
  corrects = each(true, false)
  var room = Bedroom(Memory {}, random.new(1)), last = ""
  while not room.is_over() {
    if corrects { _ = room.respond(room.night.agreed_line()) }
    last = room.respond("")
  }

  expect last.contains("The end.") == corrects
  expect last.contains("'The Night Light'. You have heard 1 of the 8.") == corrects
  expect room.memory().endings.is_empty() != corrects
}

test "whatever is typed, the reply is whole lines that fit a terminal" (
  seed: Int,
  nights: u8,
  typed: List<Text>,
) {
  var room = Bedroom(Memory { nights, agreed: any_version(seed) }, random.new(seed))
  var replies: List<Text> = [room.opening()], remaining = copy typed
  while not room.is_over() {
    replies.push(room.respond(remaining.pop() else "think"))
    if not room.is_over() { replies.push(room.respond("")) }
  }

  for reply in replies {
    expect reply.ends_with("\n") and reply.lines().all(line => line.size < 80)
  }
}

test "each whisper is answered with one aside" {
  var room =
    Bedroom(Memory { nights: 1, agreed: version_with([:swap(:beast, "wagon")]) }, random.new(1))
  not_caught = "Dad doesn't catch that. Try 'whisper pug' or 'whisper no scarf'."
  exchanges: List<(Text, Text)> = [
    ("whisper", "There's nothing in Dad's ear."),
    ("whisper dragon", "You can't whisper the book back."),
    ("whisper wagon", "That's how it goes already."),
    ("whisper scarf", "That's how it goes already."),
    ("whisper aardvark", not_caught),
    ("whisper no lamp", not_caught),
    ("whisper lamb pug", not_caught),
    (
      "Whisper: a MOOSE!",
      "You whisper 'moose' in Dad's ear. It may have to wait for another night.",
    ),
    ("whisper audit", "You whisper 'audit' in Dad's ear. It may have to wait for another night."),
    ("whisper sock", "You whisper 'socks' in Dad's ear."),
    ("whisper pug", "That's enough whispering for one night."),
    ("whisper moose", "That's in his ear already."),
    ("whisper", "In Dad's ear: moose, audit, socks."),
  ]
  for (typed, answer) in exchanges { expect room.respond(typed) == "    ({answer})\n" }
}

test "a long answer to a whisper is wrapped like any other aside" {
  var room = Bedroom(Memory {}, random.new(1))
  expect room.respond("whisper escalator")
    == "    (You whisper 'escalator' in Dad's ear. It may have to wait for another\n    night.)\n"
}

test "on any line, a whisper neither corrects it nor lets it pass" (seed: Int, noise: Text) {
  for before in moments_of_a_night(seed) {
    var room = copy before
    rests: List<Text> = ["", before.correction(), "yes", "quit", "pug", "no scarf", noise]
    for rest in rests {
      expect room.respond("whisper {rest}").starts_with("    (")
      expect room.night.agreed == before.night.agreed and room.reading() == before.reading()
      expect room.night.sleepiness == before.night.sleepiness and not room.is_over()
    }
  }
}

test "the help has whispering after 'no!', and then 'again'" {
  var room = Bedroom(Memory {}, random.new(1))
  expect each(room.opening(), room.respond("help")).contains(
    "  no!          object to a line that he has skipped, or made up\n"
      + "  whisper pug  put a slip into his head for later, three times a night\n"
      + "  again        have him go back a line, which makes him sleepier\n  think "
  )
}

test "a whisper stops waiting once that slip is kept or corrected, even if Dad thought of it first" {
  var room = at_the_wagon()
  expect room.respond("whisper wagon").contains("It may have to wait")
  reply = each("", "dragon!", "no!", "quit")
  _ = room.respond(reply)
  expect room.memory().whispers.is_empty() == (reply is "" | "dragon!")
}

test "a word that replaces the one that Dad has just said waits for another night" {
  var room = Bedroom(Memory { whispers: [:swap(:hero, "moose")] }, random.new(1))
  _ = room.respond("whisper grouse")
  _ = room.respond("")
  expect room.memory().agreed.word(:hero) == "moose"
  expect Bedroom(room.memory(), random.new(1)).opening().contains("brave grouse")
}

test "until Dad makes a whispered slip, the night goes as it would have" (seed: Int) {
  var rng = random.new(seed)
  var quiet = any_night(seed), room = any_night(seed)
  while not room.is_over() {
    _ = room.respond("whisper {spelling(all_changes[rng.below(all_changes.size)])}")
    printed = room.respond("")
    if room.night.slip is some(slip) and room.night.whispers.has(slip.change) { break }
    expect printed == quiet.respond("")
  }
}

// The rules for whispers, written plainly and apart from the code that they check.
data ModelEar {
  waiting: List<Change> = [],
  accepted_tonight: Int = 0,
  read_tonight: Set<Int> = Set(),
}

// The line on which Dad would make this slip tonight, if there is one.
fn line_for(change: Change, night: Night) -> Int? {
  origin = match change {
    :swap(_, text) => vocabulary.first_where(word => word.text == text)?.origin
    :put_in(passage) => some(passage.origin)
    :leave_out(_) => none
  }

  if origin is some(:work(day)) and day != night.today { return none }

  first_changed_line(story.tell(night.agreed), story.tell(night.agreed.after(change)))
}

fn alters(change: Change, ours: Version) -> Bool { ours.after(change).changes_since(ours).size > 0 }

fn ModelEar.hear(edit self, change: Change, night: Night) -> Text {
  if not alters(change, night.agreed) { return "That's how it goes already." }
  if not alters(change, Version.book()) { return "You can't whisper the book back." }
  if @waiting.has(change) { return "That's in his ear already." }
  if @accepted_tonight == 3 { return "That's enough whispering for one night." }

  if change is :swap(role, _) {
    @waiting = @waiting.filter(other => not (other is :swap(same, _) and same == role))
  }

  @waiting.push(change)
  @accepted_tonight += 1
  is_ahead = line_for(change, night) is some(at) and not @read_tonight.has(at)
  "You whisper '{spelling(change)}' in Dad's ear."
    + if is_ahead { "" } else { " It may have to wait for another night." }
}

// These fall on the same few lines, so they often get in each other's way.
const crowded_changes: List<Change> = all_changes.filter(
  change => change is :put_in(_) | :leave_out(_) | :swap(:snack | :light | :guide, _)
)

test "over a week of nights, whispers go as the model says" (seed: Int) {
  says_again = each(false, true)
  var rng = random.new(seed), model = ModelEar {}, remembered = Memory { agreed: any_version(seed) }
  for _ in 0..7 {
    var room = Bedroom(remembered, random.new(rng.below(1000)))
    model = ModelEar { waiting: model.waiting }
    while not room.is_over() {
      made = room.night.slip?.change
      due = model.waiting.first_where(change => line_for(change, room.night) == room.night.at)
      if model.read_tonight.has(room.night.at) {
        expect made is none
      } else if due is some(oldest) {
        expect made == oldest
      }

      model.read_tonight.add(room.night.at)

      while rng.below(4) == 0 {
        choices = if rng.below(2) == 0 { all_changes } else { crowded_changes }
        wanted = choices[rng.below(choices.size)]
        answer = model.hear(wanted, room.night)
        expect room.respond("whisper {spelling(wanted)}") == aside(answer)
      }

      if rng.below(40) == 0 {
        _ = room.respond("quit")
      } else if says_again and made is none and room.night.at > 0 and rng.below(3) == 0 {
        _ = room.respond("again")
      } else {
        if rng.below(2) == 0 { _ = room.respond(room.night.agreed_line()) }
        _ = room.respond("")
        model.waiting = model.waiting.filter(change => change != made)
      }

      expect room.memory().whispers == model.waiting
    }

    remembered = room.memory()
  }
}

test "Dad goes back to a kept slip as the agreed line, and insists on it" {
  var room = at_the_wagon()
  _ = room.respond("")
  expect room.respond("again") == "Dad zz........  It had been stolen by a great green wagon.\n"
  expect room.respond("dragon!").contains("It's always been the wagon.")
  expect room.respond("").contains("wheel ruts")
}

test "'again' repeats a slip with its hint, but Dad's eye isn't seen to stray twice" {
  var room =
    Bedroom(Memory { nights: 2, agreed: version_with([:swap(:hero, "moose")]) }, random.new(16))
  expect room.respond("again") == """
    Dad z.........  Once upon a time there was a small, brave mouse called Mabel.
        (He said 'mouse'. It's supposed to be 'moose'.)

    """
}

test "a whisper for a line that Dad has gone back over is for another night" {
  var room = after_listening(Memory {}, 155, 6)
  for _ in 0..2 { _ = room.respond("again") }
  expect room.respond("whisper wagon").contains("It may have to wait for another night.")
  expect room.respond("").ends_with("great green dragon.\n")
  expect after_listening(room.memory(), 155, 5).reading().contains("great green wagon.")
}

test "Dad can doze off on the way back, and then no ending counts" {
  var room = after_listening(Memory {}, 155, 2), reply = ""
  while not room.is_over() {
    reply = room.respond(if room.night.at == 2 { "" } else { "again" })
  }

  expect room.night.at == 2 and room.night.outcome == :dozed_off
  expect reply.starts_with("Dad zzzzzzzzzz  'And then... the... mmf.'\n")
  expect room.memory() == Memory { nights: 1 }
}

test "an 'again' that Dad can't go back for makes no difference to the night" (seed: Int) {
  var quiet = any_night(seed), room = any_night(seed)
  var printed = room.opening()
  while not room.is_over() {
    if room.night.at == 0 or room.night.slip is not none {
      repeated = room.respond("again")
      expect repeated.starts_with("Dad ") and printed.ends_with(repeated)
    }

    printed = room.respond("")
    expect printed == quiet.respond("") and room.memory() == quiet.memory()
  }
}

test "however Dad is sent to sleep, the advice goes by whether a slip was let pass tonight" (
  seed: Int,
) {
  slips_to_keep = each(0, 1, 3)
  var rng = random.new(seed), kept = 0, last = ""
  var room = any_night(seed)
  while not room.is_over() {
    if room.night.slip is none {
      goes_back = room.night.lines_left() <= 2 or rng.below(3) == 0
      last = room.respond(if goes_back { "again" } else { "" })
    } else if kept < slips_to_keep and room.night.lines_left() > 2 and rng.below(2) == 0 {
      kept += 1
      last = room.respond("")
    } else {
      _ = room.respond(room.night.agreed_line())
    }
  }

  advice = if kept > 0 { "correct him a little more" } else { "not send him back so often" }
  expect last.replace("\n", " ").contains("'The end'. Tomorrow you had better {advice}.  ")
  expect last.contains("correct him") == (kept > 0)
}
