// Holds the story's text, in many versions, to the list in test/consequences.txt.
import random
import /src/helpers { any_version, words_in }
import /src/version { Passage, Version, all_changes }
import /src/words { Role, vocabulary }
import ./plot { Plot }
import ./story { tell }

// The names that the list can use: each agreed word and line, and what follows from several. This
// is written apart from Plot, so that it can judge that too.
fn facts_of(ours: Version) -> Set<Text> {
  var facts = Set<Text>()
  for role in Role.all { facts.add(ours.word(role)) }
  for passage in Passage.all {
    if ours.tells(passage) { facts.add(passage.name) }
  }

  if not ours.tells(:packing) { _ = facts.swap_remove(ours.word(:snack)) }
  if not ours.tells(:lighting) { _ = facts.swap_remove(ours.word(:light)) }

  for (name, condition) in derived_facts {
    if holds(condition, facts) { facts.add(name) }
  }

  facts
}

// A name that has two rows holds if either does.
const derived_facts: List<(Text, Text)> = [
  ("wet", "coat -moose -towel"),
  ("wet", "fountain -bus -towel"),
  ("cold", "wet/-scarf -towel"),
  ("cold", "-packing -linda -towel"),
  ("refund", "audit linda"),
  ("helpless", "-lighting -refund"),
  ("helpless", "ramp -wagon -refund"),
]

fn holds(condition: Str, facts: Set<Text>) -> Bool {
  condition.words().all(
    choices => choices.split('/')
      .any(name => facts.has(name.trim_prefix("-")) != name.starts_with("-"))
  )
}

// The spaces at each end make `contains` match whole words.
fn spaced(words: [Text]) -> Text { " {words.join(" ")} " }

data Consequence { condition: Text, phrase: Text }

fn read_consequences(list: Str) -> List<Consequence> {
  var found = List<Consequence>()
  for row in list.lines() {
    if row.is_empty() or row.starts_with("#") { continue }
    (condition, some(phrases)) = row.cut(':') else panic("each row has a colon")
    for phrase in phrases.split(',') {
      found.push(Consequence { condition, phrase: spaced(words_in(phrase)) })
    }
  }

  found
}

const list_bytes: [u8] = embed "../../test/consequences.txt"
const consequences: List<Consequence> = read_consequences(list_bytes.utf8_lossy())

// The story's lines as the list would write them, with each agreed word replaced by its role.
fn plain_lines(ours: Version) -> List<Text> {
  roles = Map.of(Role.all, role => ("{ours.word(role)}", role.name.upper_ascii()))
  tell(ours)
    .map(line => spaced(words_in(line.lower_ascii()).map(word => roles.get(word) else word)))
}

fn mistakes_in(ours: Version) -> List<Text> {
  facts = facts_of(ours)
  text = plain_lines(ours).join("\n")
  consequences.filter_map(
    entry => match (holds(entry.condition, facts), text.contains(entry.phrase)) {
      (true, false) => some("'{entry.phrase.trim()}' is missing, despite: {entry.condition}")
      (false, true) => some("'{entry.phrase.trim()}' is told without: {entry.condition}")
      else => none
    }
  )
}

// Unlike `any_version`, this favours no word, so that rare pairs and triples turn up.
fn shuffled_version(seed: Int) -> Version {
  var rng = random.new(seed), ours = Version.book()
  for role in Role.all {
    choices = vocabulary.filter(word => word.role == role)
    ours = ours.after(:swap(role, choices[rng.below(choices.size)].text))
  }

  for passage in Passage.all {
    ours = ours.after(if rng.below(2) == 0 { :put_in(passage) } else { :leave_out(passage) })
  }

  ours
}

const sample_size = 400

test "a scene tells of a thing exactly when the agreed version brings it" (seed: Int) {
  expect mistakes_in(any_version(seed)) == []
}

test "every row of the list holds in a fixed sample, which both meets and misses its condition" {
  var outcomes = Set<(Text, Bool)>()
  conditions = Set.of(consequences.map(entry => entry.condition))
  for seed in 0..sample_size {
    ours = shuffled_version(seed)
    expect mistakes_in(ours) == []

    facts = facts_of(ours)
    for condition in conditions { outcomes.add((condition, holds(condition, facts))) }
  }

  for condition in conditions {
    expect outcomes.has((condition, true))
    expect condition.is_empty() or outcomes.has((condition, false))
  }
}

fn unlisted_lines(ours: Version) -> List<Text> {
  plain_lines(ours).filter(line => not consequences.any(entry => line.contains(entry.phrase)))
}

// So a new scene that depends on a slip needs a row.
test "a line with none of the list's phrases is the same in every version" (seed: Int) {
  expect unlisted_lines(shuffled_version(seed)) == unlisted_lines(Version.book())
}

// These are whole lines, which have been read against each other. A new one has to agree with
// them: he has wheels and a brake, and has already been to Mabel's garden and back.
fn wagons_own_lines(ours: Version) -> List<Text> {
  Plot { hero, prize, peak, fear, lullaby, .. } = Plot(ours)
  facts = facts_of(ours)
  var lines: List<Text> = [
    "Mabel could tell, because he had left wheel ruts all across the lawn.",
    "Then off she {hero.went}, following the wheel ruts.",
    "He tried to breathe fire, but being a wagon, he could only squeak one wheel.",
    "A big, round tear rolled down the wagon's mudguard.",
  ]
  if facts.has("pug") {
    lines.push("It licked his mudguard, and wheezed at him encouragingly.")
  }

  if holds("ramp -refund", facts) {
    lines += [
      "Then Mabel had an idea. She laid her ramp on the doorstep, climbed aboard, "
        + "and told him to take off his brake.",
      "WHEEE! They rolled down the {peak} to her garden, faster than any {fear} could follow, "
        + "and he gladly gave back the {prize}.",
    ]
  }

  lines + ["{lullaby.took} the wagon was fast asleep with his brake on."]
}

test "what's told of a wagon, and not of a dragon, is just his own lines" (seed: Int) {
  ours = shuffled_version(seed)
    .after(:swap(:beast, "wagon"))
    .after(:swap(:light, each(words.Light.all).name))
  dragons_lines = plain_lines(ours.after(:swap(:beast, "dragon")))
  lines = tell(ours)
  var his_own = List<Text>()
  for at, line in plain_lines(ours) {
    if not dragons_lines.has(line) { his_own.push(lines[at]) }
  }

  expect his_own.join("\n") == wagons_own_lines(ours).join("\n")
}

const words_of_fear: List<Text> = [
  "afraid", "fear", "fears", "fright", "frightened", "scared", "terrified", "brave",
]

// These have been read against "Now I'm afraid of two things". A new one has to agree with that
// too.
const lines_that_allow_for_the_baboon: List<Text> = [
  "The snake said that everybody is afraid of something, and usually it's him.",
  "Then Mabel had an idea. She gave him her lamb, who was too young to be afraid of anything.",
  "It's there to this day, so he had only one thing left to be afraid of, "
    + "and he gladly gave back the baboon.",
  "It was such a squash that there was no room to be frightened, "
    + "and he gladly gave back the baboon.",
]

test "once he's afraid of the baboon, each later line about being afraid allows for it" (
  seed: Int,
) {
  drawn = shuffled_version(seed).after(:swap(:prize, "baboon"))
  for change in all_changes {
    if change is :swap(:prize, _) { continue }
    lines = tell(drawn.after(change))
    confession = lines.find_where(line => line.contains("afraid of two things"))
      else panic("he always says so")
    for line in lines[confession + 1..] {
      if words_in(line.lower_ascii()).any(word => words_of_fear.has(word)) {
        expect lines_that_allow_for_the_baboon.has(line)
      }
    }
  }
}
