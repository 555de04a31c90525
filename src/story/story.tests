import /src/version { Change, all_changes }
import /src/words { role_of }
import /src/helpers { any_version, not_letters, version_with, words_in }

fn text_with(changes: [Change]) -> Text { tell(version_with(changes)).join("\n") }

fn words_told(version: Version) -> Set<Text> {
  Set.of(words_in(tell(version).join(" ").lower_ascii()))
}

test "no scene ever uses a word that has been swapped out" (seed: Int) {
  ours = any_version(seed)
  for word in words_told(ours) {
    if role_of(word) is some(role) { expect ours.word(role) == word }
  }
}

test "a visitor, or the scarf, is only mentioned if it has come into the story" (seed: Int) {
  ours = any_version(seed)
  mentioned = words_told(ours)
  for passage in [version.Passage.linda, :printer, :gary, :bus, :scarf] {
    expect mentioned.has(passage.name) == ours.tells(passage)
  }
}

test "every change to the book matters again after the line where it's made" {
  book = tell(Version.book())
  var changes_that_matter = 0
  for change in all_changes {
    ours = tell(version_with([change]))
    if ours == book { continue }
    changes_that_matter += 1
    new_lines = ours.count(line => not book.has(line))
    expect new_lines >= if change is :leave_out(_) { 1 } else { 2 }
  }

  // Of each role's words, and of each passage's two states, one is the book's own.
  expect changes_that_matter == all_changes.size - words.Role.all.size - version.Passage.all.size
}

test "a dragon who is now a wagon leaves wheel ruts" {
  text = text_with([:swap(:beast, "wagon")])
  expect text.contains("following the wheel ruts") and not text.contains("scorch")
}

test "with no supper packed, the troll eats the scarf, and Mabel catches cold" {
  text = text_with([:leave_out(:packing)])
  expect not text.contains("cake")
  expect text.contains("scarf like spaghetti") and text.contains("nothing round her neck")
}

test "a coat sinks unless a moose carries it, and a towel dries her" {
  coat = Change.swap(:ferry, "coat")
  expect text_with([coat]).contains("so wet")
  expect not text_with([coat, :swap(:hero, "moose")]).contains("so wet")
  expect text_with([coat, :swap(:guide, "towel")]).contains("warm and dry")
}

test "the ending follows from the slips" {
  (changes, ending): (List<Change>, plot.Ending) = each(
    ([], :night_light),
    ([:leave_out(:lighting)], :lodger),
    ([:swap(:light, "ramp")], :lodger),
    ([:swap(:light, "ramp"), :swap(:beast, "wagon")], :downhill),
    ([:swap(:light, "lamb")], :shepherd),
    ([:swap(:light, "lamb"), :leave_out(:lighting)], :lodger),
    ([:swap(:light, "stamp")], :airmail),
    ([:swap(:fear, "audit")], :all_clear),
    ([:swap(:fear, "audit"), :put_in(:linda)], :refund),
    ([:leave_out(:lighting), :put_in(:bus)], :last_bus),
  )
  expect Plot(version_with(changes)).ending() == ending
}

test "they share whatever the troll didn't take" {
  expect text_with([]).contains("the other half of the cake")
  expect text_with([:put_in(:linda)]).contains("a whole cake")
  expect not text_with([:swap(:snack, "rake")]).contains("shared")
  expect text_with([:swap(:snack, "rake"), :put_in(:linda)]).contains("shared the rake")
}

test "at bedtime, still only a moose's nose fits into her home" {
  text = text_with([:swap(:hero, "moose"), :swap(:home, "flute"), :swap(:bed, "shed")])
  expect text.ends_with("""
    She brushed her teeth, even the back ones.
    Then, with her nose safe in her own old flute, the rest of her climbed into her own warm shed.
    She pulled the lawnmower up to her chin.
    'Goodnight, moon,' she said. 'Goodnight, dragon.'
    The end.
    """)
}

test "a grouse with no scarf has a beak, and no teeth to brush" {
  text = text_with([:swap(:hero, "grouse"), :leave_out(:scarf)])
  expect text.contains("and with nothing round her neck, her beak began to tickle.")
  expect text.contains("""
    She brushed her teeth, which was quick, for a grouse hasn't any.
    Then, safe in her own old boot, she climbed into her own warm bed.
    She pulled the blanket up to her beak.
    """)
}

test "a wet grouse has a beak, and can skip her brushing like anyone else" {
  text = text_with([
    :swap(:hero, "grouse"),
    :swap(:ferry, "coat"),
    :swap(:bed, "bread"),
    :leave_out(:teeth),
  ])
  expect text.contains("and Mabel was so wet that her beak began to tickle.")
  expect text.contains("""
    Then, safe in her own old boot, she climbed into her own warm bread.
    She hadn't brushed her teeth, and nothing bad happened at all.
    She pulled the crust up to her beak.
    """)
}

test "a grouse holds her beak against a smell" {
  smell = Change.swap(:doorbell, "smell")
  expect text_with([smell]).contains("so she held her nose and went in.")
  expect text_with([smell, :swap(:hero, "grouse")]).contains("so she held her beak and went in.")
}

// This is written apart from the Hero table, so that it can judge the table too.
table body_of(hero: words.Hero) -> Str {
  :mouse  => "ear neck shoulders nose chin teeth paws"
  :moose  => "ear neck shoulders nose chin teeth hooves"
  :grouse => "ear neck shoulders beak claws"
  :intern => "ear neck shoulders nose chin teeth interview"  // That's her interview shoes.
}

// Apart from story words, these may follow "her" whatever she is. A new scene may need to add one.
const not_anatomy = "as best by climbed crossly garden how in into little old own ticket to"

// These speak of her teeth without saying that she has any.
const toothless_lines: List<Text> = [
  "She brushed her teeth, which was quick, for a grouse hasn't any.",
  "She hadn't brushed her teeth, and nothing bad happened at all.",
]

// Every line of a drawn version with this hero, and of each version that's one change from it.
fn lines_about(hero: words.Hero, seed: Int) -> Set<Text> {
  drawn = any_version(seed)
  var lines = Set<Text>()
  for change in all_changes {
    lines.extend(tell(drawn.after(change).after(:swap(:hero, hero.name))))
  }

  lines
}

test "every part of Mabel that a scene names is one that her kind has" (seed: Int) {
  hero = each(words.Hero.all)
  allowed = "{body_of(hero)} {not_anatomy}"
  var misfits = List<Text>()
  for line in lines_about(hero, seed) {
    if toothless_lines.has(line) { continue }
    lower = line.lower_ascii().replace("mabel's", "her")
    var is_hers = false
    for word in lower.words() {
      bare = word.trim_chars(not_letters)
      if is_hers and role_of(bare) is none and not allowed.words().has(bare) { misfits.push(line) }
      is_hers = word == "her"
    }
  }

  expect misfits.join("\n") == ""
}

test "a scene that puts Mabel in her home puts just her nose there if she's a moose" (seed: Int) {
  hero = each(words.Hero.all)
  for line in lines_about(hero, seed) {
    (before, some(place)) = line.cut_text(" in her ") else continue
    if words.Home.all.any(home => place.contains(home.name)) {
      expect before.contains("her nose") == (hero is :moose)
    }
  }
}
