import /src/version { Change }
import /src/words { role_of }
import /src/helpers { any_version, version_with }

fn text_with(changes: [Change]) -> Text { tell(version_with(changes)).join("\n") }

const not_letters = ascii_set_where(c => c is not 'a'..='z')

fn words_in(version: Version) -> Set<Text> {
  text = tell(version).join(" ").lower_ascii()
  var found = Set<Text>()
  for word in text.split_in(not_letters) { found.add(word) }
  found
}

test "no scene ever uses a word that has been swapped out" (seed: Int) {
  ours = any_version(seed)
  for word in words_in(ours) {
    if role_of(word) is some(role) { expect ours.word(role) == word }
  }
}

test "a visitor, or the scarf, is only mentioned if it has come into the story" (seed: Int) {
  ours = any_version(seed)
  mentioned = words_in(ours)
  for passage in [version.Passage.linda, :printer, :gary, :bus, :scarf] {
    expect mentioned.has(passage.name) == ours.tells(passage)
  }
}

test "a dragon who is now a wagon leaves wheel ruts" {
  text = text_with([:swap(:beast, "wagon")])
  expect text.contains("following the wheel ruts") and not text.contains("scorch")
}

test "with no supper packed, the troll eats the scarf, and Mabel catches cold" {
  text = text_with([:leave_out(:packing)])
  expect not text.contains("cake")
  expect text.contains("scarf like spaghetti") and text.contains("nothing round her neck")
}

test "a coat sinks unless a moose carries it, and a towel dries her" {
  coat = Change.swap(:ferry, "coat")
  expect text_with([coat]).contains("so wet")
  expect not text_with([coat, :swap(:hero, "moose")]).contains("so wet")
  expect text_with([coat, :swap(:guide, "towel")]).contains("warm and dry")
}
