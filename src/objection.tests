import random
import ./helpers { any_version, first_changed_line, version_with }
import ./story/story { tell }

fn beast(word: Str) -> Change { :swap(:beast, word) }

fn verdict(kept: [Change], slip: Change?, said: Str) -> Verdict {
  Objection(said).judge(version_with(kept), slip, "She packed a cake, in case she got hungry.")
}

test "there are many ways to ask for the right word" {
  said = each(
    "dragon",
    "DRAGON!!",
    "No, it's a dragon",
    "dragons",
    "not a wagon, a dragon",
    "wagon? It’s dragon",
    "no it's not, dragon",
  )
  expect verdict([], beast("wagon"), said) == :right
}

test "a story word is heard beside a curly quote, a dash, an ellipsis or a face" {
  said = each(
    "dragon…",
    "“dragon”",
    "dragon😠",
    "it isn’t a flagon, it’s a dragon",
    "no it's not—dragon",
    "no it's not - dragon",
  )
  expect verdict([], beast("wagon"), said) == :right
}

test "such a mark doesn't hide a wrong word, or a 'not'" {
  expect verdict([], :leave_out(:packing), "no—rake") == :misremembered(:snack)
  expect verdict([], :leave_out(:packing), "no, it isn’t a rake") == :right
  expect verdict([], beast("wagon"), "it isn’t a dragon") == :unclear
}

test "a swapped word needs more than a protest" {
  said = each(
    "no",
    "That's not how it goes!",
    "wagon?",
    "you skipped a bit",
    "it isn't a dragon",
    "mouse",
  )
  expect verdict([], beast("wagon"), said) == :unclear
}

test "listing every rhyme doesn't work" {
  expect verdict([], beast("wagon"), "dragon flagon") == :misremembered(:beast)
}

test "once the wagon is agreed, the book's dragon is wrong" {
  kept = [beast("wagon")]
  expect verdict(kept, none, "dragon") == :misremembered(:beast)
  expect verdict(kept, beast("flagon"), "dragon") == :misremembered(:beast)
  expect verdict(kept, beast("flagon"), "wagon") == :right
  expect verdict(kept, beast("dragon"), "wagon") == :right
  expect verdict(kept, beast("dragon"), "dragon, not wagon") == :unclear
}

test "a skipped line comes back for a protest, or for something that's in it" {
  said = each("no!", "You skipped a bit", "the cake", "she packs first")
  expect verdict([], :leave_out(:packing), said) == :right
  expect verdict([], :leave_out(:packing), "you forgot the rake") == :misremembered(:snack)
  expect verdict([], :leave_out(:packing), "dragon") == :unclear
}

test "a visitor leaves for a protest, but not for a welcome" {
  said = each("no", "Linda?!", "who's Linda?", "Linda isn't in it")
  expect verdict([], :put_in(:linda), said) == :right
  expect verdict([], :put_in(:linda), "I like Linda") == :chatter
  expect verdict([], :put_in(:linda), "you skipped a bit") == :unclear
}

// This is written apart from Passage's `cues`, which the claims on judge take as given.
table names_for(passage: Passage) -> Str {
  :packing  => "pack, packed, packs, packing, hungry, the food"
  :lighting => "a light"
  :scarf    => "the scarf, Granny"
  :advice   => "please, the advice"
  :mat      => "the mat, wipe, wiped, wipes"
  :teeth    => "teeth, brush, brushed, brushes"
  :linda    => "Linda"
  :printer  => "a printer"
  :gary     => "Gary"
  :bus      => "the bus"
}

test "naming a skipped or added line takes it back, and naming another doesn't" {
  (slipped, named) = (each(Passage.all), each(Passage.all))
  slip = each(Change.leave_out(slipped), Change.put_in(slipped))
  for name in names_for(named).split_text(", ") {
    expect verdict([], slip, "{name}?!") == if named == slipped { :right } else { :chatter }
  }
}

const marks: List<Text> = [" ", ", ", "! ", "...", "-", "…", "—", " “", "” ", " ‘", "’ ", "😠"]

// The key words in any order, case and punctuation, among others that Dad does or doesn't know.
fn reply_with(key_words: Str, agreed: Version, edit rng: random.Rng) -> Text {
  others = protests
    + omissions
    + articles
    + words_of("we that bit it leave out you like")
    + Passage.all.flat_map(passage => words_of(passage.cues))
    + Role.all.map(role => "{agreed.word(role)}")
  count = rng.below(8)
  var said = words_of(key_words) + rng.sample(others, count), reply = ""
  rng.shuffle(edit said)
  for word in said {
    reply += if rng.below(2) == 0 { word.upper_ascii() } else { word }
    reply += marks[rng.below(marks.size)]
  }

  reply
}

test "a refusal takes back a skipped or added line, unless it asks for a wrong word" (seed: Int) {
  agreed = any_version(seed)
  wrong_words = vocabulary.filter(word => word.text != agreed.word(word.role))
  var rng = random.new(seed)
  for passage in Passage.all {
    (slip, ways_to_refuse): (Change, List<Text>) = if agreed.tells(passage) {
      (:leave_out(passage), ["no"])
    } else {
      (:put_in(passage), ["no", "nope", "wrong", "made up"])
    }

    for refusal in ways_to_refuse {
      reply = reply_with(refusal, agreed, edit rng)
      expect Objection(reply).judge(agreed, slip, "The end.") == :right

      wrong = wrong_words[rng.below(wrong_words.size)]
      expect Objection("{reply}, {wrong.text}").judge(agreed, slip, "The end.")
        == :misremembered(wrong.role)
    }
  }
}

test "whatever mark touches a story word, Dad hears the word" (drawn: Char) {
  for mark in [drawn] + marks.join("").char_list() {
    if unicode.is_letter(mark) { continue }
    for word in vocabulary {
      expect Objection("oh{mark}{word.text}{mark}").asked_for == [word]
    }
  }
}

const denials: List<Text> = ["not ", "never the ", "it isn't a ", "it wasn’t an ", "not\u{a0}"]

const quotes: List<(Text, Text)> = [
  ("", ""),
  ("'", "'"),
  ("\"", "\""),
  ("‘", "’"),
  ("“", "”"),
  ("«", "»"),
]

const pauses: List<Text> = [", ", "! ", "? ", "...", "…", " - ", "--", " – ", "—", "，", " 😠 "]

test "a reply asks for just the words that it doesn't deny, however it's punctuated" (seed: Int) {
  var rng = random.new(seed), reply = "", wanted = List<Word>()
  for word in rng.sample(vocabulary, 6) {
    denial = denials[rng.below(denials.size)]
    match rng.below(3) {
      0 => reply += denial
      1 => {
        reply += denial + pauses[rng.below(pauses.size)]  // As in "no it's not... dragon".
        wanted.push(word)
      }
      else => wanted.push(word)
    }

    (open, close) = quotes[rng.below(quotes.size)]
    reply += open + word.text + close + pauses[rng.below(pauses.size)]
  }

  expect Objection(reply).asked_for == wanted
}

test "a line that was read properly stands" {
  expect verdict([], none, each("no", "dragon", "you skipped a bit")) == :no_slip
  expect verdict([], none, each("I love you", "🐉", "12")) == :chatter
}

test "reciting the agreed line puts any slip right" (seed: Int) {
  agreed = any_version(seed)
  lines = tell(agreed)
  for change in version.all_changes {
    at = first_changed_line(lines, tell(agreed.after(change))) else continue
    expect Objection(lines[at]).judge(agreed, change, lines[at]) == :right
  }
}

test "nothing that can be typed corrects a line that was read properly" (said: Text, seed: Int) {
  expect Objection(said).judge(any_version(seed), none, "The end.") != :right
}
