// Picks out the key words of an objection, and judges it against the agreed version.
import unicode
import ./reply { articles, as_phrase, phrase_in, understand, words_of }
import ./version { Change, Passage, Version }
import ./words { Role, Word, story_word, vocabulary }

// "t" is what's left of the end of "isn't" or "didn't".
const negations: List<Text> = ["not", "t", "isnt", "wasnt", "didnt", "doesnt", "never"]
const refusals: List<Text> = ["no", "nope", "wrong"]
const protests: List<Text> = negations + refusals + ["n", "wait", "hey", "who", "what"]
const omissions: List<Text> = ["skip", "skipped", "miss", "missed", "missing", "forgot", "left"]

// `asked_for` has the story's words that were said, apart from those after a "not".
pub data Objection { typed: Text, said: List<Text>, asked_for: List<Word> }

// A "not" doesn't reach past a pause. Beyond ASCII, any mark but a quote is one, such as "…" or
// "😠".
fn is_pause(c: Char) -> Bool {
  match c {
    ',' | '.' | ';' | ':' | '!' | '?' | '-' => true
    '‘'..='\u{201f}' | '«' | '»' | '‹' | '›' | '´' | '′' => false
    else => Int(c) > 127 and not unicode.is_letter(c) and not c.is_space()
  }
}

pub fn Objection.new(text: Str) -> Objection {
  var asked_for = List<Word>()
  for clause in unicode.split_where(text, is_pause) {
    var is_negated = false
    for said in words_of(clause) {
      if not is_negated and story_word(said) is some(word) { asked_for.push(word) }
      if not articles.has(said) { is_negated = negations.has(said) }
    }
  }

  Objection { typed: text, said: words_of(text), asked_for }
}

// Whether typing this is a correction that asks for just these story words.
fn asks_for_just(typed: Str, wanted: [Word]) -> Bool {
  understand(typed) is :object and Objection(typed).asked_for == wanted
}

// A proof can't work through Dad's reading of a reply, so the build tries each of these for it.
const hears_every_word: Bool =
  vocabulary.all(word => asks_for_just(word.text, [word]) and asks_for_just("{word.text}!", [word]))

const hears_no: Bool =
  ["no", "no!"].all(typed => asks_for_just(typed, []) and Objection(typed).has_word("no"))

// No story word is mistaken for another, or for a request, as a new word "book" would be.
claim hears_every_word
claim hears_no

fn Objection.uses_any(self, choices: [Text]) -> Bool { @said.any(word => choices.has(word)) }

pub fn Objection.has_word(self, word: Str) -> Bool { @said.has(word) }

pub fn Objection.asks_for(self, text: Str) -> Bool { @asked_for.any(word => word.text == text) }

fn Objection.is_skip_it(self) -> Bool { phrase_in(@typed) == :skip_it }

fn Objection.is_complaint(self) -> Bool {
  @uses_any(protests) or @uses_any(omissions) or not @asked_for.is_empty()
}

fn Objection.wants_back(self, passage: Passage, line: Str) -> Bool {
  @uses_any(protests)
    or @uses_any(omissions)
    or @uses_any(words_of(passage.cues))
    or words_of(line).any(word => @asks_for(word))
}

// "Linda?!" is a complaint, but "I like Linda" isn't.
fn Objection.wants_out(self, passage: Passage, line: Str) -> Bool {
  names = words_of(passage.cues)
  refusals.any(word => @has_word(word))
    or (@has_word("made") and @has_word("up"))
    or @is_skip_it()
    or (@uses_any(protests) and not @uses_any(omissions))
    or (@uses_any(names) and @said.all(word => names.has(word) or articles.has(word)))
    or @said == words_of(line)
}

pub type Verdict =
  | right
  | misremembered(Role)  // The child asked for a word that isn't the agreed one.
  | unclear              // Dad did slip, but the child hasn't said how it should go.
  | no_slip
  | chatter  // It wasn't a correction at all.

// Whether the word is in the agreed version, or the child may only be quoting Dad's slip.
fn is_fair(word: Word, agreed: Version, slip: Change?) -> Bool {
  agreed.word(word.role) == word.text or (slip is some(:swap(_, spoken)) and spoken == word.text)
}

// These are for judge's claims. They're written apart from the lists above, to judge those too.
spec fn Objection.protests(self) -> Bool {
  any word in @said {
    word is "no" | "nope" | "n" | "wrong" | "wait" | "hey" | "who" | "what"
      or word is "not" | "t" | "isnt" | "wasnt" | "didnt" | "doesnt" | "never"
  }
}

spec fn Objection.misses_something(self) -> Bool {
  any word in @said {
    word is "skip" | "skipped" | "miss" | "missed" | "missing" | "forgot" | "left"
  }
}

spec fn Objection.keeps_to(self, agreed: Version) -> Bool {
  every word in @asked_for { word.text == agreed.word(word.role) }
}

// `line` is what Dad should have read.
pub fn Objection.judge(self, agreed: Version, slip: Change?, line: Str) -> Verdict {
  // A line that was read as agreed can't be corrected, whatever the book says.
  claim if slip is none { result is not :right }

  // A swapped word is put right by asking for the agreed word, and for none that's neither agreed
  // nor what Dad just said.
  claim if slip is some(:swap(role, spoken)) {
    (result is :right)
      == ((any word in @asked_for { word.text == agreed.word(role) })
        and every word in @asked_for { word.text == agreed.word(word.role) or word.text == spoken })
  }

  // On a skipped or added line, "no" always works, unless it comes with a wrong story word.
  claim if slip is some(:leave_out(_) | :put_in(_)) and @has_word("no") {
    (result is :right) == every word in @asked_for { word.text == agreed.word(word.role) }
  }

  // A skipped line comes back for a protest, for saying that something is missing, or for pointing
  // at the line, and for nothing else. "skip it" is no correction.
  claim if slip is some(:leave_out(passage)) and @keeps_to(agreed) and not @has_word("no") {
    if as_phrase(@typed) == "skip it" {
      result is :chatter
    } else {
      (result is :right)
        == (@protests()
          or @misses_something()
          or (any word in @said { words_of(passage.cues).has(word) })
          or any word in @asked_for { words_of(line).has(word.text) })
    }
  }

  // An added line goes for a refusal, for a protest that isn't about something missing, for just
  // naming it, or for reciting the agreed line, and for nothing else.
  claim if slip is some(:put_in(passage)) and @keeps_to(agreed) {
    names = words_of(passage.cues)
    (result is :right)
      == (@has_word("no")
        or @has_word("nope")
        or @has_word("wrong")
        or (@has_word("made") and @has_word("up"))
        or as_phrase(@typed) == "skip it"
        or (@protests() and not @misses_something())
        or ((any word in @said { names.has(word) })
          and every word in @said { names.has(word) or word is "a" | "an" | "the" })
        or @said == words_of(line))
  }

  // She can't demand a word that isn't agreed, not even the book's, unless Dad has just said it.
  claim if slip is not some(:swap(_, _)) and not @keeps_to(agreed) { result is :misremembered(_) }

  // Dad never insists on a line that he got wrong, or asks how one goes that he got right.
  claim if slip is none { result is not :unclear } else { result is not :no_slip }

  // He doesn't brush off a protest as chatter.
  claim if @protests() and as_phrase(@typed) != "skip it" { result is not :chatter }

  // A child who only asks for agreed words is never told that she has misremembered.
  claim if result is :misremembered(role) {
    any word in @asked_for { word.role == role and word.text != agreed.word(role) }
  }

  if @asked_for.first_where(word => not is_fair(word, agreed, slip)) is some(unfair) {
    return :misremembered(unfair.role)
  }

  change = slip else return if @is_complaint() { :no_slip } else { :chatter }
  is_right = match change {
    :swap(role, _) => @asks_for(agreed.word(role))
    // `wants_back` gives the same for any reply. The claim about "no" needs this arm, since its
    // proof can't tell that a reply with a "no" in it is never just "skip it".
    :leave_out(_) if @has_word("no") => true
    :leave_out(_) if @is_skip_it() => return :chatter  // He has already done as she asks.
    :leave_out(passage) => @wants_back(passage, line)
    :put_in(passage) => @wants_out(passage, line)
  }

  if is_right { :right } else if @is_complaint() { :unclear } else { :chatter }
}
