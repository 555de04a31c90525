// Works out what a reply means: a request, a whisper, or else an objection.
import unicode
import ./whisper { Whisper }

pub type Request =
  | listen
  | again
  | think
  | hints
  | ours
  | book
  | help
  | quit
  | whisper(Whisper)
  | object

pub fn understand(typed: Str) -> Request {
  // Enter lets the line pass, and so does saying yes. Nothing else does.
  claim (result is :listen) == (typed.trim().is_empty() or says_yes(typed))

  if phrase_in(typed) == :consent { return :listen }

  requested = request_in(typed)
  if requested is :object and whisper_in(typed) is some(whispered) { return :whisper(whispered) }
  requested
}

// The ways to say yes that NOTES.md gives. This is written apart from the tables, to judge them.
spec fn says_yes(typed: Str) -> Bool {
  word = typed.trim().lower_ascii().replace("…", "...").trim_chars(ascii_set(".!"))
  phrase = as_phrase(typed)
  word is "y" | "yes" | "ok" | "okay" | "go on" | "keep" | "keep it"
    or phrase is "why not" | "what happens next"
    or phrase is "i don't mind" | "i don’t mind" | "i don‘t mind" | "i dont mind"
}

// A proof can't work through Dad's reading of a reply, so the build tries these for it.
const hears_again: Bool = ["again", "again!"].all(typed => understand(typed) is :again)

claim hears_again

// The set replies, which only count as the whole of what's typed

table request(bare: Str) -> Request {
  "" or "y" or "yes" or "ok" or "okay" or "go on" or "keep" or "keep it" => :listen
  "again"           => :again
  "think"           => :think
  "hint" or "hints" => :hints
  "ours"            => :ours
  "book"            => :book
  "help" or "?"     => :help
  "q" or "quit" or "exit" or "goodnight" or "good night" => :quit
  else              => :object
}

pub type Phrase =
  | consent
  | skip_it  // This is an objection, whose effect depends on the slip.

table set_phrase(phrase: Str) -> Phrase? {
  "i don't mind" or "i don’t mind" or "i don‘t mind" or "i dont mind" => :consent
  "why not" or "what happens next" => :consent
  "skip it"                        => :skip_it
  else                             => none
}

// The four shapes in which a reply is read, which differ on purpose

// A request loses "." and "!" from both ends. It keeps a "?", since "ok?" doubts the line and
// mustn't let it pass, and "?" alone asks for help.
fn request_in(typed: Str) -> Request {
  lower = typed.trim().lower_ascii()
  bare = lower.replace("…", "...").trim_chars(ascii_set(".!"))

  // A lone "!" mustn't be taken for silence, which would keep the slip.
  request(if bare.is_empty() { lower } else { bare })
}

// A phrase loses "?" too, since "why not?" is how it's said. It only loses marks from its end,
// since it's made of words that protest: a near miss such as "...why not" is left to be an
// objection.
pub fn as_phrase(typed: Str) -> Text {
  typed.replace("…", "...").trim().trim_end_chars(ascii_set(".!?")).lower_ascii()
}

pub fn phrase_in(typed: Str) -> Phrase? { set_phrase(as_phrase(typed)) }

// An objection is searched for key words, so all but letters are dropped, and "dragon2" is heard.
pub fn words_of(text: Str) -> List<Text> {
  lower = text.lower_ascii()
  var found = List<Text>()
  for word in unicode.split_where(lower, c => not unicode.is_letter(c)) {
    if not word.is_empty() { found.push(word) }
  }

  found
}

// A whisper has to be one slip and nothing more, so its digits are kept, and "whisper pug2" isn't
// caught. It loses its articles, which an objection keeps in case it's reciting the line.
fn whisper_in(typed: Str) -> Whisper? {
  lower = typed.lower_ascii()
  said = unicode
    .split_where(lower, c => not unicode.is_letter(c) and not unicode.is_digit(c))
    .filter(word => not word.is_empty() and not articles.has(word))
  Whisper.parse(said)
}

pub const articles: List<Text> = ["a", "an", "the"]
