// Understands what the child whispers in Dad's ear.
import unicode
import ./objection { articles, story_word }
import ./version { Change, Passage }

pub type Whisper =
  | nothing  // She only wants to know what's waiting.
  | unclear
  | asks_for(Change)

// What she whispers to ask for the change.
pub fn spelling(change: Change) -> Text {
  match change {
    :swap(_, word) => word
    :put_in(passage) => passage.whisper_name
    :leave_out(passage) => "no {passage.whisper_name}"
  }
}

fn line_named(name: Str) -> Passage? {
  Passage.all.first_where(passage => passage.whisper_name == name)
}

// Returns none if the reply isn't a whisper.
pub fn Whisper.parse(typed: Str) -> Whisper? {
  lower = typed.lower_ascii()
  said = unicode
    .split_where(lower, c => not unicode.is_letter(c) and not unicode.is_digit(c))
    .filter(word => not word.is_empty() and not articles.has(word))

  match said {
    ["whisper"] => :nothing
    ["whisper", text] if story_word(text) is some(word) => :asks_for(:swap(word.role, word.text))
    ["whisper", name] if line_named(name) is some(line) => :asks_for(:put_in(line))
    ["whisper", "no", name] if line_named(name) is some(line) => :asks_for(:leave_out(line))
    ["whisper", ..] => :unclear
    else => none
  }
}
