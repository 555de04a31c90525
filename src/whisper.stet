// Understands what the child whispers in Dad's ear.
import ./version { Change, Passage }
import ./words { story_word }

pub type Whisper =
  | nothing  // She only wants to know what's waiting.
  | unclear
  | asks_for(Change)

// What she whispers to ask for the change.
pub fn spelling(change: Change) -> Text {
  match change {
    :swap(_, word) => word
    :put_in(passage) => passage.whisper_name
    :leave_out(passage) => "no {passage.whisper_name}"
  }
}

fn line_named(name: Str) -> Passage? {
  Passage.all.first_where(passage => passage.whisper_name == name)
}

// Takes a reply's words, as reply.stet splits them. Returns none if they aren't a whisper.
pub fn Whisper.parse(said: [Str]) -> Whisper? {
  match said {
    ["whisper"] => :nothing
    ["whisper", text] if story_word(text) is some(word) => :asks_for(:swap(word.role, word.text))
    ["whisper", name] if line_named(name) is some(line) => :asks_for(:put_in(line))
    ["whisper", "no", name] if line_named(name) is some(line) => :asks_for(:leave_out(line))
    ["whisper", ..] => :unclear
    else => none
  }
}
