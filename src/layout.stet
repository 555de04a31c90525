// Lays text out in whole lines for a terminal.
import unicode/wrapping
import ./story/story
import ./version { Version }

const columns = 79

// Puts the label before the first row, and lines the other rows up after it.
pub fn paragraph(label: Str, text: Str) -> Text {
  rows = wrapping.at_spaces(text, F64(columns - label.size), part => F64(part.size))
  "{label}{rows.join("\n" + " ".repeat(label.size))}\n"
}

pub fn whole_story(version: Version) -> Text {
  "{story.title(version)}\n\n{story.tell(version).map(line => paragraph("  ", line)).join("")}"
}

// This is worked out when the program is built, so nothing that happens at bedtime can change it.
pub const book: Text = whole_story(Version.book())

test "a long paragraph hangs from its label" {
  word = "z".repeat(36)
  expect paragraph("Dad: ", "{word} {word} {word}") == "Dad: {word} {word}\n     {word}\n"
}
