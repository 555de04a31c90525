import random
import ./version { Change, Version, all_changes }

pub fn version_with(changes: [Change]) -> Version {
  var ours = Version.book()
  for change in changes { ours = ours.after(change) }
  ours
}

// Anything from the book itself to a version with nothing left of it.
pub fn any_version(seed: Int) -> Version {
  var rng = random.new(seed)
  count = rng.below(all_changes.size)
  version_with(rng.sample(all_changes, count))
}

// The first line that differs, or none if they're the same.
pub fn first_changed_line(lines: [Text], changed: [Text]) -> Int? {
  if changed == lines { return none }
  var at = 0
  while changed[at] == lines[at] { at += 1 }
  at
}

pub const not_letters = ascii_set_where(c => not c.is_letter())

pub fn words_in(text: Str) -> List<Text> {
  text.split_in(not_letters).filter(word => not word.is_empty()).map(word => "{word}")
}
