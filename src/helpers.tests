import random
import ./version { Change, Version, all_changes }

pub fn version_with(changes: [Change]) -> Version {
  var ours = Version.book()
  for change in changes { ours = ours.after(change) }
  ours
}

// Anything from the book itself to a version with nothing left of it.
pub fn any_version(seed: Int) -> Version {
  var rng = random.new(seed)
  count = rng.below(all_changes.size)
  version_with(rng.sample(all_changes, count))
}
