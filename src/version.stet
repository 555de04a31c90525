// A version of the story: the ways in which it differs from the book.
import json { Json }
import ./words { Origin, Role, role_of }

// A line that can come or go. Dad can skip one of the book's, or bring in a visitor from work.
//
// Dad and the asides call it the bit `about` something. The child has two ways to name it. A
// whisper has to pick it from all ten, so it takes just the one name, which is also how it's shown.
// An objection is about the line that he has just got wrong, so any of its `cues` will do.
pub table Passage | origin: Origin    | about: Str                 | whisper_name: Str | cues: Str {
  packing         | :book             | "packing something to eat" | "food"            | "pack packed packs packing hungry food"
  lighting        | :book             | "taking a light"           | "light"           | "light"
  scarf           | :book             | "Granny's scarf"           | "scarf"           | "scarf granny"
  advice          | :book             | "saying please"            | "please"          | "please advice"
  mat             | :book             | "the mat"                  | "mat"             | "mat wipe wiped wipes"
  teeth           | :book             | "brushing teeth"           | "teeth"           | "teeth brush brushed brushes"
  linda           | :work(:accounts)  | "Linda from Accounts"      | "linda"           | "linda"
  printer         | :work(:printing)  | "the third-floor printer"  | "printer"         | "printer"
  gary            | :work(:meetings)  | "Gary from Sales"          | "gary"            | "gary"
  bus             | :work(:commuting) | "the rail replacement bus" | "bus"             | "bus"
}

pub type Change = swap(Role, Text) | leave_out(Passage) | put_in(Passage)

// Whether both are words for the same thing, as "stamp" and "lamb" are.
pub fn Change.is_rival_of(self, other: Change) -> Bool {
  (self, other) is (:swap(role, _), :swap(other_role, _)) and role == other_role
}

pub type Version { swapped: Map<Role, Text>, told: Map<Passage, Bool> }
  where swapped.all((role, word) => role_of(word) == role), "has a word that Dad doesn't know"

pub Version is Json

pub fn Version.book() -> Version {
  claim every role: Role { result.word(role) == role.printed }
  claim every passage: Passage { result.tells(passage) == (passage.origin is :book) }

  Version { swapped: Map(), told: Map() }
}

pub fn Version.word(self, role: Role) -> Str { @swapped.get(role) else role.printed }

pub fn Version.tells(self, passage: Passage) -> Bool {
  @told.get(passage) else (passage.origin is :book)
}

pub fn Version.after(self, change: Change) -> Version {
  // A change takes effect, and leaves every other word and line as it was.
  claim every role: Role {
    if change is :swap(changed, word) and changed == role {
      result.word(role) == word
    } else {
      result.word(role) == @word(role)
    }
  }

  claim every passage: Passage {
    result.tells(passage)
      == (change == :put_in(passage) or (@tells(passage) and change != :leave_out(passage)))
  }

  var next = copy self
  match change {
    :swap(role, word) => next.swapped[role] = word
    :leave_out(passage) => next.told[passage] = false
    :put_in(passage) => next.told[passage] = true
  }

  next
}

pub const all_changes: List<Change> = words.vocabulary.map(
  word => Change.swap(word.role, word.text)
) + Passage.all.flat_map(passage => [Change.leave_out(passage), Change.put_in(passage)])

pub fn Version.has(self, change: Change) -> Bool {
  match change {
    :swap(role, word) => @word(role) == word
    :leave_out(passage) => not @tells(passage)
    :put_in(passage) => @tells(passage)
  }
}

pub fn Version.changes_since(self, earlier: Version) -> List<Change> {
  all_changes.filter(change => @has(change) and not earlier.has(change))
}

test "changes pile up, and the latest one to a role wins" {
  ours = Version.book()
    .after(:swap(:beast, "wagon"))
    .after(:leave_out(:scarf))
    .after(:put_in(:linda))
    .after(:swap(:beast, "flagon"))
  expect ours.word(:beast) == "flagon" and ours.word(:hero) == "mouse"
  expect ours.tells(:linda) and ours.tells(:mat)
  expect not ours.tells(:scarf) and not ours.tells(:gary)
  expect ours.changes_since(Version.book())
    == [:swap(:beast, "flagon"), :leave_out(:scarf), :put_in(:linda)]
}
