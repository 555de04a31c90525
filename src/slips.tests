import ./helpers { any_version, first_changed_line, version_with }

const beast_line = 5

fn slip(word: Str, cause: Cause) -> Slip { Slip { change: :swap(:beast, word), cause } }

test "a word slips to one that sounds like it, or to one from today's work" {
  rhymes: List<Slip> = [slip("wagon", :sound), slip("flagon", :sound)]
  expect possible(Version.book(), beast_line, :accounts) == rhymes
  expect possible(Version.book(), beast_line, :meetings) == rhymes + [slip("manager", :work)]
}

test "once a slip is agreed, the book's own word is a slip" {
  expect possible(version_with([:swap(:beast, "wagon")]), beast_line, :accounts)
    == [slip("dragon", :page), slip("flagon", :sound)]
  expect possible(version_with([:swap(:beast, "manager")]), beast_line, :accounts)
    == [slip("dragon", :page)]
}

test "whatever was kept, Dad's eye can stray back to the page" {
  book = tell(Version.book())
  for change in all_changes {
    ours = version_with([change])
    undoing = Version.book().changes_since(ours).first() else continue
    at = first_changed_line(book, tell(ours)) else panic("every change to the book shows")
    expect possible(ours, at, :accounts).has(Slip { change: undoing, cause: :page })
  }
}

test "a swapped word is spoken in the first line that it alters, in place of the agreed one" (
  seed: Int,
) {
  agreed = any_version(seed)
  lines = tell(agreed)
  for word in vocabulary {
    changed = tell(agreed.after(:swap(word.role, word.text)))
    at = first_changed_line(lines, changed) else continue
    expect changed[at] == lines[at].replace(" {agreed.word(word.role)}", " {word.text}")
  }
}

fn causes_in_ten_readings(sleepiness: Sleepiness) -> List<Cause> {
  var rng = random.new(1), causes = List<Cause>()
  for reading in 0..10 {
    for at in 0..tell(Version.book()).size {
      today = Workday.all[reading % Workday.all.size]
      if choose(Version.book(), at, today, sleepiness, edit rng) is some(made) {
        causes.push(made.cause)
      }
    }
  }

  causes
}

test "a sleepier Dad makes more of each kind of slip" {
  fresh = causes_in_ten_readings(100)
  weary = causes_in_ten_readings(900)
  for kind in [Cause.sound, :skip, :work] {
    expect fresh.count(cause => cause == kind) < weary.count(cause => cause == kind)
  }
}
