import ./helpers { any_version, version_with }
import ./story/plot { Ending, Plot }

// Plays to the end as a child who corrects this share of the slips. Returns the lines that stood.
fn Night.play(edit self, percent_corrected: Int) -> List<Text> {
  var heard = List<Text>(), owed = 0
  while @outcome is none {
    if @slip is not none { owed += percent_corrected }
    if owed >= 100 {
      owed -= 100
      expect @correct(Objection(@agreed_line())) == :right
    }

    heard.push(@spoken_line())
    @let_pass()
  }

  heard
}

type Percent = Int where 0 <= it <= 100

test "what was heard tonight is the agreed version, line for line" (
  seed: Int,
  today: Workday,
  percent: Percent,
) {
  var night = Night(any_version(seed), today, random.new(seed))
  heard = night.play(percent)
  lines = tell(night.agreed)
  expect heard == lines[..heard.size]
  expect (heard.size < lines.size) == (night.outcome == :dozed_off)
}

test "a child who corrects every slip hears the whole story, unchanged" (
  seed: Int,
  today: Workday,
) {
  agreed = any_version(seed)
  var night = Night(agreed, today, random.new(seed))
  expect night.play(100) == tell(agreed)
  expect night.agreed == agreed
}

test "a right correction wakes Dad once, and a wrong one leaves the slip to try again" {
  var night = Night {
    agreed: Version.book(),
    today: :accounts,
    at: 5,
    furthest: 5,
    sleepiness: 500,
    has_kept_a_slip: true,
    rng: random.new(1),
    slip: Slip { change: :swap(:beast, "wagon"), cause: :sound },
  }

  expect night.correct(Objection("flagon")) == :misremembered(:beast)
  expect night.sleepiness == 500 and night.spoken_line().ends_with("wagon.")
  expect night.correct(Objection("dragon")) == :right
  expect night.correct(Objection("dragon")) == :no_slip
  expect night.sleepiness == 460 and night.spoken_line().ends_with("dragon.")
}

test "how much the child corrects mostly decides how the night ends" {
  (percent, outcome): (Int, Outcome) = each((0, :dozed_off), (40, :stayed), (100, :left))
  var matches = 0
  for seed in 0..40 {
    var night = Night(Version.book(), Workday.all[seed % 4], random.new(seed))
    _ = night.play(percent)
    if night.outcome == outcome { matches += 1 }
  }

  expect matches >= 32
}

test "every ending turns up, over enough nights" {
  var agreed = Version.book(), heard = Set<Ending>()
  for number in 0..2000 {
    var night = Night(agreed, Workday.all[number % 4], random.new(number))
    _ = night.play(50)
    agreed = night.agreed
    if night.outcome != :dozed_off { heard.add(Plot(agreed).ending()) }
    if heard.size == Ending.all.size { break }
  }

  expect heard.size == Ending.all.size
}

const lamb: Change = :swap(:light, "lamb")
const stamp: Change = :swap(:light, "stamp")
const pug: Change = :swap(:gift, "pug")

test "a whispered word replaces its rival and is the newest, but leaves a line's whisper alone" {
  var night = Night(Version.book(), :accounts, random.new(1))
  expect night.whisper(lamb) == :accepted
  expect night.whisper(:leave_out(:lighting)) == :accepted
  expect night.whispers == [lamb, :leave_out(:lighting)]
  expect night.whisper(stamp) == :accepted
  expect night.whispers == [:leave_out(:lighting), stamp]
  expect night.whisper(pug) == :too_many
}

test "a whisper is refused for the first reason that fits, and then doesn't count" {
  var night = Night(version_with([lamb, :put_in(:gary)]), :accounts, random.new(1))
  wanted: List<Change> = [pug, :leave_out(:mat), :put_in(:bus)]
  for change in wanted {
    expect night.whisper(change) == :accepted
    expect night.whisper(lamb) == :already_agreed
    expect night.whisper(:put_in(:scarf)) == :already_agreed
    expect night.whisper(:swap(:light, "lamp")) == :as_printed
    expect night.whisper(:leave_out(:gary)) == :as_printed
    expect night.whisper(pug) == :already_waiting
  }

  expect night.whisper(:swap(:gift, "mug")) == :too_many
  expect night.whispers == wanted
}

test "a slip is still to come unless its line has been read or left out, or it's another day's" {
  night = Night(version_with([:leave_out(:lighting)]), :accounts, random.new(1))
  expect night.is_still_to_come(:swap(:home, "flute"))
  expect night.is_still_to_come(:swap(:fear, "audit"))
  expect night.is_still_to_come(:put_in(:linda))
  expect not night.is_still_to_come(:swap(:hero, "moose"))
  expect not night.is_still_to_come(lamb)
  expect not night.is_still_to_come(:swap(:bed, "depot"))
  expect not night.is_still_to_come(:put_in(:gary))
}

fn night_with(agreed: Version, whispers: List<Change>) -> Night {
  Night(agreed, :accounts, random.new(1), whispers)
}

// Corrects every slip until Dad has just read this line.
fn Night.read_up_to(edit self, line: Int) {
  while @at < line {
    _ = @correct(Objection(@agreed_line()))
    @let_pass()
  }
}

const scarf_line = 8
const light_line = 9

test "the oldest whisper that fits a line is made, and the other waits, even in the rereading" {
  no_light = Change.leave_out(:lighting)
  (oldest, other) = each((lamb, no_light), (no_light, lamb))
  var night = night_with(Version.book(), [pug, oldest, other])
  night.read_up_to(light_line)
  expect night.slip?.change == oldest and night.whispers == [pug, oldest, other]

  expect night.correct(Objection("ramp")) == :misremembered(:light)
  expect night.whispers == [pug, oldest, other]
  expect night.correct(Objection("lamp")) == :right
  expect night.slip is none and night.whispers == [pug, other]
}

test "a whispered word waits if Dad skips to its line, unless the skip is corrected" {
  is_corrected = each(true, false)
  var night = night_with(Version.book(), [lamb, :leave_out(:scarf)])
  night.read_up_to(scarf_line)
  expect night.spoken_line() == "She took her little lamp, to light the way."

  if is_corrected { expect night.correct(Objection("no")) == :right }
  night.let_pass()
  expect (night.slip?.change == lamb) == is_corrected
  expect night.whispers == [lamb]
}

test "a whispered word waits while its line is left out" {
  var night = night_with(version_with([:leave_out(:lighting)]), [lamb])
  _ = night.play(100)
  expect night.whispers == [lamb]
}

test "every whisper comes up in one night, unless it's from another workday" {
  today = each(Workday.all)
  for change in version.all_changes.filter(change => not Version.book().has(change)) {
    origin = match change {
      :swap(_, text) => words.vocabulary.first_where(word => word.text == text)?.origin
      :put_in(passage) | :leave_out(passage) => some(passage.origin)
    }

    var night = Night(Version.book(), today, random.new(1), [change])
    _ = night.play(100)
    expect night.whispers.has(change) == (origin is some(:work(day)) and day != today)
  }
}

test "going back a line makes Dad as much sleepier as going on does" {
  var night = night_with(Version.book(), [])
  night.let_pass()
  _ = night.correct(Objection(night.agreed_line()))
  before = night.sleepiness
  per_line = 840 / tell(Version.book()).size

  expect night.go_back()
  expect night.at == 0 and night.sleepiness == before + per_line
  night.let_pass()
  expect night.at == 1 and night.sleepiness == before + 2 * per_line
}

test "Dad doesn't go back from the first line, or from a slip that's waiting" {
  line = each(0, light_line)
  var night = night_with(Version.book(), [lamb])
  night.read_up_to(line)
  before = copy night
  expect not night.go_back()
  expect night.at == line and night.slip == before.slip and night.sleepiness == before.sleepiness
  expect night.agreed == before.agreed and night.whispers == [lamb]
}

test "however the child sends him back and on, Dad reads each line just as it first stood" (
  seed: Int,
  today: Workday,
) {
  var rng = random.new(seed), night = Night(any_version(seed), today, random.new(seed))
  var heard = List<Text>()
  while night.outcome is none {
    if rng.below(2) == 0 and night.at == heard.size {
      _ = night.correct(Objection(night.agreed_line()))
    }

    if night.at < heard.size {
      expect night.slip is none and night.spoken_line() == heard[night.at]
    } else {
      heard.push(night.spoken_line())
    }

    has_gone_back = rng.below(3) == 0 and night.go_back()
    if not has_gone_back { night.let_pass() }
  }

  expect heard == tell(night.agreed)[..heard.size]
}

test "a whisper for a line that he has read waits, and one for the next new line doesn't" {
  no_scarf = Change.leave_out(:scarf)
  var night = night_with(Version.book(), [])
  night.read_up_to(scarf_line)
  _ = night.correct(Objection(night.agreed_line()))
  expect night.go_back()
  expect night.whisper(no_scarf) == :accepted and not night.is_still_to_come(no_scarf)
  expect night.whisper(lamb) == :accepted and night.is_still_to_come(lamb)

  night.let_pass()
  expect night.at == scarf_line and night.slip is none
  night.let_pass()
  expect night.slip?.change == lamb and night.whispers == [no_scarf, lamb]
}

test "going back doesn't use up the line that a corrected skip had jumped to" {
  var night = night_with(Version.book(), [lamb, :leave_out(:scarf)])
  night.read_up_to(scarf_line)
  expect night.correct(Objection("no")) == :right
  expect night.go_back()
  night.let_pass()
  night.let_pass()
  expect night.slip?.change == lamb
}
