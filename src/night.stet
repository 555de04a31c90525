// One night's reading: where Dad has got to, how sleepy he is, and what has been agreed.
import random { Rng }
import ./objection { Objection, Verdict }
import ./slips { Sleepiness, Slip, asleep, first_shows_at }
import ./story/story { tell }
import ./version { Change, Version }
import ./words { Workday }

// The first two add up to just under `asleep`, so that Dad can only just get through a faultless
// reading, however long the story has grown.
const sleepiness_at_start = 150
const sleepiness_per_story = 840
const lull_per_kept_slip = 15
const waking_per_correction = 40
pub const too_sleepy_to_leave = 800

const whispers_per_night = 3

pub type Outcome =
  | dozed_off  // He fell asleep before the end.
  | stayed     // He got to the end, and fell asleep there.
  | left       // He got to the end, awake enough to go back to work.

pub type WhisperVerdict = already_agreed | as_printed | already_waiting | too_many | accepted

pub type Night {
  pub readonly agreed: Version,
  pub readonly today: Workday,
  pub readonly at: Size = 0,        // The line that Dad has just read.
  pub readonly slip: Slip? = none,  // His slip in that line, until it's corrected or kept.
  pub readonly furthest: Size = 0,  // The furthest line that he has come to tonight.
  pub readonly sleepiness: Sleepiness = sleepiness_at_start,
  pub readonly outcome: Outcome? = none,
  pub readonly has_kept_a_slip: Bool = false,
  pub readonly has_gone_back: ProofOnly<Bool> = proof_only(false),
  pub readonly whispers: List<Change> = [],  // Those that are waiting, oldest first.
  pub readonly whispered_tonight: Size = 0,
  rng: Rng,
}
  claim @at <= @furthest < tell(@agreed).size
  claim if not @has_gone_back { @at == @furthest }
  // No slip can alter a line before the furthest that Dad has read.
  claim if @slip is not none { @at == @furthest }
  claim every method { @furthest == max(old @furthest, @at) }
  claim if @slip is some(slip) {
    first_shows_at(tell(@agreed), tell(@agreed.after(slip.change)), @at)
  }
  claim if @slip is some(slip) { not slips.is_from_another_day(slip.change, @today) }
  claim every method { @today == old @today }
  claim every method { old @whispered_tonight <= @whispered_tonight }
  // Dad only falls asleep before the end if a slip was let pass tonight, or he was sent back.
  claim if not @has_kept_a_slip and not @has_gone_back { @outcome != :dozed_off }
  // That's because until then, each line only brings its share of the story's sleepiness.
  claim if not @has_kept_a_slip and not @has_gone_back {
    @sleepiness <= sleepiness_at_start + @at * (sleepiness_per_story / tell(@agreed).size)
  }

// Whether Dad's slip is the oldest of the whispers that fit this line, if any do.
pub spec fn Night.heeds_whispers(self) -> Bool {
  oldest = @whispers.first_where(change => slips.fits(change, @agreed, @at, @today))
  oldest is none or @slip?.change == oldest
}

// The whispers that go on waiting once his slip has been kept or corrected.
pub spec fn Night.other_whispers(self) -> [Change] {
  slip = @slip else return @whispers
  @whispers.filter(change => change != slip.change)
}

// Whether Dad has gained just one line's share of the story's sleepiness, or else dozed off on it.
pub spec fn Night.is_a_line_sleepier_than(self, earlier: Night) -> Bool {
  due = earlier.sleepiness + sleepiness_per_story / tell(@agreed).size
  if due < asleep {
    @sleepiness == due and @outcome is none
  } else {
    @sleepiness == asleep and @outcome == :dozed_off
  }
}

// Dad opens the book, and reads the first line.
pub fn Night.new(
  take agreed: Version,
  today: Workday,
  take rng: Rng,
  take whispers: List<Change> = [],
) -> Night {
  claim identical(result.agreed, old agreed)
  claim result.today == today
  claim result.at == 0 and result.outcome is none and not result.has_kept_a_slip
  claim result.furthest == 0 and not result.has_gone_back
  claim result.whispers == old whispers and result.whispered_tonight == 0
  claim result.heeds_whispers()

  slip = slips.whispered(whispers, agreed, 0, today)
    else slips.choose(agreed, 0, today, sleepiness_at_start, edit rng)
  Night { agreed, today, slip, whispers, rng }
}

pub fn Night.agreed_line(self) -> Text { tell(@agreed)[@at] }

pub fn Night.spoken_line(self) -> Text {
  if @slip is some(slip) { tell(@agreed.after(slip.change))[@at] } else { @agreed_line() }
}

pub fn Night.lines_left(self) -> Int { tell(@agreed).size - 1 - @at }

// The child says nothing, so the line stands and Dad reads on if he can.
pub fn Night.let_pass(edit self) {
  require @outcome is none

  // His slip, if there was one, is the only change to the agreed version.
  claim if old @slip is some(slip) {
    identical(@agreed, (old @agreed).after(slip.change))
  } else {
    identical(@agreed, old @agreed)
  }

  claim @has_kept_a_slip == (old @has_kept_a_slip or old @slip is not none)
  claim @has_gone_back == old @has_gone_back

  // The story now has this line just as it was heard. No other line that she has heard tonight has
  // changed, and he doesn't slip on one.
  claim tell(@agreed)[old @at] == (old self).spoken_line()
  claim tell(@agreed)[..old @furthest] == tell(old @agreed)[..old @furthest]
  claim if @at <= old @furthest { @slip is none }

  // Dad reads on by one line. After the last, he has got to the end.
  claim if old @at + 1 < tell(@agreed).size {
    @at == old @at + 1 and @outcome is none | some(:dozed_off)
  } else {
    @at == old @at and @outcome is some(:stayed | :left)
  }

  // At ten z's he's asleep. If he gets to the end with eight or nine, he stays.
  claim if @at > old @at { (@outcome == :dozed_off) == (@sleepiness == asleep) }
  claim if @at == old @at { (@outcome == :stayed) == (@sleepiness * 10 >= asleep * 8) }

  claim if old @slip is none and @at > old @at { @is_a_line_sleepier_than(old self) }

  // A kept slip makes him sleepier than the line alone would have.
  claim if old @slip is not none and @outcome is none {
    @sleepiness > old @sleepiness + sleepiness_per_story / tell(@agreed).size
  }

  // Only a kept slip's whisper stops waiting, and the others have their chance on the next new
  // line.
  claim @whispers == (old self).other_whispers() and @whispered_tonight == old @whispered_tonight
  claim if @outcome is none and @at > old @furthest { @heeds_whispers() }

  var lull = 0
  if @slip.take() is some(slip) {
    @agreed = @agreed.after(slip.change)
    @whispers.retain(waiting => waiting != slip.change)
    @has_kept_a_slip = true
    lull = lull_per_kept_slip
  }

  if @at + 1 == tell(@agreed).size {
    @outcome = if @sleepiness >= too_sleepy_to_leave { :stayed } else { :left }
    return
  }

  @come_to(@at + 1, lull)
}

// Whether this is the earlier night with Dad a line further back, and a line sleepier.
pub spec fn Night.is_sent_back_from(self, earlier: Night) -> Bool {
  @at == earlier.at - 1
    and @furthest == earlier.furthest
    and @has_gone_back
    and @is_a_line_sleepier_than(earlier)
}

// The child says "again". Returns false if Dad stays where he is.
pub fn Night.go_back(edit self) -> Bool {
  require @outcome is none

  claim result == (old @at > 0 and old @slip is none)
  claim if result { @is_sent_back_from(old self) } else { identical(self, old self) }

  // No slip is kept, taken back or made, and the whispers go on waiting.
  claim identical(@agreed, old @agreed) and @slip == old @slip
  claim @has_kept_a_slip == old @has_kept_a_slip
  claim @whispers == old @whispers and @whispered_tonight == old @whispered_tonight

  if @at == 0 or @slip is not none { return false }

  @has_gone_back = proof_only(true)
  @come_to(@at - 1, lull: 0)
  true
}

// Dad only slips on a line that's new tonight, or he'd contradict what the child has heard.
fn Night.come_to(edit self, line: Size, lull: Int) {
  proved require @outcome is none and @slip is none and line < tell(@agreed).size and lull >= 0
  proved require @has_gone_back or (line == @at + 1 and (lull == 0 or @has_kept_a_slip))

  is_new = line > @furthest
  @at = line
  @furthest = max(@furthest, line)
  @sleepiness = min(@sleepiness + sleepiness_per_story / tell(@agreed).size + lull, asleep)
  if @sleepiness == asleep {
    @outcome = :dozed_off
  } else if is_new {
    @slip = slips.whispered(@whispers, @agreed, @at, @today)
      else slips.choose(@agreed, @at, @today, @sleepiness, edit @rng)
  }
}

// Whether this is the earlier night with its slip taken back, and Dad a little more awake.
pub spec fn Night.is_put_right_from(self, earlier: Night) -> Bool {
  @slip is none
    and (@sleepiness < earlier.sleepiness or @sleepiness == 0)
    and identical(@agreed, earlier.agreed)
    and @at == earlier.at
    and @outcome == earlier.outcome
    and @has_kept_a_slip == earlier.has_kept_a_slip
    and @has_gone_back == earlier.has_gone_back
    and @furthest == earlier.furthest
    and @whispers == earlier.other_whispers()
    and @whispered_tonight == earlier.whispered_tonight
}

pub fn Night.correct(edit self, objection: Objection) -> Verdict {
  claim result == objection.judge(old @agreed, (old @slip)?.change, (old self).agreed_line())

  // Either way, the agreed version and Dad's place stay as they were.
  claim if result is :right { @is_put_right_from(old self) } else { identical(self, old self) }

  verdict = objection.judge(@agreed, @slip?.change, @agreed_line())
  if verdict is :right and @slip.take() is some(slip) {
    @whispers.retain(waiting => waiting != slip.change)
    @sleepiness = max(@sleepiness - waking_per_correction, 0)
  }

  verdict
}

pub spec fn Night.differs_only_in_whispers_from(self, earlier: Night) -> Bool {
  identical(@agreed, earlier.agreed)
    and @at == earlier.at
    and @slip == earlier.slip
    and @sleepiness == earlier.sleepiness
    and @outcome == earlier.outcome
    and @has_kept_a_slip == earlier.has_kept_a_slip
    and @has_gone_back == earlier.has_gone_back
    and @furthest == earlier.furthest
    and identical(@rng, earlier.rng)
}

pub spec fn Night.would_accept(self, change: Change) -> Bool {
  not (@agreed.has(change) or Version.book().has(change) or @whispers.has(change))
    and @whispered_tonight < 3
}

pub spec fn Night.whispers_with(self, newest: Change) -> [Change] {
  @whispers.filter(
    change => not (change is :swap(role, _) and newest is :swap(same, _) and role == same)
  ) + [newest]
}

// The child asks for a slip. If it's accepted, it waits until Dad comes to its line.
pub fn Night.whisper(edit self, change: Change) -> WhisperVerdict {
  claim @differs_only_in_whispers_from(old self)

  // It's accepted just if it's something new, and she hasn't had her three.
  claim (result is :accepted) == (old self).would_accept(change)

  // It's then the newest, and only a word for the same thing makes way for it.
  claim if result is :accepted {
    @whispers == (old self).whispers_with(change)
      and @whispered_tonight == old @whispered_tonight + 1
  } else {
    identical(self, old self)
  }

  // She can't whisper the book back.
  claim if result is :accepted {
    match change {
      :swap(role, word) => word != role.printed
      :put_in(passage) => passage.origin is not :book
      :leave_out(passage) => passage.origin is :book
    }
  }

  if @agreed.has(change) { return :already_agreed }
  if Version.book().has(change) { return :as_printed }
  if @whispers.has(change) { return :already_waiting }
  if @whispered_tonight >= whispers_per_night { return :too_many }

  @whispers.retain(waiting => not waiting.is_rival_of(change))
  @whispers.push(change)
  @whispered_tonight += 1
  :accepted
}

// Whether Dad has still to come to a line where he can make this slip tonight, as things stand.
pub fn Night.is_still_to_come(self, change: Change) -> Bool {
  if slips.cause_of(change, @today) is none { return false }

  lines = tell(@agreed)
  changed = tell(@agreed.after(change))
  for later in @furthest + 1..lines.size {
    if first_shows_at(lines, changed, later) { return true }
  }

  false
}
