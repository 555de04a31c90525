// Which slips Dad can make on a line, and how likely each is.
import random { Rng }
import ./story/story { tell }
import ./version { Change, Version, all_changes }
import ./words { Origin, Workday, origin_of, vocabulary }

pub const asleep = 1000
pub type Sleepiness = Int where 0 <= it <= asleep

// Why Dad slips, and its chance in percent on a line that allows it, from wide awake to asleep.
// With `page`, he reads what's printed where the agreed version has something else.
pub table Cause | when_awake: Int | when_asleep: Int {
  work          | 20              | 90
  page          | 15              | 20
  skip          | 5               | 70
  sound         | 25              | 80
}

fn Cause.percent(self, sleepiness: Sleepiness) -> Int {
  @when_awake + (@when_asleep - @when_awake) * sleepiness / asleep
}

pub data Slip { change: Change, cause: Cause }

// Whether line `at` is the first that the change alters. Dad can make a slip there and nowhere
// else, so the child always gets to hear it, and it can't contradict an earlier line.
pub fn first_shows_at(agreed: [Text], changed: [Text], at: Size) -> Bool {
  at < agreed.size
    and at < changed.size
    and changed[at] != agreed[at]
    and changed[..at] == agreed[..at]
}

fn cause_of_saying(origin: Origin, today: Workday) -> Cause? {
  match origin {
    :book => :page
    :sound => :sound
    :work(day) => if day == today { :work } else { none }
  }
}

// Returns none if the change belongs to another workday.
pub fn cause_of(change: Change, today: Workday) -> Cause? {
  claim (result is none) == is_from_another_day(change, today)

  match change {
    :swap(_, word) => cause_of_saying(origin_of(word), today)
    :put_in(passage) => cause_of_saying(passage.origin, today)
    :leave_out(passage) => if passage.origin is :book { :skip } else { :page }
  }
}

// A wagon sounds like a dragon, but not like a manager, so Dad wouldn't think of it himself.
fn is_far_fetched(slip: Slip, agreed: Version) -> Bool {
  slip.cause is :sound
    and slip.change is :swap(role, _)
    and origin_of(agreed.word(role)) is :work(_)
}

// Whether the change brings in a word or a visitor from a kind of workday that isn't today's.
pub spec fn is_from_another_day(change: Change, today: Workday) -> Bool {
  match change {
    :swap(_, text) =>
      vocabulary.first_where(word => word.text == text)?.origin is some(:work(day)) and day != today
    :put_in(passage) => passage.origin is :work(day) and day != today
    :leave_out(_) => false
  }
}

fn possible(agreed: Version, at: Size, today: Workday) -> List<Slip> {
  claim every slip in result { not is_from_another_day(slip.change, today) }
  claim every slip in result {
    first_shows_at(tell(agreed), tell(agreed.after(slip.change)), at)
  }

  lines = tell(agreed)
  var slips = List<Slip>()
  for change in all_changes {
    cause = cause_of(change, today) else continue
    slip = Slip { change, cause }
    if is_far_fetched(slip, agreed) { continue }
    if first_shows_at(lines, tell(agreed.after(change)), at) { slips.push(slip) }
  }

  slips
}

// Whether line `at` is a chance for Dad to make this change, if it has been whispered.
pub spec fn fits(change: Change, agreed: Version, at: Size, today: Workday) -> Bool {
  not is_from_another_day(change, today)
    and first_shows_at(tell(agreed), tell(agreed.after(change)), at)
}

// Returns the slip for the oldest whisper that fits line `at`.
pub fn whispered(whispers: [Change], agreed: Version, at: Size, today: Workday) -> Slip? {
  claim result?.change == whispers.first_where(change => fits(change, agreed, at, today))

  for change in whispers {
    cause = cause_of(change, today) else continue
    if first_shows_at(tell(agreed), tell(agreed.after(change)), at) {
      return Slip { change, cause }
    }
  }

  none
}

// Returns the slip that Dad makes by himself on line `at`, or none if he gets it right.
pub fn choose(
  agreed: Version,
  at: Size,
  today: Workday,
  sleepiness: Sleepiness,
  edit rng: Rng,
) -> Slip? {
  claim if result is some(slip) {
    first_shows_at(tell(agreed), tell(agreed.after(slip.change)), at)
  }

  // Only today's work can wander into the story.
  claim if result is some(slip) { not is_from_another_day(slip.change, today) }

  slips = possible(agreed, at, today)
  for cause in Cause.all {
    caused = slips.filter(slip => slip.cause == cause)
    if caused.size > 0 and rng.below(100) < cause.percent(sleepiness) {
      return caused[rng.below(caused.size)]
    }
  }

  none
}
