// The harms that a split rest must never do. These describe parts and pairs afresh, as an auditor
// would find them in the finished log, so they would catch a mistake in split.stet's definitions.
import ./rules {
  Activity, Clock, counted, ends_with_reset, first_covered, last_reset, pair_of, reading,
}
import ./split { SplitRest, ends_with_pair, last_stretch, part_before, time_asleep }

spec fn has_only(log: [Activity], activities: [Activity], start: Int, end: Int) -> Bool {
  0 <= start <= end <= log.size and every at in start..end { activities.has(log[at]) }
}

// Whether the minutes from `start` up to `end` are a whole unbroken stretch that's long enough.
pub spec fn has_part(log: [Activity], split: SplitRest, start: Int, end: Int) -> Bool {
  has_only(log, split.activities, start, end)
    and end - start >= split.part
    and (start == 0 or not split.activities.has(log[start - 1]))
    and (end == log.size or not split.activities.has(log[end]))
}

// Whether `length` minutes in a row, between `start` and `end`, are spent in the sleeper.
pub spec fn has_sleep(log: [Activity], start: Int, end: Int, length: Int) -> Bool {
  any woke in (start + length)..=end { has_only(log, [:sleeper], woke - length, woke) }
}

// Whether the log ends with a complete pair, whose parts start and end at these indexes.
pub spec fn has_pair(
  log: [Activity],
  split: SplitRest,
  first: Int,
  first_end: Int,
  second: Int,
) -> Bool {
  first_end < second
    and has_part(log, split, first, first_end)
    and has_part(log, split, second, log.size)
    and (every start in first_end..second {
      every end in start..second { not has_part(log, split, start, end) }
    })
    and (first_end - first) + (log.size - second) >= split.total
    and if split.sleeper is some(length) {
      has_sleep(log, first, first_end, length) or has_sleep(log, second, log.size, length)
    }
}

// Unless a minute completes or continues a pair of the clock's own split rest, or an ordinary rest,
// the clock loses nothing in it but the one minute that may leave its window.
pub proof fn only_a_pair_takes_time_off(log: [Activity], clock: Clock, activity: Activity) {
  require not ends_with_reset(log + [activity], clock)
  require if clock.reset_by.split is some(split) {
    every first in 0..log.size {
      every first_end in 0..log.size {
        every second in 0..=log.size {
          not has_pair(log + [activity], split, first, first_end, second)
        }
      }
    }
  }

  spec gained = if clock.counts.has(activity) { 1 } else { 0 }
  spec may_leave = if clock.window is some(window) and window <= log.size { 1 } else { 0 }
  claim reading(log + [activity], clock) >= reading(log, clock) + gained - may_leave

  later = log + [activity]
  if clock.reset_by.split is some(split) and ends_with_pair(later, split) {
    finds_only_real_pairs(later, split)
  }

  from = first_covered(later, clock)
  pair = pair_of(log, clock)
  prove first_covered(log, clock) <= from <= first_covered(log, clock) + may_leave
  prove reading(later, clock)
    == counted(log, clock, from, max(from, pair.second_start))
      + counted(log, clock, max(from, pair.second_end), log.size)
      + gained
}

// While a pair is complete, the clock shows exactly what was done between its parts, apart from
// what an ordinary rest or its window has dropped.
pub proof fn a_pair_keeps_what_is_between(
  log: [Activity],
  clock: Clock,
  first: Int,
  first_end: Int,
  second: Int,
) {
  require clock.reset_by.split is some(split) and has_pair(log, split, first, first_end, second)

  spec oldest = max(last_reset(log, clock), log.size - (clock.window else log.size))
  claim reading(log, clock) == log[min(max(first_end, oldest), second)..second].count(
    activity => clock.counts.has(activity)
  )

  if clock.reset_by.split is some(split) { finds_every_pair(log, split, first, first_end, second) }
}

proof fn finds_only_real_pairs(log: [Activity], split: SplitRest) {
  require ends_with_pair(log, split)

  spec first = part_before(log, split)
  spec second = last_stretch(log, split)
  claim has_pair(log, split, first.start, first.end, second.start)

  last_stretch_is_whole(log, split)
  part_before_is_real(log, split)
  prove every start in first.end..second.start {
    every end in start..second.start { not has_part(log, split, start, end) }
  } by {
    no_part_is_skipped(log, split, start, end)
  }

  if split.sleeper is some(length) {
    sleep_is_real(log, split, length)
    earlier_sleep_is_real(log, split, length)
  }
}

proof fn finds_every_pair(
  log: [Activity],
  split: SplitRest,
  first: Int,
  first_end: Int,
  second: Int,
) {
  require has_pair(log, split, first, first_end, second)
  claim ends_with_pair(log, split)
  claim part_before(log, split).end == first_end and last_stretch(log, split).start == second

  last_stretch_is_whole(log, split)
  part_before_is_real(log, split)
  no_part_is_skipped(log, split, first, first_end)
  if split.sleeper is some(length) {
    sleep_is_real(log, split, length)
    earlier_sleep_is_real(log, split, length)
  }
}

proof fn last_stretch_is_whole(log: [Activity], split: SplitRest) {
  spec start = last_stretch(log, split).start
  claim has_only(log, split.activities, start, log.size)
  claim start == 0 or not split.activities.has(log[start - 1])

  if log.size > 0 { last_stretch_is_whole(log[..log.size - 1], split) }
}

proof fn part_before_is_real(log: [Activity], split: SplitRest) {
  spec part = part_before(log, split)
  claim part.end == 0
    or (has_part(log, split, part.start, part.end) and part.end < last_stretch(log, split).start)

  if log.size > 0 {
    part_before_is_real(log[..log.size - 1], split)
    last_stretch_is_whole(log[..log.size - 1], split)
  }
}

proof fn no_part_is_skipped(log: [Activity], split: SplitRest, start: Int, end: Int) {
  claim if has_part(log, split, start, end) and end < log.size {
    end <= part_before(log, split).end
  }

  if has_part(log, split, start, end) and end < log.size {
    sooner = log[..log.size - 1]
    last_stretch_is_whole(sooner, split)
    no_part_is_skipped(sooner, split, start, end)
  }
}

proof fn time_asleep_is_real(log: [Activity], length: Int) {
  require length >= 0
  claim (time_asleep(log) >= length) == has_only(log, [:sleeper], log.size - length, log.size)

  if log.size > 0 and length > 0 { time_asleep_is_real(log[..log.size - 1], length - 1) }
}

proof fn sleep_is_real(log: [Activity], split: SplitRest, length: Int) {
  require length > 0

  spec stretch = last_stretch(log, split)
  claim (stretch.sleep >= length) == has_sleep(log, stretch.start, log.size, length)

  if log.size > 0 {
    sooner = log[..log.size - 1]
    sleep_is_real(sooner, split, length)
    time_asleep_is_real(log, length)
    last_stretch_is_whole(log, split)
  }
}

proof fn earlier_sleep_is_real(log: [Activity], split: SplitRest, length: Int) {
  require length > 0

  spec part = part_before(log, split)
  claim (part.sleep >= length) == has_sleep(log, part.start, part.end, length)

  if log.size > 0 {
    sooner = log[..log.size - 1]
    sleep_is_real(sooner, split, length)
    earlier_sleep_is_real(sooner, split, length)
  }
}
