// A rest that's taken in two parts, and what it takes to complete one. As in rules.stet, the spec
// functions define that over a log.
import ./minutes { Length }
import ./rules { Activity }

// A *part* is a whole unbroken stretch of `activities` that lasts `part` minutes or more. It makes
// a complete *pair* with the part just before it once the two add up to `total`, and either of them
// holds `sleeper` minutes of unbroken sleeper time.
pub data SplitRest {
  name: Text,
  total: Length,
  activities: List<Activity>,
  part: Length,
  sleeper: Length? = none,
} where not activities.has(:drive), total >= 2 * part

// The minutes of a log from index `start` up to `end`, and their longest unbroken sleeper time.
pub spec data Stretch { start: Int, end: Int, sleep: Int }

// Where a pair's first part ends, and where its second part is.
pub spec data Pair { first_end: Int, second_start: Int, second_end: Int }

// How many minutes of unbroken sleeper time the log ends with.
pub spec fn time_asleep(log: [Activity]) -> Int {
  claim 0 <= result <= log.size

  if log.last() == :sleeper { time_asleep(log[..log.size - 1]) + 1 } else { 0 }
}

// The unbroken stretch of the rest's activities that the log ends with, which may be empty.
pub spec fn last_stretch(log: [Activity], split: SplitRest) -> Stretch {
  claim 0 <= result.start <= result.end == log.size and 0 <= result.sleep <= log.size

  if log.size == 0 or not split.activities.has(log[log.size - 1]) {
    return Stretch { start: log.size, end: log.size, sleep: 0 }
  }

  sooner = last_stretch(log[..log.size - 1], split)
  Stretch { start: sooner.start, end: log.size, sleep: max(sooner.sleep, time_asleep(log)) }
}

pub spec fn is_part(stretch: Stretch, split: SplitRest) -> Bool {
  stretch.end - stretch.start >= split.part
}

// The latest part that's over, or an empty stretch at the log's start if there's none.
pub spec fn part_before(log: [Activity], split: SplitRest) -> Stretch {
  claim 0 <= result.start <= result.end <= last_stretch(log, split).start

  if log.size == 0 { return Stretch { start: 0, end: 0, sleep: 0 } }
  sooner = last_stretch(log[..log.size - 1], split)
  if is_part(sooner, split) and not split.activities.has(log[log.size - 1]) { return sooner }
  part_before(log[..log.size - 1], split)
}

// Whether the log ends in the second part of a complete pair.
pub spec fn ends_with_pair(log: [Activity], split: SplitRest) -> Bool {
  first = part_before(log, split)
  second = last_stretch(log, split)
  is_part(first, split)
    and is_part(second, split)
    and (first.end - first.start) + (second.end - second.start) >= split.total
    and max(first.sleep, second.sleep) >= (split.sleeper else 0)
}

// Whether enough of this activity, in one stretch after the log, would complete a pair.
pub spec fn would_pair(log: [Activity], split: SplitRest, activity: Activity) -> Bool {
  first = part_before(log, split)
  split.activities.has(activity)
    and is_part(first, split)
    and (activity == :sleeper
      or max(first.sleep, last_stretch(log, split).sleep) >= (split.sleeper else 0))
}

// The latest complete pair, or an empty one at the log's start if there's none.
pub spec fn last_pair(log: [Activity], split: SplitRest) -> Pair {
  claim 0 <= result.first_end <= result.second_start <= result.second_end <= log.size
  claim (result.first_end > 0) == (result.second_end > 0)

  if log.size == 0 { return Pair { first_end: 0, second_start: 0, second_end: 0 } }
  if not ends_with_pair(log, split) { return last_pair(log[..log.size - 1], split) }
  Pair {
    first_end: part_before(log, split).end,
    second_start: last_stretch(log, split).start,
    second_end: log.size,
  }
}
