// How a split rest's parts and pairs change as a log grows, at either end.
import ./rules { Activity }
import ./schedule { extended }
import ./split {
  Pair, SplitRest, Stretch, ends_with_pair, is_part, last_pair, last_stretch, part_before,
  time_asleep,
}

// Unless the log ends in the latest pair, that pair's second part is over.
proof fn an_earlier_pair_is_over(log: [Activity], split: SplitRest) {
  claim ends_with_pair(log, split)
    or last_pair(log, split).second_end <= part_before(log, split).end

  if log.size > 0 { an_earlier_pair_is_over(log[..log.size - 1], split) }
}

pub proof fn sleep_goes_on(log: [Activity], activity: Activity, length: Int) {
  require length > 0
  claim time_asleep(extended(log, activity, length))
    == if activity == :sleeper { time_asleep(log) + length } else { 0 }

  if length > 1 { sleep_goes_on(log, activity, length - 1) }
}

// One of the rest's activities lengthens the stretch. A pair that's complete stays so meanwhile.
pub proof fn a_stretch_goes_on(log: [Activity], split: SplitRest, activity: Activity, length: Int) {
  require length > 0, split.activities.has(activity)

  spec later = extended(log, activity, length)
  claim last_stretch(later, split).start == last_stretch(log, split).start
  claim last_stretch(later, split).sleep == max(last_stretch(log, split).sleep, time_asleep(later))
  claim part_before(later, split) == part_before(log, split)
  claim ends_with_pair(later, split)
    or (not ends_with_pair(log, split) and last_pair(later, split) == last_pair(log, split))

  if length > 1 { a_stretch_goes_on(log, split, activity, length - 1) }
}

// Any other activity ends the stretch, and completes no pair.
pub proof fn a_stretch_ends(log: [Activity], split: SplitRest, activity: Activity, length: Int) {
  require length > 0, not split.activities.has(activity)

  spec later = extended(log, activity, length)
  spec ended = last_stretch(log, split)
  claim last_stretch(later, split) == Stretch { start: later.size, end: later.size, sleep: 0 }
  claim part_before(later, split)
    == if is_part(ended, split) { ended } else { part_before(log, split) }
  claim last_pair(later, split) == last_pair(log, split)

  prove later[..later.size - 1] == extended(log, activity, length - 1)
  if length > 1 { a_stretch_ends(log, split, activity, length - 1) }
}

// Whether `later` is the same pair, with a second part that's no shorter, or else a pair whose
// first part covers all of `pair`.
pub spec fn succeeds_pair(later: Pair, pair: Pair) -> Bool {
  later.first_end >= pair.second_end
    or (later.first_end == pair.first_end
      and later.second_start == pair.second_start
      and later.second_end >= pair.second_end)
}

pub proof fn pairs_move_forward(
  log: [Activity],
  split: SplitRest,
  activity: Activity,
  length: Int,
) {
  require length > 0
  claim succeeds_pair(last_pair(extended(log, activity, length), split), last_pair(log, split))

  an_earlier_pair_is_over(log, split)
}

pub proof fn last_pair_is_a_pair(log: [Activity], split: SplitRest) {
  spec pair = last_pair(log, split)
  claim pair.second_end == 0
    or (ends_with_pair(log[..pair.second_end], split)
      and last_pair(log[..pair.second_end], split) == pair)

  if log.size > 0 { last_pair_is_a_pair(log[..log.size - 1], split) }
}

pub proof fn later_time_keeps_pairs(log: [Activity], later: [Activity], split: SplitRest) {
  claim succeeds_pair(last_pair(log + later, split), last_pair(log, split))

  if later.last() is some(last) {
    sooner = later[..later.size - 1]
    later_time_keeps_pairs(log, sooner, split)
    pairs_move_forward(log + sooner, split, last, 1)
  }
}

// Time before the log can lengthen its first stretch or add parts, but can't undo a pair.
pub proof fn earlier_time_keeps_pairs(earlier: [Activity], log: [Activity], split: SplitRest) {
  spec pair = last_pair(log, split)
  spec shifted = Pair {
    first_end: earlier.size + pair.first_end,
    second_start: earlier.size + pair.second_start,
    second_end: earlier.size + pair.second_end,
  }

  claim pair.second_end == 0 or succeeds_pair(last_pair(earlier + log, split), shifted)

  if ends_with_pair(log, split) {
    earlier_time_keeps_parts(earlier, log, split)
  } else if log.last() is some(last) {
    sooner = log[..log.size - 1]
    earlier_time_keeps_pairs(earlier, sooner, split)
    later_time_keeps_pairs(earlier + sooner, [last], split)
  }
}

// Whether `longer` is `stretch` once there are `added` minutes before the log.
spec fn takes_in(longer: Stretch, stretch: Stretch, added: Int) -> Bool {
  longer.end == stretch.end + added
    and longer.sleep >= stretch.sleep
    and (longer.start == stretch.start + added or (stretch.start == 0 and longer.start < added))
}

proof fn earlier_time_keeps_parts(earlier: [Activity], log: [Activity], split: SplitRest) {
  claim time_asleep(earlier + log) >= time_asleep(log)
  claim takes_in(last_stretch(earlier + log, split), last_stretch(log, split), earlier.size)
  claim if is_part(part_before(log, split), split) {
    takes_in(part_before(earlier + log, split), part_before(log, split), earlier.size)
  }

  if log.size > 0 {
    earlier_time_keeps_parts(earlier, log[..log.size - 1], split)
  }
}

spec fn is_a_minute_later(moved: Stretch, stretch: Stretch) -> Bool {
  moved == Stretch { start: stretch.start + 1, end: stretch.end + 1, sleep: stretch.sleep }
}

pub proof fn driving_first_adds_no_pair(log: [Activity], split: SplitRest) {
  claim if last_pair(log, split).second_end == 0 {
    last_pair([Activity.drive] + log, split).second_end == 0
  }

  driving_first_adds_no_part(log, split)
  if log.size > 0 { driving_first_adds_no_pair(log[..log.size - 1], split) }
}

proof fn driving_first_adds_no_part(log: [Activity], split: SplitRest) {
  spec longer = [Activity.drive] + log
  claim time_asleep(longer) == time_asleep(log)
  claim is_a_minute_later(last_stretch(longer, split), last_stretch(log, split))
  claim if is_part(part_before(longer, split), split) {
    is_a_minute_later(part_before(longer, split), part_before(log, split))
  }

  if log.size > 0 { driving_first_adds_no_part(log[..log.size - 1], split) }
}
