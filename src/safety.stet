// The harms that must never happen, worded as an auditor of the finished log would word them. They
// don't mention readings, gauges or spans, so they would catch a mistake in how those are defined.
import ./rules {
  Activity, Clock, TimeOff, counted, ends_with_reset, first_covered, forbids_driving, is_cleared_by,
  kept_by_pair, last_reset, pair_of, reading, room, settles,
}
import ./schedule {
  Span, Stage, after_spans, after_stages, extended, is_legal_drive, is_planned, may_all_follow,
}
import ./split { ends_with_pair, would_pair }
import ./split_lemmas {
  a_stretch_goes_on, driving_first_adds_no_pair, earlier_time_keeps_pairs, last_pair_is_a_pair,
  later_time_keeps_pairs, pairs_move_forward, sleep_goes_on,
}

// Take the log of a driver who follows a plan, and any stretch of it that ends with a planned
// minute of driving, fits a clock's window, and has none of that clock's rests or pairs end in it.
// The clock's activities in that stretch add up to no more than its limit. The stretch may begin in
// the history.
pub proof fn no_stretch_is_over_a_limit(
  history: [Activity],
  began: Int,
  clocks: [Clock],
  stages: [Stage],
  clock: Clock,
  from: Int,
  to: Int,
  time_off: TimeOff,
) {
  require is_planned(stages, history, began, clocks, time_off), clocks.has(clock)
  require 0 <= from < to, history.size < to <= after_stages(history, stages).size
  require after_stages(history, stages)[to - 1] == :drive
  require if clock.window is some(window) { to - from <= window }
  require every end in (from + 1)..=to {
    not ends_with_reset(after_stages(history, stages)[..end], clock)
      and not (clock.split is some(split)
        and ends_with_pair(after_stages(history, stages)[..end], split))
  }

  claim after_stages(history, stages)[from..to].count(activity => clock.counts.has(activity))
    <= clock.limit

  log = after_stages(history, stages)[..to]
  stages_are_legal(stages, history, began, clocks, time_off)
  last_reset_is_a_reset(log, clock)
  if clock.split is some(split) { last_pair_is_a_pair(log, split) }
  prove reading(log, clock) <= clock.limit

  // The clock covers the whole stretch, so its reading includes all of it.
  prove first_covered(log, clock) <= from and pair_of(log, clock).second_end <= from
}

// However long it lasts, an activity that none of a clock's rests lists doesn't reset it. In
// particular, waiting is no rest unless the rules say so.
pub proof fn only_listed_activities_reset(
  log: [Activity],
  clock: Clock,
  activity: Activity,
  length: Int,
) {
  require every rest in clock.reset_by { not rest.activities.has(activity) }
  claim last_reset(extended(log, activity, length), clock) == last_reset(log, clock)

  if length > 0 {
    only_listed_activities_reset(log, clock, activity, length - 1)
  }
}

// Nor does an activity that its split rest doesn't list complete a pair.
pub proof fn only_listed_activities_pair(
  log: [Activity],
  clock: Clock,
  activity: Activity,
  length: Int,
) {
  require if clock.split is some(split) { not split.activities.has(activity) }
  claim pair_of(extended(log, activity, length), clock) == pair_of(log, clock)
}

// Nothing that has been dropped comes back: a minute adds no more than itself to a clock.
pub proof fn a_minute_adds_only_itself(log: [Activity], clock: Clock, activity: Activity) {
  claim reading(log + [activity], clock)
    <= reading(log, clock) + if clock.counts.has(activity) { 1 } else { 0 }

  later = log + [activity]
  prove extended(log, activity, 1) == later
  if clock.split is some(split) { pairs_move_forward(log, split, activity, 1) }
  prove first_covered(later, clock) >= first_covered(log, clock)
}

// After driving, a pause that's shorter than all of a clock's rests doesn't reset it.
pub proof fn a_short_pause_resets_nothing(log: [Activity], clock: Clock, pause: [Activity]) {
  require log.last() == :drive
  require every rest in clock.reset_by { pause.size < rest.length }

  claim not ends_with_reset(log + pause, clock)
}

// Nothing that comes after an appointment starts before the appointment opens.
pub proof fn nothing_starts_early(
  history: [Activity],
  began: Int,
  clocks: [Clock],
  stages: [Stage],
  at: Int,
  later: Int,
  time_off: TimeOff,
) {
  require is_planned(stages, history, began, clocks, time_off), 0 <= at < later < stages.size
  claim if stages[at].step.task is :appointment(slot) and slot.opens is some(opens) {
    stages[later].start >= opens
  }

  if later > at + 1 {
    nothing_starts_early(history, began, clocks, stages, at, later - 1, time_off)
  }
}

// Whatever the clocks do, a step with `until` is over exactly at its time, and the next one begins
// then. If that time has already come, it has no row and holds nothing up.
pub proof fn until_ends_on_time(
  history: [Activity],
  began: Int,
  clocks: [Clock],
  stages: [Stage],
  at: Int,
  time_off: TimeOff,
) {
  require is_planned(stages, history, began, clocks, time_off), 0 <= at < stages.size

  spec stage = stages[at]
  spec over = began + after_stages(history, stages[..at + 1]).size
  claim if stage.step.task is :spend_until(_, end) {
    if stage.start < end { over == end } else { over == stage.start and stage.spans.is_empty() }
  }

  claim if at + 1 < stages.size { stages[at + 1].start == over }
}

// Unless the trip starts with the sleeper, only a step that says `sleeper` puts the driver there.
pub proof fn no_sleeper_unless_asked(
  history: [Activity],
  began: Int,
  clocks: [Clock],
  stages: [Stage],
  at: Int,
) {
  require is_planned(stages, history, began, clocks, :off), 0 <= at < stages.size
  claim every span in stages[at].spans {
    span.activity != :sleeper
      or stages[at].step.task is :spend(:sleeper, _) | :spend_until(:sleeper, _)
  }
}

// When the planner gives up on a clock, no amount of time off would have let the driver go on.
pub proof fn time_off_would_not_help(
  log: [Activity],
  clock: Clock,
  length: Int,
  time_off: TimeOff,
) {
  require forbids_driving(log, clock), not is_cleared_by(log, clock, time_off)
  claim forbids_driving(extended(log, time_off, length), clock)
  claim not is_cleared_by(extended(log, time_off, length), clock, time_off)

  if length > 0 {
    time_off_would_not_help(log, clock, length - 1, time_off)
    resting_keeps_the_outlook(extended(log, time_off, length - 1), clock, time_off)
    a_minute_off_would_not_help(extended(log, time_off, length - 1), clock, time_off)
  }
}

// When the planner makes the driver rest for a clock, that frees them to drive, at the latest when
// they've been off for as long as its window and each of its rests' lengths.
pub proof fn time_off_would_help(log: [Activity], clock: Clock, length: Int, time_off: TimeOff) {
  require is_cleared_by(log, clock, time_off)
  require every rest in clock.reset_by { rest.length <= length }
  require if clock.window is some(window) { window <= length }
  require if clock.split is some(split) {
    max(max(split.total, split.part), split.sleeper else 0) <= length
  }

  claim not forbids_driving(extended(log, time_off, length), clock)
  claim reading(extended(log, time_off, length), clock) <= room(clock)

  rested = extended(log, time_off, length)
  a_minute_adds_only_itself(extended(log, time_off, length), clock, :drive)
  ends_with_its_extension(log, time_off, length)
  if clock.reset_by.first_where(rest => rest.activities.has(time_off)) is some(rest) {
    prove ends_with_reset(rested, clock)
  } else if clock.split is some(split) and would_pair(log, split, time_off) {
    only_listed_activities_reset(log, clock, time_off, length)
    a_stretch_goes_on(log, split, time_off, length)
    sleep_goes_on(log, time_off, length)
    prove rested[..log.size] == log
    prove reading(rested, clock)
      == if clock.window is none { kept_by_pair(log, clock, split) } else { 0 }
  } else {
    prove counted(rested, clock, first_covered(rested, clock), rested.size) == 0
  }
}

// Whether more of one time off would clear a clock doesn't change while the driver takes it.
pub proof fn resting_keeps_the_outlook(log: [Activity], clock: Clock, time_off: TimeOff) {
  claim is_cleared_by(log + [time_off], clock, time_off) == is_cleared_by(log, clock, time_off)
}

// A clock that gets no warning never reads too low, at the start of the trip or later on, whatever
// the driver did before the history begins.
pub proof fn a_settled_clock_hides_nothing(
  unknown: [Activity],
  history: [Activity],
  trip: [Activity],
  clock: Clock,
) {
  require settles(history, clock)
  claim reading(unknown + history + trip, clock) <= reading(history + trip, clock)

  // A reset in the history still counts, whatever comes after it or before it.
  resets_are_kept([], history, trip, clock)
  log = history + trip
  resets_are_kept(unknown, log, [], clock)
  if clock.split is some(split) {
    later_time_keeps_pairs(history, trip, split)
    earlier_time_keeps_pairs(unknown, log, split)
  }

  from = first_covered(unknown + log, clock) - unknown.size
  prove from >= first_covered(log, clock)
  pair = pair_of(unknown + log, clock)
  start = max(from, pair.second_start - unknown.size)
  end = max(from, pair.second_end - unknown.size)
  prove (unknown + log)[unknown.size + from..unknown.size + start] == log[from..start]
  prove (unknown + log)[unknown.size + end..] == log[end..]
  prove reading(unknown + log, clock)
    == counted(log, clock, from, start) + counted(log, clock, end, log.size)
}

// A warning is no false alarm: one more minute of driving, just before the history, would show.
pub proof fn an_unsettled_clock_may_hide_driving(history: [Activity], clock: Clock) {
  require not settles(history, clock), clock.counts.has(:drive)
  claim reading([Activity.drive] + history, clock) == reading(history, clock) + 1

  driving_first_adds_no_reset(history, clock)
  if clock.split is some(split) { driving_first_adds_no_pair(history, split) }
}

proof fn ends_with_its_extension(log: [Activity], activity: Activity, length: Int) {
  claim every at in log.size..(log.size + length) {
    extended(log, activity, length)[at] == activity
  }

  if length > 0 { ends_with_its_extension(log, activity, length - 1) }
}

proof fn resets_are_kept(earlier: [Activity], log: [Activity], later: [Activity], clock: Clock) {
  claim if last_reset(log, clock) > 0 {
    last_reset(earlier + log + later, clock) >= earlier.size + last_reset(log, clock)
  }

  if later.size > 0 {
    resets_are_kept(earlier, log, later[..later.size - 1], clock)
  } else if log.size > 0 {
    resets_are_kept(earlier, log[..log.size - 1], later, clock)
  }
}

proof fn driving_first_adds_no_reset(log: [Activity], clock: Clock) {
  require last_reset(log, clock) == 0
  claim last_reset([Activity.drive] + log, clock) == 0

  if log.size > 0 { driving_first_adds_no_reset(log[..log.size - 1], clock) }
}

proof fn a_minute_off_would_not_help(log: [Activity], clock: Clock, time_off: TimeOff) {
  require forbids_driving(log, clock), not is_cleared_by(log, clock, time_off)
  claim forbids_driving(log + [time_off], clock)

  sooner = log + [Activity.drive]
  rested = log + [time_off]
  later = rested + [Activity.drive]
  prove last_reset(sooner, clock) == last_reset(log, clock)
  prove last_reset(later, clock) == last_reset(log, clock)
  prove pair_of(sooner, clock) == pair_of(log, clock)
  prove pair_of(later, clock) == pair_of(rested, clock)
  if clock.split is some(split) and ends_with_pair(rested, split) {
    // What's between the parts stays, and there's no window to take it off.
    prove would_pair(log, split, time_off) and clock.window is none
    prove reading(later, clock) == kept_by_pair(log, clock, split) + clock.limit - room(clock)
  } else {
    // The minute off drops nothing. If it pushes a minute out of the window, it's counted instead.
    prove pair_of(rested, clock) == pair_of(log, clock)
    from = first_covered(sooner, clock)
    prove first_covered(later, clock) == from
      or (first_covered(later, clock) == from + 1 and clock.counts.has(time_off))
    moved = first_covered(later, clock)
    pair = pair_of(log, clock)
    prove later[..log.size] == log and sooner[..log.size] == log
    if from < log.size {
      prove reading(sooner, clock)
        == counted(log, clock, from, max(from, pair.second_start))
          + counted(log, clock, max(from, pair.second_end), log.size)
          + clock.limit
          - room(clock)
      prove reading(later, clock)
        == counted(log, clock, moved, max(moved, pair.second_start))
          + counted(log, clock, max(moved, pair.second_end), log.size)
          + clock.limit
          - room(clock)
          + if clock.counts.has(time_off) { 1 } else { 0 }
    }

    prove reading(later, clock) >= reading(sooner, clock)
  }
}

proof fn last_reset_is_a_reset(log: [Activity], clock: Clock) {
  claim last_reset(log, clock) == 0 or ends_with_reset(log[..last_reset(log, clock)], clock)

  if log.size > 0 { last_reset_is_a_reset(log[..log.size - 1], clock) }
}

// Each minute of driving from index `first` on ends with every clock within its limit.
spec fn is_legal_from(first: Int, log: [Activity], clocks: [Clock]) -> Bool {
  every at, activity in log {
    if at >= first and activity == :drive {
      every clock in clocks { reading(log[..at + 1], clock) <= clock.limit }
    }
  }
}

proof fn stages_are_legal(
  stages: [Stage],
  history: [Activity],
  began: Int,
  clocks: [Clock],
  time_off: TimeOff,
) {
  require is_planned(stages, history, began, clocks, time_off)
  claim is_legal_from(history.size, after_stages(history, stages), clocks)

  if stages.last() is some(last) {
    earlier = stages[..stages.size - 1]
    stages_are_legal(earlier, history, began, clocks, time_off)
    spans_stay_legal(
      history.size,
      last.spans,
      after_stages(history, earlier),
      began,
      clocks,
      time_off,
    )
  }
}

proof fn spans_stay_legal(
  first: Int,
  spans: [Span],
  log: [Activity],
  began: Int,
  clocks: [Clock],
  time_off: TimeOff,
) {
  require is_legal_from(first, log, clocks), may_all_follow(spans, log, began, clocks, time_off)
  claim is_legal_from(first, after_spans(log, spans), clocks)

  if spans.last() is some(last) {
    earlier = spans[..spans.size - 1]
    spans_stay_legal(first, earlier, log, began, clocks, time_off)
    minutes_stay_legal(first, after_spans(log, earlier), last.activity, last.length, clocks)
  }
}

proof fn minutes_stay_legal(
  first: Int,
  log: [Activity],
  activity: Activity,
  length: Int,
  clocks: [Clock],
) {
  require is_legal_from(first, log, clocks),
    activity != :drive or is_legal_drive(length, log, clocks)
  claim is_legal_from(first, extended(log, activity, length), clocks)

  if length > 0 { minutes_stay_legal(first, log, activity, length - 1, clocks) }
}
