// The harms that must never happen, worded as an auditor of the finished log would word them. They
// don't mention readings, gauges or spans, so they would catch a mistake in how those are defined.
import ./rules {
  Activity, Clock, TimeOff, ends_with_reset, first_covered, forbids_driving, is_cleared_by,
  last_reset, reading, settles,
}
import ./schedule {
  Span, Stage, after_spans, after_stages, extended, is_legal_drive, is_planned, may_all_follow,
}

// Take the log of a driver who follows a plan, and any stretch of it that ends with a planned
// minute of driving, fits a clock's window, and has none of that clock's rests end in it. The
// clock's activities in that stretch add up to no more than its limit. The stretch may begin in the
// history.
pub proof fn no_stretch_is_over_a_limit(
  history: [Activity],
  began: Int,
  clocks: [Clock],
  stages: [Stage],
  clock: Clock,
  from: Int,
  to: Int,
  time_off: TimeOff,
) {
  require is_planned(stages, history, began, clocks, time_off), clocks.has(clock)
  require 0 <= from < to, history.size < to <= after_stages(history, stages).size
  require after_stages(history, stages)[to - 1] == :drive
  require if clock.window is some(window) { to - from <= window }
  require every end in (from + 1)..=to {
    not ends_with_reset(after_stages(history, stages)[..end], clock)
  }

  claim after_stages(history, stages)[from..to].count(activity => clock.counts.has(activity))
    <= clock.limit

  log = after_stages(history, stages)[..to]
  stages_are_legal(stages, history, began, clocks, time_off)
  last_reset_is_a_reset(log, clock)
  prove reading(log, clock) <= clock.limit

  // The clock covers the whole stretch, so its reading includes all of it.
  prove first_covered(log, clock) <= from
}

// However long it lasts, an activity that none of a clock's rests lists doesn't reset it. In
// particular, waiting is no rest unless the rules say so.
pub proof fn only_listed_activities_reset(
  log: [Activity],
  clock: Clock,
  activity: Activity,
  length: Int,
) {
  require every rest in clock.reset_by { not rest.activities.has(activity) }
  claim last_reset(extended(log, activity, length), clock) == last_reset(log, clock)

  if length > 0 {
    only_listed_activities_reset(log, clock, activity, length - 1)
  }
}

// After driving, a pause that's shorter than all of a clock's rests doesn't reset it.
pub proof fn a_short_pause_resets_nothing(log: [Activity], clock: Clock, pause: [Activity]) {
  require log.last() == :drive
  require every rest in clock.reset_by { pause.size < rest.length }

  claim not ends_with_reset(log + pause, clock)
}

// Nothing that comes after an appointment starts before the appointment opens.
pub proof fn nothing_starts_early(
  history: [Activity],
  began: Int,
  clocks: [Clock],
  stages: [Stage],
  at: Int,
  later: Int,
  time_off: TimeOff,
) {
  require is_planned(stages, history, began, clocks, time_off), 0 <= at < later < stages.size
  claim if stages[at].step.task is :appointment(slot) and slot.opens is some(opens) {
    stages[later].start >= opens
  }

  if later > at + 1 {
    nothing_starts_early(history, began, clocks, stages, at, later - 1, time_off)
  }
}

// When the planner gives up on a clock, no amount of time off would have let the driver go on.
pub proof fn time_off_would_not_help(
  log: [Activity],
  clock: Clock,
  length: Int,
  time_off: TimeOff,
) {
  require forbids_driving(log, clock), not is_cleared_by(log, clock, time_off)
  claim forbids_driving(extended(log, time_off, length), clock)

  if length > 0 {
    time_off_would_not_help(log, clock, length - 1, time_off)
    a_minute_off_would_not_help(extended(log, time_off, length - 1), clock, time_off)
  }
}

// When the planner makes the driver rest for a clock, that frees them to drive, at the latest when
// they've been off for as long as its window and each of its rests.
pub proof fn time_off_would_help(log: [Activity], clock: Clock, length: Int, time_off: TimeOff) {
  require is_cleared_by(log, clock, time_off)
  require every rest in clock.reset_by { rest.length <= length }
  require if clock.window is some(window) { window <= length }
  claim not forbids_driving(extended(log, time_off, length), clock)

  rested = extended(log, time_off, length)
  ends_with_its_extension(log, time_off, length)
  if clock.reset_by.first_where(rest => rest.activities.has(time_off)) is some(rest) {
    prove ends_with_reset(rested, clock)
  }
}

// A clock that gets no warning never reads too low, at the start of the trip or later on, whatever
// the driver did before the history begins.
pub proof fn a_settled_clock_hides_nothing(
  unknown: [Activity],
  history: [Activity],
  trip: [Activity],
  clock: Clock,
) {
  require settles(history, clock)
  claim reading(unknown + history + trip, clock) <= reading(history + trip, clock)

  // A reset in the history still counts, whatever comes after it or before it.
  resets_are_kept([], history, trip, clock)
  log = history + trip
  resets_are_kept(unknown, log, [], clock)
  from = first_covered(unknown + log, clock) - unknown.size
  prove from >= first_covered(log, clock)
  prove (unknown + log)[unknown.size + from..] == log[from..]
}

// A warning is no false alarm: one more minute of driving, just before the history, would show.
pub proof fn an_unsettled_clock_may_hide_driving(history: [Activity], clock: Clock) {
  require not settles(history, clock), clock.counts.has(:drive)
  claim reading([Activity.drive] + history, clock) == reading(history, clock) + 1

  driving_first_adds_no_reset(history, clock)
}

proof fn ends_with_its_extension(log: [Activity], activity: Activity, length: Int) {
  claim every at in log.size..(log.size + length) {
    extended(log, activity, length)[at] == activity
  }

  if length > 0 { ends_with_its_extension(log, activity, length - 1) }
}

proof fn resets_are_kept(earlier: [Activity], log: [Activity], later: [Activity], clock: Clock) {
  claim if last_reset(log, clock) > 0 {
    last_reset(earlier + log + later, clock) >= earlier.size + last_reset(log, clock)
  }

  if later.size > 0 {
    resets_are_kept(earlier, log, later[..later.size - 1], clock)
  } else if log.size > 0 {
    resets_are_kept(earlier, log[..log.size - 1], later, clock)
  }
}

proof fn driving_first_adds_no_reset(log: [Activity], clock: Clock) {
  require last_reset(log, clock) == 0
  claim last_reset([Activity.drive] + log, clock) == 0

  if log.size > 0 { driving_first_adds_no_reset(log[..log.size - 1], clock) }
}

proof fn a_minute_off_would_not_help(log: [Activity], clock: Clock, time_off: TimeOff) {
  require not is_cleared_by(log, clock, time_off)
  claim reading(log + [time_off] + [Activity.drive], clock)
    >= reading(log + [Activity.drive], clock)

  sooner = log + [Activity.drive]
  rested = log + [time_off]
  later = rested + [Activity.drive]

  // The minute off resets nothing. If it pushes a minute out of the window, it's counted instead.
  prove last_reset(later, clock) == last_reset(log, clock)
  from = first_covered(sooner, clock)
  prove sooner[from..] == log[from..] + [Activity.drive]
  prove first_covered(later, clock) == from
    or (first_covered(later, clock) == from + 1 and clock.counts.has(time_off))
}

proof fn last_reset_is_a_reset(log: [Activity], clock: Clock) {
  claim last_reset(log, clock) == 0 or ends_with_reset(log[..last_reset(log, clock)], clock)

  if log.size > 0 { last_reset_is_a_reset(log[..log.size - 1], clock) }
}

// Each minute of driving from index `first` on ends with every clock within its limit.
spec fn is_legal_from(first: Int, log: [Activity], clocks: [Clock]) -> Bool {
  every at, activity in log {
    if at >= first and activity == :drive {
      every clock in clocks { reading(log[..at + 1], clock) <= clock.limit }
    }
  }
}

proof fn stages_are_legal(
  stages: [Stage],
  history: [Activity],
  began: Int,
  clocks: [Clock],
  time_off: TimeOff,
) {
  require is_planned(stages, history, began, clocks, time_off)
  claim is_legal_from(history.size, after_stages(history, stages), clocks)

  if stages.last() is some(last) {
    earlier = stages[..stages.size - 1]
    stages_are_legal(earlier, history, began, clocks, time_off)
    spans_stay_legal(
      history.size,
      last.spans,
      after_stages(history, earlier),
      began,
      clocks,
      time_off,
    )
  }
}

proof fn spans_stay_legal(
  first: Int,
  spans: [Span],
  log: [Activity],
  began: Int,
  clocks: [Clock],
  time_off: TimeOff,
) {
  require is_legal_from(first, log, clocks), may_all_follow(spans, log, began, clocks, time_off)
  claim is_legal_from(first, after_spans(log, spans), clocks)

  if spans.last() is some(last) {
    earlier = spans[..spans.size - 1]
    spans_stay_legal(first, earlier, log, began, clocks, time_off)
    minutes_stay_legal(first, after_spans(log, earlier), last.activity, last.length, clocks)
  }
}

proof fn minutes_stay_legal(
  first: Int,
  log: [Activity],
  activity: Activity,
  length: Int,
  clocks: [Clock],
) {
  require is_legal_from(first, log, clocks),
    activity != :drive or is_legal_drive(length, log, clocks)
  claim is_legal_from(first, extended(log, activity, length), clocks)

  if length > 0 { minutes_stay_legal(first, log, activity, length - 1, clocks) }
}
