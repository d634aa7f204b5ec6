// The harms that must never happen. Each function here is a promise to the driver or the
// dispatcher, in its comment, its `require` lines and its claims. The rest of its body is only the
// proof. No module imports this one, and the lemmas that it uses are in the files that end in
// _lemmas.stet.
import ./clock_lemmas {
  a_minute_adds_only_itself, driving_first_adds_no_reset, last_reset_is_a_reset, resets_are_kept,
  time_off_would_help, time_off_would_not_help,
}
import ./minutes { longest_length }
import ./rules {
  Activity, Clock, TimeOff, counted, ends_with_reset, first_covered, forbids_driving, is_cleared_by,
  last_reset, pair_of, reading, settles,
}
import ./schedule { Stage, Terms, after_stages, extended, is_planned }
import ./schedule_lemmas { stages_are_legal }
import ./split { ends_with_pair }
import ./split_lemmas {
  driving_first_adds_no_pair, earlier_time_keeps_pairs, last_pair_is_a_pair, later_time_keeps_pairs,
}

// PROMISES ABOUT A PLAN
//
// These are worded as an auditor of the finished schedule would word them. None is stated in terms
// of a clock's reading, so the first would catch a reading that's defined too low.

// Take the log of a driver who follows a plan, and any stretch of it that ends with a planned
// minute of driving, fits a clock's window, and has none of that clock's rests or pairs end in it.
// The clock's activities in that stretch add up to no more than its limit. The stretch may begin in
// the history.
pub proof fn no_stretch_is_over_a_limit(
  history: [Activity],
  terms: Terms,
  stages: [Stage],
  clock: Clock,
  from: Int,
  to: Int,
) {
  require is_planned(stages, history, terms), terms.clocks.has(clock)
  require 0 <= from < to, history.size < to <= after_stages(history, stages).size
  require after_stages(history, stages)[to - 1] == :drive
  require if clock.window is some(window) { to - from <= window }
  require every end in (from + 1)..=to {
    not ends_with_reset(after_stages(history, stages)[..end], clock)
      and not (clock.reset_by.split is some(split)
        and ends_with_pair(after_stages(history, stages)[..end], split))
  }

  claim after_stages(history, stages)[from..to].count(activity => clock.counts.has(activity))
    <= clock.limit

  log = after_stages(history, stages)[..to]
  stages_are_legal(stages, history, terms)
  last_reset_is_a_reset(log, clock)
  if clock.reset_by.split is some(split) { last_pair_is_a_pair(log, split) }
  prove reading(log, clock) <= clock.limit

  // The clock covers the whole stretch, so its reading includes all of it.
  prove first_covered(log, clock) <= from and pair_of(log, clock).second_end <= from
}

// Nothing that comes after an appointment starts before the appointment opens.
pub proof fn nothing_starts_early(
  history: [Activity],
  terms: Terms,
  stages: [Stage],
  at: Int,
  later: Int,
) {
  require is_planned(stages, history, terms), 0 <= at < later < stages.size
  claim if stages[at].step.task is :appointment(slot) and slot.opens is some(opens) {
    stages[later].start >= opens
  }

  if later > at + 1 { nothing_starts_early(history, terms, stages, at, later - 1) }
}

// Whatever the clocks do, a step with `until` is over exactly at its time, and the next one begins
// then. If that time has already come, it has no row and holds nothing up.
pub proof fn until_ends_on_time(history: [Activity], terms: Terms, stages: [Stage], at: Int) {
  require is_planned(stages, history, terms), 0 <= at < stages.size

  spec stage = stages[at]
  spec over = terms.began + after_stages(history, stages[..at + 1]).size
  claim if stage.step.task is :spend_until(_, end) {
    if stage.start < end { over == end } else { over == stage.start and stage.spans.is_empty() }
  }

  claim if at + 1 < stages.size { stages[at + 1].start == over }
}

// Unless the trip starts with the sleeper, only a step that says `sleeper` puts the driver there.
pub proof fn no_sleeper_unless_asked(history: [Activity], terms: Terms, stages: [Stage], at: Int) {
  require is_planned(stages, history, terms), terms.time_off == :off, 0 <= at < stages.size
  claim every span in stages[at].spans {
    span.activity != :sleeper
      or stages[at].step.task is :spend(:sleeper, _) | :spend_until(:sleeper, _)
  }
}

// PROMISES ABOUT A CLOCK
//
// These are stated in the terms of rules.stet, and show that its definitions mean what they should.
// split_safety.stet has more, about split rests.

// However long it lasts, an activity that none of a clock's rests lists doesn't reset it. In
// particular, waiting is no rest unless the rules say so.
pub proof fn only_listed_activities_reset(
  log: [Activity],
  clock: Clock,
  activity: Activity,
  length: Int,
) {
  require every rest in clock.reset_by.ordinary { not rest.activities.has(activity) }
  claim last_reset(extended(log, activity, length), clock) == last_reset(log, clock)

  if length > 0 {
    only_listed_activities_reset(log, clock, activity, length - 1)
  }
}

// Nor does an activity that its split rest doesn't list complete a pair.
pub proof fn only_listed_activities_pair(
  log: [Activity],
  clock: Clock,
  activity: Activity,
  length: Int,
) {
  require if clock.reset_by.split is some(split) { not split.activities.has(activity) }
  claim pair_of(extended(log, activity, length), clock) == pair_of(log, clock)
}

// After driving, a pause that's shorter than all of a clock's rests doesn't reset it.
pub proof fn a_short_pause_resets_nothing(log: [Activity], clock: Clock, pause: [Activity]) {
  require log.last() == :drive
  require every rest in clock.reset_by.ordinary { pause.size < rest.length }

  claim not ends_with_reset(log + pause, clock)
}

// Nothing that has been dropped comes back: a clock gains no more than the new minutes it counts.
pub proof fn dropped_time_never_comes_back(log: [Activity], later: [Activity], clock: Clock) {
  claim reading(log + later, clock)
    <= reading(log, clock) + later.count(activity => clock.counts.has(activity))

  if later.last() is some(last) {
    sooner = later[..later.size - 1]
    dropped_time_never_comes_back(log, sooner, clock)
    a_minute_adds_only_itself(log + sooner, clock, last)
  }
}

// A clock that forbids driving stops a leg unless `is_cleared_by` holds. That holds exactly when
// some length of time off would let the driver go on.
pub proof fn only_a_hopeless_clock_stops_a_trip(log: [Activity], clock: Clock, time_off: TimeOff) {
  require forbids_driving(log, clock)
  claim is_cleared_by(log, clock, time_off)
    == any length: Int { not forbids_driving(extended(log, time_off, length), clock) }

  if is_cleared_by(log, clock, time_off) {
    time_off_would_help(log, clock, longest_length, time_off)
  } else {
    prove every length: Int { forbids_driving(extended(log, time_off, length), clock) } by {
      time_off_would_not_help(log, clock, length, time_off)
    }
  }
}

// A clock that gets no warning never reads too low, at the start of the trip or later on, whatever
// the driver did before the history begins.
pub proof fn a_settled_clock_hides_nothing(
  unknown: [Activity],
  history: [Activity],
  trip: [Activity],
  clock: Clock,
) {
  require settles(history, clock)
  claim reading(unknown + history + trip, clock) <= reading(history + trip, clock)

  // A reset in the history still counts, whatever comes after it or before it.
  resets_are_kept([], history, trip, clock)
  log = history + trip
  resets_are_kept(unknown, log, [], clock)
  if clock.reset_by.split is some(split) {
    later_time_keeps_pairs(history, trip, split)
    earlier_time_keeps_pairs(unknown, log, split)
  }

  from = first_covered(unknown + log, clock) - unknown.size
  prove from >= first_covered(log, clock)
  pair = pair_of(unknown + log, clock)
  start = max(from, pair.second_start - unknown.size)
  end = max(from, pair.second_end - unknown.size)
  prove (unknown + log)[unknown.size + from..unknown.size + start] == log[from..start]
  prove (unknown + log)[unknown.size + end..] == log[end..]
  prove reading(unknown + log, clock)
    == counted(log, clock, from, start) + counted(log, clock, end, log.size)
}

// A warning is no false alarm: one more minute of driving, just before the history, would show.
pub proof fn an_unsettled_clock_may_hide_driving(history: [Activity], clock: Clock) {
  require not settles(history, clock), clock.counts.has(:drive)
  claim reading([Activity.drive] + history, clock) == reading(history, clock) + 1

  driving_first_adds_no_reset(history, clock)
  if clock.reset_by.split is some(split) { driving_first_adds_no_pair(history, split) }
}
