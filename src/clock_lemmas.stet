// How a clock's resets and its reading change as a log grows. These are steps in other proofs, and
// the promises that rest on them are in safety.stet.
import ./rules {
  Activity, Clock, TimeOff, counted, ends_with_reset, first_covered, forbids_driving, is_cleared_by,
  kept_by_pair, last_reset, pair_of, reading, room,
}
import ./schedule { extended }
import ./split { ends_with_pair, would_pair }
import ./split_lemmas { a_stretch_goes_on, pairs_move_forward, sleep_goes_on }

pub proof fn last_reset_is_a_reset(log: [Activity], clock: Clock) {
  claim last_reset(log, clock) == 0 or ends_with_reset(log[..last_reset(log, clock)], clock)

  if log.size > 0 { last_reset_is_a_reset(log[..log.size - 1], clock) }
}

// While one activity goes on, a rest that's complete stays so. So only its end needs a look.
pub proof fn a_reset_lasts_to_the_end(
  log: [Activity],
  clock: Clock,
  activity: Activity,
  length: Int,
) {
  require not ends_with_reset(extended(log, activity, length), clock)
  claim last_reset(extended(log, activity, length), clock) == last_reset(log, clock)

  if length > 1 { a_reset_lasts_to_the_end(log, clock, activity, length - 1) }
}

// A reset still counts, whatever comes after it or before it.
pub proof fn resets_are_kept(
  earlier: [Activity],
  log: [Activity],
  later: [Activity],
  clock: Clock,
) {
  claim if last_reset(log, clock) > 0 {
    last_reset(earlier + log + later, clock) >= earlier.size + last_reset(log, clock)
  }

  if later.size > 0 {
    resets_are_kept(earlier, log, later[..later.size - 1], clock)
  } else if log.size > 0 {
    resets_are_kept(earlier, log[..log.size - 1], later, clock)
  }
}

pub proof fn driving_first_adds_no_reset(log: [Activity], clock: Clock) {
  require last_reset(log, clock) == 0
  claim last_reset([Activity.drive] + log, clock) == 0

  if log.size > 0 { driving_first_adds_no_reset(log[..log.size - 1], clock) }
}

// A minute adds no more than itself to a clock.
pub proof fn a_minute_adds_only_itself(log: [Activity], clock: Clock, activity: Activity) {
  claim reading(log + [activity], clock)
    <= reading(log, clock) + if clock.counts.has(activity) { 1 } else { 0 }

  later = log + [activity]
  prove extended(log, activity, 1) == later
  if clock.reset_by.split is some(split) { pairs_move_forward(log, split, activity, 1) }
  prove first_covered(later, clock) >= first_covered(log, clock)
}

// Whether more of one time off would clear a clock doesn't change while the driver takes it.
pub proof fn resting_keeps_the_outlook(log: [Activity], clock: Clock, time_off: TimeOff) {
  claim is_cleared_by(log + [time_off], clock, time_off) == is_cleared_by(log, clock, time_off)
}

// A clock that forbids driving, and that this time off doesn't clear, stays that way through it.
pub proof fn time_off_would_not_help(
  log: [Activity],
  clock: Clock,
  length: Int,
  time_off: TimeOff,
) {
  require forbids_driving(log, clock), not is_cleared_by(log, clock, time_off)
  claim forbids_driving(extended(log, time_off, length), clock)
  claim not is_cleared_by(extended(log, time_off, length), clock, time_off)

  if length > 0 {
    time_off_would_not_help(log, clock, length - 1, time_off)
    resting_keeps_the_outlook(extended(log, time_off, length - 1), clock, time_off)
    a_minute_off_would_not_help(extended(log, time_off, length - 1), clock, time_off)
  }
}

proof fn a_minute_off_would_not_help(log: [Activity], clock: Clock, time_off: TimeOff) {
  require forbids_driving(log, clock), not is_cleared_by(log, clock, time_off)
  claim forbids_driving(log + [time_off], clock)

  sooner = log + [Activity.drive]
  rested = log + [time_off]
  later = rested + [Activity.drive]
  prove last_reset(sooner, clock) == last_reset(log, clock)
  prove last_reset(later, clock) == last_reset(log, clock)
  prove pair_of(sooner, clock) == pair_of(log, clock)
  prove pair_of(later, clock) == pair_of(rested, clock)
  if clock.reset_by.split is some(split) and ends_with_pair(rested, split) {
    // What's between the parts stays, and there's no window to take it off.
    prove would_pair(log, split, time_off) and clock.window is none

    // So the clock shows that time, and the minute of driving if it counts driving.
    prove reading(later, clock) == kept_by_pair(log, clock, split) + clock.limit - room(clock)
  } else {
    // The minute off drops nothing. If it pushes a minute out of the window, it's counted instead.
    prove pair_of(rested, clock) == pair_of(log, clock)
    from = first_covered(sooner, clock)
    prove first_covered(later, clock) == from
      or (first_covered(later, clock) == from + 1 and clock.counts.has(time_off))
    moved = first_covered(later, clock)
    pair = pair_of(log, clock)
    if from < log.size {
      prove reading(sooner, clock)
        == counted(log, clock, from, max(from, pair.second_start))
          + counted(log, clock, max(from, pair.second_end), log.size)
          + clock.limit
          - room(clock)
      prove reading(later, clock)
        == counted(log, clock, moved, max(moved, pair.second_start))
          + counted(log, clock, max(moved, pair.second_end), log.size)
          + clock.limit
          - room(clock)
          + if clock.counts.has(time_off) { 1 } else { 0 }
    }

    prove reading(later, clock) >= reading(sooner, clock)
  }
}

// A clock that this time off clears has room for driving once the time off has lasted as long as
// the clock's window and each of its rests' lengths.
pub proof fn time_off_would_help(log: [Activity], clock: Clock, length: Int, time_off: TimeOff) {
  require is_cleared_by(log, clock, time_off)
  require every rest in clock.reset_by.ordinary { rest.length <= length }
  require if clock.window is some(window) { window <= length }
  require if clock.reset_by.split is some(split) {
    max(split.total, split.sleeper else 0) <= length
  }

  claim not forbids_driving(extended(log, time_off, length), clock)
  claim reading(extended(log, time_off, length), clock) <= room(clock)

  rested = extended(log, time_off, length)
  a_minute_adds_only_itself(extended(log, time_off, length), clock, :drive)
  ends_with_its_extension(log, time_off, length)
  if clock.reset_by.ordinary.first_where(rest => rest.activities.has(time_off)) is some(rest) {
    prove ends_with_reset(rested, clock)
  } else if clock.reset_by.split is some(split) and would_pair(log, split, time_off) {
    a_reset_lasts_to_the_end(log, clock, time_off, length)
    a_stretch_goes_on(log, split, time_off, length)
    sleep_goes_on(log, time_off, length)
    prove rested[..log.size] == log
    prove reading(rested, clock)
      == if clock.window is none { kept_by_pair(log, clock, split) } else { 0 }
  } else {
    // The window now holds only this time off, which the clock doesn't count.
    prove counted(rested, clock, first_covered(rested, clock), rested.size) == 0
  }
}

proof fn ends_with_its_extension(log: [Activity], activity: Activity, length: Int) {
  claim every at in log.size..(log.size + length) {
    extended(log, activity, length)[at] == activity
  }

  if length > 0 { ends_with_its_extension(log, activity, length - 1) }
}
