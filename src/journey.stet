// What a trip comes to, minute by minute, for a driver who drives whenever every clock allows it.
// Unlike a schedule, this is defined for a trip that can't be finished too, so it can say when the
// planner is right to give up. Each log's first minute is at `began`. Rests are spent as
// `time_off`.
import ./clock_lemmas { time_off_would_not_help }
import ./minutes { last_instant }
import ./rules { Activity, Clock, TimeOff, forbids_driving, is_cleared_by }
import ./schedule { extended }
import ./trip { Step, Task }

pub spec fn allows_driving(log: [Activity], clocks: [Clock]) -> Bool {
  every clock in clocks { not forbids_driving(log, clock) }
}

pub spec fn fits_calendar(log: [Activity], began: Int) -> Bool { began + log.size <= last_instant }

// A leg might never end, so it's followed only until it has left the calendar.
pub spec fn after_leg(
  log: [Activity],
  length: Int,
  began: Int,
  clocks: [Clock],
  time_off: TimeOff,
) -> [Activity] {
  claim result.size >= log.size
  claim if fits_calendar(result, began) { result.size >= log.size + length }
  decreases max(last_instant + 1 - began - log.size, 0)

  if length <= 0 or not fits_calendar(log, began) { return log }
  if allows_driving(log, clocks) {
    after_leg(log + [Activity.drive], length - 1, began, clocks, time_off)
  } else {
    after_leg(log + [time_off], length, began, clocks, time_off)
  }
}

// Driving until a set time ends then, however little of it the clocks allow.
pub spec fn after_drive_until(
  log: [Activity],
  end: Int,
  began: Int,
  clocks: [Clock],
  time_off: TimeOff,
) -> [Activity] {
  claim result.size == max(log.size, end - began)
  decreases max(end - began - log.size, 0)

  if began + log.size >= end { return log }
  next = if allows_driving(log, clocks) { Activity.drive } else { time_off }
  after_drive_until(log + [next], end, began, clocks, time_off)
}

pub spec fn after_task(
  log: [Activity],
  task: Task,
  began: Int,
  clocks: [Clock],
  time_off: TimeOff,
) -> [Activity] {
  now = began + log.size
  match task {
    :spend(:drive, length) => after_leg(log, length, began, clocks, time_off)
    :spend(activity, length) => extended(log, activity, length)
    :spend_until(:drive, end) => after_drive_until(log, end, began, clocks, time_off)
    :spend_until(activity, end) => extended(log, activity, end - now)
    :appointment(slot) => {
      length = if slot.opens is some(opens) { opens - now } else { 0 }
      extended(log, if slot.is_resting { time_off } else { :wait }, length)
    }
  }
}

pub spec fn after_steps(
  log: [Activity],
  steps: [Step],
  began: Int,
  clocks: [Clock],
  time_off: TimeOff,
) -> [Activity] {
  last = steps.last() else return log
  after_task(
    after_steps(log, steps[..steps.size - 1], began, clocks, time_off),
    last.task,
    began,
    clocks,
    time_off,
  )
}

// Whether `log` goes on from `start` as a leg should. Each new minute is driving that every clock
// allows, or else time off for a clock that forbids driving and that time off will clear.
pub spec fn is_under_way(
  log: [Activity],
  start: [Activity],
  clocks: [Clock],
  time_off: TimeOff,
) -> Bool {
  claim if result { log.size >= start.size }

  if log.size <= start.size { return log == start }
  earlier = log[..log.size - 1]
  is_under_way(earlier, start, clocks, time_off) and match log[log.size - 1] {
    :drive => allows_driving(earlier, clocks)
    :off | :sleeper => log[log.size - 1] == time_off and any clock in clocks {
      forbids_driving(earlier, clock) and is_cleared_by(earlier, clock, time_off)
    }
    :work | :wait => false
  }
}

pub spec fn driven_since(log: [Activity], start: [Activity]) -> Int {
  log.count_of(Activity.drive) - start.count_of(Activity.drive)
}

// Whether `log` ends before the task does, and that's a leg which began at the end of `start`.
pub spec fn is_mid_leg(
  log: [Activity],
  start: [Activity],
  task: Task,
  clocks: [Clock],
  time_off: TimeOff,
) -> Bool {
  task is :spend(:drive, length)
    and is_under_way(log, start, clocks, time_off)
    and driven_since(log, start) < length
}

// Whether a task that began at the end of `start` has got as far as `log`, and what's left of it
// won't fit in the calendar, even with no more rests.
pub spec fn is_out_of_time(
  log: [Activity],
  start: [Activity],
  task: Task,
  began: Int,
  clocks: [Clock],
  time_off: TimeOff,
) -> Bool {
  if task is :spend(:drive, length) {
    left = length - driven_since(log, start)
    is_mid_leg(log, start, task, clocks, time_off) and began + log.size + left > last_instant
  } else {
    log == start and not fits_calendar(after_task(log, task, began, clocks, time_off), began)
  }
}

pub proof fn stays_under_way(
  log: [Activity],
  middle: [Activity],
  start: [Activity],
  clocks: [Clock],
  time_off: TimeOff,
) {
  claim if is_under_way(middle, start, clocks, time_off)
      and is_under_way(log, middle, clocks, time_off) {
    is_under_way(log, start, clocks, time_off)
  }

  if log.size > middle.size {
    stays_under_way(log[..log.size - 1], middle, start, clocks, time_off)
  }
}

pub proof fn a_stuck_leg_overruns(
  log: [Activity],
  length: Int,
  began: Int,
  clocks: [Clock],
  clock: Clock,
  time_off: TimeOff,
) {
  require length > 0,
    clocks.has(clock),
    forbids_driving(log, clock),
    not is_cleared_by(log, clock, time_off)
  claim not fits_calendar(after_leg(log, length, began, clocks, time_off), began)
  decreases max(last_instant + 1 - began - log.size, 0)

  if fits_calendar(log, began) {
    time_off_would_not_help(log, clock, 1, time_off)
    a_stuck_leg_overruns(log + [time_off], length, began, clocks, clock, time_off)
  }
}

pub proof fn earlier_steps_fit(
  log: [Activity],
  steps: [Step],
  done: Int,
  began: Int,
  clocks: [Clock],
  time_off: TimeOff,
) {
  require 0 <= done <= steps.size
  claim if fits_calendar(after_steps(log, steps, began, clocks, time_off), began) {
    fits_calendar(after_steps(log, steps[..done], began, clocks, time_off), began)
  }

  if done < steps.size {
    earlier_steps_fit(log, steps[..steps.size - 1], done, began, clocks, time_off)
  }
}
