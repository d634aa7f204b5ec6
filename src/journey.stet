// What a trip comes to, minute by minute, for a driver who drives whenever every clock allows it.
// Unlike a schedule, this is defined for a trip that can't be finished too, so it can say when the
// planner is right to give up.
import ./clock_lemmas { time_off_would_not_help }
import ./minutes { last_instant }
import ./rules { Activity, Clock, forbids_driving, is_cleared_by }
import ./schedule { Terms, extended }
import ./trip { Step, Task }

pub spec fn allows_driving(log: [Activity], clocks: [Clock]) -> Bool {
  every clock in clocks { not forbids_driving(log, clock) }
}

pub spec fn fits_calendar(log: [Activity], terms: Terms) -> Bool {
  terms.began + log.size <= last_instant
}

// A leg might never end, so it's followed only until it has left the calendar.
pub spec fn after_leg(log: [Activity], length: Int, terms: Terms) -> [Activity] {
  claim result.size >= log.size
  claim if fits_calendar(result, terms) { result.size >= log.size + length }
  decreases max(last_instant + 1 - terms.began - log.size, 0)

  if length <= 0 or not fits_calendar(log, terms) { return log }
  if allows_driving(log, terms.clocks) {
    after_leg(log + [Activity.drive], length - 1, terms)
  } else {
    after_leg(log + [terms.time_off], length, terms)
  }
}

// Driving until a set time ends then, however little of it the clocks allow.
pub spec fn after_drive_until(log: [Activity], end: Int, terms: Terms) -> [Activity] {
  claim result.size == max(log.size, end - terms.began)
  decreases max(end - terms.began - log.size, 0)

  if terms.began + log.size >= end { return log }
  next = if allows_driving(log, terms.clocks) { Activity.drive } else { terms.time_off }
  after_drive_until(log + [next], end, terms)
}

pub spec fn after_task(log: [Activity], task: Task, terms: Terms) -> [Activity] {
  now = terms.began + log.size
  match task {
    :spend(:drive, length) => after_leg(log, length, terms)
    :spend(activity, length) => extended(log, activity, length)
    :spend_until(:drive, end) => after_drive_until(log, end, terms)
    :spend_until(activity, end) => extended(log, activity, end - now)
    :appointment(slot) => {
      length = if slot.opens is some(opens) { opens - now } else { 0 }
      extended(log, if slot.is_resting { terms.time_off } else { :wait }, length)
    }
  }
}

pub spec fn after_steps(log: [Activity], steps: [Step], terms: Terms) -> [Activity] {
  last = steps.last() else return log
  after_task(after_steps(log, steps[..steps.size - 1], terms), last.task, terms)
}

// Whether `log` goes on from `start` as a leg should. Each new minute is driving that every clock
// allows, or else time off for a clock that forbids driving and that time off will clear.
pub spec fn is_under_way(log: [Activity], start: [Activity], terms: Terms) -> Bool {
  claim if result { log.size >= start.size }

  if log.size <= start.size { return log == start }
  earlier = log[..log.size - 1]
  is_under_way(earlier, start, terms) and match log[log.size - 1] {
    :drive => allows_driving(earlier, terms.clocks)
    :off | :sleeper => log[log.size - 1] == terms.time_off and any clock in terms.clocks {
      forbids_driving(earlier, clock) and is_cleared_by(earlier, clock, terms.time_off)
    }
    :work | :wait => false
  }
}

pub spec fn driven_since(log: [Activity], start: [Activity]) -> Int {
  log.count_of(Activity.drive) - start.count_of(Activity.drive)
}

// Whether `log` ends before the task does, and that's a leg which began at the end of `start`.
pub spec fn is_mid_leg(log: [Activity], start: [Activity], task: Task, terms: Terms) -> Bool {
  task is :spend(:drive, length)
    and is_under_way(log, start, terms)
    and driven_since(log, start) < length
}

// Whether a task that began at the end of `start` has got as far as `log`, and what's left of it
// won't fit in the calendar, even with no more rests.
pub spec fn is_out_of_time(log: [Activity], start: [Activity], task: Task, terms: Terms) -> Bool {
  if task is :spend(:drive, length) {
    left = length - driven_since(log, start)
    is_mid_leg(log, start, task, terms) and terms.began + log.size + left > last_instant
  } else {
    log == start and not fits_calendar(after_task(log, task, terms), terms)
  }
}

pub proof fn stays_under_way(log: [Activity], middle: [Activity], start: [Activity], terms: Terms) {
  claim if is_under_way(middle, start, terms) and is_under_way(log, middle, terms) {
    is_under_way(log, start, terms)
  }

  if log.size > middle.size { stays_under_way(log[..log.size - 1], middle, start, terms) }
}

pub proof fn a_stuck_leg_overruns(log: [Activity], length: Int, terms: Terms, clock: Clock) {
  require length > 0,
    terms.clocks.has(clock),
    forbids_driving(log, clock),
    not is_cleared_by(log, clock, terms.time_off)
  claim not fits_calendar(after_leg(log, length, terms), terms)
  decreases max(last_instant + 1 - terms.began - log.size, 0)

  if fits_calendar(log, terms) {
    time_off_would_not_help(log, clock, 1, terms.time_off)
    a_stuck_leg_overruns(log + [terms.time_off], length, terms, clock)
  }
}

pub proof fn earlier_steps_fit(log: [Activity], steps: [Step], done: Int, terms: Terms) {
  require 0 <= done <= steps.size
  claim if fits_calendar(after_steps(log, steps, terms), terms) {
    fits_calendar(after_steps(log, steps[..done], terms), terms)
  }

  if done < steps.size { earlier_steps_fit(log, steps[..steps.size - 1], done, terms) }
}
