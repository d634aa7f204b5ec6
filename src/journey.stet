// What a trip comes to, minute by minute, for a driver who drives whenever every clock allows it.
// Unlike a schedule, this is defined for a trip that can't be finished too, so it can say when the
// planner is right to give up. Each log's first minute is at `began`.
import ./minutes { last_instant }
import ./rules { Activity, Clock, forbids_driving }
import ./schedule { extended }
import ./trip { Step, Task }

pub spec fn allows_driving(log: [Activity], clocks: [Clock]) -> Bool {
  every clock in clocks { not forbids_driving(log, clock) }
}

pub spec fn fits_calendar(log: [Activity], began: Int) -> Bool { began + log.size <= last_instant }

// A leg might never end, so it's followed only until it has left the calendar.
pub spec fn after_leg(log: [Activity], length: Int, began: Int, clocks: [Clock]) -> [Activity] {
  decreases max(last_instant + 1 - began - log.size, 0)

  if length <= 0 or not fits_calendar(log, began) { return log }
  if allows_driving(log, clocks) {
    after_leg(log + [Activity.drive], length - 1, began, clocks)
  } else {
    after_leg(log + [Activity.off], length, began, clocks)
  }
}

pub spec fn after_task(log: [Activity], task: Task, began: Int, clocks: [Clock]) -> [Activity] {
  now = began + log.size
  match task {
    :spend(:drive, length) => after_leg(log, length, began, clocks)
    :spend(activity, length) => extended(log, activity, length)
    :off_until(end) => extended(log, :off, end - now)
    :appointment(slot) =>
      extended(log, :wait, if slot.opens is some(opens) { opens - now } else { 0 })
  }
}

pub spec fn after_steps(log: [Activity], steps: [Step], began: Int, clocks: [Clock]) -> [Activity] {
  last = steps.last() else return log
  after_task(after_steps(log, steps[..steps.size - 1], began, clocks), last.task, began, clocks)
}
