// The safety office's limits, and what they mean.
//
// The spec functions here define that meaning, slowly and plainly, over a *log*: a list with the
// driver's activity in each minute, oldest first. The rest of the program is proved against them.
import ./minutes { Length }
import ./split { Pair, SplitRest, last_pair, last_stretch, part_before, would_pair }

pub type Activity = drive | work | wait | off | sleeper

// The two ways to be off duty.
pub type TimeOff = Activity where it is :off | :sleeper

// An unbroken stretch of at least `length` minutes, spent in any mix of `activities`.
pub data Rest { name: Text, length: Length, activities: List<Activity> }
  where not activities.has(:drive)

// The rests that a clock's `reset by` line names.
pub data Resets { ordinary: List<Rest> = [], split: SplitRest? = none }

pub data Clock {
  name: Text,
  limit: Length,
  counts: List<Activity>,
  window: Length? = none,
  reset_by: Resets = Resets {},
}

pub data Rules { clocks: List<Clock> }

// Whether the log ends with the whole of this rest.
pub spec fn ends_with_rest(log: [Activity], rest: Rest) -> Bool {
  log.size >= rest.length
    and every at in (log.size - rest.length)..log.size { rest.activities.has(log[at]) }
}

pub spec fn ends_with_reset(log: [Activity], clock: Clock) -> Bool {
  any rest in clock.reset_by.ordinary { ends_with_rest(log, rest) }
}

// How long the log was when the clock was last reset, or 0 if it never has been.
pub spec fn last_reset(log: [Activity], clock: Clock) -> Int {
  claim 0 <= result <= log.size

  if log.size == 0 or ends_with_reset(log, clock) { return log.size }
  last_reset(log[..log.size - 1], clock)
}

// The latest complete pair of the clock's split rest, or an empty one at the log's start.
pub spec fn pair_of(log: [Activity], clock: Clock) -> Pair {
  match clock.reset_by.split {
    some(split) => last_pair(log, split)
    none => Pair { first_end: 0, second_start: 0, second_end: 0 }
  }
}

// The oldest minute that's after the clock's last reset and its pair's first part, and is inside
// its window.
pub spec fn first_covered(log: [Activity], clock: Clock) -> Int {
  dropped = max(last_reset(log, clock), pair_of(log, clock).first_end)
  match clock.window {
    some(window) => max(dropped, log.size - window)
    none => dropped
  }
}

// How many of the log's minutes from index `from` up to `to` have one of the clock's activities.
pub spec fn counted(log: [Activity], clock: Clock, from: Int, to: Int) -> Int {
  if 0 <= from <= to <= log.size {
    log[from..to].count(activity => clock.counts.has(activity))
  } else {
    0
  }
}

// The minutes that the clock shows at the end of the log. They leave out its pair's second part.
pub spec fn reading(log: [Activity], clock: Clock) -> Int {
  from = first_covered(log, clock)
  pair = pair_of(log, clock)
  counted(log, clock, from, max(from, pair.second_start))
    + counted(log, clock, max(from, pair.second_end), log.size)
}

// Whether one more minute of driving would end with the clock past its limit.
pub spec fn forbids_driving(log: [Activity], clock: Clock) -> Bool {
  reading(log + [Activity.drive], clock) > clock.limit
}

// Whether enough of this time off, in one stretch after the log, is sure to leave room on the clock
// for a minute of driving.
pub spec fn is_cleared_by(log: [Activity], clock: Clock, time_off: TimeOff) -> Bool {
  clock.reset_by.ordinary.any(rest => rest.activities.has(time_off))
    or (clock.window is not none and not clock.counts.has(time_off))
    or (clock.reset_by.split is some(split)
      and would_pair(log, split, time_off)
      and (clock.window is not none or kept_by_pair(log, clock, split) <= room(clock)))
}

// What the clock would keep, window aside, if the stretch that ends the log completed a pair.
pub spec fn kept_by_pair(log: [Activity], clock: Clock, split: SplitRest) -> Int {
  from = max(last_reset(log, clock), part_before(log, split).end)
  counted(log, clock, from, max(from, last_stretch(log, split).start))
}

// The most that the clock can show and still have room for a minute of driving.
pub spec fn room(clock: Clock) -> Int {
  clock.limit - if clock.counts.has(:drive) { 1 } else { 0 }
}

// Whether the log goes back through one of the clock's rests, a complete pair or its whole window.
pub spec fn settles(log: [Activity], clock: Clock) -> Bool {
  last_reset(log, clock) > 0
    or pair_of(log, clock).first_end > 0
    or (clock.window is some(window) and window <= log.size)
}
