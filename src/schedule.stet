// A planned trip, and what it takes for a plan to be right. The planner is proved to meet the spec
// functions here.
import ./minutes { Instant, Length, last_instant }
import ./rules { Activity, Clock, TimeOff, forbids_driving, reading }
import ./trip { Appointment, Step }

// One activity without a pause, which is one row of the schedule.
pub data Span {
  activity: Activity,
  start: Instant,
  length: Length,
  forced_by: List<Int>,  // The indexes of the clocks that forced this rest, if it was inserted.
  readings: List<Size>,  // The minutes on each clock at the end.
} where start + length <= last_instant

// How one step of the trip was carried out.
pub data Stage { step: Step, start: Instant, spans: List<Span> }

// How many minutes late the truck is, or none if this stage isn't a missed appointment.
pub fn Stage.lateness(self) -> Length? {
  claim (result is not none) == (@step.task is :appointment(slot) and @start > slot.closes)
  claim if result is some(late) and @step.task is :appointment(slot) {
    slot.closes + late == @start
  }

  :appointment(slot) = @step.task else return none
  Length.of(@start - slot.closes)
}

// What stays the same throughout a plan.
pub spec data Terms {
  began: Int,  // The time of the log's first minute.
  clocks: List<Clock>,
  time_off: TimeOff,  // How inserted rests, and the waits of resting appointments, are spent.
}

pub spec fn extended(log: [Activity], activity: Activity, length: Int) -> [Activity] {
  claim result.size == log.size + max(length, 0)

  if length <= 0 { log } else { extended(log, activity, length - 1) + [activity] }
}

// The log of a driver who goes on to follow these spans.
pub spec fn after_spans(log: [Activity], spans: [Span]) -> [Activity] {
  claim result.size == log.size + spans.sum(span => span.length)

  last = spans.last() else return log
  extended(after_spans(log, spans[..spans.size - 1]), last.activity, last.length)
}

pub spec fn after_stages(log: [Activity], stages: [Stage]) -> [Activity] {
  last = stages.last() else return log
  after_spans(after_stages(log, stages[..stages.size - 1]), last.spans)
}

// Each of `length` minutes of driving ends with every clock within its limit.
pub spec fn is_legal_drive(length: Int, log: [Activity], clocks: [Clock]) -> Bool {
  every driven in 1..=length {
    every clock in clocks { reading(extended(log, :drive, driven), clock) <= clock.limit }
  }
}

// `forced_by` has exactly the clocks that forbid driving as the rest begins, and in each of its
// minutes, one of them still does.
pub spec fn is_needed_rest(length: Int, forced_by: [Int], log: [Activity], terms: Terms) -> Bool {
  (every index in forced_by { 0 <= index < terms.clocks.size })
    and (every index, clock in terms.clocks { forced_by.has(index) == forbids_driving(log, clock) })
    and every rested in 0..length {
      any index in forced_by {
        forbids_driving(extended(log, terms.time_off, rested), terms.clocks[index])
      }
    }
}

// Whether a span may come next after the log.
pub spec fn may_follow(span: Span, log: [Activity], terms: Terms) -> Bool {
  span.start == terms.began + log.size
    and (span.activity != :drive or is_legal_drive(span.length, log, terms.clocks))
    and (span.forced_by.is_empty()
      or (span.activity == terms.time_off
        and is_needed_rest(span.length, span.forced_by, log, terms)))
    and span.readings.size == terms.clocks.size
    and every index, clock in terms.clocks {
      span.readings[index] == reading(extended(log, span.activity, span.length), clock)
    }
}

pub spec fn may_all_follow(spans: [Span], log: [Activity], terms: Terms) -> Bool {
  every at, span in spans { may_follow(span, after_spans(log, spans[..at]), terms) }
}

// Each stage starts as the one before it ends, does its step, and has only spans that may follow.
pub spec fn is_planned(stages: [Stage], history: [Activity], terms: Terms) -> Bool {
  every at, stage in stages {
    log = after_stages(history, stages[..at])
    stage.start == terms.began + log.size
      and does_its_step(stage, terms.time_off)
      and may_all_follow(stage.spans, log, terms)
  }
}

// The stage does what its step asks, and adds nothing but the forced rests in its driving.
pub spec fn does_its_step(stage: Stage, time_off: TimeOff) -> Bool {
  match stage.step.task {
    :spend(:drive, length) =>
      driving_time(stage.spans) == length and is_driving_or_forced(stage.spans)
    :spend(activity, length) => is_only(stage.spans, activity, length)
    :spend_until(:drive, end) =>
      total_time(stage.spans) == max(end - stage.start, 0) and is_driving_or_forced(stage.spans)
    :spend_until(activity, end) => is_only(stage.spans, activity, end - stage.start)
    :appointment(slot) => {
      length = (slot.opens else stage.start) - stage.start
      is_only(stage.spans, if slot.is_resting { time_off } else { :wait }, length)
    }
  }
}

pub spec fn driving_time(spans: [Span]) -> Int {
  spans.sum(span => if span.activity == :drive { span.length } else { 0 })
}

pub spec fn total_time(spans: [Span]) -> Int { spans.sum(span => span.length) }

pub spec fn is_driving_or_forced(spans: [Span]) -> Bool {
  every span in spans { span.activity == :drive or not span.forced_by.is_empty() }
}

// There's one unforced span of this length, or no span if there's no time to fill.
pub spec fn is_only(spans: [Span], activity: Activity, length: Int) -> Bool {
  if length <= 0 { return spans.is_empty() }
  spans is [span]
    and span.activity == activity
    and span.length == length
    and span.forced_by.is_empty()
}
