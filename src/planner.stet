// Carries out a trip. Driving goes a minute at a time, whenever every clock allows it.
import ./clock_lemmas { resting_keeps_the_outlook }
import ./journey {
  after_drive_until, after_leg, after_steps, after_task, allows_driving, driven_since,
  fits_calendar, is_mid_leg, is_out_of_time, is_under_way,
}
import ./logbook { Logbook }
import ./minutes { Instant, Length, last_instant }
import ./rules { Activity, TimeOff, forbids_driving, is_cleared_by }
import ./schedule {
  Span, Stage, after_spans, after_stages, does_its_step, driving_time, extended,
  is_driving_or_forced, is_needed_rest, is_only, is_planned, may_all_follow, may_follow, total_time,
}
import ./trip { Step }

pub type PlanError =
  | stuck(clock: Text, at: Instant)  // The clock forbids driving, and time off can't change that.
  | past_calendar

// Whether the steps would be over by the end of the calendar, if they began where the logbook ends.
pub spec fn can_finish(book: Logbook, steps: [Step], time_off: TimeOff) -> Bool {
  terms = book.terms(time_off)
  fits_calendar(after_steps(book.log, steps, terms), terms)
}

// Returns a stage for each step, starting where the logbook ends, and adds the trip to the logbook.
// Inserted rests, and the waits of resting appointments, are spent as `time_off`.
pub fn plan(edit book: Logbook, steps: [Step], time_off: TimeOff) -> List<Stage> {
  spec terms = (old book).terms(time_off)
  claim if succeeds { result.map(stage => stage.step) == steps }
  claim if succeeds { is_planned(result, old book.log, terms) }
  claim if succeeds {
    continues(book, old book, after_stages(old book.log, result))
  }

  // A trip is refused exactly when it can't be finished.
  claim succeeds == can_finish(old book, steps, time_off)
  claim if succeeds { book.log == after_steps(old book.log, steps, terms) }

  // The driver has done all that they could until `at`, and still has driving to do then.
  claim if fails :stuck(name, at) {
    is_stuck(book, name, at, time_off) and any done, step in steps {
      is_mid_leg(book.log, after_steps(old book.log, steps[..done], terms), step.task, terms)
    }
  }

  claim if fails :past_calendar {
    any done, step in steps {
      start = after_steps(old book.log, steps[..done], terms)
      is_out_of_time(book.log, start, step.task, terms)
    }
  }

  claim book.rules == old book.rules and book.began == old book.began
  claim terminates

  var stages = List<Stage>()
  for done, step in steps {
    proof journey.earlier_steps_fit(old book.log, steps, done + 1, terms)
    stages.push(carry_out(edit book, step, time_off))
  }

  stages
}

// Whether `book` is the `earlier` logbook with this log in place of its own.
spec fn continues(book: Logbook, earlier: Logbook, log: [Activity]) -> Bool {
  book.rules == earlier.rules and book.began == earlier.began and book.log == log
}

spec fn adds_span(book: Logbook, earlier: Logbook, span: Span, time_off: TimeOff) -> Bool {
  continues(book, earlier, extended(earlier.log, span.activity, span.length))
    and may_follow(span, earlier.log, earlier.terms(time_off))
}

spec fn adds_spans(book: Logbook, earlier: Logbook, spans: [Span], time_off: TimeOff) -> Bool {
  continues(book, earlier, after_spans(earlier.log, spans))
    and may_all_follow(spans, earlier.log, earlier.terms(time_off))
}

// Whether `book` goes on from `earlier` as a leg should, with this many minutes of driving.
spec fn drives_on(book: Logbook, earlier: Logbook, driven: Int, time_off: TimeOff) -> Bool {
  is_under_way(book.log, earlier.log, earlier.terms(time_off))
    and driven_since(book.log, earlier.log) == driven
}

spec fn has_time_for(book: Logbook, driving: Int, time_off: TimeOff) -> Bool {
  terms = book.terms(time_off)
  fits_calendar(after_leg(book.log, driving, terms), terms)
}

// Whether time off would clear each clock that forbids driving.
spec fn would_rest_help(book: Logbook, time_off: TimeOff) -> Bool {
  every clock in book.rules.clocks {
    if forbids_driving(book.log, clock) { is_cleared_by(book.log, clock, time_off) }
  }
}

// Whether the log ends at `at`, with the named clock full, and no time off able to clear it.
spec fn is_stuck(book: Logbook, name: Str, at: Int, time_off: TimeOff) -> Bool {
  at == book.now() and any clock in book.rules.clocks {
    clock.name == name
      and forbids_driving(book.log, clock)
      and not is_cleared_by(book.log, clock, time_off)
  }
}

fn carry_out(edit book: Logbook, step: Step, time_off: TimeOff) -> Stage {
  spec terms = (old book).terms(time_off)
  claim succeeds == fits_calendar(after_task(old book.log, step.task, terms), terms)
  claim if fails :past_calendar { is_out_of_time(book.log, old book.log, step.task, terms) }
  claim if fails :stuck(name, at) {
    is_stuck(book, name, at, time_off) and is_mid_leg(book.log, old book.log, step.task, terms)
  }

  claim if step.task is :spend_until(_, _) { succeeds }
  claim if succeeds { result.step == step and result.start == old book.now() }
  claim if succeeds {
    does_its_step(result, time_off) and adds_spans(book, old book, result.spans, time_off)
  }

  claim if succeeds { book.log == after_task(old book.log, step.task, terms) }

  start = book.now()
  spans = match step.task {
    :spend(:drive, length) => drive_leg(edit book, length, time_off)
    :spend(activity, length) => stay_until(edit book, activity, start + length)
    :spend_until(:drive, end) => drive_until(edit book, end, time_off)
    :spend_until(activity, end) => stay_until(edit book, activity, end)
    :appointment(slot) =>
      stay_until(edit book, if slot.is_resting { time_off } else { :wait }, slot.opens else start)
  }

  Stage { step, start, spans }
}

fn stay_until(edit book: Logbook, activity: Activity, end: Int) -> List<Span> {
  require activity != :drive
  claim if succeeds {
    every time_off: TimeOff { adds_spans(book, old book, result, time_off) }
  }

  claim if succeeds { is_only(result, activity, end - old book.now()) }

  start = book.now()
  if end <= start { return [] }
  if end > last_instant { fail PlanError.past_calendar }

  book.record(activity, end - start)
  [Span { activity, start, length: end - start, forced_by: [], readings: book.readings() }]
}

fn drive_leg(edit book: Logbook, length: Length, time_off: TimeOff) -> List<Span> {
  spec terms = (old book).terms(time_off)
  claim is_under_way(book.log, old book.log, terms)
  claim succeeds == has_time_for(old book, length, time_off)
  claim if fails :past_calendar {
    book.now() + length - driven_since(book.log, old book.log) > last_instant
  }

  claim if fails { driven_since(book.log, old book.log) < length }
  claim if fails :stuck(name, at) { is_stuck(book, name, at, time_off) }
  claim if succeeds {
    adds_spans(book, old book, result, time_off) and driving_time(result) == length
  }

  claim if succeeds { is_driving_or_forced(result) }
  claim if succeeds { book.log == after_leg(old book.log, length, terms) }

  var spans = List<Span>(), left: Int = length
  while left > 0 {
    invariant left >= 0 and driving_time(spans) + left == length

    // The leg has gone as it should so far, which is what the claims about giving up need.
    invariant drives_on(book, old book, length - left, time_off)
    invariant after_leg(book.log, left, terms) == after_leg(old book.log, length, terms)
    decreases last_instant - book.now()

    if book.now() + left > last_instant { fail PlanError.past_calendar }
    prove every log: List<Activity> {
      if is_under_way(log, book.log, terms) { is_under_way(log, old book.log, terms) }
    } by {
      journey.stays_under_way(log, book.log, old book.log, terms)
    }

    span = if may_drive(book) {
      drive_piece(edit book, left, time_off)
    } else {
      check_not_stuck(book, time_off)
      take_rest(edit book, last_instant, time_off)
    }

    if span.activity == :drive { left -= span.length }
    spans.push(span)
  }

  spans
}

// Drives whenever the clocks allow it, until `end`. There's no distance to cover, so rests don't
// make this any longer, and a clock that they can't clear doesn't stop the trip.
fn drive_until(edit book: Logbook, end: Instant, time_off: TimeOff) -> List<Span> {
  spec terms = (old book).terms(time_off)
  claim adds_spans(book, old book, result, time_off) and is_driving_or_forced(result)
  claim total_time(result) == max(end - old book.now(), 0)
  claim book.log == after_drive_until(old book.log, end, terms)

  var spans = List<Span>()
  while book.now() < end {
    invariant after_drive_until(book.log, end, terms) == after_drive_until(old book.log, end, terms)
    decreases end - book.now()

    span = if may_drive(book) {
      drive_piece(edit book, end - book.now(), time_off)
    } else {
      take_rest(edit book, end, time_off)
    }

    spans.push(span)
  }

  spans
}

fn may_drive(book: Logbook) -> Bool {
  claim result == allows_driving(book.log, book.rules.clocks)

  for index in 0..book.rules.clocks.size {
    if book.is_stopped_by(index) { return false }
  }

  true
}

// Drives for `most` minutes, or until a clock forbids it.
fn drive_piece(edit book: Logbook, most: Length, time_off: TimeOff) -> Span {
  require may_drive(book), book.now() + most <= last_instant

  spec terms = (old book).terms(time_off)
  claim adds_span(book, old book, result, time_off)
    and result.activity == :drive
    and result.length <= most
  claim drives_on(book, old book, result.length, time_off)

  // A leg and a `drive until` both drive by this function, and journey.stet defines them apart: one
  // ends after so much driving, and the other at a time. So there's a claim for each, that it still
  // comes to the same log from here.
  claim after_leg(book.log, most - result.length, terms) == after_leg(old book.log, most, terms)
  claim after_drive_until(book.log, old book.now() + most, terms)
    == after_drive_until(old book.log, old book.now() + most, terms)

  start = book.now()
  var length = 0
  while length < most and may_drive(book) {
    book.record(:drive, 1)
    length += 1
  }

  Span { activity: :drive, start, length, forced_by: [], readings: book.readings() }
}

// Gives up on a leg if a clock forbids driving, and time off can't change that.
fn check_not_stuck(book: Logbook, time_off: TimeOff) {
  claim succeeds == would_rest_help(book, time_off)
  claim if fails {
    every left: Length { not has_time_for(book, left, time_off) }
  }

  claim never (fails :past_calendar)
  claim if fails :stuck(name, at) { is_stuck(book, name, at, time_off) }

  for index, clock in book.rules.clocks {
    if book.is_stopped_by(index) and not book.would_be_freed_from(index, time_off) {
      prove every left: Length { not has_time_for(book, left, time_off) } by {
        journey.a_stuck_leg_overruns(book.log, left, book.terms(time_off), clock)
      }

      fail PlanError.stuck(clock.name, book.now())
    }
  }
}

// Rests until `end`, or until the clocks that forbid driving now no longer do. A clock that counts
// time off may fill up meanwhile. It then forces a span of its own, so the schedule shows what each
// clock costs.
fn take_rest(edit book: Logbook, end: Instant, time_off: TimeOff) -> Span {
  require not may_drive(book), book.now() < end

  spec terms = (old book).terms(time_off)
  claim adds_span(book, old book, result, time_off)
    and not result.forced_by.is_empty()
    and book.now() <= end
  claim if would_rest_help(old book, time_off) { drives_on(book, old book, 0, time_off) }

  // As in `drive_piece`, there's one claim for a leg and one for a `drive until`. A rest uses none
  // of a leg's driving, so the first holds however much is left.
  claim every left: Length {
    after_leg(book.log, left, terms) == after_leg(old book.log, left, terms)
  }

  claim after_drive_until(book.log, end, terms) == after_drive_until(old book.log, end, terms)

  start = book.now()
  forced_by = stopping_clocks(book)
  var length = 0
  while book.now() < end and forced_by.any(index => book.is_stopped_by(index)) {
    invariant continues(book, old book, extended(old book.log, time_off, length))
    invariant is_needed_rest(length, forced_by, old book.log, terms)
    invariant every left: Length {
      after_leg(book.log, left, terms) == after_leg(old book.log, left, terms)
    }

    invariant after_drive_until(book.log, end, terms) == after_drive_until(old book.log, end, terms)

    // In a leg, each minute so far was for a clock that forbade driving and that this rest clears.
    invariant if would_rest_help(old book, time_off) {
      drives_on(book, old book, 0, time_off)
        and every index in forced_by { is_cleared_by(book.log, book.rules.clocks[index], time_off) }
    }

    decreases end - book.now()

    prove every clock in book.rules.clocks {
      is_cleared_by(book.log + [time_off], clock, time_off)
        == is_cleared_by(book.log, clock, time_off)
    } by {
      resting_keeps_the_outlook(book.log, clock, time_off)
    }

    book.record(time_off, 1)
    length += 1
  }

  Span { activity: time_off, start, length, forced_by, readings: book.readings() }
}

// The indexes of the clocks that forbid driving in the next minute.
fn stopping_clocks(book: Logbook) -> List<Int> {
  claim every index in result { 0 <= index < book.rules.clocks.size }
  claim every index, clock in book.rules.clocks {
    result.has(index) == forbids_driving(book.log, clock)
  }

  List.filled_by(book.rules.clocks.size, index => index).filter(index => book.is_stopped_by(index))
}
