// A driver's log, with a running reading for each clock, so that adding to it doesn't mean counting
// the whole log again.
import ./clock_lemmas { a_minute_adds_only_itself, time_off_would_help, time_off_would_not_help }
import ./gauge { Gauge, is_accurate }
import ./minutes { Instant, Length, last_instant, longest_length }
import ./rules { Activity, Rules, TimeOff, forbids_driving, is_cleared_by, reading, room, settles }
import ./schedule { Terms, extended }
import ./timeline { Timeline }

pub type Logbook {
  pub readonly rules: Rules,
  pub readonly began: Instant,
  pub readonly log: ProofOnly<List<Activity>>,  // Each minute's activity, for claims.
  timeline: Timeline,
  gauges: List<Gauge>,  // One for each clock.
}
  claim @began + @log.size <= last_instant
  claim @timeline.log == @log
  claim @gauges.size == @rules.clocks.size
  claim every index, clock in @rules.clocks { is_accurate(@gauges[index], @log, clock) }

pub fn Logbook.new(take rules: Rules, began: Instant) -> Logbook {
  claim result.rules == old rules and result.began == began and result.log.is_empty()

  gauges = List.filled(rules.clocks.size, Gauge())
  Logbook { rules, began, log: proof_only([]), timeline: Timeline(), gauges }
}

// The terms of a plan that goes on from this logbook.
pub spec fn Logbook.terms(self, time_off: TimeOff) -> Terms {
  Terms { began: @began, clocks: @rules.clocks, time_off }
}

// When the log ends.
pub fn Logbook.now(self) -> Instant {
  claim result == @began + @log.size

  @began + @timeline.size()
}

// Adds `length` minutes of one activity to the log.
pub fn Logbook.record(edit self, activity: Activity, length: Length) {
  require @now() + length <= last_instant
  claim @log == extended(old @log, activity, length)
  claim @rules == old @rules and @began == old @began

  for index, clock in @rules.clocks { @gauges[index].advance(@timeline, clock, activity, length) }
  @timeline.add(activity, length)
  @log = @timeline.log
}

// The minutes on each clock.
pub fn Logbook.readings(self) -> List<Size> {
  claim result.size == @rules.clocks.size
  claim every index, clock in @rules.clocks { result[index] == reading(@log, clock) }

  @gauges.map(gauge => gauge.used())
}

// Whether the clock at this index forbids driving in the next minute.
pub fn Logbook.is_stopped_by(self, index: Int) -> Bool {
  require 0 <= index < @rules.clocks.size
  claim result == forbids_driving(@log, @rules.clocks[index])

  // This is asked for every minute of a leg, and most of the time the clock has room to spare.
  proof a_minute_adds_only_itself(@log, @rules.clocks[index], :drive)
  limit = @rules.clocks[index].limit
  @gauges[index].used() >= limit and @used_after(index, :drive, 1) > limit
}

// Whether enough of this time off would free the driver from the clock at this index. No rest or
// window is longer than the calendar, so that much of it settles the question.
pub fn Logbook.would_be_freed_from(self, index: Int, time_off: TimeOff) -> Bool {
  require 0 <= index < @rules.clocks.size
  proved require forbids_driving(@log, @rules.clocks[index])
  claim result == is_cleared_by(@log, @rules.clocks[index], time_off)

  clock = @rules.clocks[index]
  prove if is_cleared_by(@log, clock, time_off) {
    reading(extended(@log, time_off, longest_length), clock) <= room(clock)
  } by {
    time_off_would_help(@log, clock, longest_length, time_off)
  }

  prove if not is_cleared_by(@log, clock, time_off) {
    reading(extended(@log, time_off, longest_length), clock) > room(clock)
  } by {
    time_off_would_not_help(@log, clock, longest_length, time_off)
    a_minute_adds_only_itself(extended(@log, time_off, longest_length), clock, :drive)
  }

  driving = if clock.counts.has(:drive) { 1 } else { 0 }
  @used_after(index, time_off, longest_length) + driving <= clock.limit
}

// Whether time from before the log began could still be on the clock at this index.
pub fn Logbook.is_too_short_for(self, index: Int) -> Bool {
  require 0 <= index < @rules.clocks.size
  claim result == not settles(@log, @rules.clocks[index])

  not @gauges[index].is_settled(@timeline, @rules.clocks[index])
}

// What a clock would show after `length` more minutes of one activity.
fn Logbook.used_after(self, index: Int, activity: Activity, length: Length) -> Int {
  require 0 <= index < @rules.clocks.size
  claim result == reading(extended(@log, activity, length), @rules.clocks[index])

  var gauge = copy @gauges[index]
  gauge.advance(@timeline, @rules.clocks[index], activity, length)
  gauge.used()
}
