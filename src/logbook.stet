// A driver's log, with a running reading for each clock, so that adding to it doesn't mean counting
// the whole log again.
import ./clock_lemmas {
  a_minute_adds_only_itself, a_reset_lasts_to_the_end, time_off_would_help, time_off_would_not_help,
}
import ./minutes { Instant, Length, last_instant, longest_length }
import ./pairing { Pairing, follows }
import ./rules {
  Activity, Clock, Rules, TimeOff, counted, first_covered, forbids_driving, is_cleared_by, pair_of,
  reading, room, settles,
}
import ./schedule { Terms, extended }
import ./split_lemmas { pairs_move_forward }
import ./timeline { Timeline }

// A clock has counted `used` minutes from index `from` of the log on.
data Tally { from: Size = 0, used: Size = 0 }

// One clock's state. It covers what's left of the time between the parts of its latest pair, and of
// the time since. A clock with no split rest has only `since`.
data Gauge { since: Tally = Tally {}, between: Tally = Tally {}, pairing: Pairing = Pairing() }

fn Gauge.used(self) -> Int { @between.used + @since.used }

spec fn is_accurate(gauge: Gauge, log: [Activity], clock: Clock) -> Bool {
  from = first_covered(log, clock)
  pair = pair_of(log, clock)
  gauge.since.from == max(from, pair.second_end)
    and gauge.since.used == counted(log, clock, gauge.since.from, log.size)
    and gauge.between.used == counted(log, clock, from, max(from, pair.second_start))
    and match clock.split {
      some(split) => gauge.between.from == from and follows(gauge.pairing, log, split)
      none => true
    }
}

pub type Logbook {
  pub readonly rules: Rules,
  pub readonly began: Instant,
  pub readonly log: ProofOnly<List<Activity>>,  // Each minute's activity, for claims.
  timeline: Timeline,
  gauges: List<Gauge>,  // One for each clock.
}
  claim @began + @log.size <= last_instant
  claim @timeline.log == @log
  claim @gauges.size == @rules.clocks.size
  claim every index, clock in @rules.clocks { is_accurate(@gauges[index], @log, clock) }

pub fn Logbook.new(take rules: Rules, began: Instant) -> Logbook {
  claim result.rules == old rules and result.began == began and result.log.is_empty()

  gauges = List.filled(rules.clocks.size, Gauge {})
  Logbook { rules, began, log: proof_only([]), timeline: Timeline(), gauges }
}

// The terms of a plan that goes on from this logbook.
pub spec fn Logbook.terms(self, time_off: TimeOff) -> Terms {
  Terms { began: @began, clocks: @rules.clocks, time_off }
}

// When the log ends.
pub fn Logbook.now(self) -> Instant {
  claim result == @began + @log.size

  @began + @timeline.size()
}

// Adds `length` minutes of one activity to the log.
pub fn Logbook.record(edit self, activity: Activity, length: Length) {
  require @now() + length <= last_instant
  claim @log == extended(old @log, activity, length)
  claim @rules == old @rules and @began == old @began

  for index, clock in @rules.clocks { @gauges[index].advance(@timeline, clock, activity, length) }
  @timeline.add(activity, length)
  @log = @timeline.log
}

// The minutes on each clock.
pub fn Logbook.readings(self) -> List<Size> {
  claim result.size == @rules.clocks.size
  claim every index, clock in @rules.clocks { result[index] == reading(@log, clock) }

  @gauges.map(gauge => gauge.used())
}

// Whether the clock at this index forbids driving in the next minute.
pub fn Logbook.is_stopped_by(self, index: Int) -> Bool {
  require 0 <= index < @rules.clocks.size
  claim result == forbids_driving(@log, @rules.clocks[index])

  // This is asked for every minute of a leg, and most of the time the clock has room to spare.
  proof a_minute_adds_only_itself(@log, @rules.clocks[index], :drive)
  limit = @rules.clocks[index].limit
  @gauges[index].used() >= limit and @used_after(index, :drive, 1) > limit
}

// Whether enough of this time off would free the driver from the clock at this index. No rest or
// window is longer than the calendar, so that much of it settles the question.
pub fn Logbook.would_be_freed_from(self, index: Int, time_off: TimeOff) -> Bool {
  require 0 <= index < @rules.clocks.size
  proved require forbids_driving(@log, @rules.clocks[index])
  claim result == is_cleared_by(@log, @rules.clocks[index], time_off)

  clock = @rules.clocks[index]
  prove if is_cleared_by(@log, clock, time_off) {
    reading(extended(@log, time_off, longest_length), clock) <= room(clock)
  } by {
    time_off_would_help(@log, clock, longest_length, time_off)
  }

  prove if not is_cleared_by(@log, clock, time_off) {
    reading(extended(@log, time_off, longest_length), clock) > room(clock)
  } by {
    time_off_would_not_help(@log, clock, longest_length, time_off)
    a_minute_adds_only_itself(extended(@log, time_off, longest_length), clock, :drive)
  }

  driving = if clock.counts.has(:drive) { 1 } else { 0 }
  @used_after(index, time_off, longest_length) + driving <= clock.limit
}

// Whether time from before the log began could still be on the clock at this index.
pub fn Logbook.is_too_short_for(self, index: Int) -> Bool {
  require 0 <= index < @rules.clocks.size
  claim result == not settles(@log, @rules.clocks[index])

  is_window_covered = @rules.clocks[index].window is some(window) and window <= @timeline.size()
  @gauges[index].since.from == 0 and not is_window_covered
}

// What a clock would show after `length` more minutes of one activity.
fn Logbook.used_after(self, index: Int, activity: Activity, length: Length) -> Int {
  require 0 <= index < @rules.clocks.size
  claim result == reading(extended(@log, activity, length), @rules.clocks[index])

  var gauge = copy @gauges[index]
  gauge.advance(@timeline, @rules.clocks[index], activity, length)
  gauge.used()
}

// Moves the gauge on from the end of `past`, by `length` minutes of one activity.
fn Gauge.advance(edit self, past: Timeline, clock: Clock, activity: Activity, length: Length) {
  proved require is_accurate(self, past.log, clock)
  claim is_accurate(self, extended(past.log, activity, length), clock)

  start = past.size()
  end = start + length
  var oldest = if clock.window is some(window) { end - window } else { 0 }
  if clock.reset_by.any(rest => past.would_complete(rest, activity, length)) {
    oldest = end
  } else {
    proof a_reset_lasts_to_the_end(past.log, clock, activity, length)
  }

  if clock.split is some(split) {
    proof pairs_move_forward(past.log, split, activity, length)
    pairing = @pairing.after(split, activity, end)
    @between = @between_after(past, clock, oldest, pairing)
    prove extended(past.log, activity, length)[..start] == past.log
    prove @between.from == first_covered(extended(past.log, activity, length), clock)
    @pairing = pairing
    oldest = max(oldest, pairing.second_end)
  }

  from = max(@since.from, oldest)
  kept = if from < start { @since.used - past.count(clock.counts, @since.from, from) } else { 0 }
  added = if clock.counts.has(activity) { end - max(from, start) } else { 0 }
  proof extending_adds_to_a_count(past.log, clock.counts, from, activity, length)
  @since = Tally { from, used: kept + added }
}

// The tally between the parts of `pairing`'s pair, without any minutes before `oldest`. It's only
// counted afresh for a new pair.
fn Gauge.between_after(self, past: Timeline, clock: Clock, oldest: Int, pairing: Pairing) -> Tally {
  proved require max(@pairing.second_start, pairing.second_start) <= past.log.size,
    oldest <= 2 * longest_length
  proved require @between.used
    == counted(past.log, clock, @between.from, max(@between.from, @pairing.second_start))
  claim result.from == max(max(@between.from, oldest), pairing.first_end)
  claim result.used == counted(past.log, clock, result.from, max(result.from, pairing.second_start))

  from = max(max(@between.from, oldest), pairing.first_end)
  used = if from >= pairing.second_start {
    0
  } else if pairing.second_start == @pairing.second_start {
    @between.used - past.count(clock.counts, @between.from, from)
  } else {
    past.count(clock.counts, from, pairing.second_start)
  }

  Tally { from, used }
}

proof fn extending_adds_to_a_count(
  log: [Activity],
  counts: [Activity],
  from: Int,
  activity: Activity,
  length: Int,
) {
  require length >= 0, 0 <= from <= log.size + length
  claim extended(log, activity, length)[from..].count(done => counts.has(done))
    == log[min(from, log.size)..].count(done => counts.has(done))
      + if counts.has(activity) { log.size + length - max(from, log.size) } else { 0 }

  if length > 0 and from < log.size + length {
    extending_adds_to_a_count(log, counts, from, activity, length - 1)
  }
}
