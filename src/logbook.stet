// A driver's log, with a running reading for each clock, so that adding a minute doesn't mean
// counting the whole log again.
import ./minutes { Instant, last_instant }
import ./rules {
  Activity, Clock, Rest, Rules, ends_with_reset, ends_with_rest, first_covered, forbids_driving,
  reading, settles,
}

// One clock's state: it covers the log from index `from`, where it has counted `used` minutes.
data Gauge { from: Int = 0, used: Int = 0 }

spec fn is_accurate(gauge: Gauge, log: [Activity], clock: Clock) -> Bool {
  gauge.from == first_covered(log, clock) and gauge.used == reading(log, clock)
}

// Whether the activity last ended when the log was `end` minutes long, where 0 stands for never.
spec fn is_last_end(end: Int, log: [Activity], activity: Activity) -> Bool {
  0 <= end <= log.size
    and (end == 0 or log[end - 1] == activity)
    and every at in end..log.size { log[at] != activity }
}

pub type Logbook {
  pub readonly rules: Rules,
  pub readonly began: Instant,
  pub readonly log: List<Activity>,
  gauges: List<Gauge>,  // One for each clock.
  last_ends: [Int; 4],  // One for each activity.
}
  claim @began + @log.size <= last_instant
  claim @gauges.size == @rules.clocks.size
  claim every index, clock in @rules.clocks { is_accurate(@gauges[index], @log, clock) }
  claim every activity: Activity { is_last_end(@last_ends[Int(activity)], @log, activity) }

pub fn Logbook.new(take rules: Rules, began: Instant) -> Logbook {
  claim result.rules == old rules and result.began == began and result.log.is_empty()

  gauges = List.filled(rules.clocks.size, Gauge {})
  Logbook { rules, began, log: [], gauges, last_ends: [0; 4] }
}

// When the log ends.
pub fn Logbook.now(self) -> Instant { @began + @log.size }

// Adds one minute to the log.
pub fn Logbook.record(edit self, activity: Activity) {
  require @now() < last_instant
  claim @log == old @log + [activity]
  claim @rules == old @rules and @began == old @began

  @gauges = List.filled_by(@gauges.size, index => @gauge_after(index, activity))
  @log.push(activity)
  @last_ends[Int(activity)] = @log.size
}

// The minutes on each clock.
pub fn Logbook.readings(self) -> List<Size> {
  claim result.size == @rules.clocks.size
  claim every index, clock in @rules.clocks { result[index] == reading(@log, clock) }

  @gauges.map(gauge => gauge.used)
}

// Whether the clock at this index forbids driving in the next minute.
pub fn Logbook.is_stopped_by(self, index: Int) -> Bool {
  require 0 <= index < @rules.clocks.size
  claim result == forbids_driving(@log, @rules.clocks[index])

  @gauge_after(index, :drive).used > @rules.clocks[index].limit
}

// Whether time from before the log began could still be on the clock at this index.
pub fn Logbook.is_too_short_for(self, index: Int) -> Bool {
  require 0 <= index < @rules.clocks.size
  claim result == not settles(@log, @rules.clocks[index])

  is_window_covered = @rules.clocks[index].window is some(window) and window <= @log.size
  @gauges[index].from == 0 and not is_window_covered
}

// What a clock's gauge would be after one more minute.
fn Logbook.gauge_after(self, index: Int, activity: Activity) -> Gauge {
  require 0 <= index < @rules.clocks.size
  claim is_accurate(result, @log + [activity], @rules.clocks[index])

  clock = @rules.clocks[index]
  size = @log.size + 1
  if clock.reset_by.any(rest => @would_complete(rest, activity)) { return Gauge { from: size } }

  var gauge = @gauges[index]
  if clock.counts.has(activity) { gauge.used += 1 }
  if clock.window is some(window) and size - gauge.from > window {
    if clock.counts.has(@log[gauge.from]) { gauge.used -= 1 }
    gauge.from += 1
  }

  gauge
}

// Whether the log would end with the whole rest after one more minute.
fn Logbook.would_complete(self, rest: Rest, next: Activity) -> Bool {
  claim result == ends_with_rest(@log + [next], rest)

  start = @log.size + 1 - rest.length
  start >= 0 and rest.activities.has(next) and @has_only(rest.activities, start)
}

// Whether the log has nothing but these activities from index `start` on.
fn Logbook.has_only(self, activities: [Activity], start: Size) -> Bool {
  claim result == every at in start..@log.size { activities.has(@log[at]) }

  Activity.all.all(activity => activities.has(activity) or @last_ends[Int(activity)] <= start)
}
