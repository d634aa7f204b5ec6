// A driver's log, with a running reading for each clock, so that adding to it doesn't mean counting
// the whole log again. It's stored as runs of one activity, so a year costs no more than a minute.
import ./minutes { Instant, Length, last_instant, longest_length }
import ./pairing { Pairing, follows }
import ./rules {
  Activity, Clock, Rest, Rules, TimeOff, counted, ends_with_reset, ends_with_rest, first_covered,
  forbids_driving, is_cleared_by, last_reset, pair_of, reading, settles,
}
import ./schedule { extended }

// The minutes of a log from index `start` up to `end`.
data Run { activity: Activity, start: Size, end: Size }

// Whether the runs go through the whole log in order, each with the activity of its minutes.
spec fn are_runs_of(runs: [Run], log: [Activity]) -> Bool {
  (runs.last()?.end else 0) == log.size and every index, run in runs {
    run.start == (if index == 0 { 0 } else { runs[index - 1].end })
      and run.start < run.end <= log.size
      and every at in run.start..run.end { log[at] == run.activity }
  }
}

// A clock has counted `used` of the log's minutes from index `from` up to `to`.
data Tally { from: Size = 0, to: Size = 0, used: Size = 0 }

spec fn is_tally(tally: Tally, log: [Activity], clock: Clock, from: Int, to: Int) -> Bool {
  tally.from == from and tally.to == to and tally.used == counted(log, clock, from, to)
}

// One clock's state. It covers what's left of the time between the parts of its latest pair, and of
// the time since. Without a pair, `between` is empty.
data Gauge { between: Tally = Tally {}, since: Tally = Tally {}, pairing: Pairing = Pairing() }

fn Gauge.used(self) -> Int { @between.used + @since.used }

spec fn is_accurate(gauge: Gauge, log: [Activity], clock: Clock) -> Bool {
  from = first_covered(log, clock)
  pair = pair_of(log, clock)
  is_tally(gauge.between, log, clock, from, max(from, pair.second_start))
    and is_tally(gauge.since, log, clock, max(from, pair.second_end), log.size)
    and if clock.split is some(split) {
      follows(gauge.pairing, log, split)
    } else {
      gauge.pairing == Pairing()
    }
}

// Whether the activity last ended when the log was `end` minutes long, where 0 stands for never.
spec fn is_last_end(end: Int, log: [Activity], activity: Activity) -> Bool {
  0 <= end <= log.size
    and (end == 0 or log[end - 1] == activity)
    and every at in end..log.size { log[at] != activity }
}

pub type Logbook {
  pub readonly rules: Rules,
  pub readonly began: Instant,
  pub readonly log: ProofOnly<List<Activity>>,  // Each minute's activity, for claims.
  runs: List<Run>,
  gauges: List<Gauge>,  // One for each clock.
  last_ends: [Int; 5],  // One for each activity.
}
  claim @began + @log.size <= last_instant
  claim are_runs_of(@runs, @log)
  claim @gauges.size == @rules.clocks.size
  claim every index, clock in @rules.clocks { is_accurate(@gauges[index], @log, clock) }
  claim every activity: Activity { is_last_end(@last_ends[Int(activity)], @log, activity) }

pub fn Logbook.new(take rules: Rules, began: Instant) -> Logbook {
  claim result.rules == old rules and result.began == began and result.log.is_empty()

  gauges = List.filled(rules.clocks.size, Gauge {})
  Logbook { rules, began, log: proof_only([]), runs: [], gauges, last_ends: [0; 5] }
}

// When the log ends.
pub fn Logbook.now(self) -> Instant {
  claim result == @began + @log.size

  @began + @size()
}

fn Logbook.size(self) -> Size {
  claim result == @log.size

  @runs.last()?.end else 0
}

// Adds `length` minutes of one activity to the log.
pub fn Logbook.record(edit self, activity: Activity, length: Length) {
  require @now() + length <= last_instant
  claim @log == extended(old @log, activity, length)
  claim @rules == old @rules and @began == old @began

  start = @size()
  end = start + length
  @gauges = List.filled_by(@gauges.size, index => @gauge_after(index, activity, length))
  @log = proof_only(extended(@log, activity, length))
  @last_ends[Int(activity)] = end
  if @runs.last()?.activity == activity {
    @runs[@runs.size - 1].end = end
  } else {
    @runs.push(Run { activity, start, end })
  }
}

// The minutes on each clock.
pub fn Logbook.readings(self) -> List<Size> {
  claim result.size == @rules.clocks.size
  claim every index, clock in @rules.clocks { result[index] == reading(@log, clock) }

  @gauges.map(gauge => gauge.used())
}

// Whether the clock at this index forbids driving in the next minute.
pub fn Logbook.is_stopped_by(self, index: Int) -> Bool {
  require 0 <= index < @rules.clocks.size
  claim result == forbids_driving(@log, @rules.clocks[index])

  @gauge_after(index, :drive, 1).used() > @rules.clocks[index].limit
}

// Whether enough of this time off would free the driver from the clock at this index. No rest or
// window is longer than the calendar, so that much of it settles the question.
pub fn Logbook.would_be_freed_from(self, index: Int, time_off: TimeOff) -> Bool {
  require 0 <= index < @rules.clocks.size
  proved require forbids_driving(@log, @rules.clocks[index])
  claim result == is_cleared_by(@log, @rules.clocks[index], time_off)

  clock = @rules.clocks[index]
  driving = if clock.counts.has(:drive) { 1 } else { 0 }
  @gauge_after(index, time_off, longest_length).used() + driving <= clock.limit
}

// Whether time from before the log began could still be on the clock at this index.
pub fn Logbook.is_too_short_for(self, index: Int) -> Bool {
  require 0 <= index < @rules.clocks.size
  claim result == not settles(@log, @rules.clocks[index])

  is_window_covered = @rules.clocks[index].window is some(window) and window <= @size()
  @gauges[index].between.from == 0 and not is_window_covered
}

// What a clock's gauge would be after `length` more minutes of one activity.
fn Logbook.gauge_after(self, index: Int, activity: Activity, length: Length) -> Gauge {
  require 0 <= index < @rules.clocks.size
  claim is_accurate(result, extended(@log, activity, length), @rules.clocks[index])

  clock = @rules.clocks[index]
  gauge = @gauges[index]
  end = @size() + length
  pairing = if clock.split is some(split) {
    gauge.pairing.after(split, activity, end)
  } else {
    gauge.pairing
  }

  if clock.reset_by.any(rest => @would_complete(rest, activity, length)) {
    empty = Tally { from: end, to: end }
    return Gauge { between: empty, since: empty, pairing }
  }

  proof a_reset_lasts_to_the_end(@log, clock, activity, length)
  var from = max(gauge.between.from, pairing.first_end)
  if clock.window is some(window) { from = max(from, end - window) }
  proof extending_adds_to_a_count(@log, clock.counts, from, activity, length)
  Gauge {
    between: @moved(gauge.between, clock, from, max(from, pairing.second_start), activity),
    since: @moved(gauge.since, clock, max(from, pairing.second_end), end, activity),
    pairing,
  }
}

// Moves a tally forward, counting only the minutes that leave it or join it. Any minutes past the
// end of the log are spent in `next`.
fn Logbook.moved(self, tally: Tally, clock: Clock, from: Size, to: Size, next: Activity) -> Tally {
  if from == to { return Tally { from, to } }
  size = @size()
  kept = if from < tally.to { tally.used - @count(clock.counts, tally.from, from) } else { 0 }
  joining = max(from, tally.to)
  logged = @count(clock.counts, min(joining, size), min(to, size))
  added = if clock.counts.has(next) { max(to, size) - max(joining, size) } else { 0 }
  Tally { from, to, used: kept + logged + added }
}

proof fn extending_adds_to_a_count(
  log: [Activity],
  counts: [Activity],
  from: Int,
  activity: Activity,
  length: Int,
) {
  require length >= 0, 0 <= from <= log.size + length
  claim extended(log, activity, length)[from..].count(done => counts.has(done))
    == log[min(from, log.size)..].count(done => counts.has(done))
      + if counts.has(activity) { log.size + length - max(from, log.size) } else { 0 }

  if length > 0 and from < log.size + length {
    extending_adds_to_a_count(log, counts, from, activity, length - 1)
  }
}

// While one activity goes on, a rest that's complete stays so. So only its end needs a look.
proof fn a_reset_lasts_to_the_end(log: [Activity], clock: Clock, activity: Activity, length: Int) {
  require not ends_with_reset(extended(log, activity, length), clock)
  claim last_reset(extended(log, activity, length), clock) == last_reset(log, clock)

  if length > 1 { a_reset_lasts_to_the_end(log, clock, activity, length - 1) }
}

// How many of the log's minutes from index `from` up to `to` have one of these activities.
fn Logbook.count(self, activities: [Activity], from: Int, to: Int) -> Int {
  require 0 <= from <= to <= @size()
  claim result == @log[from..to].count(activity => activities.has(activity))

  var total = 0, at = from
  while at < to {
    invariant total == @log[from..at].count(activity => activities.has(activity))

    run = @runs[@runs.partition_point(earlier => earlier.end <= at)]
    end = min(run.end, to)
    if activities.has(run.activity) { total += end - at }
    at = end
  }

  total
}

// Whether the log would end with the whole rest after `length` more minutes of one activity.
fn Logbook.would_complete(self, rest: Rest, next: Activity, length: Length) -> Bool {
  claim result == ends_with_rest(extended(@log, next, length), rest)

  start = @size() + length - rest.length
  start >= 0 and rest.activities.has(next) and @has_only(rest.activities, start)
}

// Whether the log has nothing but these activities from index `start` on.
fn Logbook.has_only(self, activities: [Activity], start: Size) -> Bool {
  claim result == every at in start..@log.size { activities.has(@log[at]) }

  Activity.all.all(activity => activities.has(activity) or @last_ends[Int(activity)] <= start)
}
