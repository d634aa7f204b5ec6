// One clock's arithmetic. A gauge keeps the clock's reading up to date as the log grows.
//
// The clock covers at most two stretches of the log: the time between the parts of its latest pair,
// and the time since that pair. Its window and its ordinary rests cut into both from the old end.
//
//     dropped | first part | between | second part | since
import ./clock_lemmas { a_reset_lasts_to_the_end }
import ./minutes { Length }
import ./pairing { Pairing, follows }
import ./rules { Activity, Clock, counted, first_covered, last_reset, pair_of, settles }
import ./schedule { extended }
import ./split_lemmas { pairs_move_forward }
import ./timeline { Timeline }

// The clock has counted `used` minutes from index `from` of the log to the end of one stretch.
data Tally { from: Size = 0, used: Size = 0 }

// A clock with no split rest never has a pair, so all of its time is in `since`.
pub type Gauge { between: Tally = Tally {}, since: Tally = Tally {}, pairing: Pairing = Pairing() }

pub spec fn is_accurate(gauge: Gauge, log: [Activity], clock: Clock) -> Bool {
  from = first_covered(log, clock)
  pair = pair_of(log, clock)
  gauge.since.from == max(from, pair.second_end)
    and gauge.since.used == counted(log, clock, gauge.since.from, log.size)
    and gauge.between.used == counted(log, clock, from, max(from, pair.second_start))
    and match clock.reset_by.split {
      some(split) => gauge.between.from == from and follows(gauge.pairing, log, split)
      none => gauge.pairing.second_end == 0
    }
}

// The gauge of any clock, for an empty log.
pub fn Gauge.new() -> Gauge { Gauge {} }

// The minutes on the clock.
pub fn Gauge.used(self) -> Int { @between.used + @since.used }

// Whether the log goes back far enough that nothing before it could still be on the clock.
pub fn Gauge.is_settled(self, past: Timeline, clock: Clock) -> Bool {
  proved require is_accurate(self, past.log, clock)
  claim result == settles(past.log, clock)

  // `since` starts at the log's first minute until a reset, a pair or the window moves it on.
  has_moved_on = @since.from > 0

  // A log that's exactly as long as the window covers it too, though no minute has left it yet.
  has_moved_on or clock.window == past.size()
}

// Moves the gauge on from the end of `past`, by `length` minutes of one activity.
pub fn Gauge.advance(edit self, past: Timeline, clock: Clock, activity: Activity, length: Length) {
  proved require is_accurate(self, past.log, clock)
  claim is_accurate(self, extended(past.log, activity, length), clock)

  cutoff = cutoff_after(past, clock, activity, length)
  if clock.reset_by.split is some(split) {
    proof pairs_move_forward(past.log, split, activity, length)
    pairing = @pairing.after(split, activity, past.size() + length)
    @between = @between_after(past, clock, cutoff, pairing)
    @pairing = pairing

    // The new minutes come after the time between the parts, so counting it in `past` was enough.
    prove extended(past.log, activity, length)[..past.log.size] == past.log

    // That tally starts at the oldest minute that the clock still covers.
    prove @between.from == first_covered(extended(past.log, activity, length), clock)
  }

  @since = @since_after(past, clock, max(cutoff, @pairing.second_end), activity, length)
}

// The index before which the clock's window, or an ordinary rest that's complete by then, drops
// every minute once the activity has gone on for `length`. It's 0 if neither drops any.
fn cutoff_after(past: Timeline, clock: Clock, activity: Activity, length: Length) -> Size {
  spec later = extended(past.log, activity, length)
  claim max(result, last_reset(past.log, clock))
    == max(last_reset(later, clock), later.size - (clock.window else later.size))

  end = past.size() + length
  if clock.reset_by.ordinary.any(rest => past.would_complete(rest, activity, length)) { return end }
  proof a_reset_lasts_to_the_end(past.log, clock, activity, length)
  if clock.window is some(window) and window < end { end - window } else { 0 }
}

// The tally between the parts of `pairing`'s pair, without any minutes before `cutoff`. It's only
// counted afresh for a new pair.
fn Gauge.between_after(
  self,
  past: Timeline,
  clock: Clock,
  cutoff: Size,
  pairing: Pairing,
) -> Tally {
  proved require max(@pairing.second_start, pairing.second_start) <= past.log.size
  proved require @between.used
    == counted(past.log, clock, @between.from, max(@between.from, @pairing.second_start))
  claim result.from == max(max(@between.from, cutoff), pairing.first_end)
  claim result.used == counted(past.log, clock, result.from, max(result.from, pairing.second_start))

  from = max(max(@between.from, cutoff), pairing.first_end)
  used = if from >= pairing.second_start {
    0
  } else if pairing.second_start == @pairing.second_start {
    @between.used - past.count(clock.counts, @between.from, from)
  } else {
    past.count(clock.counts, from, pairing.second_start)
  }

  Tally { from, used }
}

// The tally to the log's end once the activity has gone on for `length`, without any minutes before
// `oldest`.
fn Gauge.since_after(
  self,
  past: Timeline,
  clock: Clock,
  oldest: Size,
  activity: Activity,
  length: Length,
) -> Tally {
  proved require @since.from <= past.log.size, oldest <= past.log.size + length
  proved require @since.used == counted(past.log, clock, @since.from, past.log.size)

  spec later = extended(past.log, activity, length)
  claim result.from == max(@since.from, oldest)
  claim result.used == counted(later, clock, result.from, later.size)

  start = past.size()
  from = max(@since.from, oldest)
  kept = if from < start { @since.used - past.count(clock.counts, @since.from, from) } else { 0 }
  added = if clock.counts.has(activity) { start + length - max(from, start) } else { 0 }
  proof extending_adds_to_a_count(past.log, clock.counts, from, activity, length)
  Tally { from, used: kept + added }
}

proof fn extending_adds_to_a_count(
  log: [Activity],
  counts: [Activity],
  from: Int,
  activity: Activity,
  length: Int,
) {
  require length >= 0, 0 <= from <= log.size + length
  claim extended(log, activity, length)[from..].count(done => counts.has(done))
    == log[min(from, log.size)..].count(done => counts.has(done))
      + if counts.has(activity) { log.size + length - max(from, log.size) } else { 0 }

  if length > 0 and from < log.size + length {
    extending_adds_to_a_count(log, counts, from, activity, length - 1)
  }
}
