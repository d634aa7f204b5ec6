// What the driver did before the trip.
import ./logbook { Logbook }
import ./minutes { Instant, Length }
import ./rules { Activity, Rules }

// A change of activity. It lasts until the next one, and the last one until the trip starts.
pub data Change { at: Instant, activity: Activity }

pub spec fn is_in_order(history: [Change], trip_start: Int) -> Bool {
  every index, change in history {
    change.at <= end_of(history, index, trip_start) <= trip_start
  }
}

spec fn end_of(history: [Change], index: Int, trip_start: Int) -> Int {
  if history.get(index + 1) is some(next) { next.at } else { trip_start }
}

// Whether the logbook has the change's activity in every minute from the change to `end`.
spec fn shows(book: Logbook, change: Change, end: Int) -> Bool {
  every at, activity in book.log {
    if change.at <= book.began + at < end { activity == change.activity }
  }
}

// Returns the driver's logbook as the trip starts.
pub fn replay(rules: Rules, history: [Change], trip_start: Instant) -> Logbook {
  proved require is_in_order(history, trip_start)
  claim result.rules == rules and result.now() == trip_start
  claim result.began == (history.first()?.at else trip_start)
  claim every index, change in history { shows(result, change, end_of(history, index, trip_start)) }

  var book = Logbook(rules, history.first()?.at else trip_start)
  for index, change in history {
    invariant book.now() == (history.get(index)?.at else trip_start)
    invariant every done in 0..index {
      shows(book, history[done], end_of(history, done, trip_start))
    }

    end = history.get(index + 1)?.at else trip_start
    if end > change.at { book.record(change.activity, end - change.at) }
  }

  book
}

// The time between a history's last line and the trip, and what the driver is taken to have done.
pub data Gap { from: Instant, length: Length, activity: Activity }

// Returns none if the history is empty, or has a line at the trip's start.
pub fn gap(history: [Change], trip_start: Instant) -> Gap? {
  claim (result is not none) == (history.last() is some(last) and last.at < trip_start)
  claim if result is some(assumed) {
    history.last() == Change { at: assumed.from, activity: assumed.activity }
      and assumed.from + assumed.length == trip_start
  }

  last = try history.last()
  Gap { from: last.at, length: try Length.of(trip_start - last.at), activity: last.activity }
}

// The driver is never credited with a minute that the history doesn't reach, unless the gap covers
// that minute and has its activity. The gap covers no other minute.
pub proof fn the_gap_is_all_that_is_assumed(
  rules: Rules,
  history: [Change],
  trip_start: Instant,
  minute: Instant,
) {
  require is_in_order(history, trip_start)

  spec book = replay(rules, history, trip_start)
  claim (book.began <= minute < book.now() and every change in history { change.at <= minute })
    == (gap(history, trip_start) is some(assumed)
      and assumed.from <= minute < assumed.from + assumed.length)
  claim if gap(history, trip_start) is some(assumed) and assumed.from <= minute < trip_start {
    book.log.get(minute - book.began) == assumed.activity
  }
}
