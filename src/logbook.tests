import ./rules { Clock, Resets, Rest }
import ./split { SplitRest }

const pause = Rest { name: "pause", length: 30, activities: [:off, :wait] }
const sleep = Rest { name: "sleep", length: 600, activities: [:off] }

const stint = Clock {
  name: "stint",
  limit: 480,
  counts: [:drive],
  reset_by: Resets { ordinary: [pause] },
}

const duty = Clock {
  name: "duty",
  limit: 660,
  counts: [:drive, :work],
  reset_by: Resets { ordinary: [sleep] },
}

const rolling = Clock { name: "rolling", limit: 60, counts: [:drive], window: 100 }

fn logbook_after(clocks: [Clock], spans: [(Activity, Int)]) -> Logbook {
  var book = Logbook(Rules { clocks }, 0)
  for (activity, length) in spans { book.record(activity, length) }
  book
}

test "a clock counts only its own activities" {
  book = logbook_after([stint, duty], [(:work, 15), (:drive, 60), (:wait, 10)])
  expect book.readings() == [60, 75]
  expect book.now() == 85
}

test "a rest resets only the clocks that name it" {
  expect logbook_after([stint, duty], [(:drive, 60), (:off, 599)]).readings() == [0, 60]
  expect logbook_after([stint, duty], [(:drive, 60), (:off, 600)]).readings() == [0, 0]
}

test "a rest that's a minute short or is interrupted resets nothing" {
  expect logbook_after([stint], [(:drive, 60), (:off, 29)]).readings() == [60]
  expect logbook_after([stint], [(:drive, 60), (:off, 29), (:work, 1), (:off, 29)]).readings()
    == [60]
}

test "waiting is part of only the rests that list it" {
  expect logbook_after([stint, duty], [(:drive, 60), (:wait, 20), (:off, 10)]).readings() == [0, 60]
  expect logbook_after([stint, duty], [(:drive, 60), (:wait, 2000)]).readings() == [0, 60]
}

test "minutes leave a window one at a time" {
  expect logbook_after([rolling], [(:drive, 60), (:off, 40)]).readings() == [60]
  expect logbook_after([rolling], [(:drive, 60), (:off, 41)]).readings() == [59]
  expect logbook_after([rolling], [(:drive, 60), (:off, 100)]).readings() == [0]
}

test "minutes from before a reset don't leave the window a second time" {
  clock = Clock { ..rolling, reset_by: Resets { ordinary: [pause] } }
  expect logbook_after([clock], [(:drive, 60), (:off, 30), (:drive, 50)]).readings() == [50]
}

test "driving may reach a limit but not pass it" {
  expect not logbook_after([stint], [(:drive, 479)]).is_stopped_by(0)
  expect logbook_after([stint], [(:drive, 480)]).is_stopped_by(0)
}

test "a full window allows driving once old driving leaves it as fast" {
  expect logbook_after([rolling], [(:drive, 60), (:off, 39)]).is_stopped_by(0)
  expect not logbook_after([rolling], [(:drive, 60), (:off, 40)]).is_stopped_by(0)
}

test "a log is too short for a clock until it has a reset or fills the window" {
  expect logbook_after([stint], [(:off, 29)]).is_too_short_for(0)
  expect not logbook_after([stint], [(:off, 30), (:drive, 5)]).is_too_short_for(0)
  expect logbook_after([rolling], [(:work, 99)]).is_too_short_for(0)
  expect not logbook_after([rolling], [(:work, 100)]).is_too_short_for(0)
}

const halves = SplitRest { name: "halves", total: 40, activities: [:off], part: 10 }

const shift = Clock {
  name: "shift",
  limit: 840,
  counts: [:drive, :work, :off],
  reset_by: Resets { split: halves },
}

// A pair is complete after the last of these, with 30 minutes between its parts.
const paired: List<(Activity, Int)> = [(:drive, 5), (:off, 15), (:drive, 30), (:off, 25)]

test "a pair leaves only what's between its parts, on only the clocks that name it" {
  clocks = [shift, Clock { ..shift, reset_by: Resets {} }]
  expect logbook_after(clocks, paired[..3] + [(Activity.off, 24)]).readings() == [74, 74]
  expect logbook_after(clocks, paired).readings() == [30, 75]
  expect logbook_after(clocks, paired + [(Activity.off, 900), (:work, 2)]).readings() == [32, 977]
}

test "the next pair drops what the last one kept" {
  expect logbook_after([shift], paired + [(Activity.work, 2), (:off, 14)]).readings() == [46]
  expect logbook_after([shift], paired + [(Activity.work, 2), (:off, 15)]).readings() == [2]
}

test "a second part's minutes don't leave the window a second time" {
  (worked, used) = each((5, 35), (6, 35), (35, 35), (36, 36), (60, 60), (61, 60))
  clock = Clock { ..shift, window: 60 }
  expect logbook_after([clock], paired + [(Activity.work, worked)]).readings() == [used]
}

test "a pair doesn't bring back what an ordinary rest dropped" {
  check = Rest { name: "check", length: 3, activities: [:work] }
  clock = Clock { ..shift, reset_by: Resets { ordinary: [check], split: halves } }
  spans = [(Activity.off, 15), (:drive, 30), (:work, 3), (:drive, 7), (:off, 25)]
  expect logbook_after([clock], spans).readings() == [7]
}

test "a complete pair makes a log long enough for its clock" {
  expect logbook_after([shift], paired[..3] + [(Activity.off, 24)]).is_too_short_for(0)
  expect not logbook_after([shift], paired).is_too_short_for(0)
}
