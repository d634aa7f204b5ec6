import ./rules { Clock }

const duty = Rules { clocks: [Clock { name: "duty", limit: 60, counts: [:drive, :work] }] }

test "each activity lasts until the next, and the last until the trip starts" {
  history = [
    Change { at: 10, activity: :drive },
    Change { at: 12, activity: :off },
    Change { at: 13, activity: :work },
  ]
  book = replay(duty, history, 15)
  expect book.began == 10 and book.now() == 15 and book.readings() == [4]

  // A window of each length, for each activity, shows every minute of the log.
  log = [Activity.drive, :drive, :off, :work, :work]
  window = each(1..=5)
  activity = each(Activity.all)
  probe = Rules { clocks: [Clock { name: "probe", limit: 1, counts: [activity], window }] }
  expect replay(probe, history, 15).readings()
    == [log.last_items(window).count(done => done == activity)]
}

test "a history may already be past a limit" {
  expect replay(duty, [Change { at: 0, activity: :drive }], 90).readings() == [90]
}

test "with no history, every clock starts empty" {
  book = replay(duty, [], 15)
  expect book.now() == 15 and book.readings() == [0]
}
