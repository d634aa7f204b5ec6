import ./rules { Clock }

const duty = Rules { clocks: [Clock { name: "duty", limit: 60, counts: [:drive, :work] }] }

test "each activity lasts until the next, and the last until the trip starts" {
  history = [
    Change { at: 10, activity: :drive },
    Change { at: 12, activity: :off },
    Change { at: 13, activity: :work },
  ]
  book = replay(duty, history, 15)
  expect book.log == [:drive, :drive, :off, :work, :work]
  expect book.readings() == [4]
}

test "a history may already be past a limit" {
  expect replay(duty, [Change { at: 0, activity: :drive }], 90).readings() == [90]
}

test "with no history, every clock starts empty" {
  book = replay(duty, [], 15)
  expect book.now() == 15 and book.readings() == [0]
}
