const hour = 60

const berth = SplitRest {
  name: "berth",
  total: 10 * hour,
  activities: [:off, :sleeper],
  part: 2 * hour,
  sleeper: 7 * hour,
}

// Where the latest pair's first part ends, and where its second part starts and ends.
fn pair_after(spans: [(Activity, Int)], split: SplitRest = berth) -> (Int, Int, Int) {
  var pairing = Pairing(), end = 0
  for (activity, length) in spans {
    end += length
    pairing = pairing.after(split, activity, end)
  }

  (pairing.first_end, pairing.second_start, pairing.second_end)
}

const no_pair = (0, 0, 0)

test "a pair is complete from the minute that its parts add up, in either order" {
  expect pair_after([(:off, 180), (:drive, 60), (:sleeper, 420)]) == (180, 240, 660)
  expect pair_after([(:off, 179), (:drive, 60), (:sleeper, 420)]) == no_pair
  expect pair_after([(:sleeper, 420), (:drive, 60), (:off, 180)]) == (420, 480, 660)
  expect pair_after([(:sleeper, 420), (:drive, 60), (:off, 179)]) == no_pair
}

test "each part has to be long enough, and one alone is no pair" {
  expect pair_after([(:sleeper, 6000)]) == no_pair
  expect pair_after([(:sleeper, 600), (:work, 1), (:off, 119)]) == no_pair
  expect pair_after([(:off, 119), (:work, 1), (:sleeper, 600)]) == no_pair
  expect pair_after([(:sleeper, 600), (:work, 1), (:off, 60), (:sleeper, 60)]) == (600, 601, 721)
}

test "the sleeper time has to be unbroken, if the rest asks for any" {
  broken = [(Activity.sleeper, 419), (:off, 1), (:sleeper, 419), (:drive, 1), (:sleeper, 419)]
  expect pair_after(broken) == no_pair
  expect pair_after(broken, SplitRest { ..berth, sleeper: none }) == (839, 840, 1259)
  expect pair_after([(:off, 180), (:drive, 60), (:sleeper, 419), (:sleeper, 1), (:off, 5)])
    == (180, 240, 665)
}

test "a part pairs only with the one just before it, and shorter stretches are ignored" {
  expect pair_after([(:sleeper, 420), (:work, 1), (:off, 119), (:work, 1), (:off, 180)])
    == (420, 541, 721)
  expect pair_after([(:sleeper, 420), (:work, 1), (:off, 120), (:work, 1), (:off, 180)]) == no_pair
}

test "a second part may be the first of the next pair" {
  first_pair: List<(Activity, Int)> = [(:off, 180), (:drive, 60), (:sleeper, 420), (:drive, 60)]
  expect pair_after(first_pair + [(Activity.off, 179)]) == (180, 240, 660)
  expect pair_after(first_pair + [(Activity.off, 180)]) == (660, 720, 900)
}
