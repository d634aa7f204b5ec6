import ./history { Change, replay }
import ./minutes { format_length }
import ./rules { Clock, Resets, Rest, Rules }
import ./split { SplitRest }
import ./trip { Appointment, Task }

const hour = 60
const pause = Rest { name: "pause", length: 30, activities: [:off, :wait, :work] }
const sleep = Rest { name: "sleep", length: 10 * hour, activities: [:off] }

const stint = Clock {
  name: "stint",
  limit: 8 * hour,
  counts: [:drive],
  reset_by: Resets { ordinary: [pause] },
}

const daily = Clock {
  name: "daily",
  limit: 11 * hour,
  counts: [:drive],
  reset_by: Resets { ordinary: [sleep] },
}

const shift = Clock {
  name: "shift",
  limit: 14 * hour,
  counts: [:drive, :work, :wait, :off],
  reset_by: Resets { ordinary: [sleep] },
}

fn stages_of(
  clocks: [Clock],
  tasks: [Task],
  start: Instant = 0,
  time_off: TimeOff = :off,
) -> List<Stage> {
  var book = Logbook(Rules { clocks }, start)
  plan(edit book, tasks.map(task => Step { task }), time_off)
}

// Each span's activity, its length and the clocks that forced it.
fn outline(clocks: [Clock], tasks: [Task], time_off: TimeOff = :off) -> Text {
  var rows = List<Text>()
  for span in stages_of(clocks, tasks, time_off: time_off).flat_map(stage => stage.spans) {
    causes = span.forced_by.map(index => " {clocks[index].name}").join("")
    rows.push("{span.activity.name} {format_length(span.length)}{causes}")
  }

  rows.join(", ")
}

test "a leg that just fits needs no rest" {
  expect outline([stint], [:spend(:drive, 8 * hour)]) == "drive 8:00"
  expect outline([stint], [:spend(:drive, 8 * hour + 1)])
    == "drive 8:00, off 0:30 stint, drive 0:01"
}

test "a long leg is interrupted by each clock in turn" {
  expect outline([stint, daily, shift], [:spend(:drive, 12 * hour)])
    == "drive 8:00, off 0:30 stint, drive 3:00, off 10:00 daily, drive 1:00"
}

test "clocks that fill together are both named" {
  expect outline([daily, shift], [:spend(:work, 3 * hour), :spend(:drive, 12 * hour)])
    == "work 3:00, drive 11:00, off 10:00 daily shift, drive 1:00"
}

test "a clock that fills during a break makes it longer, and the break counts toward its rest" {
  expect outline([stint, shift], [:spend(:work, 345), :spend(:drive, 9 * hour)])
    == "work 5:45, drive 8:00, off 0:30 stint, off 9:30 shift, drive 1:00"
}

test "work goes on past a limit, but the driving after it doesn't" {
  expect outline([shift], [:spend(:work, 15 * hour), :spend(:drive, 1)])
    == "work 15:00, off 10:00 shift, drive 0:01"
}

test "work that qualifies as a break saves taking one" {
  expect outline([stint], [:spend(:drive, 8 * hour), :spend(:work, 30), :spend(:drive, hour)])
    == "drive 8:00, work 0:30, drive 1:00"
}

test "a rolling window is waited out, unless a reset comes sooner" {
  rolling = Clock { name: "rolling", limit: 10 * hour, counts: [:drive], window: 24 * hour }
  leg = Task.spend(:drive, 12 * hour)
  expect outline([rolling], [leg]) == "drive 10:00, off 14:00 rolling, drive 2:00"
  expect outline([Clock { ..rolling, reset_by: Resets { ordinary: [sleep] } }], [leg])
    == "drive 10:00, off 10:00 rolling, drive 2:00"
}

test "a clock that no time off clears stops the trip" {
  inspection = Rest { name: "inspection", length: 15, activities: [:work] }
  clock = each(
    Clock { name: "total", limit: hour, counts: [:drive] },
    Clock {
      name: "total",
      limit: hour,
      counts: [:drive],
      reset_by: Resets { ordinary: [inspection] },
    },
    Clock { name: "total", limit: hour, counts: [:drive, :off], window: 2 * hour },
  )
  expect outline([clock], [:spend(:drive, hour)]) == "drive 1:00"
  expect outline([clock], [:spend(:drive, hour + 1)]) fails :stuck("total", 60)
}

test "a stuck trip names the clock that can't be cleared, and when driving was due" {
  total = Clock { name: "total", limit: 8 * hour, counts: [:drive, :work] }
  expect outline([stint, total], [:spend(:drive, 9 * hour)]) fails :stuck("total", 480)
  expect outline([stint, total], [:spend(:work, 9 * hour), :spend(:drive, 1)]) fails :stuck(
    "total",
    540,
  )
}

test "a trip can't run off the end of the calendar" {
  start = last_instant - 490
  expect stages_of([stint], [:spend(:work, 490)], start) succeeds
  expect stages_of([stint], [:spend(each(:work, :drive), 491)], start) fails :past_calendar
  expect stages_of([stint], [:spend(:drive, 481)], start) fails :past_calendar
  expect stages_of([stint], [:spend(:drive, 481)], last_instant - 510) fails :past_calendar
  expect stages_of([stint], [:spend(:drive, 481)], last_instant - 511) succeeds
}

fn appointment(opens: Instant?, closes: Instant) -> Task {
  :appointment(Appointment { opens, closes })
}

test "an early truck waits for its appointment, and any other doesn't" {
  leg = Task.spend(:drive, hour)
  expect outline([stint], [leg, appointment(90, 120)]) == "drive 1:00, wait 0:30"
  expect outline([stint], [leg, appointment(each(none, 0, 60), 60)]) == "drive 1:00"
  expect outline([stint], [leg, appointment(0, 30), leg]) == "drive 1:00, drive 1:00"
}

test "an appointment is kept as it closes, and missed a minute later" {
  leg = Task.spend(:drive, hour)
  expect stages_of([stint], [leg, appointment(0, 60)])[1].lateness() is none
  expect stages_of([stint], [leg, appointment(0, 59)])[1].lateness() == 1
}

test "a forced rest can make the truck late" {
  expect stages_of([stint], [:spend(:drive, 9 * hour), appointment(none, 9 * hour)])[1].lateness()
    == 30
}

test "a wait shortens the next rest only if the rest lists waiting" {
  tasks = [Task.spend(:drive, 11 * hour), appointment(18 * hour, 18 * hour), :spend(:drive, hour)]
  lenient = Clock {
    ..daily,
    reset_by: Resets { ordinary: [Rest { ..sleep, activities: [:off, :wait] }] },
  }

  expect outline([daily], tasks) == "drive 11:00, wait 7:00, off 10:00 daily, drive 1:00"
  expect outline([lenient], tasks) == "drive 11:00, wait 7:00, off 3:00 daily, drive 1:00"
}

test "time off until a set time is skipped if that has passed" {
  expect outline([stint], [:spend(:drive, hour), :spend_until(:off, 100), :spend_until(:off, 99)])
    == "drive 1:00, off 0:40"
}

test "driving until a set time gets the rests that a leg would, and still ends then" {
  expect outline([stint], [:spend_until(:drive, 8 * hour)]) == "drive 8:00"
  expect outline([stint], [:spend_until(:drive, 510)]) == "drive 8:00, off 0:30 stint"
  expect outline([stint], [:spend_until(:drive, 511)]) == "drive 8:00, off 0:30 stint, drive 0:01"
  expect outline([stint, daily], [:spend_until(:drive, 24 * hour)])
    == "drive 8:00, off 0:30 stint, drive 3:00, off 10:00 daily, drive 2:30"
  expect outline([shift], [:spend(:work, 15 * hour), :spend_until(:drive, 16 * hour)], :sleeper)
    == "work 15:00, sleeper 1:00 shift"
}

test "a rest that's cut short by a set time resets nothing, unless it goes on unbroken" {
  shuttles = Task.spend_until(:drive, 12 * hour)
  expect outline([daily], [shuttles, :spend(:drive, 1)])
    == "drive 11:00, off 1:00 daily, off 9:00 daily, drive 0:01"
  expect outline([daily], [shuttles, :spend(:work, 1), :spend(:drive, 1)])
    == "drive 11:00, off 1:00 daily, work 0:01, off 10:00 daily, drive 0:01"
}

test "a clock that no time off clears stops only a leg, and not driving until a set time" {
  total = Clock { name: "total", limit: hour, counts: [:drive] }
  shuttles = Task.spend_until(:drive, 3 * hour)
  expect outline([total], [shuttles, :spend(:work, 1)]) == "drive 1:00, off 2:00 total, work 0:01"
  expect outline([total], [shuttles, :spend(:drive, 1)]) fails :stuck("total", 180)
}

test "driving until the calendar's end fits, even if a rest is under way" {
  stages = stages_of([stint], [:spend_until(:drive, last_instant)], last_instant - 490)
  expect stages[0].spans.map(span => span.length) == [480, 10]
}

test "a resting appointment is spent as inserted rests are, and written steps as they say" {
  either = Clock {
    ..daily,
    reset_by: Resets { ordinary: [Rest { ..sleep, activities: [:off, :sleeper] }] },
  }

  dock = Task.appointment(Appointment { opens: 12 * hour, closes: 12 * hour, is_resting: true })
  tasks = [
    Task.spend(:drive, 11 * hour),
    dock,
    :spend(:off, 1),
    :spend(:sleeper, 2),
    :spend(:drive, 1),
  ]
  time_off = each(Activity.off, :sleeper)
  expect outline([either], tasks, time_off)
    == "drive 11:00, {time_off.name} 1:00, off 0:01, sleeper 0:02, "
      + "{time_off.name} 8:57 daily, drive 0:01"
}

test "whether a rest clears a clock can depend on the sleeper" {
  leg = Task.spend(:drive, 12 * hour)
  bunk = Clock {
    ..daily,
    reset_by: Resets { ordinary: [Rest { ..sleep, activities: [:sleeper] }] },
  }

  expect outline([bunk], [leg], :sleeper) == "drive 11:00, sleeper 10:00 daily, drive 1:00"
  expect outline([bunk], [leg], :off) fails :stuck("daily", 660)

  cab = Clock { name: "cab", limit: 11 * hour, counts: [:drive, :sleeper], window: 24 * hour }
  expect outline([cab], [leg], :off) == "drive 11:00, off 13:00 cab, drive 1:00"
  expect outline([cab], [leg], :sleeper) fails :stuck("cab", 660)
}

const berth = SplitRest {
  name: "berth",
  total: 10 * hour,
  activities: [:off, :sleeper],
  part: 2 * hour,
  sleeper: 7 * hour,
}

// Only pairs take time off this clock.
const paired = Clock {
  name: "paired",
  limit: 11 * hour,
  counts: [:drive],
  reset_by: Resets { split: berth },
}

test "a rest ends on completing a pair, unless what's between the parts fills the clock" {
  night = Rest { ..sleep, activities: [:off, :sleeper] }
  clock = Clock { ..daily, reset_by: Resets { ordinary: [night], split: berth } }
  dock = Task.spend(:off, 3 * hour)
  expect outline([clock], [:spend(:drive, 1), dock, :spend(:drive, 11 * hour)], :sleeper)
    == "drive 0:01, off 3:00, drive 10:59, sleeper 7:00 daily, drive 0:01"
  expect outline([clock], [dock, :spend(:drive, 11 * hour + 1)], :sleeper)
    == "off 3:00, drive 11:00, sleeper 10:00 daily, drive 0:01"
}

test "a split rest frees the driver only with an earlier part, its sleeper time and room to drive" {
  leg = Task.spend(:drive, 11 * hour)
  first = Task.spend(:drive, 1)
  expect outline([paired], [first, :spend(:sleeper, 7 * hour), leg], :off)
    == "drive 0:01, sleeper 7:00, drive 10:59, off 3:00 paired, drive 0:01"
  expect outline([paired], [first, :spend(:sleeper, 119), leg], :sleeper) fails :stuck(
    "paired",
    779,
  )
  expect outline([paired], [first, :spend(:off, 7 * hour), leg], :off) fails :stuck("paired", 1080)
  expect outline([paired], [:spend(:sleeper, 7 * hour), first, leg], :sleeper) fails :stuck(
    "paired",
    1080,
  )
}

test "an inserted rest continues a second part, and counts the sleeper time that it holds" {
  tasks = [
    Task.spend(:drive, hour),
    :spend(:off, 2 * hour),
    :spend(:drive, 10 * hour),
    :spend(:sleeper, 7 * hour),
    :spend(:drive, 1),
  ]
  expect outline([paired], tasks, :off).ends_with("sleeper 7:00, off 1:00 paired, drive 0:01")
}

test "a window clears a clock that counts time off, once a pair stops it counting" {
  clock = Clock { ..paired, counts: [:drive, :off, :sleeper], window: 24 * hour }
  tasks = [Task.spend(:sleeper, 7 * hour), :spend(:work, 1), :spend(:drive, 4 * hour + 1)]
  expect outline([clock], tasks).ends_with("drive 4:00, off 3:00 paired, drive 0:01")
  overworked = [Task.spend(:sleeper, 7 * hour), :spend(:work, 11 * hour), :spend(:drive, 1)]
  expect outline([Clock { ..clock, counts: [:drive, :work, :off] }], overworked)
    == "sleeper 7:00, work 11:00, off 13:00 paired, drive 0:01"
}

type Few = Int where 1 <= it <= 7
type Stay = work | wait | off | sleeper

table activity_of(stay: Stay) -> Activity {
  :work    => :work
  :wait    => :wait
  :off     => :off
  :sleeper => :sleeper
}

// A clock, a history and a trip with no legs. Their lengths have no unit yet.
data Sketch {
  counts: [Activity; 3],
  window: Few?,
  rest: (Few, [Stay; 2]),
  split: (Few, [Stay; 2], Few, Few?)?,
  past: [(Activity, Few); 3],
  stays: [(Stay, Few); 3],
  off_until: Few,
  opens: Few,
}

// The clock's figure before the trip, and then each row's length and figure.
fn Sketch.figures(self, unit: Int) -> List<Int> {
  rest = Rest {
    name: "r",
    length: @rest.0 * unit,
    activities: @rest.1.map(stay => activity_of(stay)),
  }

  var clock = Clock {
    name: "c",
    limit: 1,
    counts: copy @counts[..],
    reset_by: Resets { ordinary: [rest] },
  }

  if @window is some(window) { clock.window = 3 * window * unit }
  if @split is some((total, stays, part, sleeper)) {
    clock.reset_by.split = SplitRest {
      name: "s",
      total: max(total, 2 * part) * unit,
      activities: stays.map(stay => activity_of(stay)),
      part: part * unit,
      sleeper: if sleeper is some(length) { length * unit } else { none },
    }
  }

  var changes = List<Change>(), start = 0
  for (activity, length) in @past {
    changes.push(Change { at: start, activity })
    start += length * unit
  }

  opens = start + @opens * unit
  var tasks: List<Task> = [:spend_until(:off, start + @off_until * unit), appointment(opens, opens)]
  for (stay, length) in @stays { tasks.push(:spend(activity_of(stay), length * unit)) }

  var book = replay(Rules { clocks: [clock] }, changes, start)
  var figures: List<Int> = [book.readings()[0]]
  for stage in plan(edit book, tasks.map(task => Step { task }), :off) {
    for span in stage.spans { figures += [span.length, span.readings[0]] }
  }

  figures
}

// Code that went through these minute by minute would run out of time.
test "a history and stays of centuries are planned like those of minutes" (sketch: Sketch) {
  century = 36_525 * 24 * hour
  expect sketch.figures(century) == sketch.figures(1).map(figure => figure * century)
}
