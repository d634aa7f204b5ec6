# driveclock

Plans a truck trip under a company's overlapping limits on driving and work. It starts from the
driver's recent history, interrupts each leg wherever a limit requires a rest, and waits for
appointments. It prints the schedule, the clock that forced each rest, and any missed appointments.

    stet build
    tmp/main examples/company.rules examples/dana.history examples/salt-lake.trip

```text
Time                      Activity  Length  stint  driving  shift  cycle  Note
Limits                                       8:00    11:00  14:00  70:00
Before the trip                              0:00     0:00   0:00  47:00
Mon 2027-03-01 06:00 CST  drive       1:00   1:00     1:00   1:00  48:00  to Joliet
Mon 2027-03-01 07:00 CST  wait        0:30   0:00     1:00   1:30  48:30  Joliet pickup
Mon 2027-03-01 07:30 CST  work        0:45   0:00     1:00   2:15  49:15  loading
Mon 2027-03-01 08:15 CST  drive       8:00   8:00     9:00  10:15  57:15  to Denver
Mon 2027-03-01 16:15 CST  off         0:30   0:00     9:00  10:45  57:15  rest forced by stint
Mon 2027-03-01 16:45 CST  drive       2:00   2:00    11:00  12:45  59:15  to Denver
Mon 2027-03-01 18:45 CST  off        10:00   0:00     0:00   0:00  59:15  rest forced by driving
Tue 2027-03-02 04:45 CST  drive       5:30   5:30     5:30   5:30  64:45  to Denver
Tue 2027-03-02 10:15 CST  wait        1:45   0:00     5:30   7:15  66:30  Denver drop
Tue 2027-03-02 12:00 CST  work        1:00   0:00     5:30   8:15  67:30  unloading
Tue 2027-03-02 13:00 CST  drive       2:30   2:30     8:00  10:45  70:00  to Salt Lake City
Tue 2027-03-02 15:30 CST  off        34:00   0:00     0:00   0:00   0:00  rest forced by cycle
Thu 2027-03-04 01:30 CST  drive       5:30   5:30     5:30   5:30   5:30  to Salt Lake City
Thu 2027-03-04 07:00 CST  end

Appointment     Due by                    Arrival                   Result
Joliet pickup   Mon 2027-03-01 09:00 CST  Mon 2027-03-01 07:00 CST  kept
Denver drop     Tue 2027-03-02 12:00 CST  Tue 2027-03-02 10:15 CST  kept
Salt Lake drop  Wed 2027-03-03 18:00 CST  Thu 2027-03-04 07:00 CST  MISSED by 13:00

Warning: the history stops at Sun 2027-02-28 17:00 CST, and the 13:00 until the trip starts is taken to be off.
```

A clock's column shows the time on it at the end of each row. The truck moves in every minute in
which it may, so no rest is earlier or longer than it has to be. That isn't always the soonest
arrival: to try a longer rest, add an `off` step to the trip.

The second example has a driver who splits the overnight rest, with three hours at a dock and then
seven in the sleeper. Its `shift` clock leaves out the time at the dock, which also makes a pair
with the night before.

    tmp/main examples/sleeper.rules examples/lee.history examples/dallas.trip

```text
Time                      Activity  Length  driving  shift  Note
Limits                                        11:00  14:00
Before the trip                                0:00   0:30
Mon 2027-03-01 06:00 CST  drive       4:30     4:30   5:00  to St. Louis
Mon 2027-03-01 10:30 CST  sleeper     3:00     4:30   5:00  St. Louis pickup
Mon 2027-03-01 13:30 CST  drive       6:30    11:00  11:30  to Dallas
Mon 2027-03-01 20:00 CST  sleeper     7:00     6:30   6:30  rest forced by driving
Tue 2027-03-02 03:00 CST  drive       4:30    11:00  11:00  to Dallas
Tue 2027-03-02 07:30 CST  end

Appointment       Due by                    Arrival                   Result
St. Louis pickup  Mon 2027-03-01 13:30 CST  Mon 2027-03-01 10:30 CST  kept
Dallas drop       Tue 2027-03-02 09:00 CST  Tue 2027-03-02 07:30 CST  kept
```

The exit code is 0 if every appointment is kept, 1 if one is missed, 2 for a mistake in the input,
3 if the trip can't be finished, and 4 if the output couldn't be written. A pipe that closes early,
as with `| head`, ends it quietly with 141.

## The language

Each file has one statement on a line, and `#` starts a comment. A length is written like `45m`,
`10h30m` or `8d`. A time is written like `2027-03-01 06:00`, in the zone that the nearest `zone`
line above it names. In each minute the driver does one of five activities: `drive`, `work`, `wait`,
`off` or `sleeper`.

Name a zone by its city. `EST`, `CST`, `MST` and `PST` are refused, since they leave out daylight
saving time. Write `America/New_York` or `America/Denver`, say, or `America/Phoenix` for Arizona.

### Rules

    rest restart is 34h of off

    clock cycle
      limit 70h
      counts drive, work, wait
      window 8d
      reset by restart

| Statement | Meaning |
|-|-|
| `rest NAME is LENGTH of ACTIVITY, …` | An unbroken stretch at least this long, in any mix of these activities. Waiting counts only if `wait` is listed. |
| `rest NAME is LENGTH of ACTIVITY, … in two parts of LENGTH` | A [split rest](#split-rests). It may end `with LENGTH of sleeper`. |
| `clock NAME` | Begins a clock, which the next lines describe. |
| `limit LENGTH` | No minute of driving may end with more than this on the clock. |
| `counts ACTIVITY, …` | The activities that fill it. |
| `window LENGTH` | Optional. Older minutes than this drop off the clock. |
| `reset by NAME, …` | Optional. Any of these rests, declared above, empties the clock, and keeps it empty for as long as the rest goes on. The list may also have one split rest. |

A list with `off` includes the sleeper. Listing `sleeper` doesn't include other time off.

A full clock stops only driving. Work and waiting go on, and may take it past its limit.
[examples/company.rules](examples/company.rules) has four clocks. It isn't a statement of any law.

### Split rests

    rest split is 10h of off in two parts of 2h with 7h of sleeper

- A *part* is a whole unbroken stretch of the listed activities that lasts at least the part length
  (2h). Shorter stretches are ignored. It may be in the history, in the trip or in both.
- A part pairs only with the part just before it. The pair is complete once the second is long
  enough to be a part, the two add up to the total (10h), and either holds the `with` length (7h) of
  unbroken sleeper time. The `with` clause is optional, and needs `off` or `sleeper` in the list.
- Each clock that names the rest then drops everything up to the end of the first part, and all of
  the second for as long as it goes on. What it counted between them stays. Until then, the second
  part's minutes count as usual.
- A second part may be the first of the next pair, and a part that also completed an ordinary rest
  still pairs. One part alone drops nothing, however long.
- Ordinary rests and windows work alongside, and nothing dropped ever comes back.
- A total that's less than twice the part length is refused, even if no clock names the rest.

An inserted rest is one stretch. It may end on completing a pair, but goes on if driving is still
forbidden. If no length of it would let the driver go on with a leg, the trip is refused.

### History

Each line is a change of activity. It lasts until the next, and the last one until the trip starts.

    zone America/Chicago
    2027-02-28 07:00 drive
    2027-02-28 15:00 off

For each clock, go back through a rest that resets it, a complete pair of its split rest, or its
whole window. Otherwise the schedule ends with a warning that the clock was taken to be empty where
the history begins.

If the last timed line is earlier than the trip's start, even by a minute, the schedule ends with a
warning that says from when, for how long and as what that time was counted, as in the example. An
old file could otherwise credit the driver with a rest that they never had. To confirm a history,
add a line at the trip's start. It may repeat the activity before it, and there's then no such
warning:

    2027-02-28 17:00 off
    2027-03-01 06:00 off

If a clock stops the trip, both kinds of warning follow the error, on standard error.

### Trip

    zone America/Chicago
    start 2027-03-01 06:00
    drive 1h "to Joliet"
    appointment from 2027-03-01 07:30 to 2027-03-01 09:00 "Joliet pickup"
    work 45m "loading"
    drive 15h30m "to Denver"

    zone America/Denver
    appointment at 2027-03-02 11:00 "Denver drop"
    work 1h "unloading"
    drive 8h "to Salt Lake City"
    appointment by 2027-03-03 17:00 "Salt Lake drop"

The schedule is shown in the zone of `start`. Any step may end with a label in quotes.

| Step | Meaning |
|-|-|
| `drive LENGTH` | A leg, which is interrupted by rests as needed. |
| `work LENGTH`, `wait LENGTH`, `off LENGTH`, `sleeper LENGTH` | That activity, in one piece. |
| `off until TIME`, `sleeper until TIME` | That activity, unless that time has passed. Use it to rest before an appointment. |
| `work until TIME`, `wait until TIME` | The same, for work or waiting that's known by when it ends. |
| `drive until TIME` | Driving until that time, unless it has passed, with rests as needed. |
| `appointment from TIME to TIME` | Wait until the first time. Arriving after the second misses it. |
| `appointment at TIME` | The same, with one time for both. |
| `appointment by TIME` | A deadline, with no waiting. |

A step with `until` ends exactly at its time. If that has already come, the step takes no time and
has no row. It isn't an appointment, so nothing is missed.

`drive until` has no distance to cover, so a leg to a destination should still be written with its
length. It suits shuttling trailers around a plant. Whenever a clock forbids driving, the driver
rests, and that comes out of the step's time. A rest that's under way at that time stops there, even
if it has cleared nothing. If no time off would clear the clock, the driver rests until that time,
and the trip is refused only if a later leg can't be driven.

A `work until` or `drive until` that gets not one minute of its activity has a warning. These come
last, in the trip's order, and don't change the exit code. No other step has one.

    Warning: work until Mon 2027-03-01 14:00 CST "loading" is reached at Mon 2027-03-01 15:30 CST, and none of it is done.

Inserted rests are `off`, unless the trip begins `start TIME with sleeper`, which makes them all
`sleeper`. Written steps keep their own activity. An `appointment at` or `appointment from` may add
`resting`, before any label. Its wait is then `off` or `sleeper`, as inserted rests are.

If a clock stops a trip that would get a schedule `with sleeper`, even a late one, the error ends
"; the trip can be finished if it starts with sleeper".

## What's proved and what's tested

The proofs take the history to be true and whole: every clock is empty where it begins, and its last
line lasts until the trip starts. If that isn't so, a clock may read too low, which the warnings are
for. It may also read too high, with no warning, if the history leaves out some of a rest. That can
force a needless rest, or a refusal.

These are proved of every plan, for the rules, history and steps as they were read:

- No planned minute of driving ends with a clock past its limit, counting the history.
- Each clock's figures follow the rules above. An ordinary rest resets only the clocks that name it,
  once it has lasted its full length. Waiting counts toward a rest only if that rest lists `wait`.
- A split rest lowers only the clocks that name it, and only once a pair is complete. From then to
  the end of the second part, such a clock shows exactly what it counted between the parts, less
  what an ordinary rest or its window has dropped.
- Dropped time never comes back: a clock gains at most one minute in each minute.
- The steps are done in order with no gaps, and the pieces of a leg add up to its driving time.
- A step with `until` ends exactly at its time, or has no row if that has already come. Planning
  never gives up during one. The driver does its activity throughout, except that inserted rests may
  take some or all of a `drive until`.
- An inserted rest names exactly the clocks that forbid driving as it begins, and one of them
  forbids driving in each of its minutes.
- Inserted rests and the waits of resting appointments are `sleeper` if the trip starts
  `with sleeper`. Otherwise they're `off`, and only a `sleeper` step puts the driver in the sleeper.
- Nothing after an appointment starts before it opens, and an appointment counts as missed exactly
  when the truck arrives after it closes.

These are proved of a trip that can't be finished as written. It may still be possible with an
earlier or longer rest, with the other kind of time off, or with a rest of work or waiting, which
the planner never inserts. Here "time off" is the kind that the trip inserts, `off` or `sleeper`.

- Planning always ends. It gives up exactly when the trip wouldn't be over by the calendar's end, in
  the year 9999, for a driver who drives whenever the clocks allow and takes time off when they don't.
- If it blames a clock, the trip does reach the time that it gives, with driving still to do. That
  clock forbids driving then, and no length of time off, in one stretch, would let the driver go on.
- If it blames the calendar, what's left of a step wouldn't fit even with no more rests. In that
  step, the driver was only made to rest for clocks that time off does clear.

These are proved of the command:

- It prints the report of such a plan, for the rules, history and trip that it read. It then exits
  with 0 if every appointment is kept, and with 1 if not. It exits with 3 exactly when planning
  gives up.
- Once it accepts the command line, it fails in only two other ways: with 2 if a file can't be read
  or parsed, and with 4 if writing the output fails. Lost help exits with 4 too.
- A clock gets a warning unless the history covers one of its ordinary rests, a complete pair of its
  split rest, or its whole window. Time assumed after the last line counts as history here. If a
  clock gets no warning, nothing that the driver did before the history can make it read too low.
- If the history's last timed line is before the trip's start, the report has a warning for exactly
  the minutes between them, and the activity that the clocks counted then.
- A step gets a warning exactly when it's a `work until` or `drive until` with no minute of its
  activity. The report ends with the warnings for clocks, then assumed time, and then steps.
- A refusal that blames a clock advises the sleeper exactly when the trip could be finished with it.
  It comes with the warnings about the history that a report would have had.
- No rest that it accepts includes driving, no split rest's total is less than twice its part length,
  and no two clocks share a name.
- No input makes it panic. It can still run out of memory, on a schedule with millions of rows.

The definitions are in src/rules.stet, src/split.stet, src/schedule.stet and src/journey.stet.
src/safety.stet and src/split_safety.stet restate the main ones as an auditor would.

Reading and printing are only tested:

- That the files are read as their authors meant. For example, a clock gets the rests that it names,
  a list with `off` has the sleeper, and `until`, `with sleeper` and `resting` apply just where
  they're written.
- Which files and command lines are accepted. For example, `EST` and `MST` are the only names in the
  time zone database that are refused.
- That time zones are converted correctly.
- That the tables, warnings, error messages and help show the right words and figures, with no row
  left out and nothing added.

src/model.tests runs the command on generated files, and compares its exit code, its errors and all
of its output but the padding with a slow, separate model. It draws every kind of step, split
rests, trips with and without the sleeper, labels, three zones, and both stale and confirmed
histories, on dates that include both changes of daylight saving time and the calendar's end. Its
limits and rests last minutes, so real lengths are left to the examples in the other tests.
