# driveclock

driveclock tells a dispatcher when a truck will arrive, if its driver keeps to the company's limits
on driving and work. It starts from what the driver has done lately, interrupts each leg of the trip
wherever a limit requires a rest, and waits for appointments. It prints the schedule, the limit that
forced each rest, and any appointments that are missed.

## Planning a trip

The command reads three text files. The ones below are in [examples/](examples).

The safety office writes the **rules**. Each limit is a *clock*, which some activities fill and some
rests empty. A full clock stops the driver from driving. These rules, in company.rules, are an
example and not a statement of any law.

```text
# Any half hour away from the wheel is a break. Only time off duty counts as a longer rest.
rest break is 30m of off, wait, work
rest overnight is 10h of off
rest restart is 34h of off

clock stint
  limit 8h
  counts drive
  reset by break

clock driving
  limit 11h
  counts drive
  reset by overnight

# This counts everything, so it shows the time since the last overnight rest ended.
clock shift
  limit 14h
  counts drive, work, wait, off
  reset by overnight

clock cycle
  limit 70h
  counts drive, work, wait
  window 8d
  reset by restart
```

The **history** says what the driver did before the trip, with a line for each change of activity.
This is dana.history.

```text
zone America/Chicago
2027-02-23 18:00 off
2027-02-25 06:00 work
2027-02-25 11:00 drive
2027-02-25 19:00 off
2027-02-26 06:00 work
2027-02-26 10:00 drive
2027-02-26 18:00 off
2027-02-27 06:00 drive
2027-02-27 14:00 work
2027-02-27 18:00 off
2027-02-28 07:00 drive
2027-02-28 15:00 work
2027-02-28 17:00 off
```

The dispatcher writes the **trip**, as a start and then a list of steps. This is salt-lake.trip.

```text
zone America/Chicago
start 2027-03-01 06:00
drive 1h "to Joliet"
appointment from 2027-03-01 07:30 to 2027-03-01 09:00 "Joliet pickup"
work 45m "loading"
drive 15h30m "to Denver"

zone America/Denver
appointment at 2027-03-02 11:00 "Denver drop"
work 1h "unloading"
drive 8h "to Salt Lake City"
appointment by 2027-03-03 17:00 "Salt Lake drop"
```

To plan it, build the program with the Stet compiler and give it the three files, from this folder:

    stet build
    tmp/main examples/company.rules examples/dana.history examples/salt-lake.trip

```text
Time                      Activity  Length  stint  driving  shift  cycle  Note
Limits                                       8:00    11:00  14:00  70:00
Before the trip                              0:00     0:00   0:00  47:00
Mon 2027-03-01 06:00 CST  drive       1:00   1:00     1:00   1:00  48:00  to Joliet
Mon 2027-03-01 07:00 CST  wait        0:30   0:00     1:00   1:30  48:30  Joliet pickup
Mon 2027-03-01 07:30 CST  work        0:45   0:00     1:00   2:15  49:15  loading
Mon 2027-03-01 08:15 CST  drive       8:00   8:00     9:00  10:15  57:15  to Denver
Mon 2027-03-01 16:15 CST  off         0:30   0:00     9:00  10:45  57:15  rest forced by stint
Mon 2027-03-01 16:45 CST  drive       2:00   2:00    11:00  12:45  59:15  to Denver
Mon 2027-03-01 18:45 CST  off        10:00   0:00     0:00   0:00  59:15  rest forced by driving
Tue 2027-03-02 04:45 CST  drive       5:30   5:30     5:30   5:30  64:45  to Denver
Tue 2027-03-02 10:15 CST  wait        1:45   0:00     5:30   7:15  66:30  Denver drop
Tue 2027-03-02 12:00 CST  work        1:00   0:00     5:30   8:15  67:30  unloading
Tue 2027-03-02 13:00 CST  drive       2:30   2:30     8:00  10:45  70:00  to Salt Lake City
Tue 2027-03-02 15:30 CST  off        34:00   0:00     0:00   0:00   0:00  rest forced by cycle
Thu 2027-03-04 01:30 CST  drive       5:30   5:30     5:30   5:30   5:30  to Salt Lake City
Thu 2027-03-04 07:00 CST  end

Appointment     Due by                    Arrival                   Result
Joliet pickup   Mon 2027-03-01 09:00 CST  Mon 2027-03-01 07:00 CST  kept
Denver drop     Tue 2027-03-02 12:00 CST  Tue 2027-03-02 10:15 CST  kept
Salt Lake drop  Wed 2027-03-03 18:00 CST  Thu 2027-03-04 07:00 CST  MISSED by 13:00

Warning: the history stops at Sun 2027-02-28 17:00 CST, and the 13:00 until the trip starts is taken to be off.
```

Each row is one activity, and a clock's column shows the time on it at the end of that row. Here the
cycle reaches its 70 hours on Tuesday afternoon, so Dana has to take 34 hours off and misses the
Salt Lake drop. The truck moves in every minute in which it may, so no rest is earlier or longer
than it has to be. The [warning](#warnings) says that the history stops short of the trip.

| Exit code | Meaning |
|-|-|
| 0 | Every appointment is kept. |
| 1 | An appointment is missed, as it is here. |
| 2 | A file can't be read, or there's a mistake in it or in the command line. |
| 3 | The trip [can't be finished](#trips-that-cant-be-finished). |
| 4 | The output couldn't be written. |
| 141 | The output went to a pipe that closed early, as with `\| head`. |

## Writing the files

Each file has one statement on a line, and `#` starts a comment. A length is written like `45m`,
`10h30m` or `8d`. A time is written like `2027-03-01 06:00`, in the zone that the nearest `zone`
line above it names. In each minute the driver does one of five activities: `drive`, `work`, `wait`,
`off` or `sleeper`.

Name a zone by its city. `EST`, `CST`, `MST` and `PST` are refused, since they leave out daylight
saving time. Write `America/New_York` or `America/Denver`, say, or `America/Phoenix` for Arizona.

### Rules

The rules file declares rests and clocks.

| Statement | Meaning |
|-|-|
| `rest NAME is LENGTH of ACTIVITY, …` | An unbroken stretch at least this long, in any mix of these activities. Waiting counts only if `wait` is listed. |
| `rest NAME is LENGTH of ACTIVITY, … in two parts of LENGTH` | A [split rest](#split-rests). It may end `with LENGTH of sleeper`. |
| `clock NAME` | Begins a clock, which the next lines describe. |
| `limit LENGTH` | No minute of driving may end with more than this on the clock. |
| `counts ACTIVITY, …` | The activities that fill it. |
| `window LENGTH` | Optional. Older minutes than this drop off the clock. |
| `reset by NAME, …` | Optional. Any of these rests, declared above, empties the clock, and keeps it empty for as long as the rest goes on. The list may also have one split rest. |

A list with `off` includes the sleeper. Listing `sleeper` doesn't include other time off.

A full clock stops only driving. Work and waiting go on, and may take it past its limit.

### Split rests

A split rest is taken in two parts, with other activities between them. This one is from
[examples/sleeper.rules](examples/sleeper.rules):

    rest split is 10h of off in two parts of 2h with 7h of sleeper

- A *part* is a whole unbroken stretch of the listed activities that lasts at least the part length
  (2h). Shorter stretches are ignored. It may be in the history, in the trip or in both.
- A part pairs only with the part just before it. The pair is complete once the second is long
  enough to be a part, the two add up to the total (10h), and either holds the `with` length (7h) of
  unbroken sleeper time. The `with` clause is optional, and needs `off` or `sleeper` in the list.
- Each clock that names the rest then drops everything up to the end of the first part, and all of
  the second for as long as it goes on. What it counted between them stays. Until then, the second
  part's minutes count as usual.
- A second part may be the first of the next pair, and a part that also completed an ordinary rest
  still pairs. One part alone drops nothing, however long.
- Ordinary rests and windows work alongside, and nothing dropped ever comes back.
- A total that's less than twice the part length is refused, even if no clock names the rest.

An inserted rest may end on completing a pair, but goes on if driving is still forbidden.

In [examples/dallas.trip](examples/dallas.trip), Lee splits the overnight rest, with three hours at
a dock and then seven in the sleeper. The `shift` clock leaves out the time at the dock, which also
makes a pair with the night before.

    tmp/main examples/sleeper.rules examples/lee.history examples/dallas.trip

```text
Time                      Activity  Length  driving  shift  Note
Limits                                        11:00  14:00
Before the trip                                0:00   0:30
Mon 2027-03-01 06:00 CST  drive       4:30     4:30   5:00  to St. Louis
Mon 2027-03-01 10:30 CST  sleeper     3:00     4:30   5:00  St. Louis pickup
Mon 2027-03-01 13:30 CST  drive       6:30    11:00  11:30  to Dallas
Mon 2027-03-01 20:00 CST  sleeper     7:00     6:30   6:30  rest forced by driving
Tue 2027-03-02 03:00 CST  drive       4:30    11:00  11:00  to Dallas
Tue 2027-03-02 07:30 CST  end

Appointment       Due by                    Arrival                   Result
St. Louis pickup  Mon 2027-03-01 13:30 CST  Mon 2027-03-01 10:30 CST  kept
Dallas drop       Tue 2027-03-02 09:00 CST  Tue 2027-03-02 07:30 CST  kept
```

### History

Each timed line is a change of activity. It lasts until the next, and the last one lasts until the
trip starts, however long that is. Every clock is taken to be empty where the history begins, with
no rest under way and no earlier part of a split rest.

So for each clock, go back through a rest that resets it, a complete pair of its split rest, or its
whole window. Under a split rest, go back to [the beginning of the earliest rest](#limits). Then
confirm that the history is up to date, with a line at the trip's start. That line may repeat the
activity before it:

    2027-02-28 17:00 off
    2027-03-01 06:00 off

### Trip

A trip begins with a `zone` line and `start TIME`, and its schedule is shown in that zone. Each
later line is another `zone` line or a step. Any step may end with a label in quotes.

| Step | Meaning |
|-|-|
| `drive LENGTH` | A leg, which is interrupted by rests as needed. |
| `work LENGTH`, `wait LENGTH`, `off LENGTH`, `sleeper LENGTH` | That activity, in one piece. |
| `off until TIME`, `sleeper until TIME` | That activity, unless that time has passed. Use it to rest before an appointment. |
| `work until TIME`, `wait until TIME` | The same, for work or waiting that's known by when it ends. |
| `drive until TIME` | Driving until that time, unless it has passed, with rests as needed. |
| `appointment from TIME to TIME` | Wait until the first time. Arriving after the second misses it. |
| `appointment at TIME` | The same, with one time for both. |
| `appointment by TIME` | A deadline, with no waiting. |

A step with `until` ends exactly at its time. If that has already come, the step takes no time and
has no row. It isn't an appointment, so nothing is missed.

`drive until` has no distance to cover, so a leg to a destination should still be written with its
length. It suits shuttling trailers around a plant. Whenever a clock forbids driving, the driver
rests, and that comes out of the step's time. A rest that's under way at that time stops there, even
if it has cleared nothing. If no time off would clear the clock, the driver rests until that time,
and the trip is refused only if a later leg can't be driven.

Inserted rests are `off`, unless the trip begins `start TIME with sleeper`, which makes them all
`sleeper`. Written steps keep their own activity. An `appointment at` or `appointment from` may add
`resting`, before any label. Its wait is then `off` or `sleeper`, as inserted rests are.

## Warnings

A schedule may end with three kinds of warning, in this order. They change neither the schedule nor
the exit code.

1. **The history is too short for a clock,** so that clock may read too low. It covers none of the
   clock's ordinary rests, no complete pair of its split rest, and less than its window. Time that's
   assumed after the last line counts as history here.
2. **The history stops before the trip starts,** even by a minute. The warning says from when, for
   how long and as what that time was counted. An old file could otherwise credit the driver with a
   rest that they never had.
3. **None of a `work until` or `drive until` is done,** because its time had come or because rests
   took all of it. These are in the trip's order, and no other step has a warning.

## Trips that can't be finished

An inserted rest is one stretch of time off, and never work or waiting. If a clock forbids driving
in a leg, and no length of that time off would let the driver go on, the trip is refused. There's
then no schedule, and the error names the clock and the time. If the trip would get a schedule
`with sleeper`, even a late one, the error ends "; the trip can be finished if it starts with
sleeper". Any warnings about the history follow it, on standard error.

A trip is also refused if it would run past the end of the calendar, in the year 9999.

## Limits

- **A short history can make a clock read too high, with no warning.** Under a split rest, a history
  should go back to the beginning of its earliest rest. Otherwise that rest may lack the length or
  the sleeper time to make a pair, which can force a needless rest or a refusal.
- **The zone data is built in,** so a change of law needs a build with newer data. A zone such as
  `Etc/GMT+7` has no summer time, so in July it's an hour behind Denver.
- **A slip that leaves a valid file isn't caught.** A day that's missing from a history can look
  like a restart. Writing `34m` for `34h`, or leaving `drive` out of `counts`, can switch a limit
  off. The schedule then looks better than it is.
- **The schedule isn't always the soonest one.** A few minutes of driving that a window frees can
  break a nearly complete restart, and cost more than a day. The dispatcher can write the longer
  rest into the trip, as an `off` step. An earlier or longer rest may also save a refused trip.
- **A mistyped year can be slow.** Legs, `drive until` steps and their rests take a few seconds to
  plan for each century that they cover, and each row takes about 0.6 KB. A refusal that blames a
  clock takes as long as planning the trip with the sleeper. The length of a history's line or of
  any other step costs nothing.

## What's proved and what's tested

Stet's compiler proves the following for every input. The proofs are about the rules, history and
trip as they were read, and they take the history to be true and whole.

**Every schedule keeps the rules.** No planned minute of driving ends with a clock past its limit,
counting the history. Each clock's figures follow the rules above for rests, split rests and
windows. So a rest lowers only the clocks that name it, and only once it's complete. Waiting is rest
only where a rest lists it, and time that has been dropped never comes back.

**Every schedule does what the trip asks.** The steps are done in order with no gaps, and the pieces
of a leg add up to its driving time. A step with `until` ends exactly at its time, or has no row if
that has already come, and it never stops the trip. Nothing after an appointment starts before it
opens, and it counts as missed exactly when the truck arrives after it closes.

**No rest is inserted without need.** An inserted rest names exactly the clocks that forbid driving
as it begins, and one of them forbids driving in each of its minutes. Inserted rests and resting
appointments are `sleeper` if the trip starts `with sleeper`, and otherwise `off`.

**A refusal is true.** Planning always ends. It gives up exactly when the trip wouldn't be over by
the calendar's end, for a driver who drives whenever the clocks allow and otherwise takes the trip's
kind of time off. If it blames a clock, the trip reaches the time that it gives with driving still
to do, that clock forbids driving then, and no length of that time off would let the driver go on.
The sleeper is then advised exactly when it would finish the trip. If it blames the calendar, what's
left of a step wouldn't fit even with no more rests.

**Each warning is given exactly when it's described above.** A schedule ends with its warnings, in
their order, and a refusal that blames a clock has those about the history. The warning of assumed
time is for exactly the minutes that were assumed, and their activity. If a clock gets no warning,
nothing that the driver did before the history can make it read too low.

**The command passes these answers on.** It prints the report of such a plan, or the refusal, for
the files that it read. Once it accepts the command line, it exits with 0 to 4 just as the table
says. It never accepts a rest that includes driving, a split rest whose total is less than twice its
part length, or two clocks with one name. No input makes it panic, though it can run out of memory
on a schedule with millions of rows.

**Reading and printing are only tested.** No proof says that the files are read as their authors
meant, such as that a clock gets the rests that it names, or just which files and command lines are
accepted. Nor does one say that time zones are converted correctly, or that the tables, warnings,
errors and help show the right words and figures, with no row left out and nothing added. Besides
worked examples, the tests run the command on generated files, and compare its answers with those of
a slow, separate model. That model's limits and rests last minutes, so only the examples have real
lengths.

## Working on it

To check a change, run `stet prove --thorough` and then `stet test --thorough --scripts`.
[NOTES.md](NOTES.md) has the rules that must always hold, and the smaller rules that this page
leaves out.

| In src/ | What's there |
|-|-|
| rules.stet, split.stet, schedule.stet and journey.stet | These define a clock's reading, a split rest, a right plan and what a trip comes to. The code is proved against them. |
| safety.stet and split_safety.stet | These prove that the definitions rule out the harms that matter. Files that end in _lemmas.stet hold steps of proofs. |
| rules_file.stet, history_file.stet and trip_file.stet | These read the three files. |
| planner.stet, logbook.stet and gauge.stet | These plan the trip, keep the driver's log and count each clock. |
| report.stet, warnings.stet and refusal.stet | These word the answer, which main.stet prints. |
| command/ and model.tests | These test the whole command, by subject and against the slow model. A module's own tests are beside it, and test/run.sh tries the built program. |
