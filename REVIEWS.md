# Reviews

## 2027-01-08, of 66e0223

**No bug found.**

### Tried
- 12,000 random trips of real lengths, against a separate model in Python. They had every kind of
  step, windows, split rests, stale histories, nine zones and changes of daylight saving time. Rows,
  appointments, warnings, refusals and exit codes all agree.
- Every zone against Python's, daily from 2024 to 2029. Thirteen names differ (item 7 below).
- About 100 odd lengths, dates, labels, comments and zone names, `until` at and around the step's
  start, skipped and repeated hours, and both ends of the calendar.
- Files cut at every byte, doubled, swapped, linked, piped and not in UTF-8, the output fed back in,
  and a full or closed output. A cut file that still parses is taken as whole.
- A history of 200,000 lines, a window of a year and a trip of 200,000 steps, each in under 2 s.

### For the owner to decide
Each of these follows from a ticket, README.md or NOTES.md, but could hurt a user. Trips start at
2027-03-01 06:00 in America/Chicago, with a rested driver and examples/company.rules, unless the item
says otherwise.

1. **A `drive until` may have little or no driving, and still exits with 0** (NOTES.md's open
   questions). After `drive 11h`, the step `drive until 2027-03-02 02:00 "to Denver"` is all forced
   rest. Its label never appears, and an appointment by 02:00 is "kept". With a 3h clock that only
   `15m of work` resets, `drive until 2027-03-01 15:00` has a forced rest of 6:00 that clears
   nothing, where `drive 9h` is refused. Should such a step warn, or be refused?
2. **A forced rest that's cut short can be wasted.** `drive until 2027-03-02 03:29`, `work 5m`,
   `drive 1h` gives 9:59 of forced rest, the work, and then another 10:00.
3. **A slip in an `until` date drops the step without a word.** `work until 2027-03-01 14:00`,
   `drive 2h`, `appointment by 2027-03-01 12:00` is missed by 4:00. With 2026 in the first line,
   it's "kept", and eight hours of work are on no clock. The ticket asks for this. Should a time
   before the trip's start get a warning?
4. **A slip in a split rest's total shortens the driver's rest.** Under examples/sleeper.rules with
   `rest split is 10m of off in two parts of 2h`, meant as `10h`, the steps `drive 5h`, `off 2h`,
   `drive 10h` have 15 hours of driving in 19. A total that's shorter than one part could be refused.
5. **A short history can make a clock read too high, with no warning.** Under examples/sleeper.rules,
   a history of just 10 hours `off` is as long as README.md asks. `work 3h`, `off 3h`, `drive 10h`
   then has a forced rest of 10:00. Add the 7 hours of `sleeper` that came just before the history,
   and the trip needs none.
6. **A refusal can hide an easy cure.** Each of these says only "no time off clears it":
   - A clock that only `8h of sleeper` resets, in a trip that runs once it starts `with sleeper`.
   - A 14h clock that counts everything, and that only `10h of off in two parts of 2h` resets, after
     a history of 4 hours' work and 20 hours off. With the night before in the history, the trip runs.
   - Item 1's 3h clock, filled only by a stale history's last `drive` line.
7. **Zones can be an hour out.** A July appointment in Denver that's missed by 0:30 is "kept" under
   `zone Etc/GMT+7`, as it was under `MST`. Also, the zone data is built in (2026f), and README.md
   doesn't say that a change of law needs a build with newer data. It differs from Python's 2025b for
   Vancouver, Edmonton, Inuvik, Winnipeg, Havana, Casablanca, El Aaiun and their aliases. Every
   difference begins in late 2026, so I took them for newer laws, but couldn't check that.
8. **A mistyped year in `drive until` is costly.** With four runs at once, 2207 took 10 s, 3027 took
   53 s and 770 MB, and 9999 took 8 minutes and 6 GB. With item 1's 3h clock, 9999 took 3 minutes,
   though nearly all of that trip is one rest.

## 2027-01-08, second review, of ddb1e07

**No bug found.** This one looked where the first didn't.

### Tried
- Both tickets' promise that old inputs keep their answers: 5,000 random trips against a build from
  before split rests (80f1e1d), and 5,000 against one from before the new `until` steps (fa9a2d4).
  Rests and clocks had names such as `sleeper`, `until` and `with`. Every byte and exit code agrees.
- 4,298 random trips planned in two halves, with the first half's schedule added to the history, and
  again with each row written as an `until` step. The times and clocks never changed. Nor did a clock
  read too low in the 2,445 that got no "too short" warning with the history's start cut at random.
- 19,836 slips in the six example files, each of one character or one line. None made it panic, and
  a refused slip in a line's words was reported at that line, or where its rest was named.
- The minutes on each side of every change of offset, in every zone, in 2015 to 2029, 2037, 2038,
  2100 and 9998: 16,004 valid times, and 15,962 that are skipped or repeated. They agree with
  Python's, but for item 7's zones and Europe/Chisinau with its alias. From 2022, that changes an
  hour later than in Python's older data. I took this for a correction, but couldn't check it.
- The command line: `-`, `--`, too few and too many files, a folder, odd file names, one pipe given
  twice, a closed or full standard error, and another `TZ` or locale.
- Labels with wide, right-to-left and control characters, and ones that imitate the report.
- 10,000 clocks, 100,000 appointments, 100,000 `zone` lines, a label of 1.5 MB and a window that
  forces 120,000 rows, each in under 2 s.

### For the owner to decide
These go on from the list above, with the same defaults. "The example" is README.md's first, in which
the Salt Lake drop is missed by 13:00.

9. **Following the advice for a repeated hour can credit a rest that never happened.** The error says
   "give it under `zone UTC`", but not to name the local zone again afterward. Take this history, whose
   last line is meant in Chicago's time:

       zone America/Chicago
       2027-11-01 06:00 off
       2027-11-06 17:30 drive
       zone UTC
       2027-11-07 06:30 work
       2027-11-07 08:00 off

   With `start 2027-11-07 12:00`, `drive 8h` goes at once, on 4 hours' real rest. With the zone put
   back, it waits 6:00. The only sign is the time in the usual warning of a stale history. Should the
   error say to switch back?
10. **A truck that arrives after a `work until` time is loaded in no time.** Unlike item 3, this needs
    no slip. `drive 9h`, `appointment from 2027-03-01 12:00 to 2027-03-01 16:00`,
    `work until 2027-03-01 14:00 "loading"`, `drive 2h`, `appointment by 2027-03-01 18:00` has no
    loading, keeps both appointments and exits with 0. With `work 2h`, the second is missed by 1:30.
    The ticket asks for this. Should a dropped `work until` get a warning?
11. **A day that's missing from the middle of a history becomes a restart.** Take the three lines of
    2027-02-27 out of the example's history, and confirm it with `2027-03-01 06:00 off`. The cycle
    starts at 10:00 and not 47:00, Salt Lake is "kept", and there's no warning. The program can't
    know of the loss. Should the schedule say which rest in the history last reset each clock?
12. **A slip in the rules can switch a limit off.** With `rest restart is 34m of off`, or with `drive`
    left out of the cycle's `counts`, the example keeps every appointment and exits with 0. The driver
    then drives 5:30 past the cycle's real limit of 70 hours. The schedule shows each limit, but
    not the rests or what a clock counts. Should it, and should a clock that counts no driving warn?
13. **Five minutes of driving can cost more than a day.** Replace the first timed line of the example's
    history with `2027-02-20 06:00 off`, `2027-02-24 01:00 work` and `2027-02-24 01:05 off`. The driver
    rests 33:35, drives 0:05 at one in the morning as the window frees it, and rests another 28:55.
    Resting 25 minutes longer would complete the restart, and arrive 28:30 sooner. You've settled that
    a rest is as short as the rules allow. This shows what that can cost under the example's rules.
