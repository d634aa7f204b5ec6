# Reviews

## 2027-01-08, of 66e0223

**No bug found.**

### Tried
- 12,000 random trips of real lengths, against a separate model in Python. They had every kind of
  step, windows, split rests, stale histories, nine zones and changes of daylight saving time. Rows,
  appointments, warnings, refusals and exit codes all agree.
- Every zone against Python's, daily from 2024 to 2029. Thirteen names differ (item 7 below).
- About 100 odd lengths, dates, labels, comments and zone names, `until` at and around the step's
  start, skipped and repeated hours, and both ends of the calendar.
- Files cut at every byte, doubled, swapped, linked, piped and not in UTF-8, the output fed back in,
  and a full or closed output. A cut file that still parses is taken as whole.
- A history of 200,000 lines, a window of a year and a trip of 200,000 steps, each in under 2 s.

### For the owner to decide
Each of these follows from a ticket, README.md or NOTES.md, but could hurt a user. Trips start at
2027-03-01 06:00 in America/Chicago, with a rested driver and examples/company.rules, unless the item
says otherwise.

1. **A `drive until` may have little or no driving, and still exits with 0** (NOTES.md's open
   questions). After `drive 11h`, the step `drive until 2027-03-02 02:00 "to Denver"` is all forced
   rest. Its label never appears, and an appointment by 02:00 is "kept". With a 3h clock that only
   `15m of work` resets, `drive until 2027-03-01 15:00` has a forced rest of 6:00 that clears
   nothing, where `drive 9h` is refused. Should such a step warn, or be refused?
2. **A forced rest that's cut short can be wasted.** `drive until 2027-03-02 03:29`, `work 5m`,
   `drive 1h` gives 9:59 of forced rest, the work, and then another 10:00.
3. **A slip in an `until` date drops the step without a word.** `work until 2027-03-01 14:00`,
   `drive 2h`, `appointment by 2027-03-01 12:00` is missed by 4:00. With 2026 in the first line,
   it's "kept", and eight hours of work are on no clock. The ticket asks for this. Should a time
   before the trip's start get a warning?
4. **A slip in a split rest's total shortens the driver's rest.** Under examples/sleeper.rules with
   `rest split is 10m of off in two parts of 2h`, meant as `10h`, the steps `drive 5h`, `off 2h`,
   `drive 10h` have 15 hours of driving in 19. A total that's shorter than one part could be refused.
5. **A short history can make a clock read too high, with no warning.** Under examples/sleeper.rules,
   a history of just 10 hours `off` is as long as README.md asks. `work 3h`, `off 3h`, `drive 10h`
   then has a forced rest of 10:00. Add the 7 hours of `sleeper` that came just before the history,
   and the trip needs none.
6. **A refusal can hide an easy cure.** Each of these says only "no time off clears it":
   - A clock that only `8h of sleeper` resets, in a trip that runs once it starts `with sleeper`.
   - A 14h clock that counts everything, and that only `10h of off in two parts of 2h` resets, after
     a history of 4 hours' work and 20 hours off. With the night before in the history, the trip runs.
   - Item 1's 3h clock, filled only by a stale history's last `drive` line.
7. **Zones can be an hour out.** A July appointment in Denver that's missed by 0:30 is "kept" under
   `zone Etc/GMT+7`, as it was under `MST`. Also, the zone data is built in (2026f), and README.md
   doesn't say that a change of law needs a build with newer data. It differs from Python's 2025b for
   Vancouver, Edmonton, Inuvik, Winnipeg, Havana, Casablanca, El Aaiun and their aliases. Every
   difference begins in late 2026, so I took them for newer laws, but couldn't check that.
8. **A mistyped year in `drive until` is costly.** With four runs at once, 2207 took 10 s, 3027 took
   53 s and 770 MB, and 9999 took 8 minutes and 6 GB. With item 1's 3h clock, 9999 took 3 minutes,
   though nearly all of that trip is one rest.
