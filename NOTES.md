# Notes

## Open questions
- **Should a full clock stop work as well as driving?** The spec speaks of limits on "driving and
  work", but only promises that no minute of *driving* breaks one. So work and waiting fill clocks,
  and may take one past its limit, but only driving is ever interrupted.
- **Should a rest be longer or earlier than it has to be, if the truck then arrives sooner?** We
  read "wherever the limits require them" as no. The dispatcher can write such a rest into the trip.
  This can decide whether there's a schedule at all. With no history, the example's rules and a
  22-hour clock that counts everything, `drive 12h` is refused, though 8 hours, 10 off and 4 fit.
- **Should a rest that doesn't list `off` be inserted?** Only time off is. So a clock that only a
  load check (`15m of work`) resets stops the trip, unless the dispatcher splits the leg by hand.
- **What did the driver do before the history begins?** Every clock is taken to be empty there,
  with no rest under way. The schedule warns of each clock that could then read too low. A refused
  trip has no such warning, though a clock can read too high if the history begins inside its rest.
- **Should a history say when it was taken?** Its last line lasts until the trip starts. So a stale
  file that ends with `off` credits the driver with rest that they may not have had, and gets no
  warning. The alternative is a closing line with a time, and a warning if the trip starts later.
- **Should `zone EST` and `zone MST` be refused?** They're accepted, as the fixed offsets that the
  time zone database makes them. Someone who means Denver in July gets times that are an hour late,
  so a missed appointment can show as kept.
- **Should a trip have a longest length?** It has none, so a mistyped year is planned as written,
  and a leg of thousands of years would take minutes and gigabytes for its millions of rows.

## Rules that must always hold
1. No minute of driving that I'm given takes any clock past its limit, counting my history.
2. A rest resets only the clocks that name it, and only once it has lasted its full length unbroken.
3. Waiting counts as rest only where the safety office says that it does.
4. The pieces of an interrupted leg add up to its driving time, and no time is lost between rows.
5. I'm only made to rest while a clock forbids driving, and the schedule names that clock.
6. Nothing after an appointment starts before it opens, and every late arrival is reported.
7. My schedule warns me of every clock that may read too low because my history is too short.
8. I'm only told that a trip can't be finished as written if that's so, with the true clock and time.

## Other rules
- After a missed appointment, the trip goes on as if the truck were served on arrival.
- A long wait is never turned into time off, since the driver may have to stay with the truck.
- An inserted rest is always `off`. It continues any qualifying time just before it, so it may be
  shorter than the declared rest. If another clock fills meanwhile, that clock gets a second row.
- A rest is recognized by what the driver did, so 34 hours off also completes any shorter rest of `off`.
- If a clock forbids driving and time off can't clear it, no schedule is printed, and no warning
  about the history. The message names the first such clock, and the time when driving was next due,
  which is later than when the clock filled if it did so in another step or in another clock's rest.
  If the rest of the leg wouldn't fit in the calendar anyway, the message says that instead.
- A window rolls by the minute, not at midnight, and `1d` is always 24 hours.
- Rules are refused if they have no clock, repeat a name or a clock's line, put `drive` in a rest,
  or give a clock a window that's no longer than its limit, which could never stop anyone.
- A history is refused if its times don't increase, or go past the trip's start. One that already
  breaks a limit is accepted, and so is an empty one.
- Lines end with LF or CR LF. Any other line break inside a line, such as a lone CR, is refused,
  even in a comment or a label.
- A local time that daylight saving skips or repeats is refused.
- Times run from 0000-01-02 to the start of 9999-12-31, in UTC. There's no other limit on a trip's
  length. Legs and their forced rests take a few seconds for each century that they cover, and each
  row takes about 0.6 KB. The length of a history's line or of any other step costs nothing.
