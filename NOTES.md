# Notes

## Open questions
None.

## Rules that must always hold
1. No minute of driving that I'm given takes any clock past its limit, counting my history.
2. An ordinary rest resets only the clocks that name it, and only once it has lasted its full length
   unbroken. Each part of a split rest has to be unbroken too.
3. Waiting counts as rest only where the safety office says that it does.
4. The pieces of an interrupted leg add up to its driving time, and no time is lost between rows.
5. I'm only made to rest while a clock forbids driving, and the schedule names that clock.
6. Nothing after an appointment starts before it opens, and every late arrival is reported.
7. My schedule warns me of every clock that may read too low because my history is too short.
8. I'm only told that a trip can't be finished as written if that's so, with the true clock and time.
9. Whenever my schedule assumes time between my history's last line and the trip's start, it tells
   me from when, for how long and as what. Otherwise it has no such warning.
10. A split rest takes time off a clock only if the clock names it and a pair is complete, and never
    takes off what I did between that pair's parts.
11. A forced rest or an appointment puts me in the sleeper only if my trip starts `with sleeper`.
12. A step with `until` ends exactly at its time, or takes no time if that has already come.
13. My schedule warns me of every `work until` or `drive until` of which nothing is done, and of no
    other step.
14. When a clock stops my trip, I get the history's warnings, and I'm told that the sleeper would save
    the trip exactly when it would.

## Other rules
- A full clock stops only driving. Work and waiting go on, and may take it past its limit.
- A rest in a `drive until` step stops at the step's time, even if it has cleared nothing yet. Work
  or waiting may then break it, and driving that comes straight after gets the remainder in a new row.
- An inserted rest is as late and as short as the rules allow, even where an earlier or longer one
  would arrive sooner or save the trip from refusal. The dispatcher can write that one into the trip.
- Only time off is inserted, never work or waiting. So a clock that only a load check
  (`15m of work`) resets stops a leg, unless the dispatcher splits it by hand.
- An inserted rest is one stretch, all `sleeper` if the trip starts `with sleeper` and otherwise all
  `off`. So a clock that only a split rest resets stops a leg if there's no part to pair with, if
  the pair would lack its sleeper time, or if what's between the parts still fills the clock.
- Every clock is empty where the history begins, with no rest under way and no earlier part, and
  rule 7 warns of it. A complete pair in the history spares the clocks that name it that warning.
- A history's last line lasts until the trip starts, however long that is. That time counts as
  history for rule 7, and rule 9's warning changes neither the schedule nor the exit code.
- `zone EST` and `zone MST` are refused as unknown zones are. Every other name in the time zone
  database is accepted, even one with no summer time, and a schedule may show EST or MST.
- After a missed appointment, the trip goes on as if the truck were served on arrival.
- A long wait is never turned into time off, since the driver may have to stay with the truck. But
  an appointment that says `resting` is spent off duty, so the clocks and rule 3 see no waiting.
- An inserted rest continues any qualifying time just before it, so it may be shorter than the
  declared rest. If another clock fills meanwhile, that clock gets a second row.
- A rest is recognized by what the driver did, so 34 hours off also completes any shorter rest of `off`.
- If a clock forbids driving in a leg (`drive LENGTH`) and no inserted rest can clear it, no schedule
  is printed. The message names the first such clock, and the time when driving was next due, which
  is later than when the clock filled if it did so in another step or in another clock's rest. Its
  words "no time off clears it" are about the kind that this trip inserts. If the rest of the leg
  wouldn't fit in the calendar anyway, the message says that instead, with no advice or warnings.
- A window rolls by the minute, not at midnight, and `1d` is always 24 hours.
- Rules are refused if they have no clock, repeat a name or a clock's line, put `drive` in a rest,
  or give a clock a window that's no longer than its limit, which could never stop anyone.
- A split rest's `with` length isn't checked against its other lengths, so it may be longer than the
  total. Its name can't also be an ordinary rest's. A `reset by` line may repeat it, but two split
  rests with different names are refused there even if they say the same.
- A history is refused if its times don't increase, or go past the trip's start. One that already
  breaks a limit is accepted, and so is an empty one.
- Lines end with LF or CR LF. Any other line break inside a line, such as a lone CR, is refused,
  even in a comment or a label.
- A local time that daylight saving skips or repeats is refused. For a repeated one, the error says
  to give the line's times under `zone UTC`, and then to repeat the zone in force, as it was written.
  Doing that for the `start` line shows the whole schedule in UTC.
- Times run from 0000-01-02 to the start of 9999-12-31, in UTC. There's no other limit on a trip's
  length. Legs, `drive until` steps and their forced rests take a few seconds for each century that
  they cover, and each row takes about 0.6 KB. The length of a history's line or of any other step
  costs nothing. A refusal that blames a clock takes as long as planning the trip with the sleeper.
