# Notes

## Rules that must always hold
1. No minute of driving that I'm given takes any clock past its limit, counting my history.
2. A rest takes time off only the clocks that name it, and only once it's complete: an ordinary rest
   when it has lasted its full length unbroken, and a split rest when two unbroken parts make a pair.
   A pair never takes off what I did between its parts.
3. Waiting counts as rest only where the safety office says that it does.
4. The pieces of an interrupted leg add up to its driving time, and no time is lost between rows.
5. A step with `until` ends exactly at its time, or takes no time if that has already come.
6. I'm only made to rest while a clock forbids driving, and the schedule names that clock.
7. A forced rest or an appointment puts me in the sleeper only if my trip starts `with sleeper`.
8. Nothing after an appointment starts before it opens, and every late arrival is reported.
9. My schedule warns me of these, and of nothing else:
   - Every clock that may read too low because my history is too short.
   - Any time that it assumes after my history's last line: from when, for how long and as what.
   - Every `work until` or `drive until` of which nothing is done.
10. I'm only told that a trip can't be finished as written if that's so, with the true clock and time.
    When a clock stops it, I get the history's warnings, and I'm told that the sleeper would save the
    trip exactly when it would.

## Other rules

### Planning
- A rest is recognized by what the driver did, so 34 hours off also completes any shorter rest of
  `off`. An inserted rest likewise continues any qualifying time just before it, so it may be shorter
  than the declared rest.
- If another clock fills during an inserted rest, that clock gets a second row.
- A rest that a `drive until` cut short may be broken by work or waiting. Driving that comes straight
  after it gets the remainder in a new row.
- A long wait is never turned into time off, since the driver may have to stay with the truck. But
  an appointment that says `resting` is spent off duty, so the clocks and rule 3 see no waiting.
- After a missed appointment, the trip goes on as if the truck were served on arrival.
- A window rolls by the minute, not at midnight, and `1d` is always 24 hours.

### Trips that can't be finished
- A clock that only a load check (`15m of work`) resets stops a leg, unless the dispatcher splits the
  leg by hand. One that only a split rest resets stops a leg if there's no part to pair with, if the
  pair would lack its sleeper time, or if what's between the parts still fills the clock.
- The error names the first clock that no inserted rest can clear, and the time when driving was next
  due. That's later than when the clock filled, if it did so in another step or in another clock's
  rest. Its words "no time off clears it" are about the kind that this trip inserts.
- If the rest of the leg wouldn't fit in the calendar anyway, the error says that instead, with no
  advice or warnings.

### Reading the files
- Lines end with LF or CR LF. Any other line break inside a line, such as a lone CR, is refused,
  even in a comment or a label.
- Rules are refused if they have no clock, repeat a clock's line, give two clocks or two rests of
  either kind one name, put `drive` in a rest, or give a clock a window that's no longer than its
  limit, which could never stop anyone.
- A split rest's `with` length isn't checked against its other lengths, so it may be longer than the
  total. A `reset by` line may repeat a split rest, but two with different names are refused there
  even if they say the same.
- A history is refused if its times don't increase, or go past the trip's start. One that already
  breaks a limit is accepted, and so is an empty one.
- Every name in the time zone database is accepted but `EST` and `MST`, which get the error for an
  unknown zone. A schedule may still show EST or MST.
- A local time that daylight saving skips or repeats is refused. For a repeated one, the error says
  to give the line's times under `zone UTC`, and then to repeat the zone in force, as it was written.
  Doing that for the `start` line shows the whole schedule in UTC.
- Times run from 0000-01-02 to the start of 9999-12-31, in UTC. There's no other limit on a trip's
  length.
