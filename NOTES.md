# Notes

## Open questions
- **Should a full clock stop work as well as driving?** The spec speaks of limits on "driving and
  work", but only promises that no minute of *driving* breaks one. So work and waiting fill clocks,
  and may take one past its limit, but only driving is ever interrupted.
- **Should a rest be longer or earlier than it has to be, if the truck then arrives sooner?** We
  read "wherever the limits require them" as no. The dispatcher can write such a rest into the trip.
- **What did the driver do before the history begins?** Every clock is taken to be empty there.

## Rules that must always hold
1. No minute of driving that I'm given takes any clock past its limit, counting my history.
2. A rest resets only the clocks that name it, and only once it has lasted its full length unbroken.
3. Waiting counts as rest only where the safety office says that it does.
4. The pieces of an interrupted leg add up to its driving time, and no time is lost between rows.
5. I'm only made to rest while a clock forbids driving, and the schedule names that clock.
6. Nothing after an appointment starts before it opens, and every late arrival is reported.
