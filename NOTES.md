# Notes

## Rules that must always hold
Comments in the code refer to these by number.

1. Two loads are compared only if their nominal masses match exactly.
2. A plan that can't determine each of its unknown masses is refused before anything moves.
3. Every weight goes back to its own rack position, however the run ends, and nothing else can take
   that position meanwhile.
4. Neither steady drift nor the lift of the air shows up in a difference or in a mass.
5. A comparison that disagrees with the rest is never passed as good: the robot asks to repeat it. That
   includes any that's wrong by twice its `detectable` or more while the other differences are true.
6. A result never mixes measurements of different weights, even if they had the same name.
7. A comparison is never called `ok` if an error of 40 standard deviations in it would fall short of
   the limit for a repeat.
8. No certified mass ever changes a comparison's verdict, or what the robot asks to repeat.
9. A weight never passes unless its conventional mass, give or take `expanded`, is within its
   tolerance, and every comparison that it depends on is `ok`.
10. No certificate is given for provisional masses, or while a standard's offset is over four standard
    deviations.
11. While a run is kept, the same request gives the same certificate, whatever has since happened to
    the rack or the air. So `AMEND` never changes a certificate that has been given.
12. `AMEND` moves nothing, and changes no run's `RESULT`.
13. Without `run=`, an amendment reaches every kept run of that weight that its reply doesn't name. With
    or without it, a run that's reached gets the certificate that it would have had if `PLACE` had been
    given those details.

## Other rules that a user would notice
- A comparison is judged by the balance's known noise, and never by the run's own scatter.
- The robot asks to repeat the likeliest culprits, all of those that the plan can't tell apart, and any
  that's off and that only these could check. One that's only pulled off by a bad one is passed if those
  that aren't asked for can check it and agree with it.
- If a repeat still disagrees, the robot asks for every comparison that's off. If it has just measured
  all of those again, it also asks for the older ones that check them, though these aren't off.
- Provisional masses are fitted to all the comparisons, including those that disagree. An offset's line
  is the same whether or not the masses are provisional.
- `detectable` and an offset are each judged before they're rounded. An offset is rounded once, to the
  nearest nanogram, with a half going to the even one.
- A certificate's shifts are worked out without rounding any lift, difference or mass. Only the figures
  that it shows are rounded, and where that's to the nearest nanogram, a half goes up.
- A weight may be in both loads of a comparison, where it cancels out. A certificate still needs its
  uncertainties, and its volume counts if the air changed between the two loads' readings.
- A `tolerance` can't be zero. `u_certified` and `u_volume` have the upper limits of any mass or volume.
- Without `actual`, a standard's true mass is as certified. An unknown's is drawn within 0.5 parts
  in a million or 3 micrograms of nominal, whichever is more, and never over 1% away.
- A run goes on if its client disconnects. A shutdown cancels it, and returns the weights at once.
- In a crowd at a shutdown, a waiting request may get `ERR full` in place of `ERR shutting_down`.
- A cancel that comes once a run is already `ending` doesn't change how it ends.
- The minute's limit on a half-closed `WAIT` applies only to the one that first sees the close. If that
  run ends in time, any later `WAIT` on the connection lasts as long as its run.
- If a plan gives `cycles=` more than once, the last one counts.
- A blank line gets no reply.
