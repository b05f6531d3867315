# Notes

## Open questions about the spec
- **Should an offset's deviation also count `u_volume` and the air?** As asked, it has only the
  balance's noise and each `u_certified`. On a real balance, 0.01 cm3 of error in a volume moves an
  offset by 12 ug, so two good standards with uncertain volumes could get `standards_disagree`. The
  simulated volumes and air are exact, so it can't happen here.

## Rules that must always hold
1. Two loads are compared only if their nominal masses match exactly.
2. A plan that can't determine each of its unknown masses is refused before anything moves.
3. Every weight goes back to its own rack position, however the run ends, and nothing else can take
   that position meanwhile.
4. Neither steady drift nor the lift of the air shows up in a difference or in a mass.
5. A comparison that disagrees with the rest is never passed as good: the robot asks to repeat it.
6. A result never mixes measurements of different weights, even if they had the same name.
7. A comparison is never called `ok` if an error of 40 standard deviations in it would fall short of
   the limit for a repeat.
8. If one comparison is wrong by twice its `detectable` or more, and the other differences are
   true, the robot asks to repeat it.
9. A weight never passes unless its conventional mass, give or take `expanded`, is within its
   tolerance, and every comparison that it depends on is `ok`.
10. No certificate is given for provisional masses.
11. While a run is kept, the same request gives the same certificate, whatever has since happened to
    the rack or the air. So `AMEND` never changes a certificate that has been given.
12. `AMEND` moves nothing, and changes no run's `RESULT`.
13. Filling a run's gaps gives it the certificate that it would have had if `PLACE` had been given
    those details.
14. No certified mass ever changes a comparison's verdict, or what the robot asks to repeat.
15. No certificate is given while a standard's offset is over four standard deviations.
16. Without `run=`, a correction reaches every kept run of that weight that its reply doesn't name.

## Other rules that a user would notice
- Only the unknowns that a plan names must be determined, so a lab can keep other weights in the rack.
- The robot never starts a repeat by itself. It names the comparisons, and the lab's software starts it.
- A comparison disagrees if it's over four standard deviations from what the rest predict. The
  deviation comes from the balance's known noise, and not from the run's own scatter.
- The robot asks for the likeliest culprits, for all of those that the plan can't tell apart, and for
  any that's off and that only these could check. Those that it doesn't ask for agree among themselves.
- A comparison that's only pulled off by a bad one needn't be asked for. It's passed if those that
  aren't asked for can check it and agree with it. The masses stay provisional until nothing is off.
- If a repeat still disagrees, the robot asks for every comparison that's off. If it has just measured
  all of those again, it also asks for the older ones that check them, though these aren't off.
- A comparison's `detectable` is the error, in it alone, that would put it exactly four standard
  deviations from what all the rest predict, rounded up to a nanogram. It depends only on the plan, the
  noise and the cycles. A comparison that nothing checks has none.
- A comparison that's passed is `weak` if its `detectable`, before rounding, is over 40 standard
  deviations of one difference, and is otherwise `ok`. `weak` asks for no repeat, and makes no mass
  provisional.
- Provisional masses are fitted to all the comparisons, including those that disagree.
- An offset is rounded once, to the nearest nanogram, with a half going to the even one, and is judged
  before that. Its line is the same whether or not the masses are provisional.
- A weight may be in both loads of a comparison, where it cancels out. A certificate still needs its
  uncertainties, and its volume counts if the air changed between the two loads' readings.
- A certificate's shifts are worked out without rounding any lift, difference or mass to a nanogram.
  Only the figures that it shows are rounded, with a half going up.
- A `tolerance` can't be zero. `u_certified` and `u_volume` have the upper limits of any mass or volume.
- A weight that's removed and placed again counts as a new one, so its earlier runs can't be repeated,
  and amending it doesn't reach them. They keep the details that it had when it was removed, until
  `run=` corrects them.
- Without `actual`, a standard's true mass is as certified. An unknown's is drawn within 0.5 parts
  in a million or 3 micrograms of nominal, whichever is more, and never over 1% away.
- The air's lift counts against the balance's 1 g range, as on a real balance. So 100 kg of iron can't
  be compared with 100 kg of steel, and a change of 2 °C and 8 hPa ends a comparison of two identical
  500 kg weights as `out_of_range`.
- Nothing outlasts a restart, and there's no sign-in. Anyone who can connect may do anything, including
  cancel a run.
- A run goes on if its client disconnects. A shutdown cancels it, and returns the weights at once.
- A run that doesn't finish gives no differences. A cancel that comes once a run is already
  `ending` doesn't change how it ends.
- The minute's limit on a half-closed `WAIT` applies only to the one that first sees the close. If that
  run ends in time, any later `WAIT` on the connection lasts as long as its run.
- If a plan gives `cycles=` more than once, the last one counts.
- A blank line gets no reply.
