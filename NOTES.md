# Notes

## Open questions about the spec
- **Does "every unknown mass" mean the plan's weights, or the whole rack's?** We took it to mean
  those that the plan names, so that a lab can keep other weights in the rack.
- **Does the robot repeat a comparison by itself?** The spec says that it "asks", so it names the
  comparisons, and waits for the lab's software to say so.
- **Does a comparison "disagree with the rest" if it's only off because a bad one pulls the fit?**
  We took it that it doesn't. It's shown as `ok` if those that aren't asked for can check it and
  agree with it, and the masses stay provisional until nothing is off.
- **Should a comparison be `ok` if the plan can barely check it?** We call it `unchecked` only if
  nothing checks it at all. So if a kilogram is carried down to a 1 mg standard, 100 mg of dust on the
  first comparison passes as `ok`, and the 500 g weight comes out 50 mg light, with an uncertainty of
  0.08 micrograms. The robot could instead show the smallest error that it could have found.
- **Should the air's lift count against the balance's 1 g range?** We took it that it does. So 100 kg
  of iron can't be compared with 100 kg of steel, and a change of 2 °C and 8 hPa ends a comparison of
  two identical 500 kg weights as `out_of_range`. The range could instead apply to corrected readings.
- **Should anything outlast a restart, or need a sign-in?** The spec asks for neither. The rack and
  the results are in memory, and anyone who can connect may do anything, including cancel a run.

## Rules that must always hold
1. Two loads are compared only if their nominal masses match exactly.
2. A plan that can't determine each of its unknown masses is refused before anything moves.
3. Every weight goes back to its own rack position, however the run ends, and nothing else can take
   that position meanwhile.
4. Neither steady drift nor the lift of the air shows up in a difference or in a mass.
5. A comparison that disagrees with the rest is never passed as good: the robot asks to repeat it.
6. A result never mixes measurements of different weights, even if they had the same name.

## Other rules that a user would notice
- A comparison disagrees if it's over four standard deviations from what the rest predict. The
  deviation comes from the balance's known noise, and not from the run's own scatter.
- The robot asks for the likeliest culprits, for all of those that the plan can't tell apart, and for
  any that's off and that only these could check. Those that it doesn't ask for agree among themselves.
- If a repeat still disagrees, the robot asks for every comparison that's off. If it has just measured
  all of those again, it also asks for the older ones that check them, though these aren't off.
- Provisional masses are fitted to all the comparisons, including those that disagree.
- A standard's certified mass is never adjusted, so a wrong certificate beside a right one keeps
  causing requests to repeat.
- A weight may be in both loads of a comparison, where it cancels out.
- A weight that's removed and placed again counts as a new one, so its earlier runs can't be repeated.
- Without `actual`, a standard's true mass is as certified. An unknown's is drawn within 0.5 parts
  in a million or 3 micrograms of nominal, whichever is more, and never over 1% away.
- A run goes on if its client disconnects. A shutdown cancels it, and returns the weights at once.
- A run that doesn't finish gives no differences. A cancel that comes once a run is already
  `ending` doesn't change how it ends.
- A client that closes its sending side during a `WAIT` is kept for one more minute.
- If a plan gives `cycles=` more than once, the last one counts.
- A blank line gets no reply.
