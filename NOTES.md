# Notes

## Open questions about the spec
- **Does "every unknown mass" mean the plan's weights, or the whole rack's?** We took it to mean
  those that the plan names, so that a lab can keep other weights in the rack.
- **Does the robot repeat a comparison by itself?** The spec says that it "asks", so it names the
  comparisons, and waits for the lab's software to say so.
- **Should anything outlast a restart, or need a sign-in?** The spec asks for neither. The rack and
  the results are in memory, and anyone who can connect may do anything, including cancel a run.

## Rules that must always hold
1. Two loads are compared only if their nominal masses match exactly.
2. A plan that can't determine each of its unknown masses is refused before anything moves.
3. Every weight goes back to its own rack position, however the run ends, and nothing else can take
   that position meanwhile.
4. Neither steady drift nor the lift of the air shows up in a difference or in a mass.
5. A comparison that disagrees with the rest is never passed as good: the robot asks to repeat it.
6. A result never mixes measurements of different weights, even if they had the same name.
