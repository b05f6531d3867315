# Reviews

## 2027-01-09, of b45804b (after `AMEND`)
**No bug found.**

### What I tried, on the built server
- 1,440 drawn racks and plans, against a separate model in exact fractions, with dust, noise, drift, repeats in other air, and corrections between certificates. It agreed on the 526 undetermined plans, on the others' masses, residuals and `detectable`, on whether a repeat was asked for, and on 2,216 certificates and 3,251 refusals of one. Doing as the robot asked always came to an end.
- The largest plan: 64 weights of 1000 kg in 256 comparisons, with the largest uncertainties, and with dust on every comparison. No reply took a second. With 100 such runs kept, the server held 77 MB.
- Clients at once: 30 asking for that result, and `AMEND` racing `CERTIFICATE`, where everyone got the same certificate.
- Air that changes throughout a run, a `WAIT` of over a minute, a cancel, a shutdown during a run, and a run that's no longer kept.
- Odd numbers, names and bytes, a request that's cut short, lines around 64 KiB, and 30,000 requests sent behind a `WAIT`.

### For the owner to decide
README.md or NOTES.md names each of these, but each could hurt a laboratory. All use `--noise 0 --drift 0`, with the rack, PLAN and FILL of the `AMEND` ticket.

1. **After a run's first certificate, `AMEND` says `OK` but the run keeps its old verdict, with no warning.** This is the open question in NOTES.md.
   - After FILL, `RUN PLAN`, `CERTIFICATE 1` and `AMEND A tolerance=25ug`, `CERTIFICATE 1` still gives A `error=230.035ug … pass`. A certificate doesn't show its tolerance, so nothing tells it from one that went by the new tolerance.
   - A forgotten tolerance is stuck too. Fill in only the uncertainties, get a certificate, and send `AMEND C tolerance=70ug`: C stays `measured`. Rule 13 could be read as promising `pass`.
   - Any client's `CERTIFICATE` has this effect, even with another `air`, and even if that client hangs up without reading the reply.
   - The README's way out, `REPEAT 1 1`, works. But once any of the plan's weights has been removed, it gives `ERR weight_removed`.
2. **A removed weight's gap can never be filled.** After `RUN PLAN`, `REMOVE C`, placing C again and FILL, which gives `OK` twice, `CERTIFICATE 1` still gives `ERR no_uncertainty C`, though `RACK` has a C with its `u_volume`. A and B get no certificate either, so the whole plan has to be weighed again.
3. **The same dust on both copies of a comparison passes a bad weight.** After FILL and `RUN dust=1:100ug dust=2:100ug PLAN`, B gets `error=85.013ug … expanded=9.865ug pass`. Its true error is 110.017 ug, and its tolerance is 100 ug. Nothing in the readings could show this, but a real speck is likely to stay on for both.

### A slip in the wording
README.md says that a certificate's figures other than `expanded` are rounded to the nearest nanogram. `balance` is rounded down, as the result's `uncertainty` is: `S:X S:X` at the default noise gives 0.081 ug for 0.0817. The certificate ticket's case 6 expects 0.081, so I don't count it as a bug.
