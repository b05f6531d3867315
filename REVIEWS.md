# Reviews

## 2027-01-09, of b45804b (after `AMEND`)
**No bug found.**

### What I tried, on the built server
- 1,440 drawn racks and plans, against a separate model in exact fractions, with dust, noise, drift, repeats in other air, and corrections between certificates. It agreed on the 526 undetermined plans, on the others' masses, residuals and `detectable`, on whether a repeat was asked for, and on 2,216 certificates and 3,251 refusals of one. Doing as the robot asked always came to an end.
- The largest plan: 64 weights of 1000 kg in 256 comparisons, with the largest uncertainties, and with dust on every comparison. No reply took a second. With 100 such runs kept, the server held 77 MB.
- Clients at once: 30 asking for that result, and `AMEND` racing `CERTIFICATE`, where everyone got the same certificate.
- Air that changes throughout a run, a `WAIT` of over a minute, a cancel, a shutdown during a run, and a run that's no longer kept.
- Odd numbers, names and bytes, a request that's cut short, lines around 64 KiB, and 30,000 requests sent behind a `WAIT`.

### For the owner to decide
README.md or NOTES.md names each of these, but each could hurt a laboratory. All use `--noise 0 --drift 0`, with the rack, PLAN and FILL of the `AMEND` ticket.

1. **After a run's first certificate, `AMEND` says `OK` but the run keeps its old verdict, with no warning.** This is the open question in NOTES.md.
   - After FILL, `RUN PLAN`, `CERTIFICATE 1` and `AMEND A tolerance=25ug`, `CERTIFICATE 1` still gives A `error=230.035ug … pass`. A certificate doesn't show its tolerance, so nothing tells it from one that went by the new tolerance.
   - A forgotten tolerance is stuck too. Fill in only the uncertainties, get a certificate, and send `AMEND C tolerance=70ug`: C stays `measured`. Rule 13 could be read as promising `pass`.
   - Any client's `CERTIFICATE` has this effect, even with another `air`, and even if that client hangs up without reading the reply.
   - The README's way out, `REPEAT 1 1`, works. But once any of the plan's weights has been removed, it gives `ERR weight_removed`.
2. **A removed weight's gap can never be filled.** After `RUN PLAN`, `REMOVE C`, placing C again and FILL, which gives `OK` twice, `CERTIFICATE 1` still gives `ERR no_uncertainty C`, though `RACK` has a C with its `u_volume`. A and B get no certificate either, so the whole plan has to be weighed again.
3. **The same dust on both copies of a comparison passes a bad weight.** After FILL and `RUN dust=1:100ug dust=2:100ug PLAN`, B gets `error=85.013ug … expanded=9.865ug pass`. Its true error is 110.017 ug, and its tolerance is 100 ug. Nothing in the readings could show this, but a real speck is likely to stay on for both.

### A slip in the wording
README.md says that a certificate's figures other than `expanded` are rounded to the nearest nanogram. `balance` is rounded down, as the result's `uncertainty` is: `S:X S:X` at the default noise gives 0.081 ug for 0.0817. The certificate ticket's case 6 expects 0.081, so I don't count it as a bug.

## 2027-01-09, of e77dc50 (the same code, where the review above didn't look)
**No bug found.**

### What I tried, on the built server
- *Which* comparisons the robot asks for, on 21,000 drawn plans with dust, checked against the rules in NOTES.md by fitting again in exact fractions. Of the 45,000 results, 7,200 were of repeats that the client chose, and 188 had to ask for the older checks. All kept the rules, and the requests always came to an end.
- Whether the stated scatter is the real one, with noise from 0 to 10 mg, drift up to 100 ug a minute, and 1 to 10 cycles. It is, and near zero noise it errs on the safe side. At the default noise, 141 of 2.27 million sound comparisons were asked for, which is the README's one in 16,000.
- A chain of 64 weights from 50 ng to 530 kg, with its standard at either end, so that an error grows up to 10^13 times. Each mass was within three uncertainties of the truth.
- The longest run, of 256 comparisons of 64 weights with 100 cycles. It took 84 s at the top speed, and no `STATUS` meanwhile took 10 ms.
- Crowds: 900 clients in `WAIT` at a cancel, 900 asking for the largest certificate (27 s in all), 700 of the largest result left unread for 20 s, and 1.2 million `WAIT`s racing 4,200 runs' starts and ends.
- A long life: 16,000 runs, 80,000 weights placed and removed, and 4,000 reset connections. Memory and open files didn't grow.
- A restart on the same port after SIGTERM, SIGINT and SIGKILL during a run. Also an HTTP request, commands behind a bad one, weights named `cycles`, `dust`, `OK` and `1`, a plan with no unknown, and options out of range.

### For the owner to decide
README.md or NOTES.md names the rule behind each of these, but each could hurt a laboratory. All use the default noise, drift and seed, on a fresh server.

1. **Two good standards can keep a plan from ever getting a certificate.** The checks take certified masses as exact, whatever `u_certified` says. Here L is 2 ug from its certified mass, which is a third of its stated uncertainty:

       PLACE 1 K 1kg 125cm3 certified=1kg u_certified=6ug u_volume=0cm3
       PLACE 2 L 1kg 125cm3 certified=1kg actual=1000.000002g u_certified=6ug u_volume=0cm3
       PLACE 3 X 1kg 125cm3 actual=1kg u_volume=0cm3 tolerance=500ug
       RUN K:X K:X L:X L:X

   Each of 200 results in a row ended in `REPEAT 1 2 3 4`, and `CERTIFICATE` gave `ERR provisional`. Nothing points to the standards. NOTES.md says this of a *wrong* certificate, but real standards usually differ this much, so a plan with a check standard of the same size would seldom finish. A simulation hides it unless a standard is given an `actual`.
2. **One speck can pass a bad weight, with every comparison `ok`.** `expanded` leaves out an error that's too small to detect, and for a milligram weight that can be the larger of the two:

       PLACE 1 S 1mg 0.000125cm3 certified=1mg u_certified=0.1ug u_volume=0cm3
       PLACE 2 X 1mg 0.000125cm3 actual=1.0031mg u_volume=0cm3 tolerance=3ug
       PLACE 3 Y 1mg 0.000125cm3 actual=1mg u_volume=0cm3 tolerance=3ug
       PLACE 4 Z 1mg 0.000125cm3 actual=1mg u_volume=0cm3 tolerance=3ug
       RUN dust=1:0.7ug S:X X:Y Y:Z Z:S

   X gets `error=2.557ug … expanded=0.283ug pass`, though its true error is 3.1 ug. Only the result shows `detectable=0.924ug`.
3. **Run numbers start at 1 again after a restart, and a client can't tell that there was one.** With the `AMEND` ticket's rack, FILL and `RUN cycles=1 PLAN`, `CERTIFICATE 1` gives B `fail`. Restart, and have another client do the same with a B of `actual=249.999990g`. The first client's `CERTIFICATE 1` now gives B `pass`, for someone else's weight. Reconnecting is routine, since an idle connection is closed after a minute.
4. **A script that closes its sending side loses its replies if the run takes over a minute.** With that rack and FILL, send `RUN cycles=70 PLAN`, `WAIT 1`, `RESULT 1` and `CERTIFICATE 1`, and then close the sending side, as `nc -N` does. The client gets `OK 1`, and 60 s later a clean close with no `ERR`. The run goes on, and its result can be fetched.

### A slip in a reply
A request that's still waiting to be worked out late in a shutdown gets `ERR full`, where `ERR shutting_down` would be right. With 200 clients asking for the largest certificate at SIGTERM, 79 got it. The connection closes either way, and it took a crowd, so I don't count it as a bug.
