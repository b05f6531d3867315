# Robotic weight comparator
This is a server that simulates a robot and a precision balance for calibrating weights. A laboratory's software connects to it over TCP, and uses it to find out what some weights really weigh, and whether they're within tolerance.

The balance can only measure the tiny difference between two nearly equal loads. So a calibration works by comparing weights, and has these parts:
- A *standard* is a weight whose mass is already known from its certificate. An *unknown* is a weight whose mass is to be found. Each has a *nominal* mass, which is the one that's marked on it, and its own position in the robot's rack.
- A *comparison* weighs one load against another of the same nominal mass. `A:B+C` compares the weight A with B and C together.
- A *plan* is a list of comparisons that links each of its unknowns to a standard, closely enough to determine its mass. The rack may hold other weights too. Spare comparisons let the robot check the rest.
- A *run* carries out a plan. The robot reads each pair of loads in the order ABBA, which cancels the balance's drift. It waits for the balance to settle, and corrects for the lift of the air.
- A run's *result* has the differences and the masses that fit them best. It asks to repeat any comparison that disagrees with the rest, and the client decides whether to do so.
- A run's *certificate* gives each unknown's *conventional mass*, which is the mass of steel that would balance it in ordinary air. It also gives the uncertainty of that, and says whether the weight is within its tolerance.

## Running it
Build the server and start it:

    stet build
    tmp/main --listen 127.0.0.1:7000

Then connect from another terminal, with any program that sends lines of text over TCP:

    nc 127.0.0.1 7000

The server closes a connection after a minute without a request. If that happens, connect again, and the rack and the runs will still be there. Nothing is saved when the server stops. There's no sign-in, and any client may do anything, even cancel another's run. So listen only where you trust every client.

| Option | What it sets | Default |
|-|-|-|
| `--speed` | How many simulated seconds pass in a real one, from 1 to 1000000. | 1000 |
| `--drift` | How many micrograms the balance drifts in a minute, from -100 to 100. | 2 |
| `--noise` | The standard deviation of a reading in micrograms, from 0 to 10000. | 0.2 |
| `--seed` | The seed for the simulation's random numbers. | 1 |

If an option is out of range, the server names it and exits with 2.

## A first calibration
Each example on this page begins on a freshly started server with the default options. Send the lines that follow `>`, without that sign. The other lines are the replies.

Here the standard K, a platinum kilogram, calibrates the steel unknowns A, B and C. `PLACE` gives each a position, a name, a nominal mass and a volume. `certified` makes K a standard, `actual` tells the simulation what A really weighs, and the other options are for the certificate.

The first two plans are refused. In the third, a simulated speck of dust spoils one comparison, so the robot asks for a repeat. The runs take about five seconds in all.

    > PLACE 1 K 1kg 46.5cm3 certified=1000.000042g u_certified=6ug u_volume=0.0005cm3
    OK
    > PLACE 2 A 500g 62.4cm3 actual=500.000110g u_volume=0.01cm3 tolerance=250ug
    OK
    > PLACE 3 B 250g 31.2cm3 u_volume=0.01cm3 tolerance=100ug
    OK
    > PLACE 4 C 250g 31.3cm3 u_volume=0.01cm3
    OK
    > RUN K:A+B
    ERR nominal_mismatch 1 1000g 750g
    > RUN K:A+B+C A:B+C
    ERR undetermined B C
    > RUN dust=3:20ug K:A+B+C K:A+B+C A:B+C A:B+C B:C
    OK 1
    > WAIT 1
    OK done
    > RESULT 1
    OK 9
    COMPARISON 1 K:A+B+C difference=-123.857ug air=-94024.674ug residual=-0.032ug detectable=0.654ug ok
    COMPARISON 2 K:A+B+C difference=-123.792ug air=-94024.674ug residual=0.032ug detectable=0.654ug ok
    COMPARISON 3 A:B+C difference=74.151ug air=-119.929ug residual=10.050ug detectable=0.654ug repeat
    COMPARISON 4 A:B+C difference=54.051ug air=-119.929ug residual=-10.050ug detectable=0.654ug repeat
    COMPARISON 5 B:C difference=45.564ug air=-119.930ug residual=0.000ug unchecked
    MASS A 500.000114963g correction=114.963ug uncertainty=0.057ug provisional
    MASS B 250.000048213g correction=48.213ug uncertainty=0.064ug provisional
    MASS C 250.000002649g correction=2.649ug uncertainty=0.064ug provisional
    REPEAT 3 4
    > REPEAT 1
    OK 2
    > WAIT 2
    OK done
    > RESULT 2
    OK 8
    COMPARISON 1 K:A+B+C difference=-123.857ug air=-94024.674ug residual=-0.032ug detectable=0.654ug ok
    COMPARISON 2 K:A+B+C difference=-123.792ug air=-94024.674ug residual=0.032ug detectable=0.654ug ok
    COMPARISON 3 A:B+C difference=54.209ug air=-119.929ug residual=0.131ug detectable=0.654ug ok
    COMPARISON 4 A:B+C difference=53.947ug air=-119.929ug residual=-0.131ug detectable=0.654ug ok
    COMPARISON 5 B:C difference=45.564ug air=-119.930ug residual=0.000ug unchecked
    MASS A 500.000109951g correction=109.951ug uncertainty=0.057ug
    MASS B 250.000050719g correction=50.719ug uncertainty=0.064ug
    MASS C 250.000005155g correction=5.155ug uncertainty=0.064ug
    > CERTIFICATE 2
    OK 3
    CONVENTIONAL A 500.000229985g error=229.985ug balance=0.057ug standards=3.000ug volumes=0.300ug air=9.392ug expanded=19.729ug tolerance=250.000ug pass
    CONVENTIONAL B 250.000110736g error=110.736ug balance=0.064ug standards=1.500ug volumes=0.150ug air=4.696ug expanded=9.865ug tolerance=100.000ug unverified
    CONVENTIONAL C 249.999945147g error=-54.853ug balance=0.064ug standards=1.500ug volumes=0.150ug air=4.720ug expanded=9.911ug unverified

B and C are `unverified` because nothing checks `B:C`. A plan that has it twice would mend that.

## The protocol
A request is one line of words, of up to 64 KiB. The reply is `OK …` or `ERR word …`, and a listing is `OK n` followed by n lines. A refused request changes nothing. A mass ends in `kg`, `g`, `mg` or `ug`, and is a whole number of nanograms up to 1000 kg. A volume ends in `cm3`, has at most nine decimal places, and is at most a cubic meter. A name is up to 32 letters, digits, `_`, `-` and `.`, and its case counts.

| Request | What it does |
|-|-|
| `PLACE position name nominal volume [certified=mass] [actual=mass] [u_certified=mass] [u_volume=volume] [tolerance=mass]` | Puts a weight in one of 64 positions. A `certified` one is a standard, and any other is an unknown. `actual` is its true mass, which only the simulated balance knows. `u_certified` is the standard uncertainty of a standard's certified mass, and `u_volume` is that of any weight's volume. Both may be zero. `tolerance` is the most that an unknown's conventional mass may differ from nominal. Each option may be given once, in any order. |
| `AMEND name [u_certified=mass] [u_volume=volume] [tolerance=mass] [run=n]` | Sets one or more of a weight's details, with the values that `PLACE` allows, and keeps the others. `run` is for a weight that has been removed. See [Amendments](#amendments). |
| `REMOVE name` | Takes a weight out of the rack. |
| `RACK` | Lists `WEIGHT position name nominal volume`, then whichever it has of `certified`, `u_certified`, `u_volume` and `tolerance`, and `on_pan` if the robot has it. |
| `AIR [celsius hPa percent]` | Shows or sets the air, from 10 to 30 °C, 900 to 1100 hPa and 0 to 80% humidity. It may change during a run. |
| `RUN [cycles=n] [dust=number:mass]… A:B+C…` | Starts a plan of up to 256 comparisons, and returns the run's number. Each gets 1 to 100 ABBA cycles (3). `dust` simulates a speck on a comparison's first load. |
| `CHECK …` | Checks a plan as `RUN` would, and moves nothing. |
| `STATUS` | Returns `idle`, or `loading`, `settling`, `unloading` or `ending` with the run's progress. |
| `STARTED` | Returns one word, which is the same until the server stops, and differs at each start. |
| `WAIT run` | Waits for the run to end, and returns `done`, `canceled`, `out_of_range number` if a reading was over 1 g from that comparison's first, or `fault` after a bug in the server. A client that has closed its sending side can wait for one minute. See `still_running`. |
| `CANCEL run` | Stops a run. It ends once the weights are back. |
| `RESULT run` | Lists the comparisons, masses and standards' offsets of a run that's done. The latest 100 runs are kept. |
| `CERTIFICATE run [air=ppm]` | Lists the conventional mass, uncertainty and verdict for each of a result's masses. `air` is the standard uncertainty of the air's density, from 0 to 10000 parts in a million (200). It works during another run. A run's first certificate makes its weights' details final for that run. |
| `REPEAT run [number…]` | Starts a new run that measures these comparisons again, or else those that the robot asked for, and keeps the other differences. |

**Run numbers begin at 1 again after a restart.** So ask for `STARTED` on the connection that starts a run, and compare it whenever you reconnect. If the word differs, your runs are gone, and their numbers may now be someone else's.

In a result, `difference` is the first load's mass less the second's, and `air` is the part of it that corrects for the air. Comparisons are checked only against each other, as if no certified mass were known, and `residual` is a difference less the best such fit. `detectable` is the error, in that comparison alone, that would put it exactly four standard deviations from what all the rest predict, which is the limit for a repeat. It's rounded up to a nanogram, and depends only on the plan, the noise and the cycles. The line ends in a verdict:

| Verdict | Meaning |
|-|-|
| `ok` | The rest of the plan found no fault, and `detectable` is at most 40 standard deviations of one difference. |
| `weak` | It found no fault, but `detectable` is more than that, as when its only check runs through much smaller weights. This is only a warning. |
| `unchecked` | No other comparisons could show it to be wrong, so it has no `detectable`. A second standard doesn't count as a check. This is only a warning too. |
| `repeat` | The robot asks to repeat it. |

While any is `repeat`, the masses are `provisional`. `correction` is a mass less its nominal mass. `uncertainty` is one standard deviation from the balance's noise, with the standards and the volumes taken as exact, and is rounded down to a nanogram.

A standard's *offset* is the mass that it would get if it alone were made an unknown, less its certified mass. After the masses comes `STANDARD name offset=…ug`, in rack order, for each standard that the plan could determine that way. That takes at least two standards.

The balance's 1 g range applies to the raw readings. So drift counts against it, as do loads that differ in volume by about 830 cm3, and a change of air while a large load is being compared.

| Error | Why |
|-|-|
| `bad_argument expected …` | An argument is malformed or out of range, or gives `u_certified` to an unknown or `tolerance` to a standard. |
| `busy` | A run is under way, so the rack can't change and no other run can start. |
| `position_taken`, `name_taken`, `no_such_weight name` | The rack doesn't allow it. |
| `used_twice name` | A load names a weight twice. |
| `nominal_mismatch number mass mass` | That comparison's nominal masses differ. |
| `undetermined name…` | The plan can't determine these masses. |
| `weight_removed name` | One of the plan's weights has left the rack since the plan was made. |
| `no_such_run`, `not_running`, `no_result` | The run is unknown, has already ended, or isn't `done`. |
| `nothing_to_repeat`, `no_such_comparison` | The robot asked for no repeat, or the plan is shorter than that. |
| `provisional` | The run's result asks for a repeat, so it has no certificate. |
| `no_uncertainty name…` | These of the plan's weights lack `u_volume`, or are standards and lack `u_certified`. `AMEND` can fill the gaps. |
| `standards_disagree name…` | These standards' offsets are over four of their standard deviations. See [Certificates](#certificates). |
| `final` | The run has given a certificate, so its details can't be amended. |
| `still_running` | The client closed its sending side, as `nc -N` does, and a minute later its `WAIT` wasn't over. The server closes the connection, and carries out no request behind that `WAIT`. The run goes on, so reconnect and ask again. To wait without a limit, keep the sending side open. |
| `bad_command`, `too_long`, `full`, `shutting_down` | The server closes the connection after these, and silently after a minute without a request. |

## Certificates
There's no certificate while a standard's offset is over four of its standard deviations. That deviation combines the balance's noise and each standard's `u_certified`, including its own, as independent errors. So two standards of 6 ug each may be 33.94 ug apart. This is checked after `provisional` and `no_uncertainty`. Weighing again can't mend a standard, but dust on an `unchecked` comparison also moves the offsets, and repeating that one does help.

An offset's deviation takes the volumes and the air as exact, so neither `u_volume` nor `air=ppm` widens the limit. On a real balance, an error of 0.01 cm3 in a volume moves an offset by 12 ug, so two good standards with uncertain volumes could be refused.

A weight's conventional mass is the result's mass, less 1.2 mg for each cm3 of its volume, all divided by 0.99985. `error` is that less the nominal mass. An input's *shift* is how far the conventional mass would move if that input alone were higher by its standard uncertainty, and the same readings were corrected and fitted again, each with the air in which it was taken.

| Figure | What it is |
|-|-|
| `balance` | The result's `uncertainty`, which is rounded down. |
| `standards` | The sum of the sizes of the certified masses' shifts, since standards usually share an ancestor. |
| `volumes` | The root of the sum of the squares of the volumes' shifts, over all the plan's weights. |
| `air` | The size of the shift if every reading's air were denser by `ppm`. |
| `expanded` | Twice the root of the sum of the squares of those four as shown, rounded up. |

The conventional mass, `standards`, `volumes` and `air` are rounded to the nearest nanogram.

The line ends in the `tolerance` that it went by, if there is one, and a verdict. That's the first of these that applies, going by the figures as shown:

| Verdict | Meaning |
|-|-|
| `unverified` | An error in some `weak` or `unchecked` comparison would move this mass, however little. |
| `measured` | The weight has no tolerance. |
| `pass` | The size of `error`, plus `expanded`, is at most the tolerance, and so is three times `expanded`. |
| `fail` | The size of `error`, less `expanded`, is over the tolerance. |
| `undecided` | The uncertainty is too large to say. |

The uncertainty leaves out:
- dust and other faults that the checks missed, because they were too small or agreed with each other
- any change in a standard since it was certified, or in a volume with temperature
- any link between the errors of two volumes, or between a standard's volume and its certified mass
- errors in the air's density that differ from one reading to the next
- every flaw of a real balance but its stated noise, such as unsteady drift, a wrong sensitivity, off-center loads, magnetism and convection. The run's own scatter isn't used.

## Amendments
A weight's *details* are its `u_certified`, `u_volume` and `tolerance`. `AMEND` fills in a forgotten one or mends a mistyped one, with nothing weighed again. Here S and X are placed without any:

    > PLACE 1 S 1g 0.125cm3 certified=1g
    OK
    > PLACE 2 X 1g 0.125cm3 actual=1.000002g
    OK
    > RUN S:X S:X
    OK 1
    > WAIT 1
    OK done
    > CERTIFICATE 1
    ERR no_uncertainty S X
    > AMEND S u_certified=1ug u_volume=0.001cm3
    OK
    > AMEND X u_volume=0.001cm3 tolerance=10ug
    OK
    > CERTIFICATE 1
    OK 1
    CONVENTIONAL X 1.000002076g error=2.076ug balance=0.081ug standards=1.000ug volumes=1.199ug air=0.000ug expanded=3.127ug tolerance=10.000ug pass
    > AMEND X tolerance=20ug
    OK not_reached 1

An amended weight is still the same weight, so its runs can be repeated. Later runs and repeats go by the amended details, and so do the weight's earlier runs that haven't given a certificate yet.

**A certificate that has been given never changes.** Once `CERTIFICATE` has succeeded for a run, that run keeps its details, whatever `air` is asked for later. So check `RACK` first. If kept runs whose plans name the weight are left with other details for it than the rack has, `AMEND` replies `OK not_reached run…`, in rising order. To get a certificate with other details afterward, `AMEND` the weight and repeat any one comparison, as in `REPEAT 1 1`. The new run keeps all the other differences.

`AMEND` can't take a detail away, or change anything else about a weight. It's refused with the first that applies of `bad_argument` for a missing, malformed or repeated option, `busy`, `no_such_weight`, and `bad_argument` for a detail of the other kind of weight.

**Once a weight has been removed,** its runs keep the details that they have for it, and can't be repeated. If it's placed again, it counts as a new weight. To amend the old one, name the run, as in `AMEND X u_volume=0.001cm3 run=1`. That amends the removed weight of that name in the run's plan, for that run alone, and leaves any X in the rack as it is. After `busy`, it's refused with the first that applies of `no_such_run`, `no_such_weight` if the plan has no such weight or it's still in the rack, `bad_argument` for a detail of the other kind of weight, and `final`.

## What's proved, and what's only tested
What's *proved* here holds for every input, and `stet prove` checks it. What's *only tested* has been tried on examples and on generated cases.

The proofs cover the robot and the calculations, but little of the code between those and a client. So it's only tested that the server reads a command correctly, passes on its arguments (apart from `CANCEL`'s), picks the right run, noise and details to work from, and writes the right reply. The same goes for clients that act at once, `STARTED`, the limit on a half-closed `WAIT`, and shutting down.

The proofs say nothing about a calculation that stops at a failed run-time check, which ends that connection, or ends the run as `fault`. Indexes and overflow are checked in that way. The solver also checks on every call that its divisions leave no remainder, and for every plan that the fit which checks comparisons leaves each standard's mass free. The proofs about determined plans, fitted masses and verdicts rely on those checks.

### Plans
Proved:
- Two loads can be compared exactly when their nominal masses match.
- A plan has the comparisons that were asked for, with the rack's weights of those names.
- An accepted plan determines every weight that it names. No two sets of masses agree with its standards and give the same differences.
- A refused command changes nothing, and only `RUN` and `REPEAT` can start a run.

It's only tested that a sound plan is accepted, and that a refusal names the right weights.

### Moving the weights
Proved:
- While the robot waits for a reading, the pan holds one whole load and nothing else, in the order ABBA. When the robot is idle, the pan is empty.
- Each weight keeps its own position. A new weight never displaces another, and none is placed or removed during a run.
- `CANCEL` of the run that's under way is accepted, and that run ends as `canceled` unless it was already ending. `CANCEL` of any other run is refused, and no other command stops a run.
- Once a run is ending, each of the robot's steps takes one weight back. The run's outcome is recorded only when all are back, and never changes afterward.

It's only tested that the server keeps the robot moving, even after a bug or during a shutdown, and that a run within the balance's range ends as `done`.

### Differences and masses
Proved:
- With `--noise 0`, each difference is within 2 ng of what its loads truly differ by, counting any dust, whatever the drift and however the air changes.
- A result lists each comparison with its own difference.
- If the differences and the certified masses are exactly true, so is every fitted mass.

The formula for the air's lift is only tested, since the robot and the simulated balance share it. So are the effect of noise and rounding on the masses, that the fit is the one of least squares, and each mass's `uncertainty`.

### Checking the comparisons
A comparison is *off* if it's over four standard deviations from what the rest predict. The formulas for that distance and for the standard deviation are only tested, and the proofs take them as given.

Proved:
- The robot asks for a repeat exactly when some comparison is off. It always asks for the worst, and for any that's about as bad. In the result of a repeat, it asks for all that are off.
- Unless it asks for a repeat, every `ok` or `weak` comparison has a `residual` within four standard deviations, give or take 1 ng.
- If a comparison is `ok`, an error of 40 standard deviations or more in it alone would reach the limit for a repeat. It's `weak` only if 40 would fall short.
- A comparison has a `detectable` exactly when the rest can predict it, and an error of that size reaches the limit. If it's wrong by twice that or more, and the other differences are exactly true, the robot asks to repeat it.
- If all the differences are exactly true, the robot asks for no repeat, however wrong the certified masses are.
- A comparison's `residual`, `detectable` and verdict depend on nothing in the plan but the equations that it's checked by.

Only tested:
- Those equations are as if no certified mass were known, so no certified mass changes them.
- The comparisons that the robot doesn't ask for agree among themselves, and one that's off is passed only if they can check it.
- The result of a repeat is judged as a repeat, and asks for the right older comparisons if it still disagrees.
- Doing as the robot asks brings its requests to an end, if the faults don't recur.
- `detectable` is no larger than it has to be, and so is the same whatever was measured.

Errors that agree with each other can't be found at all. Noise alone makes the robot ask for about one comparison in 16,000.

### Repeats
Proved:
- A weight that has left the rack never comes back, even if one just like it takes its place. A weight that stays keeps its true mass.
- An idle robot starts a run exactly when the rack still has each of its plan's weights.
- A repeat has the same plan, and measures just the chosen comparisons. Each new difference lands on its own comparison, and the others are kept.

### Certificates
Proved:
- A weight that passes has its conventional mass, give or take `expanded`, within the tolerance that its run has for it. After a late amendment, `RACK` may show another tolerance.
- The fitted mass of a weight that passes would be the same to the nanogram, however wrong the comparisons that aren't `ok` were.
- Each verdict is the one that the table gives, the conventional mass follows its formula, and `expanded` is at least twice the root of the sum of the four squares.
- A result that asks for a repeat gets no certificate. Any other gets one exactly when all of its plan's weights have their uncertainties, and no standard's offset is judged to be over its limit.
- Besides `air=ppm`, a certificate depends only on the run's record, the balance's noise and the run's copy of its weights' details. The noise never changes, and nor does the record of a run that has ended.
- A certificate goes by the run's latest details, and makes them final. Nothing else makes them final, and final details never change.

Only tested:
- `standards`, `volumes` and `air` match a model that changes each input and fits the readings again, and `expanded` is no larger than it has to be.
- The right standards have offsets, and each offset has the right size and is judged correctly. The model for that makes each standard an unknown and fits again.
- A refusal names the right weights.

### Amendments
Proved:
- `AMEND` changes no weight's place or true mass, and nothing that a result is worked out from. During a run, a well-formed one is refused as `busy`.
- It sets the details that it gives and keeps the others. It changes no other weight's details, even those of a removed one with the same name.
- A run starts with a copy of the rack's details. Until that copy is final, it matches the rack for each weight that's still there.
- After `AMEND` without `run=`, each kept run whose plan names the weight has the rack's details for it, unless it's listed as `not_reached`. Each run that's listed has other details.
- With `run=`, it changes only that run's copy.

Only tested:
- Filling a run's gaps gives the certificate that `PLACE` with those details would have led to.
- `not_reached` lists only runs of that weight.
- A run keeps a removed weight's details, and `run=` is accepted for just such a weight.
- A sound `AMEND` is accepted, and any other is refused for the right reason.

### The largest plan
One test runs 256 comparisons of 64 weights through the built server. It checks the masses against the simulation's true ones. It also checks them, their certificate, and some `detectable` errors and offsets against a separate fit.

## The code
The modules are in src/, and a module's own tests are in the .tests file beside it.

| Job | Modules |
|-|-|
| Handling a connection | talk, protocol, replies, refusal and units |
| Holding the shared state | lab, and driver, which keeps its robot moving |
| Checking a plan | plan and comparison |
| Carrying it out | robot, rack and balance, with cycles and air to turn readings into differences |
| Working out a result | runs and report, with findings to check the comparisons, and offsets to check the standards |
| Working out a certificate | certificate, conventional and uncertainties |
| Keeping the weights' details | details, and basis, which is the copy that one run goes by |
| Exact arithmetic | least_squares, outliers and rounding |

The tests in src/scenes/ talk to the whole server on a simulated network, and those in test/ run the built program. The lemmas are in src/proofs/, and proofs/found/ holds the results of the prover's longer searches. NOTES.md has the rules that must always hold. To check a change, run:

    stet prove --thorough
    stet test --thorough --scripts
