import random
import ./details { Details }
import ./fixtures { difference_of, draw_setup, draw_ladder, draw_plan, kilogram_set, plan_of }

fn verdict_of(error: Int, expanded: Int, tolerance: Mass?) -> Verdict {
  judge(Integer.from_int(error), Integer.from_int(expanded), tolerance)
}

test "a weight passes or fails only if all of its uncertainty is on that side of the tolerance" {
  error = each(100, -100)
  expect verdict_of(error, 10, 110) == :pass
  expect verdict_of(error, 10, 109) == :undecided
  expect verdict_of(error, 10, 90) == :undecided
  expect verdict_of(error, 10, 89) == :fail
  expect verdict_of(error, 10, none) == :measured
}

test "an uncertainty over a third of the tolerance stops a pass, but not a fail" {
  expect verdict_of(0, 10, 30) == :pass
  expect verdict_of(0, 10, 29) == :undecided
  expect verdict_of(40, 10, 29) == :fail
}

fn expanded_of(figures: [Int]) -> Text {
  [balance, standards, volumes, air] = figures.map(Integer.from_int) else panic("there are four")
  "{expand(Budget { balance, standards, volumes, air })}"
}

test "the expanded uncertainty is doubled before it's rounded up" {
  expect expanded_of([1, 2, 4, 10]) == "22"
  expect expanded_of([1, 1000, 0, 0]) == "2001"
}

// Gives each of the plan's weights its uncertainties, and each unknown a tolerance.
fn full_register(plan: Plan) -> Register {
  Map.of(plan.weights, weight => {
    is_standard = weight.certified is not none
    details = Details {
      certified_uncertainty: if is_standard { 10 * units.microgram } else { none },
      volume_uncertainty: 0,
      tolerance: if is_standard { none } else { units.milligram },
    }

    (weight.serial, details)
  })
}

fn certify(plan: Plan, register: Register, report: Report, air_ppm: Ppm) -> List<Entry> {
  Draft(Frozen.of(plan), report).certify(register, air_ppm)
}

test "provisional masses get no certificate, and that's said before what the weights lack" {
  plan = plan_of(kilogram_set(), "K:K")
  register = kilogram_set().register.value
  expect certify(
    plan,
    register,
    Report(plan, [difference_of(41)], 100),
    200,
  ) fails Refusal.provisional
  expect certify(
    plan,
    register,
    Report(plan, [difference_of(40)], 100),
    200,
  ) fails Refusal.no_uncertainty(["K"])
}

test "a weight is unverified exactly if a huge error in a weak or unchecked comparison moves it" (
  seed: Int,
) {
  var rng = random.new(seed)
  plan = match each(0..3) {
    0 => draw_plan(edit rng)
    1 => draw_ladder(edit rng)
    else => draw_setup(edit rng).plan()
  }

  report = Report(plan, plan.comparisons.map(_ => difference_of(0)), 100)
  var expected = plan.unknowns().map(_ => Verdict.pass)
  for i, finding in report.findings {
    if finding.verdict is :ok { continue }
    spoiled =
      List.filled_by(report.findings.size, at => difference_of(if at == i { 1 << 60 } else { 0 }))
    for j, fitted in Report(plan, spoiled, 100).masses {
      if fitted.correction != report.masses[j].correction { expected[j] = :unverified }
    }
  }

  expect certify(plan, full_register(plan), report, 200).map(entry => entry.verdict) == expected
}
