import random
import ./fixtures { draw_plan, kilogram_set, plan_of, subdivision }

fn report_of(plan: Str, masses: [Int]) -> Report {
  differences = masses.map(mass => Difference { mass, air_correction: 0 })
  Report(plan_of(kilogram_set(), plan), differences, 100 * 100)
}

test "a kilogram is carried down to its parts" {
  // K is 42,000 ng heavy. These are the differences if A to E are 11, -7, 5, 3 and -2 ng heavy.
  report = report_of("K:A+B+C+D A:B+C+D B:C B:D+E D:E", [41_988, 10, -12, -8, 5])
  expect report.masses.map(fitted => "{fitted.weight.name} {fitted.correction}")
    == ["A 11", "B -7", "C 5", "D 3", "E -2"]
  expect "{report.masses[0].mass()}" == "500000000011"
  expect report.findings.all(finding => finding.residual.is_zero())

  // A is half the sum of two differences, so its deviation is 100 ng over the root of 2.
  expect "{report.masses[0].uncertainty}" == "70"
}

test "it makes no difference which load the standard is in" {
  report = report_of("A+B+C+D:K A:B+C+D B:C B:D+E D:E", [-41_988, 10, -12, -8, 5])
  expect "{report.masses[0].correction}" == "11"
}

expect variance(200, 4) == 10_004

fn Report.verdicts(self) -> List<Verdict> { @findings.map(finding => finding.verdict) }

test "a comparison may be four standard deviations off, and no more" {
  sign = each(1, -1)
  expect report_of("K:K K:K", [0, sign * 400]).verdicts() == [:ok, :ok]
  expect report_of("K:K K:K", [0, sign * 401]).verdicts() == [:ok, :repeat]
}

test "a detectable error is rounded up, unless it's already whole" {
  expect report_of("K:K", [0]).findings[0].detectable == Integer.from_int(400)

  // For either D:E, it's 400 times the root of 2, or 565.7.
  report = report_of("K:A+B+C+D A:B+C+D B:C B:D+E D:E D:E", [0, 0, 0, 0, 0, 0])
  expect report.findings[5].detectable == Integer.from_int(566)
}

test "a root is rounded up, however large it is" (low: u32, power: u8) {
  root = Integer.from_int(low).add_int(2).shl(power)
  expect root_rounded_up(root.mul(root).sub_int(1)) == root
  expect root_rounded_up(root.mul(root)) == root
  expect root_rounded_up(root.mul(root).add_int(1)) == root.add_int(1)
}

test "a plan with nothing to spare is unchecked, and never called ok" {
  report = report_of("K:A+B+C+D A:B+C+D B:C B:D+E D:E D:E", [1, 99_999, 3, 4, 5, 6])
  expect report.verdicts() == [:unchecked, :unchecked, :unchecked, :unchecked, :ok, :ok]
}

test "in the usual plan, any one bad comparison is asked for" {
  bad = each(0..10)
  masses =
    List.filled_by(10, i => (if i < 2 { 42_000 } else { 0 }) + (if i == bad { 5_000 } else { 0 }))

  // A pair shares the blame if each is the other's only check. Just two comparisons involve K, two
  // set A against its parts, and two set 200 g against 100 g and 100 g.
  asked = report_of(subdivision, masses).to_repeat()
  expect asked == match bad {
    0 | 1 => [0, 1]
    2 | 3 => [2, 3]
    7 | 8 => [7, 8]
    else => [bad]
  }
}

test "if what was just repeated is all that's off, the older ones that check it are asked for" {
  // Of the first four, only the last is off. The other five have no bearing on them.
  plan = plan_of(kilogram_set(), "{"K:A+B+C+D ".repeat(4)}A:B+C+D B:C B:D+E D:E D:E")
  masses: List<Int> = [900, 900, 900, 0, 0, 0, 0, 0, 0]
  differences = masses.map(mass => Difference { mass, air_correction: 0 })
  expect Report(plan, differences, 100 * 100, repeated: [3]).to_repeat() == [0, 1, 2, 3]
  expect Report(plan, differences, 100 * 100, repeated: [1, 3]).to_repeat() == [0, 2, 3]
  expect Report(plan, differences, 100 * 100, repeated: [0]).to_repeat() == [3]
  expect Report(plan, differences, 100 * 100, repeated: [0, 1, 2, 3]).to_repeat() == [3]
}

// Fits these equations afresh. An unknown that they leave open is dropped, which changes no misfit.
fn misfits_among(rows: [List<Int>], values: [Int]) -> List<Integer?> {
  system = System(rows, rows.first()?.size else 0) catch e {
    open = e.unknowns[0]
    return misfits_among(rows.map(row => row[..open] + row[open + 1..]), values)
  }

  system.misfits(values)
}

// The differences scatter by about as much as is allowed, where verdicts are hardest to get right.
test "a comparison is ok only if the other ok ones bear it out, or else it isn't off" (seed: Int) {
  var rng = random.new(seed)
  limit = 16 * 100
  for _ in 0..100 {
    plan = draw_plan(edit rng)
    values = plan.comparisons.map(_ => rng.below(141) - 70)
    differences = values.map(mass => Difference { mass, air_correction: 0 })
    is_repeat = rng.below(2) == 0
    repeated =
      List<Size>.filled_by(values.size, i => i).filter(_ => is_repeat and rng.below(2) == 0)
    verdicts = Report(plan, differences, 100, repeated).verdicts()

    passed = List.filled_by(values.size, i => i).filter(i => verdicts[i] is :ok)
    among_all = plan.system.misfits(values)
    among_passed = misfits_among(passed.map(i => plan.system.rows[i]), passed.map(i => values[i]))
    for at, i in passed {
      expect (among_passed[at] else among_all[i]) is some(misfit)
        and not least_squares.exceeds(misfit, limit)
    }
  }
}
