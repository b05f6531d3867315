import random
import ./fixtures {
  difference_of, draw_setup, draw_ladder, draw_near_gram, draw_plan, kilogram_set, plan_of, steel,
  subdivision,
}
import ./rack { Rack, Weight }
import ./report { Report, differences_of, report_of }
import ./units { gram }

fn Report.verdicts(self) -> List<Verdict> { @findings.map(finding => finding.verdict) }

test "a comparison may be four standard deviations off, and no more" {
  sign = each(1, -1)
  expect report_of("K:K K:K", [0, sign * 400]).verdicts() == [:ok, :ok]
  expect report_of("K:K K:K", [0, sign * 401]).verdicts() == [:ok, :repeat]
}

test "a detectable error is rounded up, unless it's already whole" {
  expect report_of("K:K", [0]).findings[0].detectable == Integer.from_int(400)

  // For either D:E, it's 400 times the root of 2, or 565.7.
  report = report_of("K:A+B+C+D A:B+C+D B:C B:D+E D:E D:E", [0, 0, 0, 0, 0, 0])
  expect report.findings[5].detectable == Integer.from_int(566)
}

test "a plan with nothing to spare is unchecked, and never called ok" {
  report = report_of("K:A+B+C+D A:B+C+D B:C B:D+E D:E D:E", [1, 99_999, 3, 4, 5, 6])
  expect report.verdicts() == [:unchecked, :unchecked, :unchecked, :unchecked, :ok, :ok]
}

// This plan has just one check, in which the first comparison counts nine times and each other
// once. So an error in one of those others shows in its residual as 1 part in 99 + `extra`.
fn star_plan(extra: Size) -> Plan {
  var rack = Rack()
  rack.place(Weight { ..steel(1, "S", 1), certified: gram })
  for i in 0..9 { rack.place(steel(2 + i, "A{i}", 1)) }
  for i in 0..8 { rack.place(steel(11 + i, "T{i}", 1)) }
  for i in 0..=extra { rack.place(steel(19 + i, "B{i}", 9)) }

  spokes = List.filled_by(8, i => "A{i + 1}:A0") + List.filled_by(8, i => "T{i}:S")
  chain = List.filled_by(extra, i => "B{i + 1}:B{i}")
  first = List.filled_by(8, i => "T{i}").join("+")
  last = List.filled_by(9, i => "A{i}").join("+")
  plan_of(rack, "A0:S {(spokes + chain).join(" ")} B0:S+{first} B{extra}:{last}")
}

test "a comparison is ok at exactly 40 standard deviations, and weak beyond" {
  // With the second variance, 40 standard deviations are 4,000.8 ng, which is rounded up.
  (variance, detectable) = each((10_000, 4_000), (10_004, 4_001))
  exact = Report(star_plan(1), differences_of(List.filled(20, 0)), variance)
  expect exact.findings[1].detectable == Integer.from_int(detectable)
  expect exact.verdicts() == List.filled(20, Verdict.ok)

  beyond = Report(star_plan(2), differences_of(List.filled(21, 0)), variance)
  expect beyond.verdicts() == List.filled(1, Verdict.ok) + List.filled(20, Verdict.weak)
}

test "in the usual plan, any one bad comparison is asked for" {
  bad = each(0..10)
  masses =
    List.filled_by(10, i => (if i < 2 { 42_000 } else { 0 }) + (if i == bad { 5_000 } else { 0 }))

  // A pair shares the blame if each is the other's only check. Just two comparisons involve K, two
  // set A against its parts, and two set 200 g against 100 g and 100 g.
  asked = report_of(subdivision, masses).to_repeat()
  expect asked == match bad {
    0 | 1 => [0, 1]
    2 | 3 => [2, 3]
    7 | 8 => [7, 8]
    else => [bad]
  }
}

test "if what was just repeated is all that's off, the older ones that check it are asked for" {
  // Of the first four, only the last is off. The other five have no bearing on them.
  plan = plan_of(kilogram_set(), "{"K:A+B+C+D ".repeat(4)}A:B+C+D B:C B:D+E D:E D:E")
  masses: List<Int> = [900, 900, 900, 0, 0, 0, 0, 0, 0]
  differences = differences_of(masses)
  expect Report(plan, differences, 100 * 100, repeated: [3]).to_repeat() == [0, 1, 2, 3]
  expect Report(plan, differences, 100 * 100, repeated: [1, 3]).to_repeat() == [0, 2, 3]
  expect Report(plan, differences, 100 * 100, repeated: [0]).to_repeat() == [3]
  expect Report(plan, differences, 100 * 100, repeated: [0, 1, 2, 3]).to_repeat() == [3]
}

// Fits these equations afresh. An unknown that they leave open is dropped, which changes no misfit.
fn misfits_among(rows: [List<Int>], values: [Int]) -> List<Integer?> {
  system = System(rows, rows.first()?.size else 0) catch e {
    open = e.unknowns[0]
    return misfits_among(rows.map(row => row[..open] + row[open + 1..]), values)
  }

  system.misfits(values)
}

fn draw_repeated(edit rng: random.Rng, count: Size) -> List<Size> {
  is_repeat = rng.below(2) == 0
  List<Size>.filled_by(count, i => i).filter(_ => is_repeat and rng.below(2) == 0)
}

// The differences scatter by about as much as is allowed, where verdicts are hardest to get right.
test "a comparison is ok or weak only if the other such bear it out, or else it isn't off" (
  seed: Int,
) {
  is_ladder = each(false, true)
  var rng = random.new(seed)
  limit = 16 * 100
  for _ in 0..100 {
    plan = if is_ladder { draw_ladder(edit rng) } else { draw_plan(edit rng) }
    values = plan.comparisons.map(_ => rng.below(141) - 70)
    differences = differences_of(values)
    repeated = draw_repeated(edit rng, values.size)
    verdicts = Report(plan, differences, 100, repeated).verdicts()

    passed = List.filled_by(values.size, i => i).filter(i => verdicts[i] is :ok | :weak)
    among_all = plan.anchored_fit.misfits(values)
    among_passed =
      misfits_among(passed.map(i => plan.anchored_fit.rows[i]), passed.map(i => values[i]))
    for at, i in passed {
      expect (among_passed[at] else among_all[i]) is some(misfit)
        and not least_squares.exceeds(misfit, limit)
    }
  }
}

test "an error is asked for if it's twice the detectable, or 41 deviations in an ok comparison" (
  seed: Int,
) {
  var rng = random.new(seed)
  plan = if each(false, true) { draw_ladder(edit rng) } else { draw_plan(edit rng) }
  truth = plan.unknowns().map(_ => rng.below(20_001) - 10_000)
  sound = plan.anchored_fit.rows.map(row => List.filled_by(row.size, j => row[j] * truth[j]).sum())
  deviation = 2 + rng.below(100)
  for i, finding in Report(plan, differences_of(sound), deviation * deviation).findings {
    detectable = finding.detectable?.to_int() else continue
    var errors: List<Int> = [2 * detectable, -2 * detectable - rng.below(1_000_000)]
    if finding.verdict is :ok { errors.push(41 * deviation) }
    for error in errors {
      spoiled = List.filled_by(sound.size, at => sound[at] + if at == i { error } else { 0 })
      expect Report(plan, differences_of(spoiled), deviation * deviation).to_repeat().has(Size(i))
    }
  }
}

test "a drawn ladder often has weak comparisons, and often has none" {
  var rng = random.new(1), with_weak = 0
  for _ in 0..100 {
    plan = draw_ladder(edit rng)
    report = Report(plan, differences_of(plan.comparisons.map(_ => 0)), 100)
    if report.verdicts().has(:weak) { with_weak += 1 }
  }

  expect 20 <= with_weak <= 80
}

// ## Standards

// All that a report says of each comparison.
fn Report.checks(self) -> List<(Integer, Integer?, Verdict)> {
  @findings.map(finding => (finding.residual, finding.detectable, finding.verdict))
}

test "no certified mass changes what's said of a comparison, and nor does having one" (seed: Int) {
  var rng = random.new(seed)
  for _ in 0..10 {
    var setup = draw_setup(edit rng)
    plan = setup.plan()
    differences = plan.comparisons.map(_ => difference_of(rng.below(141) - 70))
    repeated = draw_repeated(edit rng, differences.size)
    for edit weight in setup.weights {
      if weight.certified is not none or rng.below(3) == 0 {
        weight.certified = draw_near_gram(edit rng)
      }
    }

    expect Report(setup.plan(), differences, 100, repeated).checks()
      == Report(plan, differences, 100, repeated).checks()
  }
}

test "comparisons are checked by a fit in which every weight is an unknown" (seed: Int) {
  var rng = random.new(seed)
  setup = draw_setup(edit rng)
  plan = setup.plan()
  rows = plan.comparisons.map(each => setup.weights.map(weight => {
    each.net(other => Int(other.name == weight.name))
  }))

  values = rows.map(_ => rng.below(141) - 70)
  expect plan.free_fit.misfits(values) == misfits_among(rows, values)
}
