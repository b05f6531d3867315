import ./fixtures { difference_of, kilogram_set, plan_of }

pub fn differences_of(masses: [Int]) -> List<Difference> { masses.map(difference_of) }

pub fn report_of(plan: Str, masses: [Int]) -> Report {
  Report(plan_of(kilogram_set(), plan), differences_of(masses), 100 * 100)
}

test "a kilogram is carried down to its parts" {
  // K is 42,000 ng heavy. These are the differences if A to E are 11, -7, 5, 3 and -2 ng heavy.
  report = report_of("K:A+B+C+D A:B+C+D B:C B:D+E D:E", [41_988, 10, -12, -8, 5])
  expect report.masses.map(fitted => "{fitted.weight.name} {fitted.correction}")
    == ["A 11", "B -7", "C 5", "D 3", "E -2"]
  expect "{report.masses[0].mass()}" == "500000000011"
  expect report.findings.all(finding => finding.residual.is_zero())

  // A is half the sum of two differences, so its deviation is 100 ng over the root of 2.
  expect "{report.masses[0].uncertainty}" == "70"
}

test "it makes no difference which load the standard is in" {
  report = report_of("A+B+C+D:K A:B+C+D B:C B:D+E D:E", [-41_988, 10, -12, -8, 5])
  expect "{report.masses[0].correction}" == "11"
}

expect variance(200, 4) == 10_004
