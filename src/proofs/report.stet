// What a report's masses depend on.
part of report

// True masses that are as certified solve the anchored fit's equations exactly.
proof fn truth_solves_anchored_fit(plan: Plan, differences: [Difference], values: [Int]) {
  require differences.size == plan.comparisons.size, values == anchored_values(plan, differences)
  claim every masses: Masses {
    if masses.match_differences(plan, differences) and masses.match_certificates(plan) {
      plan.anchored_fit.is_solved_by(Solution { unknowns: plan.corrections_in(masses) }, values)
    }
  } by {
    prove every i, row in plan.anchored_fit.rows {
      values[i] == least_squares.value_of(row, plan.corrections_in(masses))
    } by {
      plan.equation_holds(masses, i)
    }
  }
}

// An unknown's mass depends only on the comparisons that move it.
pub proof fn mass_ignores_the_rest(
  plan: Plan,
  one: [Difference],
  other: [Difference],
  variance: Size,
  repeated: [Size],
  j: Int,
) {
  require one.size == plan.comparisons.size, other.size == plan.comparisons.size
  require 0 <= j < plan.unknowns().size
  claim if Report(plan, one, variance, repeated) returns first
      and Report(plan, other, variance, repeated) returns second
      and (every i in 0..one.size { one[i] == other[i] or not plan.anchored_fit.moves(i, j) }) {
    first.masses[j].correction.value() == second.masses[j].correction.value()
  }

  if Report(plan, one, variance, repeated) returns first
      and Report(plan, other, variance, repeated) returns second
      and (every i in 0..one.size { one[i] == other[i] or not plan.anchored_fit.moves(i, j) }) {
    plan.anchored_fit.fit_ignores_the_rest(
      anchored_values(plan, one),
      anchored_values(plan, other),
      j,
      first.masses[j].correction.value(),
      second.masses[j].correction.value(),
    )
  }
}
