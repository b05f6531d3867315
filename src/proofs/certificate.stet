// What a customer can rely on when a weight passes.
part of certificate

// **Rule 9.** A weight that passes is within its tolerance, at either end of its uncertainty.
pub proof fn pass_is_within_tolerance(
  draft: Draft,
  register: Register,
  air_ppm: Ppm,
  j: Int,
  mass: Int,
) {
  require 0 <= j < draft.report.masses.size
  claim if draft.certify(register, air_ppm) returns entries
      and entries[j].verdict is :pass
      and (mass - entries[j].mass.value()).abs() <= entries[j].expanded.value() {
    weight = draft.report.masses[j].weight
    register.get(weight.serial)?.tolerance is some(tolerance)
      and (mass - weight.nominal).abs() <= tolerance
  }
}

// **Rule 9.** Its mass would be just the same, however wrong the comparisons that aren't ok were.
pub proof fn pass_rests_on_ok_comparisons(
  plan: Frozen<Plan>,
  register: Register,
  differences: [Difference],
  spoiled: [Difference],
  variance: Size,
  repeated: [Size],
  air_ppm: Ppm,
  j: Int,
) {
  require differences.size == plan.comparisons.size, spoiled.size == plan.comparisons.size
  require 0 <= j < plan.unknowns().size
  claim if Report(plan.value, differences, variance, repeated) returns sound
      and Report(plan.value, spoiled, variance, repeated) returns other
      and Draft(plan, sound) returns draft
      and draft.certify(register, air_ppm) returns entries
      and entries[j].verdict is :pass
      and (every i, finding in sound.findings {
        finding.verdict is not :ok or spoiled[i] == differences[i]
      }) {
    other.masses[j].correction.value() == sound.masses[j].correction.value()
  }

  report.mass_ignores_the_rest(plan.value, differences, spoiled, variance, repeated, j)
}
