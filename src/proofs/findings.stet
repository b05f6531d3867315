// What the checks make of true differences, and of an error in just one comparison.
part of findings

proof fn truth_has_no_misfit(
  plan: Plan,
  differences: [Difference],
  values: [Int],
  misfits: [Integer?],
) {
  require values == free_values(differences), plan.free_fit.has_misfits(values, misfits)
  claim every masses: Masses {
    if masses.match_differences(plan, differences) {
      every misfit in misfits { not is_above(misfit, 0) }
    }
  } by {
    plan.truth_is_sound(masses)
    plan.free_fit.sound_values_fit(values, misfits)
  }
}

proof fn misfits_bound_residuals(
  fit: System,
  values: [Int],
  misfits: [Integer?],
  residuals: [Integer],
) {
  require fit.has_misfits(values, misfits), residuals == fit.residuals(values)
  claim every i, each in misfits {
    if each is some(misfit) {
      residuals[i].value().abs() * (residuals[i].value().abs() - 1) <= misfit.value()
    }
  } by {
    if each is some(misfit) { fit.misfit_bounds_residual(values, i, misfit, residuals[i]) }
  }
}

// One comparison's difference is off by `error`. The others are true, but the certificates needn't
// be.
pub spec data Fault { masses: Masses, index: Int, error: Int }

spec fn Fault.explains(self, plan: Plan, differences: [Difference]) -> Bool {
  differences.size == plan.comparisons.size
    and 0 <= @index < differences.size
    and every i, comparison in plan.comparisons {
      differences[i].mass == @masses.difference(comparison) + if i == @index { @error } else { 0 }
    }
}

// **Rule 7.** If a comparison is called ok, then an error of 40 standard deviations or more in it
// alone, as in `spoiled`, would have reached the limit for a repeat.
pub proof fn ok_is_well_checked(
  plan: Plan,
  differences: [Difference],
  variance: Size,
  repeated: [Size],
  fault: Fault,
  spoiled: [Difference],
) {
  require differences.size == plan.comparisons.size, fault.explains(plan, spoiled)
  require fault.error * fault.error >= 40 * 40 * variance
  claim if findings_of(plan, differences, variance, repeated) returns found
      and found[fault.index].verdict is :ok
      and free_values(spoiled) returns values
      and plan.free_fit.misfits(values) returns misfits {
    misfits[fault.index] is some(misfit) and misfit.value() >= 16 * variance
  }

  (i, error, limit) = (fault.index, fault.error, 16 * variance)
  if findings_of(plan, differences, variance, repeated) returns found
      and found[i].verdict is :ok
      and free_values(spoiled) returns values
      and plan.free_fit.misfits(values) returns misfits {
    fault_is_one_error(plan, spoiled, fault)
    plan.free_fit.reaches_further(i, 40 * 40 * variance, error * error, limit, 1)
    plan.free_fit.one_error_shows(
      plan.differences_in(fault.masses),
      values,
      misfits,
      i,
      error,
      limit,
    )
  }
}

// **Rule 5.** If one comparison alone is wrong, by twice what's detectable or more, the robot asks
// to repeat it. A run's variance is always positive.
pub proof fn large_error_is_asked_for(
  plan: Plan,
  differences: [Difference],
  variance: Size,
  repeated: [Size],
  fault: Fault,
) {
  require fault.explains(plan, differences), variance > 0
  claim if findings_of(plan, differences, variance, repeated) returns found
      and found[fault.index].detectable is some(detectable)
      and fault.error.abs() >= 2 * detectable.value() {
    found[fault.index].verdict is :repeat
  }

  (i, error, limit) = (fault.index, fault.error, 16 * variance)
  if findings_of(plan, differences, variance, repeated) returns found
      and found[i].detectable is some(detectable)
      and error.abs() >= 2 * detectable.value() {
    values = free_values(differences)
    misfits = plan.free_fit.misfits(values)
    fault_is_one_error(plan, differences, fault)
    plan.free_fit.twice_is_the_worst(
      plan.differences_in(fault.masses),
      values,
      misfits,
      i,
      error,
      detectable.value(),
      limit,
    )
  }
}

proof fn fault_is_one_error(plan: Plan, differences: [Difference], fault: Fault) {
  require fault.explains(plan, differences)
  claim if free_values(differences) returns values {
    plan.free_fit.has_one_error(plan.differences_in(fault.masses), values, fault.index, fault.error)
  }

  plan.truth_is_sound(fault.masses)
}

// **Rule 8.** Of all that a plan holds, what's said of its comparisons depends only on its free
// fit.
pub proof fn findings_go_by_the_free_fit(
  one: Plan,
  other: Plan,
  differences: [Difference],
  variance: Size,
  repeated: [Size],
) {
  require identical(one.free_fit, other.free_fit), differences.size == one.comparisons.size
  claim if findings_of(one, differences, variance, repeated) returns first
      and findings_of(other, differences, variance, repeated) returns second {
    every i in 0..differences.size {
      first[i].verdict == second[i].verdict
        and first[i].residual == second[i].residual
        and first[i].detectable == second[i].detectable
    }
  }
}
