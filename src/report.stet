// Works out what a run's differences say about the masses. All amounts are in nanograms.
part proofs/report

import big { Integer }
import ./comparison { Comparison }
import ./cycles { Difference }
import ./least_squares { Solution, System, is_above, is_among_worst }
import ./offsets { Offset, offsets_of }
import ./plan { Masses, Plan }
import ./rack { Weight }
import ./robot { CycleCount }
import ./rounding { root_rounded_up }

// Rounding to nanograms can move a difference by up to 2, even on a balance with no noise.
const rounding_variance = 2 * 2

// A comparison disagrees if it's more standard deviations than this from what the rest predict.
// Noise alone does that to about one in 16,000.
const allowed_deviations = 4

// A comparison is only weakly checked if an error of this many standard deviations in it would fall
// short of that limit.
const weak_deviations = 40

// A weak comparison is one that the rest of the plan can barely check, and an unchecked one is one
// that it says nothing about.
pub type Verdict = ok | weak | unchecked | repeat

// `residual` is the measured difference, less the best fit to the comparisons alone. `detectable`
// is the error, in this comparison alone, that would put it just at the limit for a repeat.
pub data Finding {
  comparison: Comparison,
  difference: Difference,
  residual: Integer,
  detectable: Integer?,
  verdict: Verdict,
}

// `correction` is the mass less the nominal mass, and `uncertainty` is its standard deviation.
pub data Fitted { weight: Frozen<Weight>, correction: Integer, uncertainty: Integer }

pub fn Fitted.mass(self) -> Integer {
  claim result.value() == @weight.nominal + @correction.value()

  @correction.add_int(@weight.nominal)
}

pub data Report { findings: List<Finding>, masses: List<Fitted>, offsets: List<Offset> }

// Returns the indexes of the comparisons that the robot asks to repeat.
pub fn Report.to_repeat(self) -> List<Size> {
  claim every i, finding in @findings { result.has(i) == (finding.verdict is :repeat) }

  List<Size>.filled_by(@findings.size, i => i).filter(i => @findings[i].verdict is :repeat)
}

// The variance of one difference. A cycle subtracts the mean of two readings from the mean of two
// others, so it's as noisy as a single reading.
pub fn variance(noise: Size, cycle_count: CycleCount) -> Size {
  claim result > 0

  noise * noise / cycle_count + rounding_variance
}

// In the result of a repeat, `repeated` has the indexes of the comparisons that it measured again.
pub fn Report.new(
  plan: Plan,
  differences: [Difference],
  variance: Size,
  repeated: [Size] = [],
) -> Report {
  require differences.size == plan.comparisons.size

  // It has a mass for each of the plan's unknowns.
  claim result.masses.size == plan.unknowns().size
  claim every j, fitted in result.masses { fitted.weight == plan.unknowns()[j] }
  claim every j, fitted in result.masses {
    plan.anchored_fit.is_fit(anchored_values(plan, differences), j, fitted.correction.value())
  }

  // **Rule 4.** If the differences and the certificates are true, then so is every mass.
  claim every masses: Masses {
    if explain(masses, plan, differences) {
      every fitted in result.masses {
        fitted.correction.value() == masses.correction(fitted.weight)
      }
    }
  }

  // **Rule 8.** If the differences are true, the robot asks for no repeat, however wrong the
  // certificates are.
  claim every masses: Masses {
    if are_true(differences, plan, masses) {
      every finding in result.findings { finding.verdict is not :repeat }
    }
  }

  // **Rule 5.** The robot asks for a repeat exactly when some comparison is over four standard
  // deviations from what the rest predict.
  spec misfits = plan.free_fit.misfits(free_values(differences))
  claim result.findings.size == misfits.size
  claim result.findings.any(finding => finding.verdict is :repeat)
    == (any misfit in misfits { is_above(misfit, 16 * variance) })
  claim every i, finding in result.findings {
    is_fair(finding.verdict, misfits, i, 16 * variance, repeated.size > 0)
  }

  // Unless it asks, no comparison that's called ok or weak is further than that from the fit,
  // apart from a nanogram of rounding.
  claim (any finding in result.findings { finding.verdict is :repeat })
    or every finding in result.findings {
      if finding.verdict is :ok | :weak {
        finding.residual.value().abs() * (finding.residual.value().abs() - 1) <= 16 * variance
      }
    }

  // Each comparison that's checked has a detectable error, which is enough to reach that limit.
  // It's ok only if 40 standard deviations are enough too, and weak only if they aren't.
  claim every i, finding in result.findings { (finding.detectable is none) == (misfits[i] is none) }

  claim every i, finding in result.findings { is_rated(finding, plan.free_fit.value, i, variance) }

  values = anchored_values(plan, differences)
  prove every masses: Masses {
    if explain(masses, plan, differences) {
      plan.anchored_fit.is_solved_by(Solution { unknowns: plan.corrections_in(masses) }, values)
    }
  } by {
    prove every i, row in plan.anchored_fit.rows {
      values[i] == least_squares.value_of(row, plan.corrections_in(masses))
    } by {
      plan.equation_holds(masses, i)
    }
  }

  unknowns = plan.unknowns()
  corrections = plan.anchored_fit.solve(values)
  uncertainties = plan.anchored_fit.standard_deviations(variance)

  measured = free_values(differences)
  prove every masses: Masses {
    if are_true(differences, plan, masses) {
      every misfit in misfits { not is_above(misfit, 0) }
    }
  } by {
    plan.truth_is_sound(masses)
    prove measured == plan.differences_in(masses)
    plan.free_fit.sound_values_fit(measured, misfits)
  }

  residuals = plan.free_fit.residuals(measured)
  squared_detectable = plan.free_fit.squared_detectable_errors(misfit_limit(variance))
  verdicts = judge(plan.free_fit.value, measured, variance, repeated)
  prove every i, each in misfits {
    if each is some(misfit) {
      residuals[i].value().abs() * (residuals[i].value().abs() - 1) <= misfit.value()
    }
  } by {
    if each is some(misfit) {
      plan.free_fit.misfit_bounds_residual(measured, i, misfit, residuals[i])
    }
  }

  findings = List.filled_by(differences.size, i => Finding {
    comparison: plan.comparisons[i],
    difference: differences[i],
    residual: residuals[i],
    detectable: squared_detectable[i].map(square => root_rounded_up(square)),
    verdict: qualify(verdicts[i], squared_detectable[i], variance),
  })

  prove every i, finding in findings { is_rated(finding, plan.free_fit.value, i, variance) } by {
    if squared_detectable[i] is some(least) and finding.detectable is some(error) {
      plan.free_fit.reaches_from_least(i, least, 40 * 40 * variance, 16 * variance)
      plan.free_fit.reaches_from_least(i, least, error.value() * error.value(), 16 * variance)
    }
  }

  Report {
    findings,
    masses: List.filled_by(unknowns.size, j => Fitted {
      weight: unknowns[j],
      correction: corrections[j],
      uncertainty: uncertainties[j],
    }),
    offsets: offsets_of(plan, values, variance),
  }
}

// The free fit takes the differences as they are.
fn free_values(differences: [Difference]) -> List<Int> { differences.map(each => each.mass) }

// The anchored fit takes the standards out of them first. The nominal masses cancel, so that leaves
// just the unknowns' corrections.
fn anchored_values(plan: Plan, differences: [Difference]) -> List<Int> {
  List.filled_by(
    differences.size,
    i => differences[i].mass - plan.comparisons[i].net(known_correction),
  )
}

fn judge(system: System, values: [Int], variance: Size, repeated: [Size]) -> List<Verdict> {
  spec misfits = system.misfits(values)
  claim result.size == misfits.size and not result.has(:weak)
  claim result.has(:repeat) == (any misfit in misfits { is_above(misfit, 16 * variance) })
  claim every i, verdict in result {
    is_fair(verdict, misfits, i, 16 * variance, repeated.size > 0)
  }

  limit = misfit_limit(variance)
  found = system.misfits(values)

  // Two bad comparisons can look just like one other, and repeating that one would never help. So
  // if a repeat still disagrees, we ask for every comparison that's off, and not just the
  // likeliest.
  var doubts = List.filled_by(found.size, i => i).filter(i => {
    not repeated.is_empty() and found[i] is some(misfit) and least_squares.exceeds(misfit, limit)
  })

  // If all of those have just been measured again, the fault is likelier to be in the older ones
  // that check them. Each of these may be too little off to show.
  if not doubts.is_empty() and doubts.all(i => repeated.has(i)) {
    doubts += system.checks_on(doubts).filter(i => not repeated.has(Size(i)))
  }

  var verdicts = found.map(misfit => if misfit is none { Verdict.unchecked } else { :ok })
  proof least_squares.has_a_worst(misfits, limit)
  for index in system.outliers(values, limit, doubts) { verdicts[index] = :repeat }

  verdicts
}

// Turns ok into weak if only a very large error could have been detected. The square has been
// rounded up, but that can't take it past a whole limit.
fn qualify(verdict: Verdict, squared_detectable: Integer?, variance: Size) -> Verdict {
  is_barely_checked = squared_detectable is some(square)
    and least_squares.exceeds(square, weak_deviations * weak_deviations * variance)
  if verdict is :ok and is_barely_checked { :weak } else { verdict }
}

fn misfit_limit(variance: Size) -> Int { allowed_deviations * allowed_deviations * variance }

fn known_correction(weight: Weight) -> Int {
  if weight.certified is some(mass) { mass - weight.nominal } else { 0 }
}

// ## For claims

spec fn explain(masses: Masses, plan: Plan, differences: [Difference]) -> Bool {
  differences.size == plan.comparisons.size and every i, comparison in plan.comparisons {
    masses.are_as_certified(comparison) and differences[i].mass == masses.difference(comparison)
  }
}

spec fn are_true(differences: [Difference], plan: Plan, masses: Masses) -> Bool {
  differences.size == plan.comparisons.size and every i, comparison in plan.comparisons {
    differences[i].mass == masses.difference(comparison)
  }
}

spec fn is_rated(finding: Finding, system: System, i: Int, variance: Int) -> Bool {
  error = finding.detectable else return finding.verdict is :unchecked | :repeat
  is_well_checked = system.reaches(i, 40 * 40 * variance, 16 * variance)
  error.value() >= 0
    and system.reaches(i, error.value() * error.value(), 16 * variance)
    and match finding.verdict {
      :ok => is_well_checked
      :weak => not is_well_checked
      :unchecked => false
      :repeat => true
    }
}

// The worst comparison is always asked for, with any that's about as bad, and after a repeat so is
// every one that disagrees. One that nothing checks is never called ok or weak.
spec fn is_fair(
  verdict: Verdict,
  misfits: [Integer?],
  i: Int,
  limit: Int,
  is_repeat: Bool,
) -> Bool {
  misfit = misfits.get(i) else return false
  match verdict {
    :repeat => true
    :unchecked => misfit is none
    :ok | :weak => misfit is not none
      and not is_among_worst(misfits, i, limit)
      and not (is_repeat and is_above(misfit, limit))
  }
}
