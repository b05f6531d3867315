// Checks a run's comparisons against each other, by the plan's free fit. All amounts are in
// nanograms.
part proofs/findings

import big { Integer }
import ./comparison { Comparison }
import ./cycles { Difference }
import ./least_squares { System, exceeds, is_above, is_among_worst }
import ./plan { Masses, Plan }
import ./rounding { root_rounded_up }

// A comparison disagrees if it's more standard deviations than this from what the rest predict.
// Noise alone does that to about one in 16,000.
const allowed_deviations = 4

// A comparison is only weakly checked if an error of this many standard deviations in it would fall
// short of that limit.
const weak_deviations = 40

// A weak comparison is one that the rest of the plan can barely check, and an unchecked one is one
// that it says nothing about.
pub type Verdict = ok | weak | unchecked | repeat

// `residual` is the measured difference, less the best fit to the comparisons alone. `detectable`
// is the error, in this comparison alone, that would put it just at the limit for a repeat.
pub data Finding {
  comparison: Comparison,
  difference: Difference,
  residual: Integer,
  detectable: Integer?,
  verdict: Verdict,
}

// `variance` is that of one difference. In the result of a repeat, `repeated` has the indexes of
// the comparisons that it measured again.
pub fn findings_of(
  plan: Plan,
  differences: [Difference],
  variance: Size,
  repeated: [Size],
) -> List<Finding> {
  require differences.size == plan.comparisons.size

  // **Rule 8.** If the differences are true, the robot asks for no repeat, however wrong the
  // certificates are.
  claim every masses: Masses {
    if masses.match_differences(plan, differences) {
      every finding in result { finding.verdict is not :repeat }
    }
  }

  // **Rule 5.** The robot asks for a repeat exactly when some comparison is over four standard
  // deviations from what the rest predict.
  spec misfits = plan.free_fit.misfits(free_values(differences))
  claim result.size == misfits.size
  claim result.any(finding => finding.verdict is :repeat)
    == (any misfit in misfits { is_above(misfit, 16 * variance) })
  claim every i, finding in result {
    is_fair(finding.verdict, misfits, i, 16 * variance, repeated.size > 0)
  }

  // Unless it asks, no comparison that's called ok or weak is further than that from the fit,
  // apart from a nanogram of rounding.
  claim (any finding in result { finding.verdict is :repeat }) or every finding in result {
    if finding.verdict is :ok | :weak {
      finding.residual.value().abs() * (finding.residual.value().abs() - 1) <= 16 * variance
    }
  }

  // Each comparison that's checked has a detectable error, which is enough to reach that limit.
  // It's ok only if 40 standard deviations are enough too, and weak only if they aren't.
  claim every i, finding in result { (finding.detectable is none) == (misfits[i] is none) }
  claim every i, finding in result { is_rated(finding, plan.free_fit.value, i, variance) }

  values = free_values(differences)
  limit = allowed_deviations * allowed_deviations * variance
  residuals = plan.free_fit.residuals(values)
  squared_detectable = plan.free_fit.squared_detectable_errors(limit)
  suspects = suspects_in(plan.free_fit.value, values, limit, repeated)
  found = List.filled_by(differences.size, i => Finding {
    comparison: plan.comparisons[i],
    difference: differences[i],
    residual: residuals[i],
    detectable: squared_detectable[i].map(square => root_rounded_up(square)),
    verdict: if suspects.has(i) { :repeat } else { rating(squared_detectable[i], variance) },
  })

  proof truth_has_no_misfit(plan, differences, values, misfits)
  proof misfits_bound_residuals(plan.free_fit.value, values, misfits, residuals)
  prove every i, finding in found { is_rated(finding, plan.free_fit.value, i, variance) } by {
    if squared_detectable[i] is some(least) and finding.detectable is some(error) {
      plan.free_fit.reaches_from_least(i, least, 40 * 40 * variance, 16 * variance)
      plan.free_fit.reaches_from_least(i, least, error.value() * error.value(), 16 * variance)
    }
  }

  found
}

// Returns the differences as the free fit takes them, with nothing taken out for the standards.
fn free_values(differences: [Difference]) -> List<Int> { differences.map(each => each.mass) }

// Returns the indexes of the comparisons to repeat. One is off if its misfit is over the limit.
fn suspects_in(fit: System, values: [Int], limit: Size, repeated: [Size]) -> List<Int> {
  spec misfits = fit.misfits(values)
  claim (any i in 0..misfits.size { result.has(i) })
    == (any misfit in misfits { is_above(misfit, limit) })
  claim every i, misfit in misfits {
    if is_among_worst(misfits, i, limit) or (repeated.size > 0 and is_above(misfit, limit)) {
      result.has(i)
    }
  }

  doubts = doubts_after_repeat(fit, fit.misfits(values), limit, repeated)
  proof least_squares.has_a_worst(misfits, limit)
  fit.outliers(values, limit, doubts)
}

// Two bad comparisons can look just like one other, and repeating that one would never help. So if
// a repeat still disagrees, we ask for every comparison that's off, and not just the likeliest.
fn doubts_after_repeat(
  fit: System,
  misfits: [Integer?],
  limit: Size,
  repeated: [Size],
) -> List<Int> {
  if repeated.is_empty() { return [] }

  off = List
    .filled_by(misfits.size, i => i)
    .filter(i => { misfits[i] is some(misfit) and exceeds(misfit, limit) })

  // If all of those have just been measured again, the fault is likelier to be in the older ones
  // that check them. Each of these may be too little off to show.
  if off.is_empty() or not off.all(i => repeated.has(i)) { return off }
  off + fit.checks_on(off).filter(i => not repeated.has(Size(i)))
}

// Returns the verdict on a comparison that isn't a suspect, which says how well it was checked. The
// square has been rounded up, but that can't take it past a whole limit.
fn rating(squared_detectable: Integer?, variance: Size) -> Verdict {
  square = squared_detectable else return :unchecked
  if exceeds(square, weak_deviations * weak_deviations * variance) { :weak } else { :ok }
}

// ## For claims

spec fn is_rated(finding: Finding, fit: System, i: Int, variance: Int) -> Bool {
  error = finding.detectable else return finding.verdict is :unchecked | :repeat
  is_well_checked = fit.reaches(i, 40 * 40 * variance, 16 * variance)
  error.value() >= 0
    and fit.reaches(i, error.value() * error.value(), 16 * variance)
    and match finding.verdict {
      :ok => is_well_checked
      :weak => not is_well_checked
      :unchecked => false
      :repeat => true
    }
}

// The worst comparison is always asked for, with any that's about as bad, and after a repeat so is
// every one that disagrees. One that nothing checks is never called ok or weak.
spec fn is_fair(
  verdict: Verdict,
  misfits: [Integer?],
  i: Int,
  limit: Int,
  is_repeat: Bool,
) -> Bool {
  misfit = misfits.get(i) else return false
  match verdict {
    :repeat => true
    :unchecked => misfit is none
    :ok | :weak => misfit is not none
      and not is_among_worst(misfits, i, limit)
      and not (is_repeat and is_above(misfit, limit))
  }
}
