// Works out what a run's differences say about the masses. All amounts are in nanograms.
part proofs/report

import big { Integer }
import ./cycles { Difference }
import ./findings { Finding, findings_of }
import ./least_squares { Solution }
import ./offsets { Offset, offsets_of }
import ./plan { Masses, Plan }
import ./rack { Weight }
import ./robot { CycleCount }

// Rounding to nanograms can move a difference by up to 2, even on a balance with no noise.
const rounding_variance = 2 * 2

// `correction` is the mass less the nominal mass, and `uncertainty` is its standard deviation.
pub data Fitted { weight: Frozen<Weight>, correction: Integer, uncertainty: Integer }

pub fn Fitted.mass(self) -> Integer {
  claim result.value() == @weight.nominal + @correction.value()

  @correction.add_int(@weight.nominal)
}

pub data Report { findings: List<Finding>, masses: List<Fitted>, offsets: List<Offset> }

// Returns the indexes of the comparisons that the robot asks to repeat.
pub fn Report.to_repeat(self) -> List<Size> {
  claim every i, finding in @findings { result.has(i) == (finding.verdict is :repeat) }

  List<Size>.filled_by(@findings.size, i => i).filter(i => @findings[i].verdict is :repeat)
}

// The variance of one difference. A cycle subtracts the mean of two readings from the mean of two
// others, so it's as noisy as a single reading.
pub fn variance(noise: Size, cycle_count: CycleCount) -> Size {
  claim result > 0

  noise * noise / cycle_count + rounding_variance
}

// In the result of a repeat, `repeated` has the indexes of the comparisons that it measured again.
pub fn Report.new(
  plan: Plan,
  differences: [Difference],
  variance: Size,
  repeated: [Size] = [],
) -> Report {
  require differences.size == plan.comparisons.size

  // It has what the checks found, a mass for each of the plan's unknowns, and that plan's offsets.
  claim identical(result.findings, findings_of(plan, differences, variance, repeated))
  claim are_fitted(result.masses, plan, anchored_values(plan, differences))
  claim every offset in result.offsets { offset.is_of(plan) }

  // **Rule 4.** If the differences and the certificates are true, then so is every mass.
  claim every masses: Masses {
    if masses.match_differences(plan, differences) and masses.match_certificates(plan) {
      every fitted in result.masses {
        fitted.correction.value() == masses.correction(fitted.weight)
      }
    }
  }

  values = anchored_values(plan, differences)
  proof truth_solves_anchored_fit(plan, differences, values)
  Report {
    findings: findings_of(plan, differences, variance, repeated),
    masses: fit_masses(plan, values, variance),
    offsets: offsets_of(plan, values, variance),
  }
}

// The values are those of the anchored fit.
fn fit_masses(plan: Plan, values: [Int], variance: Size) -> List<Fitted> {
  unknowns = plan.unknowns()
  corrections = plan.anchored_fit.solve(values)
  uncertainties = plan.anchored_fit.standard_deviations(variance)
  List.filled_by(unknowns.size, j => Fitted {
    weight: unknowns[j],
    correction: corrections[j],
    uncertainty: uncertainties[j],
  })
}

// Returns the differences as the anchored fit takes them, with the standards taken out. The nominal
// masses cancel, so that leaves just the unknowns' corrections.
fn anchored_values(plan: Plan, differences: [Difference]) -> List<Int> {
  List.filled_by(
    differences.size,
    i => differences[i].mass - plan.comparisons[i].net(known_correction),
  )
}

fn known_correction(weight: Weight) -> Int {
  if weight.certified is some(mass) { mass - weight.nominal } else { 0 }
}

// ## For claims

// True if these are the plan's unknowns, as the anchored fit gives them for these values.
spec fn are_fitted(masses: [Fitted], plan: Plan, values: [Int]) -> Bool {
  masses.size == plan.unknowns().size and every j, fitted in masses {
    fitted.weight == plan.unknowns()[j]
      and plan.anchored_fit.is_fit(values, j, fitted.correction.value())
  }
}
