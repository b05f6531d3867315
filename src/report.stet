// Works out what a run's differences say about the masses. All amounts are in nanograms.
import big { Integer }
import ./comparison { Comparison }
import ./cycles { Difference }
import ./least_squares { Solution, System }
import ./plan { Masses, Plan }
import ./rack { Weight }
import ./robot { CycleCount }

// Rounding to nanograms can move a difference by up to 2, even on a balance with no noise.
const rounding_variance = 2 * 2

// A comparison disagrees if it's more standard deviations than this from what the rest predict.
// Noise alone does that to about one in 16,000.
const allowed_deviations = 4

// An unchecked comparison is one that the rest of the plan says nothing about.
pub type Verdict = ok | unchecked | repeat

// `residual` is the measured difference, less the one between the fitted masses.
pub data Finding {
  comparison: Comparison,
  difference: Difference,
  residual: Integer,
  verdict: Verdict,
}

// `correction` is the mass less the nominal mass, and `uncertainty` is its standard deviation.
pub data Fitted { weight: Frozen<Weight>, correction: Integer, uncertainty: Integer }

pub fn Fitted.mass(self) -> Integer {
  claim result.value() == @weight.nominal + @correction.value()

  @correction.add_int(@weight.nominal)
}

pub data Report { findings: List<Finding>, masses: List<Fitted> }

// Returns the indexes of the comparisons that the robot asks to repeat.
pub fn Report.to_repeat(self) -> List<Size> {
  List<Size>.filled_by(@findings.size, i => i).filter(i => @findings[i].verdict is :repeat)
}

// The variance of one difference. A cycle subtracts the mean of two readings from the mean of two
// others, so it's as noisy as a single reading.
pub fn variance(noise: Size, cycle_count: CycleCount) -> Size {
  noise * noise / cycle_count + rounding_variance
}

pub fn Report.new(
  plan: Plan,
  differences: [Difference],
  variance: Size,
  is_repeat: Bool = false,
) -> Report {
  require differences.size == plan.comparisons.size

  // It has a mass for each of the plan's unknowns.
  claim result.masses.size == plan.unknowns.size
  claim every j, fitted in result.masses { fitted.weight == plan.unknowns[j] }

  // **Rule 4.** If the differences and the certificates are true, then so is every mass.
  claim every masses: Masses {
    if explain(masses, plan, differences) {
      every fitted in result.masses {
        fitted.correction.value() == masses.correction(fitted.weight)
      }
    }
  }

  // The nominal masses cancel. Taking out the standards leaves just the unknowns' corrections.
  values = List.filled_by(differences.size, i => {
    differences[i].mass - plan.comparisons[i].net(known_correction)
  })

  prove every masses: Masses {
    if explain(masses, plan, differences) {
      plan.system.is_solved_by(Solution { unknowns: plan.corrections_in(masses) }, values)
    }
  } by {
    prove every i, row in plan.system.rows {
      values[i] == least_squares.value_of(row, plan.corrections_in(masses))
    } by {
      plan.equation_holds(masses, i)
    }
  }

  corrections = plan.system.solve(values)
  uncertainties = plan.system.standard_deviations(variance)
  residuals = plan.system.residuals(values)
  verdicts = judge(plan.system, values, variance, is_repeat)

  Report {
    findings: List.filled_by(differences.size, i => Finding {
      comparison: plan.comparisons[i],
      difference: differences[i],
      residual: residuals[i],
      verdict: verdicts[i],
    }),
    masses: List.filled_by(plan.unknowns.size, j => Fitted {
      weight: plan.unknowns[j],
      correction: corrections[j],
      uncertainty: uncertainties[j],
    }),
  }
}

// Two bad comparisons can look just like one other, and repeating that one would never help. So if
// a repeat still disagrees, we ask for every comparison that's off, and not just the likeliest.
fn judge(system: System, values: [Int], variance: Size, is_repeat: Bool) -> List<Verdict> {
  limit = allowed_deviations * allowed_deviations * variance
  var verdicts = system.misfits(values).map(each => match each {
    none => Verdict.unchecked
    some(misfit) if is_repeat and least_squares.exceeds(misfit, limit) => :repeat
    some(_) => :ok
  })

  for index in system.outliers(values, limit) { verdicts[index] = :repeat }

  verdicts
}

fn known_correction(weight: Weight) -> Int {
  if weight.certified is some(mass) { mass - weight.nominal } else { 0 }
}

// ## For claims

spec fn explain(masses: Masses, plan: Plan, differences: [Difference]) -> Bool {
  differences.size == plan.comparisons.size and every i, comparison in plan.comparisons {
    masses.are_as_certified(comparison) and differences[i].mass == masses.difference(comparison)
  }
}
