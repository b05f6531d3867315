// How far each standard is from what the others make it. All amounts are in nanograms.
//
// Making one standard an unknown adds one column to the plan's anchored fit. The fit of that column
// depends only on the part of it that the unknowns can't stand in for, which is its residuals. So
// nothing has to be solved again.
import big { Integer }
import ./details { Register }
import ./least_squares { dot }
import ./plan { Plan, column_of }
import ./rack { Weight }
import ./rounding { divide_half_even }
import ./uncertainties { is_described }

// A standard disagrees with the others if its offset is more standard deviations than this.
const allowed_deviations = 4

// The mass that a standard would get if it alone were made an unknown, less its certified mass.
// That's exactly `scaled` over `scale`.
pub type Offset {
  pub readonly weight: Frozen<Weight>,
  scaled: Integer,
  scale: Integer,
  noise: Integer,     // the variance that the balance gives `scaled`
  pulls: List<Pull>,  // one for each of the plan's standards, including this one
}

// How far `scaled` falls if this standard's certified mass rises by 1.
data Pull { standard: Frozen<Weight>, amount: Integer }

pub fn Offset.rounded(self) -> Integer { divide_half_even(@scaled, @scale) }

// Returns an offset for each standard that the plan could determine, in rack order. The values are
// those that the plan's unknowns are fitted to, and each has this variance.
pub fn offsets_of(plan: Plan, values: [Int], variance: Size) -> List<Offset> {
  claim every offset in result { offset.is_of(plan) }

  standards = plan.standards()
  columns = standards.map(standard => column_of(standard, plan.comparisons))
  var offsets = List<Offset>()
  for at, weight in standards {
    own_part = plan.anchored_fit.scaled_residuals(columns[at])
    scale = dot(columns[at], own_part)
    if scale.is_zero() { continue }

    offsets.push(Offset {
      weight,
      scaled: dot(values, own_part),
      scale,
      noise: scale.mul(plan.anchored_fit.determinant).mul_int(variance),
      pulls: List.filled_by(columns.size, other => Pull {
        standard: standards[other],
        amount: dot(columns[other], own_part),
      }),
    })
  }

  offsets
}

// True if the offset, before it's rounded, is over four of its standard deviations.
pub fn Offset.disagrees(self, register: Register) -> Bool {
  proved require @can_be_judged_by(register)

  var variance = @noise
  for pull in @pulls {
    shift = pull.amount.mul_int(uncertainties.of_certified_mass(pull.standard, register))
    variance = variance.add(shift.mul(shift))
  }

  @scaled.mul(@scaled).compare(variance.mul_int(allowed_deviations * allowed_deviations)) > 0
}

// ## For claims

// True if it rests only on this plan's standards.
pub spec fn Offset.is_of(self, plan: Plan) -> Bool {
  every pull in @pulls {
    pull.standard.certified is not none and plan.weights.has(pull.standard)
  }
}

pub spec fn Offset.can_be_judged_by(self, register: Register) -> Bool {
  every pull in @pulls {
    pull.standard.certified is not none and is_described(pull.standard, register)
  }
}
