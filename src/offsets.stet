// How far each standard is from what the others make it. All amounts are in nanograms.
//
// Making one standard an unknown adds one column to the plan's anchored fit. The fit of that column
// depends only on the part of it that the unknowns can't stand in for, which is its residuals. So
// nothing has to be solved again.
import big { Integer }
import ./details { Register }
import ./least_squares { dot }
import ./plan { Plan, column_of }
import ./rack { Weight }
import ./rounding { divide_half_even }

// A standard disagrees with the others if its offset is more standard deviations than this.
const allowed_deviations = 4

// The mass that a standard would get if it alone were made an unknown, less its certified mass.
// That's exactly `scaled` over `scale`.
pub type Offset {
  pub readonly weight: Frozen<Weight>,
  scaled: Integer,
  scale: Integer,
  noise: Integer,     // the variance that the balance gives `scaled`
  pulls: List<Pull>,  // one for each of the plan's standards, including this one
}

// How far `scaled` falls if the certified mass of the weight with this serial number rises by 1.
data Pull { serial: Int, amount: Integer }

pub fn Offset.rounded(self) -> Integer { divide_half_even(@scaled, @scale) }

// Returns an offset for each standard that the plan could determine, in rack order. The values are
// those that the plan's unknowns are fitted to, and each has this variance.
pub fn offsets_of(plan: Plan, values: [Int], variance: Size) -> List<Offset> {
  standards = plan.standards()
  columns = standards.map(standard => column_of(standard, plan.comparisons))
  var offsets = List<Offset>()
  for at, weight in standards {
    own_part = plan.anchored_fit.scaled_residuals(columns[at])
    scale = dot(columns[at], own_part)
    if scale.is_zero() { continue }

    offsets.push(Offset {
      weight,
      scaled: dot(values, own_part),
      scale,
      noise: scale.mul(plan.anchored_fit.determinant).mul_int(variance),
      pulls: List.filled_by(columns.size, other => Pull {
        serial: standards[other].serial,
        amount: dot(columns[other], own_part),
      }),
    })
  }

  offsets
}

// True if the offset, before it's rounded, is over four of its standard deviations. The register
// has to have every standard's uncertainty.
pub fn Offset.disagrees(self, register: Register) -> Bool {
  var variance = @noise
  for pull in @pulls {
    uncertainty = register[pull.serial].certified_uncertainty else panic("no standard lacks one")
    shift = pull.amount.mul_int(uncertainty)
    variance = variance.add(shift.mul(shift))
  }

  @scaled.mul(@scaled).compare(variance.mul_int(allowed_deviations * allowed_deviations)) > 0
}
