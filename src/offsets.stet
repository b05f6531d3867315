// How far each standard is from what the others make it. All amounts are in nanograms.
//
// Making one standard an unknown adds one column to the plan's system. The fit of that column
// depends only on the part of it that the unknowns can't stand in for, which is its residuals. So
// nothing has to be solved again.
import big { Integer }
import ./least_squares { divide_rounded, dot }
import ./plan { Plan, column_of }
import ./rack { Weight }

// The mass that a standard would get if it alone were made an unknown, less its certified mass.
// That's exactly `scaled` over `scale`.
pub type Offset { pub readonly weight: Frozen<Weight>, scaled: Integer, scale: Integer }

pub fn Offset.rounded(self) -> Integer { divide_rounded(@scaled, @scale) }

// Returns an offset for each standard that the plan could determine, in rack order. The values are
// those that the plan's unknowns are fitted to.
pub fn offsets_of(plan: Plan, values: [Int]) -> List<Offset> {
  plan.standards.filter_map(weight => {
    column = column_of(weight, plan.comparisons)
    own_part = plan.system.scaled_residuals(column)
    scale = dot(column, own_part)
    if scale.is_zero() { none } else { Offset { weight, scaled: dot(values, own_part), scale } }
  })
}
