// A weight's conventional mass, and how uncertain it is. All results are in nanograms.
//
// That's the mass of steel at 8000 kg/m3 that would balance it in air of 1.2 kg/m3. An input's
// shift is how far it would move if that input were higher by its standard uncertainty. The fit is
// linear, so a shift is found by fitting just the change in each difference. Shifts are multiplied
// by the anchored fit's determinant to keep them whole, and only their totals are rounded.
import big { Integer }
import ./cycles { Difference }
import ./details { Register }
import ./plan { Plan }
import ./rack { Weight }
import ./report { Fitted, Report }
import ./uncertainties { is_described }

// The conventional air, in picograms per cubic meter.
const reference_density = 1_200_000_000_000_000

// A density times a volume is a mass, in units of which a nanogram has this many.
const lift_units = 1_000_000_000_000_000_000

pub const max_ppm = 10_000

// The standard uncertainty of the air's density, in parts per million.
pub type Ppm = Int where 0 <= it <= max_ppm

// What each kind of input adds to a conventional mass's standard uncertainty.
pub data Budget { balance: Integer, standards: Integer, volumes: Integer, air: Integer }

pub fn mass_of(fitted: Fitted) -> Integer {
  claim is_mass_of(result.value(), fitted)

  lift = Integer.from_int(fitted.weight.volume).mul_int(reference_density)
  as_steel(fitted.mass().mul_int(lift_units).sub(lift), Integer.from_int(lift_units))
}

// A report's masses, and how far each of them moves with each of its plan's weights.
pub type Sensitivities {
  pub readonly masses: List<Fitted>,
  inputs: List<Input>,
  determinant: Integer,
}

// One of the plan's weights. The lists say how far each unknown's fitted mass moves with one unit
// of this weight's certified mass, and of its volume. The second is in lift units.
data Input { weight: Frozen<Weight>, by_certified: List<Integer>, by_volume: List<Integer> }

// The report has to be of this plan.
pub fn Sensitivities.new(plan: Plan, report: Report) -> Sensitivities {
  claim identical(result.masses, report.masses) and result.are_of(plan)

  differences = report.findings.map(finding => finding.difference)
  Sensitivities {
    masses: report.masses,
    inputs: plan.weights.map(weight => input_of(weight, plan, differences)),
    determinant: plan.anchored_fit.determinant,
  }
}

fn input_of(weight: Frozen<Weight>, plan: Plan, differences: [Difference]) -> Input {
  claim result.weight == weight

  // A standard's mass is taken out of each difference before the fit, and a load's lift is added.
  var masses = List<Int>(), lifts = List<Int>()
  for i, comparison in plan.comparisons {
    count = comparison.count_of(weight)
    masses.push(if weight.is_standard() { -count.net() } else { 0 })
    lifts.push(count.a * differences[i].densities.a - count.b * differences[i].densities.b)
  }

  Input {
    weight,
    by_certified: plan.anchored_fit.scaled_solution(masses),
    by_volume: plan.anchored_fit.scaled_solution(lifts),
  }
}

// Returns a budget for each of the masses.
pub fn Sensitivities.budgets(self, register: Register, air_ppm: Ppm) -> List<Budget> {
  proved require @are_described_by(register)
  claim result.size == @masses.size
  claim every j, budget in result { budget.balance == @masses[j].uncertainty }

  lift_scale = @determinant.mul_int(lift_units)
  List.filled_by(@masses.size, j => {
    fitted = @masses[j]
    var standards = Integer.from_int(0), squares = Integer.from_int(0), lift = Integer.from_int(0)
    for input in @inputs {
      if input.weight.is_standard() {
        uncertainty = uncertainties.of_certified_mass(input.weight, register)
        standards = standards.add(input.by_certified[j].abs().mul_int(uncertainty))
      }

      // Denser air adds to every weight's lift, just as if each volume had grown in proportion.
      lift = lift.add(input.by_volume[j].mul_int(input.weight.volume))

      own = if input.weight.position == fitted.weight.position { reference_density } else { 0 }
      by_volume = input.by_volume[j].sub(@determinant.mul_int(own))
      shift = by_volume.mul_int(uncertainties.of_volume(input.weight, register))
      squares = squares.add(shift.mul(shift))
    }

    Budget {
      balance: fitted.uncertainty,
      standards: as_steel(standards, @determinant),
      volumes: as_steel(squares.magnitude.sqrt().to_integer(), lift_scale),
      air: as_steel(lift.abs().mul_int(air_ppm), lift_scale.mul_int(1_000_000)),
    }
  })
}

// Returns `scaled / scale`, over the 0.99985 of steel's mass that the conventional air leaves it.
fn as_steel(scaled: Integer, scale: Integer) -> Integer {
  scaled.mul_int(100_000).div_rounded(scale.mul_int(99_985), :half_up)
    else panic("a scale is positive")
}

// ## For claims

// True if, to the nearest nanogram, this is the fitted mass less 1.2 mg for each cm3, over 0.99985.
pub spec fn is_mass_of(mass: Int, fitted: Fitted) -> Bool {
  true_mass = fitted.weight.nominal + fitted.correction.value()
  2 * (99_985 * mass - (100_000 * true_mass - 120 * fitted.weight.volume)).abs() <= 99_985
}

// True if their inputs are just the weights that the plan names.
pub spec fn Sensitivities.are_of(self, plan: Plan) -> Bool {
  @inputs.size == plan.weights.size
    and every at, input in @inputs { input.weight == plan.weights[at] }
}

pub spec fn Sensitivities.are_described_by(self, register: Register) -> Bool {
  every input in @inputs { is_described(input.weight, register) }
}
