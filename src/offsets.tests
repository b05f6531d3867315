import random
import ./details { Details }
import ./fixtures { Setup, difference_of, draw_setup, steel }
import ./report { Report }
import ./units { gram }

fn report_of(setup: Setup, masses: [Int]) -> Report {
  Report(setup.plan(), masses.map(difference_of), 100)
}

// ## A slow model, which makes one standard an unknown and fits the plan again

// Returns the standard's offset, or none if the plan doesn't name it or can't determine it.
fn offset_by_refit(setup: Setup, at: Int, masses: [Int]) -> Integer? {
  certified = try setup.weights[at].certified
  var changed = copy setup
  changed.weights[at].certified = none
  plan = changed.plan() catch _ { return none }
  j = try plan.unknowns().find_where(unknown => unknown.name == setup.weights[at].name)

  values = List.filled_by(masses.size, i => {
    masses[i] - plan.comparisons[i].net(weight => Int(weight.certified else weight.nominal))
  })

  scale = plan.anchored_fit.determinant
  scaled = plan.anchored_fit.scaled_solution(values)[j].add(scale.mul_int(gram - certified))
  scaled.div_rounded(scale, :half_even)
}

test "an offset is what making that standard an unknown would give" (seed: Int) {
  var rng = random.new(seed)
  setup = draw_setup(edit rng)
  masses = setup.plan().comparisons.map(_ => rng.below(2_001) - 1_000)
  expected = List
    .filled_by(setup.weights.size, at => at)
    .filter_map(at => offset_by_refit(setup, at, masses).map(offset => (at + 1, offset)))
  expect report_of(setup, masses).offsets.map(each => (Int(each.weight.position), each.rounded()))
    == expected
}

test "half a nanogram goes to the even offset, whatever the certified masses are" {
  certified = gram + each(0, 1)
  weights = [Weight { ..steel(1, "S", 1), certified }, Weight { ..steel(2, "T", 1), certified }]
  setup = Setup { weights, text: "S:T S:T" }
  expect report_of(setup, [0, 1]).offsets.map(each => "{each.rounded()}") == ["0", "0"]
  expect report_of(setup, [1, 2]).offsets.map(each => "{each.rounded()}") == ["2", "-2"]
}

// The standard deviation of an offset, found by moving each input in turn and fitting again.
fn deviation_by_refit(setup: Setup, at: Int, masses: [Int], noise: Int, u_certified: [Int]) -> F64 {
  step = 1_000_000_000
  before = offset_by_refit(setup, at, masses) else panic("it has an offset")
  var variance = 0.0
  for i in 0..masses.size {
    var moved = copy masses
    moved[i] += step
    variance += (F64(noise) * slope(before, offset_by_refit(setup, at, moved), step)).powi(2)
  }

  for i, weight in setup.weights {
    var moved = copy setup
    moved.weights[i].certified = (weight.certified else continue) + step
    shift = F64(u_certified[i]) * slope(before, offset_by_refit(moved, at, masses), step)
    variance += shift.powi(2)
  }

  variance.sqrt()
}

fn slope(before: Integer, after: Integer?, step: Int) -> F64 {
  (after?.sub(before).to_float() else panic("it still has an offset")) / F64(step)
}

// The weights are placed in rack order, so each one's serial number is its position.
fn register_of(u_certified: [Int]) -> Register {
  Map.of_pairs(
    List.filled_by(
      u_certified.size,
      i => (i + 1, Details { certified_uncertainty: u_certified[i], volume_uncertainty: 0 }),
    )
  )
}

test "a standard disagrees if its offset is over four deviations, by all that could move it" (
  seed: Int,
) {
  var rng = random.new(seed)
  setup = draw_setup(edit rng)
  masses = setup.plan().comparisons.map(_ => rng.below(2_001) - 1_000)
  noise = rng.below(500)
  u_certified = setup.weights.map(_ => rng.below(2) * rng.below(500))
  for offset in Report(setup.plan(), masses.map(difference_of), noise * noise).offsets {
    limit = 4.0 * deviation_by_refit(setup, offset.weight.position - 1, masses, noise, u_certified)
    size = offset.rounded().abs().to_float() else panic("it's small")

    // Within rounding of the limit, this model can't tell. The next test is exact there.
    if (size - limit).abs() > 0.51 {
      expect offset.disagrees(register_of(u_certified)) == (size > limit)
    }
  }
}

test "an offset may be exactly four deviations, and is judged before it's rounded" {
  // With five comparisons, the balance adds a variance of 400 / 5. With 4 and 2, that makes 100.
  sign = each(1, -1)
  (last, disagrees) = each((40, false), (41, true))
  weights = [
    Weight { ..steel(1, "S", 1), certified: gram },
    Weight { ..steel(2, "T", 1), certified: gram },
  ]
  plan = Setup { weights, text: "S:T ".repeat(5) }.plan()
  differences = [40, 40, 40, 40, last].map(mass => difference_of(sign * mass))
  offset = Report(plan, differences, 400).offsets[0]
  expect offset.rounded() == Integer.from_int(sign * 40)
  expect offset.disagrees(register_of([4, 2])) == disagrees
}
