import random
import ./comparison { Comparison }
import ./cycles { Reading }
import ./details { Details }
import ./fixtures { draw_comparison, plan_of, steel }
import ./rack { Rack }
import ./units { cubic_centimeter, gram, kilogram }

fn mass_with(nominal: Int, volume: Int, correction: Int) -> Text {
  weight = Frozen.of(Weight { name: "X", position: 1, nominal, volume })
  zero = Integer.from_int(0)
  "{mass_of(Fitted { weight, correction: Integer.from_int(correction), uncertainty: zero })}"
}

test "a conventional mass is the true one for steel, and more for anything denser" {
  expect mass_with(kilogram, 125 * cubic_centimeter, 0) == "1000000000000"
  expect mass_with(gram, cubic_centimeter / 8, -20_000) == "999979997"
  expect mass_with(kilogram, 46_500_000_000, 0) == "1000094214132"
}

test "a weight that would float has a conventional mass below zero" {
  expect mass_with(1, 1_000_000 * cubic_centimeter, 0) == "-1200180027003"
}

// ## A slow model, which changes one input, and then corrects and fits every reading again

// What the laboratory believes. The lists are by position, and `air` multiplies every density.
data Beliefs { corrections: List<F64>, cubic_centimeters: List<F64>, air: F64 }

fn Beliefs.difference(self, comparison: Comparison, readings: [Reading]) -> F64 {
  var total = 0.0
  for cycle in readings.chunks(4) {
    values = List.filled_by(4, i => {
      load = if i is 0 | 3 { comparison.a } else { comparison.b }
      per_cubic_centimeter = F64(cycle[i].density) / 1e9 * @air
      F64(cycle[i].shown) + load.sum(weight => {
        @cubic_centimeters[weight.position] * per_cubic_centimeter - @corrections[weight.position]
      })
    })

    seconds = cycle.map(reading => F64(reading.second))
    along = ((seconds[1] + seconds[2]) / 2.0 - seconds[0]) / (seconds[3] - seconds[0])
    total += values[0] + along * (values[3] - values[0]) - (values[1] + values[2]) / 2.0
  }

  total / F64(readings.size / 4)
}

// Returns each unknown's conventional mass, less a constant.
fn Beliefs.fit(self, plan: Plan, readings: [List<Reading>]) -> List<F64> {
  size = plan.unknowns().size
  rows = List.filled_by(readings.size, i => {
    plan.anchored_fit.rows[i].map(cell => F64(cell))
      + [@difference(plan.comparisons[i], readings[i])]
  })

  var matrix =
    List.filled_by(size, i => List.filled_by(size + 1, j => rows.sum(row => row[i] * row[j])))
  for k in 0..size {
    pivot = matrix[k].map(cell => cell / matrix[k][k])
    matrix = matrix.map(row => List.filled_by(size + 1, j => row[j] - row[k] * pivot[j]))
    matrix[k] = pivot
  }

  List.filled_by(size, j => {
    (matrix[j][size] - 1.2e6 * @cubic_centimeters[plan.unknowns()[j].position]) / 0.99985
  })
}

// Draws a plan for two standards and up to four unknowns. A weight may be in both of its loads.
fn draw_uncertain_plan(edit rng: random.Rng) -> (Plan, Register) {
  var rack = Rack()
  names = ["S", "A", "B", "T", "C", "D"]
  for i, name in names {
    is_standard = name is "S" | "T"
    weight = Weight {
      ..steel(i + 1, name, 1),
      volume: 1 + rng.below(cubic_centimeter),
      certified: if is_standard { gram } else { none },
    }

    rack.place(weight, Details {
      certified_uncertainty: if is_standard { rng.below(100_000) } else { none },
      volume_uncertainty: rng.below(cubic_centimeter / 10),
    })
  }

  loop {
    words = List.filled_by(2 + rng.below(7), _ => {
      size = 1 + rng.below(3)
      draw_comparison(edit rng, names, size)
    })

    plan = plan_of(rack, words.join(" ")) catch _ { continue }
    return (plan, rack.register.value)
  }
}

// Draws readings that are unevenly spaced, and each taken in different air.
fn draw_readings(edit rng: random.Rng) -> List<Reading> {
  var second = 0
  List.filled_by(4 * (1 + rng.below(3)), _ => {
    second += 1 + rng.below(100)
    density = 1_000_000_000_000_000 + rng.below(360_000_000_000_000)
    Reading { second, shown: rng.below(1_000_000), lift: 0, density }
  })
}

fn is_nearest(figure: Integer, exact: F64) -> Bool {
  figure.to_float() is some(shown) and (shown - exact).abs() < 0.5001
}

test "a budget is what changing each input and fitting again would give" (seed: Int, ppm: Ppm) {
  var rng = random.new(seed)
  (plan, register) = draw_uncertain_plan(edit rng)
  readings = plan.comparisons.map(_ => draw_readings(edit rng))
  weights = plan.comparisons.flat_map(each => each.a + each.b)
  var beliefs = Beliefs {
    corrections: List.filled(7, 0.0),
    cubic_centimeters: List.filled(7, 0.0),
    air: 1.0,
  }

  for weight in weights {
    beliefs.cubic_centimeters[weight.position] = F64(weight.volume) / 1e9
  }

  report = Report(plan, readings.map(each => cycles.difference(each)), 10_000)
  found = Sensitivities(plan, report).budgets(register, ppm)
  expect found.size == plan.unknowns().size
  for j, before in beliefs.fit(plan, readings) {
    var standards = 0.0, squares = 0.0
    for position in 1..=6 {
      weight = weights.first_where(each => each.position == position) else continue
      details = register[weight.serial]
      var heavier = copy beliefs, larger = copy beliefs
      heavier.corrections[position] += F64(details.certified_uncertainty else 0)
      standards += (heavier.fit(plan, readings)[j] - before).abs()
      larger.cubic_centimeters[position] += F64(details.volume_uncertainty else 0) / 1e9
      squares += (larger.fit(plan, readings)[j] - before).powi(2)
    }

    denser = Beliefs { ..beliefs, air: 1.0 + F64(ppm) / 1e6 }
    expect found[j].balance == report.masses[j].uncertainty
    expect is_nearest(found[j].standards, standards)
    expect is_nearest(found[j].volumes, squares.sqrt())
    expect is_nearest(found[j].air, (denser.fit(plan, readings)[j] - before).abs())
  }
}
