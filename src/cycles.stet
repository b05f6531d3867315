// Turns the balance's readings into the difference between two loads.
//
// A cycle reads load A, load B, B again and A again. Some loads take longer than others to settle,
// so the readings aren't evenly spaced, and a plain average of them would keep part of the drift.
// Instead we draw a line through the two readings of A, and compare it with the mean of B's at the
// time halfway between those.
part proofs/cycles

pub type Side = a | b

pub const readings_per_cycle = 4
const pattern: [Side; readings_per_cycle] = [:a, :b, :b, :a]

// Which load is on the pan for a comparison's reading, counting from 0.
pub fn side_of(reading: Size) -> Side { pattern[reading % readings_per_cycle] }

// What the balance showed, and how much the air was lifting the load just then, in nanograms.
// `density` is that air's, in picograms per cubic meter.
pub data Reading { second: Int, shown: Int, lift: Int, density: Int }

// The mean density of the air around each load, with each reading counting as much as it does in
// the difference. So the net lift is A's volume times `a`, less B's times `b`.
pub data Densities { a: Int, b: Int }

// How much heavier load A is than load B. That includes `net_lift`, which is how much more the air
// lifted A than B.
pub data Difference { mass: Int, net_lift: Int, densities: Densities }

// Returns the mean of the cycles' differences.
pub fn difference(readings: [Reading]) -> Difference {
  require readings.size > 0 and readings.size % readings_per_cycle == 0

  // **Rule 4.** Wherever the balance's zero is, at whatever steady rate it drifts, and however the
  // air changes, the result is the difference between the loads. It's exact if the readings are.
  claim every trend: Trend {
    if trend.explains(readings) { trend.allows(result.mass, 1) }
  }

  masses = readings.map(each => Point { second: each.second, value: each.shown + each.lift })
  lifts = readings.map(each => Point { second: each.second, value: each.lift })
  Difference {
    mass: mean_difference(masses),
    net_lift: mean_difference(lifts),
    densities: Densities {
      a: mean_difference(densities_around(:a, readings)),
      b: -mean_difference(densities_around(:b, readings)),
    },
  }
}

// The other load's readings count as zero.
fn densities_around(side: Side, readings: [Reading]) -> List<Point> {
  List.filled_by(readings.size, i => Point {
    second: readings[i].second,
    value: if side_of(i) == side { readings[i].density } else { 0 },
  })
}

fn mean_difference(points: [Point]) -> Int {
  require points.size > 0 and points.size % readings_per_cycle == 0
  claim every trend: Trend {
    if trend.passes_through(points) { trend.allows(result, 1) }
  }

  count = points.size / readings_per_cycle
  var total = 0
  for cycle in 0..count {
    invariant every trend: Trend {
      if trend.passes_through(points) { trend.allows(total, cycle) }
    }

    at = cycle * readings_per_cycle
    total += without_drift(points[at], points[at + 1], points[at + 2], points[at + 3])
  }

  divide_half_up(total, count)
}

data Point { second: Int, value: Int }

// Returns one cycle's difference, A less B.
fn without_drift(a1: Point, b1: Point, b2: Point, a2: Point) -> Int {
  require a1.second < b1.second < b2.second < a2.second

  // **Rule 4.** Wherever the balance's zero is, and at whatever steady rate it drifts, exact
  // readings give the exact difference. If they're a little off, it's at most twice as far off.
  claim every trend: Trend {
    if trend.fits_cycle(a1, b1, b2, a2) { trend.allows(result, 1) }
  }

  // These times are doubled, so that the one halfway between B's readings is whole.
  middle = b1.second + b2.second
  before = i128(middle - 2 * a1.second)
  after = i128(2 * a2.second - middle)
  span = i128(a2.second - a1.second)
  weighted = after * a1.value + before * a2.value - span * (b1.value + b2.value)
  prove every trend: Trend {
    if trend.fits_cycle(a1, b1, b2, a2) { trend.allows(weighted, 2 * span) }
  } by {
    errors_add_up(trend, a1, b1, b2, a2, weighted)
  }

  divide_half_up(weighted, 2 * span)
}

// Rounds to the nearest integer. A half goes up.
fn divide_half_up(dividend: i128, divisor: i128) -> Int {
  require divisor > 0
  claim every trend: Trend {
    if trend.allows(dividend, divisor) { trend.allows(result, 1) }
  }

  Int((2 * dividend + divisor).floor_div(2 * divisor))
}

// ## For claims

// What a balance that drifts steadily would show for two loads, in a vacuum. `a` and `b` are its
// readings at second 0, and any reading may be up to `slack` off.
pub spec data Trend { a: Int, b: Int, drift_per_minute: Int, slack: Int }

// How far a value is from the line that begins at `start`, in sixtieths of a nanogram.
spec fn Trend.error(self, start: Int, second: Int, value: Int) -> Int {
  60 * (value - start) - @drift_per_minute * second
}

spec fn Trend.fits(self, start: Int, second: Int, value: Int) -> Bool {
  -60 * @slack <= @error(start, second, value) <= 60 * @slack
}

// True if the readings are of the trend's loads, in the order ABBA.
pub spec fn Trend.explains(self, readings: [Reading]) -> Bool {
  every i, reading in readings {
    @fits(
      if i % 4 == 0 or i % 4 == 3 { @a } else { @b },
      reading.second,
      reading.shown + reading.lift,
    )
  }
}

// True if `total / count` is the loads' difference, to within twice the slack.
pub spec fn Trend.allows(self, total: Int, count: Int) -> Bool {
  count * (@a - @b - 2 * @slack) <= total <= count * (@a - @b + 2 * @slack)
}

spec fn Trend.passes_through(self, points: [Point]) -> Bool {
  every i, point in points {
    @fits(if i % 4 == 0 or i % 4 == 3 { @a } else { @b }, point.second, point.value)
  }
}

spec fn Trend.fits_cycle(self, a1: Point, b1: Point, b2: Point, a2: Point) -> Bool {
  @fits(@a, a1.second, a1.value)
    and @fits(@b, b1.second, b1.value)
    and @fits(@b, b2.second, b2.value)
    and @fits(@a, a2.second, a2.value)
}
