// Turns the balance's readings into the difference between two loads.
//
// A cycle reads load A, load B, B again and A again. Some loads take longer than others to settle,
// so the readings aren't evenly spaced, and a plain average of them would keep part of the drift.
// Instead we draw a line through the two readings of A, and compare it with the mean of B's at the
// time halfway between those.

pub type Side = a | b

pub const readings_per_cycle = 4
const pattern: [Side; readings_per_cycle] = [:a, :b, :b, :a]

// Which load is on the pan for a comparison's reading, counting from 0.
pub fn side_of(reading: Size) -> Side { pattern[reading % readings_per_cycle] }

// What the balance showed, and how much the air was lifting the load just then, in nanograms.
pub data Reading { second: Int, shown: Int, lift: Int }

// How much heavier load A is than load B, and how much of that is the correction for the air.
pub data Difference { mass: Int, air_correction: Int }

// Returns the mean of the cycles' differences.
pub fn difference(readings: [Reading]) -> Difference {
  require readings.size > 0 and readings.size % readings_per_cycle == 0

  Difference {
    mass: mean_difference(readings, reading => reading.shown + reading.lift),
    air_correction: mean_difference(readings, reading => reading.lift),
  }
}

fn mean_difference(readings: [Reading], value: fn(Reading) -> Int) -> Int {
  count = readings.size / readings_per_cycle
  var total = 0
  for cycle in readings.chunks(readings_per_cycle) {
    [a1, b1, b2, a2] = cycle.map(reading => Point {
      second: reading.second,
      value: value(reading),
    })[..] else panic("the readings are whole cycles")

    total += without_drift(a1, b1, b2, a2)
  }

  divide_rounded(total, count)
}

data Point { second: Int, value: Int }

// Returns one cycle's difference, A less B.
fn without_drift(a1: Point, b1: Point, b2: Point, a2: Point) -> Int {
  require a1.second < b1.second < b2.second < a2.second

  // **Rule 4.** Wherever the balance's zero is, and at whatever steady rate it drifts, the result
  // is exactly the difference between the loads.
  claim every zero: Int, rate: Int, truth: Int {
    if a1.value == zero + rate * a1.second + truth
        and b1.value == zero + rate * b1.second
        and b2.value == zero + rate * b2.second
        and a2.value == zero + rate * a2.second + truth {
      result == truth
    }
  }

  // These times are doubled, so that the one halfway between B's readings is whole.
  middle = b1.second + b2.second
  before = i128(middle - 2 * a1.second)
  after = i128(2 * a2.second - middle)
  span = i128(a2.second - a1.second)
  weighted = after * a1.value + before * a2.value - span * (b1.value + b2.value)
  divide_rounded(weighted, 2 * span)
}

// A half is rounded up.
fn divide_rounded(dividend: i128, divisor: i128) -> Int {
  require divisor > 0

  Int((2 * dividend + divisor).floor_div(2 * divisor))
}
