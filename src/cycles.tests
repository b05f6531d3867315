type Small = Int where -1_000_000 <= it <= 1_000_000
type Wait = Int where 1 <= it <= 1_000

expect List.filled_by(8, i => side_of(i)) == [:a, :b, :b, :a, :a, :b, :b, :a]

test "the cycles are averaged" {
  shown = [10, 0, 0, 10, 25, 4, 6, 25]
  readings = List.filled_by(8, i => Reading { second: i, shown: shown[i], lift: 0 })
  expect difference(readings) == Difference { mass: 15, air_correction: 0 }
}

test "a bulky load that the air lifts more is heavier than it seems" {
  shown = [-30, 0, 0, -30]
  lift = [150, 50, 50, 150]
  readings = List.filled_by(4, i => Reading { second: i, shown: shown[i], lift: lift[i] })
  expect difference(readings) == Difference { mass: 70, air_correction: 100 }
}

test "steady drift and changing air cancel, however the readings are spaced" (
  zero: Small,
  rate: Small,
  truth: Small,
  steps: [(Wait, Small); 8],
) {
  var readings = List<Reading>(), second = 0
  for i, (wait, lift) in steps {
    second += wait
    mass = if i % 4 is 0 | 3 { Int(truth) } else { 0 }
    readings.push(Reading { second, shown: zero + rate * second + mass - lift, lift })
  }

  expect difference(readings).mass == truth
}
