type Small = Int where -1_000_000 <= it <= 1_000_000
type Wait = Int where 1 <= it <= 1_000

expect List.filled_by(8, i => side_of(i)) == [:a, :b, :b, :a, :a, :b, :b, :a]

test "the cycles are averaged" {
  shown = [10, 0, 0, 10, 25, 4, 6, 25]
  readings = List.filled_by(8, i => Reading { second: i, shown: shown[i], lift: 0, density: 0 })
  expect difference(readings)
    == Difference { mass: 15, net_lift: 0, densities: Densities { a: 0, b: 0 } }
}

test "a bulky load that the air lifts more is heavier than it seems" {
  shown = [-30, 0, 0, -30]
  lift = [150, 50, 50, 150]
  readings =
    List.filled_by(4, i => Reading { second: i, shown: shown[i], lift: lift[i], density: 5 })
  expect difference(readings)
    == Difference { mass: 70, net_lift: 100, densities: Densities { a: 5, b: 5 } }
}

test "each reading's air counts as much as the reading does" {
  // In the first cycle, B is read so early that A's first reading counts three times its last.
  seconds = [0, 1, 3, 8, 10, 11, 12, 13]
  densities = [1000, 1100, 1300, 1400, 1000, 1020, 1020, 1040]
  readings =
    List.filled_by(8, i => Reading { second: seconds[i], shown: 0, lift: 0, density: densities[i] })
  expect difference(readings).densities == Densities { a: (1100 + 1020) / 2, b: (1200 + 1020) / 2 }
}

test "steady drift and changing air cancel, however the readings are spaced" (
  zero: Small,
  rate: Small,
  truth: Small,
  steps: [(Wait, Small); 8],
) {
  var readings = List<Reading>(), second = 0
  for i, (wait, lift) in steps {
    second += wait
    mass = if i % 4 is 0 | 3 { Int(truth) } else { 0 }
    readings.push(Reading { second, shown: zero + rate * second + mass - lift, lift, density: 0 })
  }

  expect difference(readings).mass == truth
}
