import ./units { cubic_centimeter, kilogram }

const flawless = Flaws { drift_per_minute: 0, noise: 0 }

// Returns a load of one nominal kilogram.
fn Balance.add(edit self, position: Position, cm3: Int, actual: Mass?) -> List<Frozen<Weight>> {
  weight = Weight { name: "W", position, nominal: kilogram, volume: cm3 * cubic_centimeter }
  @set_true_mass(weight, actual)
  [Frozen.of(weight)]
}

fn Balance.weigh(edit self, load: [Frozen<Weight>]) -> Display {
  @release(load)
  @let_time_pass(60)
  @look(Air {})
}

fn Balance.shown_for(edit self, load: [Frozen<Weight>]) -> Int {
  :steady(shown) = @weigh(load) else panic("the load is in range, and has had a minute")
  shown
}

test "the pan swings for about half a minute" (seed: Int) {
  var balance = Balance(flawless, seed)
  balance.release(balance.add(1, 125, none))
  balance.let_time_pass(28)
  expect balance.look(Air {}) == :swinging
  balance.let_time_pass(6)
  expect balance.look(Air {}) == :steady(0)
}

test "it shows differences of up to a gram, until it's reset" {
  sign = each(1, -1)
  var balance = Balance(flawless, 1)
  expect balance.weigh(balance.add(1, 125, kilogram)) == :steady(0)
  expect balance.weigh(balance.add(2, 125, kilogram + sign * gram)) == :steady(sign * gram)

  too_far = balance.add(3, 125, kilogram + sign * (gram + 1))
  expect balance.weigh(too_far) == :out_of_range
  balance.reset()
  expect balance.weigh(too_far) == :steady(0)
}

test "each extra cubic centimeter makes a load seem 1.2 mg lighter" {
  var balance = Balance(flawless, 1)
  expect balance.shown_for(balance.add(1, 125, kilogram)) == 0
  expect balance.shown_for(balance.add(2, 126, kilogram)) == -1_199_294
}

test "the zero drifts" {
  var balance = Balance(Flaws { drift_per_minute: 700, noise: 0 }, 1)
  load = balance.add(1, 125, none)
  expect List.filled_by(3, _ => balance.shown_for(load)) == [0, 700, 1400]
}

test "readings scatter by the noise" {
  var balance = Balance(Flaws { drift_per_minute: 0, noise: 200 }, 1)
  load = balance.add(1, 125, none)
  shown = List.filled_by(2000, _ => balance.shown_for(load))
  mean = shown.sum() / 2000
  expect 190 <= (shown.sum(each => (each - mean) * (each - mean)) / 2000).isqrt() <= 210
}

test "an unknown kilogram is within half a milligram of its nominal mass" (seed: Int) {
  var balance = Balance(flawless, seed)
  expect balance.shown_for(balance.add(1, 125, kilogram)) == 0
  expect balance.shown_for(balance.add(2, 125, none)).abs() <= 500 * microgram
}
