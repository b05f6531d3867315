// The air in the weighing chamber, and how much it lifts a load.

// These are the conditions that the formula for the density holds in.
pub type Celsius = F64 where 10.0 <= it <= 30.0
pub type Hectopascals = F64 where 900.0 <= it <= 1100.0
pub type Percent = F64 where 0.0 <= it <= 80.0

pub data Air {
  temperature: Celsius = 20.0,
  pressure: Hectopascals = 1013.25,
  humidity: Percent = 50.0,
}

// Returns kilograms per cubic meter, by the short form of the CIPM formula (OIML R 111-1, E.3-1).
pub fn Air.density(self) -> F64 {
  vapor = 0.009 * @humidity * (0.061 * @temperature).exp()
  (0.34848 * @pressure - vapor) / (273.15 + @temperature)
}

// Returns the density as a whole number, which keeps about all of the float's digits.
pub fn Air.picograms_per_cubic_meter(self) -> Int {
  (@density() * 1e15).round().to_int() else panic("air is under 2 kg/m3")
}

// Returns the mass of the air that a volume displaces, in nanograms.
pub fn Air.lift(self, volume: Int) -> Int {
  // At 1 kg/m3, a billionth of a cubic centimeter holds a thousandth of a nanogram.
  (@density() * F64(volume) / 1000.0).round().to_int() else panic("a load is at most 64 m3")
}

expect Air {}.density().to_fixed(4) == "1.1993"
expect Air { temperature: 30.0, pressure: 900.0, humidity: 80.0 }.density().to_fixed(4) == "1.0198"
expect Air {}.picograms_per_cubic_meter() / 100_000_000_000 == 11_992

test "a steel kilogram is lifted by 150 mg" {
  expect Air {}.lift(125_000_000_000) / 1000 == 149_911
}
