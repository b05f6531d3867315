test "a mass can be written in any of four units" {
  expect parse_mass(each("0.25kg", "250g", "250000mg", "250000000ug")) == 250_000_000_000
  expect parse_mass("0.001ug") == 1
  expect parse_mass("1000kg") == 1_000_000_000_000_000
}

test "a mass needs a unit, and has to be in range and a whole number of nanograms" {
  text = each("", "g", "5", "5lb", "0g", "-1g", "0.0001ug", "1000.000000000001kg", "1e99g", "nang")
  expect parse_mass(text) is none
}

expect parse_volume("125.5cm3") == 125_500_000_000
expect parse_volume(each("125", "0cm3", "1000001cm3")) is none

test "an uncertainty may be zero, and otherwise has the limits of a mass or a volume" {
  expect parse_mass_uncertainty(each("0g", "0.000ug")) == 0
  expect parse_mass_uncertainty("1000kg") == 1_000_000_000_000_000
  expect parse_mass_uncertainty(each("0", "-0.001ug", "0.0001ug", "1000.000000000001kg")) is none
  expect parse_volume_uncertainty("0cm3") == 0
  expect parse_volume_uncertainty("1000000cm3") == 1_000_000_000_000_000
  expect parse_volume_uncertainty(each("0", "-0.000000001cm3", "1000000.000000001cm3")) is none
}

test "what's written reads back the same" (mass: Mass, volume: Volume) {
  expect parse_mass(mass_text(mass)) == mass
  expect parse_volume(volume_text(volume)) == volume
}

test "a result keeps its sign and its zeros" {
  expect result_in_micrograms(Integer.from_int(-5)) == "-0.005ug"
  expect result_in_micrograms(Integer.from_int(0)) == "0.000ug"
  expect result_in_grams(Integer.from_int(500_000_000_010)) == "500.000000010g"
}
