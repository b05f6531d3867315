// The sets of weights that several scenes share, and what's known about them.
import server/scenarios { becomes_true }
import ../fixtures { subdivision }
import ../units
import ./client { ask, lines_of }

pub fn place(weight: Str) { expect ask("PLACE {weight}") == "OK" }

// Places steel weights that have exactly their nominal masses, from position 1 on. Each is given as
// a name and a number of grams, as in "A=500 B=200".
pub fn place_exact(standards: Str, unknowns: Str) {
  var position = 0
  for (kind, weights) in [("certified", standards), ("actual", unknowns)] {
    for weight in weights.words() {
      (name, number) = weight.cut('=')
      grams = number?.to_int() else panic("a weight has a number of grams")
      volume = units.volume_text(grams * units.cubic_centimeter / 8)
      position += 1
      place("{position} {name} {grams}g {volume} {kind}={grams}g")
    }
  }
}

// A platinum standard and five steel unknowns, for the plan `subdivision`.
pub fn place_kilogram_set() {
  place("1 K 1kg 46cm3 certified=1000.000042g")
  place("2 A 500g 62.5cm3 actual=500.000110g")
  place("3 B 200g 25cm3 actual=199.999930g")
  place("4 C 200g 25cm3 actual=200.000050g")
  place("5 D 100g 12.5cm3 actual=100.000030g")
  place("6 E 100g 12.5cm3 actual=99.999980g")
}

// Checks the masses of the kilogram set against the `actual` ones, to half a microgram.
pub fn expect_true_masses(report: Str) {
  truth = [
    ("A", 500_000_110),
    ("B", 199_999_930),
    ("C", 200_000_050),
    ("D", 100_000_030),
    ("E", 99_999_980),
  ]
  masses = lines_of(report, "MASS")
  expect masses.size == truth.size
  for i, (name, micrograms) in truth {
    expect masses[i][1] == name
    expect units.parse_mass(masses[i][2]) is some(mass) and (mass - micrograms * 1000).abs() < 500
  }
}

// Starts a run, and waits until its four steel weights are on the pan.
pub fn load_the_pan() {
  expect ask("RUN {subdivision}") == "OK 1"
  expect becomes_true(2m, () => ask("RACK").count("on_pan") == 4)
}

// A platinum standard and three steel unknowns, ready for a certificate. With gaps, K and C have no
// details.
pub fn place_customer_set(has_gaps: Bool = false) {
  details_of_k = if has_gaps { "" } else { " u_certified=6ug u_volume=0.0005cm3" }
  details_of_c = if has_gaps { "" } else { " u_volume=0.01cm3" }
  place("1 K 1kg 46.5cm3 certified=1000.000042g{details_of_k}")
  place("2 A 500g 62.4cm3 tolerance=250ug actual=500.000110g u_volume=0.01cm3")
  place("3 B 250g 31.2cm3 actual=250.000050g u_volume=0.01cm3 tolerance=100ug")
  place("4 C 250g 31.3cm3 actual=250.000005g{details_of_c}")
}

pub const customer_plan = "K:A+B+C K:A+B+C A:B+C A:B+C B:C B:C"

// How B's and C's lines end, with the tolerances that they're placed with or given later.
pub const b_fails = "tolerance=100.000ug fail"
pub const b_passes = "tolerance=200.000ug pass"
pub const c_passes = "tolerance=70.000ug pass"

// The certificate of the customer's set in the default air, with these endings.
pub fn customer_certificate(b: Str = b_fails, c: Str = "measured") -> Text {
  [
    "OK 3",
    "CONVENTIONAL A 500.000230035g error=230.035ug balance=0.001ug standards=3.000ug "
      + "volumes=0.300ug air=9.392ug expanded=19.729ug tolerance=250.000ug pass",
    "CONVENTIONAL B 250.000110017g error=110.017ug balance=0.001ug standards=1.500ug "
      + "volumes=0.150ug air=4.696ug expanded=9.865ug {b}",
    "CONVENTIONAL C 249.999944992g error=-55.008ug balance=0.001ug standards=1.500ug "
      + "volumes=0.150ug air=4.720ug expanded=9.910ug {c}",
  ].join("\n")
}
