// Two loads that may be compared. Only this module can make a Comparison.
import ./rack { Weight }

// The weights that go on the pan together.
pub type Load = List<Frozen<Weight>>

pub type Comparison { pub readonly a: Load, pub readonly b: Load }
  // **Rule 1.** The loads' nominal masses match exactly.
  claim @a.sum(weight => weight.nominal) == @b.sum(weight => weight.nominal)

pub fn Comparison.of(take a: Load, take b: Load) -> Comparison? {
  // Loads that do match can always be compared.
  claim (result is not none) == (a.sum(weight => weight.nominal) == b.sum(weight => weight.nominal))
  claim if result is some(comparison) { comparison.a == a and comparison.b == b }

  if nominal_mass(a) == nominal_mass(b) { Comparison { a, b } } else { none }
}

pub fn nominal_mass(load: Load) -> Int { load.sum(weight => Int(weight.nominal)) }

// Returns the total of `amount` over load A, less its total over load B.
pub fn Comparison.net(self, amount: fn(Weight) -> Int) -> Int {
  @a.sum(weight => amount(weight.value)) - @b.sum(weight => amount(weight.value))
}

// How many times a weight is in each of a comparison's loads.
pub data Count { a: Int, b: Int }

pub fn Comparison.count_of(self, weight: Frozen<Weight>) -> Count {
  Count { a: count_in(@a, weight), b: count_in(@b, weight) }
}

// How many times the weight counts in the comparison's difference.
pub fn Count.net(self) -> Int { @a - @b }

fn count_in(load: Load, weight: Frozen<Weight>) -> Int {
  load.sum(other => if other.position == weight.position { 1 } else { 0 })
}
