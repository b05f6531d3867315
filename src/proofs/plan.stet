// Why a plan's equations say what its comparisons measure.
part of plan

proof fn counted_once(weights: [Frozen<Weight>], position: Int) {
  require weights.all_distinct(weight => weight.position)
  claim count_at(weights, position)
    == if (any weight in weights { weight.position == position }) { 1 } else { 0 }

  if weights.size > 0 { counted_once(weights[..weights.size - 1], position) }
}

spec fn is_listed_if_unknown(weight: Frozen<Weight>, unknowns: [Frozen<Weight>]) -> Bool {
  count = count_at(unknowns, weight.position)
  if weight.certified is none { count == 1 and unknowns.has(weight) } else { count == 0 }
}

// Each unknown that's compared has just one column in the anchored fit, and a standard has none.
proof fn Plan.lists_each_unknown(self, i: Int) {
  require 0 <= i < @comparisons.size
  claim every weight in @comparisons[i].a + @comparisons[i].b {
    is_listed_if_unknown(weight, @unknowns())
  } by {
    counted_once(@unknowns(), weight.position)
  }
}

pub spec fn Plan.corrections_in(self, masses: Masses) -> [Int] {
  @unknowns().map(unknown => masses.correction(unknown))
}

pub spec fn certified_correction(load: [Frozen<Weight>]) -> Int {
  load.sum(weight => if weight.certified is some(mass) { mass - weight.nominal } else { 0 })
}

// A comparison's true difference is its equation's value, plus what its standards add.
pub proof fn Plan.equation_holds(self, masses: Masses, i: Int) {
  require 0 <= i < @comparisons.size, masses.are_as_certified(@comparisons[i])
  claim masses.difference(@comparisons[i])
    == value_of(@anchored_fit.rows[i], @corrections_in(masses))
      + certified_correction(@comparisons[i].a)
      - certified_correction(@comparisons[i].b)

  (a, b) = (@comparisons[i].a, @comparisons[i].b)
  row = @anchored_fit.rows[i]
  @lists_each_unknown(i)
  load_adds_up(a, @unknowns(), masses)
  load_adds_up(b, @unknowns(), masses)
  row_adds_up(row, a, b, @unknowns(), masses)
}

spec fn unknown_correction(
  load: [Frozen<Weight>],
  unknowns: [Frozen<Weight>],
  masses: Masses,
) -> Int {
  unknowns.sum(unknown => count_at(load, unknown.position) * masses.correction(unknown))
}

proof fn row_adds_up(
  row: [Int],
  a: [Frozen<Weight>],
  b: [Frozen<Weight>],
  unknowns: [Frozen<Weight>],
  masses: Masses,
) {
  require row.size == unknowns.size
  require every j, unknown in unknowns {
    row[j] == count_at(a, unknown.position) - count_at(b, unknown.position)
  }

  claim value_of(row, unknowns.map(unknown => masses.correction(unknown)))
    == unknown_correction(a, unknowns, masses) - unknown_correction(b, unknowns, masses)
}

proof fn load_adds_up(load: [Frozen<Weight>], unknowns: [Frozen<Weight>], masses: Masses) {
  require every weight in load { is_listed_if_unknown(weight, unknowns) }
  require every weight in load {
    if weight.certified is some(mass) { masses.of(weight) == mass }
  }

  claim load.sum(weight => masses.of(weight))
    == load.sum(weight => weight.nominal)
      + certified_correction(load)
      + unknown_correction(load, unknowns, masses)

  if load.last() is some(last) {
    load_adds_up(load[..load.size - 1], unknowns, masses)
    one_more_weight(load, last, unknowns, masses)
  }
}

proof fn one_more_weight(
  load: [Frozen<Weight>],
  last: Frozen<Weight>,
  unknowns: [Frozen<Weight>],
  masses: Masses,
) {
  require load.size > 0, load[load.size - 1] == last
  claim unknown_correction(load, unknowns, masses)
    == unknown_correction(load[..load.size - 1], unknowns, masses)
      + count_at(unknowns, last.position) * masses.correction(last)

  if unknowns.last() is some(unknown) {
    one_more_weight(load, last, unknowns[..unknowns.size - 1], masses)
  }
}

pub spec fn Plan.differences_in(self, masses: Masses) -> [Int] {
  @comparisons.map(comparison => masses.difference(comparison))
}

// True differences meet the free fit exactly, whether or not the standards are as certified.
pub proof fn Plan.truth_is_sound(self, masses: Masses) {
  claim @free_fit.is_sound(@differences_in(masses))

  weights = @weights
  rows = @comparisons.map(comparison => weights.map(weight => net_count(comparison, weight)))
  columns = weights.map(weight => counts_of(weight, @comparisons))
  corrections = weights.map(weight => masses.correction(weight))
  prove every j, unknown in @unknowns() {
    @free_fit.is_sound(counts_of(unknown, @comparisons))
  } by {
    @free_fit.column_is_sound(@anchored_fit.value, j, counts_of(unknown, @comparisons))
  }

  prove every i, comparison in @comparisons {
    masses.difference(comparison) == value_of(rows[i], corrections)
  } by {
    prove every weight in comparison.a + comparison.b {
      count_at(weights, weight.position) == 1
    } by {
      counted_once(weights, weight.position)
    }

    weights_add_up(comparison.a, weights, masses)
    weights_add_up(comparison.b, weights, masses)
    row_adds_up(rows[i], comparison.a, comparison.b, weights, masses)
  }

  @free_fit.sum_is_sound(rows, columns, corrections, @differences_in(masses))
}

proof fn weights_add_up(load: [Frozen<Weight>], weights: [Frozen<Weight>], masses: Masses) {
  require every weight in load { count_at(weights, weight.position) == 1 }
  claim load.sum(weight => masses.of(weight))
    == load.sum(weight => weight.nominal) + unknown_correction(load, weights, masses)

  if load.last() is some(last) {
    weights_add_up(load[..load.size - 1], weights, masses)
    one_more_weight(load, last, weights, masses)
  }
}
