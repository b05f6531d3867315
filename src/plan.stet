// A plan is a list of comparisons that has passed every check, so the robot can carry it out.
part proofs/plan

import ./comparison { Comparison, Load }
import ./cycles { Difference }
import ./least_squares { Column, Row, System, value_of }
import ./rack { Name, Rack, Weight }
import ./refusal { Refusal }

pub const max_comparisons = 256

// A comparison as a client asks for it, by the names of the weights in each load.
pub data Request { a: List<Name>, b: List<Name> }

// A plan has two fits. The anchored one holds each standard at its certified mass, and gives the
// unknowns' masses. The free one takes no mass as known, so it only says how well the comparisons
// agree with each other.
pub type Plan {
  pub readonly comparisons: List<Comparison>,
  pub readonly weights: List<Frozen<Weight>>,  // in rack order
  pub readonly anchored_fit: Frozen<System>,
  pub readonly free_fit: Frozen<System>,
}
  // It lists just the weights that are compared, once each.
  claim are_weights_of(@weights, @comparisons)

  // The anchored fit has an equation for each comparison, and a column for each unknown.
  claim @anchored_fit.rows.size == @comparisons.size
    and @anchored_fit.unknown_count() == @unknowns().size
  claim every i, comparison in @comparisons {
    is_equation(@anchored_fit.rows[i], comparison, @unknowns())
  }

  // The free fit has those columns too, and can account for any mass that a standard may have.
  claim @free_fit.begins_with(@anchored_fit.value)
  claim every standard in @standards() { @free_fit.is_sound(counts_of(standard, @comparisons)) }

pub fn Plan.new(rack: Rack, requests: [Request]) -> Plan fails Refusal {
  // It has the comparisons that were asked for, in order.
  claim if succeeds {
    result.comparisons.size == requests.size and every i, comparison in result.comparisons {
      is_load_of(comparison.a, requests[i].a, rack)
        and is_load_of(comparison.b, requests[i].b, rack)
    }
  }

  var comparisons = List<Comparison>()
  for index, request in requests {
    invariant comparisons.size == index and every i, comparison in comparisons {
      is_load_of(comparison.a, requests[i].a, rack)
        and is_load_of(comparison.b, requests[i].b, rack)
    }

    a = find_load(rack, request.a)
    b = find_load(rack, request.b)
    comparisons.push(
      Comparison.of(a, b) else fail Refusal.nominal_mismatch(
        number: index + 1,
        a: comparison.nominal_mass(a),
        b: comparison.nominal_mass(b),
      )
    )
  }

  weights = weights_in(comparisons)
  unknowns = unknowns_among(weights)
  rows = comparisons.map(each => equation(each, unknowns))
  anchored_fit = Frozen.of(System(rows, unknowns.size)) catch e {
    fail Refusal.undetermined(e.unknowns.map(index => copy unknowns[index].name[..]))
  }

  standards = standards_among(weights)
  free_fit = free_fit_of(anchored_fit, standards.map(standard => column_of(standard, comparisons)))
  Plan { comparisons, weights, anchored_fit, free_fit }
}

// Makes unknowns of the standards too. A lone standard only sets the scale, and then the anchored
// fit itself will do.
fn free_fit_of(anchored: Frozen<System>, columns: [Column]) -> Frozen<System> {
  claim result.begins_with(anchored.value) and every column in columns { result.is_sound(column) }

  if columns.all(column => anchored.fits_exactly(column)) { return anchored }
  Frozen.of(anchored.widened(columns))
}

// Returns how many times the weight counts in each comparison's difference.
pub fn column_of(weight: Frozen<Weight>, comparisons: [Comparison]) -> Column {
  claim result == counts_of(weight, comparisons)

  comparisons.map(each => each.count_of(weight).net())
}

// The anchored fit has a column for each of these, in this order.
pub fn Plan.unknowns(self) -> List<Frozen<Weight>> {
  claim result.all_distinct(weight => weight.position)
  claim every weight: Frozen<Weight> {
    result.has(weight) == (@weights.has(weight) and weight.certified is none)
  }

  unknowns_among(@weights)
}

pub fn Plan.standards(self) -> List<Frozen<Weight>> {
  claim result.all_distinct(weight => weight.position)
  claim every weight: Frozen<Weight> {
    result.has(weight) == (@weights.has(weight) and weight.certified is not none)
  }

  standards_among(@weights)
}

fn unknowns_among(weights: [Frozen<Weight>]) -> List<Frozen<Weight>> {
  weights.filter(weight => not weight.is_standard())
}

fn standards_among(weights: [Frozen<Weight>]) -> List<Frozen<Weight>> {
  weights.filter(weight => weight.is_standard())
}

// True if the plan names the weight that has this serial number.
pub fn Plan.has_serial(self, serial: Int) -> Bool {
  claim every comparison in @comparisons {
    every weight in comparison.a + comparison.b { result or weight.serial != serial }
  }

  @weights.any(weight => weight.serial == serial)
}

pub fn Plan.find(self, name: Str) -> Frozen<Weight>? {
  @weights.first_where(weight => weight.name == name)
}

fn find_load(rack: Rack, names: [Name]) -> Load {
  claim if succeeds { is_load_of(result, names, rack) }

  var load: Load = []
  for name in names {
    weight = rack.find(name) else fail Refusal.no_such_weight(name)
    if load.any(other => other.position == weight.position) { fail Refusal.used_twice(name) }
    load.push(weight)
  }

  load
}

// Returns every weight that's compared, in rack order.
fn weights_in(comparisons: [Comparison]) -> List<Frozen<Weight>> {
  claim result.all_distinct(weight => weight.position)
  claim every listed in result {
    any each in comparisons { (each.a + each.b).has(listed) }
  }

  claim every each in comparisons {
    every weight in each.a + each.b {
      any listed in result { listed.position == weight.position }
    }
  }

  var weights = comparisons.flat_map(each => each.a + each.b)
  weights.sort_by(weight => weight.position)
  spec sorted = weights
  weights.dedup_by(weight => weight.position)
  prove every weight in sorted {
    any listed in weights { listed.position == weight.position }
  }

  weights
}

fn equation(of: Comparison, unknowns: [Frozen<Weight>]) -> Row {
  claim is_equation(result, of, unknowns)

  unknowns.map(unknown => of.count_of(unknown).net())
}

// ## For claims

// What the weights' true masses might be: by position, how far each is above its nominal mass.
pub spec data Masses { corrections: SpecMap<Int, Int> }

pub spec fn Masses.correction(self, weight: Frozen<Weight>) -> Int {
  @corrections.get(weight.position) else 0
}

pub spec fn Masses.of(self, weight: Frozen<Weight>) -> Int { weight.nominal + @correction(weight) }

pub spec fn Masses.difference(self, comparison: Comparison) -> Int {
  comparison.a.sum(weight => @of(weight)) - comparison.b.sum(weight => @of(weight))
}

pub spec fn Masses.are_as_certified(self, comparison: Comparison) -> Bool {
  every weight in comparison.a + comparison.b {
    if weight.certified is some(mass) { @of(weight) == mass }
  }
}

// True if every standard in the plan has its certified mass.
pub spec fn Masses.match_certificates(self, plan: Plan) -> Bool {
  every comparison in plan.comparisons { @are_as_certified(comparison) }
}

// True if these are just what the plan's comparisons would give, whatever the certificates say.
pub spec fn Masses.match_differences(self, plan: Plan, differences: [Difference]) -> Bool {
  differences.size == plan.comparisons.size
    and every i, comparison in plan.comparisons { differences[i].mass == @difference(comparison) }
}

// **Rule 2.** A plan determines the mass of every weight that it names. If two sets of masses both
// have the standards right, and none of its comparisons can tell them apart, they're the same.
pub proof fn Plan.determines(self, one: Masses, other: Masses) {
  require every comparison in @comparisons {
    one.are_as_certified(comparison)
      and other.are_as_certified(comparison)
      and one.difference(comparison) == other.difference(comparison)
  }

  claim every comparison in @comparisons {
    every weight in comparison.a + comparison.b { one.of(weight) == other.of(weight) }
  }

  prove every i, row in @anchored_fit.rows {
    value_of(row, @corrections_in(one)) == value_of(row, @corrections_in(other))
  } by {
    @equation_holds(one, i)
    @equation_holds(other, i)
  }

  @anchored_fit.determines(@corrections_in(one), @corrections_in(other))
}

// True if these are the rack's weights of these names, with none twice.
spec fn is_load_of(load: [Frozen<Weight>], names: [Name], rack: Rack) -> Bool {
  load.size == names.size
    and load.all_distinct(weight => weight.position)
    and every i, weight in load {
      weight.name == names[i] and rack.weights.get(weight.position) == weight
    }
}

spec fn are_weights_of(weights: [Frozen<Weight>], comparisons: [Comparison]) -> Bool {
  weights.all_distinct(weight => weight.position)
    and (every weight in weights {
      any each in comparisons { (each.a + each.b).has(weight) }
    })
    and every each in comparisons {
      every weight in each.a + each.b { weights.has(weight) }
    }
}

spec fn count_at(weights: [Frozen<Weight>], position: Int) -> Int {
  weights.sum(weight => if weight.position == position { 1 } else { 0 })
}

spec fn net_count(comparison: Comparison, weight: Frozen<Weight>) -> Int {
  count_at(comparison.a, weight.position) - count_at(comparison.b, weight.position)
}

spec fn counts_of(weight: Frozen<Weight>, comparisons: [Comparison]) -> [Int] {
  comparisons.map(comparison => net_count(comparison, weight))
}

spec fn is_equation(row: [Int], comparison: Comparison, unknowns: [Frozen<Weight>]) -> Bool {
  row.size == unknowns.size and every j, unknown in unknowns {
    row[j] == count_at(comparison.a, unknown.position) - count_at(comparison.b, unknown.position)
  }
}
