// A plan is a list of comparisons that has passed every check, so the robot can carry it out.
import ./comparison { Comparison, Load }
import ./least_squares { Row, System }
import ./rack { Name, Rack, Weight }
import ./refusal { Refusal }

pub const max_comparisons = 256

// A comparison as a client asks for it, by the names of the weights in each load.
pub data Request { a: List<Name>, b: List<Name> }

// The system has an equation for each comparison, and a column for each unknown. It can only be
// made if it determines them all, so no plan breaks rule 2.
pub type Plan {
  pub readonly comparisons: List<Comparison>,
  pub readonly unknowns: List<Frozen<Weight>>,
  pub readonly system: System,
}

pub fn Plan.new(rack: Rack, requests: [Request]) -> Plan fails Refusal {
  var comparisons = List<Comparison>()
  for index, request in requests {
    a = find_load(rack, request.a)
    b = find_load(rack, request.b)
    comparisons.push(
      Comparison.of(a, b) else fail Refusal.nominal_mismatch(
        number: index + 1,
        a: comparison.nominal_mass(a),
        b: comparison.nominal_mass(b),
      )
    )
  }

  unknowns = unknowns_in(comparisons)
  system = System(comparisons.map(each => equation(each, unknowns)), unknowns.size) catch e {
    fail Refusal.undetermined(e.unknowns.map(index => copy unknowns[index].name[..]))
  }

  Plan { comparisons, unknowns, system }
}

fn find_load(rack: Rack, names: [Name]) -> Load {
  var load: Load = []
  for name in names {
    weight = rack.find(name) else fail Refusal.no_such_weight(name)
    if load.any(other => other.position == weight.position) { fail Refusal.used_twice(name) }
    load.push(weight)
  }

  load
}

// Returns them in the order of their positions.
fn unknowns_in(comparisons: [Comparison]) -> List<Frozen<Weight>> {
  var unknowns = comparisons.flat_map(each => each.a + each.b)
  unknowns.retain(weight => weight.certified is none)
  unknowns.sort_by(weight => weight.position)
  unknowns.dedup_by(weight => weight.position)
  unknowns
}

fn equation(of: Comparison, unknowns: [Frozen<Weight>]) -> Row {
  unknowns.map(unknown => of.net(weight => if weight.position == unknown.position { 1 } else { 0 }))
}
