// The record of one run: what was ordered, and what came of it.
import ./cycles { Difference }
import ./plan { Plan }
import ./refusal { Refusal }
import ./report { Report }
import ./robot { CycleCount, Dust, Order, Outcome }

pub type Run {
  pub readonly order: Order,
  earlier: List<Difference>? = none,  // In a repeat, all the differences of the run before.
  pub outcome: Outcome? = none,       // This is set once the weights are back in the rack.
}

// A run that measures all of a plan.
pub fn Run.new(plan: Frozen<Plan>, cycle_count: CycleCount, dust: Dust) -> Run {
  indexes = List<Size>.filled_by(plan.comparisons.size, i => i)
  Run { order: Order { plan, indexes, cycle_count, dust } }
}

// Returns a run that measures some of this one's comparisons again, and keeps its other
// differences.
pub fn Run.repeat(self, indexes: [Size]) -> Run {
  earlier = @differences()
  if indexes.is_empty() { fail Refusal.nothing_to_repeat }
  if indexes.any(index => index >= earlier.size) { fail Refusal.no_such_comparison }

  order = Order {
    plan: @order.plan,
    indexes: Set.of(indexes).keys(),
    cycle_count: @order.cycle_count,
  }

  Run { order, earlier }
}

// Returns a difference for each of the plan's comparisons.
fn Run.differences(self) -> List<Difference> {
  some(:measured(measured)) = @outcome else fail Refusal.no_result
  var differences = @earlier else return measured
  for at, index in @order.indexes { differences[index] = measured[at] }

  differences
}

// `noise` is the standard deviation of one of the balance's readings.
pub fn Run.report(self, noise: Size) -> Report {
  variance = report.variance(noise, @order.cycle_count)
  Report(@order.plan.value, @differences(), variance, is_repeat: @earlier is not none)
}
