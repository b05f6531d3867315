// The record of one run: what was ordered, and what came of it.
import ./certificate { Draft }
import ./cycles { Difference }
import ./plan { Plan }
import ./refusal { Refusal }
import ./report { Report }
import ./robot { CycleCount, Dust, Order, Outcome }

pub type Run {
  pub readonly order: Order,
  // In a repeat, all the differences of the run before.
  pub readonly earlier: List<Difference>? = none,
  pub readonly outcome: Outcome? = none,  // This is set once the weights are back in the rack.
}
  // Each of the plan's comparisons is measured once, or else has an earlier difference.
  claim @order.indexes.all_distinct(index => index)
  claim match @earlier {
    none => @order.indexes == range_list(0, @order.plan.comparisons.size)
    some(earlier) => earlier.size == @order.plan.comparisons.size
  }
  claim if @outcome is some(:measured(measured)) { measured.size == @order.indexes.size }

// A run that measures all of a plan.
pub fn Run.new(plan: Frozen<Plan>, cycle_count: CycleCount, dust: Dust) -> Run {
  claim identical(result.order.plan, plan) and result.earlier is none and result.outcome is none

  indexes = List<Size>.filled_by(plan.comparisons.size, i => i)
  Run { order: Order { plan, indexes, cycle_count, dust } }
}

pub fn Run.end(edit self, take outcome: Outcome) {
  proved require if outcome is :measured(measured) { measured.size == @order.indexes.size }

  @outcome = outcome
}

// Returns a run that measures some of this one's comparisons again, and keeps its other
// differences.
pub fn Run.repeat(self, indexes: [Size]) -> Run {
  claim succeeds
    == (@outcome is some(:measured(_))
      and indexes.size > 0
      and every index in indexes { index < @order.plan.comparisons.size })

  // **Rule 6.** It has the same plan, and so the same weights.
  claim if succeeds {
    identical(result.order.plan, @order.plan)
      and result.order.cycle_count == @order.cycle_count
      and result.earlier == @differences()
      and every index: Size { result.order.indexes.has(index) == indexes.has(index) }
  }

  earlier = @differences()
  if indexes.is_empty() { fail Refusal.nothing_to_repeat }
  if indexes.any(index => index >= earlier.size) { fail Refusal.no_such_comparison }

  order = Order {
    plan: @order.plan,
    indexes: Set.of(indexes).keys(),
    cycle_count: @order.cycle_count,
  }

  Run { order, earlier }
}

// Returns a difference for each of the plan's comparisons.
fn Run.differences(self) -> List<Difference> {
  claim succeeds == (@outcome is some(:measured(_)))
  claim if succeeds { result.size == @order.plan.comparisons.size }

  // **Rule 6.** Each new difference lands on its own comparison, and the others are kept.
  claim if succeeds and @outcome is some(:measured(measured)) {
    every at, index in @order.indexes { result[index] == measured[at] }
  }

  claim if succeeds and @earlier is some(earlier) {
    every index, kept in earlier { @order.indexes.has(index) or result[index] == kept }
  }

  some(:measured(measured)) = @outcome else fail Refusal.no_result
  var differences = @earlier else return measured
  for at, index in @order.indexes { differences[index] = measured[at] }

  differences
}

// `noise` is the standard deviation of one of the balance's readings.
pub fn Run.report(self, noise: Size) -> Report {
  // A result shows each comparison beside its own difference.
  claim if succeeds {
    result.findings.size == @order.plan.comparisons.size
      and every index, finding in result.findings {
        identical(finding.comparison, @order.plan.comparisons[index])
          and finding.difference == @differences()[index]
      }
  }

  variance = report.variance(noise, @order.cycle_count)
  repeated: List<Size> = if @earlier is none { [] } else { @order.indexes }
  Report(@order.plan.value, @differences(), variance, repeated)
}

// A draft goes by the run's record alone, which has its own weights and air.
pub fn Run.draft(self, noise: Size) -> Draft {
  // **Rule 10.** There's one only if the run's result has no comparison to repeat.
  claim if succeeds {
    every finding in @report(noise).findings { finding.verdict is not :repeat }
  }

  Draft(@order.plan, @report(noise))
}
