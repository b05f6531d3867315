// The state that all connections share: one robot, and a record of its runs. A change is made on a
// draft, so if it's refused or panics, the state stays as it was and the other connections carry
// on.
import shared_state { SharedState, Table, Tx, Visitor }
import tasks
import ./plan { Plan }
import ./refusal { Refusal }
import ./report { Report }
import ./robot { CycleCount, Dust, Order, Outcome, Robot }

const runs_kept = 100

pub const run_started = tasks.Notify.new()
pub const run_ended = tasks.Notify.new()

pub shared port Shared = SharedState<Lab>

// `outcome` is none until the run has ended, and its weights are back in the rack.
// `variance` is that of each of its differences.
pub data Run { order: Order, variance: Size, outcome: Outcome? = none }

pub fn Run.report(self) -> Report {
  some(:measured(differences)) = @outcome else fail Refusal.no_result
  Report(@order.plan.value, differences, @variance)
}

// Runs are numbered from 1. If the robot is busy, it's with the latest.
pub type Lab { pub robot: Robot, runs: Table<Int, Run> = Table(), pub readonly latest_run: Int = 0 }

fn Lab.visit_tables(edit self, edit visitor: Visitor) { @runs.visit(edit visitor) }

pub fn new(take robot: Robot) -> SharedState<Lab> {
  shared_state.new(Lab { robot }, Lab.visit_tables)
}

pub fn Lab.run(self, id: Int) -> read Run { @runs.get(id) else fail Refusal.no_such_run }

pub fn Lab.is_running(self, id: Int) -> Bool { id == @latest_run and @robot.job is not none }

// Starts measuring all of a plan, and returns the run's number.
pub fn Lab.start(
  edit self,
  edit tx: Tx,
  plan: Frozen<Plan>,
  cycle_count: CycleCount,
  dust: Dust,
) -> Int {
  order = Order { plan, indexes: List.filled_by(plan.comparisons.size, i => i), cycle_count, dust }
  @robot.start(order)
  variance = report.variance(@robot.balance.flaws.noise, cycle_count)
  @latest_run += 1
  @runs.put(@latest_run, Run { order, variance })
  @runs.remove(@latest_run - runs_kept)
  tx.wake_all(run_started)
  @latest_run
}

pub fn Lab.cancel(edit self, id: Int) {
  if @run(id).outcome is not none { fail Refusal.not_running }
  @robot.cancel()
}

// Has the robot take one step. Returns the simulated seconds that it took, or none if the run
// ended.
pub fn Lab.step(edit self, edit tx: Tx) -> Size? {
  match @robot.step() {
    :took(seconds) => seconds
    :ended(outcome) => {
      tx.log_after_commit("run {@latest_run} ended, with every weight back in the rack")
      @runs.at_to_edit(@latest_run).outcome = outcome
      tx.wake_all(run_ended)
      none
    }
  }
}
