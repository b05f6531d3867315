// The state that all connections share: one robot, and a record of its runs. A change is made on a
// draft, so if it's refused or panics, the state stays as it was and the other connections carry
// on.
import shared_state { SharedState, Table, Tx, Visitor }
import tasks
import ./refusal { Refusal }
import ./robot { Robot }
import ./runs { Run }

const runs_kept = 100

pub const run_started = tasks.Notify.new()
pub const run_ended = tasks.Notify.new()

pub shared port Shared = SharedState<Lab>

// Runs are numbered from 1. If the robot is busy, it's with the latest.
pub type Lab { pub robot: Robot, runs: Table<Int, Run> = Table(), pub readonly latest_run: Int = 0 }

fn Lab.visit_tables(edit self, edit visitor: Visitor) { @runs.visit(edit visitor) }

pub fn new(take robot: Robot) -> SharedState<Lab> {
  shared_state.new(Lab { robot }, Lab.visit_tables)
}

pub fn Lab.run(self, id: Int) -> read Run { @runs.get(id) else fail Refusal.no_such_run }

pub fn Lab.is_running(self, id: Int) -> Bool { id == @latest_run and @robot.job is not none }

// Returns the run's number.
pub fn Lab.start(edit self, edit tx: Tx, take run: Run) -> Int {
  @robot.start(run.order)
  @latest_run += 1
  @runs.put(@latest_run, run)
  @runs.remove(@latest_run - runs_kept)
  tx.wake_all(run_started)
  @latest_run
}

pub fn Lab.cancel(edit self, id: Int) {
  if @run(id).outcome is not none { fail Refusal.not_running }
  @robot.stop(:canceled)
}

// Has the robot take one step. Returns the simulated seconds that it took, or none if the run
// ended.
pub fn Lab.step(edit self, edit tx: Tx) -> Size? {
  match @robot.step() {
    :took(seconds) => seconds
    :ended(outcome) => {
      tx.log_after_commit("run {@latest_run} ended, with every weight back in the rack")
      @runs.at_to_edit(@latest_run).outcome = outcome
      tx.wake_all(run_ended)
      none
    }
  }
}
