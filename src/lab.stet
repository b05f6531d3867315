// The state that all connections share: one robot, and a record of its runs. A change is made on a
// working copy, so if it's refused or panics, the state stays as it was and the other connections
// carry on.
import shared_state { SharedState, Table, Tx, Visitor }
import tasks
import ./air { Air }
import ./balance { Balance }
import ./basis { Basis }
import ./certificate { Draft, Entry }
import ./conventional { Ppm }
import ./details { Details }
import ./rack { Weight }
import ./refusal { Refusal }
import ./robot { Outcome, Robot }
import ./runs { Run }
import ./units { Mass }

const runs_kept = 100

pub const run_started = tasks.Notify.new()
pub const run_ended = tasks.Notify.new()

pub shared port Shared = SharedState<Lab>

// A change copies each row that it edits, and an amendment may edit them all. So the run is frozen,
// which makes its copy cheap.
data KeptRun { run: Frozen<Run>, basis: Basis }

// Runs are numbered from 1.
pub type Lab {
  pub readonly robot: Robot,
  kept: Table<Int, KeptRun> = Table(),
  pub readonly latest_run: Int = 0,
}
  claim every id: Int { not @kept.has(id) or id > @latest_run - runs_kept }

  // If the robot is busy, it's with the latest run's order.
  claim if @robot.job is some(job) {
    @run_of(@latest_run) is some(run) and identical(run.order, job.order)
  }

  // **Rule 3.** A run has an outcome exactly when the robot is done with it. So the latest has none
  // while any weight is on the pan.
  claim every id: Int {
    if @run_of(id) is some(run) {
      id <= @latest_run and (run.outcome is none) == (id == @latest_run and @robot.job is not none)
    }
  }

  // **Rule 3.** Nothing else disturbs a run that's under way.
  claim every method except [cancel, stop, step] {
    if old @robot.job is not none {
      identical(@robot.job, old @robot.job) and identical(@robot.rack, old @robot.rack)
    }
  }

  // Once a run has ended, its record never changes, though it's dropped in the end.
  claim every method {
    every id: Int {
      if (old self).run_of(id) is some(was) and was.outcome is not none {
        identical(@run_of(id), some(was)) or (not @kept.has(id) and id <= @latest_run - runs_kept)
      }
    }
  }

  // **Rule 11.** Nor does the balance's noise, or a run's details once they're final. That's all
  // else that a certificate goes by.
  claim every method { @robot.balance.flaws == (old @robot).balance.flaws }
  claim every method {
    every id: Int {
      if (old self).basis_of(id) is some(was) and was.is_final and @kept.has(id) {
        identical(@basis_of(id), some(was))
      }
    }
  }

  // Only a certificate makes them final.
  claim every method except [certify] {
    every id: Int {
      if @basis_of(id)?.is_final == true { (old self).basis_of(id)?.is_final == true }
    }
  }

  // **Rule 13.** Until then they're the rack's, however and whenever the rack was given them.
  claim every id: Int {
    if @basis_of(id) is some(basis) and not basis.is_final { basis.agrees_with(@robot.rack) }
  }

  // The rack has no details for a run's weight that has left, so the run can amend those freely.
  claim every id: Int {
    if @run_of(id) is some(run) {
      every weight in run.order.plan.weights { @robot.rack.accounts_for(weight.value) }
    }
  }

  // **Rule 6.** Old runs are kept, so the rack must never forget which weights have left it.
  claim every method {
    every weight: Weight {
      if (old @robot).rack.has_lost(weight) { @robot.rack.has_lost(weight) }
    }
  }

fn Lab.visit_tables(edit self, edit visitor: Visitor) { @kept.visit(edit visitor) }

pub fn new(take balance: Balance) -> SharedState<Lab> {
  shared_state.new(Lab { robot: Robot(balance) }, Lab.visit_tables)
}

pub fn Lab.place(edit self, weight: Weight, actual: Mass?, details: Details = Details {}) {
  @robot.place(weight, actual, details)
}

pub fn Lab.remove(edit self, name: Str) { @robot.remove(name) }

// Amends a weight in the rack, and passes its new details on to the runs. Returns the runs of this
// weight that are left with other details than the rack's, in rising order.
pub fn Lab.amend(edit self, name: Str, amendment: Details) -> List<Int> {
  // **Rule 12.** It moves nothing, and changes neither a run's record nor any true mass.
  claim every id: Int { identical(@run_of(id), (old self).run_of(id)) }
  claim identical(@robot.balance, (old @robot).balance)
  claim identical(@robot.rack.weights, (old @robot).rack.weights)
  claim identical(@robot.rack.pan, (old @robot).rack.pan)
  claim identical(@robot.job, (old @robot).job)
  claim if (old @robot).job is not none { fails Refusal.busy }
  claim if fails { identical(self, old self) }

  // **Rule 6.** It reaches no other weight's details, in the rack or in a run. A twin that has left
  // the rack has another serial number.
  claim every serial: Int {
    (any _, weight in @robot.rack.weights { weight.name == name and weight.serial == serial })
      or (@robot.rack.register.value.get(serial) == (old @robot).rack.register.value.get(serial)
        and every id: Int { @details_in(id, serial) == (old self).details_in(id, serial) })
  }

  // **Rule 13.** Each of that weight's runs now has the rack's details for it, unless it's named.
  claim if succeeds {
    any _, weight in @robot.rack.weights {
      weight.name == name and every id: Int { result.has(id) == @is_not_reached(id, weight.serial) }
    }
  }

  serial = @robot.amend(name, amendment)
  update_bases(edit @kept, @latest_run, serial, @robot.rack.register.value[serial])
  @runs_not_reached(serial)
}

// Gives a weight these details in each of the runs, unless they're final there.
fn update_bases(edit kept: Table<Int, KeptRun>, latest_run: Int, serial: Int, details: Details) {
  proved require every id: Int {
    not kept.has(id) or latest_run - runs_kept < id <= latest_run
  }

  claim every id: Int {
    is_updated(kept.get(id), (old kept).get(id), serial, details)
  }

  for id in latest_run - runs_kept + 1..latest_run + 1 {
    invariant every other: Int {
      if other < id {
        is_updated(kept.get(other), (old kept).get(other), serial, details)
      } else {
        identical(kept.get(other), (old kept).get(other))
      }
    }

    if kept.has(id) { kept.at_to_edit(id).basis.update(serial, details) }
  }
}

fn Lab.runs_not_reached(self, serial: Int) -> List<Int> {
  claim result.is_sorted() and every id: Int { result.has(id) == @is_not_reached(id, serial) }

  details = @robot.rack.register.value[serial]
  var not_reached = List<Int>()
  for id in @latest_run - runs_kept + 1..@latest_run + 1 {
    invariant not_reached.is_sorted() and every each in not_reached { each < id }
    invariant every other: Int {
      not_reached.has(other) == (other < id and @is_not_reached(other, serial))
    }

    KeptRun { run, basis } = @kept.get(id) else continue
    if run.order.plan.has_serial(serial) and basis.register.value[serial] != details {
      not_reached.push(id)
    }
  }

  not_reached
}

// Amends one run's details for a weight of its plan that has left the rack.
pub fn Lab.amend_removed(edit self, id: Int, name: Str, amendment: Details) {
  // **Rule 12.** It changes nothing but that run's details.
  claim identical(self, Lab { ..old self, kept: @kept })
  claim identical(@run_of(id), (old self).run_of(id))
  claim every other: Int {
    other == id or identical(@kept.get(other), (old self).kept.get(other))
  }

  claim if (old @robot).job is not none { fails Refusal.busy }
  claim if fails { identical(self, old self) }

  // **Rule 13.** It sets those of the plan's weight of that name, and no other's.
  claim if succeeds {
    @run_of(id) is some(run)
      and run.order.plan.find(name) is some(weight)
      and weight.name == name
      and (old self).details_in(id, weight.serial) is some(was)
      and @details_in(id, weight.serial) == was.amended(amendment)
      and every other: Int {
        other == weight.serial or @details_in(id, other) == (old self).details_in(id, other)
      }
  }

  @robot.check_idle()
  weight = @run(id).order.plan.find(name) else fail Refusal.no_such_weight(name)
  if @robot.rack.has(weight.value) { fail Refusal.no_such_weight(name) }

  var basis = @kept.at(id).basis  // A refusal has to leave the row untouched.
  basis.amend(weight.value, amendment)
  @kept.at_to_edit(id).basis = basis
}

pub fn Lab.set_air(edit self, air: Air) { @robot.air = air }

pub fn Lab.run(self, id: Int) -> read Run {
  kept = @kept.get(id) else fail Refusal.no_such_run
  kept.run.value
}

// Finishes the run's draft and makes its details final, in one change, so that no amendment can
// come between the two.
pub fn Lab.certify(edit self, id: Int, draft: Draft, air_ppm: Ppm) -> List<Entry> {
  // **Rules 11 and 13.** A certificate goes by the run's latest details, which are then final.
  claim if succeeds {
    (old self).basis_of(id) is some(was)
      and @basis_of(id) is some(now)
      and now.is_final
      and identical(now.register, was.register)
      and identical(result, draft.certify(was.register.value, air_ppm))
  }

  edit kept = @kept.get_to_edit(id) else fail Refusal.no_such_run
  entries = draft.certify(kept.basis.register.value, air_ppm)
  kept.basis.finalize()
  entries
}

pub fn Lab.is_running(self, id: Int) -> Bool {
  claim result == (@run_of(id) is some(run) and run.outcome is none)

  id == @latest_run and @robot.job is not none
}

// Returns the run's number.
pub fn Lab.start(edit self, edit tx: Tx, take run: Run) -> Int {
  require run.outcome is none

  // **Rule 2.** A run that's refused moves nothing, and isn't recorded.
  claim if fails { identical(self, old self) }

  // One that's accepted gets a new number, and goes to the robot.
  claim if succeeds {
    result == old @latest_run + 1 and @is_running(result) and identical(@run_of(result), some(run))
  }

  // **Rule 13.** It begins with the rack's details as they are now, whenever its plan was made.
  claim if succeeds {
    @basis_of(result) is some(basis)
      and not basis.is_final
      and identical(basis.register, @robot.rack.register)
  }

  @robot.start(run.order)
  @latest_run += 1
  @kept.put(@latest_run, KeptRun { run: Frozen.of(run), basis: Basis(@robot.rack.register) })
  @kept.remove(@latest_run - runs_kept)
  tx.wake_all(run_started)
  @latest_run
}

pub fn Lab.cancel(edit self, id: Int) {
  // **Rule 3.** The run that's under way can always be canceled, and it then ends as canceled,
  // unless it was ending already.
  claim if old @is_running(id) {
    succeeds
      and @is_running(id)
      and @robot.ending() == ((old @robot).ending() else :canceled)
      and identical(@robot.rack, old @robot.rack)
  }

  // Canceling any other run is refused, and changes nothing.
  claim if not old @is_running(id) { fails and identical(self, old self) }

  if @run(id).outcome is not none { fail Refusal.not_running }
  @robot.stop(:canceled)
}

// Stops whichever run is under way, if any is.
pub fn Lab.stop(edit self, take outcome: Outcome) {
  proved require outcome is not :measured(_)
  claim if old @robot.job is not none { @robot.ending() == ((old @robot).ending() else outcome) }

  @robot.stop(outcome)
}

// Has the robot take one step. Returns the simulated seconds that it took, or none if the run
// ended.
pub fn Lab.step(edit self, edit tx: Tx) -> Size? {
  claim @latest_run == old @latest_run and (result is none) == (@robot.job is none)

  // **Rule 3.** The outcome that's recorded is the robot's, and every weight is back by then.
  claim if result is none {
    @robot.rack.pan.is_empty()
      and @run_of(@latest_run) is some(run)
      and run.outcome == (old @robot).ending()
  }

  // **Rule 4.** Without noise, the differences that are recorded are true.
  claim if result is none and @robot.balance.flaws.noise == 0 {
    if @run_of(@latest_run) is some(run) and run.outcome is some(:measured(measured)) {
      run.order.is_met_by(measured, @robot.balance)
    }
  }

  match @robot.step() {
    :took(seconds) => seconds
    :ended(outcome) => {
      tx.log_after_commit("run {@latest_run} ended, with every weight back in the rack")
      @kept.at_to_edit(@latest_run).run.edit_value(run => run.end(outcome))
      tx.wake_all(run_ended)
      none
    }
  }
}

// ## For claims

spec fn Lab.run_of(self, id: Int) -> Run? { @kept.get(id)?.run.value }

spec fn Lab.basis_of(self, id: Int) -> Basis? { @kept.get(id)?.basis }

spec fn is_updated(after: KeptRun?, before: KeptRun?, serial: Int, details: Details) -> Bool {
  was = before else return after is none
  now = after else return false
  identical(now.run, was.run) and now.basis.is_updated(was.basis, serial, details)
}

spec fn Lab.details_in(self, id: Int, serial: Int) -> Details? {
  basis = try @basis_of(id)
  basis.register.value.get(serial)
}

spec fn Lab.is_not_reached(self, id: Int, serial: Int) -> Bool {
  @run_of(id) is some(run)
    and run.order.plan.has_serial(serial)
    and @details_in(id, serial) != @robot.rack.register.value.get(serial)
}
