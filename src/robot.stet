// The robot, which moves weights between the rack and the balance, one step at a time.
//
// For each reading, it carries a load's weights to the pan, waits for the balance to settle, notes
// what it shows, and carries the weights back. Nothing here waits: a step says how long it took.
import ./air { Air }
import ./balance { Balance }
import ./comparison { Load }
import ./cycles { Difference, Reading, Trend, readings_per_cycle }
import ./details { Details }
import ./plan { Plan }
import ./rack { Rack, Weight }
import ./refusal { Refusal }
import ./units { Mass }

const carry_seconds = 5  // to carry one weight to the pan or back
const look_seconds = 2   // between looks at a balance that's settling

pub const max_cycles = 100

pub type CycleCount = Int where 1 <= it <= max_cycles

// A simulated mishap: by a comparison's index, the mass of a speck that rides on its load A.
pub type Dust = Map<Size, Mass>

// What the robot is asked to measure: the plan's comparisons at these indexes, in this order.
pub data Order {
  plan: Frozen<Plan>,
  indexes: List<Size>,
  cycle_count: CycleCount,
  dust: Dust = Map(),
} where indexes.size > 0 and indexes.all(index => index < plan.comparisons.size)

pub type Outcome =
  | measured(List<Difference>)  // one for each of the order's indexes
  | out_of_range(index: Size)
  | canceled
  | fault  // a bug in the server

pub type Phase = loading | settling | unloading | ending(Outcome)

// An order in progress. The readings are those of the comparison that's under way.
pub data Job {
  order: Order,
  differences: List<Difference> = [],
  readings: List<Reading> = [],
  phase: Phase = :loading,
}

// The index in the plan of the comparison that's under way.
pub fn Job.index(self) -> Size { @order.indexes[@differences.size] }

pub fn Job.readings_needed(self) -> Int { @order.cycle_count * readings_per_cycle }

fn Job.load(self) -> read Load {
  match cycles.side_of(@readings.size) {
    :a => @order.plan.comparisons[@index()].a
    :b => @order.plan.comparisons[@index()].b
  }
}

fn Job.dust(self) -> Mass? {
  if cycles.side_of(@readings.size) is :a { @order.dust.get(@index()) } else { none }
}

pub type Robot {
  pub readonly rack: Rack = Rack(),
  pub readonly balance: Balance,
  pub air: Air = Air {},
  pub readonly job: Job? = none,
}
  // **Rule 3.** However the last job ended, every weight is back in the rack.
  claim if @job is none { @rack.pan.is_empty() }

  // **Rule 1.** The balance only ever weighs a comparison's whole loads, in the order ABBA, with
  // nothing left over from the one before.
  claim if @job is some(job) { job.accounts_for(@rack.pan) }

  // A job is only done once it has a difference for each comparison that was ordered.
  claim if @job is some(job) and job.phase is :ending(:measured(measured)) {
    measured == job.differences and measured.size == job.order.indexes.size
  }

  // **Rule 4.** Without noise, every difference is true, whatever the drift and the air.
  claim if @job is some(job) and @balance.flaws.noise == 0 {
    job.order.is_met_by(job.differences, @balance) and job.has_true_readings(@balance)
  }

  // **Rule 6.** A weight that has left never comes back, and one that stays keeps its true mass.
  claim every method {
    every weight: Weight {
      if (old @rack).has_lost(weight) { @rack.has_lost(weight) }
    }
  }
  claim every method {
    every position, _ in old @rack.weights {
      @balance.true_mass(position) == (old @balance).true_mass(position)
    }
  }

pub fn Robot.new(take balance: Balance) -> Robot { Robot { balance } }

pub fn Robot.check_idle(self) {
  if @job is not none { fail Refusal.busy }
}

// `actual` is the weight's true mass, or none to let the simulation choose it.
pub fn Robot.place(edit self, weight: Weight, actual: Mass? = none, details: Details = Details {}) {
  // Nobody reaches into the rack while the robot is working.
  claim if old @job is not none { fails and identical(@rack, old @rack) }

  @check_idle()
  @rack.place(weight, details)
  @balance.set_true_mass(weight, actual)
}

pub fn Robot.remove(edit self, name: Str) {
  claim if old @job is not none { fails and identical(@rack, old @rack) }

  @check_idle()
  @rack.remove(name)
}

// Returns the weight's serial number.
pub fn Robot.amend(edit self, name: Str, amendment: Details) -> Int {
  @check_idle()
  @rack.amend(name, amendment)
}

pub fn Robot.start(edit self, take order: Order) {
  // **Rule 6.** The plan's weights are the very ones in the rack, though it may have changed since
  // the plan was made.
  claim if succeeds {
    every comparison in order.plan.comparisons {
      every weight in comparison.a + comparison.b { @rack.weights.get(weight.position) == weight }
    }
  }

  // Nothing else makes an idle robot refuse an order.
  claim if fails and old @job is none {
    any comparison in order.plan.comparisons {
      any weight in comparison.a + comparison.b { @rack.weights.get(weight.position) != weight }
    }
  }

  @check_idle()
  for comparison in order.plan.comparisons {
    if (comparison.a + comparison.b).first_where(weight => not @rack.has(weight.value))
        is some(gone) {
      fail Refusal.weight_removed(gone.name)
    }
  }

  @balance.reset()
  @job = Job { order }
}

// How the job will end, if all that the robot has left to do is to clear the pan.
pub spec fn Robot.ending(self) -> Outcome? {
  if @job is some(job) and job.phase is :ending(outcome) { outcome } else { none }
}

// The job goes on until the pan is clear. One that's already ending keeps its outcome.
pub fn Robot.stop(edit self, take outcome: Outcome) {
  proved require outcome is not :measured(_)  // Only the robot's own steps can measure.
  claim if old @job is not none { @ending() == (old @ending() else outcome) }
  claim identical(@rack, old @rack)

  edit job = @job else return
  if job.phase is not :ending(_) { job.phase = :ending(outcome) }
}

// A step either takes some simulated seconds, or ends the job.
pub type Step = took(seconds: Size) | ended(Outcome)

pub fn Robot.step(edit self) -> Step {
  require @job is not none

  // **Rule 3.** Whatever the robot does, each position still belongs to the same weight.
  claim identical(@rack.weights, old @rack.weights)
  claim (result is :ended(_)) == (@job is none)

  // Once it's ending, each step takes a weight back, and the job ends when there are none left.
  claim if old @ending() is some(outcome) {
    if old @rack.pan.is_empty() {
      result == :ended(outcome)
    } else {
      @ending() == outcome and @rack.pan.size == old @rack.pan.size - 1
    }
  }

  edit job = @job else panic("there's a job")
  var seconds: Size = 0
  match job.phase {
    :loading => if job.load().get(@rack.pan.size) is some(weight) {
      // allow(slow-guard): the pan holds at most 64 weights.
      @rack.move_to_pan(weight)
      seconds = carry_seconds
    } else {
      @balance.release(@rack.pan, job.dust())
      job.phase = :settling
    }
    :settling => {
      job.note(edit @balance, @air)
      seconds = look_seconds
    }
    :unloading => if @rack.return_one() {
      seconds = carry_seconds
    } else {
      job.go_on(edit @balance)
    }
    :ending(outcome) => if @rack.return_one() {
      seconds = carry_seconds
    } else {
      last = Step.ended(outcome)
      @job = none
      return last
    }
  }

  @balance.let_time_pass(seconds)
  :took(seconds)
}

// Looks at the balance, and takes a reading if it has settled.
fn Job.note(edit self, edit balance: Balance, air: Air) {
  match balance.look(air) {
    :swinging => {}
    :out_of_range => @phase = :ending(:out_of_range(@index()))
    :steady(shown) => {
      lift = air.lift(@load().sum(weight => Int(weight.volume)))
      density = air.picograms_per_cubic_meter()
      @readings.push(Reading { second: balance.second, shown, lift, density })
      @phase = :unloading
    }
  }
}

// Goes on to the next reading or comparison, if there is one.
fn Job.go_on(edit self, edit balance: Balance) {
  @phase = :loading
  if @readings.size < @readings_needed() { return }

  @differences.push(cycles.difference(@readings))
  @readings.clear()
  balance.reset()
  if @differences.size == @order.indexes.size { @phase = :ending(:measured(@differences)) }
}

// ## For claims

spec fn Job.accounts_for(self, pan: [Frozen<Weight>]) -> Bool {
  if @phase is :ending(_) { return true }
  if @differences.size >= @order.indexes.size { return false }
  comparison = @order.plan.comparisons[@order.indexes[@differences.size]]
  match @phase {
    :loading => pan.size <= @load().size and pan == @load()[..pan.size]
    :settling => pan == if @readings.size % 4 is 0 | 3 { comparison.a } else { comparison.b }
    :unloading | :ending(_) => true
  }
}

// True if each difference is within 2 ng of what its comparison's loads truly differ by, counting
// any dust.
pub spec fn Order.is_met_by(self, differences: [Difference], balance: Balance) -> Bool {
  differences.size <= @indexes.size and every at, difference in differences {
    index = @indexes[at]
    comparison = @plan.comparisons[index]
    truth = balance.true_total(comparison.a)
      + (@dust.get(index) else 0)
      - balance.true_total(comparison.b)
    -2 <= difference.mass - truth <= 2
  }
}

// What the balance should show for the comparison that's under way. It rounds its drift to 1 ng.
spec fn Job.trend(self, balance: Balance) -> Trend {
  index = @order.indexes[@differences.size]
  comparison = @order.plan.comparisons[index]
  zero = balance.zero else 0
  Trend {
    a: balance.true_total(comparison.a) + (@order.dust.get(index) else 0) - zero,
    b: balance.true_total(comparison.b) - zero,
    drift_per_minute: balance.flaws.drift_per_minute,
    slack: 1,
  }
}

spec fn Job.has_true_readings(self, balance: Balance) -> Bool {
  if @phase is :ending(_) { return true }
  @differences.size < @order.indexes.size
    and (@readings.size == 0 or balance.zero is not none)
    and @trend(balance).explains(@readings)
    and (@phase is not :settling or balance.bears(@load(), @dust() else 0))
}
