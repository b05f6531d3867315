import ./balance { Flaws }
import ./cycles { Densities }
import ./fixtures { kilogram_set, plan_of, subdivision }
import ./units { gram, microgram }

type Correction = Int where -1_000_000 <= it <= 1_000_000
type Drift = Int where -100_000 <= it <= 100_000

// Returns a robot with the kilogram set, whose unknowns A to E are this far from nominal.
fn robot_with(corrections: [Int], drift_per_minute: Int = 0) -> Robot {
  var robot = Robot(Balance(Flaws { drift_per_minute, noise: 0 }, 1))
  for position, weight in kilogram_set().weights {
    robot.place(
      weight.value,
      if position > 1 { weight.nominal + corrections[position - 2] } else { none },
    )
  }

  robot
}

fn Robot.begin(edit self, text: Str, cycle_count: CycleCount = 1) {
  plan = plan_of(@rack, text)
  indexes = List<Size>.filled_by(plan.comparisons.size, i => i)
  @start(Order { plan: Frozen.of(plan), indexes, cycle_count })
}

fn Robot.finish(edit self) -> Outcome {
  loop {
    if @step() is :ended(outcome) { return outcome }
  }
}

fn Robot.on_pan(self) -> Text { @rack.pan.map(weight => weight.name[..]).join("+") }

test "the loads alternate, and each gets time to settle" {
  var robot = robot_with([0, 0, 0, 0, 0])
  robot.begin(subdivision, cycle_count: 2)

  var loads = List<Text>(), settling = 0
  while loads.size < 9 and robot.step() is :took(seconds) {
    match robot.job?.phase {
      some(:settling) => settling += seconds
      some(:unloading) if settling > 0 => {
        expect settling >= 28
        loads.push(robot.on_pan())
        settling = 0
      }
      else => {}
    }
  }

  expect loads.join(" ") == "K A+B+C+D A+B+C+D K K A+B+C+D A+B+C+D K K"
}

test "the differences are true to 2 ng, despite drift and air" (
  corrections: [Correction; 5],
  drift: Drift,
) {
  [a, b, c, d, e] = corrections
  var robot = robot_with([a, b, c, d, e], drift)
  robot.begin(subdivision)
  :measured(differences) = robot.finish() else panic("the run failed")

  k = 42 * microgram
  truth = [
    k - a - b - c - d,
    k - a - b - c - e,
    a - b - c - d,
    a - b - c - e,
    b - c,
    b + d - c - e,
    b + e - c - d,
    b - d - e,
    c - d - e,
    d - e,
  ]
  expect differences.size == 10
  for i, difference in differences { expect (difference.mass - truth[i]).abs() <= 2 }

  // The steel displaces 79 cm3 more air than the platinum does.
  expect differences[0].net_lift / microgram == -94_744
  expect differences[4].net_lift == 0
}

test "a difference keeps the air that each of its loads was read in" {
  (thin, thick) = (Air { pressure: 900.0 }, Air { pressure: 1100.0 })
  var robot = robot_with([0, 0, 0, 0, 0])
  robot.begin("K:K", cycle_count: max_cycles)
  while robot.job is some(job) and job.phase is not :ending(_) {
    robot.air = if job.readings.size % 4 is 0 | 3 { thin } else { thick }
    _ = robot.step()
  }

  expect robot.finish() is :measured([difference])
    and difference.densities
      == Densities { a: thin.picograms_per_cubic_meter(), b: thick.picograms_per_cubic_meter() }
}

test "loads that are too unequal end the job, with every weight back" {
  var robot = robot_with([0, 0, 0, 0, 2 * gram])
  robot.begin(subdivision)
  expect robot.finish() == :out_of_range(1)
  expect robot.rack == kilogram_set()
}

test "a busy robot takes no other order and no new weight" {
  var robot = robot_with([0, 0, 0, 0, 0])
  robot.begin(subdivision)
  expect robot.begin(subdivision) fails Refusal.busy
  expect robot.place(Weight { name: "F", position: 7, nominal: 1, volume: 1 }) fails Refusal.busy
}

test "a cancel after any step returns every weight, and the next job is sound" {
  var robot = robot_with([0, 0, 0, 0, 0])
  robot.begin("K:A+B+C+D A:B+C+D B:C B:D+E D:E")
  density = robot.air.picograms_per_cubic_meter()
  densities = Densities { a: density, b: density }
  var step_count = 0
  while robot.job?.phase is not some(:ending(_)) {
    var canceled = copy robot
    canceled.stop(:canceled)
    expect canceled.finish() == :canceled
    expect canceled.rack == kilogram_set()

    canceled.begin("K:K")
    expect canceled.finish() == :measured([Difference { mass: 0, net_lift: 0, densities }])
    _ = robot.step()
    step_count += 1
  }

  // It's too late to cancel once everything has been measured.
  robot.stop(:canceled)
  expect step_count > 300 and robot.finish() is :measured(_)
}

test "a plan isn't started if one of its weights has been swapped for a twin" {
  var robot = robot_with([0, 0, 0, 0, 0])
  order = Order { plan: Frozen.of(plan_of(robot.rack, subdivision)), indexes: [0], cycle_count: 1 }
  twin = robot.rack.weights[6].value
  robot.remove("E")
  expect robot.start(order) fails Refusal.weight_removed("E")
  robot.place(twin)
  expect robot.start(order) fails Refusal.weight_removed("E")
}
