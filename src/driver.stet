// The background task that keeps the robot moving, at the pace of the clock.
import shared_state
import tasks
import ./lab { Shared }

// How many simulated seconds pass in a real one.
pub type Speed = Int where 1 <= it <= 1_000_000

// Sleeps can't be shorter than this, so at a high speed the robot takes several steps between them.
const shortest_sleep = 1ms

// Returns when the server shuts down, with every weight in the rack.
pub fn drive(speed: Speed) {
  while lab.run_started.wait_until(forever, has_job) {
    // If a step panics, it's undone, and the robot is left to clear the pan.
    tasks.isolated(() => finish_run(speed)) catch why {
      Log.line("the robot stopped: {why}")
      shared_state.change(Shared, (lab, _) => lab.stop(:fault))
      finish_run(speed)
    }
  }
}

fn has_job() -> Bool { shared_state.read(Shared, lab => lab.robot.job is not none) }

fn finish_run(speed: Speed) {
  var owed = 0s
  while shared_state.change(Shared, (lab, tx) => lab.step(edit tx)) is some(seconds) {
    owed += Duration.from_seconds(seconds) / speed
    if owed < shortest_sleep { continue }

    // A shutdown cancels this task, and then no sleep waits, so the weights go straight back.
    if tasks.sleep(owed) is :canceled {
      shared_state.change(Shared, (lab, _) => lab.stop(:canceled))
    }

    owed = 0s
  }
}
