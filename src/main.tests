// These tests run the real main on a simulated network and clock, so a wait takes no time and a
// race can be repeated. This file starts and stops the server, and those in scenes/ test its
// commands.
import sim
import server/scenarios {
  becomes_true, checkpoint, kill, move_clock, power_loss, run_command, send_sigterm, start,
}
import ./fixtures { subdivision }
import ./scenes/client { ask, ask_on }
import ./scenes/sets { customer_plan, load_the_pan, place_customer_set, place_kilogram_set }

with scenarios

// An option that's none is left to its default.
fn arguments(speed: Int?, drift: Str? = none, noise: Str? = none) -> List<Text> {
  var words: List<Text> = ["--listen", "127.0.0.1:8090"]
  if speed is some(value) { words += ["--speed", "{value}"] }
  if drift is some(value) { words += ["--drift", value] }
  if noise is some(value) { words += ["--noise", value] }
  words
}

pub fn with_server(speed: Int? = 100_000, drift: Str? = none, noise: Str? = none, scenario: fn()) {
  scenarios.run(main, settings: arguments(speed, drift, noise).map(word => word[..]), scenario)
}

pub fn with_flawless_server(scenario: fn()) {
  with_server(speed: none, drift: "0", noise: "0", scenario)
}

// No option allows this much drift. It overflows 80 seconds into a comparison, which makes the
// robot's step panic as it reads the second load.
fn serve_with_broken_balance() -> u8 {
  Options { listen: address, speed, .. } = cli.read<Options>("comparator") catch _ { return 2 }
  serve(address, speed, Balance(Flaws { drift_per_minute: Int.max_value() / 80, noise: 0 }, 1))
  0
}

// ## Faults

test "a step that panics ends its run, with the weights back and the robot ready" {
  sim.allow_panics(2)
  scenarios.run(
    serve_with_broken_balance,
    settings: arguments(speed: 2).map(word => word[..]),
    () => {
      place_kilogram_set()
      rack = ask("RACK")
      since = checkpoint()
      load_the_pan()
      expect becomes_true(1m, () => since.was_logged("the robot stopped"))

      // The run has no outcome yet, and a cancel doesn't hide the fault.
      expect ask("STATUS") == "OK ending run=1"
      expect ask("RACK").count("on_pan") == 3
      expect ask("CANCEL 1") == "OK"
      expect ask("WAIT 1") == "OK fault"
      expect ask("RACK") == rack
      expect ask("RESULT 1") == "ERR no_result"

      // The robot takes the next run, and gets over a second panic too.
      expect ask("RUN {subdivision}") == "OK 2"
      expect ask("WAIT 2") == "OK fault"
      expect ask("RACK") == rack
    },
  )
}

// ## Starting and stopping

test "an option that's out of range is named, and the server doesn't start" {
  (option, value) = each(
    ("--speed", "0"),
    ("--speed", "1000001"),
    ("--drift", "100.001"),
    ("--drift", "-100.001"),
    ("--noise", "10000.001"),
    ("--noise", "-1"),
  )
  scenarios.run(main, autostart: false, () => {
    ended = run_command("--listen 127.0.0.1:8090 {option} {value}")
    expect ended.exit_code == 2 and ended.stdout == ""
    expect ended.stderr.lines()[0].contains(option)
  })
}

test "a shutdown doesn't wait for an idle client" {
  with_server(() => {
    expect ask("RACK") == "OK 0"
    since = checkpoint()
    send_sigterm()
    expect since.exit_codes() == [0]
    expect checkpoint().at - since.at < 1000
  })
}

test "STARTED gives one word until the server stops, and another after a restart" {
  with_flawless_server(() => {
    started = ask("STARTED")
    expect started.words().list() is ["OK", _] and ask_on("other", "STARTED") == started
    place_customer_set()
    expect ask("RUN {customer_plan}") == "OK 1" and ask("STARTED") == started
    expect ask("WAIT 1") == "OK done" and ask("STARTED") == started

    send_sigterm()
    start([])
    again = ask_on("later", "STARTED")
    expect again.words().list() is ["OK", _] and again != started
  })
}

test "no two starts give the same word, however the server stopped and whatever the date" {
  with_flawless_server(() => {
    var replies = Set<Text>()
    for i in 0..12 {
      started_at = Clock.now()
      expect replies.add(ask_on("client-{i}", "STARTED"))
      match i % 3 {
        0 => send_sigterm()
        1 => kill()
        else => power_loss()
      }

      if i % 2 == 0 { move_clock(started_at - Clock.now()) }
      start([])
    }
  })
}
