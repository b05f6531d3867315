// These tests run the real main on a simulated network and clock, so a wait takes no time and a
// race can be repeated.
import sim
import tasks
import server/fakes
import server/scenarios {
  becomes_true, checkpoint, kill, move_clock, power_loss, send_sigterm, start, write_bytes,
}
import ./fixtures { subdivision }
import ./scenes/client { ask, ask_on }
import ./scenes/sets { customer_plan, load_the_pan, place_customer_set, place_kilogram_set }

// An option that's none is left to its default.
fn arguments(speed: Int?, drift: Str? = none, noise: Str? = none) -> List<Text> {
  var words: List<Text> = ["--listen", "127.0.0.1:8090"]
  if speed is some(value) { words += ["--speed", "{value}"] }
  if drift is some(value) { words += ["--drift", value] }
  if noise is some(value) { words += ["--noise", value] }
  words
}

pub fn with_server(speed: Int? = 100_000, drift: Str? = none, noise: Str? = none, scenario: fn()) {
  scenarios.run(main, settings: arguments(speed, drift, noise).map(word => word[..]), scenario)
}

pub fn with_flawless_server(scenario: fn()) {
  with_server(speed: none, drift: "0", noise: "0", scenario)
}

// ## Faults

// No option allows this much drift. It overflows 80 seconds into a comparison, which makes the
// robot's step panic as it reads the second load.
fn serve_with_broken_balance() -> u8 {
  Options { listen: address, speed, .. } = cli.read<Options>("comparator") catch _ { return 2 }
  serve(address, speed, Balance(Flaws { drift_per_minute: Int.max_value() / 80, noise: 0 }, 1))
  0
}

test "a step that panics ends its run, with the weights back and the robot ready" with scenarios {
  sim.allow_panics(2)
  scenarios.run(
    serve_with_broken_balance,
    settings: arguments(speed: 2).map(word => word[..]),
    () => {
      place_kilogram_set()
      rack = ask("RACK")
      since = checkpoint()
      load_the_pan()
      expect becomes_true(1m, () => since.was_logged("the robot stopped"))

      // The run has no outcome yet, and a cancel doesn't hide the fault.
      expect ask("STATUS") == "OK ending run=1"
      expect ask("RACK").count("on_pan") == 3
      expect ask("CANCEL 1") == "OK"
      expect ask("WAIT 1") == "OK fault"
      expect ask("RACK") == rack
      expect ask("RESULT 1") == "ERR no_result"

      // The robot takes the next run, and gets over a second panic too.
      expect ask("RUN {subdivision}") == "OK 2"
      expect ask("WAIT 2") == "OK fault"
      expect ask("RACK") == rack
    },
  )
}

// ## Restarts

test "STARTED gives one word until the server stops, and another after a restart" with scenarios {
  with_flawless_server(() => {
    started = ask("STARTED")
    expect started.words().list() is ["OK", _] and ask_on("other", "STARTED") == started
    place_customer_set()
    expect ask("RUN {customer_plan}") == "OK 1" and ask("STARTED") == started
    expect ask("WAIT 1") == "OK done" and ask("STARTED") == started

    send_sigterm()
    start([])
    again = ask_on("later", "STARTED")
    expect again.words().list() is ["OK", _] and again != started
  })
}

test "no two starts give the same word, however the server stopped and whatever the date"
    with scenarios {
  with_flawless_server(() => {
    var replies = Set<Text>()
    for i in 0..12 {
      started_at = Clock.now()
      expect replies.add(ask_on("client-{i}", "STARTED"))
      match i % 3 {
        0 => send_sigterm()
        1 => kill()
        else => power_loss()
      }

      if i % 2 == 0 { move_clock(started_at - Clock.now()) }
      start([])
    }
  })
}

// ## Connections

test "a bad argument is refused, and the connection stays open" with scenarios {
  with_server(() => {
    lines = [
      "RACK 1",
      "STARTED 1",
      "PLACE 1 A 1g",
      "PLACE 0 A 1g 1cm3",
      "PLACE 65 A 1g 1cm3",
      "PLACE 1 A+B 1g 1cm3",
      "PLACE 1 A 1 1cm3",
      "PLACE 1 A 1g 1",
      "PLACE 1 A 1g 1cm3 certified=1g certified=2g",
      "PLACE 1 A 1g 1cm3 actual=0g",
      "PLACE 1 A 1g 1cm3 u_certified=0ug",
      "PLACE 1 A 1g 1cm3 certified=1g u_certified=0ug u_certified=0ug",
      "PLACE 1 A 1g 1cm3 certified=1g u_certified=-1ug",
      "PLACE 1 A 1g 1cm3 u_volume=0cm3 u_volume=0cm3",
      "PLACE 1 A 1g 1cm3 u_volume=1ug",
      "PLACE 1 A 1g 1cm3 certified=1g tolerance=1ug",
      "PLACE 1 A 1g 1cm3 tolerance=1ug certified=1g",
      "PLACE 1 A 1g 1cm3 tolerance=1ug tolerance=1ug",
      "PLACE 1 A 1g 1cm3 tolerance=0ug",
      "REMOVE",
      "AIR 20 1000",
      "AIR 31 1000 50",
      "AIR 20 899 50",
      "AIR 20 1000 81",
      "AIR nan 1000 50",
      "CERTIFICATE",
      "CERTIFICATE air=200",
      "CERTIFICATE 1 200",
      "CERTIFICATE 1 air=-1",
      "CERTIFICATE 1 air=0.5",
      "CERTIFICATE 1 air=1 air=1",
      "REPEAT",
      "REPEAT 1 0",
      "WAIT",
      "WAIT x",
      "RUN cycles=0 A:A",
      "RUN cycles=101 A:A",
      "RUN speed=1 A:A",
      "RUN dust=1 A:A",
      "RUN dust=0:1ug A:A",
      "RUN dust=2:1ug A:A",
      "RUN dust=1:1ug dust=1:2ug A:A",
      "CHECK",
      "CHECK A",
      "CHECK A:",
      "CHECK A:B:C",
      "CHECK A+:B",
    ]
    for line in lines {
      reply = write_bytes("lab", "{line}\n", 1s)
      expect reply.bytes().starts_with("ERR bad_argument expected ") and not reply.is_closed()
    }

    expect ask("\r\nRACK\r") == "OK 0"
  })
}

test "a line that isn't a command, or is too long, closes the connection" with scenarios {
  with_server(() => {
    unknown = write_bytes("a", "HELLO\nRACK\n", 1s)
    expect unknown.bytes() == "ERR bad_command\n" and unknown.is_closed()

    long = write_bytes("b", "RACK{" ".repeat(64 << 10)}\n", 1s)
    expect long.bytes() == "ERR too_long\n" and long.is_closed()
  })
}

test "a shutdown doesn't wait for an idle client" with scenarios {
  with_server(() => {
    expect ask("RACK") == "OK 0"
    since = checkpoint()
    send_sigterm()
    expect since.exit_codes() == [0]
    expect checkpoint().at - since.at < 1000
  })
}

// Sends these lines on a new connection, and closes its sending side. Returns all that the server
// sent, and how long it kept the connection.
fn send_script(lines: [Str]) -> (Text, Duration) {
  started = Clock.monotonic()
  (reply, ended) =
    fakes.send_request(8090, "{lines.join("\n")}\n", half_close: true, read_delay_ms: 0)
  (reply, ended - started)
}

test "a half-closed WAIT is dropped after a minute, and an open one isn't" with scenarios {
  with_server(speed: 2, () => {
    place_kilogram_set()
    expect ask("RUN cycles=1 K:K") == "OK 1"  // This takes about 85 seconds.
    ((reply, kept), open_reply) = tasks.all(() => send_script(["WAIT 1"]), () => ask("WAIT 1"))
    expect reply == "ERR still_running\n" and 60s < kept < 61s
    expect open_reply == "OK done"
  })
}

test "a half-closed WAIT is answered if the run ends within a minute" with scenarios {
  with_server(speed: 3, () => {
    place_kilogram_set()
    expect ask("RUN cycles=1 K:K") == "OK 1"
    (reply, kept) = send_script(["WAIT 1"])
    expect reply == "OK done\n" and 50s < kept < 60s
  })
}

test "a script whose run takes over a minute is told so, and the run goes on" with scenarios {
  with_flawless_server(() => {
    place_customer_set(has_gaps: true)
    (reply, kept) = send_script(["RUN cycles=70 {customer_plan}", "WAIT 1", "RESULT 1"])
    expect reply == "OK 1\nERR still_running\n" and 60s < kept < 61s
    expect ask_on("other", "WAIT 1") == "OK done"
  })
}

// At this speed, a cycle takes about 40 seconds. Each of these requests has a reply of one line.
test "a script gets a reply to every request, or else its last reply says why not" with scenarios {
  (first, second) = (each(1, 2), each(1, 2))
  padding = each(0, 12_000)  // That many are more than the server reads during a wait.
  var lines: List<Text> = ["RUN cycles={first} K:K", "WAIT 1", "RUN cycles={second} K:K", "WAIT 2"]
  lines.grow_by(padding, "STATUS")
  with_server(speed: 4, () => {
    place_kilogram_set()
    (reply, _) = send_script(lines.map(line => line[..]))
    replies = reply.lines()
    expect replies[..replies.size - 1].all(each => each.starts_with("OK "))
    if replies.last() != "ERR still_running" {
      expect replies.size == lines.size and replies[replies.size - 1].starts_with("OK ")
    }
  })
}
