// Malformed requests, and how long a connection is kept.
import tasks
import server/fakes
import server/scenarios { write_bytes }
import ../main { with_flawless_server, with_server }
import ./client { ask, ask_on }
import ./sets { customer_plan, place_customer_set, place_kilogram_set }

with scenarios

// Sends these lines on a new connection, and closes its sending side. Returns all that the server
// sent, and how long it kept the connection.
fn send_script(lines: [Str]) -> (Text, Duration) {
  started = Clock.monotonic()
  (reply, ended) =
    fakes.send_request(8090, "{lines.join("\n")}\n", half_close: true, read_delay_ms: 0)
  (reply, ended - started)
}

test "a bad argument is refused, and the connection stays open" {
  with_server(() => {
    lines = [
      "RACK 1",
      "STARTED 1",
      "PLACE 1 A 1g",
      "PLACE 0 A 1g 1cm3",
      "PLACE 65 A 1g 1cm3",
      "PLACE 1 A+B 1g 1cm3",
      "PLACE 1 A 1 1cm3",
      "PLACE 1 A 1g 1",
      "PLACE 1 A 1g 1cm3 certified=1g certified=2g",
      "PLACE 1 A 1g 1cm3 actual=0g",
      "PLACE 1 A 1g 1cm3 u_certified=0ug",
      "PLACE 1 A 1g 1cm3 certified=1g u_certified=0ug u_certified=0ug",
      "PLACE 1 A 1g 1cm3 certified=1g u_certified=-1ug",
      "PLACE 1 A 1g 1cm3 u_volume=0cm3 u_volume=0cm3",
      "PLACE 1 A 1g 1cm3 u_volume=1ug",
      "PLACE 1 A 1g 1cm3 certified=1g tolerance=1ug",
      "PLACE 1 A 1g 1cm3 tolerance=1ug certified=1g",
      "PLACE 1 A 1g 1cm3 tolerance=1ug tolerance=1ug",
      "PLACE 1 A 1g 1cm3 tolerance=0ug",
      "REMOVE",
      "AIR 20 1000",
      "AIR 31 1000 50",
      "AIR 20 899 50",
      "AIR 20 1000 81",
      "AIR nan 1000 50",
      "CERTIFICATE",
      "CERTIFICATE air=200",
      "CERTIFICATE 1 200",
      "CERTIFICATE 1 air=-1",
      "CERTIFICATE 1 air=0.5",
      "CERTIFICATE 1 air=1 air=1",
      "REPEAT",
      "REPEAT 1 0",
      "WAIT",
      "WAIT x",
      "RUN cycles=0 A:A",
      "RUN cycles=101 A:A",
      "RUN speed=1 A:A",
      "RUN dust=1 A:A",
      "RUN dust=0:1ug A:A",
      "RUN dust=2:1ug A:A",
      "RUN dust=1:1ug dust=1:2ug A:A",
      "CHECK",
      "CHECK A",
      "CHECK A:",
      "CHECK A:B:C",
      "CHECK A+:B",
    ]
    for line in lines {
      reply = write_bytes("lab", "{line}\n", 1s)
      expect reply.bytes().starts_with("ERR bad_argument expected ") and not reply.is_closed()
    }

    expect ask("\r\nRACK\r") == "OK 0"
  })
}

test "a line that isn't a command, or is too long, closes the connection" {
  with_server(() => {
    unknown = write_bytes("a", "HELLO\nRACK\n", 1s)
    expect unknown.bytes() == "ERR bad_command\n" and unknown.is_closed()

    long = write_bytes("b", "RACK{" ".repeat(64 << 10)}\n", 1s)
    expect long.bytes() == "ERR too_long\n" and long.is_closed()
  })
}

test "a connection is closed without a word after a minute with no request" {
  with_server(() => {
    expect ask("STATUS") == "OK idle"
    early = write_bytes("lab", "", 59s)
    expect early.bytes() == "" and not early.is_closed()
    late = write_bytes("lab", "", 2s)
    expect late.bytes() == "" and late.is_closed()
  })
}

test "a half-closed WAIT is dropped after a minute, and an open one isn't" {
  with_server(speed: 2, () => {
    place_kilogram_set()
    expect ask("RUN cycles=1 K:K") == "OK 1"  // This takes about 85 seconds.
    ((reply, kept), open_reply) = tasks.all(() => send_script(["WAIT 1"]), () => ask("WAIT 1"))
    expect reply == "ERR still_running\n" and 60s < kept < 61s
    expect open_reply == "OK done"
  })
}

test "a half-closed WAIT is answered if the run ends within a minute" {
  with_server(speed: 3, () => {
    place_kilogram_set()
    expect ask("RUN cycles=1 K:K") == "OK 1"
    (reply, kept) = send_script(["WAIT 1"])
    expect reply == "OK done\n" and 50s < kept < 60s
  })
}

test "a script whose run takes over a minute is told so, and the run goes on" {
  with_flawless_server(() => {
    place_customer_set(has_gaps: true)
    (reply, kept) = send_script(["RUN cycles=70 {customer_plan}", "WAIT 1", "RESULT 1"])
    expect reply == "OK 1\nERR still_running\n" and 60s < kept < 61s
    expect ask_on("other", "WAIT 1") == "OK done"
  })
}

// At this speed, a cycle takes about 40 seconds. Each of these requests has a reply of one line.
test "a script gets a reply to every request, or else its last reply says why not" {
  (first, second) = (each(1, 2), each(1, 2))
  padding = each(0, 12_000)  // That many are more than the server reads during a wait.
  var lines: List<Text> = ["RUN cycles={first} K:K", "WAIT 1", "RUN cycles={second} K:K", "WAIT 2"]
  lines.grow_by(padding, "STATUS")
  with_server(speed: 4, () => {
    place_kilogram_set()
    (reply, _) = send_script(lines.map(line => line[..]))
    replies = reply.lines()
    expect replies[..replies.size - 1].all(each => each.starts_with("OK "))
    if replies.last() != "ERR still_running" {
      expect replies.size == lines.size and replies[replies.size - 1].starts_with("OK ")
    }
  })
}
