// How the scenes talk to the server, and read its replies.
import tasks
import server/scenarios { write_bytes }

// Sends a line on the named connection, which stays open, and returns the reply.
pub fn ask_on(connection: Str, line: Str) -> Text {
  write_bytes(connection, "{line}\n", 1h).bytes().utf8_lossy().trim_suffix("\n")
}

pub fn ask(line: Str) -> Text { ask_on("lab", line) }

// Has a client for each script send its lines, all at once, and returns each client's replies. The
// test runs many times, with the server's tasks in different orders.
pub fn race_scripts(scripts: [List<Text>]) -> List<List<Text>> {
  simulate(only: [], () => tasks.map_index(scripts.size, i => {
    scripts[i].map(line => ask_on("client-{i}", line))
  }))
}

// The same, with one line for each client.
pub fn race(lines: [Text]) -> List<Text> {
  race_scripts(lines.map(line => [line])).map(replies => replies[0])
}

// Starts a run, which has to get this number, and returns its result.
pub fn result_of(command: Str, id: Int) -> Text {
  expect ask(command) == "OK {id}"
  expect ask("WAIT {id}") == "OK done"
  ask("RESULT {id}")
}

// Starts a run, which has to get this number, and returns its certificate.
pub fn certificate_of(command: Str, id: Int) -> Text {
  _ = result_of(command, id)
  ask("CERTIFICATE {id}")
}

// Returns the words of the result's lines that begin with `kind`.
pub fn lines_of(report: Str, kind: Str) -> List<List<Str>> {
  report.lines().map(line => line.words().list()).filter(words => words[0] == kind)
}

// Returns what follows the residual on each of a result's comparisons.
pub fn endings(report: Str) -> List<Text> {
  lines_of(report, "COMPARISON").map(words => words[6..].join(" "))
}
