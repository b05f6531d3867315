// Writes the replies that hold data. None of them ends with a newline.
import big { Integer }
import ./air { Air }
import ./certificate { Entry }
import ./comparison { Load }
import ./findings { Finding }
import ./lab { Lab }
import ./offsets { Offset }
import ./rack { Position, Rack }
import ./report { Fitted, Report }
import ./runs { Run }
import ./units { mass_text, result_in_grams, result_in_micrograms, volume_text }

// A listing says how many lines follow, so that a client knows where it ends.
fn listing(lines: [Text]) -> Text {
  var reply = "OK {lines.size}"
  for line in lines { reply.add("\n{line}") }

  reply
}

pub fn rack_listing(rack: Rack) -> Text {
  listing(rack.weights.keys().sorted().map(position => weight_line(rack, position)))
}

fn weight_line(rack: Rack, position: Position) -> Text {
  weight = rack.weights[position]
  details = rack.register.value[weight.serial]
  var line = "WEIGHT {weight.position} {weight.name}"
  line.add(" {mass_text(weight.nominal)} {volume_text(weight.volume)}")
  if weight.certified is some(mass) { line.add(" certified={mass_text(mass)}") }
  if details.certified_uncertainty is some(mass) { line.add(" u_certified={mass_text(mass)}") }
  if details.volume_uncertainty is some(volume) { line.add(" u_volume={volume_text(volume)}") }
  if details.tolerance is some(mass) { line.add(" tolerance={mass_text(mass)}") }
  if rack.is_on_pan(position) { line.add(" on_pan") }
  line
}

pub fn amended(not_reached: [Int]) -> Text {
  if not_reached.is_empty() { return "OK" }
  "OK not_reached {not_reached.map(id => "{id}").join(" ")}"
}

pub fn conditions(air: Air) -> Text {
  sensors = "temperature={air.temperature} pressure={air.pressure} humidity={air.humidity}"
  "OK {sensors} density={air.density().to_fixed(5)}"
}

pub fn status(lab: Lab) -> Text {
  job = lab.robot.job else return "OK idle"
  activity = match job.phase {
    :loading => "loading"
    :settling => "settling"
    :unloading => "unloading"
    :ending(_) => return "OK ending run={lab.latest_run}"
  }

  readings = "{job.readings.size}/{job.readings_needed()}"
  "OK {activity} run={lab.latest_run} comparison={job.index() + 1} readings={readings}"
}

// Says how a run ended.
pub fn ending(run: Run) -> Text {
  match run.outcome {
    none => "running"
    some(:measured(_)) => "done"
    some(:canceled) => "canceled"
    some(:fault) => "fault"
    some(:out_of_range(index)) => "out_of_range {index + 1}"
  }
}

pub fn report_listing(report: Report) -> Text {
  findings = List.filled_by(report.findings.size, i => finding_line(i + 1, report.findings[i]))
  numbers = report.to_repeat().map(index => "{index + 1}")
  is_provisional = not numbers.is_empty()
  var lines = findings + report.masses.map(fitted => mass_line(fitted, is_provisional))
  lines += report.offsets.map(standard_line)
  if is_provisional { lines.push("REPEAT {numbers.join(" ")}") }
  listing(lines)
}

fn finding_line(number: Int, finding: Finding) -> Text {
  var line = "COMPARISON {number} {names(finding.comparison.a)}:{names(finding.comparison.b)}"
  line.add(" difference={result_in_micrograms(Integer.from_int(finding.difference.mass))}")
  line.add(" air={result_in_micrograms(Integer.from_int(finding.difference.net_lift))}")
  line.add(" residual={result_in_micrograms(finding.residual)}")
  if finding.detectable is some(error) { line.add(" detectable={result_in_micrograms(error)}") }
  line.add(" {finding.verdict.name}")
  line
}

fn names(load: Load) -> Text { load.map(weight => weight.name[..]).join("+") }

fn mass_line(fitted: Fitted, is_provisional: Bool) -> Text {
  var line = "MASS {fitted.weight.name} {result_in_grams(fitted.mass())}"
  line.add(" correction={result_in_micrograms(fitted.correction)}")
  line.add(" uncertainty={result_in_micrograms(fitted.uncertainty)}")
  if is_provisional { line.add(" provisional") }
  line
}

fn standard_line(offset: Offset) -> Text {
  "STANDARD {offset.weight.name} offset={result_in_micrograms(offset.rounded())}"
}

pub fn certificate_listing(entries: [Entry]) -> Text { listing(entries.map(conventional_line)) }

fn conventional_line(entry: Entry) -> Text {
  var line = "CONVENTIONAL {entry.weight.name} {result_in_grams(entry.mass)}"
  line.add(" error={result_in_micrograms(entry.error)}")
  line.add(" balance={result_in_micrograms(entry.budget.balance)}")
  line.add(" standards={result_in_micrograms(entry.budget.standards)}")
  line.add(" volumes={result_in_micrograms(entry.budget.volumes)}")
  line.add(" air={result_in_micrograms(entry.budget.air)}")
  line.add(" expanded={result_in_micrograms(entry.expanded)}")
  if entry.tolerance is some(mass) {
    line.add(" tolerance={result_in_micrograms(Integer.from_int(mass))}")
  }

  line.add(" {entry.verdict.name}")
  line
}
