// Writes the replies that hold data. None of them ends with a newline.
import ./lab { Lab, Run }
import ./rack { Position, Rack }
import ./units { mass_text, volume_text }

// A listing says how many lines follow, so that a client knows where it ends.
fn listing(lines: [Text]) -> Text {
  var reply = "OK {lines.size}"
  for line in lines { reply.add("\n{line}") }

  reply
}

pub fn rack_listing(rack: Rack) -> Text {
  listing(rack.weights.keys().sorted().map(position => weight_line(rack, position)))
}

fn weight_line(rack: Rack, position: Position) -> Text {
  weight = rack.weights[position]
  var line = "WEIGHT {weight.position} {weight.name}"
  line.add(" {mass_text(weight.nominal)} {volume_text(weight.volume)}")
  if weight.certified is some(mass) { line.add(" certified={mass_text(mass)}") }
  if rack.is_on_pan(position) { line.add(" on_pan") }
  line
}

pub fn status(lab: Lab) -> Text {
  job = lab.robot.job else return "OK idle"
  activity = match job.phase {
    :loading => "loading"
    :settling => "settling"
    :unloading => "unloading"
    :ending(_) => return "OK ending run={lab.latest_run}"
  }

  readings = "{job.readings.size}/{job.readings_needed()}"
  "OK {activity} run={lab.latest_run} comparison={job.index() + 1} readings={readings}"
}

// Says how a run ended.
pub fn ending(run: Run) -> Text {
  match run.outcome {
    none => "running"
    some(:measured(_)) => "done"
    some(:canceled) => "canceled"
    some(:out_of_range(index)) => "out_of_range {index + 1}"
  }
}
