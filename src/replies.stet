// Writes the replies that hold data. None of them ends with a newline.
import ./rack { Rack, Weight }
import ./units { mass_text, volume_text }

// A listing says how many lines follow, so that a client knows where it ends.
fn listing(lines: [Text]) -> Text {
  var reply = "OK {lines.size}"
  for line in lines { reply.add("\n{line}") }

  reply
}

pub fn rack_listing(rack: Rack) -> Text {
  listing(rack.weights.keys().sorted().map(position => weight_line(rack.weights[position].value)))
}

fn weight_line(weight: Weight) -> Text {
  var line = "WEIGHT {weight.position} {weight.name}"
  line.add(" {mass_text(weight.nominal)} {volume_text(weight.volume)}")
  if weight.certified is some(mass) { line.add(" certified={mass_text(mass)}") }
  line
}
