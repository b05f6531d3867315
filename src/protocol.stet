// Parses a line into a command. Every number's range is checked here.
import ./plan { Request }
import ./rack { Name, Position, Weight }
import ./refusal { Refusal }
import ./units { Mass }

pub type Command = place(Weight) | rack | check(List<Request>)

// Returns none if the line doesn't begin with a command's name, and fails if the rest is wrong.
pub fn parse(line: Str) -> Command? fails Refusal {
  words = line.words().list()
  verb = try words.first()
  arguments = words[1..]
  match verb {
    "PLACE" => parse_place(arguments)
    "RACK" => without_arguments(:rack, arguments)
    "CHECK" => :check(parse_comparisons(arguments))
    else => none
  }
}

fn expected(what: Str) -> Refusal { :bad_argument(what) }

fn without_arguments(take command: Command, arguments: [Str]) -> Command {
  if not arguments.is_empty() { fail expected("no arguments") }
  command
}

fn parse_place(arguments: [Str]) -> Command {
  [position, name, nominal, volume, ..] =
    arguments else fail expected("a position, a name, a nominal mass and a volume")
  var weight = Weight {
    position: parse_position(position),
    name: parse_name(name),
    nominal: parse_mass(nominal),
    volume: units.parse_volume(volume) else fail expected("a volume such as 125.3cm3"),
  }

  for option in arguments[4..] {
    match option.cut('=') {
      ("certified", some(mass)) if weight.certified is none => weight.certified = parse_mass(mass)
      else => fail expected("at most one certified=MASS")
    }
  }

  :place(weight)
}

fn parse_comparisons(arguments: [Str]) -> List<Request> {
  if not (1 <= arguments.size <= plan.max_comparisons) {
    fail expected("1 to {plan.max_comparisons} comparisons")
  }

  arguments.map(argument => {
    (a, some(b)) = argument.cut(':') else fail expected("a comparison such as K:A+B+C")
    Request { a: parse_load(a), b: parse_load(b) }
  })
}

fn parse_load(text: Str) -> List<Name> { text.split('+').map(name => parse_name(name)) }

fn parse_position(text: Str) -> Position {
  if text.to_int() is some(number) and Position.of(number) is some(position) { return position }
  fail expected("a position from 1 to {rack.position_count}")
}

fn parse_name(text: Str) -> Name {
  Name.of(text)
    else fail expected("a name of 1 to {rack.max_name_size} letters, digits, _, - and .")
}

fn parse_mass(text: Str) -> Mass {
  units.parse_mass(text) else fail expected("a mass from 0.001ug to 1000kg, in whole nanograms")
}
