// Parses a line into a command. Every number's range is checked here.
import ./air { Air, Celsius, Hectopascals, Percent }
import ./conventional { Ppm }
import ./details { Details }
import ./plan { Request }
import ./rack { Name, Position, Weight }
import ./refusal { Refusal }
import ./robot { CycleCount, Dust }
import ./units { Mass }

const default_air_ppm = 200

pub data RunRequest {
  comparisons: List<Request> = [],
  cycle_count: CycleCount = 3,
  dust: Dust = Map(),
}

pub type Command =
  | place(weight: Weight, actual: Mass?, details: Details)
  | remove(Name)
  | amend(name: Name, amendment: Details)
  | amend_removed(id: Int, name: Name, amendment: Details)
  | rack
  | air(Air?)
  | check(RunRequest)
  | run(RunRequest)
  | status
  | started
  | wait(id: Int)
  | cancel(id: Int)
  | result(id: Int)
  | certificate(id: Int, air_ppm: Ppm)
  | repeat(id: Int, indexes: List<Size>)

// Returns none if the line doesn't begin with a command's name, and fails if the rest is wrong.
pub fn parse(line: Str) -> Command? fails Refusal {
  words = line.words().list()
  verb = try words.first()
  arguments = words[1..]
  match verb {
    "PLACE" => parse_place(arguments)
    "REMOVE" => if arguments is [name] {
      :remove(parse_name(name))
    } else {
      fail expected("a name")
    }
    "AMEND" => parse_amend(arguments)
    "RACK" => without_arguments(:rack, arguments)
    "AIR" => :air(if arguments.is_empty() { none } else { parse_air(arguments) })
    "CHECK" => :check(parse_run(arguments))
    "RUN" => :run(parse_run(arguments))
    "STATUS" => without_arguments(:status, arguments)
    "STARTED" => without_arguments(:started, arguments)
    "CANCEL" => :cancel(parse_only_id(arguments))
    "RESULT" => :result(parse_only_id(arguments))
    "CERTIFICATE" =>
      :certificate(parse_only_id(arguments.first_items(1)), parse_air_ppm(arguments[1..]))
    "REPEAT" => :repeat(parse_only_id(arguments.first_items(1)), arguments[1..].map(parse_index))
    "WAIT" => :wait(parse_only_id(arguments))
    else => none
  }
}

fn expected(what: Str) -> Refusal { :bad_argument(what) }

fn without_arguments(take command: Command, arguments: [Str]) -> Command {
  if not arguments.is_empty() { fail expected("no arguments") }
  command
}

fn parse_place(arguments: [Str]) -> Command {
  [position, name, nominal, volume, ..] =
    arguments else fail expected("a position, a name, a nominal mass and a volume")
  var weight = Weight {
    position: parse_position(position),
    name: parse_name(name),
    nominal: parse_mass(nominal),
    volume: units.parse_volume(volume) else fail expected("a volume such as 125.3cm3"),
  }

  var actual: Mass? = none, details = Details {}
  for option in arguments[4..] {
    match option.cut('=') {
      ("certified", some(mass)) if weight.certified is none => weight.certified = parse_mass(mass)
      ("actual", some(mass)) if actual is none => actual = parse_mass(mass)
      else => if not add_detail(edit details, option) {
        fail expected(
          "at most one each of certified=MASS, actual=MASS, u_certified=MASS, u_volume=VOLUME and "
            + "tolerance=MASS"
        )
      }
    }
  }

  details.check_kind(is_standard: weight.is_standard())
  :place(weight, actual, details)
}

fn parse_amend(arguments: [Str]) -> Command {
  [word, _, ..] = arguments else fail expected("a name and at least one option")
  name = parse_name(word)
  var amendment = Details {}, run: Int? = none
  for option in arguments[1..] {
    match option.cut('=') {
      ("run", some(id)) if run is none => run = parse_only_id([id])
      else => if not add_detail(edit amendment, option) {
        fail expected(
          "at most one each of u_certified=MASS, u_volume=VOLUME, tolerance=MASS and run=N"
        )
      }
    }
  }

  if amendment == Details {} { fail expected("at least one detail") }
  if run is some(id) { :amend_removed(id, name, amendment) } else { :amend(name, amendment) }
}

// Returns false if the option isn't a detail, or is one that's been given already.
fn add_detail(edit details: Details, option: Str) -> Bool {
  match option.cut('=') {
    ("u_certified", some(mass)) if details.certified_uncertainty is none => {
      details.certified_uncertainty = units.parse_mass_uncertainty(mass)
        else fail expected("an uncertainty from 0ug to 1000kg, in whole nanograms")
    }
    ("u_volume", some(amount)) if details.volume_uncertainty is none => {
      details.volume_uncertainty =
        units.parse_volume_uncertainty(amount) else fail expected("an uncertainty such as 0.01cm3")
    }
    ("tolerance", some(mass)) if details.tolerance is none => details.tolerance = parse_mass(mass)
    else => return false
  }

  true
}

fn parse_air(arguments: [Str]) -> Air {
  if arguments.map(text => text.to_float()) is [some(celsius), some(hectopascals), some(percent)] {
    return Air {
      temperature: Celsius.of(celsius) else fail expected("a temperature from 10 to 30 C"),
      pressure: Hectopascals.of(hectopascals) else fail expected("a pressure from 900 to 1100 hPa"),
      humidity: Percent.of(percent) else fail expected("a humidity from 0 to 80 percent"),
    }
  }

  fail expected("a temperature, a pressure and a humidity")
}

fn parse_run(arguments: [Str]) -> RunRequest {
  var request = RunRequest {}
  for argument in arguments {
    match argument.cut('=') {
      (_, none) => request.comparisons.push(parse_comparison(argument))
      ("cycles", some(count)) => request.cycle_count = parse_cycle_count(count)
      ("dust", some(speck)) => add_dust(edit request.dust, speck)
      else => fail expected("a comparison, cycles=N or dust=N:MASS")
    }
  }

  if not (1 <= request.comparisons.size <= plan.max_comparisons) {
    fail expected("1 to {plan.max_comparisons} comparisons")
  }

  if request.dust.any((index, _) => index >= request.comparisons.size) {
    fail expected("dust on one of the plan's comparisons")
  }

  request
}

fn add_dust(edit dust: Dust, text: Str) {
  (number, some(mass)) = text.cut(':') else fail expected("dust such as dust=3:20ug")
  if dust.put(parse_index(number), parse_mass(mass)) is not none {
    fail expected("at most one dust for a comparison")
  }
}

// Clients number comparisons from 1.
fn parse_index(text: Str) -> Size {
  if text.to_int() is some(number) and 1 <= number <= plan.max_comparisons { return number - 1 }
  fail expected("a comparison's number")
}

fn parse_comparison(text: Str) -> Request {
  (a, some(b)) = text.cut(':') else fail expected("a comparison such as K:A+B+C")
  Request { a: parse_load(a), b: parse_load(b) }
}

fn parse_cycle_count(text: Str) -> CycleCount {
  if text.to_int() is some(number) and CycleCount.of(number) is some(count) { return count }
  fail expected("1 to {robot.max_cycles} cycles")
}

fn parse_air_ppm(options: [Str]) -> Ppm {
  if options.is_empty() { return default_air_ppm }
  if options is [option]
      and option.strip_prefix("air=")?.to_int() is some(number)
      and Ppm.of(number) is some(ppm) {
    return ppm
  }

  fail expected("at most one air=PPM, from 0 to {conventional.max_ppm}")
}

fn parse_only_id(arguments: [Str]) -> Int {
  if arguments is [text] and text.to_int() is some(id) { return id }
  fail expected("a run's number")
}

fn parse_load(text: Str) -> List<Name> { text.split('+').map(name => parse_name(name)) }

fn parse_position(text: Str) -> Position {
  if text.to_int() is some(number) and Position.of(number) is some(position) { return position }
  fail expected("a position from 1 to {rack.position_count}")
}

fn parse_name(text: Str) -> Name {
  Name.of(text)
    else fail expected("a name of 1 to {rack.max_name_size} letters, digits, _, - and .")
}

fn parse_mass(text: Str) -> Mass {
  units.parse_mass(text) else fail expected("a mass from 0.001ug to 1000kg, in whole nanograms")
}
