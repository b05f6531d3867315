// Sets of weights and plans that several modules' tests share.
import random
import ./cycles { Densities, Difference }
import ./plan { Plan, Request }
import ./rack { Name, Position, Rack, Weight }
import ./units { Mass, Volume, cubic_centimeter, gram, microgram }

// A platinum standard K, which is 42 micrograms heavy, and five steel unknowns.
pub fn kilogram_set() -> Rack {
  var rack = Rack()
  rack.place(Weight {
    ..steel(1, "K", 1000),
    volume: 46 * cubic_centimeter,
    certified: 1000 * gram + 42 * microgram,
  })

  rack.place(steel(2, "A", 500))
  rack.place(steel(3, "B", 200))
  rack.place(steel(4, "C", 200))
  rack.place(steel(5, "D", 100))
  rack.place(steel(6, "E", 100))
  rack
}

pub fn steel(position: Position, name: Str, grams: Int) -> Weight {
  Weight { name: Name(name), position, nominal: grams * gram, volume: grams * cubic_centimeter / 8 }
}

// The usual way to carry a kilogram down to 100 g.
pub const subdivision = "K:A+B+C+D K:A+B+C+E A:B+C+D A:B+C+E B:C B+D:C+E B+E:C+D B:D+E C:D+E D:E"

// Makes a plan from comparisons that are written as in the protocol.
pub fn plan_of(rack: Rack, text: Str) -> Plan {
  Plan(rack, text.words().map(word => {
    (a, b) = word.cut(':')
    Request { a: names(a), b: names(b else panic("a comparison has a colon")) }
  }))
}

fn names(load: Str) -> List<Name> { load.split('+').map(name => Name(name)) }

// A difference that was measured in a vacuum.
pub fn difference_of(mass: Int) -> Difference {
  Difference { mass, net_lift: 0, densities: Densities { a: 0, b: 0 } }
}

// Draws a short plan for a standard and up to three unknowns, which all have one nominal mass.
pub fn draw_plan(edit rng: random.Rng) -> Plan {
  var rack = Rack(), all = ["S", "A", "B", "C"]
  rack.place(Weight { ..steel(1, "S", 1), certified: gram })
  for i in 1..4 { rack.place(steel(i + 1, all[i], 1)) }

  loop {
    count = 2 + rng.below(3)
    words = List.filled_by(3 + rng.below(7), _ => {
      rng.shuffle(edit all[..count])
      is_of_pairs = count == 4 and rng.below(3) == 0
      if is_of_pairs { "{all[0]}+{all[1]}:{all[2]}+{all[3]}" } else { "{all[0]}:{all[1]}" }
    })

    return plan_of(rack, words.join(" ")) catch _ { continue }
  }
}

// Draws a plan that doubles a 1 g standard up to 16 g in two ways, and compares the two results.
// Each step is measured one to three times, and the last ones are often barely checked.
pub fn draw_ladder(edit rng: random.Rng) -> Plan {
  var rack = Rack(), words: List<Text> = ["V4:W4"]
  rack.place(Weight { ..steel(1, "S", 1), certified: gram })
  for side, letter in ["V", "W"] {
    var smaller = "S"
    for step in 0..5 {
      rack.place(steel(2 + 5 * side + step, "{letter}{step}", 1 << step))
      words.grow_by(1 + rng.below(3), "{letter}{step}:{smaller}")
      smaller.add("+{letter}{step}")
    }
  }

  plan_of(rack, words.join(" "))
}

// Some weights, in rack order, and comparisons of them that are written as in the protocol.
pub data Setup { weights: List<Weight>, text: Text }

pub fn Setup.plan(self) -> Plan {
  var rack = Rack()
  for weight in @weights { rack.place(weight) }

  plan_of(rack, @text)
}

// Draws a sound setup for six weights of 1 g, of which any number may be standards. It needn't link
// them all, and a weight may be in both loads of a comparison.
pub fn draw_setup(edit rng: random.Rng) -> Setup {
  all = ["A", "B", "C", "D", "E", "F"]
  loop {
    weights = List.filled_by(all.size, i => Weight {
      ..steel(i + 1, all[i], 1),
      certified: if rng.below(2) == 0 { draw_near_gram(edit rng) } else { none },
    })

    words = List.filled_by(1 + rng.below(9), _ => {
      size = if rng.below(3) == 0 { 2 + rng.below(2) } else { 1 }
      draw_comparison(edit rng, all, size)
    })

    setup = Setup { weights, text: words.join(" ") }
    _ = setup.plan() catch _ { continue }
    return setup
  }
}

// Draws two loads with this many weights each. A weight may be in both.
pub fn draw_comparison(edit rng: random.Rng, all: [Str], load_size: Size) -> Text {
  var shuffled = copy all
  loads = List.filled_by(2, _ => {
    rng.shuffle(edit shuffled)
    shuffled[..load_size].join("+")
  })

  loads.join(":")
}

pub fn draw_near_gram(edit rng: random.Rng) -> Mass { gram + rng.below(2_001) - 1_000 }
