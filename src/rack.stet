// The rack, and what the laboratory has said about the weights in it.
import ./details { Details, Register }
import ./refusal { Refusal }
import ./units { Mass, Volume }

pub const position_count = 64
pub const max_name_size = 32

pub type Position = Int where 1 <= it <= position_count
pub type Name = Text where 1 <= it.size <= max_name_size and it.bytes.all(is_name_byte)

fn is_name_byte(byte: u8) -> Bool {
  byte.is_letter() or byte.is_digit() or byte is '_' | '-' | '.'
}

pub data Weight {
  name: Name,
  position: Position,
  nominal: Mass,
  volume: Volume,
  certified: Mass? = none,  // The known mass of a standard. Any other weight is an unknown.
  serial: Int = 0,  // The rack sets this, to tell a weight from a later one that's just like it.
}

pub fn Weight.is_standard(self) -> Bool { @certified is not none }

// Returns the details that the register has for this weight, once they're amended. It fails if the
// amendment is for the other kind of weight.
pub fn Weight.amended_details(self, register: Register, amendment: Details) -> Details {
  amendment.check_kind(is_standard: @is_standard())
  register[@serial].amended(amendment)
}

// A weight that's on the pan is still in `weights`, so its position stays its own.
pub type Rack {
  pub readonly weights: Map<Position, Frozen<Weight>> = Map(),
  pub readonly register: Frozen<Register> = Frozen.of(Map()),
  pub readonly pan: List<Frozen<Weight>> = [],
  placed_count: Int = 0,
}
  // Every weight is at its own position, and has a serial number that's been given out.
  claim every position, weight in @weights {
    weight.position == position and weight.serial <= @placed_count
  }

  // Every weight has details, which are its own.
  claim every _, weight in @weights { @register.value.has(weight.serial) }
  claim every position, weight in @weights {
    every other_position, other in @weights {
      weight.serial != other.serial or position == other_position
    }
  }
  claim every serial, _ in @register.value { @has_given_out(serial) }

  // **Rule 6.** A weight that has left never comes back, however like it a later one is.
  claim every method {
    every weight: Weight {
      if (old self).has_lost(weight) { @has_lost(weight) }
    }
  }

// True if the weight isn't here, though its serial number has been given out.
pub spec fn Rack.has_lost(self, weight: Weight) -> Bool {
  weight.serial <= @placed_count and @weights.get(weight.position)?.value != weight
}

// True if the weight is here, or else has left and taken its details with it.
pub spec fn Rack.accounts_for(self, weight: Weight) -> Bool {
  @weights.get(weight.position)?.value == weight
    or (@has_lost(weight) and not @register.value.has(weight.serial))
}

pub spec fn Rack.has_given_out(self, serial: Int) -> Bool { serial <= @placed_count }

pub fn Rack.new() -> Rack { Rack {} }

pub fn Rack.find(self, name: Str) -> Frozen<Weight>? {
  for _, weight in @weights {
    if weight.name == name { return weight }
  }

  none
}

pub fn Rack.place(edit self, take weight: Weight, details: Details = Details {}) {
  // A new weight never displaces another.
  claim every position, other in old @weights { @weights.get(position) == other }

  // It's put in as described, with the next serial number.
  claim if succeeds {
    @weights.get(weight.position)?.value == Weight { ..weight, serial: old @placed_count + 1 }
      and @register.get(old @placed_count + 1) == details
  }

  position = weight.position
  if @weights.has(position) { fail Refusal.position_taken }
  if @find(weight.name) is not none { fail Refusal.name_taken }
  @placed_count += 1
  weight.serial = @placed_count
  @register.edit_value(register => register[weight.serial] = details)
  @weights[position] = Frozen.of(weight)
}

pub fn Rack.remove(edit self, name: Str) {
  require @pan.is_empty()

  // A weight of that name leaves for good, and no other does.
  claim if succeeds {
    any _, weight in old @weights { weight.name == name and @has_lost(weight.value) }
  }

  claim every position, weight in old @weights {
    weight.name == name or @weights.get(position) == weight
  }

  weight = @find(name) else fail Refusal.no_such_weight(name)
  _ = @register.edit_value(register => register.swap_remove(weight.serial))
  @weights.swap_remove(weight.position)
}

// Amends a weight's details, and returns its serial number.
pub fn Rack.amend(edit self, name: Str, amendment: Details) -> Int {
  claim if succeeds {
    (any _, weight in @weights { weight.name == name and weight.serial == result })
      and (old @register).value.get(result) is some(was)
      and @register.value.get(result) == was.amended(amendment)
  }

  weight = @find(name) else fail Refusal.no_such_weight(name)
  amended = weight.amended_details(@register.value, amendment)
  @register.edit_value(register => register[weight.serial] = amended)
  weight.serial
}

// True if this very weight is still here.
pub fn Rack.has(self, weight: Weight) -> Bool { @weights.get(weight.position)?.value == weight }

pub fn Rack.is_on_pan(self, position: Position) -> Bool {
  @pan.any(weight => weight.position == position)
}

pub fn Rack.move_to_pan(edit self, weight: Frozen<Weight>) {
  require @has(weight.value) and not @is_on_pan(weight.position)

  @pan.push(weight)
}

// Returns the top weight on the pan to its position. Returns false if the pan was empty.
pub fn Rack.return_one(edit self) -> Bool { @pan.pop() is not none }
