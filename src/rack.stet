// The rack, and what the laboratory has said about the weights in it.
import ./refusal { Refusal }
import ./units { Mass, Volume }

pub const position_count = 64
pub const max_name_size = 32

pub type Position = Int where 1 <= it <= position_count
pub type Name = Text where 1 <= it.size <= max_name_size and it.bytes.all(is_name_byte)

fn is_name_byte(byte: u8) -> Bool {
  byte.is_letter() or byte.is_digit() or byte is '_' | '-' | '.'
}

pub data Weight {
  name: Name,
  position: Position,
  nominal: Mass,
  volume: Volume,
  certified: Mass? = none,  // The known mass of a standard. Any other weight is an unknown.
  serial: Int = 0,  // The rack sets this, to tell a weight from a later one that's just like it.
}

// A weight that's on the pan is still in `weights`, so its position stays its own.
pub type Rack {
  pub readonly weights: Map<Position, Frozen<Weight>> = Map(),
  pub readonly pan: List<Frozen<Weight>> = [],
  placed_count: Int = 0,
}
  // Every weight is at its own position.
  claim every position, weight in @weights { weight.position == position }

pub fn Rack.new() -> Rack { Rack {} }

pub fn Rack.find(self, name: Str) -> Frozen<Weight>? {
  for _, weight in @weights {
    if weight.name == name { return weight }
  }

  none
}

pub fn Rack.place(edit self, take weight: Weight) {
  // A new weight never displaces another.
  claim every position, other in old @weights { @weights.get(position) == other }

  position = weight.position
  if @weights.has(position) { fail Refusal.position_taken }
  if @find(weight.name) is not none { fail Refusal.name_taken }
  @placed_count += 1
  weight.serial = @placed_count
  @weights[position] = Frozen.of(weight)
}

pub fn Rack.remove(edit self, name: Str) {
  require @pan.is_empty()

  weight = @find(name) else fail Refusal.no_such_weight(name)
  @weights.swap_remove(weight.position)
}

// True if this very weight is still here.
pub fn Rack.has(self, weight: Weight) -> Bool { @weights.get(weight.position)?.value == weight }

pub fn Rack.is_on_pan(self, position: Position) -> Bool {
  @pan.any(weight => weight.position == position)
}

pub fn Rack.move_to_pan(edit self, weight: Frozen<Weight>) {
  require @has(weight.value) and not @is_on_pan(weight.position)

  @pan.push(weight)
}

// Returns the top weight on the pan to its position. Returns false if the pan was empty.
pub fn Rack.return_one(edit self) -> Bool { @pan.pop() is not none }
