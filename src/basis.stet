// The details that one run's certificate goes by. They follow the rack's amendments until the run
// has given a certificate, and from then on they're final.
import ./details { Details, Register }
import ./rack { Rack, Weight }
import ./refusal { Refusal }

pub type Basis { pub readonly register: Frozen<Register>, pub readonly is_final: Bool = false }

pub fn Basis.new(register: Frozen<Register>) -> Basis { Basis { register } }

// Amends one of the run's weights here alone, as Rack.amend does in the rack.
pub fn Basis.amend(edit self, weight: Weight, amendment: Details) {
  amended = weight.amended_details(@register.value, amendment)
  if @is_final { fail Refusal.final }
  @update(weight.serial, amended)
}

// Gives a weight these details, unless the run's are final. A weight that was placed after the run
// began has nothing to do with it.
pub fn Basis.update(edit self, serial: Int, details: Details) {
  if not @is_final and @register.value.has(serial) {
    @register.edit_value(register => register[serial] = details)
  }
}

pub fn Basis.finalize(edit self) { @is_final = true }

// ## For claims

// True if it's the earlier basis, after `update` with these arguments.
pub spec fn Basis.is_updated(self, was: Basis, serial: Int, details: Details) -> Bool {
  if was.is_final or not was.register.value.has(serial) { return identical(self, was) }
  not @is_final and every other: Int {
    @register.value.get(other)
      == if other == serial { some(details) } else { was.register.value.get(other) }
  }
}

// True if each of its weights has the same details in the rack, unless it has left.
pub spec fn Basis.agrees_with(self, rack: Rack) -> Bool {
  every serial, details in @register.value {
    rack.has_given_out(serial) and (rack.register.value.get(serial) else details) == details
  }
}
