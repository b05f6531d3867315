// The details that one run's certificate goes by. They follow the rack's corrections until the run
// has given a certificate, and from then on they're final.
import ./details { Details, Register }

pub type Basis { pub readonly register: Frozen<Register>, pub readonly is_final: Bool = false }

// A certificate was worked out from other details than the final ones.
pub data Superseded {}

pub fn Basis.new(register: Frozen<Register>) -> Basis { Basis { register } }

// A weight that was placed after the run began has nothing to do with it.
pub fn Basis.correct(edit self, serial: Int, details: Details) {
  if not @is_final and @register.value.has(serial) {
    @register.edit_value(register => register[serial] = details)
  }
}

// Makes these details final, since a certificate that goes by them is about to be given. A
// correction that came while it was being worked out counts as having come after it.
pub fn Basis.finalize(edit self, used: Frozen<Register>) {
  if not @is_final {
    @register = used
    @is_final = true
  } else if used != @register {
    fail Superseded {}
  }
}
