// The details that one run's certificate goes by. They follow the rack's amendments until the run
// has given a certificate, and from then on they're final.
import shared_state { Table }
import ./details { Details, Register }
import ./rack { Rack }

pub type Basis { pub readonly register: Frozen<Register>, pub readonly is_final: Bool = false }

pub fn Basis.new(register: Frozen<Register>) -> Basis { Basis { register } }

// Gives a weight these details in each of the runs, unless they're final there.
pub fn update_all(edit bases: Table<Int, Basis>, serial: Int, details: Details) {
  claim every id: Int {
    is_updated(bases.get(id), (old bases).get(id), serial, details)
  }

  ids = bases.keys()
  prove every id: Int { ids.has(id) == bases.has(id) }
  for at, id in ids {
    invariant every other: Int {
      if ids[..at].has(other) {
        is_updated(bases.get(other), (old bases).get(other), serial, details)
      } else {
        identical(bases.get(other), (old bases).get(other))
      }
    }

    bases.at_to_edit(id).update(serial, details)
  }
}

// A weight that was placed after the run began has nothing to do with it.
pub fn Basis.update(edit self, serial: Int, details: Details) {
  if not @is_final and @register.value.has(serial) {
    @register.edit_value(register => register[serial] = details)
  }
}

pub fn Basis.finalize(edit self) { @is_final = true }

// ## For claims

spec fn is_updated(after: Basis?, before: Basis?, serial: Int, details: Details) -> Bool {
  was = before else return after is none
  now = after else return false
  if was.is_final or not was.register.value.has(serial) { return identical(now, was) }
  not now.is_final and every other: Int {
    now.register.value.get(other)
      == if other == serial { some(details) } else { was.register.value.get(other) }
  }
}

// True if each of its weights has the same details in the rack, unless it has left.
pub spec fn Basis.agrees_with(self, rack: Rack) -> Bool {
  every serial, details in @register.value {
    rack.has_given_out(serial) and (rack.register.value.get(serial) else details) == details
  }
}
