// The standard uncertainties that a certificate needs of each of its plan's weights. Whatever looks
// one up has to prove that it's there, so nothing can do that before `check` has passed.
import ./details { Register }
import ./plan { Plan }
import ./rack { Weight }
import ./refusal { Refusal }

// Fails if any of the plan's weights lacks an uncertainty, and names all those that do.
pub fn check(plan: Plan, register: Register) {
  claim succeeds == has_uncertainties(plan, register)

  lacking = plan.weights.filter(weight => {
    details = register[weight.serial]
    details.volume_uncertainty is none
      or (weight.is_standard() and details.certified_uncertainty is none)
  })

  if not lacking.is_empty() {
    fail Refusal.no_uncertainty(lacking.map(weight => copy weight.name[..]))
  }
}

pub fn of_certified_mass(standard: Frozen<Weight>, register: Register) -> Int {
  proved require standard.certified is not none and is_described(standard, register)

  register[standard.serial].certified_uncertainty else panic("it's proved to be there")
}

pub fn of_volume(weight: Frozen<Weight>, register: Register) -> Int {
  proved require is_described(weight, register)

  register[weight.serial].volume_uncertainty else panic("it's proved to be there")
}

// ## For claims

pub spec fn has_uncertainties(plan: Plan, register: Register) -> Bool {
  every comparison in plan.comparisons {
    every weight in comparison.a + comparison.b { is_described(weight, register) }
  }
}

pub spec fn is_described(weight: Frozen<Weight>, register: Register) -> Bool {
  register.get(weight.serial) is some(details)
    and details.volume_uncertainty is not none
    and (weight.certified is none or details.certified_uncertainty is not none)
}
