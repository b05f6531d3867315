// Arithmetic on integers of any size, for results that have to be rounded.
import big { Integer }

// Rounds to the nearest integer. A half goes to the even one.
pub fn divide_half_even(dividend: Integer, divisor: Integer) -> Integer {
  claim is_rounded(result.value(), dividend.value(), divisor.value())
  claim is_even_if_tied(result.value(), dividend.value(), divisor.value())

  dividend.div_rounded(divisor, :half_even) else panic("no divisor is zero")
}

pub fn root_rounded_up(square: Integer) -> Integer {
  claim result.value() >= 0 and result.value() * result.value() >= square.value()

  var root = square.magnitude.sqrt().to_integer()
  while root.mul(root).compare(square) < 0 { root = root.add_int(1) }

  root
}

// ## For claims

pub spec fn is_rounded(quotient: Int, dividend: Int, divisor: Int) -> Bool {
  2 * (quotient * divisor - dividend).abs() <= divisor.abs()
}

pub spec fn is_even_if_tied(quotient: Int, dividend: Int, divisor: Int) -> Bool {
  2 * (quotient * divisor - dividend).abs() != divisor.abs() or quotient % 2 == 0
}
