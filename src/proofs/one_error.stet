// What an error in just one value does to the misfits. Its own is the error's square times its
// redundancy, and no other is larger.
part of least_squares

// How much of an error in value k shows in equation i's residual, multiplied by the determinant.
spec fn System.echo(self, i: Int, k: Int) -> Int {
  (if i == k { @determinant.value() } else { 0 }) - @share(i, k)
}

// ## Residuals

proof fn prediction_is_shared(system: System, values: [Int], i: Int) {
  claim system.scaled_prediction(values, i)
    == range_list(0, system.rows.size).sum(k => item(values, k) * system.share(i, k))

  size = system.adjugate.size
  regroup(
    size,
    size,
    j => system.coefficient(i, j),
    (j, c) => system.inverse(j, c),
    c => system.column_total(values, c),
    j => system.scaled_fit(values, j),
    c => system.pull(i, c),
  )
  regroup(
    system.rows.size,
    size,
    k => item(values, k),
    (k, c) => system.coefficient(k, c),
    c => system.pull(i, c),
    k => system.share(i, k),
    c => system.column_total(values, c),
  )
}

// The shares predict exactly any values that come from some unknowns.
proof fn shares_predict(system: System, i: Int, unknown: fn(Int) -> Int, value: fn(Int) -> Int) {
  require every k in 0..system.rows.size {
    value(k) == range_list(0, system.adjugate.size).sum(c => system.coefficient(k, c) * unknown(c))
  }

  require 0 <= i < system.rows.size
  claim range_list(0, system.rows.size).sum(k => system.share(i, k) * value(k))
    == system.determinant.value() * value(i)

  size = system.adjugate.size
  determinant = system.determinant.value()
  prove every c in 0..size {
    determinant * system.coefficient(i, c)
      == range_list(0, system.rows.size).sum(k => system.share(i, k) * system.coefficient(k, c))
  } by {
    shares_total_a_coefficient(system, i, c)
  }

  regroup(
    system.rows.size,
    size,
    k => system.share(i, k),
    (k, c) => system.coefficient(k, c),
    unknown,
    value,
    c => determinant * system.coefficient(i, c),
  )
  sum_scaled(
    range_list(0, size),
    determinant,
    c => system.coefficient(i, c) * unknown(c),
    c => determinant * system.coefficient(i, c) * unknown(c),
  )
}

proof fn residual_is_an_echo(
  system: System,
  truth: [Int],
  values: [Int],
  bad: Int,
  error: Int,
  i: Int,
) {
  require system.has_one_error(truth, values, bad, error), 0 <= i < system.rows.size
  claim system.scaled_residual(values, i) == error * system.echo(i, bad)

  prediction_is_shared(system, values, i)
  prediction_is_shared(system, truth, i)
  sum_differs_at(
    range_list(0, system.rows.size),
    bad,
    k => item(values, k) * system.share(i, k),
    k => item(truth, k) * system.share(i, k),
  )
}

// ## No echo is louder than the error's own

proof fn echoes_multiply(system: System, i: Int, j: Int) {
  require 0 <= i < system.rows.size, 0 <= j < system.rows.size
  claim range_list(0, system.rows.size).sum(k => system.echo(i, k) * system.echo(j, k))
    == system.determinant.value() * system.echo(i, j)

  determinant = system.determinant.value()
  all = range_list(0, system.rows.size)
  shares_predict(system, i, c => system.pull(j, c), k => system.share(j, k))
  sum_differs_at(
    all,
    i,
    k => system.share(i, k) * system.share(j, k),
    k => -system.echo(i, k) * system.share(j, k),
  )
  sum_differs_at(
    all,
    j,
    k => system.echo(i, k) * system.echo(j, k),
    k => -system.echo(i, k) * system.share(j, k),
  )
}

proof fn square_expands(size: Int, a: Int, b: Int, x: fn(Int) -> Int, y: fn(Int) -> Int) {
  claim a * a * range_list(0, size).sum(k => x(k) * x(k))
      - 2 * a * b * range_list(0, size).sum(k => x(k) * y(k))
      + b * b * range_list(0, size).sum(k => y(k) * y(k))
    >= 0
  decreases size

  if size > 0 {
    square_expands(size - 1, a, b, x, y)
    gap = a * x(size - 1) - b * y(size - 1)
    prove gap * gap >= 0
  }
}

// This is the Cauchy-Schwarz inequality.
proof fn echo_is_bounded(system: System, i: Int, j: Int) {
  require 0 <= i < system.rows.size, 0 <= j < system.rows.size, system.redundancy(i) != 0
  claim system.echo(i, j) * system.echo(i, j) <= system.redundancy(i) * system.redundancy(j)

  own_share_is_leverage(system, i)
  leverage_is_bounded(system, i)
  echoes_multiply(system, i, i)
  echoes_multiply(system, i, j)
  echoes_multiply(system, j, j)
  square_expands(
    system.rows.size,
    system.echo(i, j),
    system.redundancy(i),
    k => system.echo(i, k),
    k => system.echo(j, k),
  )
  discriminant(
    system.determinant.value(),
    system.redundancy(i),
    system.redundancy(j),
    system.echo(i, j),
  )
}

proof fn discriminant(scale: Int, a: Int, b: Int, cross: Int) {
  require a * scale > 0
  require cross * cross * (scale * a) - 2 * cross * a * (scale * cross) + a * a * (scale * b) >= 0
  claim cross * cross <= a * b
}

// ## Misfits

pub proof fn System.one_error_shows(
  self,
  truth: [Int],
  values: [Int],
  misfits: [Integer?],
  i: Int,
  error: Int,
  limit: Int,
) {
  require @has_one_error(truth, values, i, error), @has_misfits(values, misfits)
  require @reaches(i, error * error, limit)
  claim misfits[i] is some(misfit) and misfit.value() >= limit

  residual_is_an_echo(self, truth, values, i, error, i)
  own_share_is_leverage(self, i)
  leverage_is_bounded(self, i)
  if misfits[i] is some(misfit) {
    own_misfit_reaches(misfit.value(), error, @redundancy(i), @determinant.value(), limit)
  }
}

proof fn own_misfit_reaches(
  misfit: Int,
  error: Int,
  redundancy: Int,
  determinant: Int,
  limit: Int,
) {
  require redundancy * determinant > 0
  require is_rounded(misfit, (error * redundancy) * (error * redundancy), redundancy * determinant)
  require error * error * redundancy.abs() >= limit * determinant.abs()
  claim misfit >= limit
}

// Twice the error that reaches the limit makes four times the misfit, and no other is larger.
pub proof fn System.twice_is_the_worst(
  self,
  truth: [Int],
  values: [Int],
  misfits: [Integer?],
  i: Int,
  error: Int,
  detectable: Int,
  limit: Int,
) {
  require @has_one_error(truth, values, i, error), @has_misfits(values, misfits)
  require @reaches(i, detectable * detectable, limit), error.abs() >= 2 * detectable >= 0, limit > 0
  claim is_among_worst(misfits, i, limit)

  // The prover can do without this step, but it's where the factor of four comes from.
  @reaches_further(i, detectable * detectable, error * error, limit, 4)
  @one_error_shows(truth, values, misfits, i, error, 4 * limit)
  prove every j in 0..misfits.size {
    if misfits[i] is some(own) and misfits[j] is some(other) { other.value() <= own.value() + 1 }
  } by {
    @one_error_is_worst(truth, values, misfits, i, error, j)
  }
}

// Rounding can add 1 to another misfit.
proof fn System.one_error_is_worst(
  self,
  truth: [Int],
  values: [Int],
  misfits: [Integer?],
  i: Int,
  error: Int,
  j: Int,
) {
  require @has_one_error(truth, values, i, error), @has_misfits(values, misfits)
  require 0 <= j < misfits.size
  claim if misfits[i] is some(own) and misfits[j] is some(other) {
    other.value() <= own.value() + 1
  }

  if misfits[i] is some(own) and misfits[j] is some(other) {
    residual_is_an_echo(self, truth, values, i, error, i)
    residual_is_an_echo(self, truth, values, i, error, j)
    own_share_is_leverage(self, i)
    leverage_is_bounded(self, i)
    echo_is_bounded(self, j, i)
    (a, b, determinant) = (@redundancy(i), @redundancy(j), @determinant.value())
    (x, y) = (@scaled_residual(values, i), @scaled_residual(values, j))
    echo_is_quieter(error, @echo(j, i), a, b, determinant)
    rounding_keeps_order(other.value(), y * y, b * determinant, own.value(), x * x, a * determinant)
  }
}

proof fn echo_is_quieter(error: Int, echo: Int, a: Int, b: Int, determinant: Int) {
  require echo * echo <= b * a, a * determinant > 0
  claim (error * echo) * (error * echo) * (a * determinant)
    <= (error * a) * (error * a) * (b * determinant)
}

// If x / a is at most y / b, then they're nearly in that order once they're rounded.
proof fn rounding_keeps_order(low: Int, x: Int, a: Int, high: Int, y: Int, b: Int) {
  require a > 0, b > 0, x * b <= y * a, is_rounded(low, x, a), is_rounded(high, y, b)
  claim low <= high + 1

  prove (2 * low - 1) * a * b <= 2 * x * b
}
