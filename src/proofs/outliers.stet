// Why some misfit is always the worst, and why a small misfit means a small residual.
part of least_squares

pub proof fn has_a_worst(misfits: [Integer?], limit: Int) {
  require limit >= 0
  claim if (any misfit in misfits { is_above(misfit, limit) }) {
    any i in 0..misfits.size { is_among_worst(misfits, i, limit) }
  }

  if (any misfit in misfits { is_above(misfit, limit) }) {
    prove is_among_worst(misfits, worst_of(misfits), limit)
  }
}

spec fn worst_of(misfits: [Integer?]) -> Int {
  claim every each in misfits {
    if each is some(misfit) {
      misfits.get(result) is some(some(worst)) and misfit.value() <= worst.value()
    }
  }

  last = misfits.last() else return 0
  earlier = worst_of(misfits[..misfits.size - 1])
  if misfits.get(earlier) is some(some(worst)) and not is_above(last, worst.value()) {
    earlier
  } else {
    misfits.size - 1
  }
}

proof fn leverage_of_row(system: System, i: Int, influence: [Integer]) {
  require 0 <= i < system.rows.size, influence.size == system.adjugate.size
  require every j, each in influence {
    each.value() == product_with(system.rows[i], system.adjugate[j])
  }

  claim product_with(system.rows[i], influence) == system.leverage(i)

  prove every j in 0..influence.size { big_item(influence, j) == system.influence(i, j) }
}

// Equation i's coefficients, times a column of the adjugate.
spec fn System.pull(self, i: Int, column: Int) -> Int {
  range_list(0, @adjugate.size).sum(j => @coefficient(i, j) * @inverse(j, column))
}

// How much equation k's value counts in equation i's prediction.
spec fn System.share(self, i: Int, k: Int) -> Int {
  range_list(0, @adjugate.size).sum(c => @coefficient(k, c) * @pull(i, c))
}

proof fn own_share_is_leverage(system: System, i: Int) {
  claim system.share(i, i) == system.leverage(i)

  size = system.adjugate.size
  regroup(
    size,
    size,
    j => system.coefficient(i, j),
    (j, c) => system.inverse(j, c),
    c => system.coefficient(i, c),
    j => system.influence(i, j),
    c => system.pull(i, c),
  )
}

proof fn shares_total_a_coefficient(system: System, i: Int, column: Int) {
  require 0 <= column < system.adjugate.size
  claim range_list(0, system.rows.size).sum(k => system.share(i, k) * system.coefficient(k, column))
    == system.determinant.value() * system.coefficient(i, column)

  size = system.adjugate.size
  determinant = system.determinant.value()
  prove every j in 0..size {
    (if j == column { determinant } else { 0 })
      == range_list(0, size).sum(c => system.inverse(j, c) * normal_cell(system.rows, c, column))
  } by {
    prove times_normal(system.adjugate[j], system.rows, column)
      == range_list(0, size).sum(c => system.inverse(j, c) * normal_cell(system.rows, c, column))
  }

  regroup(
    size,
    size,
    j => system.coefficient(i, j),
    (j, c) => system.inverse(j, c),
    c => normal_cell(system.rows, c, column),
    j => if j == column { determinant } else { 0 },
    c => system.pull(i, c),
  )
  sum_of_one(
    size,
    column,
    j => system.coefficient(i, j) * if j == column { determinant } else { 0 },
  )
  prove every c in 0..size {
    normal_cell(system.rows, c, column) == normal_cell(system.rows, column, c)
  }

  totals_are_normal(system, column, c => system.pull(i, c), k => system.share(i, k))
}

// The squares of the shares add up to the determinant times the leverage, which is itself a share.
proof fn leverage_is_bounded(system: System, i: Int) {
  require 0 <= i < system.rows.size
  claim system.leverage(i) * system.leverage(i) <= system.determinant.value() * system.leverage(i)

  size = system.adjugate.size
  determinant = system.determinant.value()
  own_share_is_leverage(system, i)
  prove every c in 0..size {
    determinant * system.coefficient(i, c)
      == range_list(0, system.rows.size).sum(k => system.share(i, k) * system.coefficient(k, c))
  } by {
    shares_total_a_coefficient(system, i, c)
  }

  regroup(
    system.rows.size,
    size,
    k => system.share(i, k),
    (k, c) => system.coefficient(k, c),
    c => system.pull(i, c),
    k => system.share(i, k),
    c => determinant * system.coefficient(i, c),
  )
  sum_scaled(
    range_list(0, size),
    determinant,
    c => system.coefficient(i, c) * system.pull(i, c),
    c => determinant * system.coefficient(i, c) * system.pull(i, c),
  )
  squares_add_up(system.rows.size, i, k => system.share(i, k))
}

proof fn squares_add_up(size: Int, at: Int, term: fn(Int) -> Int) {
  claim range_list(0, size).sum(k => term(k) * term(k))
    >= if 0 <= at < size { term(at) * term(at) } else { 0 }
  decreases size

  if size > 0 { squares_add_up(size - 1, at, term) }
}

// The residual is at most the root of the misfit, apart from rounding.
pub proof fn System.misfit_bounds_residual(
  self,
  values: [Int],
  i: Int,
  misfit: Integer,
  residual: Integer,
) {
  require 0 <= i < @rows.size
  require is_misfit(misfit, @scaled_residual(values, i), @redundancy(i) * @determinant.value())
  require is_rounded(residual.value(), @scaled_residual(values, i), @determinant.value())
  claim residual.value().abs() * (residual.value().abs() - 1) <= misfit.value()

  leverage_is_bounded(self, i)
  root_is_bounded(
    residual.value(),
    misfit.value(),
    @scaled_residual(values, i),
    @redundancy(i) * @determinant.value(),
    @determinant.value(),
  )
}

proof fn root_is_bounded(residual: Int, misfit: Int, exact: Int, scale: Int, determinant: Int) {
  require 0 < scale <= determinant * determinant
  require is_rounded(misfit, exact * exact, scale), is_rounded(residual, exact, determinant)
  claim residual.abs() * (residual.abs() - 1) <= misfit

  prove misfit >= 0

  if residual != 0 {
    (least, size) = (2 * residual.abs() - 1, determinant.abs())
    squaring_keeps_order(least * size, 2 * exact.abs())
  }
}

proof fn squaring_keeps_order(a: Int, b: Int) {
  require 0 <= a <= b
  claim a * a <= b * b
}

// A larger error only raises the misfit.
pub proof fn System.reaches_from_least(self, i: Int, least: Integer, square: Int, limit: Int) {
  require @is_least_to_reach(i, least, limit)
  claim @reaches(i, square, limit) == (square >= least.value())
}

// The misfit grows in step with the error's square.
pub proof fn System.reaches_further(
  self,
  i: Int,
  square: Int,
  larger: Int,
  limit: Int,
  times: Int,
) {
  require @reaches(i, square, limit), times > 0, larger >= times * square
  claim @reaches(i, larger, times * limit)
}
