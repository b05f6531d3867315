// Why elimination finds the inverse of the normal matrix, and what follows from having it.
part of least_squares

// ## Elimination

// True if the row's left half is its right half times the normal matrix.
spec fn is_augmented(row: [Integer], rows: [Row], size: Int) -> Bool {
  size >= 0
    and row.size == 2 * size
    and every j in 0..size { big_item(row, j) == times_normal(row[size..], rows, j) }
}

// True if row i begins as it would in an identity matrix that's been multiplied by `diagonal`.
spec fn is_cleared(row: [Integer], i: Int, columns: Int, diagonal: Int) -> Bool {
  every j in 0..columns {
    big_item(row, j) == if i == j { diagonal } else { 0 }
  }
}

spec fn is_eliminated(
  before: [Integer],
  after: [Integer],
  pivot_row: [Integer],
  k: Int,
  divisor: Int,
) -> Bool {
  after.size == before.size and every j in 0..before.size {
    big_item(after, j) * divisor
      == big_item(before, j) * big_item(pivot_row, k) - big_item(before, k) * big_item(pivot_row, j)
  }
}

proof fn identity_picks_a_row(identity: [Integer], rows: [Row], i: Int) {
  require 0 <= i < identity.size, is_cleared(identity, i, identity.size, 1)
  claim every j in 0..identity.size { times_normal(identity, rows, j) == normal_cell(rows, i, j) }

  prove every j in 0..identity.size {
    times_normal(identity, rows, j) == normal_cell(rows, i, j)
  } by {
    sum_of_one(identity.size, i, at => big_item(identity, at) * normal_cell(rows, at, j))
  }
}

// A sum of multiples of two such rows is one too.
proof fn stays_augmented(
  before: [Integer],
  after: [Integer],
  pivot_row: [Integer],
  k: Int,
  divisor: Int,
  rows: [Row],
  size: Int,
) {
  require is_eliminated(before, after, pivot_row, k, divisor), divisor != 0
  require is_augmented(before, rows, size), is_augmented(pivot_row, rows, size)
  claim is_augmented(after, rows, size)

  pivot = big_item(pivot_row, k)
  factor = big_item(before, k)
  (x, y, z) = (after[size..], before[size..], pivot_row[size..])
  prove every j in 0..size { big_item(after, j) == times_normal(x, rows, j) } by {
    sum_is_linear(
      size,
      divisor,
      pivot,
      factor,
      at => big_item(x, at),
      at => big_item(y, at),
      at => big_item(z, at),
      at => normal_cell(rows, at, j),
    )
    prove big_item(after, j) * divisor == times_normal(x, rows, j) * divisor
    cancels(big_item(after, j), times_normal(x, rows, j), divisor)
  }
}

proof fn clears_a_column(
  before: [Integer],
  after: [Integer],
  pivot_row: [Integer],
  i: Int,
  k: Int,
  divisor: Int,
) {
  require is_eliminated(before, after, pivot_row, k, divisor),
    divisor != 0,
    i != k,
    0 <= k < before.size
  claim if is_cleared(before, i, k, divisor) and is_cleared(pivot_row, k, k, divisor) {
    is_cleared(after, i, k + 1, big_item(pivot_row, k))
  }
}

// ## The fit

spec fn System.coefficient(self, equation: Int, unknown: Int) -> Int {
  if @rows.get(equation) is some(row) { item(row, unknown) } else { 0 }
}

spec fn System.inverse(self, i: Int, j: Int) -> Int {
  if @adjugate.get(i) is some(row) { big_item(row, j) } else { 0 }
}

spec fn System.column_total(self, values: [Int], j: Int) -> Int {
  range_list(0, @rows.size).sum(r => @coefficient(r, j) * item(values, r))
}

// An unknown's best fit, multiplied by the determinant.
spec fn System.scaled_fit(self, values: [Int], i: Int) -> Int {
  range_list(0, @adjugate.size).sum(j => @inverse(i, j) * @column_total(values, j))
}

spec fn System.scaled_prediction(self, values: [Int], i: Int) -> Int {
  range_list(0, @adjugate.size).sum(j => @coefficient(i, j) * @scaled_fit(values, j))
}

spec fn System.scaled_residual(self, values: [Int], i: Int) -> Int {
  @determinant.value() * item(values, i) - @scaled_prediction(values, i)
}

spec fn System.influence(self, i: Int, unknown: Int) -> Int {
  range_list(0, @adjugate.size).sum(j => @inverse(unknown, j) * @coefficient(i, j))
}

// How much an equation's own value counts in its prediction, multiplied by the determinant.
spec fn System.leverage(self, i: Int) -> Int {
  range_list(0, @adjugate.size).sum(j => @coefficient(i, j) * @influence(i, j))
}

spec fn System.redundancy(self, i: Int) -> Int { @determinant.value() - @leverage(i) }

// The column totals are the normal matrix times the unknowns, and the adjugate undoes that.
proof fn fit_is_exact(system: System, values: [Int], unknowns: [Int], i: Int) {
  require 0 <= i < system.adjugate.size
  require every r, row in system.rows { item(values, r) == value_of(row, unknowns) }
  claim system.scaled_fit(values, i) == system.determinant.value() * item(unknowns, i)

  size = system.adjugate.size
  inverse_row = system.adjugate[i]
  prove every r in 0..system.rows.size {
    item(values, r) == range_list(0, size).sum(c => system.coefficient(r, c) * item(unknowns, c))
  }

  prove every j in 0..size {
    system.column_total(values, j)
      == range_list(0, size).sum(c => normal_cell(system.rows, j, c) * item(unknowns, c))
  } by {
    totals_are_normal(system, j, c => item(unknowns, c), r => item(values, r))
  }

  prove every c in 0..size {
    times_normal(inverse_row, system.rows, c)
      == range_list(0, size).sum(j => system.inverse(i, j) * normal_cell(system.rows, j, c))
  }

  regroup(
    size,
    size,
    j => system.inverse(i, j),
    (j, c) => normal_cell(system.rows, j, c),
    c => item(unknowns, c),
    j => system.column_total(values, j),
    c => times_normal(inverse_row, system.rows, c),
  )
  sum_of_one(size, i, c => times_normal(inverse_row, system.rows, c) * item(unknowns, c))
}

proof fn totals_are_normal(system: System, j: Int, unknown: fn(Int) -> Int, value: fn(Int) -> Int) {
  require every r in 0..system.rows.size {
    value(r) == range_list(0, system.adjugate.size).sum(c => system.coefficient(r, c) * unknown(c))
  }

  claim range_list(0, system.rows.size).sum(r => system.coefficient(r, j) * value(r))
    == range_list(0, system.adjugate.size).sum(c => normal_cell(system.rows, j, c) * unknown(c))

  size = system.adjugate.size

  regroup(
    system.rows.size,
    size,
    r => system.coefficient(r, j),
    (r, c) => system.coefficient(r, c),
    unknown,
    value,
    c => normal_cell(system.rows, j, c),
  )
}

// An unknown's fit is the sum of each value times its influence.
proof fn fit_is_weighted(system: System, values: [Int], j: Int) {
  claim system.scaled_fit(values, j)
    == range_list(0, system.rows.size).sum(i => system.influence(i, j) * item(values, i))

  regroup(
    system.adjugate.size,
    system.rows.size,
    c => system.inverse(j, c),
    (c, i) => system.coefficient(i, c),
    i => item(values, i),
    c => system.column_total(values, c),
    i => system.influence(i, j),
  )
}

pub proof fn System.fit_ignores_the_rest(
  self,
  one: [Int],
  other: [Int],
  j: Int,
  first: Int,
  second: Int,
) {
  require one.size == @rows.size, other.size == @rows.size
  require every i in 0..@rows.size { one[i] == other[i] or not @moves(i, j) }
  require @is_fit(one, j, first), @is_fit(other, j, second)
  claim first == second

  fit_is_weighted(self, one, j)
  fit_is_weighted(self, other, j)
  prove every i in 0..@rows.size {
    @influence(i, j) * item(one, i) == @influence(i, j) * item(other, i)
  }

  prove @scaled_fit(one, j) == @scaled_fit(other, j)
  rounds_one_way(first, second, @scaled_fit(one, j), @determinant.value())
}

proof fn rounds_one_way(first: Int, second: Int, dividend: Int, divisor: Int) {
  require divisor != 0
  require is_rounded(first, dividend, divisor), is_even_if_tied(first, dividend, divisor)
  require is_rounded(second, dividend, divisor), is_even_if_tied(second, dividend, divisor)
  claim first == second
}

// ## Sums

proof fn cancels(a: Int, b: Int, factor: Int) {
  require factor != 0, a * factor == b * factor
  claim a == b
}

proof fn sum_of_one(size: Int, at: Int, term: fn(Int) -> Int) {
  require 0 <= at < size, every i in 0..size { i == at or term(i) == 0 }
  claim range_list(0, size).sum(term) == term(at)

  sum_differs_at(range_list(0, size), at, term, _ => 0)
}

proof fn sum_is_linear(
  size: Int,
  a: Int,
  b: Int,
  c: Int,
  x: fn(Int) -> Int,
  y: fn(Int) -> Int,
  z: fn(Int) -> Int,
  weight: fn(Int) -> Int,
) {
  require every i in 0..size { x(i) * a == y(i) * b - c * z(i) }
  claim range_list(0, size).sum(i => x(i) * weight(i)) * a
    == range_list(0, size).sum(i => y(i) * weight(i)) * b
      - c * range_list(0, size).sum(i => z(i) * weight(i))
  decreases size

  if size > 0 {
    sum_is_linear(size - 1, a, b, c, x, y, z, weight)
    prove x(size - 1) * a * weight(size - 1)
      == (y(size - 1) * b - c * z(size - 1)) * weight(size - 1)
  }
}

// In a row times a matrix times a column, either product may come first.
proof fn regroup(
  height: Int,
  width: Int,
  left: fn(Int) -> Int,
  cell: fn(Int, Int) -> Int,
  right: fn(Int) -> Int,
  times_right: fn(Int) -> Int,
  left_times: fn(Int) -> Int,
) {
  require every i in 0..height {
    times_right(i) == range_list(0, width).sum(j => cell(i, j) * right(j))
  }

  require every j in 0..width {
    left_times(j) == range_list(0, height).sum(i => left(i) * cell(i, j))
  }

  claim range_list(0, height).sum(i => left(i) * times_right(i))
    == range_list(0, width).sum(j => left_times(j) * right(j))

  rows = range_list(0, height)
  columns = range_list(0, width)
  prove every i in 0..height {
    left(i) * times_right(i) == columns.sum(j => left(i) * cell(i, j) * right(j))
  } by {
    sum_scaled(columns, left(i), j => cell(i, j) * right(j), j => left(i) * cell(i, j) * right(j))
  }

  prove every j in 0..width {
    left_times(j) * right(j) == rows.sum(i => left(i) * cell(i, j) * right(j))
  } by {
    sum_scaled(rows, right(j), i => left(i) * cell(i, j), i => left(i) * cell(i, j) * right(j))
  }

  sum_by_rows_or_columns(
    rows,
    columns,
    (i, j) => left(i) * cell(i, j) * right(j),
    i => left(i) * times_right(i),
    j => left_times(j) * right(j),
  )
}
