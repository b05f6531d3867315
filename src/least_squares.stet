// Solves a system of linear equations that has more equations than unknowns, by least squares.
//
// All the arithmetic is exact, in integers of any size. So whether an unknown is determined never
// depends on a tolerance, and a chain from milligrams to kilograms loses nothing to rounding.
part outliers, proofs/least_squares, proofs/outliers, proofs/one_error, proofs/sound

import big { Integer }
import ./rounding { divide_half_even, is_even_if_tied, is_rounded }

// One equation's coefficient for each unknown.
pub type Row = List<Int>

// One unknown's coefficient in each equation.
pub type Column = List<Int>

// The unknowns that the equations leave open, by index. The `free` ones among them add nothing to
// those before them, and without those the rest would be determined.
pub data Undetermined { unknowns: List<Int>, free: List<Int> }

// Equations that determine every unknown. The inverse of their normal matrix is `adjugate` divided
// by `determinant`, which is positive.
pub type System {
  pub readonly rows: List<Row>,
  adjugate: List<List<Integer>>,
  pub readonly determinant: Integer,
}
  claim every row in @rows { row.size == @adjugate.size }
  claim every row in @adjugate { row.size == @adjugate.size }

  // The adjugate times the normal matrix is the determinant times an identity matrix.
  claim @determinant.value() != 0
  claim every i in 0..@adjugate.size {
    every j in 0..@adjugate.size {
      times_normal(@adjugate[i], @rows, j) == if i == j { @determinant.value() } else { 0 }
    }
  }

pub fn System.new(take rows: List<Row>, unknown_count: Size) -> System fails Undetermined {
  require rows.all(row => row.size == unknown_count)
  claim if succeeds {
    result.rows == rows and result.unknown_count() == unknown_count
  }

  // This is Gauss-Jordan elimination without fractions (Bareiss's method), on the normal matrix
  // with an identity matrix to its right.
  var matrix = List.filled_by(unknown_count, i => augmented_normal_row(rows, unknown_count, i))
  var determinant = Integer.from_int(1), free = List<Int>()
  for k in 0..unknown_count {
    invariant matrix.size == unknown_count and determinant.value() != 0
    invariant every row in matrix { is_augmented(row, rows, unknown_count) }
    invariant if free.is_empty() {
      every i, row in matrix { is_cleared(row, i, k, determinant.value()) }
    }

    // In a normal matrix, a pivot of zero has only zeros below it, so swapping rows wouldn't help.
    pivot_row = matrix[k]
    if pivot_row[k].is_zero() {
      free.push(k)
      continue
    }

    for i, edit row in matrix {
      invariant if free.is_empty() {
        every at, each in matrix {
          if at < i {
            is_cleared(each, at, k + 1, pivot_row[k].value())
          } else {
            is_cleared(each, at, k, determinant.value())
          }
        }
      }

      invariant identical(matrix[k], pivot_row)

      if i == k { continue }
      spec before = row
      eliminate(edit row, pivot_row, k, determinant)
      proof stays_augmented(before, row, pivot_row, k, determinant.value(), rows, unknown_count)
      proof clears_a_column(before, row, pivot_row, i, k, determinant.value())
    }

    determinant = pivot_row[k]
  }

  if not free.is_empty() {
    // An unknown that depends on a free one is open too.
    unknowns = List
      .filled_by(unknown_count, i => i)
      .filter(i => free.any(k => i == k or not matrix[i][k].is_zero()))
    fail Undetermined { unknowns, free }
  }

  System { rows, adjugate: matrix.map(row => copy row[unknown_count..]), determinant }
}

// Returns the system with these as the coefficients of more unknowns. It leaves out any that the
// others can stand in for, since that changes no residual.
pub fn System.widened(self, columns: [Column]) -> System {
  require columns.all(column => column.size == @rows.size)
  claim result.begins_with(self) and every column in columns { result.is_sound(column) }

  wider = @with_columns(columns) catch e {
    needed = List.filled_by(columns.size, i => i).filter(i => not e.free.has(@adjugate.size + i))
    @with_columns(needed.map(i => columns[i])) catch _ { panic("no free unknown is left") }
  }

  if not columns.all(column => wider.fits_exactly(column)) { panic("a free unknown adds nothing") }
  wider
}

fn System.with_columns(self, columns: [Column]) -> System {
  claim if succeeds { result.begins_with(self) }

  rows = List.filled_by(@rows.size, i => @rows[i] + columns.map(column => column[i]))
  System(rows, @adjugate.size + columns.size)
}

// True if the best fit to these values leaves no residual at all.
pub fn System.fits_exactly(self, values: [Int]) -> Bool {
  claim result == @is_sound(values)

  @scaled_residuals(values).all(residual => residual.is_zero())
}

// Takes a multiple of the pivot's row from this one, to make its cell in column k zero.
fn eliminate(edit row: List<Integer>, pivot_row: [Integer], k: Size, determinant: Integer) {
  claim is_eliminated(old row, row, pivot_row, k, determinant.value())

  factor = row[k]
  for j, edit cell in row {
    cell = divide_exactly(cell.mul(pivot_row[k]).sub(factor.mul(pivot_row[j])), determinant)
  }
}

fn augmented_normal_row(rows: [Row], unknown_count: Size, i: Int) -> List<Integer> {
  require 0 <= i < unknown_count
  claim is_augmented(result, rows, unknown_count)

  normal = List.filled_by(unknown_count, j => Integer.from_int(rows.sum(row => row[i] * row[j])))
  identity = List.filled_by(unknown_count, j => Integer.from_int(if i == j { 1 } else { 0 }))
  proof identity_picks_a_row(identity, rows, i)
  normal + identity
}

// Returns the unknowns that best fit the equations' measured values, to the nearest integer.
pub fn System.solve(self, values: [Int]) -> List<Integer> {
  claim result.size == @unknown_count()
  claim every j, unknown in result { @is_fit(values, j, unknown.value()) }

  // If the values have no error, it finds the very unknowns that they came from.
  claim every truth: Solution {
    if @is_solved_by(truth, values) {
      every i, unknown in result { unknown.value() == item(truth.unknowns, i) }
    }
  }

  prove every truth: Solution {
    every i in 0..@unknown_count() {
      if @is_solved_by(truth, values) {
        @scaled_fit(values, i) == @determinant.value() * item(truth.unknowns, i)
      }
    }
  } by {
    fit_is_exact(self, values, truth.unknowns, i)
  }

  @scaled_solution(values).map(scaled => divide_half_even(scaled, @determinant))
}

// Returns how far each value is above what the best fit gives for it, to the nearest integer.
pub fn System.residuals(self, values: [Int]) -> List<Integer> {
  claim result.size == @rows.size
  claim every i, residual in result {
    is_rounded(residual.value(), @scaled_residual(values, i), @determinant.value())
  }

  @scaled_residuals(values).map(scaled => divide_half_even(scaled, @determinant))
}

// Returns each unknown's standard deviation, rounded down, if each value has the given variance.
pub fn System.standard_deviations(self, variance: Size) -> List<Integer> {
  List.filled_by(@adjugate.size, i => {
    divide_half_even(@adjugate[i][i].mul_int(variance), @determinant).magnitude.sqrt().to_integer()
  })
}

// Returns whether each unknown would move at all with an error in any one of these equations.
pub fn System.moved_by(self, indexes: [Int]) -> List<Bool> {
  claim result.size == @unknown_count()
  claim every j, is_moved in result {
    is_moved == any i in indexes { @moves(i, j) }
  }

  @adjugate.map(inverse_row => indexes.any(i => not dot(@rows[i], inverse_row).is_zero()))
}

// ## Exact results, which are multiplied by the determinant to keep them whole

pub fn System.scaled_solution(self, values: [Int]) -> List<Integer> {
  require values.size == @rows.size
  claim result.size == @unknown_count()
  claim every i, scaled in result { scaled.value() == @scaled_fit(values, i) }

  measured = values.map(value => Integer.from_int(value))
  totals = List.filled_by(@adjugate.size, j => dot(@rows.map(row => row[j]), measured))
  prove every j, total in totals { total.value() == @column_total(values, j) }
  List.filled_by(@adjugate.size, i => {
    var sum = Integer.from_int(0)
    for j, total in totals {
      invariant sum.value()
        == range_list(0, j).sum(at => @inverse(i, at) * @column_total(values, at))

      sum = sum.add(@adjugate[i][j].mul(total))
    }

    sum
  })
}

pub fn System.scaled_residuals(self, values: [Int]) -> List<Integer> {
  claim result.size == @rows.size
  claim every i, scaled in result { scaled.value() == @scaled_residual(values, i) }

  solution = @scaled_solution(values)
  prove every i, row in @rows { product_with(row, solution) == @scaled_prediction(values, i) }
  List.filled_by(@rows.size, i => @determinant.mul_int(values[i]).sub(dot(@rows[i], solution)))
}

pub fn dot(coefficients: [Int], numbers: [Integer]) -> Integer {
  claim result.value() == product_with(coefficients, numbers)

  var sum = Integer.from_int(0)
  for i, coefficient in coefficients {
    invariant sum.value()
      == range_list(0, i).sum(at => item(coefficients, at) * big_item(numbers, at))

    match coefficient {
      0 => {}
      1 => sum = sum.add(numbers[i])
      -1 => sum = sum.sub(numbers[i])
      else => sum = sum.add(numbers[i].mul_int(coefficient))
    }
  }

  sum
}

fn divide_exactly(dividend: Integer, determinant: Integer) -> Integer {
  claim result.value() * determinant.value() == dividend.value()

  division = dividend.div_rem_truncated(determinant) else panic("a determinant is positive")
  if not division.remainder.is_zero() { panic("Bareiss's divisions leave no remainder") }
  division.quotient
}

// ## For claims

pub spec fn System.unknown_count(self) -> Int { @adjugate.size }

// What an equation's value would be, if these were the unknowns.
pub spec fn value_of(row: [Int], unknowns: [Int]) -> Int {
  range_list(0, row.size).sum(j => item(row, j) * item(unknowns, j))
}

pub spec data Solution { unknowns: List<Int> }

pub spec fn System.is_solved_by(self, solution: Solution, values: [Int]) -> Bool {
  every i, row in @rows { item(values, i) == value_of(row, solution.unknowns) }
}

// True if the values agree with each other exactly.
pub spec fn System.is_sound(self, values: [Int]) -> Bool {
  every i in 0..@rows.size { @scaled_residual(values, i) == 0 }
}

// True if the values are the sound ones, except that value i is off by `error`.
pub spec fn System.has_one_error(self, sound: [Int], values: [Int], i: Int, error: Int) -> Bool {
  @is_sound(sound) and 0 <= i < @rows.size and every k in 0..@rows.size {
    item(values, k) == item(sound, k) + if k == i { error } else { 0 }
  }
}

// True if it has the other's equations, perhaps with more unknowns at the end.
pub spec fn System.begins_with(self, other: System) -> Bool {
  @rows.size == other.rows.size
    and @unknown_count() >= other.unknown_count()
    and every k in 0..@rows.size {
      every j in 0..other.unknown_count() { @coefficient(k, j) == other.coefficient(k, j) }
    }
}

// True if this is what the fit gives for unknown j, once it's rounded.
pub spec fn System.is_fit(self, values: [Int], j: Int, unknown: Int) -> Bool {
  is_rounded(unknown, @scaled_fit(values, j), @determinant.value())
    and is_even_if_tied(unknown, @scaled_fit(values, j), @determinant.value())
}

// True if equation i's value counts at all in the fit of unknown j.
pub spec fn System.moves(self, i: Int, j: Int) -> Bool { @influence(i, j) != 0 }

// **Rule 2.** No two sets of unknowns give the same values.
pub proof fn System.determines(self, one: [Int], other: [Int]) {
  require one.size == @unknown_count(), other.size == @unknown_count()
  require every row in @rows { value_of(row, one) == value_of(row, other) }
  claim one == other

  values = @rows.map(row => value_of(row, one))
  prove every i in 0..one.size { one[i] == other[i] } by {
    fit_is_exact(self, values, one, i)
    fit_is_exact(self, values, other, i)
  }
}

spec fn item(numbers: [Int], at: Int) -> Int { numbers.get(at) else 0 }

spec fn big_item(numbers: [Integer], at: Int) -> Int {
  if numbers.get(at) is some(number) { number.value() } else { 0 }
}

// A cell of the normal matrix.
spec fn normal_cell(rows: [Row], i: Int, j: Int) -> Int {
  rows.sum(row => item(row, i) * item(row, j))
}

// The product of these numbers and a column of the normal matrix.
spec fn times_normal(numbers: [Integer], rows: [Row], column: Int) -> Int {
  range_list(0, numbers.size).sum(j => big_item(numbers, j) * normal_cell(rows, j, column))
}

spec fn product_with(coefficients: [Int], numbers: [Integer]) -> Int {
  range_list(0, coefficients.size).sum(at => item(coefficients, at) * big_item(numbers, at))
}
