import random

type Coefficient = Int where -1 <= it <= 1
type Value = Int where -1_000_000 <= it <= 1_000_000

fn ints(numbers: [Integer]) -> List<Int> {
  numbers.map(number => number.to_int() else panic("the test's numbers are small"))
}

fn rows_of(arrays: [[Coefficient; 4]]) -> List<Row> {
  arrays.map(array => List.filled_by(4, j => Int(array[j])))
}

fn product(row: [Int], unknowns: [Int]) -> Int {
  List.filled_by(row.size, j => row[j] * unknowns[j]).sum()
}

// The plain meaning of "undetermined": some change to the unknowns moves this one, and no equation
// notices. With four unknowns, such a change can be made of 3 by 3 minors, which are at most 4.
fn open_by_search(rows: [Row]) -> List<Int> {
  var found = Set<Int>()
  for code in 0..9 * 9 * 9 * 9 {
    change = [code % 9 - 4, code / 9 % 9 - 4, code / 81 % 9 - 4, code / 729 - 4]
    if rows.any(row => product(row, change) != 0) { continue }
    for j, amount in change {
      if amount != 0 { found.add(j) }
    }
  }

  found.keys().sorted()
}

test "a loop of three measurements shares out its error" {
  system = System([[1, 0], [0, 1], [1, -1]], 2)
  expect ints(system.solve([100, 40, 90])) == [110, 30]
  expect ints(system.residuals([100, 40, 90])) == [-10, 10, 10]
  expect ints(system.standard_deviations(600)) == [20, 20]
}

test "with no unknowns, each value is its own residual" {
  system = System([[], []], 0)
  expect system.solve([5, -7]).is_empty()
  expect ints(system.residuals([5, -7])) == [5, -7]
}

test "only the unknowns that are left open are named" {
  expect System([[1, 0, 0], [1, -1, -1], [-1, 1, 1]], 3) fails Undetermined {
    unknowns: [1, 2],
    free: [2],
  }

  expect System([], 1) fails Undetermined { unknowns: [0], free: [0] }
}

test "the open unknowns are those that a search finds" (arrays: [[Coefficient; 4]]) {
  rows = rows_of(arrays.first_items(6))
  var found = List<Int>()
  _ = System(rows, 4) catch e { found = e.unknowns }
  expect found == open_by_search(rows)
}

test "values without error give back the unknowns" (arrays: [[Coefficient; 4]], truth: [Value; 4]) {
  rows = rows_of(arrays)
  unknowns = List.filled_by(4, j => Int(truth[j]))
  system = System(rows, 4) catch _ { return }
  expect ints(system.solve(rows.map(row => product(row, unknowns)))) == unknowns
}

// That's what makes the sum of their squares the least.
test "the residuals are at right angles to every column" (equations: [([Coefficient; 4], Value)]) {
  rows = rows_of(equations.map(equation => equation.0))
  system = System(rows, 4) catch _ { return }
  residuals = system.scaled_residuals(equations.map(equation => Int(equation.1)))
  for j in 0..4 { expect dot(rows.map(row => row[j]), residuals).is_zero() }
}

test "a chain that doubles 63 times is solved exactly" {
  // Each unknown is the sum of all those before it.
  rows = List.filled_by(65, i => List.filled_by(65, j => if j > i {
    0
  } else if j == i {
    1
  } else {
    -1
  }))

  values = List.filled_by(65, i => if i == 0 { 1 } else { 0 })
  expect System(rows, 65).solve(values)[64].decimal() == "9223372036854775808"
}

// ## Outliers

fn misfit_texts(misfits: [Integer?]) -> List<Text> {
  misfits.map(each => if each is some(misfit) { "{misfit}" } else { "unchecked" })
}

test "a misfit is how far the sum of squares would fall, if anything checks the equation" {
  // With all three values of the first unknown, the sum is 600. Without a 0, it's 450.
  system = System([[1, 0], [1, 0], [1, 0], [1, 1]], 2)
  expect misfit_texts(system.misfits([0, 0, 30, 999])) == ["150", "150", "600", "unchecked"]
  expect system.outliers([0, 0, 30, 999], 100) == [2]
  expect system.outliers([0, 0, 30, 999], 599) == [2]
  expect system.outliers([0, 0, 30, 999], 600).is_empty()
}

test "equations that can't be told apart are all named" {
  expect System([[1, 0], [0, 1], [1, -1]], 2).outliers([100, 40, 90], 16) == [0, 1, 2]
}

test "a small outlier is found behind a large one" {
  system = System(List.filled_by(6, _ => [1]), 1)
  expect system.outliers([0, 1_000_000, 1, -1, 50, 0], 16) == [1, 4]
}

test "setting equations aside is the same as solving without them" (
  equations: [([Coefficient; 4], Value)],
) {
  var rows = rows_of(equations.map(equation => equation.0))
  var values = equations.map(equation => Int(equation.1))
  var screen = Screen(System(rows, 4) catch _ { return }, values)
  var left = List.filled_by(rows.size, i => i)
  while left.find_where(i => not screen.redundancies[i].is_zero()) is some(at) {
    screen.set_aside(left.remove(at))
    _ = rows.remove(at)
    _ = values.remove(at)
    misfits = screen.misfits()
    expect left.map(i => misfits[i]) == System(rows, 4).misfits(values)
  }

  expect rows.size == 4
}

test "one bad value is named, unless nothing could have shown it" (arrays: [[Coefficient; 4]]) {
  rows = rows_of(arrays.first_items(12))
  system = System(rows, 4) catch _ { return }
  for bad in 0..rows.size {
    var is_needed = false
    _ = System(rows[..bad] + rows[bad + 1..], 4) catch _ { is_needed = true }

    values = List.filled_by(rows.size, i => if i == bad { 1_000_000 } else { 0 })
    expect system.outliers(values, 16).has(bad) == not is_needed
    expect (system.misfits(values)[bad] is none) == is_needed
  }
}

test "a suspect doesn't vouch for a value that disagrees with those that are left" {
  // Equations 0 and 1 are about equally bad. Equation 6 only seems sound while one of them is kept.
  system = System([[1, 1], [0, 1], [0, 0], [0, 1], [1, -1], [1, -1], [1, 0], [-1, 0]], 2)
  expect system.outliers([-36, 38, -24, 11, 40, 36, -14, -45], 1600) == [0, 1, 6]
}

// Returns a few equations whose values scatter by about as much as a limit of 1600 allows.
fn borderline_equations(edit rng: random.Rng, size: Size) -> (List<Row>, List<Int>) {
  count = size + 2 + rng.below(5)
  rows = List.filled_by(count, _ => List.filled_by(size, _ => rng.below(3) - 1))
  (rows, List.filled_by(count, _ => rng.below(121) - 60))
}

test "the values that aren't named agree among themselves" (seed: Int) {
  var rng = random.new(seed)
  for _ in 0..20 {
    size = 1 + rng.below(3)
    (rows, values) = borderline_equations(edit rng, size)
    named = System(rows, size).outliers(values, 1600) catch _ { continue }
    left = List.filled_by(rows.size, i => i).filter(i => not named.has(i))
    rest = System(left.map(i => rows[i]), size) catch _ { continue }
    for misfit in rest.misfits(left.map(i => values[i])) {
      expect misfit is none or (misfit is some(number) and ints([number])[0] <= 1600)
    }
  }
}

// What the equations predict for another row is a weighted sum of their values. Returns the
// weights, and the scale that they've been multiplied by.
fn System.prediction_weights(self, row: Row) -> (List<Int>, Int) {
  weights = List.filled_by(@rows.size, k => {
    product(row, ints(@scaled_solution(List.filled_by(@rows.size, at => Int(at == k)))))
  })

  (weights, ints([@determinant])[0])
}

// The plain meaning of a misfit, by a fit that leaves the equation out.
test "a misfit is the squared gap from what the rest predict, over that gap's variance" (
  seed: Int,
) {
  var rng = random.new(seed)
  size = 1 + rng.below(3)
  (rows, values) = borderline_equations(edit rng, size)
  misfits = System(rows, size).misfits(values) catch _ { return }
  for i, row in rows {
    rest = System(rows[..i] + rows[i + 1..], size) catch _ {
      expect misfits[i] is none
      continue
    }

    (weights, scale) = rest.prediction_weights(row)
    gap = scale * values[i] - product(weights, values[..i] + values[i + 1..])
    variance = scale * scale + product(weights, weights)
    expect misfits[i]
      == Integer.from_int(gap.mul_div(gap, variance, :half_even) else panic("it's small"))
  }
}

// The plain meaning of a detectable error, by a fit that leaves the equation out.
test "a detectable error's square is the limit times the variance of the gap from the rest" (
  seed: Int,
) {
  var rng = random.new(seed)
  size = 1 + rng.below(3)
  (rows, _) = borderline_equations(edit rng, size)
  limit = 1 + rng.below(10_000)
  squares = System(rows, size).squared_detectable_errors(limit) catch _ { return }
  for i, row in rows {
    rest = System(rows[..i] + rows[i + 1..], size) catch _ {
      expect squares[i] is none
      continue
    }

    (weights, scale) = rest.prediction_weights(row)
    variance = scale * scale + product(weights, weights)
    expect squares[i] == Integer.from_int((limit * variance).ceil_div(scale * scale))
  }
}
