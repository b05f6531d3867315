// Finds the values that disagree with the rest (Baarda's data snooping).
//
// An equation's misfit is how much the sum of squared residuals would fall without it. That's the
// square of the gap between its value and what the others predict, scaled for how well they can
// predict it. If the value is sound, its misfit averages one value's variance.
part of least_squares

// Returns each equation's misfit, or none if the others can't predict its value at all.
pub fn System.misfits(self, values: [Int]) -> List<Integer?> {
  claim @has_misfits(values, result)

  Screen(self, values).misfits()
}

// Returns the equations that may be at fault, in order, including those that the caller `doubts`.
// The others have no misfit above `limit` among themselves.
//
// One bad value raises the misfit of its neighbors too, so the worst is set aside before the others
// are judged. Any that explains the disagreement about as well as the worst is named with it.
pub fn System.outliers(self, values: [Int], limit: Int, doubts: [Int] = []) -> List<Int> {
  // **Rule 5.** If any value disagrees, then the worst is named, and so is each that's about as
  // bad.
  claim every i in 0..@rows.size {
    if is_among_worst(@misfits(values), i, limit) { result.has(i) }
  }

  // So is each that the caller doubts. If there's neither kind, none is named.
  claim every i in doubts { result.has(i) }
  claim result.size == 0
    or doubts.size > 0
    or any misfit in @misfits(values) { is_above(misfit, limit) }

  var screen = Screen(self, values), suspects = Set.of(doubts)
  first = screen.misfits()
  loop {
    invariant every i in doubts { suspects.has(i) }
    invariant screen.misfits() == first or every i in 0..@rows.size {
      if is_among_worst(first, i, limit) { suspects.has(i) }
    }

    invariant (suspects.size == 0 and screen.misfits() == first)
      or doubts.size > 0
      or any misfit in first { is_above(misfit, limit) }

    suspicious = above(screen.misfits(), limit)
    (worst, worst_misfit) = suspicious.first() else {
      // A suspect that's still in the fit could be hiding a disagreement among the others.
      named = suspects.keys().sorted()
      screen.set_aside(named.first_where(i => not screen.redundancies[i].is_zero()) else break)
      continue
    }

    spec earlier = suspects
    for at, (index, misfit) in suspicious {
      invariant every i in earlier { suspects.has(i) }
      invariant every pair in suspicious[..at] {
        worst_misfit.value() - pair.1.value() > limit or suspects.has(pair.0)
      }

      if not exceeds(worst_misfit.sub(misfit), limit) { suspects.add(index) }
    }

    screen.set_aside(worst)
  }

  prove every i in 0..@rows.size {
    if is_among_worst(first, i, limit) { suspects.has(i) }
  }

  // One that disagreed at first isn't cleared if only suspects could check it.
  uncleared = above(first, limit).map(pair => pair.0).filter(i => screen.redundancies[i].is_zero())
  suspects.extend(uncleared)
  prove every i in 0..@rows.size {
    if is_among_worst(@misfits(values), i, limit) { suspects.has(i) }
  }

  suspects.keys().sorted()
}

// Returns the equations whose values count in the fit of any of these, in order.
pub fn System.checks_on(self, indexes: [Int]) -> List<Int> {
  influences = indexes.map(index => influence_of(@rows[index], @adjugate))
  List
    .filled_by(@rows.size, i => i)
    .filter(i => influences.any(influence => not dot(@rows[i], influence).is_zero()))
}

// Returns the square of the error, in each equation alone, that would give it a misfit of `limit`.
// It's rounded up, and is none if the others can't predict that equation's value at all.
pub fn System.squared_detectable_errors(self, limit: Int) -> List<Integer?> {
  claim result.size == @rows.size
  claim every i, square in result { @is_least_to_reach(i, square, limit) }

  List.filled_by(@rows.size, i => @squared_detectable_error(i, limit))
}

fn System.squared_detectable_error(self, i: Int, limit: Int) -> Integer? {
  require 0 <= i < @rows.size
  claim @is_least_to_reach(i, result, limit)

  proof leverage_is_bounded(self, i)
  @determinant.mul_int(limit).div_rounded(@redundancy_of(i), :ceiling)
}

pub fn exceeds(misfit: Integer, limit: Int) -> Bool { misfit.sub_int(limit).sign() > 0 }

// Returns the misfits that are above the limit, each with its index, largest first.
fn above(misfits: [Integer?], limit: Int) -> List<(Int, Integer)> {
  claim every pair in result {
    misfits.get(pair.0) == some(some(pair.1)) and pair.1.value() > limit
  }

  claim every i, misfit in misfits {
    if is_above(misfit, limit) {
      any pair in result { pair.0 == i }
    }
  }

  claim every pair in result { pair.1.value() <= result[0].1.value() }

  var found = List<(Int, Integer)>()
  for index, each in misfits {
    if each is some(misfit) and exceeds(misfit, limit) { found.push((index, misfit)) }
  }

  found.sort_with((a, b) => a.1.compare(b.1) > 0)
  found
}

// A fit that equations can be taken out of, far more cheaply than by solving it again. An
// equation's redundancy is the share of an error in its value that shows in its residual. It's zero
// for one that's set aside. Both lists are multiplied by the determinant.
type Screen {
  rows: List<Row>,
  adjugate: List<List<Integer>>,
  determinant: Integer,
  residuals: List<Integer>,
  redundancies: List<Integer>,
}

fn Screen.new(system: System, values: [Int]) -> Screen {
  claim result.determinant == system.determinant
  claim result.residuals.size == system.rows.size and result.redundancies.size == system.rows.size
  claim every i, residual in result.residuals {
    residual.value() == system.scaled_residual(values, i)
  }

  claim every i, redundancy in result.redundancies { redundancy.value() == system.redundancy(i) }

  Screen {
    rows: system.rows,
    adjugate: system.adjugate,
    determinant: system.determinant,
    residuals: system.scaled_residuals(values),
    redundancies: List.filled_by(system.rows.size, i => system.redundancy_of(i)),
  }
}

fn System.redundancy_of(self, i: Int) -> Integer {
  claim result.value() == @redundancy(i)

  influence = influence_of(@rows[i], @adjugate)
  proof leverage_of_row(self, i, influence)
  @determinant.sub(dot(@rows[i], influence))
}

// How the solution moves with this equation's value, multiplied by the determinant.
fn influence_of(row: Row, adjugate: [List<Integer>]) -> List<Integer> {
  claim result.size == adjugate.size
  claim every j, each in result { each.value() == product_with(row, adjugate[j]) }

  adjugate.map(inverse_row => dot(row, inverse_row))
}

fn Screen.misfits(self) -> List<Integer?> {
  claim result.size == @residuals.size
  claim every i, misfit in result {
    is_misfit(misfit, big_item(@residuals, i), big_item(@redundancies, i) * @determinant.value())
  }

  List.filled_by(@residuals.size, i => {
    @residuals[i].mul(@residuals[i]).div_rounded(@redundancies[i].mul(@determinant), :half_even)
  })
}

// This is the Sherman-Morrison formula, without fractions.
fn Screen.set_aside(edit self, index: Int) {
  require not @redundancies[index].is_zero()

  before = @determinant
  after = @redundancies[index]
  residual = @residuals[index]
  influence = influence_of(@rows[index], @adjugate)
  @redundancies[index] = Integer.from_int(0)
  for i, row in @rows {
    if @redundancies[i].is_zero() { continue }
    pull = dot(row, influence)
    @redundancies[i] = divide_exactly(@redundancies[i].mul(after).sub(pull.mul(pull)), before)
    @residuals[i] = divide_exactly(@residuals[i].mul(after).add(pull.mul(residual)), before)
  }

  for i, edit inverse_row in @adjugate {
    for j, edit cell in inverse_row {
      cell = divide_exactly(cell.mul(after).add(influence[i].mul(influence[j])), before)
    }
  }

  @determinant = after
}

// ## For claims

// True if the misfit is the residual's square over `scale`, to the nearest integer.
spec fn is_misfit(misfit: Integer?, residual: Int, scale: Int) -> Bool {
  if misfit is some(number) {
    scale != 0 and is_rounded(number.value(), residual * residual, scale)
  } else {
    scale == 0
  }
}

pub spec fn System.has_misfits(self, values: [Int], misfits: [Integer?]) -> Bool {
  misfits.size == @rows.size and every i, misfit in misfits {
    is_misfit(misfit, @scaled_residual(values, i), @redundancy(i) * @determinant.value())
  }
}

// True if an error with this square, in equation i alone, gives it a misfit of at least `limit`.
pub spec fn System.reaches(self, i: Int, square: Int, limit: Int) -> Bool {
  @redundancy(i) != 0 and square * @redundancy(i).abs() >= limit * @determinant.value().abs()
}

pub spec fn System.is_least_to_reach(self, i: Int, square: Integer?, limit: Int) -> Bool {
  if square is some(least) {
    @reaches(i, least.value(), limit) and not @reaches(i, least.value() - 1, limit)
  } else {
    @redundancy(i) == 0
  }
}

pub spec fn is_above(misfit: Integer?, limit: Int) -> Bool {
  misfit is some(number) and number.value() > limit
}

// True if this misfit is above the limit, and no other is larger by more than the limit.
pub spec fn is_among_worst(misfits: [Integer?], i: Int, limit: Int) -> Bool {
  misfits.get(i) is some(some(misfit))
    and misfit.value() > limit
    and every other in misfits { not is_above(other, misfit.value() + limit) }
}
