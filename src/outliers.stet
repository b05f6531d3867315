// Finds the values that disagree with the rest (Baarda's data snooping).
//
// An equation's misfit is how much the sum of squared residuals would fall without it. That's the
// square of the gap between its value and what the others predict, scaled for how well they can
// predict it. If the value is sound, its misfit averages one value's variance.
part of least_squares

// Returns each equation's misfit, or none if the others can't predict its value at all.
pub fn System.misfits(self, values: [Int]) -> List<Integer?> { Screen(self, values).misfits() }

// Returns the equations that may be at fault, in order. The others have no misfit above `limit`
// among themselves.
//
// One bad value raises the misfit of its neighbors too, so the worst is set aside before the others
// are judged. Any that explains the disagreement about as well as the worst is named with it.
pub fn System.outliers(self, values: [Int], limit: Int) -> List<Int> {
  var screen = Screen(self, values), suspects = Set<Int>()
  loop {
    suspicious = above(screen.misfits(), limit)
    (worst, worst_misfit) = suspicious.first() else {
      // A suspect that's still in the fit could be hiding a disagreement among the others.
      named = suspects.keys().sorted()
      screen.set_aside(
        named.first_where(i => not screen.redundancies[i].is_zero()) else return named
      )
      continue
    }

    for (index, misfit) in suspicious {
      if not exceeds(worst_misfit.sub(misfit), limit) { suspects.add(index) }
    }

    screen.set_aside(worst)
  }
}

pub fn exceeds(misfit: Integer, limit: Int) -> Bool { misfit.sub_int(limit).sign() > 0 }

// Returns the misfits that are above the limit, each with its index, largest first.
fn above(misfits: [Integer?], limit: Int) -> List<(Int, Integer)> {
  var found = List<(Int, Integer)>()
  for index, each in misfits {
    if each is some(misfit) and exceeds(misfit, limit) { found.push((index, misfit)) }
  }

  found.sort_with((a, b) => a.1.compare(b.1) > 0)
  found
}

// A fit that equations can be taken out of, far more cheaply than by solving it again. An
// equation's redundancy is the share of an error in its value that shows in its residual. It's zero
// for one that's set aside. Both lists are multiplied by the determinant.
type Screen {
  rows: List<Row>,
  adjugate: List<List<Integer>>,
  determinant: Integer,
  residuals: List<Integer>,
  redundancies: List<Integer>,
}

fn Screen.new(system: System, values: [Int]) -> Screen {
  Screen {
    rows: system.rows,
    adjugate: system.adjugate,
    determinant: system.determinant,
    residuals: system.scaled_residuals(values),
    redundancies: system.rows.map(
      row => system.determinant.sub(dot(row, influence_of(row, system.adjugate)))
    ),
  }
}

// How the solution moves with this equation's value, multiplied by the determinant.
fn influence_of(row: Row, adjugate: [List<Integer>]) -> List<Integer> {
  adjugate.map(inverse_row => dot(row, inverse_row))
}

fn Screen.misfits(self) -> List<Integer?> {
  List.filled_by(@residuals.size, i => {
    @residuals[i].mul(@residuals[i]).div_rounded(@redundancies[i].mul(@determinant), :half_even)
  })
}

// This is the Sherman-Morrison formula, without fractions.
fn Screen.set_aside(edit self, index: Int) {
  require not @redundancies[index].is_zero()

  before = @determinant
  after = @redundancies[index]
  residual = @residuals[index]
  influence = influence_of(@rows[index], @adjugate)
  @redundancies[index] = Integer.from_int(0)
  for i, row in @rows {
    if @redundancies[i].is_zero() { continue }
    pull = dot(row, influence)
    @redundancies[i] = divide_exactly(@redundancies[i].mul(after).sub(pull.mul(pull)), before)
    @residuals[i] = divide_exactly(@residuals[i].mul(after).add(pull.mul(residual)), before)
  }

  for i, edit inverse_row in @adjugate {
    for j, edit cell in inverse_row {
      cell = divide_exactly(cell.mul(after).add(influence[i].mul(influence[j])), before)
    }
  }

  @determinant = after
}
