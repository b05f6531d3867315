// Which values agree with each other exactly: each column, and any sum of multiples of such values.
part of least_squares

pub proof fn System.column_is_sound(self, narrow: System, j: Int, column: [Int]) {
  require @begins_with(narrow), 0 <= j < narrow.unknown_count(), column.size == narrow.rows.size
  require every k, row in narrow.rows { column[k] == row[j] }
  claim @is_sound(column)

  prove every k in 0..@rows.size { item(column, k) == @coefficient(k, j) }
  prove every i in 0..@rows.size { @scaled_residual(column, i) == 0 } by {
    prediction_is_shared(self, column, i)
    shares_total_a_coefficient(self, i, j)
  }
}

// The rows and the columns hold the same coefficients.
pub proof fn System.sum_is_sound(
  self,
  rows: [Row],
  columns: [Column],
  amounts: [Int],
  values: [Int],
) {
  require rows.size == @rows.size, values.size == @rows.size
  require every column in columns { column.size == rows.size and @is_sound(column) }
  require every k, row in rows {
    row.size == columns.size
      and values[k] == value_of(row, amounts)
      and every c, column in columns { row[c] == column[k] }
  }

  claim @is_sound(values)

  determinant = @determinant.value()
  prove every k in 0..@rows.size {
    item(values, k)
      == range_list(0, columns.size).sum(c => cell_of(columns, k, c) * item(amounts, c))
  }

  prove every i in 0..@rows.size { @scaled_residual(values, i) == 0 } by {
    prove every c in 0..columns.size {
      determinant * cell_of(columns, i, c)
        == range_list(0, @rows.size).sum(k => @share(i, k) * cell_of(columns, k, c))
    } by {
      prediction_is_shared(self, columns[c], i)
    }

    regroup(
      @rows.size,
      columns.size,
      k => @share(i, k),
      (k, c) => cell_of(columns, k, c),
      c => item(amounts, c),
      k => item(values, k),
      c => determinant * cell_of(columns, i, c),
    )
    sum_scaled(
      range_list(0, columns.size),
      determinant,
      c => cell_of(columns, i, c) * item(amounts, c),
      c => determinant * cell_of(columns, i, c) * item(amounts, c),
    )
    prediction_is_shared(self, values, i)
  }
}

spec fn cell_of(columns: [Column], k: Int, c: Int) -> Int {
  if columns.get(c) is some(column) { item(column, k) } else { 0 }
}

pub proof fn System.sound_values_fit(self, values: [Int], misfits: [Integer?]) {
  require @is_sound(values), @has_misfits(values, misfits)
  claim every misfit in misfits { not is_above(misfit, 0) }
}
