// The little linear algebra that a model needs.

// A list of rows.
pub type Matrix = List<List<F64>>

pub fn zeros(rows: Size, columns: Size) -> Matrix { List.filled(rows, List.filled(columns, 0.0)) }

pub fn identity(size: Size) -> Matrix {
  var matrix = zeros(size, size)
  for i in 0..size { matrix[i][i] = 1.0 }
  matrix
}

pub fn all_finite(values: [F64]) -> Bool { values.all(value => value.is_finite()) }

pub fn dot(weights: [F64], values: [F64]) -> F64 {
  require weights.size == values.size

  var total = 0.0
  for i, weight in weights { total += weight * values[i] }
  total
}

pub fn add_scaled(edit totals: [F64], values: [F64], scale: F64) {
  require totals.size == values.size

  // Models with delays are mostly zeros.
  if scale == 0.0 { return }
  for i, value in values { totals[i] += scale * value }
}

// Multiplies two square matrices of the same size.
pub fn product(left: Matrix, right: Matrix) -> Matrix {
  require left.size == right.size

  left.map(weights => {
    var row = List.filled(right.size, 0.0)
    for i, weight in weights { add_scaled(edit row, right[i], weight) }
    row
  })
}

// The most that the matrix can magnify a vector's largest item. It's NaN if any entry is.
pub fn norm(matrix: Matrix) -> F64 {
  var largest = 0.0
  for row in matrix { largest = max(largest, row.sum(entry => entry.abs())) }
  largest
}
