// The little linear algebra that a model needs.

// A list of rows.
pub type Matrix = List<List<F64>>

pub fn zeros(rows: Size, columns: Size) -> Matrix { List.filled(rows, List.filled(columns, 0.0)) }

pub fn identity(size: Size) -> Matrix {
  var matrix = zeros(size, size)
  for i in 0..size { matrix[i][i] = 1.0 }
  matrix
}

pub fn all_finite(values: [F64]) -> Bool { values.all(value => value.is_finite()) }

// The largest magnitude. It's NaN if any value is.
pub fn peak(values: [F64]) -> F64 {
  var largest = 0.0
  for value in values { largest = max(largest, value.abs()) }
  largest
}

pub fn dot(weights: [F64], values: [F64]) -> F64 {
  require weights.size == values.size

  var total = 0.0
  for i, weight in weights { total += weight * values[i] }
  total
}

// What `dot` would be if none of its terms canceled.
pub fn magnitude(weights: [F64], values: [F64]) -> F64 {
  require weights.size == values.size

  var total = 0.0
  for i, weight in weights { total += (weight * values[i]).abs() }
  total
}

pub fn add_scaled(edit totals: [F64], values: [F64], scale: F64) {
  require totals.size == values.size

  claim every i, total in totals {
    identical(
      total,
      if scale == 0.0 { (old totals)[i] } else { (old totals)[i] + scale * values[i] },
    )
  }

  // Models with delays are mostly zeros.
  if scale == 0.0 { return }
  for i, value in values { totals[i] += scale * value }
}

// Multiplies a square matrix by one with as many rows.
pub fn product(left: Matrix, right: Matrix) -> Matrix {
  require left.size == right.size

  left.map(weights => {
    var row = List.filled(right[0].size, 0.0)
    for i, weight in weights { add_scaled(edit row, right[i], weight) }
    row
  })
}

pub fn times(matrix: Matrix, values: [F64]) -> List<F64> { matrix.map(row => dot(row, values)) }

// The most that the matrix can magnify a vector's largest item. It's NaN if any entry is.
pub fn norm(matrix: Matrix) -> F64 {
  var largest = 0.0
  for row in matrix { largest = max(largest, row.sum(entry => entry.abs())) }
  largest
}

// e to the power of a square matrix, by scaling and squaring. It's none if that overflows.
pub fn exponential(matrix: Matrix) -> Matrix? {
  size = norm(matrix)
  if not size.is_finite() { return none }

  // Once the norm is under 1/2, sixteen terms of the Taylor series give full precision.
  halvings = max(size.frexp().1 + 1, 0)
  small = scaled(matrix, 1.0.ldexp(-halvings))

  // The identity is left out until the end, so that it doesn't round away a slow mode.
  var total = zeros(matrix.size, matrix.size), term = identity(matrix.size)
  for order in 1..=16 {
    term = scaled(product(small, term), 1.0 / F64(order))
    total = plus(total, term)
  }

  for _ in 0..halvings { total = plus(product(total, total), scaled(total, 2.0)) }
  total = plus(total, identity(matrix.size))
  if norm(total).is_finite() { total } else { none }
}

pub fn scaled(matrix: Matrix, scale: F64) -> Matrix {
  matrix.map(row => row.map(entry => scale * entry))
}

fn plus(take left: Matrix, right: Matrix) -> Matrix {
  for i, edit row in left { add_scaled(edit row, right[i], 1.0) }
  left
}
