// The little linear algebra that least squares and discriminants need.
import math

// A list of rows.
pub type Matrix = List<List<F64>>

pub fn zeros(size: Size) -> Matrix { List.filled(size, List.filled(size, 0.0)) }

// Adds `scale` times the product of `vector`, as a column, with itself, as a row.
pub fn add_square(edit matrix: Matrix, vector: [F64], scale: F64) {
  for i, edit row in matrix { add_scaled(edit row, vector, scale * vector[i]) }
}

pub fn add_scaled(edit sum: [F64], vector: [F64], scale: F64) {
  require sum.size == vector.size

  for i, edit item in sum { item += scale * vector[i] }
}

// The variance of a weighted sum of values that have this covariance.
pub fn variance_along(covariance: Matrix, weights: [F64]) -> F64 {
  math.dot(weights, covariance.map(row => math.dot(row, weights)))
}

// A symmetric matrix, kept as a lower triangle L that gives it when multiplied by its transpose.
pub type Cholesky { lower: Matrix }

// Returns none unless the matrix is positive definite.
pub fn Cholesky.of(matrix: Matrix) -> Cholesky? {
  var lower = zeros(matrix.size)
  for i in 0..matrix.size {
    for j in 0..=i {
      rest = matrix[i][j] - math.dot(lower[i][..j], lower[j][..j])
      if j == i and not (rest > 0.0) { return none }
      lower[i][j] = if j == i { rest.sqrt() } else { rest / lower[j][j] }
    }
  }

  Cholesky { lower }
}

// Solves L x = vector. If the matrix is a covariance, this makes its noise 1 in every direction.
pub fn Cholesky.whiten(self, vector: [F64]) -> List<F64> {
  require vector.size == @lower.size

  var x = List<F64>()
  for i, row in @lower { x.push((vector[i] - math.dot(row[..i], x)) / row[i]) }
  x
}

// Solves matrix x = vector.
pub fn Cholesky.solve(self, vector: [F64]) -> List<F64> {
  require vector.size == @lower.size

  var x = @whiten(vector)
  for i in reverse 0..x.size {
    x[i] /= @lower[i][i]
    for j in 0..i { x[j] -= @lower[i][j] * x[i] }
  }

  x
}
