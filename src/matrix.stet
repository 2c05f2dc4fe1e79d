// The little linear algebra that least squares and discriminants need.
import math

// A list of rows.
pub type Matrix = List<List<F64>>

pub fn zeros(size: Size) -> Matrix { List.filled(size, List.filled(size, 0.0)) }

// Adds `scale` times the product of `vector`, as a column, with itself, as a row.
pub fn add_square(edit matrix: Matrix, vector: [F64], scale: F64) {
  for i, edit row in matrix { add_scaled(edit row, vector, scale * vector[i]) }
}

pub fn add_scaled(edit sum: [F64], vector: [F64], scale: F64) {
  require sum.size == vector.size

  for i, edit item in sum { item += scale * vector[i] }
}

// Vectors of one size. Each is padded with zeros to a whole number of `lanes`.
pub type Vectors { size: Size, items: List<F64> }

const lanes = 8

// An empty list, with room for this many vectors.
pub fn Vectors.new(size: Size, room: Size = 0) -> Vectors {
  var empty = Vectors { size, items: [] }
  empty.items.reserve(room * empty.pitch())
  empty
}

fn Vectors.pitch(self) -> Size { max(@size, 1).round_up(lanes) }

pub fn Vectors.count(self) -> Size { @items.size / @pitch() }

pub inline fn Vectors.push(edit self, item_at: fn(Size) -> F64) {
  start = @items.size
  @items.grow_by(@pitch(), 0.0)
  for i, edit item in @items[start..start + @size] { item = item_at(i) }
}

// The sum of some vectors, and the sum of their squares as `add_square` makes them.
pub data Moments { count: Size, sums: List<F64>, products: Matrix }

pub fn Moments.new(size: Size) -> Moments {
  Moments { count: 0, sums: List.filled(size, 0.0), products: zeros(size) }
}

// Each sum takes the vectors in order, so it doesn't matter how they're divided among calls.
pub simd fn Moments.add(edit self, vectors: Vectors) {
  require vectors.size == @sums.size

  @count += vectors.count()
  for left in 0..vectors.size by lanes {
    var sums = load(@sums, left)
    for vector in vectors.items.chunks(vectors.pitch()) {
      part = vector[left..left + lanes]
      for k in 0..lanes { sums[k] += part[k] }
    }

    store(sums, edit @sums, left)
    for top in left..vectors.size by tile_rows { add_tile(edit @products, vectors, top, left) }
  }

  // The products are symmetric, so the tiles above the diagonal were skipped.
  for i in 0..vectors.size {
    for j in 0..i { @products[j][i] = @products[i][j] }
  }
}

pub fn Moments.merge(edit self, other: Moments) {
  @count += other.count
  add_scaled(edit @sums, other.sums, 1.0)
  for i, edit row in @products { add_scaled(edit row, other.products[i], 1.0) }
}

// A tile of the products stays in registers while all the vectors are added to it.
const tile_rows = 4

inline fn add_tile(edit products: Matrix, vectors: Vectors, top: Size, left: Size) {
  var tile = [[0.0; lanes]; tile_rows]
  for i in 0..tile_rows {
    if top + i < products.size { tile[i] = load(products[top + i], left) }
  }

  for vector in vectors.items.chunks(vectors.pitch()) {
    (down, across) = (vector[top..top + tile_rows], vector[left..left + lanes])
    for i in 0..tile_rows {
      for k in 0..lanes { tile[i][k] += down[i] * across[k] }
    }
  }

  for i in 0..tile_rows {
    if top + i < products.size { store(tile[i], edit products[top + i], left) }
  }
}

inline fn load(row: [F64], left: Size) -> [F64; lanes] {
  var part = [0.0; lanes]
  for k, item in row[left..].first_items(lanes) { part[k] = item }
  part
}

inline fn store(part: [F64; lanes], edit row: [F64], left: Size) {
  for k in 0..min(lanes, row.size - left) { row[left + k] = part[k] }
}

// The variance of a weighted sum of values that have this covariance.
pub fn variance_along(covariance: Matrix, weights: [F64]) -> F64 {
  math.dot(weights, covariance.map(row => math.dot(row, weights)))
}

// Rotates the rows until each has zeros before its own place, which changes the length of no
// product with a vector. It leaves out those that then have no item larger than `negligible`.
pub fn triangular(rows: Matrix, negligible: F64) -> Matrix {
  var matrix = copy rows
  for j in 0..matrix.size {
    for i in j + 1..matrix.size {
      if j < matrix[i].size and matrix[i][j] != 0.0 {
        matrix.edit_two(j, i, (upper, lower) => rotate(edit upper[j..], edit lower[j..]))
      }
    }
  }

  matrix.filter(row => not row.all(item => item.abs() <= negligible))
}

// Turns the pair so that `lower` begins with a zero.
fn rotate(edit upper: [F64], edit lower: [F64]) {
  length = upper[0].hypot(lower[0])
  (cosine, sine) = (upper[0] / length, lower[0] / length)
  for k in 1..upper.size {
    (upper[k], lower[k]) =
      (cosine * upper[k] + sine * lower[k], cosine * lower[k] - sine * upper[k])
  }

  (upper[0], lower[0]) = (length, 0.0)
}

// A symmetric matrix, kept as a lower triangle L that gives it when multiplied by its transpose.
pub type Cholesky { lower: Matrix }

// Returns none unless the matrix is positive definite.
pub fn Cholesky.of(matrix: Matrix) -> Cholesky? {
  var lower = zeros(matrix.size)
  for i in 0..matrix.size {
    for j in 0..=i {
      rest = matrix[i][j] - math.dot(lower[i][..j], lower[j][..j])
      if j == i and not (rest > 0.0) { return none }
      lower[i][j] = if j == i { rest.sqrt() } else { rest / lower[j][j] }
    }
  }

  Cholesky { lower }
}

// Solves L x = vector. If the matrix is a covariance, this makes its noise 1 in every direction.
pub fn Cholesky.whiten(self, vector: [F64]) -> List<F64> {
  require vector.size == @lower.size

  var x = List<F64>()
  for i, row in @lower { x.push((vector[i] - math.dot(row[..i], x)) / row[i]) }
  x
}

// Solves matrix x = vector.
pub fn Cholesky.solve(self, vector: [F64]) -> List<F64> {
  require vector.size == @lower.size

  var x = @whiten(vector)
  for i in reverse 0..x.size {
    x[i] /= @lower[i][i]
    for j in 0..i { x[j] -= @lower[i][j] * x[i] }
  }

  x
}
