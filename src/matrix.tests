import random

test "solving undoes multiplying" (vectors: [[i8; 4]; 5], wanted: [i8; 4]) {
  var matrix = zeros(4)
  for i in 0..4 { matrix[i][i] = 1.0 }
  for vector in vectors { add_square(edit matrix, vector.map(n => F64(n)), 0.5) }
  x = wanted.map(n => F64(n))
  product = matrix.map(row => math.dot(row, x))
  factored = Cholesky.of(matrix) else panic("it's positive definite")
  for i, found in factored.solve(product) { expect found.is_near(x[i], 1e-6) }

  whitened = factored.whiten(product)
  variance = variance_along(matrix, x)
  expect math.dot(whitened, whitened).is_near(variance, 1e-9 * variance)
}

test "a matrix that can't be inverted has no factor" {
  expect Cholesky.of([[1.0, 2.0], [2.0, each(4.0, 3.0, F64.nan())]]) is none
}

test "moments are exactly those of adding one vector at a time" (seed: u32, size_hint: u8) {
  var rng = random.new(seed)
  size = 1 + Int(size_hint) % 20
  var found = Moments(size), wanted = Moments(size)
  for _ in 0..2 {
    var batch = Vectors(size)
    for _ in 0..rng.below(5) {
      vector = List.filled_by(size, _ => rng.normal())
      batch.push(i => vector[i])
      wanted.count += 1
      add_scaled(edit wanted.sums, vector, 1.0)
      add_square(edit wanted.products, vector, 1.0)
    }

    found.add(batch)
    expect found == wanted
  }
}

test "a triangle gives the same lengths, with fewer rows" (rows: [[i8; 4]; 3], vector: [i8; 4]) {
  var matrix = rows.map(row => row.map(n => F64(n)))
  matrix.extend([copy matrix[0], copy matrix[2]])
  triangle = triangular(matrix, 1e-9)
  expect triangle.size <= 4
  for i, row in triangle { expect row[..i].all(item => item == 0.0) }
  x = vector.map(n => F64(n))
  wanted = math.sum_of(matrix, row => math.dot(row, x).powi(2)).sqrt()
  expect math.sum_of(triangle, row => math.dot(row, x).powi(2)).sqrt().is_near(wanted, 1e-6)
}
