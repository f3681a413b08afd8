import ./samples

test "eigenvalues worked by hand" {
  found = decompose(Matrix { rows: 2, columns: 2, cells: [2.0, 1.0, 1.0, 2.0] })
  expect found.values[0].is_near(3.0, 1e-15) and found.values[1].is_near(1.0, 1e-15)
  expect decompose(Matrix.zeros(3, 3)).values == [0.0, 0.0, 0.0]
}

type Side = Int where 1 <= it <= 40

fn expect_rebuilt(square: Matrix) {
  Eigen { values, vectors } = decompose(square)
  expect values.is_sorted_by(value => -value)

  var scaled = copy vectors
  for at, edit x in scaled.cells { x *= values[at % values.size] }
  expect samples.relative_error(scaled.times_transposed(vectors).cells, square.cells) <= 1e-13
  for at, x in vectors.transposed_times(vectors).cells {
    expect x.is_near(if at / values.size == at % values.size { 1.0 } else { 0.0 }, 1e-13)
  }
}

test "the vectors are orthonormal and rebuild the matrix, whatever its rank and its decay" (
  size: Side,
  rank: Side,
  decay: u8,
) {
  var factors = samples.noisy_matrix(rank, size, decay)
  for at, edit x in factors.cells { x *= (1.0 / (1.0 + F64(decay))).powi(at / size) }
  expect_rebuilt(factors.transposed_times(factors))
}

test "a matrix that takes several strips and jobs is rebuilt too" {
  factors = samples.noisy_matrix(100, 131, 1)
  expect_rebuilt(factors.transposed_times(factors))
}
