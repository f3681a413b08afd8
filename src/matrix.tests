import ./samples

fn plain_product(left: Matrix, right: Matrix) -> List<F64> {
  var cells = List<F64>()
  for i in 0..left.rows {
    for j in 0..right.columns {
      var sum = 0.0
      for k in 0..left.columns { sum = left.row(i)[k].mul_add(right.row(k)[j], sum) }
      cells.push(sum)
    }
  }

  cells
}

test "a product has exactly the plain version's bits, at every edge of a tile, panel and job" {
  left = samples.noisy_matrix(each(1, 2, 3, 4, 5, 8, 9, 131), each(1, 7, 256, 257), 1)
  right = samples.noisy_matrix(left.columns, each(1, 7, 8, 9, 16, 17), 2)
  expected = plain_product(left, right)
  expect left.times(right).cells == expected
  expect left.times_transposed(right.transposed()).cells == expected
}

test "the dot products of columns are the plain version's, but for rounding" {
  left = samples.noisy_matrix(each(1, 16, 17, 600), each(1, 8, 9), 1)
  right = samples.noisy_matrix(left.rows, each(1, 16, 35), 2)
  expected = plain_product(left.transposed(), right)
  expect samples.relative_error(left.transposed_times(right).cells, expected) <= 1e-14
}

test "a product is added to what's there" {
  var out = [10.0, 20.0]
  add_product(edit out, [1.0, 2.0], Panels.of(Matrix {
    rows: 2,
    columns: 2,
    cells: [3.0, 4.0, 5.0, 6.0],
  }))

  expect out == [23.0, 36.0]
}

test "transposing swaps rows and columns" {
  original = samples.noisy_matrix(each(1, 8, 19), each(1, 5), 1)
  turned = original.transposed()
  for i in 0..original.rows {
    for j in 0..original.columns { expect turned.row(j)[i] == original.row(i)[j] }
  }
}
