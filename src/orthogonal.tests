import ./samples

fn is_orthonormal(rows: Matrix) -> Bool {
  for i in 0..rows.rows {
    for j in 0..=i {
      expected = if i == j { 1.0 } else { 0.0 }
      if not math.dot(rows.row(i), rows.row(j)).is_near(expected, 1e-14) { return false }
    }
  }

  true
}

fn random_basis(rows: Size, columns: Size, seed: Int) -> Matrix {
  new_directions([], samples.noisy_matrix(rows, columns, seed).transposed()).transposed()
}

test "new directions are orthogonal to the basis, and there are no more than there's room for" {
  basis = random_basis(5, 9, 1)
  count = each(1, 4, 7)
  added = new_directions([basis.transposed()], samples.noisy_matrix(9, count, 2)).transposed()
  expect added.rows == min(count, 4)
  expect is_orthonormal(Matrix {
    rows: 5 + added.rows,
    columns: 9,
    cells: basis.cells + added.cells,
  })
}

test "zeros and repeats add no direction" {
  candidates = Matrix { rows: 3, columns: 2, cells: [0.0, 0.0, 0.0, 2.0, 0.0, -5.0] }
  expect new_directions([], candidates.transposed()).cells == [0.0, 1.0]
}

test "mirrors take some directions to the first axes" {
  directions = random_basis(each(0, 1, 4), 9, 1)
  mirrors = Mirrors.of(directions.transposed())
  expect is_orthonormal(mirrors.reflect_rows(Matrix.identity(9)))
  for at, x in mirrors.reflect_rows(directions).cells {
    expect x.abs().is_near(if at / 9 == at % 9 { 1.0 } else { 0.0 }, 1e-14)
  }
}

test "a spectrum worked by hand" {
  found = spectrum(Matrix { rows: 2, columns: 2, cells: [3.0, 0.0, 4.0, 5.0] }, 1e-15)
  expect found.strengths[0].is_near(F64(45).sqrt(), 1e-14)
  expect found.strengths[1].is_near(F64(5).sqrt(), 1e-14)
  expect found.directions.cells.all(x => x.abs().is_near(F64(0.5).sqrt(), 1e-15))
}

test "known singular values are found, from 1 down to 1e-13, in tall and wide matrices" {
  (rows, columns) = each((40, 40), (90, 53), (53, 90))
  strengths = List.filled_by(40, i => F64(10).pow(-F64(i) / 3.0))
  var right = random_basis(40, columns, 1)
  for i, edit x in right.cells { x *= strengths[i / columns] }

  found = spectrum(random_basis(40, rows, 2).transposed().times(right), 1e-15)
  expect found.strengths.size == 40 and is_orthonormal(found.directions)
  for i, strength in strengths {
    expect found.strengths[i].is_near(strength, 1e-16 + 1e-14 * strength)
  }
}

test "the quick spectrum agrees with the fine one, above its floor" {
  var of = samples.noisy_matrix(each(5, 60), 30, 1)
  for at, edit x in of.cells { x *= F64(0.5).powi(at % 30) }

  quick = spectrum(of, 1e-5)
  fine = fine_spectrum(of, 1e-15).strengths.filter(strength => strength > 1e-5)
  expect quick.strengths.size == fine.size and is_orthonormal(quick.directions)
  for i, strength in fine { expect quick.strengths[i].is_near(strength, 1e-3 * strength) }
}

test "a matrix of zeros has no components" {
  expect spectrum(Matrix.zeros(3, 2), 1e-15).strengths == []
}

test "a spectrum's directions give the matrix back to 14 digits, however many are weak" {
  set_time_limit(120s)
  size = each(20, 100, 200)
  var whole = samples.noisy_matrix(size, 2, 1).times(samples.noisy_matrix(2, size, 2))
  whole.add(samples.noisy_matrix(size, size, 3), each(1e-12, 1e-10, 1e-7))
  directions = spectrum(whole, 1e-16 * matrix.squares(whole.cells).sqrt()).directions
  rebuilt = whole.times_transposed(directions).times(directions)
  expect samples.relative_error(rebuilt.cells, whole.cells) <= 5e-15
}
