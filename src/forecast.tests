import ./view { View }
import ./samples

// The bits for each cell of a matrix in which no direction has been found yet.
fn bits_of(whole: Matrix, cell_error: F64, is_by_column: Bool = false) -> F64 {
  cells = F64(whole.cells.size)
  bits_to_finish(Remainder(View.of(whole)), cells * cell_error * cell_error, is_by_column) / cells
}

test "a square of noise takes two bits a cell more for each halving of the error" {
  whole = samples.noisy_matrix(200, 200, 1)
  expect (bits_of(whole, 1.0 / 1024.0) - bits_of(whole, 1.0 / 64.0)).is_near(8.0, 1.0)
}

test "noise in just some rows takes about that share of the bits, or less" {
  var whole = samples.noisy_matrix(200, 200, 1)
  everywhere = bits_of(whole, 1e-3)
  whole.scale_rows(List.filled_by(200, i => F64(i % 2)))
  expect 0.2 * everywhere < bits_of(whole, 1e-3) < 0.55 * everywhere
}

test "a diagonal is cheap only if its cells can have widths of their own" {
  var whole = Matrix.identity(200)
  whole.scale_rows(List.filled_by(200, i => 1.0 + F64(i) / 100.0))
  expect 5.0 * bits_of(whole, 1e-4) < bits_of(whole, 1e-4, is_by_column: true)
}
