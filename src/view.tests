import math
import ./samples
import ./transposing

test "a view has the table's entries under their own coordinates, and projects as a matrix does" {
  lengths = [3, 5, 2, 70]
  across: List<Int> = each([3], [0], [1, 3], [0, 2], [1, 2, 3])
  values = samples.noise(lengths, 1).values
  seen = View.of_table(values, lengths, across, 0.5)
  order = [0, 1, 2, 3].filter(k => not across.has(k)) + across
  whole = seen.to_matrix()
  expect whole.cells == transposing.transposed(values, lengths, order).map(x => 0.5 * x)
  expect seen.pick([2, 0]).cells == whole.row(2) + whole.row(0)

  directions = samples.noisy_matrix(seen.columns(), 3, 2)
  (weights, squares) = seen.project(directions)
  expect weights == whole.times(directions)
  for i, sum in squares {
    expect sum.is_near(math.dot(whole.row(i), whole.row(i)), 1e-12 * sum)
  }
}

test "with no directions, each row's squares are still measured" {
  tall = Matrix { rows: 70_000, columns: 1, cells: List.filled(70_000, 3.0) }
  expect View.of(tall).project(Matrix.zeros(1, 0)).1 == List.filled(70_000, 9.0)
}
