test "a transposed table has each value under the same coordinates" {
  expect transposed([1.0, 2.0, 3.0, 4.0, 5.0, 6.0], [2, 3], [1, 0])
    == [1.0, 4.0, 2.0, 5.0, 3.0, 6.0]

  // This one is long enough to be moved in several runs.
  moved = transposed(List.filled_by(70 * 3 * 65, i => F64(i)), [70, 3, 65], [1, 2, 0])
  for entry, value in moved {
    at = axes.positions_of(entry, [3, 65, 70])
    expect value == F64((at[2] * 3 + at[0]) * 65 + at[1])
  }
}
