test "offsets are in the order of the slice" {
  expect Selection { positions: [[0, 2], [1, 3]] }.offsets([4, 1]) == [1, 3, 9, 11]
}

test "the pieces have each entry once, in order, and none is too large" {
  chosen = Selection { positions: [[0, 2, 3], [1], [0, 1, 2, 4, 5], [1, 2]] }
  strides = axes.strides([4, 2, 6, 3])
  max_entries = each(1..33)
  pieces = chosen.pieces(max_entries)
  offsets = List.filled_by(pieces.count(), index => pieces.at(index).offsets(strides))
  expect offsets.all(piece => piece.size <= max_entries)
  expect offsets.flatten() == chosen.offsets(strides)
}

test "a transposed table has each value under the same coordinates" {
  expect transposed([1.0, 2.0, 3.0, 4.0, 5.0, 6.0], [2, 3], [1, 0])
    == [1.0, 4.0, 2.0, 5.0, 3.0, 6.0]

  // This one is long enough to be moved in several runs.
  moved = transposed(List.filled_by(70 * 3 * 65, i => F64(i)), [70, 3, 65], [1, 2, 0])
  for entry, value in moved {
    at = axes.positions_of(entry, [3, 65, 70])
    expect value == F64((at[2] * 3 + at[0]) * 65 + at[1])
  }
}

test "errors are added up in the groups that stored errors were measured in" {
  lengths = [3, 1024, 512]
  pieces = whole(lengths).pieces(piece_entries)
  expect List.filled_by(pieces.count(), k => pieces.at(k).first_entry(lengths))
    == [0, 524_288, 1_048_576]
  expect piece_entries == 524_288 and block_size == 4096
}
