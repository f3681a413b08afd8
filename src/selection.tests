test "offsets are in the order of the slice" {
  expect Selection { positions: [[0, 2], [1, 3]] }.offsets([4, 1]) == [1, 3, 9, 11]
}

test "the pieces have each entry once, in order, and none is too large" {
  chosen = Selection { positions: [[0, 2, 3], [1], [0, 1, 2, 4, 5], [1, 2]] }
  strides = axes.strides([4, 2, 6, 3])
  max_entries = each(1..33)
  pieces = chosen.pieces(max_entries)
  offsets = List.filled_by(pieces.count(), index => pieces.at(index).offsets(strides))
  expect offsets.all(piece => piece.size <= max_entries)
  expect offsets.flatten() == chosen.offsets(strides)
}
