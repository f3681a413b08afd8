import ./selection

test "errors are added up in the groups that stored errors were measured in" {
  lengths = [3, 1024, 512]
  pieces = selection.whole(lengths).pieces(piece_entries)
  expect List.filled_by(pieces.count(), k => pieces.at(k).first_entry(lengths))
    == [0, 524_288, 1_048_576]
  expect piece_entries == 524_288 and block_size == 4096
}
