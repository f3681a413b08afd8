fn axis(name: Str, coordinates: [Text]) -> Axis { Axis { name, coordinates } }

test "entries are numbered with the last axis changing fastest" {
  axes = Axes([axis("mass", ["2", "1"]), axis("drag", ["0.10", "0.1", "high"])], "range")
  expect axes.entry_count == 6
  expect strides(axes.lengths()) == [3, 1]
  expect axes.describe(0) == "mass=2 drag=0.10"
  expect axes.describe(5) == "mass=1 drag=high"
}

test "strides undo positions_of" {
  lengths = [3, 1, 4, 2]
  entry = each(0..24)
  positions = positions_of(entry, lengths)
  var sum = 0
  for k, stride in strides(lengths) { sum += stride * positions[k] }
  expect sum == entry
}

test "axes that couldn't name each entry once are refused" {
  expect Axes([], "v") fails :no_axes
  expect Axes([axis("a", ["1"]), axis("a", ["2"])], "v") fails :repeated_name("a")
  expect Axes([axis("v", ["1"])], "v") fails :repeated_name("v")
  expect Axes([axis("a", [])], "v") fails :no_coordinates("a")
  expect Axes([axis("a", ["1", "2", "1"])], "v") fails :repeated_coordinate("a", "1")
  expect numbered(List.filled(57, 2)) fails :too_many_entries
}
