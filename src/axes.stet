// The shape of a table: its settings, and the coordinates that each of them takes.

// One setting. Its coordinates are kept as text, so that 0.10 never comes back as 0.1.
pub data Axis { name: Text, coordinates: List<Text> }

pub type Problem =
  | no_axes
  | repeated_name(Text)
  | no_coordinates(Text)
  | repeated_coordinate(name: Text, coordinate: Text)
  | too_many_entries

pub Problem is Shown {
  fn text(self) -> Text {
    match self {
      :no_axes => "a table needs at least one setting"
      :repeated_name(name) => "the name '{name}' is used twice"
      :no_coordinates(name) => "'{name}' has no coordinates"
      :repeated_coordinate(name, coordinate) => "'{name}' has the coordinate '{coordinate}' twice"
      :too_many_entries => "the settings have more than 2^56 combinations"
    }
  }
}

// A table's axes, in order. Its entries are numbered with the last axis changing fastest.
pub type Axes {
  pub readonly list: List<Axis>,
  pub readonly value_name: Text,
  pub readonly entry_count: Size,
}
  claim are_sound(@list, @value_name)
  claim @entry_count == combinations(@list)

// There's a setting, each has a coordinate, and no name or coordinate could be taken for another.
pub spec fn are_sound(list: [Axis], value_name: Text) -> Bool {
  list.size > 0
    and all_differ(list.map(axis => axis.name) + [value_name])
    and every axis in list { axis.coordinates.size > 0 and all_differ(axis.coordinates) }
}

pub spec fn all_differ(texts: [Text]) -> Bool {
  every j in 0..texts.size {
    every i in 0..j { texts[i] != texts[j] }
  }
}

pub spec fn combinations(list: [Axis]) -> Int {
  claim result >= 0

  last = list.last() else return 1
  combinations(list[..list.size - 1]) * last.coordinates.size
}

proof fn more_axes_have_more(list: [Axis], count: Int) {
  require 0 <= count <= list.size, every axis in list { axis.coordinates.size > 0 }

  claim combinations(list[..count]) <= combinations(list)

  if count < list.size { more_axes_have_more(list[..list.size - 1], count) }
}

pub Axes is Equal

pub fn Axes.new(take list: List<Axis>, value_name: Str) -> Axes fails Problem {
  claim succeeds == (are_sound(old list, value_name) and combinations(old list) <= Size.largest())
  claim if succeeds { result.list == old list and result.value_name == value_name }

  if list.is_empty() { fail :no_axes }
  names = list.map(axis => axis.name) + [value_name]
  if first_repeat(names) is some(name) { fail :repeated_name(name) }

  var entry_count: Size = 1
  for k, axis in list {
    invariant entry_count == combinations(list[..k])
    invariant every earlier in list[..k] {
      earlier.coordinates.size > 0 and all_differ(earlier.coordinates)
    }

    proof if are_sound(list, value_name) { more_axes_have_more(list, k + 1) }
    if axis.coordinates.is_empty() { fail :no_coordinates(axis.name) }
    if first_repeat(axis.coordinates) is some(coordinate) {
      fail :repeated_coordinate(axis.name, coordinate)
    }

    product = entry_count.checked_mul(axis.coordinates.size) else fail :too_many_entries
    entry_count = Size.of(product) else fail :too_many_entries
  }

  Axes { list, value_name, entry_count }
}

pub const default_value_name = "value"

// Returns axes named axis0, axis1 and so on, whose coordinates count from 0.
pub fn numbered(lengths: [Int], value_name: Str = default_value_name) -> Axes fails Problem {
  list = List.filled_by(lengths.size, k => Axis {
    name: "axis{k}",
    coordinates: List.filled_by(lengths[k], i => "{i}"),
  })

  Axes(list, value_name)
}

fn first_repeat(texts: [Text]) -> Text? {
  claim (result is none) == all_differ(texts)

  var seen = Set<Text>()
  for at, text in texts {
    invariant every other: Text { seen.has(other) == texts[..at].has(other) }

    if seen.has(text) { return text }
    seen.add(text)
  }

  none
}

pub fn Axes.lengths(self) -> List<Int> { @list.map(axis => axis.coordinates.size) }

pub fn product(lengths: [Int]) -> Int {
  var count = 1
  for length in lengths { count *= length }
  count
}

// Returns, for each axis, how many entries apart two neighbors along it are.
pub fn strides(lengths: [Int]) -> List<Int> {
  var steps = List.filled(lengths.size, 1)
  for k in reverse 1..lengths.size { steps[k - 1] = steps[k] * lengths[k] }
  steps
}

// The number of the entry that has these coordinates, if there's one.
pub spec fn entry_named(list: [Axis], coordinates: [Text]) -> Int? {
  if coordinates.size != list.size { return none }
  if list.size == 0 { return 0 }

  last = list.size - 1
  earlier = try entry_named(list[..last], coordinates[..last])
  earlier * list[last].coordinates.size + try list[last].coordinates.find(coordinates[last])
}

// Returns an entry's position along each axis.
pub fn positions_of(entry: Int, lengths: [Int]) -> List<Int> {
  var positions = List.filled(lengths.size, 0), rest = entry
  for k in reverse 0..lengths.size {
    positions[k] = rest % lengths[k]
    rest /= lengths[k]
  }

  positions
}

// Names an entry for a message, as in "mass=2 drag=0.1".
pub fn Axes.describe(self, entry: Int) -> Text {
  positions = positions_of(entry, @lengths())
  List.filled_by(@list.size, k => "{@list[k].name}={@list[k].coordinates[positions[k]]}").join(" ")
}
