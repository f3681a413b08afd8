// A slice of a table: some of the coordinates of each axis, in every combination.
import ./axes { Axes, Axis }

// For each axis, the positions of the chosen coordinates, in rising order.
pub data Selection { positions: List<List<Int>> }

pub type Problem =
  | no_such_axis(pick: Text)
  | no_such_coordinate(pick: Text)
  | several_axes(pick: Text, names: List<Text>)

pub Problem is Shown {
  fn text(self) -> Text {
    match self {
      :no_such_axis(pick) => "'{pick}' isn't NAME=COORDINATE for any of the table's settings"
      :no_such_coordinate(pick) => "'{pick}' isn't one of that setting's coordinates"
      :several_axes(pick, names) => "'{pick}' fits more than one setting: '{names.join("', '")}'"
    }
  }
}

pub fn whole(lengths: [Int]) -> Selection {
  Selection { positions: lengths.map(length => List.filled_by(length, i => i)) }
}

// Each pick is NAME=COORDINATE. An axis that no pick names keeps all of its coordinates.
pub fn of_picks(from: Axes, picks: [Text]) -> Selection fails Problem {
  var chosen = whole(from.lengths())
  lookups = from.list.map(axis => Lookup.of(axis, picks))
  found = picks.map(pick => locate(lookups, pick))
  for k, edit positions in chosen.positions {
    picked = Set.of(found.filter(((axis, _)) => axis == k).map(((_, position)) => position))
    if not picked.is_empty() { positions.retain(position => picked.has(position)) }
  }

  chosen
}

// Returns a pick's axis and its position there. A name may contain "=", so each one is tried.
fn locate(lookups: [Lookup], pick: Str) -> (Int, Int) fails Problem {
  // A pick is accepted if it fits just one setting, and then goes to that one.
  claim succeeds == (lookups.count(axis => position_in(axis, pick) is not none) == 1)
  claim if succeeds { position_in(lookups[result.0], pick) == result.1 }

  fitting = lookups.filter(axis => position_in(axis, pick) is not none)
  if fitting.size > 1 { fail :several_axes(pick, fitting.map(axis => axis.name)) }

  for k, axis in lookups {
    if position_in(axis, pick) is some(position) { return (k, position) }
  }

  has_axis = lookups.any(axis => pick.starts_with("{axis.name}="))
  fail if has_axis { :no_such_coordinate(pick) } else { :no_such_axis(pick) }
}

// An axis's name, and the position of each coordinate that's picked there, as the pick spells it.
// It's frozen so that copying one for each pick costs nothing.
type Lookup { name: Text, positions: Frozen<Map<Text, Int>> }

// Returns none unless the pick fits this axis.
fn position_in(axis: Lookup, pick: Str) -> Int? {
  axis.positions.get(try pick.strip_prefix("{axis.name}="))
}

// This goes through the coordinates twice at most, however many picks there are. A number may be
// spelled another way, as 0.1 for 1e-01, if just one coordinate equals it.
fn Lookup.of(axis: Axis, picks: [Text]) -> Lookup {
  var wanted = Set<Text>(), positions = Map<Text, Int>()
  for pick in picks {
    if pick.strip_prefix("{axis.name}=") is some(text) { wanted.add(text) }
  }

  for position, text in axis.coordinates {
    if positions.size == wanted.size { break }
    if wanted.has(text) { positions[text] = position }
  }

  wanted.retain(text => not positions.has(text))
  equals = positions_by_number(axis.coordinates, wanted.filter_map(text => Number.of(text)))
  for text in wanted {
    if Number.of(text) is some(number) and equals.get(number) is some([position]) {
      positions[text] = position
    }
  }

  Lookup { name: axis.name, positions: Frozen.of(positions) }
}

// Returns the positions of the coordinates that equal each of these numbers, and perhaps others.
fn positions_by_number(coordinates: [Text], numbers: [Number]) -> Map<Number, List<Int>> {
  var found = Map<Number, List<Int>>()
  if numbers.is_empty() { return found }

  // Digits are slow to work out, so floats are compared first.
  floats = Set.of(numbers.map(number => number.float))
  for position, text in coordinates {
    if text.to_float() is some(value) and floats.has(bits_of(value)) {
      found.get_or_insert(Number.of(text) else continue, []).push(position)
    }
  }

  found
}

// Long whole numbers, such as seeds, can differ and still round to the same float.
type Number { float: u64, digits: Text }

fn Number.of(text: Str) -> Number? {
  value = try text.to_float()
  if value.is_nan() { return none }
  Number { float: bits_of(value), digits: whole_digits(text, value) }
}

// Equal floats get the same bits, since adding 0 turns -0 into 0.
fn bits_of(value: F64) -> u64 { (value + 0.0).bits() }

// Returns the text's own digits if it's a whole number, or else those of its float, to the nearest
// whole one. They have no sign or leading zeros.
fn whole_digits(text: Str, number: F64) -> Text {
  unsigned = text.trim_prefix("+").trim_prefix("-")
  digits: Text = if unsigned.bytes.all(c => c.is_digit()) {
    unsigned
  } else {
    number.abs().to_fixed(0)
  }

  digits[digits.skip(0, "0")..]
}

pub fn Selection.lengths(self) -> List<Int> { @positions.map(positions => positions.size) }

pub fn Selection.entry_count(self) -> Int { product(@lengths()) }

pub fn product(lengths: [Int]) -> Int {
  var count = 1
  for length in lengths { count *= length }
  count
}

// Returns the axes that the slice has as a table of its own.
pub fn Selection.axes_in(self, from: Axes) -> List<Axis> {
  List.filled_by(from.list.size, k => Axis {
    name: from.list[k].name,
    coordinates: @positions[k].map(position => from.list[k].coordinates[position]),
  })
}

// Returns the number of the first selected entry, in a table whose axes have these lengths.
pub fn Selection.first_entry(self, lengths: [Int]) -> Int {
  var entry = 0
  for k, length in lengths { entry = entry * length + @positions[k][0] }
  entry
}

// Returns where a piece of this slice starts, among the slice's own entries.
pub fn Selection.number_of(self, piece: Selection) -> Int {
  var entry = 0
  for k, positions in @positions {
    entry = entry * positions.size
      + positions.partition_point(position => position < piece.positions[k][0])
  }

  entry
}

// Returns the offset of each selected entry, in a table whose axes have these strides.
pub fn Selection.offsets(self, strides: [Int]) -> List<Int> { offsets_of(@positions, strides) }

fn offsets_of(positions: [List<Int>], strides: [Int]) -> List<Int> {
  var offsets: List<Int> = [0]
  for k, along_axis in positions {
    var longer = List<Int>()
    longer.reserve(offsets.size * along_axis.size)
    for offset in offsets {
      for position in along_axis { longer.push(offset + position * strides[k]) }
    }

    offsets = longer
  }

  offsets
}

// Returns the same entries with their axes in another order. Axis k of the result is order[k].
pub fn transposed(values: [F64], lengths: [Int], order: [Int]) -> List<F64> {
  old_strides = axes.strides(lengths)
  strides = order.map(axis => old_strides[axis])
  positions = whole(order.map(axis => lengths[axis])).positions

  // Two short lists of offsets stand in for one that would be as long as the table.
  var split = order.size, run = 1
  while split > 0 and run < 4096 {
    split -= 1
    run *= positions[split].size
  }

  starts = offsets_of(positions[..split], strides[..split])
  within_run = offsets_of(positions[split..], strides[split..])
  var moved = List.filled(values.size, 0.0)
  moved.parallel_chunks(run, (first, edit part) => {
    start = starts[first / run]
    for i, edit value in part { value = values[start + within_run[i]] }
  })

  moved
}

// How many entries a core extracts at a time, and how many of those are passed on at once. Errors
// are added up in these same groups, so with others an old file's error would differ slightly.
pub const piece_entries = 1 << 19
pub const block_size = 4096

// A selection cut into pieces that follow one another, so that it needn't be in memory at once.
// Each piece has one position on the axes before `axis`, `span` on that one, and all of the rest.
pub type Pieces { all: Selection, axis: Int, span: Int, counts: List<Int> }

pub fn Selection.pieces(self, max_entries: Int) -> Pieces {
  require max_entries > 0

  lengths = @lengths()
  strides = axes.strides(lengths)
  axis = strides.find_where(stride => stride <= max_entries) else panic("the last stride is 1")
  span = max_entries / strides[axis]
  Pieces { all: self, axis, span, counts: lengths[..axis] + [lengths[axis].ceil_div(span)] }
}

pub fn Pieces.count(self) -> Int { product(@counts) }

pub fn Pieces.at(self, index: Int) -> Selection {
  places = axes.positions_of(index, @counts)
  Selection {
    positions: List.filled_by(@all.positions.size, k => {
      along_axis = @all.positions[k]
      if k < @axis {
        [along_axis[places[k]]]
      } else if k == @axis {
        copy along_axis.chunk_up_to(places[k], @span)
      } else {
        along_axis
      }
    }),
  }
}
