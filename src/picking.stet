// Finds the coordinates that a user's picks mean, however their numbers are spelled.
import ./axes { Axes, Axis }
import ./selection { Selection }

pub type Problem =
  | no_such_axis(pick: Text)
  | no_such_coordinate(pick: Text)
  | several_axes(pick: Text, names: List<Text>)

pub Problem is Shown {
  fn text(self) -> Text {
    match self {
      :no_such_axis(pick) => "'{pick}' isn't NAME=COORDINATE for any of the table's settings"
      :no_such_coordinate(pick) => "'{pick}' isn't one of that setting's coordinates"
      :several_axes(pick, names) => "'{pick}' fits more than one setting: '{names.join("', '")}'"
    }
  }
}

// Each pick is NAME=COORDINATE. An axis that no pick names keeps all of its coordinates.
pub fn select(from: Axes, picks: [Text]) -> Selection fails Problem {
  var chosen = selection.whole(from.lengths())
  lookups = from.list.map(axis => Lookup.of(axis, picks))
  found = picks.map(pick => locate(lookups, pick))
  for k, edit positions in chosen.positions {
    picked = Set.of(found.filter(((axis, _)) => axis == k).map(((_, position)) => position))
    if not picked.is_empty() { positions.retain(position => picked.has(position)) }
  }

  chosen
}

// Returns a pick's axis and its position there. A name may contain "=", so each one is tried.
fn locate(lookups: [Lookup], pick: Str) -> (Int, Int) fails Problem {
  // A pick is accepted if it fits just one setting, and then goes to that one.
  claim succeeds == (lookups.count(axis => position_in(axis, pick) is not none) == 1)
  claim if succeeds { position_in(lookups[result.0], pick) == result.1 }

  fitting = lookups.filter(axis => position_in(axis, pick) is not none)
  if fitting.size > 1 { fail :several_axes(pick, fitting.map(axis => axis.name)) }

  for k, axis in lookups {
    if position_in(axis, pick) is some(position) { return (k, position) }
  }

  has_axis = lookups.any(axis => pick.starts_with("{axis.name}="))
  fail if has_axis { :no_such_coordinate(pick) } else { :no_such_axis(pick) }
}

// An axis's name, and the position of each coordinate that's picked there, as the pick spells it.
// It's frozen so that copying one for each pick costs nothing.
type Lookup { name: Text, positions: Frozen<Map<Text, Int>> }

// Returns none unless the pick fits this axis.
fn position_in(axis: Lookup, pick: Str) -> Int? {
  axis.positions.get(try pick.strip_prefix("{axis.name}="))
}

// This goes through the coordinates twice at most, however many picks there are. A number may be
// spelled another way, as 0.1 for 1e-01, if just one coordinate equals it.
fn Lookup.of(axis: Axis, picks: [Text]) -> Lookup {
  var wanted = Set<Text>(), positions = Map<Text, Int>()
  for pick in picks {
    if pick.strip_prefix("{axis.name}=") is some(text) { wanted.add(text) }
  }

  for position, text in axis.coordinates {
    if positions.size == wanted.size { break }
    if wanted.has(text) { positions[text] = position }
  }

  wanted.retain(text => not positions.has(text))
  equals = positions_by_number(axis.coordinates, wanted.filter_map(text => Number.of(text)))
  for text in wanted {
    if Number.of(text) is some(number) and equals.get(number) is some([position]) {
      positions[text] = position
    }
  }

  Lookup { name: axis.name, positions: Frozen.of(positions) }
}

// Returns the positions of the coordinates that equal each of these numbers, and perhaps others.
fn positions_by_number(coordinates: [Text], numbers: [Number]) -> Map<Number, List<Int>> {
  var found = Map<Number, List<Int>>()
  if numbers.is_empty() { return found }

  // Digits are slow to work out, so floats are compared first.
  floats = Set.of(numbers.map(number => number.float))
  for position, text in coordinates {
    if text.to_float() is some(value) and floats.has(bits_of(value)) {
      found.get_or_insert(Number.of(text) else continue, []).push(position)
    }
  }

  found
}

// Long whole numbers, such as seeds, can differ and still round to the same float.
type Number { float: u64, digits: Text }

fn Number.of(text: Str) -> Number? {
  value = try text.to_float()
  if value.is_nan() { return none }
  Number { float: bits_of(value), digits: whole_digits(text, value) }
}

// Equal floats get the same bits, since adding 0 turns -0 into 0.
fn bits_of(value: F64) -> u64 { (value + 0.0).bits() }

// Returns the text's own digits if it's a whole number, or else those of its float, to the nearest
// whole one. They have no sign or leading zeros.
fn whole_digits(text: Str, number: F64) -> Text {
  unsigned = text.trim_prefix("+").trim_prefix("-")
  digits: Text = if unsigned.bytes.all(c => c.is_digit()) {
    unsigned
  } else {
    number.abs().to_fixed(0)
  }

  digits[digits.skip(0, "0")..]
}
