// Makes a table from runs that come in any order. A run is a coordinate for each setting, and a
// value.
part proofs/runs

import leb128
import ./axes { Axes, Axis }
import ./sweep { Sweep }

pub type Problem = repeated_run(Text) | missing_runs(rows: Int, needed: Int, first_missing: Text)

pub Problem is Shown {
  fn text(self) -> Text {
    match self {
      :repeated_run(run) => "there's more than one row for {run}"
      :missing_runs(rows, needed, run) =>
        "the table has {rows} rows for {needed} combinations of settings, and none for {run}"
    }
  }
}

// The coordinates that one setting's column has had so far, in the order they first came.
type Column { coordinates: List<Text> = [], positions: Map<Text, Int> = Map(), latest: Int = 0 }
  claim every text: Text { @positions.get(text) == @coordinates.find(text) }
  claim axes.all_differ(@coordinates)

fn Column.position_of(edit self, cell: Str) -> Int {
  claim @coordinates == with_new(old @coordinates, cell)
  claim @coordinates.get(result) == cell

  // Most cells repeat the one above, which saves a lookup.
  if @coordinates.get(@latest) is some(above) and above == cell { return @latest }

  @latest = @positions.get_or_insert(cell, @coordinates.size)
  if @latest == @coordinates.size { @coordinates.push(cell) }
  @latest
}

pub type Runs {
  columns: List<Column>,
  // Each run's position along each axis, as varints. Where a run belongs isn't known until the
  // last one has come.
  positions: List<u8> = [],
  pub readonly values: List<F64> = [],
  // Each run's coordinates, and the numbers in `positions`.
  pub readonly settings: ProofOnly<List<List<Text>>> = proof_only([]),
  places: ProofOnly<List<List<Int>>> = proof_only([]),
}
  claim @settings.size == @values.size == @places.size
  claim every value in @values { not value.is_nan() }
  claim @positions == @places.flat_map(varints)
  claim every k, column in @columns { column.coordinates == coordinates_in(@settings, k) }
  claim every run, place in @places { spells(@columns, place, @settings[run]) }

pub fn Runs.new(setting_count: Size) -> Runs {
  claim result.values.is_empty() and result.settings.is_empty()

  Runs { columns: List.filled(setting_count, Column {}) }
}

// The run's coordinates are all of the cells but the one in `value_column`.
pub fn Runs.add(edit self, cells: [Text], value_column: Size, value: F64) {
  require value_column < cells.size == @columns.size + 1, not value.is_nan()

  claim @settings == old @settings + [cells.without(value_column)]
  claim identical(@values, old @values + [value])

  spec setting = cells.without(value_column)
  spec var place: List<Int> = []
  for k in 0..@columns.size {
    invariant @columns.size == old @columns.size and place.size == k
    invariant @positions == old @positions + varints(place)
    invariant every j in 0..@columns.size {
      was = (old @columns)[j].coordinates
      @columns[j].coordinates == if j < k { with_new(was, setting[j]) } else { was }
    }

    invariant every j in 0..k { @columns[j].coordinates.get(place[j]) == setting[j] }

    position = @columns[k].position_of(cells[if k < value_column { k } else { k + 1 }])
    leb128.put(edit @positions, u64(position))
    spec place = place + [position]
  }

  @values.push(value)
  @settings = proof_only(@settings + [setting])
  @places = proof_only(@places + [place])
}

pub fn Runs.finish(self, names: [Text], value_name: Str) -> Sweep fails Problem | axes.Problem {
  require names.size == @columns.size

  claim if succeeds {
    result.axes.value_name == value_name and is_table_of(result, names, @settings, @values)
  }

  list =
    List.filled_by(names.size, k => Axis { name: names[k], coordinates: @columns[k].coordinates })
  found = Axes(list, value_name)
  entries = entries_of(@positions, found.list, @places)
  prove every run in 0..entries.size {
    axes.entry_named(found.list, @settings[run]) == entries[run]
  } by {
    named_at(found.list, @places[run], @settings[run])
  }

  if entries.size < found.entry_count {
    fail Problem.missing_runs(entries.size, found.entry_count, found.describe(first_gap(entries)))
  }

  // There are enough runs, so if none of them is repeated, none is missing.
  var values = List.filled(found.entry_count, F64.nan())
  for run, entry in entries {
    invariant values.count(value => not value.is_nan()) == run
    invariant every earlier in 0..run {
      0 <= entries[earlier] < values.size and identical(values[entries[earlier]], @values[earlier])
    }

    if not values[entry].is_nan() { fail Problem.repeated_run(found.describe(entry)) }
    values[entry] = @values[run]
  }

  Sweep { axes: found, values }
}

// The table has these settings, with their coordinates in the order they first came. It has each
// run's value under that run's coordinates, and has just one run for each entry.
pub spec fn is_table_of(
  table: Sweep,
  names: [Text],
  settings: [List<Text>],
  values: [F64],
) -> Bool {
  list = table.axes.list
  list.size == names.size
    and (every k, axis in list {
      axis.name == names[k] and axis.coordinates == coordinates_in(settings, k)
    })
    and settings.size == values.size == table.values.size
    and (every run, setting in settings {
      axes.entry_named(list, setting) is some(entry)
        and identical(table.values.get(entry), some(values[run]))
    })
    and every j in 0..settings.size {
      every i in 0..j { settings[i] != settings[j] }
    }
}

// Setting k's coordinates, in the order they first came.
pub spec fn coordinates_in(settings: [List<Text>], k: Int) -> List<Text> {
  last = settings.last() else return []
  with_new(coordinates_in(settings[..settings.size - 1], k), last.get(k) else "")
}

spec fn with_new(texts: List<Text>, text: Text) -> List<Text> {
  if texts.has(text) { texts } else { texts + [text] }
}

// Returns the entry that each run is for.
fn entries_of(positions: [u8], list: [Axis], places: ProofOnly<List<List<Int>>>) -> List<Int> {
  proved require list.size > 0, positions == places.flat_map(varints)
  proved require every place in places {
    place.size == list.size and every n in place { 0 <= n <= Size.largest() }
  }

  claim result.size == places.size
  claim every run, entry in result { entry == entry_at(list, places[run]) }

  var entries = List<Int>(), at = 0
  while at < positions.size {
    invariant positions[at..] == places[entries.size..].flat_map(varints)

    spec place = places[entries.size]
    spec later = places[entries.size + 1..].flat_map(varints)
    var entry = 0
    for k, axis in list {
      invariant 0 <= at <= positions.size and positions[at..] == varints(place[k..]) + later
      invariant entry == entry_at(list[..k], place[..k])

      position = leb128.read(positions, edit at) else panic("a run has a position for each axis")
      entry = entry * axis.coordinates.size + Int(position)
    }

    entries.push(entry)
  }

  entries
}

// Returns the lowest entry that isn't in the list.
fn first_gap(entries: [Int]) -> Int {
  var is_present = List.filled(entries.size, false)
  for entry in entries {
    if entry < entries.size { is_present[entry] = true }
  }

  is_present.find(false) else entries.size
}
