// A table as CSV that has a header, and then one row for each run. They're read in any order.
import csv
import leb128
import system
import ./axes { Axes, Axis }
import ./sweep { Sweep }

pub type Problem =
  | malformed(line: Int, csv.ErrorKind)
  | no_rows
  | no_such_column(Text)
  | not_finite(line: Int, cell: Text)
  | repeated_run(Text)
  | missing_runs(rows: Int, needed: Int, first_missing: Text)

pub Problem is Shown {
  fn text(self) -> Text {
    match self {
      :malformed(line, kind) => "line {line}: {kind.message()}"
      :no_rows => "the table has no rows"
      :no_such_column(name) => "no column is named '{name}'"
      :not_finite(line, cell) => "line {line}: '{cell}' isn't a finite number"
      :repeated_run(run) => "there's more than one row for {run}"
      :missing_runs(rows, needed, run) =>
        "the table has {rows} rows for {needed} combinations of settings, and none for {run}"
    }
  }
}

// The coordinates that one setting's column has had so far, in the order they first came.
type Column { coordinates: List<Text> = [], positions: Map<Text, Int> = Map(), latest: Int = 0 }

fn Column.position_of(edit self, cell: Str) -> Int {
  // Most cells repeat the one above, which saves a lookup.
  if @coordinates.get(@latest) is some(above) and above == cell { return @latest }

  @latest = @positions.get_or_insert(cell, @coordinates.size)
  if @latest == @coordinates.size { @coordinates.push(cell) }
  @latest
}

// Takes the input a line at a time, so that the text never has to be in memory all at once.
pub unique type Reader {
  rows: csv.LineReader,
  value_name: Text?,
  value_column: Int = 0,
  columns: List<Column> = [],
  // Each row's position along each axis, as varints. Where a row belongs isn't known until the
  // last row has been read.
  positions: List<u8> = [],
  values: List<F64> = [],
}

// The values are in the named column, or else in the last one.
pub fn Reader.new(value_name: Text?) -> Reader {
  var rows = csv.named_line_reader(',')
  rows.max_row_bytes = system.no_limit
  Reader { rows, value_name }
}

// The line has to come with its ending, which may be part of a quoted cell.
pub fn Reader.add_line(edit self, line: [u8]) fails Problem {
  match @rows.add_line(line) {
    :row => @add_row()
    :need_input => {}
    :invalid(kind) => fail :malformed(@rows.line, kind)
  }
}

fn Reader.add_row(edit self) fails Problem {
  if @values.is_empty() { @start_columns() }

  for k, cell in @rows.row {
    if k == @value_column {
      value = finite_number(cell) else fail :not_finite(@rows.line, cell)
      @values.push(value)
    } else {
      leb128.put(edit @positions, u64(@columns[k].position_of(cell)))
    }
  }
}

fn Reader.start_columns(edit self) fails Problem {
  @columns = List.filled(@rows.names.size, Column {})
  @value_column = if @value_name is some(name) {
    @rows.names.find(name) else fail :no_such_column(name)
  } else {
    @rows.names.size - 1
  }
}

fn finite_number(cell: Str) -> F64? {
  number = try cell.trim().to_float()
  if number.is_finite() { number } else { none }
}

pub fn Reader.finish(take self) -> Sweep fails Problem | axes.Problem {
  if @rows.end() is :invalid(kind) { fail Problem.malformed(@rows.line, kind) }
  if @values.is_empty() { fail Problem.no_rows }

  var list = List<Axis>()
  for k, column in @columns {
    if k != @value_column {
      list.push(Axis { name: @rows.names[k], coordinates: column.coordinates })
    }
  }

  found = Axes(list, @rows.names[@value_column])
  entries = entries_of(@positions, found.lengths())
  if entries.size < found.entry_count {
    fail Problem.missing_runs(entries.size, found.entry_count, found.describe(first_gap(entries)))
  }

  // There are enough rows, so if none of them is repeated, none is missing.
  var values = List.filled(found.entry_count, F64.nan())
  for row, entry in entries {
    if not values[entry].is_nan() { fail Problem.repeated_run(found.describe(entry)) }
    values[entry] = @values[row]
  }

  Sweep { axes: found, values }
}

// Returns the entry that each row is for.
fn entries_of(positions: [u8], lengths: [Int]) -> List<Int> {
  var entries = List<Int>(), at = 0
  while at < positions.size {
    var entry = 0
    for length in lengths {
      position = leb128.read(positions, edit at) else panic("a row has a position for each axis")
      entry = entry * length + Int(position)
    }

    entries.push(entry)
  }

  entries
}

// Returns the lowest entry that isn't in the list.
fn first_gap(entries: [Int]) -> Int {
  var is_present = List.filled(entries.size, false)
  for entry in entries {
    if entry < entries.size { is_present[entry] = true }
  }

  is_present.find(false) else entries.size
}

// Returns one line of CSV.
pub fn row_of(cells: [Text]) -> Text {
  var line = ""
  csv.add_exact_row(edit line, cells, ',', line_ending: :lf)
  line
}

pub fn header(shape: Axes) -> Text {
  row_of(shape.list.map(axis => axis.name) + [shape.value_name])
}

// Each axis's coordinates, as the cells that begin a row.
pub type Rows { cells: List<List<Text>>, pub readonly usual_size: Int }

pub fn Rows.new(list: [Axis]) -> Rows {
  cells = list.map(axis => axis.coordinates.map(text => leading_cell(text)))
  Rows {
    usual_size: 24 + cells.sum(column => column.sum(cell => cell.size) / column.size + 1),
    cells,
  }
}

// Returns a cell that's quoted if it has to be, and followed by its comma.
fn leading_cell(text: Str) -> Text {
  var cell = row_of([text, ""])
  _ = cell.pop()
  cell
}

// Adds the rows for a table's values, from the entry numbered `first`.
pub fn Rows.add_to(self, edit bytes: List<u8>, first: Int, values: [F64]) {
  var out = ""
  var positions = axes.positions_of(first, @cells.map(column => column.size))
  last = @cells.size - 1

  // All but the last setting's cells are put together once for each run of rows.
  var start = "", ends = List.filled(@cells.size, 0), changed = 0, done = 0
  while done < values.size {
    start.truncate(ends[changed])
    for k in changed..last {
      start.add(@cells[k][positions[k]])
      ends[k + 1] = start.size
    }

    run = @cells[last][positions[last]..].first_items(values.size - done)
    for i, cell in run {
      out.add(start)
      out.add(cell)
      out.add_f64(values[done + i])
      out.push('\n')
    }

    if out.size >= 8192 or done + run.size == values.size {
      bytes.extend(out)
      out.clear()
    }

    done += run.size
    changed = last
    loop {
      positions[changed] = 0
      if changed == 0 { break }
      changed -= 1
      positions[changed] += 1
      if positions[changed] < @cells[changed].size { break }
    }
  }
}

// An array has no labels, so they go in a file beside it. That has a row for each axis, with its
// name and then its coordinates.
pub fn encode_labels(list: [Axis]) -> Text {
  list.map(axis => row_of([axis.name] + axis.coordinates)).join("")
}

pub fn decode_labels(text: Str, value_name: Str) -> Axes {
  Axes(csv.rows(text, ',').map(row => Axis { name: row[0], coordinates: row[1..] }), value_name)
}
