// A table as CSV that has a header, and then one row for each run. They're read in any order.
import csv
import system
import ./axes { Axes, Axis }
import ./runs { Runs }
import ./sweep { Sweep }

pub type Problem =
  | malformed(line: Int, csv.ErrorKind)
  | no_rows
  | no_such_column(Text)
  | not_finite(line: Int, cell: Text)

pub Problem is Shown {
  fn text(self) -> Text {
    match self {
      :malformed(line, kind) => "line {line}: {kind.message()}"
      :no_rows => "the table has no rows"
      :no_such_column(name) => "no column is named '{name}'"
      :not_finite(line, cell) => "line {line}: '{cell}' isn't a finite number"
    }
  }
}

// Takes the input a line at a time, so that the text never has to be in memory all at once.
pub unique type Reader {
  rows: csv.LineReader,
  value_name: Text?,
  value_column: Int = 0,
  runs: Runs = Runs(0),
}

// The values are in the named column, or else in the last one.
pub fn Reader.new(value_name: Text?) -> Reader {
  var rows = csv.named_line_reader(',')
  rows.max_row_bytes = system.no_limit
  Reader { rows, value_name }
}

// The line has to come with its ending, which may be part of a quoted cell.
pub fn Reader.add_line(edit self, line: [u8]) fails Problem {
  match @rows.add_line(line) {
    :row => @add_row()
    :need_input => {}
    :invalid(kind) => fail :malformed(@rows.line, kind)
  }
}

fn Reader.add_row(edit self) fails Problem {
  claim if succeeds {
    before = if (old @runs).values.is_empty() { [] } else { (old @runs).settings }
    @runs.settings == before + [@rows.row.without(@value_column)]
      and identical(@runs.values.last(), finite_number(@rows.row[@value_column]))
  }

  if @runs.values.is_empty() { @start_columns() }

  cell = @rows.row[@value_column]
  value = finite_number(cell) else fail :not_finite(@rows.line, cell)
  @runs.add(@rows.row, @value_column, value)
}

fn Reader.start_columns(edit self) fails Problem {
  @runs = Runs(@rows.names.size - 1)
  @value_column = if @value_name is some(name) {
    @rows.names.find(name) else fail :no_such_column(name)
  } else {
    @rows.names.size - 1
  }
}

fn finite_number(cell: Str) -> F64? {
  number = try cell.trim().to_float()
  if number.is_finite() { number } else { none }
}

pub fn Reader.finish(take self) -> Sweep fails Problem | runs.Problem | axes.Problem {
  claim if succeeds {
    runs.is_table_of(
      result,
      result.axes.list.map(axis => axis.name),
      (old @runs).settings,
      (old @runs).values,
    )
  }

  if @rows.end() is :invalid(kind) { fail Problem.malformed(@rows.line, kind) }
  if @runs.values.is_empty() { fail Problem.no_rows }

  names = @rows.names
  @runs.finish(names[..@value_column] + names[@value_column + 1..], names[@value_column])
}

// Returns one line of CSV.
pub fn row_of(cells: [Text]) -> Text {
  var line = ""
  csv.add_exact_row(edit line, cells, ',', line_ending: :lf)
  line
}

pub fn header(shape: Axes) -> Text {
  row_of(shape.list.map(axis => axis.name) + [shape.value_name])
}

// Each axis's coordinates, as the cells that begin a row.
pub type Rows { cells: List<List<Text>>, pub readonly usual_size: Int }

pub fn Rows.new(list: [Axis]) -> Rows {
  cells = list.map(axis => axis.coordinates.map(text => leading_cell(text)))
  Rows {
    usual_size: 24 + cells.sum(column => column.sum(cell => cell.size) / column.size + 1),
    cells,
  }
}

// Returns a cell that's quoted if it has to be, and followed by its comma.
fn leading_cell(text: Str) -> Text {
  var cell = row_of([text, ""])
  _ = cell.pop()
  cell
}

// Adds the rows for a table's values, from the entry numbered `first`.
pub fn Rows.add_to(self, edit bytes: List<u8>, first: Int, values: [F64]) {
  var out = ""
  var positions = axes.positions_of(first, @cells.map(column => column.size))
  last = @cells.size - 1

  // All but the last setting's cells are put together once for each run of rows.
  var start = "", ends = List.filled(@cells.size, 0), changed = 0, done = 0
  while done < values.size {
    start.truncate(ends[changed])
    for k in changed..last {
      start.add(@cells[k][positions[k]])
      ends[k + 1] = start.size
    }

    run = @cells[last][positions[last]..].first_items(values.size - done)
    for i, cell in run {
      out.add(start)
      out.add(cell)
      out.add_f64(values[done + i])
      out.push('\n')
    }

    if out.size >= 8192 or done + run.size == values.size {
      bytes.extend(out)
      out.clear()
    }

    done += run.size
    changed = last
    loop {
      positions[changed] = 0
      if changed == 0 { break }
      changed -= 1
      positions[changed] += 1
      if positions[changed] < @cells[changed].size { break }
    }
  }
}

// An array has no labels, so they go in a file beside it. That has a row for each axis, with its
// name and then its coordinates.
pub fn encode_labels(list: [Axis]) -> Text {
  list.map(axis => row_of([axis.name] + axis.coordinates)).join("")
}

pub fn decode_labels(text: Str) -> List<Axis> {
  csv.rows(text, ',').map(row => Axis { name: row[0], coordinates: row[1..] })
}
