// Joins the chunks of a CSV table into a sweep. Like csv_chunks, it gives up if anything is amiss.
import csv
import masks
import parallel
import ./axes { Axes, Axis }
import ./csv_chunks { Batch, Chunk, Spellings }
import ./sweep { Sweep }

// What the start of the text says about all of it. Each chunk begins with these `spellings`, so
// that most of its cells' numbers are the same as in the others.
pub data Opening {
  names: List<Text>,
  value_column: Size,
  rows_start: Size,
  row_size: Size,
  spellings: Spellings,
}

// The text has to have the header, on one line, and some rows.
pub fn Opening.of(text: [u8], value_name: Text?) -> Opening? {
  rows_start = try text.find('\n') + 1
  rows_end = try text.find_last('\n') + 1
  var header = csv.named_line_reader(',')
  if header.add_line(text[..rows_start]) is not :need_input or header.is_mid_row() { return none }

  names = header.names
  if names.size < 2 { return none }
  value_column = if value_name is some(name) { try names.find(name) } else { names.size - 1 }
  first = try read_padded(text[rows_start..rows_end], value_column, Spellings(names.size))
  if first.values.is_empty() { return none }

  row_size = (rows_end - rows_start) / first.values.size
  Opening { names, value_column, rows_start, row_size, spellings: first.spellings }
}

fn read_padded(rows: [u8], value_column: Size, take known: Spellings) -> Chunk? {
  padding = [u8(0); csv_chunks.margin]
  text = concat([padding, rows, padding])
  csv_chunks.read(text, padding.size, padding.size + rows.size, value_column, known)
}

// Reads the rows that start within `text[start..end]`. The text has to have the byte before those,
// and to go on to the end of the last, which may have no line ending if `is_last`.
pub fn Opening.read(self, text: [u8], start: Size, end: Size, is_last: Bool) -> Chunk? {
  require 1 <= start <= end <= text.size

  first = start + text[start - 1..].find_or_end('\n')
  if first >= end { return read_padded([], @value_column, @spellings) }

  if text[end - 1..].find('\n') is some(at) {
    if first < csv_chunks.margin or end + at > text.size - csv_chunks.margin {
      return read_padded(text[first..end + at], @value_column, @spellings)
    }

    return csv_chunks.read(text, first, end + at, @value_column, @spellings)
  }

  if not is_last or text.ends_with("\r") { return none }
  read_padded(concat([text[first..], "\n"]), @value_column, @spellings)
}

// A chunk's batches, the row that they start at, and each column's position for each cell's number.
type Part { first_row: Size, batches: List<Batch>, positions: List<List<Int>> }

pub type Joiner {
  names: List<Text>,
  value_column: Size,
  coordinates: List<Map<Text, Int>>,
  known: List<List<Int>>,  // The positions of the opening's cells.
  parts: List<Part> = [],
  values: List<F64> = [],
  last_rows: List<u8> = [],
}

// Room is made for the rows that this much text probably has.
pub fn Joiner.new(opening: Opening, text_size: Size) -> Joiner? {
  count = opening.names.size
  var joiner = Joiner {
    names: opening.names,
    value_column: opening.value_column,
    coordinates: List.filled(count, Map()),
    known: List.filled(count, []),
  }

  joiner.known = try joiner.positions_of(opening.spellings)
  joiner.values.reserve(text_size / opening.row_size)
  joiner
}

fn Joiner.positions_of(edit self, spellings: Spellings) -> List<List<Int>>? {
  var positions = copy @known
  for k, cells in spellings.cells {
    for cell in cells[positions[k].size..] {
      next = @coordinates[k].size
      positions[k].push(@coordinates[k].get_or_insert(try coordinate_of(cell), next))
    }
  }

  positions
}

const unusual = ascii_set("\"\r")

fn coordinate_of(cell: [u8]) -> Str? {
  inside = cell.strip_prefix("\"")?.strip_suffix("\"") else cell
  if inside.find_in(unusual) is none { inside.utf8() } else { none }
}

// The chunks have to come in order. Returns false if it gives up.
pub fn Joiner.add(edit self, take chunk: Chunk) -> Bool {
  positions = @positions_of(chunk.spellings) else return false
  @parts.push(Part { first_row: @values.size, batches: take chunk.batches, positions })
  @values.extend(chunk.values)
  @last_rows.extend(chunk.last_row)
  true
}

pub fn Joiner.finish(take self) -> Sweep? {
  var list = List<Axis>()
  for k, name in @names {
    if k != @value_column {
      list.push(Axis { name, coordinates: @coordinates[k].keys() })
    }
  }

  found = Axes(list, @names[@value_column]) catch _ { return none }
  if found.entry_count != @values.size or @values.size > u32.max_value() { return none }

  lengths = @coordinates.map(column => max(column.size, 1))
  if not parallel.map(@parts, part => part.is_in_order(lengths)).all(each => each) {
    // There are just enough rows, so if none is missing, none is repeated.
    bounds = List.filled_by(@parts.size + 1, k => k)
    entries = parallel.map_parts(edit @parts, bounds, (_, edit one) => one[0].take_entries(lengths))
    @values = try placed(@values, entries)
  }

  if @has_last_rows() { Sweep { axes: found, values: take @values } } else { none }
}

// Reads each chunk's last row again in the plain way, and looks for its value under its
// coordinates. The packer's own check starts from the table, so it wouldn't see a misplaced row.
fn Joiner.has_last_rows(self) -> Bool {
  // The line in front keeps a first cell's byte order mark from being dropped.
  rows = csv.rows("-\n" + (@last_rows.utf8() else return false), ',') catch _ { return false }
  rows[1..].all(cells => {
    if cells.size != @names.size { return false }

    var entry = 0
    for k, column in @coordinates {
      if k != @value_column {
        entry = entry * column.size + (column.get(cells[k]) else return false)
      }
    }

    cells[@value_column].trim().to_float()?.bits() == @values[entry].bits()
  })
}

// Gives `use` the first entry and the size of each stretch of rows that are in the table's order,
// for as long as it returns true.
inline fn Part.all_stretches(self, lengths: [Int], use: fn(Int, Int) -> Bool) -> Bool {
  strides = axes.strides(lengths)
  for batch in @batches {
    // In the last columns, a code's digits are usually the entry's own.
    var split = lengths.size
    while split > 0
        and batch.radices[split - 1] == lengths[split - 1]
        and is_counting(@positions[split - 1]) {
      split -= 1
    }

    low_size = axes.product(lengths[split..])
    var code = 0, high_code = -low_size, high_entry = 0
    for item in batch.codes {
      var count = 1
      if item >= csv_chunks.run_flag { count = item - csv_chunks.run_flag } else { code = item }
      while count > 0 {
        if not (0 <= code - high_code < low_size) {
          var digits = u32(code) / u32(low_size)
          (high_code, high_entry) = (Int(digits) * low_size, 0)
          for k in reverse 0..split {
            radix = u32(batch.radices[k])
            high_entry += strides[k]
              * if lengths[k] > 1 { @positions[k][digits % radix] } else { 0 }
            digits /= radix
          }
        }

        size = min(count, high_code + low_size - code)
        if not use(high_entry + code - high_code, size) { return false }
        (code, count) = (code + size, count - size)
      }
    }
  }

  true
}

fn is_counting(positions: [Int]) -> Bool {
  for number, position in positions {
    if number != position { return false }
  }

  true
}

fn Part.is_in_order(self, lengths: [Int]) -> Bool {
  var row: Int = @first_row
  @all_stretches(lengths, (entry, size) => {
    row += size
    entry + size == row
  })
}

// Returns the entry that each row is for, and frees the codes.
fn Part.take_entries(edit self, lengths: [Int]) -> List<u32> {
  var entries = List<u32>()
  entries.reserve_exact(@batches.sum(batch => batch.codes.size))
  _ = @all_stretches(lengths, (first, size) => {
    for entry in first..first + size { entries.push(u32(entry)) }
    true
  })

  @batches = []
  entries
}

// Puts each row's value at its entry. Returns none if an entry gets none.
fn placed(values: [F64], entries: [List<u32>]) -> List<F64>? {
  var table = List.filled(values.size, 0.0)
  bounds = List.filled_by(5, k => k * values.size / 4)
  are_whole = parallel.map_parts(edit table, bounds, (k, edit part) => {
    part.fill(F64.nan())
    var row = 0
    for some_entries in entries {
      place_within(edit part, bounds[k], values[row..][..some_entries.size], some_entries)
      row += some_entries.size
    }

    not part.any(value => value.is_nan())
  })

  if are_whole.all(each => each) { table } else { none }
}

// Places the values whose entries are in the part of the table that starts at `first`.
simd fn place_within(edit part: [F64], first: Size, values: [F64], entries: [u32]) {
  require values.size == entries.size

  (low, size) = (u32(first), u32(part.size))
  var at = 0
  while at + 64 <= entries.size {
    block = entries[at..][..64]
    var inside = masks.bitmask_x64(k => (block[k] >= low) & (block[k] < low + size))
    while inside != 0 {
      k = masks.first_set_bit(inside)
      part[block[k] - low] = values[at + k]
      inside = masks.clear_first_set_bit(inside)
    }

    at += 64
  }

  for i in at..entries.size {
    if low <= entries[i] < low + size { part[entries[i] - low] = values[i] }
  }
}
