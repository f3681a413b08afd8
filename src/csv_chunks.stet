// Reads one chunk of a CSV table's rows, apart from the others. It takes only ordinary rows, and
// gives up on anything else, such as a comma inside quotes or a mistake. sweep_csv reads those.
import masks
import ./decimals { Span }

// A chunk's text has to have this many bytes, of any value, before its rows and after them.
pub const margin = 128

// The cells that each column has had, as they're spelled, in the order they came. A cell's place in
// its column's list is its number.
pub type Spellings { pub readonly cells: List<List<List<u8>>>, slots: List<Slot>, count: Size = 0 }

// A slot of a hash table, which is empty if its key is 0.
type Slot { key: u64 = 0, number: u32 = 0 }

pub fn Spellings.new(column_count: Size) -> Spellings {
  Spellings { cells: List.filled(column_count, []), slots: List.filled(1024, Slot {}) }
}

// A short cell's key has its bytes, a bit that ends them, and its column in the top seven bits. Any
// other key is a hash with all of those set, and may be another cell's too.
const hashed: u64 = 127 << 57

inline fn key_of(text: [u8], start: Size, size: Size, column: Size) -> u64 {
  if size < 8 and column < 127 {
    ending = u64(1) << (8 * size)
    return (text.load_le64(start) & (ending - 1)) | ending | (u64(column) << 57)
  }

  var hash = u64(column), at = start
  while at + 8 <= start + size {
    hash = mixed(hash ^ text.load_le64(at)).rotate_left(32)
    at += 8
  }

  mixed(hash ^ (text.load_le64(at) & ((u64(1) << (8 * (size % 8))) - 1))).rotate_left(32) | hashed
}

inline fn mixed(bits: u64) -> u64 { bits *% 0x9E37_79B9_7F4A_7C15 }

inline fn home(key: u64, size: Size) -> Int { Int(mixed(key).mul_high(u64(size))) }

inline fn Spellings.find(self, text: [u8], start: Size, size: Size, column: Size) -> u32? {
  key = key_of(text, start, size, column)
  var at = home(key, @slots.size)
  loop {
    slot = @slots[at]
    if slot.key == key and (key < hashed or @is_cell(column, slot.number, text[start..][..size])) {
      return slot.number
    }

    if slot.key == 0 { return none }
    at = (at + 1) & (@slots.size - 1)
  }
}

inline fn Spellings.is_cell(self, column: Size, number: u32, cell: [u8]) -> Bool {
  number < @cells[column].size and @cells[column][number] == cell
}

// Returns false if it's more than one cell, because its row has too many or too few.
fn Spellings.add(edit self, text: [u8], start: Size, size: Size, column: Size) -> Bool {
  cell = text[start..][..size]
  if cell.has(',') or cell.has('\n') { return false }

  // The table is kept sparse, since each collision is a branch that can't be predicted.
  @count += 1
  if @count * (if @count < 1024 { 16 } else { 2 }) > @slots.size {
    for slot in replace(edit @slots, List.filled(2 * @slots.size, Slot {})) {
      if slot.key != 0 { @put(slot) }
    }
  }

  @put(Slot { key: key_of(text, start, size, column), number: u32(@cells[column].size) })
  @cells[column].push(copy cell)
  true
}

fn Spellings.put(edit self, slot: Slot) {
  var at = home(slot.key, @slots.size)
  while @slots[at].key != 0 { at = (at + 1) & (@slots.size - 1) }
  @slots[at] = slot
}

// Some rows in a row. Each has a code, whose digits in these radices are its cells' numbers, with
// the last column lowest. An item of `codes` from `run_flag` up stands for that many more rows,
// whose codes count on from the one before. So rows that are in order take almost no memory.
pub data Batch { radices: List<Int>, codes: List<u32> = [], next_code: Int = 0 }

pub const run_flag: u32 = 1 << 31

// A chunk's rows. Their cells' numbers are from `spellings`. The last row is kept as text too, to
// check the finished table against.
pub data Chunk { values: List<F64>, batches: List<Batch>, spellings: Spellings, last_row: List<u8> }

// `known` has the cells that earlier rows had, if any. The rows are `text[start..end]`, and each
// has to end with a line feed.
pub fn read(
  text: [u8],
  start: Size,
  end: Size,
  value_column: Size,
  take known: Spellings,
) -> Chunk? {
  require margin <= start <= end <= text.size - margin <= u32.max_value()
  require start == end or text[end - 1] == '\n',
    value_column < known.cells.size,
    known.cells.size >= 2

  var columns = List.filled(known.cells.size, Column {}), rows = Rows {}, at = start
  last_row = text[start + (text[start..end].trim_end().find_last('\n') else -1) + 1..end]
  var chunk = Chunk { values: [], batches: [], spellings: known, last_row }
  chunk.values.reserve((end - start) / 32)
  if not chunk.start_batch(edit columns) { return none }

  while at < end {
    stop = rows.scan(text, edit at, end, value_column, chunk.spellings, edit columns)
    first = chunk.values.size
    chunk.values.grow_by(rows.count, 0.0)
    if not decimals.read_all(text, rows.values[..rows.count], edit chunk.values[first..]) {
      return none
    }

    chunk.batches[chunk.batches.size - 1].add(rows.codes[..rows.count])

    if stop is :new_cell(cell, size, k) {
      if not chunk.spellings.add(text, cell, size, k) { return none }
      if chunk.spellings.cells[k].size > columns[k].radix and not chunk.start_batch(edit columns) {
        return none
      }
    } else if stop is :unusual {
      return none
    }
  }

  chunk
}

// `start` is how far into the last row this column's cell started, and `code` is what the cells
// before it came to.
type Column { radix: u32 = 1, stride: u32 = 0, start: u32 = 0, code: u32 = 0 }

// Makes the radices large enough for the cells so far. Returns false if the codes wouldn't fit.
fn Chunk.start_batch(edit self, edit columns: [Column]) -> Bool {
  var stride = 1
  for k in reverse 0..columns.size {
    edit column = columns[k]
    needed = u32(@spellings.cells[k].size)
    if needed > column.radix { column.radix = max(needed, column.radix + column.radix / 16) }
    column.stride = u32(stride)
    stride *= column.radix
    if stride >= run_flag { return false }
  }

  @batches.push(Batch { radices: columns.map(column => Int(column.radix)) })
  true
}

simd fn Batch.add(edit self, codes: [u32]) {
  var at = 0
  while at < codes.size {
    var run = 0
    while at + run < codes.size and codes[at + run] == @next_code + run { run += 1 }
    if run == 0 or @codes.is_empty() {
      @codes.push(codes[at])
      run = 1
    } else if @codes[@codes.size - 1] >= run_flag {
      @codes[@codes.size - 1] += u32(run)
    } else {
      @codes.push(run_flag + u32(run))
    }

    at += run
    @next_code = codes[at - 1] + 1
  }
}

// Rows are scanned this many at a time, and their values are then read in a loop of their own.
const max_rows = 512

type Rows {
  count: Size = 0,
  codes: [u32; max_rows] = [0; max_rows],
  values: [Span; max_rows] = [Span {}; max_rows],
}

type Stop = paused | new_cell(start: Size, size: Size, column: Size) | unusual

inline fn matches_at(text: [u8], at: Int, byte: u8) -> u64 {
  bytes = text[at..][..64]
  masks.bitmask_x64(k => bytes[k] == byte)
}

inline fn common_size(text: [u8], above: Int, row: Int) -> Int {
  var size = 0
  loop {
    (these, those) = (text[above + size..][..64], text[row + size..][..64])
    differences = ~masks.bitmask_x64(k => these[k] == those[k])
    size += differences.trailing_zeros()
    if differences != 0 or size >= row - above { return size }
  }
}

// Finds the code and the value's cell of each row from `at`, and moves that past them. It looks
// only for the separator that a cell should end with, so a row with too many or too few cells has
// one that isn't known, or a value that isn't a number.
simd fn Rows.scan(
  edit self,
  text: [u8],
  edit at: Size,
  end: Size,
  value_column: Size,
  spellings: Spellings,
  edit columns: [Column],
) -> Stop {
  require value_column < columns.size, end <= text.size - margin <= u32.max_value()

  var row: Int = at, above: Int = at, count: Size = 0, stop = Stop.paused
  last = columns.size - 1
  while row < end and count < max_rows {
    if text[row] <= '\r' and (text[row] == '\n' or text[row..].starts_with("\r\n")) {
      row += 1
      continue
    }

    // Most rows begin with the same cells as the one above, which needn't be read again.
    var k: Size = 0
    if count > 0 {
      same = common_size(text, above, row)
      k = value_column
      while k > 0 and columns[k].start > same { k -= 1 }
    }

    var cell = row + columns[k].start, code = columns[k].code, value = Span {}
    var base = cell, commas = matches_at(text, cell, ',')
    while k < last {
      while commas == 0 and base < end {
        base += 64
        commas = if base < end { matches_at(text, base, ',') } else { 0 }
      }

      comma = base + commas.trailing_zeros()
      commas = masks.clear_first_set_bit(commas)
      if comma >= end {
        stop = :unusual
        break
      }

      if k == value_column {
        value = Span { start: u32(cell), end: u32(comma) }
      } else if spellings.find(text, cell, comma - cell, k) is some(number) {
        code += number * columns[k].stride
      } else {
        stop = :new_cell(cell, comma - cell, k)
        break
      }

      (cell, k) = (comma + 1, k + 1)
      edit next = columns[k]
      (next.start, next.code) = (u32(cell - row), code)
    }

    if k < last { break }

    var feed = cell
    loop {
      feeds = matches_at(text, feed, '\n')
      feed += feeds.trailing_zeros()
      if feeds != 0 { break }
    }

    cell_end = feed - Int(text[feed - 1] == '\r')
    if last == value_column {
      value = Span { start: u32(cell), end: u32(cell_end) }
    } else if spellings.find(text, cell, cell_end - cell, last) is some(number) {
      code += number
    } else {
      stop = :new_cell(cell, cell_end - cell, last)
      break
    }

    (@codes[count], @values[count]) = (code, value)
    (count, above, row) = (count + 1, row, feed + 1)
  }

  (@count, at) = (count, row)
  stop
}
