// Some of a table's entries, in order, each with two numbers. They're stored in chunks, so that
// finding one entry's mark takes just one chunk. They have nothing to do with the markers of failed
// runs, in markers.stet.
//
//   a count   of chunks
//   for each  three counts: how far its first entry is past the last chunk's, or past 0, how many
//             marks it has, and its size. Then its bytes
//
// A chunk has three columns of numbers, in bit fields: how many entries are skipped between one
// mark and the next, the first notes and the second notes. Zeros fill the last byte. A column is
// its `Code` and then its numbers.
import cursor
import leb128
import cursor/low_bits
import ./fields { Width }

pub type Note = Int where 0 <= it < 1 << fields.max_width

pub data Mark { entry: Int, notes: [Note; 2] = [0, 0] }

const max_chunk_marks = 1024

// Each number is stored less `least`, as its `order` lowest bits. With `has_tail`, the rest of it
// comes first, as that many zeros and a one, or from 4 up as four zeros and `put_long` of the
// excess.
type Code { least: Int, order: Width, has_tail: Bool }

const max_unary = 4

// An Exp-Golomb code: 1 bit for 0, 3 for 1 or 2, 5 up to 6, and so on.
fn put_long(edit writer: low_bits.Writer, number: Int) {
  extra_bits = Width(u64(number + 1).bit_width() - 1)
  writer.unary(u32(extra_bits))
  fields.put(edit writer, number + 1 - (1 << extra_bits), extra_bits)
}

// Returns about the shortest code for these numbers.
fn Code.of(numbers: [Int]) -> Code {
  least = numbers.min() else 0
  if numbers.all(number => number == least) { return Code { least, order: 0, has_tail: false } }

  var counts = [0; fields.max_width + 1]
  for number in numbers { counts[u64(number - least).bit_width()] += 1 }

  widest = Width(counts.find_last_where(count => count > 0) else 0)
  var best = Code { least, order: widest, has_tail: false }, best_bits = F64(numbers.size * widest)
  for order in 0..widest {
    var bits = F64(numbers.size * order)
    for width in 0..=widest { bits += F64(counts[width]) * usual_tail_bits(width - order) }
    if bits < best_bits {
      (best, best_bits) = (Code { least, order, has_tail: true }, bits)
    }
  }

  best
}

fn usual_tail_bits(width: Int) -> F64 {
  if width <= 0 {
    1.0
  } else if width <= 2 {
    0.5 + 1.5 * F64(width)
  } else {
    2.0 + 2.0 * F64(width)
  }
}

fn put_column(edit writer: low_bits.Writer, numbers: [Int]) {
  Code { least, order, has_tail } = Code.of(numbers)
  put_long(edit writer, least)
  put_long(edit writer, 2 * order + if has_tail { 1 } else { 0 })
  if order == 0 and not has_tail { return }

  for number in numbers {
    tail = (number - least) >> order
    if tail >= max_unary {
      writer.put(0, max_unary)
      put_long(edit writer, tail - max_unary)
    } else if has_tail {
      writer.put(1 << tail, tail + 1)
    }

    fields.put(edit writer, (number - least) & fields.largest_code(order), order)
  }
}

type Chunk { first: Int, count: Size, bytes: List<u8> }

// Marks that are being added, in order. `size` is about how many bytes the finished chunks take.
pub type Writer { chunks: List<Chunk> = [], waiting: List<Mark> = [], pub readonly size: Int = 0 }

pub fn Writer.new() -> Writer { Writer {} }

pub fn Writer.add(edit self, mark: Mark) {
  if @is_after_long_run(mark.entry) { @end_chunk() }
  @waiting.push(mark)
  if @waiting.size == max_chunk_marks { @end_chunk() }
}

// One gap in a chunk costs a bit for each of its marks. For this many, a new chunk costs less.
const long_run = 256

fn Writer.is_after_long_run(self, entry: Int) -> Bool {
  if @waiting.size < long_run { return false }

  last = @waiting[@waiting.size - 1].entry
  last - @waiting[0].entry == @waiting.size - 1 and entry > last + 1
}

pub fn Writer.end_chunk(edit self) {
  if @waiting.is_empty() { return }

  var writer = low_bits.Writer.new()
  gaps = List.filled_by(@waiting.size - 1, i => @waiting[i + 1].entry - @waiting[i].entry - 1)
  put_column(edit writer, gaps)
  for k in 0..2 {
    put_column(edit writer, @waiting.map(mark => Int(mark.notes[k])))
  }

  bytes = writer.finish()
  @size += 6 + bytes.size
  @chunks.push(Chunk { first: @waiting[0].entry, count: @waiting.size, bytes })
  @waiting.clear()
}

// Adds marks that all come after these.
pub fn Writer.append(edit self, take later: Writer) {
  @end_chunk()
  later.end_chunk()
  @size += later.size
  @chunks.append(take later.chunks)
}

pub fn Writer.finish(take self) -> List<u8> {
  @end_chunk()
  var out = List<u8>(), earlier = 0
  leb128.put(edit out, u64(@chunks.size))
  for chunk in @chunks {
    leb128.put(edit out, u64(chunk.first - earlier))
    leb128.put(edit out, u64(chunk.count))
    cursor.put_length_prefixed(edit out, chunk.bytes)
    earlier = chunk.first
  }

  out
}

// Stored marks, whose chunks stay where they are until they're asked for.
pub type Marks { chunks: List<StoredChunk>, pub readonly count: Int }

// `before` is how many marks the earlier chunks have.
type StoredChunk { first: Int, count: Size, before: Int, bytes: [u8] }

pub fn Marks.empty() -> Marks { Marks { chunks: [], count: 0 } }

// Returns none unless the chunks start within a table of this many entries.
pub fn read_from(edit input: cursor.Cursor, entry_count: Size) -> Marks? {
  var chunks = List<StoredChunk>(), first = 0, before = 0
  for _ in 0..input.varint_size() {
    first += input.varint_size()
    count = input.varint_size()
    if first >= entry_count or not (1 <= count <= max_chunk_marks) { return none }

    chunks.push(StoredChunk { first, count, before, bytes: input.length_prefixed() })
    before += count
  }

  Marks { chunks, count: before }
}

// As with a train's codes, any bits read as some numbers, so a chunk is never refused halfway
// through a slice. Only a forged one runs past its end or has a number of more than 52 bits.
type Bits { bytes: [u8], at: Size = 0 }

inline fn Bits.field(edit self, width: Width) -> Int {
  @at += width
  fields.get(@bytes, @at - width, width)
}

inline fn Bits.zeros(edit self, most: Width) -> Width {
  count = Width(min(low_bits.peek_at(@bytes, @at).trailing_zeros(), most))
  @at += count
  count
}

fn Bits.long(edit self) -> Int {
  extra_bits = @zeros(fields.max_width)
  @at += 1
  (1 << extra_bits) + @field(extra_bits) - 1
}

fn Bits.column(edit self, count: Int, use: fn(Int, Note)) {
  (least, style) = (@long(), @long())
  order = Width(min(style / 2, fields.max_width))
  for i in 0..count {
    var tail = 0
    if style % 2 == 1 {
      tail = @zeros(max_unary)
      if tail == max_unary { tail += @long() } else { @at += 1 }
    }

    number = least +% (tail <<% order) +% @field(order)
    use(i, number & fields.largest_code(fields.max_width))
  }
}

fn StoredChunk.marks(self) -> List<Mark> {
  var bits = Bits { bytes: @bytes }, marks = List.filled(@count, Mark { entry: @first })
  bits.column(@count - 1, (i, gap) => { marks[i + 1].entry = marks[i].entry + gap + 1 })
  for k in 0..2 {
    bits.column(@count, (i, note) => { marks[i].notes[k] = note })
  }

  marks
}

// For each of these rising entries that has a mark or comes after one, passes on its position among
// them, the latest mark, and how many marks there are up to there.
inline fn Marks.walk(self, entries: [Int], use: fn(Int, Mark, Int)) {
  start = @chunks.first() else return
  var i = entries.partition_point(entry => entry < start.first)
  while i < entries.size {
    next = @chunks.partition_point(chunk => chunk.first <= entries[i])
    (chunk, end) = (@chunks[next - 1], @chunks.get(next)?.first else Int.max_value())
    marks = chunk.marks()
    var latest = 0
    while i < entries.size and entries[i] < end {
      while latest + 1 < marks.size and marks[latest + 1].entry <= entries[i] { latest += 1 }
      use(i, marks[latest], chunk.before + latest + 1)
      i += 1
    }
  }
}

// Passes on the position and the notes of each of these rising entries that has a mark.
pub fn Marks.each_marked(self, entries: [Int], use: fn(Int, [Note; 2])) {
  @walk(entries, (i, mark, _) => if mark.entry == entries[i] { use(i, mark.notes) })
}

// Here each mark starts or ends a run. Passes on the position of each of these rising entries
// that's in one.
pub fn Marks.each_in_run(self, entries: [Int], use: fn(Int)) {
  @walk(entries, (i, _, count) => if count % 2 == 1 { use(i) })
}
