// The header of a stored train, which says how large its matrices are and how they're rounded.
//
//   8 bytes   `unit`, as a float
//   a varint  `exponent`, zigzag coded
//   varints   for each core, its axis and its right rank. Axes of length 1 have no core
//   bits      for each core, its scales and then its widths, each as its difference from a guess
//             and in the code of `fields.put_small`. Zeros fill the last byte
import cursor
import leb128
import masks
import cursor/low_bits
import ./axes
import ./fields { Width }

// In quarters of a bit. This range is far wider than the 52 bits that strengths can differ by.
pub type Scale = Int where -4000 <= it <= 4000
pub type Exponent = Int where -1000 <= it <= 1000

// A core has a matrix for each position along its axis. They share a scale for each column, and a
// width for each cell, so all are the same size and any one can be found without reading the rest.
pub data CoreLayout {
  axis: Size,
  length: Size,
  left_rank: Size,
  scales: List<Scale>,
  widths: List<u8>,  // Each is a Width.
}

// An entry is 2^exponent times the product of one matrix from each core.
pub data Layout { unit: F64, exponent: Exponent, cores: List<CoreLayout> }

pub fn CoreLayout.right_rank(self) -> Size { @scales.size }

pub simd fn CoreLayout.matrix_bits(self) -> Int {
  var total = 0
  for part in @widths.chunks(1 << 16) {
    var sum: u32 = 0
    for i in 0..part.size { sum += part[i] }

    total += sum
  }

  total
}

const quarter_powers = [1.0, 1.189207115002721, 1.4142135623730951, 1.681792830507429]

// Returns unit * 2^(scale / 4), the distance between the values that a column's cells can have.
pub fn step_of(unit: F64, scale: Scale) -> F64 {
  (unit * quarter_powers[scale.floor_mod(4)]).ldexp(scale.floor_div(4))
}

// Returns the axes that a train has a core for.
pub fn varying_axes(lengths: [Int]) -> List<Int> {
  List.filled_by(lengths.size, k => k).filter(k => lengths[k] > 1)
}

// Guesses a width from those above it and to its left, among the ones that come earlier.
fn guess_width(earlier: [u8], columns: Size) -> Int {
  at = earlier.size
  if at == 0 { return 0 }
  if at < columns { return earlier[at - 1] }
  if at % columns == 0 { return earlier[at - columns] }
  (Int(earlier[at - 1]) + earlier[at - columns]) / 2
}

pub fn Layout.encode(self) -> List<u8> {
  var out = List<u8>()
  out.put_le64(@unit.bits())
  leb128.put_zigzag(edit out, @exponent)
  for core in @cores {
    leb128.put(edit out, u64(core.axis))
    leb128.put(edit out, u64(core.right_rank()))
  }

  var writer = low_bits.Writer.append_to(out)
  for core in @cores {
    for b, scale in core.scales {
      fields.put_small(edit writer, i16(scale - (core.scales[..b].last() else 0)))
    }

    for at, width in core.widths {
      fields.put_small(
        edit writer,
        i16(Int(width) - guess_width(core.widths[..at], core.right_rank())),
      )
    }
  }

  writer.finish()
}

// Returns the layout and the bytes after it, or none unless it's a train for a table of this shape.
pub fn decode(bytes: [u8], lengths: [Int]) -> (Layout, [u8])? {
  from bytes

  var input = cursor.new(bytes)
  (unit, exponent, links) = read_numbers(edit input, lengths) catch _ { return none }
  if links.size < 2 or links.map(link => Int(link.axis)).sorted() != varying_axes(lengths) {
    return none
  }

  // No table needs a rank above the number of entries on either side of the link, and a higher one
  // could make a small file take a huge amount of memory.
  var reader = low_bits.reader(input.rest), cores = List<CoreLayout>()
  var left_rank: Size = 1, on_left = 1, on_right = axes.product(lengths)
  for link in links {
    length = lengths[link.axis]
    on_left *= length
    on_right /= length
    if not (1 <= link.rank <= min(on_left, on_right)) { return none }

    scales = try read_scales(edit reader, link.rank)
    widths = try read_widths(edit reader, left_rank, link.rank)
    cores.push(CoreLayout { axis: link.axis, length, left_rank, scales, widths })
    left_rank = link.rank
  }

  if reader.align() != 0 { return none }
  (Layout { unit, exponent: try Exponent.of(exponent), cores }, input.rest[reader.position / 8..])
}

type Link { axis: Size, rank: Size }

fn read_numbers(edit input: cursor.Cursor, lengths: [Int]) -> (F64, Int, List<Link>) {
  unit = F64.from_bits(input.le64())
  exponent = input.zigzag_varint()
  var links = List<Link>()
  for _ in varying_axes(lengths) {
    links.push(Link { axis: input.varint_size(), rank: input.varint_size() })
  }

  (unit, exponent, links)
}

fn read_scales(edit reader: low_bits.Reader, count: Size) -> List<Scale>? {
  var scales = List<Scale>()
  for _ in 0..count {
    change = try fields.read_small(edit reader)
    scales.push(try Scale.of((scales.last() else 0) + change))
  }

  scales
}

// How many widths are looked at together.
const stride = 64

simd fn read_widths(edit reader: low_bits.Reader, rows: Size, columns: Size) -> List<u8>? {
  // Each width takes at least a bit, so a false rank can't take much memory.
  if columns > reader.remaining() / rows { return none }

  var widths = List.filled(rows * columns + stride, u8(0))
  for row in 0..rows {
    var at = row * columns
    end = at + columns
    while at < end {
      // A 1 means that the guess is right. Under a row of the same width, that's a run of it.
      bits = reader.peek()
      if bits & 15 == 15 and row > 0 and at > row * columns {
        (left, above) = (widths[at - 1], widths[at - columns..][..stride])
        alike = masks.bitmask_x64(k => (above[k] == left) | (above[k] == left + 1))
        count = min((~(bits & alike)).trailing_zeros(), min(end - at, 56))
        if count > 0 {
          edit run = widths[at..][..stride]
          for k in 0..stride { run[k] = left }
          reader.skip(count) catch _ { return none }
          at += count
          continue
        }
      }

      (change, size) = try fields.small_at(bits)
      reader.skip(size) catch _ { return none }
      guess = if row > 0 and at > row * columns {
        (Int(widths[at - 1]) + widths[at - columns]) / 2
      } else {
        guess_width(widths[..at], columns)
      }

      widths[at] = u8(try Width.of(guess + change))
      at += 1
    }
  }

  widths.truncate(rows * columns)
  widths
}
