// A plainly rounded table, which has one code of the same width for each entry.
//
//   1 byte    0 to 52 for a grid of that width, 0xF4 for 32-bit floats or 0xF8 for 64-bit floats
//   16 bytes  only for a grid: `low` and `step`, as floats. An entry is low + code * step
//   the rest  the codes or the floats, in the order of the entries
import arrays
import cursor
import math
import cursor/low_bits
import ./accuracy { Limit, Norm }
import ./fields { Width }
import ./selection { Selection }

pub data Grid { width: Width, low: F64, step: F64 }

// The two kinds of floats are for limits that no grid of their size can meet. Both are exact.
pub type Rounding = grid(Grid) | f32 | f64

const f32_tag: u8 = 0xF4
const f64_tag: u8 = 0xF8

pub fn Rounding.width(self) -> Int {
  match self {
    :grid(grid) => grid.width
    :f32 => 32
    :f64 => 64
  }
}

inline fn Grid.value_of(self, code: Int) -> F64 { F64(code).mul_add(@step, @low) }

// `factor` is a power of two that keeps the subtraction from overflowing.
inline fn Grid.nearest_code(self, value: F64, factor: F64) -> Int {
  steps = (value * factor - @low * factor) / (@step * factor)
  steps.round_half_even().to_int_clamped(0, fields.largest_code(@width))
}

// Returns the narrowest rounding of at least `min_width` bits that should meet the limit.
pub fn choose(values: [F64], norm: Norm, limit: Limit, min_width: Int = 0) -> Rounding {
  require values.size > 0

  scale = accuracy.scale_for(norm.largest)
  factor = F64(1).ldexp(scale)
  allowance = norm.squares_at(scale) * limit * limit
  (low, high) = bounds(values)
  fits_f32 = values.all(value => F64(F32(value)) == value)

  // Values may lie right on a narrow grid and between the points of a wider one, so each is tried.
  for width in min_width..=if fits_f32 { 31 } else { fields.max_width } {
    grid = if width == 0 {
      mean = math.sum_of(values, value => value * factor) / F64(values.size) / factor
      Grid { width, low: mean.clamp(low, high), step: 0.0 }
    } else {
      Grid { width, low, step: (high * factor - low * factor) / F64((1 << width) - 1) / factor }
    }

    if is_within(grid, values, factor, allowance) { return :grid(grid) }
  }

  if fits_f32 { :f32 } else { :f64 }
}

simd fn bounds(values: [F64]) -> (F64, F64) {
  var low = F64.infinity(), high = -F64.infinity()
  for value in values {
    low = if value < low { value } else { low }
    high = if value > high { value } else { high }
  }

  (low, high)
}

// Stops as soon as the allowance is spent, which for most widths is in the first block.
simd fn is_within(grid: Grid, values: [F64], factor: F64, allowance: F64) -> Bool {
  var spent = 0.0
  for block in values.chunks(1024) {
    spent += math.sum_of(block, value => {
      difference = (grid.value_of(grid.nearest_code(value, factor)) - value) * factor
      difference * difference
    })

    if not (spent <= allowance) { return false }
  }

  true
}

pub simd fn encode(values: [F64], norm: Norm, rounding: Rounding) -> List<u8> {
  var out = List<u8>()
  match rounding {
    :grid(grid) => {
      out.push(u8(grid.width))
      out.put_le64s([grid.low, grid.step], number => number.bits())

      factor = F64(1).ldexp(accuracy.scale_for(norm.largest))
      var writer = low_bits.Writer.append_to(out)
      for value in values {
        fields.put(edit writer, grid.nearest_code(value, factor), grid.width)
      }

      return writer.finish()
    }
    :f32 => {
      out.push(f32_tag)
      out.put_le32s(values, value => F32(value).bits())
    }
    :f64 => {
      out.push(f64_tag)
      out.put_le64s(values, value => value.bits())
    }
  }

  out
}

// A stored table. Its codes stay where they are until they're asked for.
pub type Plain { pub readonly rounding: Rounding, codes: [u8] }

// Returns none unless the bytes are a table of just this many entries.
pub fn decode(bytes: [u8], entry_count: Size) -> Plain? {
  var input = cursor.new(bytes)
  rounding = try (read_rounding(edit input) catch _ { return none })
  if input.remaining() != (entry_count * rounding.width() + 7) / 8 { return none }
  Plain { rounding, codes: input.rest }
}

fn read_rounding(edit input: cursor.Cursor) -> Rounding? {
  tag = input.u8()
  if tag == f32_tag { return :f32 }
  if tag == f64_tag { return :f64 }

  width = try Width.of(tag)
  :grid(Grid { width, low: F64.from_bits(input.le64()), step: F64.from_bits(input.le64()) })
}

inline fn Plain.value_at(self, entry: Int) -> F64 {
  match @rounding {
    :grid(grid) => grid.value_of(fields.get(@codes, entry * grid.width, grid.width))
    :f32 => F64(F32.from_bits(@codes.load_le32(entry * 4)))
    :f64 => F64.from_bits(@codes.load_le64(entry * 8))
  }
}

pub simd fn Plain.values_at(self, entries: [Int]) -> List<F64> {
  entries.map(entry => @value_at(entry))
}

// Passes on the selected entries, in blocks as `archive.Reader.each_block` describes.
pub fn Plain.each_block(self, chosen: Selection, strides: [Int], use: fn([F64])) {
  var first = 0, last = 0
  for k, positions in chosen.positions {
    first += positions[0] * strides[k]
    last += positions[positions.size - 1] * strides[k]
  }

  count = chosen.entry_count()
  if last - first >= count {
    for entries in chosen.offsets(strides).chunks(selection.block_size) { use(@values_at(entries)) }
    return
  }

  var block = List.filled(min(count, selection.block_size), 0.0)
  for start in 0..count by block.size {
    block.truncate(count - start)
    @read_stretch(first + start, edit block)
    use(block)
  }
}

// Fills `out` with the entries that start at this one.
simd fn Plain.read_stretch(self, first: Size, edit out: [F64]) {
  var done = 0
  if @rounding is :grid(grid) and grid.width <= 14 {
    // Four codes fit in a word, wherever the first starts.
    mask = u64(fields.largest_code(grid.width))
    shifts = arrays.map([0, 1, 2, 3], j => u64(j * grid.width))
    var bit = first * grid.width
    while done + 4 <= out.size and bit / 8 + 8 <= @codes.size {
      word = @codes.load_le64(bit / 8) >> (bit % 8)
      var codes = [i32(0); 4]
      for j in 0..4 { codes[j] = i32.wrap((word >> Int(shifts[j] & 63)) & mask) }
      for j in 0..4 { out[done + j] = F64(codes[j]).mul_add(grid.step, grid.low) }
      done += 4
      bit += 4 * grid.width
    }
  }

  for i in done..out.size { out[i] = @value_at(first + i) }
}
