// A plainly rounded table, which has one code of the same width for each entry.
//
//   1 byte    0 to 52 for a grid of that width, 0xF4 for 32-bit floats or 0xF8 for 64-bit floats
//   16 bytes  only for a grid: `low` and `step`, as floats. An entry is low + code * step
//   the rest  the codes or the floats, in the order of the entries
import cursor
import math
import parallel
import ./accuracy { Bounds, Limit, Norm }
import ./fields { Width }
import ./grouping
import ./matrix
import ./selection { Selection }
import ./summary { Summary }
import ./tolerance { Tolerance }

pub data Grid { width: Width, low: F64, step: F64 }

// The two kinds of floats are for limits that no grid of their size can meet. Both are exact.
pub type Rounding = grid(Grid) | f32 | f64

// What comes before a grid's codes. Floats have only the first byte.
pub const grid_header_size = 17

const f32_tag: u8 = 0xF4
const f64_tag: u8 = 0xF8

pub fn Rounding.width(self) -> Int {
  match self {
    :grid(grid) => grid.width
    :f32 => 32
    :f64 => 64
  }
}

pub fn Rounding.codes_size(self, entry_count: Size) -> Int { (entry_count * @width() + 7) / 8 }

inline fn Grid.value_of(self, code: Int) -> F64 { F64(code).mul_add(@step, @low) }

// Returns the code as a float. `factor` is a power of two that keeps the subtraction from
// overflowing.
inline fn Grid.nearest_code(self, value: F64, factor: F64) -> F64 {
  steps = ((value * factor - @low * factor) / (@step * factor)).round_half_even()
  largest = F64(fields.largest_code(@width))
  if steps > 0.0 {
    if steps < largest { steps } else { largest }
  } else {
    0.0
  }
}

pub fn grid_for(summary: Summary, width: Width) -> Grid {
  if width == 0 { return Grid { width, low: summary.mean, step: 0.0 } }

  Summary { low, high, .. } = summary
  factor = summary.factor()
  steps = F64(fields.largest_code(width))
  var step = (high * factor - low * factor) / steps / factor

  // Rounding the step up could take the top of the grid past the largest float.
  while steps.mul_add(step, low) == F64.infinity() { step = step.nextafter(0.0) }
  Grid { width, low, step }
}

pub fn fit_f32(values: [F64]) -> Bool { values.all(value => F64(F32(value)) == value) }

// Returns the narrowest rounding of at least `min_width` bits that should meet the bounds.
pub fn choose(values: [F64], summary: Summary, bounds: Bounds, min_width: Int = 0) -> Rounding {
  claim match result {
    :grid(grid) => grid.width >= min_width
      and identical(grid, grid_for(summary, grid.width))
      and is_within(grid.width, values, summary, bounds)
      and (grid.width < 32 or not fit_f32(values))
    :f32 => fit_f32(values)
    :f64 => not fit_f32(values)
  }

  claim every width: Width {
    if min_width <= width < result.width() { not is_within(width, values, summary, bounds) }
  }

  fits_f32 = fit_f32(values)

  // Values may lie right on a narrow grid and between the points of a wider one, so each is tried.
  for width in min_width..if fits_f32 { 32 } else { fields.max_width + 1 } {
    if is_within(width, values, summary, bounds) { return :grid(grid_for(summary, width)) }
  }

  if fits_f32 { :f32 } else { :f64 }
}

// Returns how many bytes the codes of that rounding take, without their header.
pub fn least_codes_size(values: [F64], summary: Summary, bounds: Bounds) -> Int {
  choose(values, summary, bounds).codes_size(values.size)
}

// Whether every rounding that `choose` might return takes more than this many bytes.
pub spec fn exceeds(size: Size, values: [F64], summary: Summary, bounds: Bounds) -> Bool {
  values.size * 32 > 8 * size and every width: Width {
    values.size * width > 8 * size or not is_within(width, values, summary, bounds)
  }
}

// That's quick to see if the size is small, since narrow grids fail early.
pub fn needs_more_than(size: Size, values: [F64], summary: Summary, bounds: Bounds) -> Bool {
  claim if result { exceeds(size, values, summary, bounds) }

  for width in 0..fields.max_width + 1 {
    if values.size * width > 8 * size { return width <= 32 }
    if is_within(width, values, summary, bounds) { return false }
  }

  false
}

// A multiple of 8, so that a job's codes start on a byte.
const job_size = 1 << 15

pub fn is_within(width: Width, values: [F64], summary: Summary, bounds: Bounds) -> Bool {
  grid = grid_for(summary, width)
  if bounds.limit is some(limit) and not grid.meets(limit, values, summary) { return false }

  (given, factor) = (bounds.tolerance else return true, summary.factor())
  jobs = values.chunks(job_size).list()
  parallel.find_where(jobs, job => not grid.keeps(given, job, factor)) is none
}

simd fn Grid.keeps(self, given: Tolerance, values: [F64], factor: F64) -> Bool {
  var rounded = [0.0; 512]
  for block in values.chunks(rounded.size) {
    edit these = rounded[..block.size]
    for i, value in block { these[i] = @nearest_code(value, factor).mul_add(@step, @low) }
    if given.first_outside(these, block) is not none { return false }
  }

  true
}

// Stops as soon as the allowance is spent, which for most widths is in the first batch.
fn Grid.meets(self, limit: Limit, values: [F64], summary: Summary) -> Bool {
  factor = summary.factor()
  allowance = summary.norm.squares_at(accuracy.scale_for(summary.norm.largest)) * limit * limit
  var spent = 0.0, at = 0
  while at < values.size {
    batch = values[at..].first_items(at.clamp(job_size, 64 * job_size))
    spent += math.sum(parallel.map(batch.chunks(job_size).list(), job => @error_in(job, factor)))
    if not (spent <= allowance) { return false }
    at += batch.size
  }

  true
}

simd fn Grid.error_in(self, values: [F64], factor: F64) -> F64 {
  var sum = 0.0, differences = [0.0; 512]
  for block in values.chunks(differences.size) {
    edit these = differences[..block.size]
    for i, value in block {
      these[i] = (@nearest_code(value, factor).mul_add(@step, @low) - value) * factor
    }

    sum += matrix.dot(these, these)
  }

  sum
}

pub fn encode(values: [F64], norm: Norm, rounding: Rounding) -> List<u8> {
  claim result.size == rounding.codes_size(values.size) + if rounding is :grid(_) { 17 } else { 1 }

  var header = List<u8>()
  match rounding {
    :grid(grid) => {
      header.push(u8(grid.width))
      header.put_le64s([grid.low, grid.step], number => number.bits())
    }
    :f32 => header.push(f32_tag)
    :f64 => header.push(f64_tag)
  }

  width = rounding.width()
  if width == 0 { return header }

  factor = F64(1).ldexp(accuracy.scale_for(norm.largest))
  var out = List.filled(header.size + rounding.codes_size(values.size), u8(0))
  out[..header.size].copy_from(header)
  out[header.size..].parallel_chunks(job_size / 8 * width, (first, edit part) => {
    part.copy_from(codes_of(values[first * 8 / width..].first_items(job_size), rounding, factor))
  })

  out
}

simd fn codes_of(values: [F64], rounding: Rounding, factor: F64) -> List<u8> {
  var out = List<u8>()
  match rounding {
    :grid(grid) => return grid.codes_of(values, factor)
    :f32 => out.put_le32s(values, value => F32(value).bits())
    :f64 => out.put_le64s(values, value => value.bits())
  }

  out
}

// A whole number below this is in the lowest bits of their sum.
const code_base = F64(1 << fields.max_width)

inline fn Grid.codes_of(self, values: [F64], factor: F64) -> List<u8> {
  size = (values.size * @width + 7) / 8
  var out = List.filled(size + 8, u8(0)), codes = [u64(0); 512], bit: Size = 0, pending: u64 = 0
  for block in values.chunks(codes.size) {
    for i, value in block {
      codes[i] = (@nearest_code(value, factor) + code_base).bits() ^ code_base.bits()
    }

    // Each store has the bits of the last byte so far, and a code, which together fit in a word.
    for code in codes[..block.size] {
      pending |= code <<% (bit % 8)
      out.store_le64(bit / 8, pending)
      pending >>= (bit % 8 + @width) & 56
      bit += @width
    }
  }

  out.truncate(size)
  out
}

// A stored table. Its codes stay where they are until they're asked for.
pub type Plain { pub readonly rounding: Rounding, codes: [u8] }

// Returns none unless the bytes are a table of just this many entries.
pub fn decode(bytes: [u8], entry_count: Size) -> Plain? {
  var input = cursor.new(bytes)
  rounding = try (read_rounding(edit input) catch _ { return none })
  if input.remaining() != rounding.codes_size(entry_count) { return none }
  Plain { rounding, codes: input.rest }
}

pub fn read_rounding(edit input: cursor.Cursor) -> Rounding? {
  tag = input.u8()
  if tag == f32_tag { return :f32 }
  if tag == f64_tag { return :f64 }

  width = try Width.of(tag)
  :grid(Grid { width, low: F64.from_bits(input.le64()), step: F64.from_bits(input.le64()) })
}

// Returns the value whose code starts at this bit.
pub inline fn Rounding.value_at(self, codes: [u8], bit: Int) -> F64 {
  match self {
    :grid(grid) => grid.value_of(fields.get(codes, bit, grid.width))
    :f32 => F64(F32.from_bits(codes.load_le32(bit / 8)))
    :f64 => F64.from_bits(codes.load_le64(bit / 8))
  }
}

inline fn Plain.value_at(self, entry: Int) -> F64 {
  @rounding.value_at(@codes, entry * @rounding.width())
}

pub simd fn Plain.values_at(self, entries: [Int]) -> List<F64> {
  entries.map(entry => @value_at(entry))
}

// Passes on the selected entries, in blocks as `archive.Reader.each_block` describes.
pub fn Plain.each_block(self, chosen: Selection, strides: [Int], use: fn([F64])) {
  var first = 0, last = 0
  for k, positions in chosen.positions {
    first += positions[0] * strides[k]
    last += positions[positions.size - 1] * strides[k]
  }

  count = chosen.entry_count()
  if last - first >= count {
    for entries in chosen.offsets(strides).chunks(grouping.block_size) { use(@values_at(entries)) }
    return
  }

  var block = List.filled(min(count, grouping.block_size), 0.0)
  for start in 0..count by block.size {
    block.truncate(count - start)
    @read_stretch(first + start, edit block)
    use(block)
  }
}

// Fills `out` with the entries that start at this one.
simd fn Plain.read_stretch(self, first: Size, edit out: [F64]) {
  // Four at a time, they have the bits that they have alone.
  claim every i in 0..out.size { identical(out[i], @value_at(first + i)) }

  var done = 0
  if @rounding is :grid(grid) and grid.width <= 14 {
    // Four codes fit in a word, wherever the first starts.
    mask = u64(fields.largest_code(grid.width))
    shifts = [0, u64(grid.width), u64(2 * grid.width), u64(3 * grid.width)]
    var bit = first * grid.width
    while done + 4 <= out.size and bit / 8 + 8 <= @codes.size {
      invariant bit == (first + done) * grid.width
      invariant every i in 0..done { identical(out[i], @value_at(first + i)) }

      word = @codes.load_le64(bit / 8) >> (bit % 8)
      var codes = [i32(0); 4]
      for j in 0..4 { codes[j] = i32.wrap((word >> Int(shifts[j] & 63)) & mask) }
      prove every j in 0..4 {
        codes[j] == fields.get(@codes, (first + done + j) * grid.width, grid.width)
      } by {
        fields.is_in_word(@codes, bit, j * grid.width, grid.width)
      }

      for j in 0..4 { out[done + j] = F64(codes[j]).mul_add(grid.step, grid.low) }
      done += 4
      bit += 4 * grid.width
    }
  }

  for i in done..out.size { out[i] = @value_at(first + i) }
}
