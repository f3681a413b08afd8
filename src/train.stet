// A stored tensor train: its layout, and then its codes with no gaps, and zeros to fill the last
// byte. The codes go core by core, then matrix by matrix, then row by row.
//
// A cell's values are a step apart and centered on zero, so a width of 1 gives half a step either
// way, and a width of 0 gives zero.
part proofs/train

import parallel
import cursor/low_bits
import ./fields { Width }
import ./layout { Layout }
import ./halves { Half, Halves }
import ./matrix { Matrix, Panels }
import ./selection { Selection }

// Returns how many steps from zero a code's value is.
pub inline fn steps_of(code: Int, width: Width) -> F64 { F64(code) - reach(width) }

// Returns how many steps from zero the farthest value of this width is.
pub inline fn reach(width: Width) -> F64 { 0.5 * F64(fields.largest_code(width)) }

pub inline fn nearest_code(steps: F64, width: Width) -> Int {
  // Adding before rounding would lose the fraction at the largest widths.
  (steps.floor() + (reach(width) + 0.5)).to_int_clamped(0, fields.largest_code(width))
}

fn code_bytes(shape: Layout, matrix_bits: [Int]) -> i128 {
  (
    List.filled_by(shape.cores.size, k => i128(shape.cores[k].length) * i128(matrix_bits[k])).sum()
      + 7
  ) / 8
}

pub fn encoded_size(shape: Layout) -> Int {
  shape.encode().size + Int(code_bytes(shape, shape.cores.map(core => core.matrix_bits())))
}

// `cell_at(core, position, row, column)` gives the number to be rounded into each cell.
pub fn encode(shape: Layout, cell_at: pure fn(Int, Int, Int, Int) -> F64) -> List<u8> {
  var writer = low_bits.Writer.append_to(shape.encode())
  for k, core in shape.cores {
    steps = core.scales.map(scale => layout.step_of(shape.unit, scale))
    (span, matrix_bits) = (16_384.ceil_div(core.widths.size), core.matrix_bits())
    parts = parallel.filled_by(core.length.ceil_div(span), job => {
      var part = low_bits.Writer.new()
      for position in job * span..min((job + 1) * span, core.length) {
        for a in 0..core.left_rank {
          for b, width in core.widths.chunk(a, steps.size) {
            code = nearest_code(cell_at(k, position, a, b) / steps[b], Width(width))
            fields.put(edit part, code, Width(width))
          }
        }
      }

      part.finish()
    })

    for job, part in parts {
      fields.put_bits(edit writer, part, min(span, core.length - job * span) * matrix_bits)
    }
  }

  writer.finish()
}

// The codes stay where they are until they're asked for. `starts` has each core's first bit.
pub type Train {
  pub readonly layout: Layout,
  starts: List<Int>,
  matrix_bits: List<Int>,
  codes: [u8],
}

// Returns none unless the bytes are just one train, for a table of this shape.
pub fn decode(bytes: [u8], lengths: [Int]) -> Train? {
  from bytes

  (shape, codes) = try layout.decode(bytes, lengths)
  matrix_bits = shape.cores.map(core => core.matrix_bits())
  if code_bytes(shape, matrix_bits) != codes.size { return none }

  var starts = List<Int>(), bit = 0
  for k, core in shape.cores {
    starts.push(bit)
    bit += core.length * matrix_bits[k]
  }

  Train { layout: shape, starts, matrix_bits, codes }
}

// Reads a row of cells that starts at this bit, and returns the bit after it.
inline fn read_cells(
  codes: [u8],
  start: Size,
  widths: [u8],
  steps: [F64],
  edit row: [F64],
) -> Size {
  require widths.size == row.size, steps.size == row.size

  claim result == start + widths.sum()
  claim every b in 0..row.size {
    identical(row[b], cell_in_row(codes, start, widths, steps, b))
  }

  var bit = start, at = 0
  while at < row.size {
    invariant at <= row.size and bit == start + widths[..at].sum()
    invariant every b in 0..at {
      identical(row[b], cell_in_row(codes, start, widths, steps, b))
    }

    // Eight codes of up to 7 bits are all in one word.
    if at + 8 <= row.size
        and widths.load_le64(at) & 0xF8F8_F8F8_F8F8_F8F8 == 0
        and bit / 8 + 8 <= codes.size {
      ends = widths.load_le64(at) *% 0x0101_0101_0101_0101
      word = codes.load_le64(bit / 8) >> (bit % 8)
      proof ends_are_sums(widths, at)
      var lanes = [0.0; 8]
      for j in 0..8 {
        invariant every b in 0..j {
          identical(lanes[b], cell_in_row(codes, start, widths, steps, at + b))
        }

        largest = (u64(1) << Int(widths[at + j] & 7)) - 1
        code = (word >> Int(((ends <<% 8) >> (8 * j)) & 63)) & largest
        proof fields.is_in_word(
          codes,
          bit,
          widths[..at + j].sum() - widths[..at].sum(),
          widths[at + j],
        )
        proof small_steps_are_exact(code, widths[at + j])
        lanes[j] =
          fields.small_float(largest).mul_add(-0.5, fields.small_float(code)) * steps[at + j]
      }

      for j in 0..8 { row[at + j] = lanes[j] }
      (bit, at) = (bit + Int(ends >> 56), at + 8)
    } else {
      width = Width(widths[at])
      row[at] = steps_of(fields.get(codes, bit, width), width) * steps[at]
      (bit, at) = (bit + width, at + 1)
    }
  }

  bit
}

fn Train.first_bit(self, k: Int, position: Int) -> Size { @starts[k] + position * @matrix_bits[k] }

// Cell (a, b) of core k's matrix at this position, as the format describes it.
spec fn Train.cell(self, k: Int, position: Int, steps: [F64], a: Int, b: Int) -> F64 {
  core = @layout.cores.get(k) else return 0.0
  at = a * steps.size + b
  width = Width.of(core.widths.get(at) else 0) else return 0.0
  steps_of(low_bits.number_at(@codes, @code_start(k, position, at), width), width)
    * (steps.get(b) else 0.0)
}

// The bit at which that matrix has the code of the cell with this number.
spec fn Train.code_start(self, k: Int, position: Int, cell: Int) -> Int {
  first = (@starts.get(k) else 0) + position * (@matrix_bits.get(k) else 0)
  core = @layout.cores.get(k) else return first
  first + core.widths[..min(max(cell, 0), core.widths.size)].sum()
}

// Item j of the product of a vector from this end with that matrix, after this many of its terms.
// They're taken in order, by fused multiply-adds.
spec fn Train.sum_after(
  self,
  terms: Int,
  vector: [F64],
  end: End,
  k: Int,
  position: Int,
  steps: [F64],
  j: Int,
) -> F64 {
  if terms <= 0 { return 0.0 }

  i = terms - 1
  cell = if end is :left {
    @cell(k, position, steps, i, j)
  } else {
    @cell(k, position, steps, j, i)
  }

  (vector.get(i) else 0.0).mul_add(cell, @sum_after(i, vector, end, k, position, steps, j))
}

// Reads row a of that matrix, and returns the bit after it.
inline fn Train.read_row(
  self,
  k: Int,
  position: Int,
  steps: [F64],
  a: Int,
  bit: Size,
  edit row: [F64],
) -> Size {
  proved require a >= 0, bit == @code_start(k, position, a * steps.size)
  claim result == @code_start(k, position, (a + 1) * steps.size)
  claim row.size == steps.size
  claim every b in 0..row.size { identical(row[b], @cell(k, position, steps, a, b)) }

  read_cells(@codes, bit, @layout.cores[k].widths.chunk(a, steps.size), steps, edit row)
}

// Reads the matrix of core k at this position.
simd fn Train.read_matrix(self, k: Int, position: Int, steps: [F64], edit cells: [F64]) {
  claim every a in 0..@layout.cores[k].left_rank {
    every b in 0..steps.size {
      identical(cells.get(a * steps.size + b), some(@cell(k, position, steps, a, b)))
    }
  }

  var bit = @first_bit(k, position)
  for a in 0..@layout.cores[k].left_rank {
    invariant bit == @code_start(k, position, a * steps.size)
    invariant every i in 0..a {
      every b in 0..steps.size {
        identical(cells.get(i * steps.size + b), some(@cell(k, position, steps, i, b)))
      }
    }

    bit = @read_row(k, position, steps, a, bit, edit cells.chunk(a, steps.size))
  }
}

// Sets `out` to the vector times that matrix, which is never in memory. This and the next add their
// terms in the same order as `matrix.multiply`.
simd fn Train.vector_times(
  self,
  vector: [F64],
  k: Int,
  position: Int,
  steps: [F64],
  edit out: [F64],
) {
  claim every j in 0..out.size {
    if identical((old out)[j], 0.0) {
      identical(out[j], @sum_after(vector.size, vector, :left, k, position, steps, j))
    }
  }

  var bit = @first_bit(k, position), row = List.filled(steps.size, 0.0)
  for a, x in vector {
    invariant bit == @code_start(k, position, a * steps.size)
    invariant every j in 0..out.size {
      if identical((old out)[j], 0.0) {
        identical(out[j], @sum_after(a, vector, :left, k, position, steps, j))
      }
    }

    bit = @read_row(k, position, steps, a, bit, edit row)
    matrix.add_scaled(edit out, row, x)
  }
}

// Sets `out` to that matrix times the vector. Eight rows' sums overlap, since each waits on itself.
simd fn Train.times_vector(
  self,
  vector: [F64],
  k: Int,
  position: Int,
  steps: [F64],
  edit out: [F64],
) {
  claim every j in 0..out.size {
    identical(out[j], @sum_after(vector.size, vector, :right, k, position, steps, j))
  }

  size = vector.size
  var bit = @first_bit(k, position), rows = List.filled(8 * size, 0.0)
  for top in 0..out.size by 8 {
    invariant bit == @code_start(k, position, min(top, out.size) * steps.size)
      and rows.size == 8 * size
    invariant every j in 0..min(top, out.size) {
      identical(out[j], @sum_after(size, vector, :right, k, position, steps, j))
    }

    count = min(8, out.size - top)
    for i in 0..count {
      invariant bit == @code_start(k, position, (top + i) * steps.size) and rows.size == 8 * size
      invariant every a in 0..i {
        every b in 0..size {
          identical(rows.get(a * size + b), some(@cell(k, position, steps, top + a, b)))
        }
      }

      bit = @read_row(k, position, steps, top + i, bit, edit rows.chunk(i, size))
    }

    var sums = [0.0; 8]
    for b, x in vector {
      invariant every i in 0..count {
        identical(sums[i], @sum_after(b, vector, :right, k, position, steps, top + i))
      }

      for i in 0..8 { sums[i] = x.mul_add(rows[i * size + b], sums[i]) }
    }

    out[top..][..count].copy_from(sums[..count])
  }
}

// Returns the link that divides the whole table most evenly, as the number of cores before it. It
// mustn't depend on what's selected, since multiplying in another order changes the last bits.
pub fn middle(lengths: [Int]) -> Int {
  links = List.filled_by(lengths.size - 1, k => k + 1)
  links.min_by(k => max(selection.product(lengths[..k]), selection.product(lengths[k..])))
    else panic("a train has two cores or more")
}

type End = left | right

// Multiplies the chosen matrices from one end to the middle.
fn Train.half(self, end: End, chosen: Selection) -> Half {
  count = @layout.cores.size
  link = middle(@layout.cores.map(core => Int(core.length)))
  var vectors = Matrix { rows: 1, columns: 1, cells: [1.0] }
  var strides = List.filled(chosen.positions.size, 0)
  for step in 0..if end is :left { link } else { count - link } {
    k = if end is :left { step } else { count - 1 - step }
    axis = @layout.cores[k].axis
    strides[axis] = vectors.rows
    vectors = @extended(vectors, end, k, chosen.positions[axis])
  }

  Half { vectors, strides }
}

// Returns the products of all the vectors with the first position's matrix, then the next's.
fn Train.extended(self, vectors: Matrix, end: End, k: Int, positions: [Int]) -> Matrix {
  core = @layout.cores[k]
  steps = core.scales.map(scale => layout.step_of(@layout.unit, scale))
  columns = if end is :left { core.right_rank() } else { core.left_rank }
  size = vectors.rows * columns
  var cells = List.filled(positions.size * size, 0.0)
  cells.parallel_chunks(16_384.ceil_div(size + core.widths.size) * size, (first, edit part) => {
    own = positions[first / size..][..part.size / size]
    if vectors.rows == 1 {
      for i, position in own {
        match end {
          :left => @vector_times(vectors.cells, k, position, steps, edit part.chunk(i, size))
          :right => @times_vector(vectors.cells, k, position, steps, edit part.chunk(i, size))
        }
      }

      return
    }

    var one = Matrix.zeros(core.left_rank, core.right_rank())
    for i, position in own {
      @read_matrix(k, position, steps, edit one.cells)
      panels = if end is :left { Panels.of(one) } else { Panels.of_transposed(one) }
      matrix.multiply(edit part.chunk(i, size), vectors.cells, panels, panels.whole())
    }
  })

  Matrix { rows: positions.size * vectors.rows, columns, cells }
}

// Multiplies only the selected matrices, inward from both ends, so that entries share nearly all of
// the work.
pub fn Train.halves(self, chosen: Selection) -> Halves {
  // The table's last axis goes across, so that neighboring entries are computed side by side.
  last = @layout.cores.find_max_by(core => core.axis) else panic("a train has cores")
  is_left = last < middle(@layout.cores.map(core => Int(core.length)))
  (across, down): (End, End) = if is_left { (:left, :right) } else { (:right, :left) }
  columns = halves.Columns.of(@half(across, chosen), chosen.lengths())
  Halves(chosen, @half(down, chosen), columns, F64(1).ldexp(@layout.exponent))
}
