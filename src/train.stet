// A stored tensor train: its layout, and then its codes with no gaps, and zeros to fill the last
// byte. The codes go core by core, then matrix by matrix, then row by row.
//
// A cell's values are a step apart and centered on zero, so a width of 1 gives half a step either
// way, and a width of 0 gives zero.
part stored_core, proofs/stored_core

import parallel
import cursor/low_bits
import ./axes
import ./fields { Width }
import ./halves { Half, Halves }
import ./layout { Layout }
import ./matrix { Matrix, Panels }
import ./selection { Selection }

// Returns how many steps from zero a code's value is.
pub inline fn steps_of(code: Int, width: Width) -> F64 { F64(code) - farthest_steps(width) }

// Returns how many steps from zero the farthest value of this width is.
pub inline fn farthest_steps(width: Width) -> F64 { 0.5 * F64(fields.largest_code(width)) }

pub inline fn nearest_code(steps: F64, width: Width) -> Int {
  // Adding before rounding would lose the fraction at the largest widths.
  (steps.floor() + (farthest_steps(width) + 0.5)).to_int_clamped(0, fields.largest_code(width))
}

fn code_bytes(shape: Layout, matrix_bits: [Int]) -> i128 {
  (
    List.filled_by(shape.cores.size, k => i128(shape.cores[k].length) * i128(matrix_bits[k])).sum()
      + 7
  ) / 8
}

pub fn encoded_size(shape: Layout) -> Int {
  shape.encode().size + Int(code_bytes(shape, shape.cores.map(core => core.matrix_bits())))
}

// `cell_at(core, position, row, column)` gives the number to be rounded into each cell.
pub fn encode(shape: Layout, cell_at: pure fn(Int, Int, Int, Int) -> F64) -> List<u8> {
  var writer = low_bits.Writer.append_to(shape.encode())
  for k, core in shape.cores {
    steps = core.scales.map(scale => layout.step_of(shape.unit, scale))
    (span, matrix_bits) = (16_384.ceil_div(core.widths.size), core.matrix_bits())
    parts = parallel.filled_by(core.length.ceil_div(span), job => {
      var part = low_bits.Writer.new()
      for position in job * span..min((job + 1) * span, core.length) {
        for a in 0..core.left_rank {
          for b, width in core.widths.chunk(a, steps.size) {
            code = nearest_code(cell_at(k, position, a, b) / steps[b], Width(width))
            fields.put(edit part, code, Width(width))
          }
        }
      }

      part.finish()
    })

    for job, part in parts {
      fields.put_bits(edit writer, part, min(span, core.length - job * span) * matrix_bits)
    }
  }

  writer.finish()
}

// The codes stay where they are until they're asked for. `starts` has each core's first bit.
pub type Train {
  pub readonly layout: Layout,
  starts: List<Int>,
  matrix_bits: List<Int>,
  codes: [u8],
}

// Returns none unless the bytes are just one train, for a table of this shape.
pub fn decode(bytes: [u8], lengths: [Int]) -> Train? {
  from bytes

  (shape, codes) = try layout.decode(bytes, lengths)
  matrix_bits = shape.cores.map(core => core.matrix_bits())
  if code_bytes(shape, matrix_bits) != codes.size { return none }

  var starts = List<Int>(), bit = 0
  for k, core in shape.cores {
    starts.push(bit)
    bit += core.length * matrix_bits[k]
  }

  Train { layout: shape, starts, matrix_bits, codes }
}

fn Train.core(self, k: Int) -> StoredCore {
  from self

  core = @layout.cores[k]
  StoredCore {
    codes: @codes,
    start: @starts[k],
    matrix_bits: @matrix_bits[k],
    left_rank: core.left_rank,
    widths: core.widths,
    steps: core.scales.map(scale => layout.step_of(@layout.unit, scale)),
  }
}

// Returns the link that divides the whole table most evenly, as the number of cores before it. It
// mustn't depend on what's selected, since multiplying in another order changes the last bits.
pub fn middle(lengths: [Int]) -> Int {
  links = List.filled_by(lengths.size - 1, k => k + 1)
  links.min_by(k => max(axes.product(lengths[..k]), axes.product(lengths[k..])))
    else panic("a train has two cores or more")
}

// Multiplies the chosen matrices from one end to the middle.
fn Train.half(self, end: End, chosen: Selection) -> Half {
  count = @layout.cores.size
  link = middle(@layout.cores.map(core => Int(core.length)))
  var vectors = Matrix { rows: 1, columns: 1, cells: [1.0] }
  var strides = List.filled(chosen.positions.size, 0)
  for step in 0..if end is :left { link } else { count - link } {
    k = if end is :left { step } else { count - 1 - step }
    axis = @layout.cores[k].axis
    strides[axis] = vectors.rows
    vectors = Extension { vectors, end, core: @core(k) }.at(chosen.positions[axis])
  }

  Half { vectors, strides }
}

// Multiplies only the selected matrices, inward from both ends, so that entries share nearly all of
// the work.
pub fn Train.halves(self, chosen: Selection) -> Halves {
  // The table's last axis goes across, so that neighboring entries are computed side by side.
  last = @layout.cores.find_max_by(core => core.axis) else panic("a train has cores")
  is_left = last < middle(@layout.cores.map(core => Int(core.length)))
  (across, down): (End, End) = if is_left { (:left, :right) } else { (:right, :left) }
  columns = halves.Columns.of(@half(across, chosen), chosen.lengths())
  Halves(chosen, @half(down, chosen), columns, F64(1).ldexp(@layout.exponent))
}
