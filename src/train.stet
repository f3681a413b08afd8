// A stored tensor train: its layout, and then its codes with no gaps, and zeros to fill the last
// byte. The codes go core by core, then matrix by matrix, then row by row.
//
// A cell's values are a step apart and centered on zero, so a width of 1 gives half a step either
// way, and a width of 0 gives zero.
import cursor/low_bits
import ./fields { Width }
import ./layout { Layout }
import ./matrix { Matrix }
import ./selection { Selection }

// Returns how many steps from zero a code's value is.
pub inline fn steps_of(code: Int, width: Width) -> F64 { F64(code) - reach(width) }

// Returns how many steps from zero the farthest value of this width is.
pub inline fn reach(width: Width) -> F64 { 0.5 * F64(fields.largest_code(width)) }

pub inline fn nearest_code(steps: F64, width: Width) -> Int {
  // Adding before rounding would lose the fraction at the largest widths.
  (steps.floor() + (reach(width) + 0.5)).to_int_clamped(0, fields.largest_code(width))
}

fn code_bits(shape: Layout) -> i128 {
  shape.cores.sum(core => i128(core.length) * i128(core.matrix_bits()))
}

pub fn encoded_size(shape: Layout) -> Int { shape.encode().size + Int((code_bits(shape) + 7) / 8) }

// `cell_at(core, position, row, column)` gives the number to be rounded into each cell.
pub fn encode(shape: Layout, cell_at: fn(Int, Int, Int, Int) -> F64) -> List<u8> {
  var writer = low_bits.Writer.append_to(shape.encode())
  for k, core in shape.cores {
    steps = core.scales.map(scale => layout.step_of(shape.unit, scale))
    for position in 0..core.length {
      for a in 0..core.left_rank {
        for b, width in core.widths.chunk(a, steps.size) {
          fields.put(edit writer, nearest_code(cell_at(k, position, a, b) / steps[b], width), width)
        }
      }
    }
  }

  writer.finish()
}

// The codes stay where they are until they're asked for. `starts` has each core's first bit.
pub type Train { pub readonly layout: Layout, starts: List<Int>, codes: [u8] }

// Returns none unless the bytes are just one train, for a table of this shape.
pub fn decode(bytes: [u8], lengths: [Int]) -> Train? {
  from bytes

  (shape, codes) = try layout.decode(bytes, lengths)
  if (code_bits(shape) + 7) / 8 != codes.size { return none }

  var starts = List<Int>(), bit = 0
  for core in shape.cores {
    starts.push(bit)
    bit += core.length * core.matrix_bits()
  }

  Train { layout: shape, starts, codes }
}

// Returns the chosen matrices of core k, with row a of the i-th in row `a * positions.size + i`.
fn Train.core_cells(self, k: Int, positions: [Int]) -> Matrix {
  core = @layout.cores[k]
  steps = core.scales.map(scale => layout.step_of(@layout.unit, scale))
  matrix_bits = core.matrix_bits()
  var cells = List.filled(core.left_rank * positions.size * steps.size, 0.0)
  for i, position in positions {
    var bit = @starts[k] + position * matrix_bits
    for a in 0..core.left_rank {
      edit row = cells.chunk(a * positions.size + i, steps.size)
      for b, width in core.widths.chunk(a, steps.size) {
        row[b] = steps_of(fields.get(@codes, bit, width), width) * steps[b]
        bit += width
      }
    }
  }

  Matrix { rows: core.left_rank * positions.size, columns: steps.size, cells }
}

// Returns the link that divides the whole table most evenly, as the number of cores before it. It
// mustn't depend on what's selected, since multiplying in another order changes the last bits.
fn Train.middle(self) -> Int {
  lengths: List<Int> = @layout.cores.map(core => Int(core.length))
  links = List.filled_by(lengths.size - 1, k => k + 1)
  links.min_by(k => max(selection.product(lengths[..k]), selection.product(lengths[k..])))
    else panic("a train has two cores or more")
}

// Returns the selected entries, in the table's own order of axes. It multiplies only the selected
// matrices, inward from both ends, so that entries share nearly all of the work.
pub fn Train.values(self, chosen: Selection) -> List<F64> {
  cores = @layout.cores
  middle = @middle()
  var left = Matrix { rows: 1, columns: 1, cells: [1.0] }
  var right = copy left
  for k, core in cores[..middle] {
    cells = @core_cells(k, chosen.positions[core.axis]).with_rows(core.left_rank)
    left = left.times(cells).with_columns(core.right_rank())
  }

  for k in reverse middle..cores.size {
    cells = @core_cells(k, chosen.positions[cores[k].axis])
    right = cells.times(right).with_rows(cores[k].left_rank)
  }

  by_axis = cores.sorted_indexes((a, b) => a.axis < b.axis)
  lengths: List<Int> = cores.map(core => Int(chosen.positions[core.axis].size))
  selection.transposed(left.times(right).cells, lengths, by_axis, F64(1).ldexp(@layout.exponent))
}
