// A remainder rounded to a byte a cell, whose products are right to about 1% and many times
// quicker. That's plenty for finding directions in noise, since those are stored in about two bits
// a cell.
import parallel
import ./matrix { Matrix }
import ./remainder { Remainder }

// A processor multiplies four bytes of a row by four of a column, and adds them, in one step.
const depth = 4
const tile_rows = 8
const panel_width = 32

// A step of a tile's rows, where 128 stands for zero, and of a panel's columns.
type TileStep = [u8; depth * tile_rows]
type PanelStep = [i8; depth * panel_width]

const zero: u8 = 128
const band_rows = 256

// Some rows in tiles, and the same cells in tiles of their transpose. A row's unit is its scale.
type Band { scales: List<F64>, tiles: List<TileStep>, transposed: List<TileStep> }

pub type Coarse { rows: Size, columns: Size, bands: List<Band> }

pub fn Coarse.of(rest: Remainder) -> Coarse {
  rows = rest.of.rows()
  bands = parallel.filled_by(rows.ceil_div(band_rows), band => {
    Band.of(rest, band * band_rows, min(band_rows, rows - band * band_rows))
  })

  Coarse { rows, columns: rest.of.columns(), bands }
}

fn Band.of(rest: Remainder, top: Size, rows: Size) -> Band {
  width = rest.of.columns().round_up(tile_rows)
  steps = width * band_rows / (depth * tile_rows)
  var band = Band {
    scales: [],
    tiles: List.filled(steps, [zero; depth * tile_rows]),
    transposed: List.filled(steps, [zero; depth * tile_rows]),
  }

  var bytes = List.filled(tile_rows * width, zero)
  for first in 0..rows by remainder.job_rows {
    picked = rest.pick(List.filled_by(min(remainder.job_rows, rows - first), i => top + first + i))
    for tile in 0..picked.rows by tile_rows {
      for i in tile..min(tile + tile_rows, picked.rows) {
        band.scales.push(round_row(edit bytes.chunk(i - tile, width), picked.row(i)))
      }

      band.put_tile((first + tile) / tile_rows, bytes, width)
    }
  }

  band
}

// Returns the scale.
simd fn round_row(edit bytes: [u8], row: [F64]) -> F64 {
  largest = matrix.largest(row)
  factor = factor_for(largest)
  edit out = bytes[..row.size]
  for j in 0..row.size {
    out[j] = low_byte(row[j].mul_add(factor, rounder + F64(zero)))
  }

  largest / 127.0
}

// Anything so small that this would overflow is lost among the rest anyway.
fn factor_for(largest: F64) -> F64 {
  if largest > 1e-300 { 127.0 / largest } else { 0.0 }
}

// Adding this rounds a small number to a whole one, which is then in the float's lowest bits.
const rounder = 6755399441055744.0

inline fn low_byte(rounded: F64) -> u8 { u8.wrap(rounded.bits()) }

simd fn Band.put_tile(edit self, tile: Size, bytes: [u8], width: Size) {
  edit steps = @tiles.chunk(tile, width / depth)
  for i in 0..tile_rows {
    row = bytes.chunk(i, width)
    for k, edit step in steps { step.store_le32(depth * i, row.load_le32(depth * k)) }
  }

  for half in 0..tile_rows / depth {
    rows = bytes.chunk(half, depth * width)
    for column in 0..width / tile_rows {
      edit step = @transposed[(column * band_rows + tile * tile_rows) / depth + half]
      for k in 0..depth {
        cells = rows[k * width + column * tile_rows..][..tile_rows]
        for j in 0..tile_rows { step[depth * j + k] = cells[j] }
      }
    }
  }
}

// Returns these rows as columns, each in its own unit.
pub fn Coarse.as_columns(self, rows: [Int]) -> Matrix {
  steps = @columns.round_up(tile_rows) / depth
  tiles = rows.map(i => @bands[i / band_rows].tiles.chunk(i % band_rows / tile_rows, steps))
  var picked = Matrix.zeros(@columns, rows.size)
  picked.cells.parallel_chunks(256 * rows.size, (first, edit part) => {
    for j in 0..part.size / rows.size {
      column = first / rows.size + j
      for k, edit x in part.chunk(j, rows.size) {
        x = F64(tiles[k][column / depth][rows[k] % tile_rows * depth + column % depth]) - F64(zero)
      }
    }
  })

  picked
}

// Some columns of a product's right side. `offsets` are their products with a row of zeros.
type Panel { steps: List<PanelStep>, scales: [F64; panel_width], offsets: [F64; panel_width] }

// Each row is multiplied by its factor first.
fn panels_of(of: Matrix, factors: [F64]) -> List<Panel> {
  parallel.filled_by(of.columns.ceil_div(panel_width), k => Panel.of(of, k * panel_width, factors))
}

simd fn Panel.of(from: Matrix, first: Size, row_factors: [F64]) -> Panel {
  var largest = [0.0; panel_width]
  for i, row_factor in row_factors {
    cells = lanes_at(from, i, first)
    for j in 0..panel_width {
      size = (cells[j] * row_factor).abs()
      largest[j] = if size > largest[j] { size } else { largest[j] }
    }
  }

  var factors = [0.0; panel_width], scales = [0.0; panel_width]
  for j, size in largest { (factors[j], scales[j]) = (factor_for(size), size / 127.0) }

  var steps = List.filled(from.rows.round_up(band_rows) / depth, [i8(0); depth * panel_width])
  var offsets = [0.0; panel_width]
  for k in 0..from.rows.ceil_div(depth) {
    var words = [u32(0); panel_width]
    for i in 0..min(depth, from.rows - depth * k) {
      cells = lanes_at(from, depth * k + i, first)
      row_factor = row_factors[depth * k + i]
      var rounded = [0.0; panel_width]
      for j in 0..panel_width {
        rounded[j] = (cells[j] * row_factor).mul_add(factors[j], rounder)
      }

      for j in 0..panel_width { offsets[j] += rounded[j] - rounder }
      for j in 0..panel_width { words[j] |= (u32.wrap(rounded[j].bits()) & 255) << (8 * i) }
    }

    edit step = steps[k]
    for j in 0..panel_width {
      for i in 0..depth { step[depth * j + i] = i8.wrap(words[j] >> (8 * i)) }
    }
  }

  for edit offset in offsets { offset *= F64(zero) }
  Panel { steps, scales, offsets }
}

// The lanes past the row's end have whatever comes next, and their products are never stored.
inline fn lanes_at(from: Matrix, row: Int, first: Int) -> [F64; panel_width] {
  at = row * from.columns + first
  var lanes = [0.0; panel_width]
  if at + panel_width <= from.cells.size {
    cells = from.cells[at..][..panel_width]
    for j in 0..panel_width { lanes[j] = cells[j] }
  } else {
    for j in 0..panel_width {
      lanes[j] = if at + j < from.cells.size { from.cells[at + j] } else { 0.0 }
    }
  }

  lanes
}

type Sums = [[F64; panel_width]; tile_rows]

// The most that a step can add to a sum or take from it, and how many steps a sum is given.
const max_step = depth * 255 * 128
const max_steps = 4096

// The processor's instruction has no guard, so callers prove that the sum fits.
inline fn exact_sum(sum: i32, step: i32) -> i32 {
  proved require i32.min_value() <= sum + step <= i32.max_value()
  claim result == sum + step

  sum +% step
}

// Each sum is within what this many steps can come to, or one more if it's before the one at hand.
spec fn are_bounded(
  sums: [[i32; panel_width]; tile_rows],
  steps: Int,
  row: Int,
  column: Int,
) -> Bool {
  every i in 0..tile_rows {
    every j in 0..panel_width {
      most = max_step * if i < row or (i == row and j < column) { steps + 1 } else { steps }
      -most <= sums[i][j] <= most
    }
  }
}

simd fn add_steps(edit totals: Sums, tile: [TileStep], panel: [PanelStep]) {
  require tile.size <= panel.size

  for first in 0..tile.size by max_steps {
    lefts = tile[first..min(first + max_steps, tile.size)]
    rights = panel[first..][..lefts.size]
    var sums = [[i32(0); panel_width]; tile_rows]
    for k in 0..lefts.size {
      // The sums are bounded by how many steps they've taken.
      invariant are_bounded(sums, k, 0, 0)

      right = rights[k]
      for i in 0..tile_rows {
        for j in 0..panel_width {
          invariant are_bounded(sums, k, i, j)

          sums[i][j] = exact_sum(
            sums[i][j],
            i32(lefts[k][4 * i]) * i32(right[4 * j])
              + i32(lefts[k][4 * i + 1]) * i32(right[4 * j + 1])
              + i32(lefts[k][4 * i + 2]) * i32(right[4 * j + 2])
              + i32(lefts[k][4 * i + 3]) * i32(right[4 * j + 3]),
          )
        }
      }
    }

    for i in 0..tile_rows {
      for j in 0..panel_width { totals[i][j] += F64(sums[i][j]) }
    }
  }
}

// Makes a product that has this many rows. `add_tile` is given a tile's number and a panel.
fn product(
  factors: [F64],
  right: Matrix,
  right_factors: [F64],
  add_tile: pure fn(edit Sums, Int, [PanelStep]),
) -> Matrix {
  panels = panels_of(right, right_factors)
  columns = right.columns
  var out = Matrix.zeros(factors.size, columns)
  out.cells.parallel_chunks(8 * tile_rows * columns, (start, edit job) => {
    for top in 0..job.size / columns by tile_rows {
      row = start / columns + top
      for k, panel in panels {
        var sums = [[0.0; panel_width]; tile_rows]
        add_tile(edit sums, row / tile_rows, panel.steps)
        for i in 0..min(tile_rows, factors.size - row) {
          edit cells = job.chunk(top + i, columns).chunk_up_to(k, panel_width)
          panel.store(edit cells, sums[i], factors[row + i])
        }
      }
    }
  })

  out
}

simd fn Panel.store(self, edit out: [F64], sums: [F64; panel_width], factor: F64) {
  require out.size <= panel_width

  for j in 0..out.size { out[j] = (sums[j] - @offsets[j]) * @scales[j] * factor }
}

fn Coarse.scales(self) -> List<F64> { @bands.flat_map(band => band.scales) }

pub fn Coarse.times(self, right: Matrix) -> Matrix {
  require right.rows == @columns, right.columns > 0

  steps = @columns.round_up(tile_rows) / depth
  product(@scales(), right, List.filled(@columns, 1.0), (edit sums, tile, panel) => {
    band = @bands[tile * tile_rows / band_rows]
    add_steps(edit sums, band.tiles.chunk(tile % (band_rows / tile_rows), steps), panel)
  })
}

pub fn Coarse.transposed_times(self, right: Matrix) -> Matrix {
  require right.rows == @rows, right.columns > 0

  steps = band_rows / depth
  product(List.filled(@columns, 1.0), right, @scales(), (edit sums, tile, panel) => {
    for k, band in @bands {
      add_steps(edit sums, band.transposed.chunk(tile, steps), panel.chunk(k, steps))
    }
  })
}
