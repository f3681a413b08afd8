// Dense matrices, stored row by row, and their product.

pub data Matrix { rows: Size, columns: Size, cells: List<F64> } where cells.size == rows * columns

pub fn Matrix.zeros(rows: Size, columns: Size) -> Matrix {
  Matrix { rows, columns, cells: List.filled(rows * columns, 0.0) }
}

pub fn Matrix.row(self, index: Int) -> [F64] { @cells.chunk(index, @columns) }

// Returns the same cells in the same order, as a matrix with this many rows.
pub fn Matrix.with_rows(take self, rows: Size) -> Matrix {
  Matrix { rows, columns: @cells.size / rows, cells: @cells }
}

pub fn Matrix.with_columns(take self, columns: Size) -> Matrix {
  Matrix { rows: @cells.size / columns, columns, cells: @cells }
}

pub fn Matrix.negated(self) -> Matrix { Matrix { ..self, cells: @cells.map(x => -x) } }

pub fn Matrix.transposed(self) -> Matrix {
  Matrix { rows: @columns, columns: @rows, cells: transpose(@cells, @rows, @columns) }
}

pub fn transpose(cells: [F64], rows: Size, columns: Size) -> List<F64> {
  require cells.size == rows * columns

  var out = List.filled(cells.size, 0.0)
  for top in 0..rows by 8 {
    for j in 0..columns {
      for i in top..min(top + 8, rows) { out[j * rows + i] = cells[i * columns + j] }
    }
  }

  out
}

// Returns how many rows make a job that's worth giving to a core, and that stays in its cache.
pub fn rows_per_job(columns: Size) -> Size { max(64, (32_768 / (columns + 1)).round_up(tile_rows)) }

pub fn Matrix.times(self, other: Matrix) -> Matrix {
  require @columns == other.rows, other.columns > 0

  var cells = List.filled(@rows * other.columns, 0.0)
  job_size = rows_per_job(max(@columns, other.columns)) * other.columns
  cells.parallel_chunks(job_size, (first, edit part) => {
    left = @cells[first / other.columns * @columns..][..part.size / other.columns * @columns]
    add_product(edit part, left, other.cells, other.columns)
  })

  Matrix { rows: @rows, columns: other.columns, cells }
}

const tile_rows = 4
const tile_columns = 8
const panel_depth = 256

type Lanes = [F64; tile_columns]

// Adds left * right to out. `right` and `out` have this many columns.
//
// Each cell takes its terms strictly in order, by fused multiply-adds. So it comes out the same to
// the last bit whatever rows and columns are computed beside it, and on every processor. That's why
// an entry that's extracted alone has just the error that was measured for the whole table.
pub simd fn add_product(edit out: [F64], left: [F64], right: [F64], columns: Size) {
  require columns > 0, out.size % columns == 0, right.size % columns == 0
  require left.size == out.size / columns * (right.size / columns)

  rows = out.size / columns
  inner = right.size / columns
  var buffer = [[0.0; tile_columns]; panel_depth]
  for start in 0..inner by panel_depth {
    depth = min(panel_depth, inner - start)
    for column in 0..columns by tile_columns {
      width = min(tile_columns, columns - column)
      for k in 0..depth {
        buffer[k] = load(right, (start + k) * columns + column, width)
      }

      panel = buffer[..depth]
      for top in 0..rows by tile_rows {
        // Past the last row, a tile repeats that row, and then doesn't store it.
        last = min(tile_rows, rows - top) - 1
        var sums = [[0.0; tile_columns]; tile_rows]
        for i in 0..tile_rows {
          sums[i] = load(out, (top + min(i, last)) * columns + column, width)
        }

        first = left[top * inner + start..][..panel.size]
        second = left[(top + min(1, last)) * inner + start..][..panel.size]
        third = left[(top + min(2, last)) * inner + start..][..panel.size]
        fourth = left[(top + last) * inner + start..][..panel.size]
        for k in 0..panel.size {
          lanes = panel[k]
          factors = [first[k], second[k], third[k], fourth[k]]
          for i in 0..tile_rows {
            for j in 0..tile_columns { sums[i][j] = factors[i].mul_add(lanes[j], sums[i][j]) }
          }
        }

        for i in 0..tile_rows {
          if i <= last {
            store(edit out, (top + i) * columns + column, width, sums[i])
          }
        }
      }
    }
  }
}

inline fn load(cells: [F64], at: Int, width: Int) -> Lanes {
  var lanes = [0.0; tile_columns]
  if width == tile_columns {
    from = cells[at..][..tile_columns]
    for j in 0..tile_columns { lanes[j] = from[j] }
  } else {
    for j in 0..tile_columns {
      lanes[j] = if j < width { cells[at + j] } else { 0.0 }
    }
  }

  lanes
}

inline fn store(edit cells: [F64], at: Int, width: Int, lanes: Lanes) {
  if width == tile_columns {
    edit to = cells[at..][..tile_columns]
    for j in 0..tile_columns { to[j] = lanes[j] }
  } else {
    for j in 0..tile_columns {
      if j < width { cells[at + j] = lanes[j] }
    }
  }
}
