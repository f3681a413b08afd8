// Dense matrices, stored row by row, and their products.
part proofs/matrix

import parallel

pub data Matrix { rows: Size, columns: Size, cells: List<F64> } where cells.size == rows * columns

pub fn Matrix.zeros(rows: Size, columns: Size) -> Matrix {
  Matrix { rows, columns, cells: List.filled(rows * columns, 0.0) }
}

pub fn Matrix.identity(size: Size) -> Matrix {
  var square = Matrix.zeros(size, size)
  for i in 0..size { square.cells[i * size + i] = 1.0 }
  square
}

pub fn side_by_side(parts: [read Matrix]) -> Matrix {
  first_columns(parts, parts.sum(part => part.columns))
}

// Returns this many columns of the parts, side by side.
pub fn first_columns(parts: [read Matrix], columns: Size) -> Matrix {
  var whole = Matrix.zeros(parts[0].rows, columns)
  if columns == 0 { return whole }

  whole.cells.parallel_chunks(65_536.round_up(columns), (first, edit job) => {
    for i in 0..job.size / columns {
      var at = 0
      for part in parts {
        cells = part.row(first / columns + i).first_items(columns - at)
        job[i * columns + at..][..cells.size].copy_from(cells)
        at += cells.size
      }
    }
  })

  whole
}

pub fn Matrix.row(self, index: Int) -> [F64] { @cells.chunk(index, @columns) }

// Returns the same cells in the same order, as a matrix with this many columns.
pub fn Matrix.with_columns(take self, columns: Size) -> Matrix {
  Matrix { rows: @cells.size / columns, columns, cells: @cells }
}

pub fn Matrix.trace(self) -> F64 { List.filled_by(@rows, i => @row(i)[i]).sum() }

pub fn Matrix.negated(self) -> Matrix { Matrix { ..self, cells: @cells.map(x => -x) } }

pub simd fn Matrix.add(edit self, other: Matrix, factor: F64 = 1.0) {
  add_scaled(edit @cells, other.cells, factor)
}

pub simd fn Matrix.scale_rows(edit self, factors: [F64]) {
  for i, factor in factors {
    for edit x in @cells.chunk(i, @columns) { x *= factor }
  }
}

pub simd fn Matrix.scale_columns(edit self, factors: [F64]) {
  for i in 0..@rows {
    edit row = @cells.chunk(i, @columns)[..factors.size]
    for j in 0..factors.size { row[j] *= factors[j] }
  }
}

// Returns the sum of the squares of each column.
pub simd fn Matrix.column_squares(self) -> List<F64> {
  var sums = List.filled(@columns, 0.0)
  for i in 0..@rows {
    row = @row(i)[..sums.size]
    for j in 0..sums.size { sums[j] = row[j].mul_add(row[j], sums[j]) }
  }

  sums
}

pub fn Matrix.transposed(self) -> Matrix {
  Matrix { rows: @columns, columns: @rows, cells: transpose(@cells, @rows, @columns) }
}

pub fn transpose(cells: [F64], rows: Size, columns: Size) -> List<F64> {
  require cells.size == rows * columns

  var out = List.filled(cells.size, 0.0)
  for top in 0..rows by 8 {
    for j in 0..columns {
      for i in top..min(top + 8, rows) { out[j * rows + i] = cells[i * columns + j] }
    }
  }

  out
}

// Returns how many rows make a job that's worth giving to a core, and that stays in its cache.
pub fn rows_per_job(columns: Size) -> Size { max(64, (32_768 / (columns + 1)).round_up(tile_rows)) }

pub fn Matrix.times(self, other: Matrix) -> Matrix { @times_panels(Panels.of(other)) }

pub fn Matrix.times_transposed(self, other: Matrix) -> Matrix {
  @times_panels(Panels.of_transposed(other))
}

pub fn Matrix.times_panels(self, other: Panels) -> Matrix {
  require @columns == other.rows, other.columns > 0

  var cells = List.filled(@rows * other.columns, 0.0)
  job_size = rows_per_job(max(@columns, other.columns)) * other.columns
  cells.parallel_chunks(job_size, (first, edit part) => {
    left = @cells[first / other.columns * @columns..][..part.size / other.columns * @columns]
    multiply(edit part, left, other, other.whole())
  })

  Matrix { rows: @rows, columns: other.columns, cells }
}

pub fn Matrix.add_product(edit self, left: Matrix, right: Matrix) {
  require left.rows == @rows, left.columns == right.rows, right.columns == @columns > 0

  panels = Panels.of(right)
  @cells.parallel_chunks(
    rows_per_job(max(left.columns, right.columns)) * right.columns,
    (first, edit part) => {
      rows = left.cells[first / right.columns * left.columns..]
      add_product(edit part, rows[..part.size / right.columns * left.columns], panels)
    },
  )
}

pub fn add_product(edit out: [F64], left: [F64], right: Panels) {
  multiply(edit out, left, right, Window { ..right.whole(), adds: true })
}

// The number is fixed so that the sums, and so the packed file, are the same on any machine.
const summed_parts = 8

// Returns the dot product of each of these columns with each of the other's.
pub fn Matrix.transposed_times(self, other: Matrix) -> Matrix {
  require @rows == other.rows, @columns > 0, other.columns > 0

  if @columns * other.columns > 128 * 128 { return @transposed().times(other) }

  // Padding lets whole tiles be added, and is cut off at the end.
  stride = other.columns.round_up(panel_width)
  job_rows = (8192 / (@columns + other.columns)).clamp(64, 256)
  jobs = @rows.ceil_div(job_rows)
  sums = parallel.fold(
    jobs,
    (jobs * @columns * stride / 4096).clamp(1, summed_parts),
    List.filled(@columns.round_up(tile_rows) * stride, 0.0),
    (edit sum, job) => {
      top = job * job_rows
      add_dots(edit sum, self, other, top, min(job_rows, @rows - top))
    },
    (edit sum, take more) => {
      for i, edit x in sum { x += more[i] }
    },
  )

  Matrix { rows: sums.size / stride, columns: stride, cells: sums }.corner(@columns, other.columns)
}

// Returns the first rows of the first columns.
pub fn Matrix.corner(self, rows: Size, columns: Size) -> Matrix {
  var cells = List<F64>()
  cells.reserve(rows * columns)
  for i in 0..rows { cells.extend(@row(i)[..columns]) }
  Matrix { rows, columns, cells }
}

simd fn add_dots(edit out: [F64], left: Matrix, right: Matrix, top: Size, rows: Size) {
  stride = right.columns.round_up(panel_width)
  for column in 0..right.columns by panel_width {
    for row in 0..left.columns by tile_rows {
      var sums = [[0.0; panel_width]; tile_rows]
      for i in 0..tile_rows {
        sums[i] = load(out, (row + i) * stride + column, panel_width)
      }

      // The last few rows would run past the end of the cells.
      whole_rows = (left.rows - panel_width - top).clamp(0, rows)
      for k in top..top + whole_rows {
        factors = left.cells[k * left.columns + row..][..tile_rows]
        lanes = right.cells[k * right.columns + column..][..panel_width]
        for i in 0..tile_rows {
          for j in 0..panel_width { sums[i][j] = factors[i].mul_add(lanes[j], sums[i][j]) }
        }
      }

      for k in top + whole_rows..top + rows {
        lanes = load(right.cells, k * right.columns + column, right.columns - column)
        for i in 0..tile_rows {
          factor = left.cells[k * left.columns + min(row + i, left.columns - 1)]
          for j in 0..panel_width { sums[i][j] = factor.mul_add(lanes[j], sums[i][j]) }
        }
      }

      for i in 0..tile_rows {
        store(edit out, (row + i) * stride + column, panel_width, sums[i])
      }
    }
  }
}

// A tile of a product fills 16 of the 32 registers of AVX-512.
const tile_rows = 8
pub const panel_width = 16

// How many rows of a panel stay in the nearest cache.
pub const panel_depth = 256

type Lanes = [F64; panel_width]

// The right side of a product, in upright panels that are each stored whole.
pub type Panels { pub readonly rows: Size, pub readonly columns: Size, lanes: List<Lanes> }

// Some of the rows and columns of `Panels`. The first column has to be the first of a panel.
// With `adds`, a product is added to what's there.
pub data Window { top: Size, rows: Size, first_column: Size, columns: Size, adds: Bool = false }

pub fn Panels.whole(self) -> Window {
  Window { top: 0, rows: @rows, first_column: 0, columns: @columns }
}

pub fn Panels.of(matrix: Matrix) -> Panels {
  claim result.rows == matrix.rows and result.columns == matrix.columns
  claim every row in 0..matrix.rows {
    every column in 0..matrix.columns {
      identical(matrix.cells.get(row * matrix.columns + column), some(result.at(row, column)))
    }
  }

  panels_of(:rows(matrix), matrix.rows, matrix.columns)
}

pub fn Panels.of_transposed(matrix: Matrix) -> Panels {
  claim result.rows == matrix.columns and result.columns == matrix.rows
  claim every row in 0..matrix.rows {
    every column in 0..matrix.columns {
      identical(matrix.cells.get(row * matrix.columns + column), some(result.at(column, row)))
    }
  }

  panels_of(:chunks(matrix.cells, none), matrix.columns, matrix.rows)
}

// Column j is the chunk of `cells` whose number is `order[j]`.
pub fn Panels.of_columns(rows: Size, order: [Int], cells: [F64]) -> Panels {
  panels_of(:chunks(cells, order), rows, order.size)
}

// Where panels get their cells. With no order, the chunks are the columns as they come.
type Source = rows(read Matrix) | chunks(cells: [F64], order: [Int]?)

fn panels_of(source: Source, rows: Size, columns: Size) -> Panels {
  claim result.rows == rows and result.columns == columns
  claim every row in 0..rows {
    every column in 0..columns { source.has(rows, row, column, result.at(row, column)) }
  }

  var lanes = List.filled(rows * columns.ceil_div(panel_width), [0.0; panel_width])
  if rows > 0 {
    per_job = 2048.ceil_div(rows)
    lanes.parallel_chunks(per_job * rows, (start, edit job) => {
      invariant every at in 0..min(start, lanes.size) {
        is_filled(lanes[at], at, source, rows, columns)
      }

      prove start == start / rows * rows and job.size == job.size / rows * rows
      for k in 0..job.size / rows {
        invariant every at in 0..k * rows { is_filled(job[at], start + at, source, rows, columns) }

        source.fill(edit job.chunk(k, rows), (start / rows + k) * panel_width, columns)
      }
    })
  }

  Panels { rows, columns, lanes }
}

// Fills the panel whose first column this is.
fn Source.fill(self, edit panel: [Lanes], first: Int, columns: Size) {
  claim every k in 0..panel.size {
    every j in 0..min(panel_width, columns - first) { @has(panel.size, k, first + j, panel[k][j]) }
  }

  (rows, width) = (panel.size, min(panel_width, columns - first))
  match self {
    :rows(matrix) => copy_columns(edit panel, matrix, first)
    :chunks(cells, order) => for top in 0..rows by panel_depth {
      edit part = panel[top..min(top + panel_depth, rows)]
      for j in 0..width {
        invariant every k in 0..part.size {
          every i in 0..j { @has(rows, top + k, first + i, part[k][i]) }
        }

        chunk = if order is some(numbers) { numbers[first + j] } else { first + j }
        column = cells[chunk * rows + top..][..part.size]
        for k in 0..part.size { part[k][j] = column[k] }
      }
    }
  }
}

simd fn copy_columns(edit panel: [Lanes], from: Matrix, first: Int) {
  claim every k in 0..panel.size {
    every j in 0..min(panel_width, from.columns - first) {
      identical(from.cells.get(k * from.columns + first + j), some(panel[k][j]))
    }
  }

  width = min(panel_width, from.columns - first)
  for k in 0..panel.size { panel[k] = load(from.cells, k * from.columns + first, width) }
}

pub spec fn Panels.at(self, row: Int, column: Int) -> F64 {
  if column < 0 { return 0.0 }
  lanes = @lanes.get(column / panel_width * @rows + row) else return 0.0
  lanes[column % panel_width]
}

// A cell of a product, once it has taken this many of its terms.
pub spec fn cell_after(
  terms: Int,
  left: [F64],
  right: Panels,
  window: Window,
  row: Int,
  column: Int,
  start: F64,
) -> F64 {
  if terms <= 0 { return start }

  k = terms - 1
  (left.get(row * window.rows + k) else 0.0).mul_add(
    right.at(window.top + k, window.first_column + column),
    cell_after(k, left, right, window, row, column, start),
  )
}

// Puts left * right in `out`, within a window of `right`.
//
// Each cell takes its terms strictly in order, by fused multiply-adds. So it comes out the same to
// the last bit whatever rows and columns are computed beside it, and on every processor. That's why
// an entry that's extracted alone has just the error that was measured for the whole table.
pub simd fn multiply(edit out: [F64], left: [F64], right: Panels, window: Window) {
  require window.columns > 0, window.first_column % panel_width == 0
  require left.size == out.size / window.columns * window.rows

  claim if window.rows > 0 and not window.adds {
    every row in 0..out.size / window.columns {
      every column in 0..window.columns {
        identical(
          out[row * window.columns + column],
          cell_after(window.rows, left, right, window, row, column, 0.0),
        )
      }
    }
  }

  (rows, inner, columns) = (out.size / window.columns, window.rows, window.columns)
  for column in 0..columns by panel_width {
    width = min(panel_width, columns - column)
    top = (window.first_column + column) / panel_width * right.rows + window.top
    for start in 0..inner by panel_depth {
      panel = right.lanes[top + start..][..min(panel_depth, inner - start)]
      for row in 0..rows by tile_rows {
        invariant has_reached(out, left, right, window, column, start, row)

        // Past the last row, a tile repeats that row, and then doesn't store it.
        last = min(tile_rows, rows - row) - 1
        var sums = [[0.0; panel_width]; tile_rows]
        if window.adds or start > 0 {
          for i in 0..tile_rows {
            invariant every a in 0..min(i, last + 1) {
              every b in 0..width { identical(sums[a][b], out[(row + a) * columns + column + b]) }
            }

            sums[i] = load(out, (row + min(i, last)) * columns + column, width)
          }
        }

        add_to_tile(edit sums, left[row * inner + start..], inner, last, panel)
        prove if not window.adds {
          every a in 0..last + 1 {
            every b in 0..width {
              identical(
                sums[a][b],
                cell_after(start + panel.size, left, right, window, row + a, column + b, 0.0),
              )
            }
          }
        } by {
          prove every a in 0..last + 1 {
            every b in 0..width {
              identical(
                sums[a][b],
                cell_after(start + panel.size, left, right, window, row + a, column + b, 0.0),
              )
            }
          } by {
            tile_takes_terms(panel.size, left, right, window, row, a, column, b, start, panel)
          }
        }

        for i in 0..tile_rows {
          invariant has_reached(out, left, right, window, column, start, row + i)

          if i <= last {
            store(edit out, (row + i) * columns + column, width, sums[i])
          }
        }
      }
    }
  }
}

inline fn add_to_tile(
  edit sums: [Lanes; tile_rows],
  left: [F64],
  stride: Int,
  last: Int,
  panel: [Lanes],
) {
  proved require last < tile_rows
  claim every i in 0..last + 1 {
    every j in 0..panel_width {
      identical(sums[i][j], lane_after(panel.size, left, i * stride, panel, j, (old sums)[i][j]))
    }
  }

  a = left[..panel.size]
  b = left[min(1, last) * stride..][..panel.size]
  c = left[min(2, last) * stride..][..panel.size]
  d = left[min(3, last) * stride..][..panel.size]
  e = left[min(4, last) * stride..][..panel.size]
  f = left[min(5, last) * stride..][..panel.size]
  g = left[min(6, last) * stride..][..panel.size]
  h = left[last * stride..][..panel.size]
  for k in 0..panel.size {
    invariant every i in 0..last + 1 {
      every j in 0..panel_width {
        identical(sums[i][j], lane_after(k, left, i * stride, panel, j, (old sums)[i][j]))
      }
    }

    lanes = panel[k]
    factors = [a[k], b[k], c[k], d[k], e[k], f[k], g[k], h[k]]

    for i in 0..tile_rows {
      for j in 0..panel_width { sums[i][j] = factors[i].mul_add(lanes[j], sums[i][j]) }
    }
  }
}

// The lanes past `width` have whatever comes next, if there's anything, since that's quicker.
pub inline fn load(cells: [F64], at: Int, width: Int) -> Lanes {
  claim every j in 0..min(width, panel_width) { identical(cells.get(at + j), some(result[j])) }

  var lanes = [0.0; panel_width]
  if at + panel_width <= cells.size {
    from = cells[at..][..panel_width]
    for j in 0..panel_width { lanes[j] = from[j] }
  } else {
    for j in 0..panel_width {
      lanes[j] = if j < width { cells[at + j] } else { 0.0 }
    }
  }

  lanes
}

inline fn store(edit cells: [F64], at: Int, width: Int, lanes: Lanes) {
  claim every i in 0..cells.size {
    identical(
      cells[i],
      if at <= i < at + min(width, panel_width) { lanes[i - at] } else { (old cells)[i] },
    )
  }

  if at + panel_width <= cells.size {
    edit to = cells[at..][..panel_width]
    if width == panel_width {
      for j in 0..panel_width { to[j] = lanes[j] }
    } else {
      for j in 0..panel_width {
        to[j] = if j < width { lanes[j] } else { to[j] }
      }
    }
  } else {
    for j in 0..panel_width {
      if j < width { cells[at + j] = lanes[j] }
    }
  }
}

// Returns the dot product, with its terms added in 32 lanes.
pub inline fn dot(a: [F64], b: [F64]) -> F64 {
  require a.size == b.size

  var lanes = [0.0; 32], at = 0
  while at + 32 <= a.size {
    for j in 0..32 { lanes[j] = a[at + j].mul_add(b[at + j], lanes[j]) }
    at += 32
  }

  var eight = [0.0; 8]
  for j in 0..8 {
    eight[j] = (lanes[j] + lanes[j + 8]) + (lanes[j + 16] + lanes[j + 24])
  }

  while at + 8 <= a.size {
    for j in 0..8 { eight[j] = a[at + j].mul_add(b[at + j], eight[j]) }
    at += 8
  }

  var four = [0.0; 4]
  for j in 0..4 { four[j] = eight[j] + eight[j + 4] }
  var sum = (four[0] + four[2]) + (four[1] + four[3])
  while at < a.size {
    sum = a[at].mul_add(b[at], sum)
    at += 1
  }

  sum
}

// Returns the largest size of the values, leaving out any NaN.
pub inline fn largest(values: [F64]) -> F64 {
  var lanes = [0.0; 32], at = 0, found = 0.0
  while at + 32 <= values.size {
    for j in 0..32 { lanes[j] = larger(values[at + j].abs(), lanes[j]) }
    at += 32
  }

  for lane in lanes { found = larger(lane, found) }
  for value in values[at..] { found = larger(value.abs(), found) }
  found
}

inline fn larger(value: F64, other: F64) -> F64 {
  if value > other { value } else { other }
}

pub simd fn squares(values: [F64]) -> F64 { dot(values, values) }

pub inline fn add_scaled(edit to: [F64], from: [F64], factor: F64) {
  require to.size == from.size

  for j in 0..to.size { to[j] = factor.mul_add(from[j], to[j]) }
}

// Fills `to` from the start of `from`. It's for short runs, where a plain loop is slow to start.
pub inline fn copy_scaled(edit to: [F64], from: [F64], factor: F64) {
  require to.size <= from.size

  var at = 0
  while at + 8 <= to.size {
    var lanes = [0.0; 8]
    for j in 0..8 { lanes[j] = from[at + j] * factor }
    for j in 0..8 { to[at + j] = lanes[j] }
    at += 8
  }

  while at < to.size {
    to[at] = from[at] * factor
    at += 1
  }
}
