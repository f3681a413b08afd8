// A table seen as a matrix, with some axes going down and the rest across, and never copied whole.
import parallel
import ./axes
import ./matrix { Matrix, Panels, Window }
import ./selection

// Row i is the runs of cells at `row_starts[i]` plus each of `run_starts`, times `factor`.
pub type View { cells: [F64], factor: F64, row_starts: List<Int>, run_starts: List<Int>, run: Size }

pub fn View.of(whole: Matrix) -> View {
  row_starts = List.filled_by(whole.rows, i => i * whole.columns)
  View { cells: whole.cells, factor: 1.0, row_starts, run_starts: [0], run: whole.columns }
}

// The axes keep the table's order, both down and across.
pub fn View.of_table(values: [F64], lengths: [Int], across: [Int], factor: F64) -> View {
  from values

  var split = lengths.size
  while split > 0 and across.has(split - 1) { split -= 1 }

  strides = axes.strides(lengths)
  down_lengths = List.filled_by(split, k => if across.has(k) { 1 } else { lengths[k] })
  across_lengths = List.filled_by(split, k => lengths[k] / down_lengths[k])
  View {
    cells: values,
    factor,
    row_starts: selection.whole(down_lengths).offsets(strides),
    run_starts: selection.whole(across_lengths).offsets(strides),
    run: axes.product(lengths[split..]),
  }
}

pub fn View.rows(self) -> Size { @row_starts.size }

pub fn View.columns(self) -> Size { @run_starts.size * @run }

// Fills `out` with a stretch of each of the rows that have these starts.
simd fn View.gather(self, edit out: [F64], starts: [Int], first_column: Size) {
  width = out.size / starts.size
  var filled = 0
  while filled < width {
    within = (first_column + filled) % @run
    count = min(@run - within, width - filled)
    offset = @run_starts[(first_column + filled) / @run] + within
    for i, start in starts {
      matrix.copy_scaled(edit out[i * width + filled..][..count], @cells[start + offset..], @factor)
    }

    filled += count
  }
}

// Rows are worked on together if they're this many, which stay in the cache.
const job_rows = 64

pub fn View.to_matrix(self) -> Matrix {
  var whole = Matrix.zeros(@rows(), @columns())
  whole.cells.parallel_chunks(4 * job_rows * @columns(), (first, edit part) => {
    @gather(edit part, @row_starts[first / @columns()..][..part.size / @columns()], 0)
  })

  whole
}

// Returns these rows.
pub fn View.pick(self, rows: [Int]) -> Matrix {
  var picked = Matrix.zeros(rows.size, @columns())
  @gather(edit picked.cells, rows.map(i => @row_starts[i]), 0)
  picked
}

// Returns the product with the directions, and the sum of the squares of each row.
pub fn View.project(self, directions: Matrix) -> (Matrix, List<F64>) {
  panels = Panels.of(directions)
  count = directions.columns
  rows = job_rows * 1024.ceil_div(@columns())
  bounds = List.filled_by(@rows().ceil_div(rows) + 1, job => min(job * rows, @rows()) * count)
  var weights = Matrix.zeros(@rows(), count)
  squares = parallel.map_parts(edit weights.cells, bounds, (job, edit part) => {
    @project_rows(@row_starts.chunk_up_to(job, rows), panels, edit part)
  })

  (weights, squares.flatten())
}

simd fn View.project_rows(self, starts: [Int], panels: Panels, edit out: [F64]) -> List<F64> {
  var squares = List.filled(starts.size, 0.0)
  var buffer = List.filled(starts.size * matrix.panel_depth, 0.0)
  for top in 0..@columns() by matrix.panel_depth {
    width = min(matrix.panel_depth, @columns() - top)
    edit stretch = buffer[..starts.size * width]
    @gather(edit stretch, starts, top)
    for i, edit sum in squares {
      sum += matrix.dot(stretch.chunk(i, width), stretch.chunk(i, width))
    }

    if panels.columns > 0 {
      matrix.multiply(edit out, stretch, panels, Window {
        ..panels.whole(),
        top,
        rows: width,
        adds: true,
      })
    }
  }

  squares
}
