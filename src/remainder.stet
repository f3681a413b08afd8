// A matrix as some directions, their weights, and what those leave of it. That remainder is never
// stored, and its rows are worked out as they're wanted.
import math
import parallel
import random
import ./matrix { Matrix, Panels }
import ./view { View }

// The matrix is `weights * basis'` plus the remainder, and the basis has orthonormal columns.
// `left` has the sum of the squares of each of the remainder's rows, and `lost` is their total.
pub type Remainder {
  pub readonly of: View,
  pub readonly weights: Matrix,
  pub readonly basis: Matrix,
  pub readonly lost: F64,
  left: List<F64>,
  across: Panels,  // The basis, transposed.
}

// Until the first `extend`, the rows are taken to be alike, and `lost` is infinite.
pub fn Remainder.new(take of: View) -> Remainder {
  basis = Matrix.zeros(of.columns(), 0)
  Remainder {
    weights: Matrix.zeros(of.rows(), 0),
    lost: F64.infinity(),
    left: List.filled(of.rows(), 1.0),
    across: Panels.of_transposed(basis),
    basis,
    of,
  }
}

pub fn Remainder.rank(self) -> Size { @basis.columns }

// Adds directions that are orthonormal to the basis, and measures what's left to this precision.
pub fn Remainder.extend(edit self, directions: Matrix, precision: F64) {
  (weights, squares) = @of.project(directions)
  @weights = matrix.side_by_side([@weights, weights])
  @basis = matrix.side_by_side([@basis, directions])
  @across = Panels.of_transposed(@basis)

  // Subtracting sums of squares is free, but leaves a rounding error.
  @left = if 1e-15 * math.sum(squares) <= precision {
    List.filled_by(squares.size, i => max(squares[i] - matrix.squares(@weights.row(i)), 0.0))
  } else {
    @map_jobs(rows => List.filled_by(rows.rows, i => matrix.squares(rows.row(i)))).flatten()
  }

  @lost = math.sum(@left)
}

// Returns these rows of the remainder.
pub fn Remainder.pick(self, rows: [Int]) -> Matrix {
  var picked = @of.pick(rows)
  if @rank() > 0 {
    weights = rows.flat_map(i => @weights.row(i).map(weight => -weight))
    matrix.add_product(edit picked.cells, weights, @across)
  }

  picked
}

// Rows are worked out together if they're this many, which stay in the cache.
pub const job_rows = 32

// Gives `f` all of the remainder's rows, a job at a time and on all cores.
pub fn Remainder.map_jobs<T: Owned>(self, f: pure fn(Matrix) -> T) -> List<T> {
  parallel.filled_by(@of.rows().ceil_div(job_rows), job => {
    first = job * job_rows
    f(@pick(List.filled_by(min(job_rows, @of.rows() - first), i => first + i)))
  })
}

// Distinct rows, and what to multiply each by so that together they stand for all the rows.
pub data Draw { rows: List<Int>, scales: List<F64> }

// Priority sampling, which favors the rows that have the most left.
pub fn Remainder.draw(self, count: Size, edit rng: random.Rng) -> Draw {
  var priorities = List.filled_by(@left.size, i => (@left[i] / (1.0 - rng.float()), i))
  priorities.sort_by_int(((priority, _)) => -Int(F32(priority).bits()))
  cutoff = priorities.get(count)?.0 else 0.0
  rows = priorities.first_items(count).map(((_, i)) => i).sorted()
  Draw {
    scales: rows.map(i => if @left[i] < cutoff { (cutoff / @left[i]).sqrt() } else { 1.0 }),
    rows,
  }
}

pub fn Remainder.drawn(self, rows: [Int], scales: [F64]) -> Matrix {
  var picked = @pick(rows)
  picked.scale_rows(scales)
  picked
}
