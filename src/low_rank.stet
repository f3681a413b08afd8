// Splits a large matrix into a product of two thin ones, in time that grows with their rank.
//
// It finds a block of strong directions from random mixes of the rows, subtracts them from the
// matrix, and repeats. What's left is measured and not estimated, so bad luck can only raise the
// rank.
import math
import parallel
import random
import ./matrix { Matrix }
import ./orthogonal

// Each of the errors is a sum of squares.
pub data Goal {
  negligible: F64,  // There's no point in getting below this.
  allowed: F64,     // It has to get below this.
  max_rank: Int,
}

// The matrix is `weights * basis`, apart from an error of `lost`. The basis has orthonormal rows.
pub data Split { weights: Matrix, basis: Matrix, lost: F64 }

const min_block = 16
const max_block = 64

// Returns none if it would take more than the goal's rank, or if the matrix is all zeros.
pub fn split(take rest: Matrix, goal: Goal) -> Split? {
  if rest.columns <= min(min_block, min(rest.rows, goal.max_rank)) {
    return Split { basis: identity(rest.columns), weights: rest, lost: 0.0 }
  }

  // This may be more than the number of rows, since a block's weakest directions may be mostly
  // rounding error, which a later block makes up for.
  top_rank = min(rest.columns, goal.max_rank)
  may_run_out = top_rank < min(rest.rows, rest.columns)
  var basis = Matrix.zeros(0, rest.columns), blocks = List<Block>(), rng = random.new(1)
  var lost = F64.infinity()
  while basis.rows < top_rank {
    room = min(top_rank - basis.rows, rest.rows)
    count = min((basis.rows / 16 * 8).clamp(min_block, max_block), room)
    directions = orthogonal.new_directions(basis, strong_rows(rest, count, edit rng))
    if directions.rows == 0 { break }

    block = subtract_along(edit rest, directions)
    basis = Matrix {
      ..basis,
      rows: basis.rows + directions.rows,
      cells: basis.cells + directions.cells,
    }

    lost = block.sum(job => job.lost)
    gain = block.sum(job => job.gained) / F64(directions.rows)
    blocks.push(block)

    // Each further direction would gain less than these did. Noise under the allowance stops here,
    // since the bits for such directions would buy more as precision for the others.
    if lost <= goal.negligible or gain * F64(basis.rows) <= (goal.allowed - lost) / 2.0 { break }
    if may_run_out and lost - gain * F64(top_rank - basis.rows) > goal.allowed { break }
  }

  if lost > goal.allowed { return none }
  rows = rest.rows
  rest = Matrix.zeros(0, 0)  // Its memory is needed for the weights.
  Split { weights: side_by_side(blocks, rows, basis.rows), basis, lost }
}

fn identity(size: Size) -> Matrix {
  cells = List.filled_by(size * size, at => if at / size == at % size { 1.0 } else { 0.0 })
  Matrix { rows: size, columns: size, cells }
}

// The number is fixed so that the sums, and so the packed file, are the same on any machine.
const summed_parts = 16

// Returns (A * probes)' * A, whose rows lean toward the strongest of A's right singular vectors.
fn strong_rows(of: Matrix, count: Size, edit rng: random.Rng) -> Matrix {
  probes = List.filled_by(of.columns * count, _ => rng.float() - 0.5)
  job_rows = matrix.rows_per_job(of.columns)
  cells = parallel.fold(
    of.rows.ceil_div(job_rows),
    summed_parts,
    List.filled(count * of.columns, 0.0),
    (edit sum, job) => {
      part = of.cells.chunk_up_to(job, job_rows * of.columns)
      rows = part.size / of.columns
      var mixes = List.filled(rows * count, 0.0)
      matrix.add_product(edit mixes, part, probes, count)
      matrix.add_product(edit sum, matrix.transpose(mixes, rows, count), part, of.columns)
    },
    (edit sum, take more) => {
      for i, edit x in sum { x += more[i] }
    },
  )

  Matrix { rows: count, columns: of.columns, cells }
}

// What one job subtracted from its rows, and the sums of the squares of that and of what it left.
type Job { weights: Matrix, gained: F64, lost: F64 }
type Block = List<Job>

fn subtract_along(edit rest: Matrix, directions: Matrix) -> Block {
  (columns, count) = (rest.columns, directions.rows)
  (across, opposite) = (directions.transposed(), directions.negated())
  job_size = matrix.rows_per_job(columns) * columns
  size = rest.cells.size
  bounds = List.filled_by(size.ceil_div(job_size) + 1, job => min(job * job_size, size))
  parallel.map_parts(edit rest.cells, bounds, (_, edit part) => {
    var weights = Matrix.zeros(part.size / columns, count)
    matrix.add_product(edit weights.cells, part, across.cells, count)
    matrix.add_product(edit part, weights.cells, opposite.cells, columns)
    Job { gained: math.dot(weights.cells, weights.cells), lost: math.dot(part, part), weights }
  })
}

fn side_by_side(blocks: [Block], rows: Size, rank: Size) -> Matrix {
  job_size = blocks[0][0].weights.rows * rank
  var cells = List.filled(rows * rank, 0.0)
  cells.parallel_chunks(job_size, (first, edit part) => {
    var column = 0
    for block in blocks {
      weights = block[first / job_size].weights
      for i in 0..weights.rows {
        part[i * rank + column..][..weights.columns].copy_from(weights.row(i))
      }

      column += weights.columns
    }
  })

  Matrix { rows, columns: rank, cells }
}
