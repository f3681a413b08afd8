// Estimates how many bits a matrix would take as two rounded factors, from a search that stopped
// early. It leans low, since a low estimate costs only time and a high one can cost a train.
import math
import random
import ./eigen
import ./matrix { Matrix }
import ./noise
import ./remainder { Remainder }

const sample_size = 64

// `allowed` is a sum of squares. With `is_by_column`, each column of a factor has just one width.
pub fn bits_to_finish(rest: Remainder, allowed: F64, is_by_column: Bool) -> F64 {
  var rng = random.new(3)
  (rows, columns) = (F64(rest.of.rows()), F64(rest.of.columns()))
  (found, further) = (F64(rest.rank()), further_rank(rest, edit rng))
  price = Price { error: allowed / ((rows + columns) * (found + further)), is_by_column }

  weights = some_rows(rest.weights, edit rng)
  var basis = some_rows(rest.basis, edit rng)
  basis.scale_columns(column_lengths(rest.weights))

  // A small square of noise has factors whose cells are the size of a large one's.
  square = miniature(rest, edit rng)
  var right = eigen.decompose(square.transposed_times(square)).vectors
  left = square.times(right)
  right.scale_columns(column_lengths(left))

  found * (rows * price.of(weights) + columns * price.of(basis)) + further * (
    rows * price.of(left, columns / further) + columns * price.of(right, rows / further)
  )
}

// The more the remainder's rows overlap, the fewer directions it has.
fn further_rank(rest: Remainder, edit rng: random.Rng) -> F64 {
  draw = rest.draw(2 * sample_size, edit rng)
  excess = noise.broad_excess_overlap(rest.drawn(draw.rows, draw.scales).transposed())
  most = min(rest.of.rows(), rest.of.columns()) - rest.rank()
  max(min(F64(most), F64(rest.of.columns()) / (1.0 + max(excess, 0.0))), 1.0)
}

// Draws one from each of as many equal stretches, since a repeated row would look free.
fn any_rows(rows: Size, edit rng: random.Rng) -> List<Int> {
  List.filled_by(sample_size, k => (k * rows + rng.below(rows)) / sample_size)
}

fn some_rows(of: Matrix, edit rng: random.Rng) -> Matrix {
  cells = any_rows(of.rows, edit rng).flat_map(i => of.row(i).list())
  Matrix { rows: sample_size, columns: of.columns, cells }
}

fn column_lengths(of: Matrix) -> List<F64> { of.column_squares().map(squares => squares.sqrt()) }

// Returns a square of some rows, in which each column is a sum of many that are about the same
// size, with random signs. Leaving columns out would make scattered spikes look far cheaper than
// they are.
fn miniature(rest: Remainder, edit rng: random.Rng) -> Matrix {
  sample = rest.pick(any_rows(rest.of.rows(), edit rng))

  // The sample's own sizes would put all of its spikes in a few sums.
  sizes = rest.pick(any_rows(rest.of.rows(), edit rng)).column_squares()
  scale = (F64(sample_size) / F64(sample.columns)).sqrt()
  var square = Matrix.zeros(sample_size, sample_size)
  for place, column in sizes.sorted_indexes((a, b) => a < b) {
    to = place * sample_size / sample.columns
    factor = if rng.below(2) == 0 { scale } else { -scale }
    for i in 0..sample_size {
      square.cells[i * sample_size + to] += factor * sample.row(i)[column]
    }
  }

  square
}

// `error` is the mean square that rounding may leave in a cell.
type Price { error: F64, is_by_column: Bool }

// Returns the mean bits of a cell, if its square is multiplied by `gain`. It takes one for each
// doubling of its size over the error's, and about one more to share a width with larger cells.
fn Price.of(self, factor: Matrix, gain: F64 = 1.0) -> F64 {
  if factor.columns == 0 { return 0.0 }

  squares = if @is_by_column {
    factor.column_squares().map(sum => sum / F64(factor.rows))
  } else {
    factor.cells.map(x => x * x)
  }

  math.sum_of(squares, square => 0.5 * (1.0 + 4.0 * gain * square / @error).log2())
    / F64(squares.size)
}
