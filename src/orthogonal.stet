// Orthonormal bases and singular values.
import math
import ./eigen
import ./matrix { Matrix }

// Modified Gram-Schmidt. A row with no more than `floor` left of its length becomes zeros. Returns
// the upper triangle whose cell (i, j) is how much of the new row i was in the old row j.
fn orthonormalize(edit rows: Matrix, floor: F64) -> Matrix {
  (count, size) = (rows.rows, rows.columns)
  var triangle = Matrix.zeros(count, count)
  var vectors = List.filled_by(count, i => (copy rows.row(i), 0.0))
  for i in 0..count {
    var unit = vectors[i].0.take()
    length = math.dot(unit, unit).sqrt()
    for edit x in unit {
      x = if length > floor { x / length } else { 0.0 }
    }

    rows.cells.chunk(i, size).copy_from(unit)
    if length <= floor { continue }

    vectors[i + 1..].parallel_chunks(65_536.ceil_div(size), (_, edit later) => {
      for edit vector in later { vector.1 = remove_component(edit vector.0, unit) }
    })

    triangle.cells[i * count + i] = length
    for j in i + 1..count { triangle.cells[i * count + j] = vectors[j].1 }
  }

  triangle
}

// Returns how much of `unit` it removed.
simd fn remove_component(edit vector: [F64], unit: [F64]) -> F64 {
  require vector.size == unit.size

  amount = math.dot(vector, unit)
  for i in 0..vector.size { vector[i] = (-amount).mul_add(unit[i], vector[i]) }
  amount
}

// A vector this short may have lost bits to underflow in the sum of its squares.
const too_short = 1e-140

// Returns orthonormal columns for what the candidates add to the span of the blocks' orthonormal
// columns.
pub fn new_directions(blocks: [read Matrix], take candidates: Matrix) -> Matrix {
  // A column that loses half of its length is left with rounding errors that point along the
  // others, so it takes a second round. One that loses half in that too was nothing else.
  for least_share in [1e-13, 0.25] {
    if candidates.columns == 0 { break }

    before = candidates.column_squares()
    for block in blocks {
      if block.columns > 0 {
        candidates.add_product(block, block.transposed_times(candidates).negated())
      }
    }

    dots = candidates.transposed_times(candidates)
    floors = List.filled_by(dots.rows, j => {
      least_share * if least_share < 0.25 { dots.row(j)[j] } else { before[j] }
    })

    (mixes, squares) = orthonormal_mixes(dots, floors)
    if mixes.rows == 0 { return Matrix.zeros(candidates.rows, 0) }
    candidates = candidates.times_transposed(mixes)
    if List.filled_by(before.size, j => squares[j] / before[j]).all(share => share >= 0.25) {
      break
    }
  }

  candidates
}

// Gram-Schmidt, from the vectors' dot products alone. Returns a row of mixes for each vector that
// has more than its floor left, and the squares that each has left.
simd fn orthonormal_mixes(dots: Matrix, floors: [F64]) -> (Matrix, List<F64>) {
  size = dots.rows
  var mixes = List<F64>(), overlaps = List<F64>(), left = List<F64>()
  for j in 0..size {
    var mix = List.filled(size, 0.0), overlap = copy dots.row(j)
    mix[j] = 1.0
    for k in 0..mixes.size / size {
      amount = -overlaps[k * size + j]
      matrix.add_scaled(edit mix, mixes.chunk(k, size), amount)
      matrix.add_scaled(edit overlap, overlaps.chunk(k, size), amount)
    }

    left.push(overlap[j])
    if overlap[j] > max(floors[j], too_short * too_short) {
      scale = 1.0 / overlap[j].sqrt()
      mixes.append(mix.map(x => x * scale))
      overlaps.append(overlap.map(x => x * scale))
    }
  }

  (Matrix { rows: mixes.size / size, columns: size, cells: mixes }, left)
}

// Reflections that take some orthonormal directions to the first axes, and move the other axes as
// little as they can. Mirror k has zeros before its cell k.
pub type Mirrors { mirrors: Matrix }

pub fn Mirrors.of(directions: Matrix) -> Mirrors {
  var mirrors = directions.transposed()
  size = mirrors.columns
  for k in 0..mirrors.rows {
    mirrors.cells.edit_split((k + 1) * size, (earlier, later) => {
      edit mirror = earlier[k * size..]
      mirror[..k].fill(0.0)
      _ = eigen.make_mirror(edit mirror[k..])
      reflect(edit later, mirror, size)
    })
  }

  Mirrors { mirrors }
}

pub fn Mirrors.reflect_rows(self, take rows: Matrix) -> Matrix {
  size = @mirrors.columns
  rows.cells.parallel_chunks(32_768.round_up(size), (_, edit part) => {
    reflect(edit part, @mirrors.cells, size)
  })

  rows
}

// Both the rows and the mirrors have this size.
simd fn reflect(edit rows: [F64], mirrors: [F64], size: Size) {
  for i in 0..rows.size / size {
    edit row = rows.chunk(i, size)
    for mirror in mirrors.chunks(size) {
      matrix.add_scaled(edit row, mirror, -matrix.dot(row, mirror))
    }
  }
}

// Singular values, largest first, and a row of `directions` with the right singular vector of each.
pub data Spectrum { strengths: List<F64>, directions: Matrix }

// Leaves out the components whose strength is no more than `floor`.
pub fn spectrum(of: Matrix, floor: F64) -> Spectrum {
  require floor >= too_short

  // Squaring the matrix is far quicker, but blurs what's under 1e-8 of the whole.
  dots = of.transposed_times(of)
  if floor * floor < 1e-17 * dots.trace() { return fine_spectrum(of, floor) }

  found = eigen.decompose(dots)
  count = min(of.rows, found.values.count(squares => squares > floor * floor))
  Spectrum {
    strengths: found.values[..count].map(squares => squares.sqrt()),
    directions: found.vectors.corner(of.columns, count).transposed(),
  }
}

// Finds components as weak as 1e-15 of the strongest.
fn fine_spectrum(of: Matrix, floor: F64) -> Spectrum {
  // The triangle has the same singular values and vectors, and is smaller and nearer to diagonal.
  var columns = of.transposed()
  triangle = orthonormalize(edit columns, too_short)
  var vectors = make_orthogonal(triangle, floor)
  vectors.sort_by(vector => -vector.squares)
  vectors.truncate(of.rows)

  strengths = vectors.map(vector => vector.squares.sqrt())
  var cells = List<F64>()
  for i, vector in vectors { cells.append(vector.cells.map(x => x / strengths[i])) }
  Spectrum { strengths, directions: Matrix { rows: vectors.size, columns: of.columns, cells } }
}

type Vector { cells: List<F64>, squares: F64 }

// Vectors that are rotated together while they're in the cache.
type Group { vectors: List<Vector>, has_turned: Bool = false }

const group_size = 16

// Jacobi's method needs about 10 sweeps. If it were stopped early, the train would be less accurate
// than it's predicted to be, which measuring it would show.
const max_sweeps = 40

// One-sided Jacobi: rotates pairs of rows until all are orthogonal. Returns those above `floor`.
fn make_orthogonal(rows: Matrix, floor: F64) -> List<Vector> {
  var vectors = List.filled_by(rows.rows, i => Vector { cells: copy rows.row(i), squares: 0.0 })
  var is_settled = false
  for sweep in 0..=max_sweeps {
    for edit vector in vectors { vector.squares = math.dot(vector.cells, vector.cells) }
    vectors.retain(vector => vector.squares > floor * floor)
    if is_settled or sweep == max_sweeps { break }

    vectors.sort_by(vector => -vector.squares)
    var groups =
      vectors.chunks(group_size).map(some_vectors => Group { vectors: copy some_vectors })
    rotate_all_pairs(edit groups, floor)
    is_settled = not groups.any(group => group.has_turned)
    vectors = groups.flat_map(group => group.vectors)
  }

  vectors
}

fn rotate_all_pairs(edit groups: [Group], floor: F64) {
  groups.parallel_each((_, edit group) => {
    for i in 0..group.vectors.size {
      for j in i + 1..group.vectors.size {
        if group.vectors.edit_two(i, j, (a, b) => rotate(edit a, edit b, floor)) {
          group.has_turned = true
        }
      }
    }
  })

  // Neighbors meet and swap places, at even and odd places in turn, until each has passed all the
  // others. The meetings in one round are independent.
  for round in 0..groups.size {
    groups[round % 2..].parallel_chunks(2, (_, edit pair) => {
      if pair.size == 2 {
        pair.edit_two(0, 1, (first, second) => rotate_across(edit first, edit second, floor))
        pair.swap(0, 1)
      }
    })
  }
}

fn rotate_across(edit first: Group, edit second: Group, floor: F64) {
  for edit a in first.vectors {
    for edit b in second.vectors {
      if rotate(edit a, edit b, floor) { first.has_turned = true }
    }
  }
}

// Turns two vectors in their plane so that they're orthogonal. Returns false if they already were.
simd fn rotate(edit a: Vector, edit b: Vector, floor: F64) -> Bool {
  if min(a.squares, b.squares) <= floor * floor { return false }
  overlap = math.dot(a.cells, b.cells)

  // What's left of the overlap moves that share of the longer one, which has to be under the floor.
  least = 2.0 * F64.epsilon()
  tolerance =
    (floor / max(a.squares, b.squares).sqrt()).clamp(least, least * F64(a.cells.size).sqrt())
  if overlap.abs() <= tolerance * a.squares.sqrt() * b.squares.sqrt() { return false }

  ratio = (b.squares - a.squares) / (2.0 * overlap)
  tangent = F64(1).copysign(ratio) / (ratio.abs() + ratio.hypot(1.0))
  cosine = 1.0 / (1.0 + tangent * tangent).sqrt()
  turn(edit a.cells, edit b.cells, cosine, cosine * tangent)
  a.add_squares(-tangent * overlap)
  b.add_squares(tangent * overlap)
  true
}

inline fn turn(edit a: [F64], edit b: [F64], cosine: F64, sine: F64) {
  require a.size == b.size

  for i in 0..a.size {
    (a[i], b[i]) = (cosine.mul_add(a[i], -sine * b[i]), cosine.mul_add(b[i], sine * a[i]))
  }
}

// If the change cancels most of the sum, too few of its digits are left, so it's added up again.
fn Vector.add_squares(edit self, change: F64) {
  @squares = if change > -0.99 * @squares { @squares + change } else { math.dot(@cells, @cells) }
}
