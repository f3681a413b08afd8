// The eigenvalues and eigenvectors of a symmetric matrix, by Householder's reduction and then the
// QL method. Each value is right to within about 1e-16 of the largest.
import ./matrix { Matrix }

// The values, largest first, and a column of `vectors` for each.
pub data Eigen { values: List<F64>, vectors: Matrix }

// The matrix has to have no negative eigenvalues, as a matrix of dot products doesn't.
pub fn decompose(take square: Matrix) -> Eigen {
  require square.rows == square.columns > 0

  size = square.rows
  total = square.trace()
  if total > 0.0 {
    for edit x in square.cells { x /= total }
  }

  var (diagonal, beside) = reduce(edit square.cells, size)
  rotations = diagonalize(edit diagonal, edit beside)
  order = diagonal.sorted_indexes((a, b) => a > b)

  // Each few rows of the vectors can be worked out apart from the others.
  var cells = List.filled(size * size, 0.0)
  job_rows = if size <= 3 * strip_width { size } else { strip_width }
  cells.parallel_chunks(job_rows * size, (start, edit job) => {
    for first in 0..job.size / size by strip_width {
      strip = vectors_in_strip(square, rotations, start / size + first)
      for i in 0..min(strip_width, job.size / size - first) {
        for j, edit x in job.chunk(first + i, size) { x = strip[order[j]][i] }
      }
    }
  })

  Eigen {
    values: order.map(k => max(diagonal[k], 0.0) * total),
    vectors: Matrix { rows: size, columns: size, cells },
  }
}

// Beside a trace of 1, this is far less than a rounding error.
const negligible = 1e-18

// Reflects the matrix to a tridiagonal one, and returns its diagonal and what's beside that. Each
// row's mirror is left in its cells to the right of the diagonal.
fn reduce(edit cells: [F64], size: Size) -> (List<F64>, List<F64>) {
  var beside = List.filled(size, 0.0), change = List.filled(size, 0.0)
  for k in 1..size {
    cells.edit_split(k * size, (above, below) => {
      edit mirror = above[(k - 1) * size + k..]
      beside[k - 1] = make_mirror(edit mirror)
      reflect_both_ways(edit below, size, mirror, edit change[k..])
    })
  }

  (List.filled_by(size, i => cells[i * size + i]), beside)
}

// Turns a vector into the mirror m for which I - mm' reflects it to its first axis, and returns
// where it lands there. A vector of nearly nothing becomes zeros, which reflect nothing.
pub simd fn make_mirror(edit vector: [F64]) -> F64 {
  length = matrix.dot(vector, vector).sqrt()
  if length <= negligible {
    vector.fill(0.0)
    return 0.0
  }

  landing = -length.copysign(vector[0])
  vector[0] -= landing
  scale = 1.0 / (length * vector[0].abs()).sqrt()
  for edit x in vector { x *= scale }
  landing
}

// Reflects the square at the end of these rows, which each have `size` cells.
fn reflect_both_ways(edit rows: [F64], size: Size, mirror: [F64], edit change: [F64]) {
  job_rows = 65_536.ceil_div(mirror.size)
  change.parallel_chunks(job_rows, (first, edit part) => {
    dot_with_rows(edit part, rows[first * size..], size, mirror)
  })

  along = 0.5 * matrix.dot(change, mirror)
  for i, edit x in change { x -= along * mirror[i] }
  rows.parallel_chunks(job_rows * size, (start, edit part) => {
    subtract_products(edit part, size, start / size, mirror, change)
  })
}

simd fn dot_with_rows(edit dots: [F64], rows: [F64], size: Size, mirror: [F64]) {
  for i, edit dot in dots {
    dot = matrix.dot(rows.chunk(i, size)[size - mirror.size..], mirror)
  }
}

simd fn subtract_products(edit rows: [F64], size: Size, first: Int, mirror: [F64], change: [F64]) {
  require change.size == mirror.size

  for i in 0..rows.size / size {
    (own_mirror, own_change) = (-mirror[first + i], -change[first + i])
    edit row = rows[(i + 1) * size - mirror.size..][..mirror.size]
    for j in 0..mirror.size {
      row[j] = own_mirror.mul_add(change[j], own_change.mul_add(mirror[j], row[j]))
    }
  }
}

// A turn in the plane of the axes `at` and `at + 1`.
type Rotation { at: Size, cosine: F64, sine: F64 }

// A value takes two or three steps. One that ran out would only leave the vectors less well turned.
const max_steps = 50

// Leaves the eigenvalues on the diagonal, and returns the rotations that it took.
fn diagonalize(edit diagonal: [F64], edit beside: [F64]) -> List<Rotation> {
  var rotations = List<Rotation>()
  for first in 0..diagonal.size {
    for _ in 0..max_steps {
      var last = first
      while beside[last].abs() > max(negligible, 1e-16 * diagonal[last].abs()) { last += 1 }
      if last == first { break }
      shifted_step(edit diagonal, edit beside, first, last, edit rotations)
    }
  }

  rotations
}

// One QL step with Wilkinson's shift, which chases a bulge from `last` up to `first`.
fn shifted_step(
  edit diagonal: [F64],
  edit beside: [F64],
  first: Size,
  last: Size,
  edit rotations: List<Rotation>,
) {
  gap = (diagonal[first + 1] - diagonal[first]) / (2.0 * beside[first])
  shift = diagonal[first] - beside[first] / (gap + (gap * gap + 1.0).sqrt().copysign(gap))
  var pivot = diagonal[last] - shift, sine = 1.0, cosine = 1.0, moved = 0.0
  for at in reverse first..last {
    (bulge, kept) = (sine * beside[at], cosine * beside[at])
    length = (bulge * bulge + pivot * pivot).sqrt()
    beside[at + 1] = length
    (sine, cosine) = if length > 1e-140 { (bulge / length, pivot / length) } else { (0.0, 1.0) }

    lower = diagonal[at + 1] - moved
    mixed = (diagonal[at] - lower) * sine + 2.0 * cosine * kept
    moved = sine * mixed
    diagonal[at + 1] = lower + moved
    pivot = cosine * mixed - kept
    rotations.push(Rotation { at, cosine, sine })
  }

  diagonal[first] -= moved
  beside[first] = pivot
  beside[last] = 0.0
}

const strip_width = 32

// Returns, for each eigenvector, its cells from the one numbered `first`.
simd fn vectors_in_strip(
  mirrors: Matrix,
  rotations: [Rotation],
  first: Int,
) -> List<[F64; strip_width]> {
  size = mirrors.rows
  var strip = List.filled(size, [0.0; strip_width])
  for j in 0..min(strip_width, size - first) { strip[first + j][j] = 1.0 }

  for k in 1..size {
    edit rows = strip[k..]
    mirror = mirrors.row(k - 1)[k..][..rows.size]
    var along = [0.0; strip_width]
    for i in 0..rows.size {
      for j in 0..strip_width { along[j] = mirror[i].mul_add(rows[i][j], along[j]) }
    }

    for i in 0..rows.size {
      for j in 0..strip_width { rows[i][j] = (-mirror[i]).mul_add(along[j], rows[i][j]) }
    }
  }

  for Rotation { at, cosine, sine } in rotations {
    edit pair = strip[at..][..2]
    (upper, lower) = (pair[0], pair[1])
    for j in 0..strip_width { pair[1][j] = sine.mul_add(upper[j], cosine * lower[j]) }
    for j in 0..strip_width { pair[0][j] = (-sine).mul_add(lower[j], cosine * upper[j]) }
  }

  strip
}
