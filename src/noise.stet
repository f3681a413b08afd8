// Tells from a sample of a matrix's rows how much of it is noise, which has no low rank to find.
import math
import ./eigen
import ./matrix { Matrix }

// Noise has eigenvalues in a known band, which is narrower the longer its rows are. If the weaker
// half of a sample's are in such a band, this returns how many stand out above it.
pub fn count_above_floor(values: [F64], row_size: Size) -> Size? {
  if values.size < 16 { return none }

  spread = (F64(values.size) / F64(row_size)).sqrt()
  median = values[values.size / 2]
  if values[values.size - 1] <= 0.6 * median * (1.0 - spread).powi(2) { return none }
  values.count(value => value > 1.3 * median * (1.0 + spread).powi(2))
}

// Returns how much more the sample's columns overlap than they would if each cell had a random
// sign. That's near 0 for noise, however it varies in size, and near `sample.rows / r` at rank r.
pub fn excess_overlap(sample: Matrix, dots: Matrix) -> F64 { excess_of(overlap(dots), sample) }

// The same, without what a few strong directions add. Among columns of one length, the overlap is
// also how far the eigenvalues spread, and the middle half of those tells that for the rest.
pub fn broad_excess_overlap(sample: Matrix) -> F64 {
  dots = sample.transposed_times(sample)
  values = eigen.decompose(dots).values
  deviation = (values[values.size / 4] - values[values.size * 3 / 4]) / deviations_in_half
  excess_of(min(overlap(dots), F64(values.size) * deviation * deviation), sample)
}

// The eigenvalues of noise lie on a semicircle, whose middle half is this many deviations wide.
const deviations_in_half = 1.616

simd fn overlap(dots: Matrix) -> F64 {
  var found = 0.0
  for at, dot in dots.cells {
    if at / dots.columns != at % dots.columns { found += dot * dot }
  }

  found
}

simd fn excess_of(found: F64, sample: Matrix) -> F64 {
  var expected = 0.0
  for i in 0..sample.rows {
    row = sample.row(i)
    expected += math.dot(row, row).powi(2) - math.sum_of(row, x => (x * x) * (x * x))
  }

  if expected > 0.0 { found / expected - 1.0 } else { 0.0 }
}

// Returns the mean square that's left of a cell of noise when this share of its rank is taken out.
// That's much the same at any size, so a square sample of evenly chosen rows will do.
pub fn left_after(share: F64, rows: Matrix) -> F64 {
  size = min(rows.rows, rows.columns)
  cells = List.filled_by(size * size, at => {
    // An odd stride keeps the columns from all having the same last coordinates.
    rows.row(at / size)[at % size * ((rows.columns / size - 1) | 1) % rows.columns]
  })

  square = Matrix { rows: size, columns: size, cells }
  values = eigen.decompose(square.transposed_times(square)).values
  math.sum(values[(share * F64(size)).ceil().to_int_clamped(0, size)..]) / F64(cells.size)
}
