import math
import ./matrix { Matrix }
import ./samples

fn of_cells(length: Size, take cells: Matrix) -> Fibers {
  Fibers.of(Core { length, strengths: List.filled(cells.columns, 1.0), cells }, 0)
}

fn width_of(fiber: [F64]) -> Int {
  of_cells(fiber.size, Matrix { rows: fiber.size, columns: 1, cells: fiber })
    .round(1, 1, 1.0).0.widths[0]
}

test "a fiber gets the width that pays for itself" {
  expect width_of([0.3, -0.2]) == 0
  expect width_of([0.6, -0.9]) == 1
  expect width_of([7.9, -3.0]) == 4
  expect width_of([8.01, -3.0]) == 4  // Clipping the peak costs less than another bit.
  expect width_of([9.0, -3.0]) == 5
  expect width_of([1e17]) == fields.max_width
}

// The error of the very codes that would be stored.
fn plain_error(fiber: [F64], width: Width) -> F64 {
  math.sum_of(fiber, x => (train.steps_of(train.nearest_code(x, width), width) - x).powi(2))
}

fn fibers_in(cells: Matrix, length: Size) -> List<List<F64>> {
  List.filled_by(cells.cells.size / length, at => {
    List.filled_by(length, i => cells.row(at / cells.columns * length + i)[at % cells.columns])
  })
}

type Count = Int where 1 <= it <= 20

test "each fiber's width is the best that a plain search finds near its peak" (
  length: Count,
  columns: Count,
  seed: u8,
) {
  var cells = samples.noisy_matrix(2 * length, columns, seed)
  cells.scale_columns(List.filled_by(columns, b => F64(seed) * F64(0.5).powi(b)))
  (found, cost) = of_cells(length, cells).round(2, columns, 1.0)
  var total = 0.0
  for at, fiber in fibers_in(cells, length) {
    needed = max(matrix.largest(fiber).frexp().1 + 1, 2)
    best = [0, needed - 1, needed].min_by(width => {
      plain_error(fiber, Width(width)) + error_per_bit * F64(length * width)
    })

    expect best == Int(found.widths[at])
    total += plain_error(fiber, Width(found.widths[at]))
  }

  expect cost.error.is_near(total, 1e-9)
}

test "no cell is clipped for lack of bits, and the error is as predicted" (
  bits: [u8; 3],
  seed: u8,
) {
  var cells = samples.noisy_matrix(4, 3, seed)
  cells.scale_columns(bits.map(count => F64(1).ldexp(10 + count % 60)))
  (found, cost) = of_cells(4, cells).round(1, 3, 1.0)
  var total = 0.0
  for b, fiber in fibers_in(cells, 4) {
    step = layout.step_of(1.0, found.scales[b])
    error = plain_error(fiber.map(x => x / step), Width(found.widths[b])) * step * step
    expect error.sqrt() <= max(2.0, 1e-15 * matrix.largest(fiber))
    total += error
  }

  expect cost.error.is_near(total, 1e-9 * total)
}

test "a large core of noise has nearly all its widths alike, and is estimated closely" {
  cells = samples.noisy_matrix(8 * 70, 125, 1)
  fibers = of_cells(8, cells)
  (found, cost) = fibers.round(70, 125, 1.0)
  expect found.widths.count(width => width == 2) >= found.widths.size * 95 / 100

  var total = 0.0
  for at, fiber in fibers_in(cells, 8) { total += plain_error(fiber, Width(found.widths[at])) }
  expect cost.error.is_near(total, 1e-6)
  expect fibers.estimate(70, 125, 1.0).error.is_near(total, 0.03 * total)
}

test "a long axis is estimated closely from some of its positions" {
  var cells = samples.noisy_matrix(3 * max_positions + 7, 2, 1)
  cells.scale_columns([100.0, 3.0])
  fibers = of_cells(cells.rows, cells)
  (estimated, exact) = (fibers.estimate(1, 2, 1.0), fibers.round(1, 2, 1.0).1)
  expect estimated.error.is_near(exact.error, 0.03 * exact.error)
  expect estimated.bits.is_near(exact.bits, 0.01 * exact.bits)
}

test "a long axis with a spike is estimated from all of its positions" {
  var cells = samples.noisy_matrix(3 * max_positions + 7, 1, 1)
  cells.cells[7] = 1e6
  fibers = of_cells(cells.rows, cells)
  expect fibers.estimate(1, 1, 1.0) == fibers.round(1, 1, 1.0).1
}

test "a core is estimated closely, however many of its rows are strong" {
  (length, rows, strong) = (each(4100, 1100), 40, each(1, 2, 3, 7, 20, 39))
  var cells = samples.noisy_matrix(rows * length, 1, 1)
  cells.scale_rows(List.filled_by(cells.rows, at => if at / length < strong {
    500.0
  } else {
    0.01
  }))

  fibers = of_cells(length, cells)
  (estimated, exact) = (fibers.estimate(rows, 1, 1.0), fibers.round(rows, 1, 1.0).1)
  expect estimated.error.is_near(exact.error, 0.05 * exact.error)
  expect estimated.bits.is_near(exact.bits, 0.1 * exact.bits)
}

test "a long axis is estimated at the width of its peak, wherever that is" {
  var cells = samples.noisy_matrix(3 * max_positions, 1, 1)
  cells.cells[each(0..3)] = 20.0
  fibers = of_cells(cells.rows, cells)
  (estimated, exact) = (fibers.estimate(1, 1, 1.0), fibers.round(1, 1, 1.0).1)
  expect estimated.bits.is_near(exact.bits, 0.01 * exact.bits)
}
