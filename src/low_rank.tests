import ./samples

fn of_rank(rows: Size, columns: Size, rank: Size) -> Matrix {
  samples.noisy_matrix(rows, rank, 1).times(samples.noisy_matrix(rank, columns, 2))
}

fn squares(of: Matrix) -> F64 { math.dot(of.cells, of.cells) }

fn goal_for(of: Matrix, limit: F64, max_rank: Int) -> Goal {
  allowed = squares(of) * limit * limit
  Goal { negligible: allowed / 100.0, allowed, max_rank }
}

fn error_of(found: Split, original: Matrix) -> F64 {
  samples.relative_error(found.weights.times_transposed(found.basis).cells, original.cells)
}

test "a matrix of low rank is split to nearly full precision, whatever its shape" {
  (rows, columns, rank) = each(
    (50, 5, 3),
    (3, 50, 3),
    (70, 90, 20),
    (1700, 20, 2),
    (30, 30, 30),
    (150, 140, 50),
    (5, 300, 5),
  )
  original = of_rank(rows, columns, rank)
  found = split_matrix(original, goal_for(original, 1e-12, 1000))
  expect error_of(found, original) <= 1e-12
  expect found.basis.columns == rank
}

test "noise that's under the allowance is left out, and counted as lost" {
  var original = of_rank(150, 150, 3)
  noise = samples.noisy_matrix(150, 150, 3)
  for i, edit x in original.cells { x += 0.01 * noise.cells[i] }

  found = split_matrix(original, goal_for(original, 0.01, 1000))
  expect found.basis.columns <= 32
  expect error_of(found, original).is_near((found.lost / squares(original)).sqrt(), 1e-12)
}

test "it gives up only if the rank that's allowed is too low" {
  size = each(80, 160)
  original = of_rank(size, size, 40)
  expect split_matrix(original, goal_for(original, 1e-6, 39)) fails Stop { cause: :rank, .. }
  expect split_matrix(original, goal_for(original, 1e-6, 0)) fails Stop { cause: :rank, .. }
  expect split_matrix(original, goal_for(original, 1e-6, 44)).basis.columns == 40
}

test "a wide matrix keeps components that are too weak for its first block to see" {
  var mixes = samples.noisy_matrix(12, 12, 1)
  for at, edit x in mixes.cells { x *= F64(0.1).powi(at % 12) }

  original = mixes.times(samples.noisy_matrix(12, each(100, 200), 2))
  found = split_matrix(original, goal_for(original, 1e-13, 1000))
  expect error_of(found, original) <= 1e-13
}

fn with_noise(rows: Size, columns: Size, level: F64) -> Matrix {
  var original = of_rank(rows, columns, 3)
  noise = samples.noisy_matrix(rows, columns, 3)
  for i, edit x in original.cells { x += level * F64(3).sqrt() * noise.cells[i] }
  original
}

test "a half's noise that's far over the allowance is kept whole, if the rank allows that" {
  original = with_noise(160, 140, 1e-3)
  found = split_matrix(original, Goal { ..goal_for(original, 1e-4, 140), is_half: true })
  expect found.has_noise and error_of(found, original) <= 1e-14
  expect found.strengths[2] > 100.0 * found.strengths[3]
  expect split_matrix(original, goal_for(original, 1e-4, 70)) fails Stop { cause: :noise, .. }
}

test "noise that's just over the allowance is partly taken out, in nearly the best directions" {
  original = with_noise(170, 150, 1.2e-3)
  goal = goal_for(original, 1e-3, 150)
  found = split_matrix(original, goal)
  expect found.has_noise and found.lost < goal.allowed and found.basis.columns < 50
  expect (error_of(found, original).powi(2) * squares(original)).is_near(
    found.lost,
    0.01 * found.lost,
  )

  best = orthogonal.spectrum(original, 1e-4).strengths[found.basis.columns..]
  expect found.lost <= 1.1 * math.dot(best, best)
}

test "a square table's noise is never kept whole when part of it will do" {
  original = with_noise(170, 150, 1.5e-3)
  found = split_matrix(original, goal_for(original, 1e-3, 150))
  expect found.basis.columns < 100 and error_of(found, original) <= 1e-3
}

test "rows that a sample would miss are still found" {
  var original = of_rank(400, 140, 2)
  for i in [7, 211, 399] { original.cells[i * 140 + i / 3] += 1.0 }

  found = split_matrix(original, goal_for(original, 1e-5, 140))
  expect found.basis.columns == 5 and error_of(found, original) <= 1e-5
}

test "noise that's well under the allowance adds nothing to the rank, whatever the shape" {
  (rows, columns) = each((400, 20), (200, 100), (170, 150))
  original = with_noise(rows, columns, 1e-3)
  level = samples.relative_error(of_rank(rows, columns, 3).cells, original.cells)
  goal = goal_for(original, level / each(0.3, 0.8, 0.9), columns)
  found = split_matrix(original, goal)
  expect found.basis.columns == 3

  // All of it counts as lost, but for any components under the floor.
  uncounted = error_of(found, original).powi(2) * squares(original) - found.lost
  expect -1e-6 * found.lost <= uncounted <= F64(columns) * floor_of(goal).powi(2)
}
