import ./samples

fn of_rank(rows: Size, columns: Size, rank: Size) -> Matrix {
  samples.noisy_matrix(rows, rank, 1).times(samples.noisy_matrix(rank, columns, 2))
}

fn squares(of: Matrix) -> F64 { math.dot(of.cells, of.cells) }

fn goal_for(of: Matrix, limit: F64, max_rank: Int) -> Goal {
  allowed = squares(of) * limit * limit
  Goal { negligible: allowed / 100.0, allowed, max_rank }
}

fn error_of(found: Split, original: Matrix) -> F64 {
  samples.relative_error(found.weights.times(found.basis).cells, original.cells)
}

test "a matrix of low rank is split to nearly full precision, whatever its shape" {
  (rows, columns, rank) = each((50, 5, 3), (3, 50, 3), (70, 90, 20), (1700, 20, 2), (30, 30, 30))
  original = of_rank(rows, columns, rank)
  found = split(original, goal_for(original, 1e-12, 1000)) else panic("there's room")
  expect error_of(found, original) <= 1e-12
  expect found.basis.rows <= rank + min_block
}

test "noise that's under the allowance is left out, and counted as lost" {
  var original = of_rank(150, 150, 3)
  noise = samples.noisy_matrix(150, 150, 3)
  for i, edit x in original.cells { x += 0.01 * noise.cells[i] }

  found = split(original, goal_for(original, 0.01, 1000)) else panic("there's room")
  expect found.basis.rows <= 2 * min_block
  expect error_of(found, original).is_near((found.lost / squares(original)).sqrt(), 1e-12)
}

test "it gives up only if the rank that's allowed is too low" {
  original = of_rank(80, 80, 40)
  expect split(original, goal_for(original, 1e-6, 39)) is none
  expect split(original, goal_for(original, 1e-6, 0)) is none
  expect split(original, goal_for(original, 1e-6, 44)) is not none
}

test "a wide matrix keeps components that are too weak for its first block to see" {
  var mixes = samples.noisy_matrix(12, 12, 1)
  for at, edit x in mixes.cells { x *= F64(0.1).powi(at % 12) }

  original = mixes.times(samples.noisy_matrix(12, 100, 2))
  found = split(original, goal_for(original, 1e-13, 1000)) else panic("there's room")
  expect error_of(found, original) <= 1e-13
}
