import math
import ./archive
import ./matrix { Matrix }
import ./samples
import ./selection

fn with_strengths(length: Size, strengths: [F64]) -> Core {
  Core { length, cells: Matrix.zeros(0, 0), strengths }
}

test "trimming stays within its allowance, keeps one component, and prefers the costly ones" {
  owned = [with_strengths(2, [9.0, 2.0]), with_strengths(2, [9.0, 2.0]), with_strengths(50, [1.0])]
  cores: List<read Core> = owned.map(core => core)
  expect trim(cores, 3.9) == ([1, 2, 2, 1], 0.0)
  expect trim(cores, 4.0) == ([1, 2, 1, 1], 4.0)
  expect trim(cores, 1000.0) == ([1, 1, 1, 1], 8.0)
}

test "the search ends just under the edge, from either side" {
  edge = each(1e-9, 0.97, 1.0, 3.0, 1e9)
  found = largest_passing(1.0, 1.5, unit => unit <= edge) else panic("some units pass")
  expect edge / 1.04 <= found <= edge
}

test "the search ends if everything or nothing passes" {
  expect largest_passing(1.0, 1.5, _ => false) is none
  expect largest_passing(1.0, 1.5, _ => true) is not none
}

test "a plan's real size is as predicted, and its real error is close to the allowance" {
  lengths = [7, 6, 8, 7]
  values = samples.of_function(lengths, x => 1.0 / (0.3 + x[0] * x[3] + x[1] + x[2] * x[2])).values
  limit = each(1e-2, 1e-4, 1e-7, 1e-11)
  allowance = math.dot(values, values) * limit * limit
  effort = factoring.Effort { free_rank: 100, max_numbers: 0 }
  factors = samples.factors(samples.of_values(lengths, values), allowance, effort)
    else panic("there's room")
  budget = Budget(factors, [0, 1, 2, 3], 0)
  found = budget.plan(allowance) else panic("it can be met")

  bytes = budget.encode(found)
  stored = train.decode(bytes, lengths) else panic("it's well formed")
  error = samples.relative_error(
    archive.Body.train(stored).values(lengths, selection.whole(lengths)),
    values,
  )
  expect bytes.size == found.size
  expect 0.8 * limit <= error <= 1.1 * limit
}

test "a plan meets its allowance even if a sample of a long axis is nothing like the rest" {
  // The sampled positions all have one value, which some units round with no error.
  length = 3 * 4096
  noise = samples.noise([length], each(1..4)).values
  wave = List.filled_by(length, i => if i % 3 == 0 { 1.0 } else { noise[i] })
  values = wave + wave
  allowance = math.dot(values, values) * each(1e-2, 1e-6)
  effort = factoring.Effort { free_rank: 100, max_numbers: 0 }
  factors = samples.factors(samples.of_values([2, length], values), allowance, effort)
    else panic("there's room")
  found = Budget(factors, [0, 1], 0).plan(allowance) else panic("it can be met")
  expect 0.5 * allowance <= found.error <= 1.1 * allowance
}
