import ./samples

// A smooth table, with noise that's this share of each value.
fn noisy(lengths: [Int], share: F64) -> Sweep {
  var original = samples.of_function(lengths, x => 1.0 / (1.0 + x.sum()))
  for i, x in samples.noise(lengths, 1).values { original.values[i] *= 1.0 + share * x }
  original
}

// With no free rank, these small tables meet the cap as large ones do.
fn capped(original: Sweep, limit: Limit) -> Planned? {
  plan_train(original, Summary.of(original.values), limit, free_rank: 0)
}

fn plain_size_of(original: Sweep, limit: Limit) -> Int {
  plain.choose(original.values, Summary.of(original.values), Bounds { limit })
    .codes_size(original.values.size)
}

test "the cap on the rank is lifted for a train that halves the table" {
  set_time_limit(120s)
  lengths: List<Int> = each([140, 150], [12, 12, 12, 12])
  original = noisy(lengths, 5e-8)
  planned = capped(original, 1e-8) else panic("it's a train")
  expect 2 * planned.plan.size < plain_size_of(original, 1e-8)
  expect planned.number_count > original.values.size
}

test "the cap stays for a table that factoring can't help, and at the finest limits" {
  set_time_limit(120s)
  (share, limit) = each((3e-2, 1e-3), (1.0, 1e-8), (5e-13, 1e-13))
  expect capped(noisy([140, 150], share), limit) is none
}

test "a long setting goes in the middle, if it takes that to halve the table" {
  original = noisy([4, 4, 4, 4, 16], 1e-7)
  job = Job {
    values: original.values,
    lengths: [4, 4, 4, 4, 16],
    factor: 1.0,
    allowance: original.values.sum(x => x * x) * 1e-16,
    effort: Effort { free_rank: 0, max_numbers: 0 },
  }

  plain_size = plain_size_of(original, 1e-8)
  at_end = Lead { order: [0, 1, 2, 3, 4], size: 0.7 * F64(plain_size) }
  planner = Planner { job, varying: [0, 1, 2, 3, 4], exponent: 0 }
  planned = planner.plan_slowly([at_end], plain_size, none) else panic("it's a train")
  expect 2 * planned.plan.size < plain_size and planned.plan.shape.cores[2].length == 16
}
