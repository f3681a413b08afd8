import ./samples { Finite }

type Length = Int where 1 <= it <= 5

fn unpacked(file: [u8]) -> List<F64> {
  opened = archive.decode(file) catch _ { panic("it was just packed") }
  lengths = opened.axes.lengths()
  opened.body.values(lengths, selection.whole(lengths))
}

test "noise is stored plainly unless a train is smaller, within the limit and with its true error" {
  original = samples.noise([6, 5, 7], 1)
  limit = each(0.5, 1e-2, 1e-7, 1e-14)
  file = pack(original, Bounds { limit })
  error = samples.relative_error(unpacked(file), original.values)
  expect error <= limit
  expect archive.decode(file).accuracy.relative.is_near(error, error * 1e-12)

  // At the loosest limit a train really is smaller, since it can give some cells no bits at all.
  plainly = plain_file(original, Bounds { limit })
  expect if limit == 0.5 { file.size < plainly.size } else { file == plainly }
}

fn smooth(lengths: [Int], unit: F64 = 1.0) -> Sweep {
  samples.of_function(lengths, x => unit / (1.0 + x[0] * x[x.size - 1] + x.sum()))
}

test "a smooth table is stored as a smaller train, just within the limit and with its true error" {
  original = smooth([7, 6, 1, 8, 7])
  limit = each(1e-2, 1e-4, 1e-8, 1e-12)
  file = pack(original, Bounds { limit })
  error = samples.relative_error(unpacked(file), original.values)
  expect 0.7 * limit <= error <= limit
  expect archive.decode(file).accuracy.relative.is_near(error, error * 1e-12)
  expect archive.decode(file).body is :train(_)
  plainly = plain.choose(original.values, Summary.of(original.values), Bounds { limit })
  expect file.size < plain.encode(original.values, Norm.of(original.values), plainly).size
}

test "a table whose settings come in a bad order packs as small as in a good one" {
  lengths = [6, 1, 6, 6, 6]
  good = samples.of_function(lengths, x => (9.0 * x[0] * x[2]).cos() * (7.0 * x[3] * x[4]).cos())
  bad = samples.of_function(lengths, x => (9.0 * x[0] * x[3]).cos() * (7.0 * x[2] * x[4]).cos())
  file = pack(bad, Bounds { limit: 1e-6 })
  expect file.size <= pack(good, Bounds { limit: 1e-6 }).size * 11 / 10
  expect archive.decode(file).axes == bad.axes
  expect samples.relative_error(unpacked(file), bad.values) <= 1e-6
}

test "a train that has more numbers than the table is still used if it's smaller" {
  lengths: List<Int> = each([3, 700], [700, 3])
  original = samples.of_function(lengths, x => 1.0 / (1.0 + x[0] + x[1]))
  file = pack(original, Bounds { limit: 1e-8 })
  :train(stored) = archive.decode(file).body else panic("it's a train")
  expect stored.layout.cores.sum(core => core.length * core.widths.size) > original.values.size
}

test "a train works for values of any size" {
  unit = each(1e-310, 1e-200, -1e200, 1.7e308)
  file = pack(smooth([9, 8, 7], unit), Bounds { limit: 1e-3 })
  expect archive.decode(file).body is :train(_)
  found = unpacked(file).map(value => value / unit)
  expect samples.relative_error(found, smooth([9, 8, 7]).values) <= 1e-3
}

test "a table of zeros with one spike keeps the spike" {
  var values = List.filled(9 * 9 * 9, 0.0)
  values[each(0, 400, 728)] = 1.0
  expect samples.relative_error(
    unpacked(pack(samples.of_values([9, 9, 9], values), Bounds { limit: 1e-6 })),
    values,
  ) <= 1e-6
}

test "a limit of 0 gives back any finite values" (first: Finite, rest: List<Finite>) {
  values = [first] + rest
  expect unpacked(pack(samples.of_values([values.size], values), Bounds { limit: 0.0 })) == values
}

test "a limit of 0 keeps a value whose square is lost beside the others" {
  values = [1e300, 0.0, 1e-300]
  expect unpacked(pack(samples.of_values([3], values), Bounds { limit: 0.0 })) == values
}

test "any finite table packs under any limit" (
  lengths: [Length; 3],
  first: Finite,
  rest: List<Finite>,
  limit: accuracy.Limit,
) {
  file = pack(samples.repeating(lengths, [first] + rest), Bounds { limit })
  expect archive.decode(file).accuracy.relative <= limit
  expect unpacked(file).all(value => value.is_finite())
}

test "the last check refuses other axes, other values, a false report and a missed limit" {
  original = samples.noise([2, 3], 1)
  file = pack(original, Bounds { limit: 0.1 })
  expect is_faithful(file, original, Bounds { limit: 0.1 })
  expect not is_faithful(file, samples.of_values([3, 2], original.values), Bounds { limit: 0.1 })
  expect not is_faithful(file, samples.noise([2, 3], 2), Bounds { limit: 0.1 })
  expect not is_faithful(file, original, Bounds { limit: 0.001 })
  expect not is_faithful(file[1..], original, Bounds { limit: 0.1 })

  rounding = plain.choose(original.values, Summary.of(original.values), Bounds { limit: 0.1 })
  honest = Candidate.plainly(rounding, original, Norm.of(original.values), Bounds {})
  flattering = Accuracy { ..honest.measured, relative: honest.measured.relative / 2.0 }
  forged = archive.encode(original.axes, flattering, :plain, honest.body.bytes)
  expect not is_faithful(forged, original, Bounds { limit: 0.1 })
}

type Digits = Int where 0 <= it <= 14

test "any mix of structure and noise is within its limit, with its true error" (
  lengths: [Length; 4],
  noise_digits: Digits,
  limit_digits: Digits,
  seed: u8,
) {
  var original = smooth(lengths)
  noise = samples.noise(lengths, seed).values
  for i, value in noise { original.values[i] += value * F64(0.1).powi(noise_digits) }

  limit = 0.9 * F64(0.1).powi(limit_digits)
  file = pack(original, Bounds { limit })
  error = samples.relative_error(unpacked(file), original.values)
  expect error <= limit
  expect archive.decode(file).accuracy.relative.is_near(error, error * 1e-12)
}

test "noise doesn't stop an order with other lengths from being tried" {
  set_time_limit(120s)
  var original = samples.noise([2, 140, 300], 1)
  for edit value in original.values { value = 1.0 + 2e-3 * value }

  planned =
    planner.plan_train(original, Summary.of(original.values), 1e-3) else panic("it's a train")
  expect planned.plan.shape.cores[1].length == 300
}

test "any finite table keeps any tolerance and limit, in no more than the plain table's size" (
  lengths: [Length; 3],
  first: Finite,
  rest: List<Finite>,
  limit: accuracy.Limit?,
  given: Tolerance,
) {
  original = samples.repeating(lengths, [first] + rest)
  bounds = Bounds { limit, tolerance: given }
  file = pack(original, bounds)
  for i, found in unpacked(file) { expect given.keeps(found, original.values[i]) }
  expect archive.decode(file).accuracy.relative <= (limit else F64.max_value())
  expect file.size <= plain_file(original, bounds).size
}

test "no value is further off than the report can say, whatever the tolerance" {
  top = F64.max_value()
  original = samples.of_values([9], [-top] + List.filled(8, top))
  file = pack(original, Bounds { tolerance: Tolerance { atol: top, rtol: 0.99 } })
  expect archive.decode(file).accuracy.largest.is_finite()
}

test "the last check refuses a value outside the tolerance, and a file that records another" {
  original = samples.of_values([3], [0.0, 1.0, 5.0])
  (loose, tight) = (Tolerance { atol: 3.0, rtol: 0.0 }, Tolerance { atol: 2.0, rtol: 0.0 })
  file = pack(original, Bounds { tolerance: loose })
  expect is_faithful(file, original, Bounds { tolerance: loose })
  expect not is_faithful(file, original, Bounds { tolerance: Tolerance { atol: 4.0, rtol: 0.0 } })

  mean = Rounding.grid(plain.grid_for(Summary.of(original.values), 0))
  missed = Candidate.plainly(mean, original, Norm.of(original.values), Bounds { tolerance: tight })
  expect not missed.is_within
    and not is_faithful(missed.file, original, Bounds { tolerance: tight })
}

test "the first entry outside the tolerance is found, in whichever piece it is" {
  var original = samples.of_values([3, 500, 700], List.filled(1_050_000, 1.0))
  exact = Tolerance { atol: 0.0, rtol: 0.0 }
  bytes = plain.encode([], Norm.zero(), :grid(plain.Grid { width: 0, low: 1.0, step: 0.0 }))
  body = archive.decode_body(original.axes, :plain, bytes) else panic("it's well formed")
  for entry in [1_049_999, 700_000, 354_097, 350_001] {
    original.values[entry] = 2.0
    expect first_outside(body, original, exact) == Stray { entry, found: 1.0 }
  }
}

fn within(atol: F64) -> Bounds { Bounds { tolerance: Tolerance { atol, rtol: 0.0 } } }

test "any file will do for the table and the bounds that it was packed for" (
  lengths: [Length; 3],
  first: Finite,
  rest: List<Finite>,
  bounds: Bounds,
) {
  original = samples.repeating(lengths, [first] + rest)
  expect will_do(pack(original, bounds), original, bounds)
}

test "a train will do for just the bounds that it meets, whatever it was packed for" {
  original = smooth([9, 8, 7])
  file = pack(original, each(Bounds { limit: 1e-4 }, within(1e-4)))
  Accuracy { relative, largest, .. } = archive.decode(file).accuracy
  expect will_do(file, original, Bounds { limit: relative })
  expect will_do(file, original, Bounds { limit: 2.0 * relative })
  expect not will_do(file, original, Bounds { limit: relative.nextafter(0.0) })
  expect will_do(file, original, within(1.001 * largest))
  expect not will_do(file, original, within(0.999 * largest))
  expect not will_do(file, original, Bounds { ..within(2.0 * largest), limit: relative / 2.0 })
  expect not will_do(file, original, Bounds { ..within(largest / 2.0), limit: 2.0 * relative })
}

test "a file won't do for other axes, or if its errors aren't those of this table" {
  (original, bounds) = (samples.of_values([4], [1.0, 7.0, 7.0, 1.0]), Bounds { limit: 0.7 })
  file = pack(original, bounds)
  expect will_do(file, original, bounds)
  expect not will_do(file, samples.of_values([2, 2], original.values), bounds)
  expect not will_do(file, samples.of_values([2], [1.0, 7.0]), bounds)

  // These are both within the limit, and the first is nearer than the file says.
  expect not will_do(file, samples.of_values([4], [1.0, 7.0, 7.0, each(4.0, 0.5)]), bounds)
}

test "a file won't do if it records a tolerance that it doesn't keep, though its errors are true" {
  bounds = Bounds { tolerance: Tolerance { atol: 0.0, rtol: 0.25 } }
  original = samples.of_values([3], [1.0, 8.0, 7.0])
  other = samples.of_values([3], [0.0, 7.0, 8.0])
  body = EncodedBody { method: :plain, bytes: plain.encode([1.0, 8.0, 8.0], Norm.zero(), :f64) }
  files = [original, other].map(table => {
    Candidate.of(body, table, Norm.of(table.values), bounds).file
  })

  expect will_do(files[0], original, Bounds { limit: 0.5 })
  expect not will_do(files[1], other, Bounds { limit: 0.5 })
}

test "a file won't do if it's larger than the plain table, but for 64 bytes with a tolerance" {
  (recorded, most) = each((Bounds { limit: 0.0 }, 0), (within(0.0), 64))
  loose = each(Bounds { limit: 0.9 }, within(9.0))
  for bytes in 1..70 {
    // These take a bit each, and none under the loose bounds.
    original = samples.of_values([8 * bytes], List.filled_by(8 * bytes, i => F64(i % 2)))
    file = plain_file(original, recorded)
    excess = file.size - plain_file(original, Bounds { limit: 0.9 }).size
    expect will_do(file, original, loose) == (excess <= most)
    expect will_do(file, original, Bounds { limit: 0.1 })
  }
}
