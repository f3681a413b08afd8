// These go through the packer, and look at what the finished file gives back.
import random
import ./accuracy { Bounds }
import ./packer
import ./samples
import ./selection

// Returns the file's size, once every value has been found within the bounds.
fn packed_size(original: Sweep, atol: F64, rtol: F64, limit: Limit? = none) -> Int {
  given = Tolerance { atol, rtol }
  file = packer.pack(original, Bounds { limit, tolerance: given })
  lengths = original.axes.lengths()
  found = archive.decode(file).body.values(lengths, selection.whole(lengths))
  expect given.first_outside(found, original.values) is none
  if limit is some(most) {
    expect samples.relative_error(found, original.values) <= most
  }

  file.size
}

const shape = [7, 6, 8, 6, 5]
const entries = 7 * 6 * 8 * 6 * 5

fn smooth(x: [F64]) -> F64 { 1.0 / (1.0 + x[0] * x[4] + x.sum()) }

// Changes each value, given a number from -1 to 1 that's drawn for it.
fn changed(take table: Sweep, change: fn(F64, F64) -> F64) -> Sweep {
  var rng = random.new(1)
  for edit value in table.values { value = change(value, 2.0 * rng.float() - 1.0) }
  table
}

test "values that cross zero don't make the whole table pay for their precision" {
  set_time_limit(120s)
  crossing = samples.of_function(shape, x => smooth(x) - 0.3)
  nearest = crossing.values.map(value => value.abs()).min() else panic("there are values")
  expect packed_size(crossing, 0.0, 0.01) < packed_size(crossing, 0.01 * nearest, 0.0) * 3 / 4
}

test "noise that's under the tolerance costs little, and above it little more than its own bits" {
  set_time_limit(120s)
  clean = packed_size(samples.of_function(shape, smooth), 1e-5, 0.0)
  (noise, most) = each((8e-6, 2 * clean), (16e-5, 2 * clean + entries * 5 / 8))
  noisy = changed(samples.of_function(shape, smooth), (value, u) => value + noise * u)
  expect packed_size(noisy, 1e-5, 0.0) < most
}

test "a few far values don't widen the grid for noise" {
  noise = changed(samples.of_function([entries], _ => 0.0), (_, u) => u)
  spiked = changed(noise, (value, u) => if u.abs() < 5e-4 { 1e9 } else { value })
  expect packed_size(spiked, 1e-3, 0.0) < packed_size(noise, 1e-3, 0.0) + 300
}

test "if the file for the limit alone keeps the tolerance, adding that takes 16 bytes at most" {
  set_time_limit(120s)
  (limit, noise) = (each(0.3, 1e-3, 1e-7), each(0.0, 1e-3, 1.0))
  original = changed(samples.of_function([7, 6, 5, 4, 3], smooth), (value, u) => value + noise * u)
  alone = packer.pack(original, Bounds { limit })
  atol = archive.decode(alone).accuracy.largest.nextafter(9.0)
  expect packed_size(original, atol, 0.0, limit) <= alone.size + 16
}

test "a limit that's tighter than the tolerance holds too, and noise is still only corrected" {
  noisy = changed(samples.of_function(shape, smooth), (value, u) => value + 1e-4 * u)
  expect packed_size(noisy, 1e-3, 0.0, 2e-5) < 2000 + entries * 5 / 8
}

test "a limit is met by correcting just the few values that it's about" {
  table = changed(samples.of_function([entries], _ => 0.0), (_, u) => if u.abs() < 1e-3 {
    1e9 * u
  } else {
    1.0 + u / 2.0
  })

  expect packed_size(table, 0.0, 0.1, 1e-5) < packed_size(table, 0.0, 0.1) + 200
}

test "a cap is found for a limit whose square is too small for a float" {
  table = samples.of_values([3, 8], List.filled(24, 0.11))
  expect packed_size(table, 3.0, 1e-78, 4e-274) < 200
}

fn steep(x: [F64]) -> F64 { (-200.0 * smooth(x)).exp() }

// What the steep table's logarithms take, if they're kept as closely as an rtol of 1e-3 asks.
fn size_of_logarithms() -> Int {
  packed_size(samples.of_function(shape, x => steep(x).ln()), F64(1e-3).log1p(), 0.0)
}

test "a steep table packs about as well as its logarithms, at any size and either sign" {
  set_time_limit(120s)
  unit = each(1.0, -1e300, 1e-200)
  table = samples.of_function(shape, x => unit * steep(x))
  expect packed_size(table, 0.0, 1e-3) < size_of_logarithms() * 5 / 4
}

test "signs cost about a bit an entry if they're scattered, and far less in runs" {
  set_time_limit(120s)
  scattered = changed(samples.of_function(shape, steep), (value, u) => value.copysign(u))
  expect packed_size(scattered, 0.0, 1e-3) < size_of_logarithms() * 5 / 4 + entries / 8 + 100

  in_runs = samples.of_function(shape, x => steep(x).copysign(x[1] - 0.5))
  expect packed_size(in_runs, 0.0, 1e-3) < size_of_logarithms() * 5 / 4
}

test "values that are drawn from many orders of magnitude get a grid of logarithms" {
  table = changed(samples.of_function([entries], _ => 0.0), (_, u) => F64(10).pow(20.0 * u))
  expect packed_size(table, 0.0, 1e-2) < packed_size(table, 1e20, 0.0) + entries * 13 / 8 + 100
}

test "zeros among a steep table's values cost two bits an entry at most, with mixed signs" {
  set_time_limit(120s)
  share = each(0.1, 0.33)
  table = changed(samples.of_function(shape, steep), (value, u) => if u.abs() < share {
    0.0
  } else {
    value.copysign(u)
  })

  expect packed_size(table, 0.0, 1e-3) < size_of_logarithms() * 5 / 4 + entries / 4
}

test "a few zeros cost a few bytes each" {
  set_time_limit(120s)
  table = changed(samples.of_function(shape, steep), (value, u) => if u.abs() < 1e-3 {
    0.0
  } else {
    value
  })

  expect packed_size(table, 0.0, 1e-3)
    < size_of_logarithms() * 5 / 4 + 4 * table.values.count(value => value == 0.0)
}

test "a table whose rank is too high to be quick is still a train, with noise above the tolerance" {
  set_time_limit(120s)
  product = samples.noisy_matrix(60, 16, 1).times(samples.noisy_matrix(16, 60, 2))
  table = changed(samples.of_values([60, 60], product.cells), (value, u) => value + 4e-12 * u)
  file = packer.pack(table, Bounds { tolerance: Tolerance { atol: 1e-12, rtol: 0.0 } })
  expect file.size < 3600 * 44 / 8 * 3 / 4
}

test "atol lets go of noise that swamps a steep table's smallest values" {
  set_time_limit(120s)
  atol = 1e-3 * steep([0.5; 5])
  noisy = changed(samples.of_function(shape, steep), (value, u) => value + 0.1 * atol * u)
  expect packed_size(noisy, atol, 1e-3) < packed_size(noisy, 0.0, 1e-3) / 5
}

test "a few spikes in a smooth table cost a few bytes each" {
  set_time_limit(120s)
  height = each(0.02, 1e6)
  clean = samples.of_function(shape, smooth)
  spiked = changed(clean, (value, u) => if u.abs() < 5e-4 { value + height } else { value })
  expect packed_size(spiked, 1e-6, 0.0) < packed_size(clean, 1e-6, 0.0) * 5 / 4 + 200
}

test "failed runs cost a few bytes each, however they're marked" {
  set_time_limit(120s)
  ((atol, rtol), marker) = each(((1e-5, 0.0), -9999.0), ((0.0, 1e-4), 1e300), ((1e-5, 0.0), 0.0))
  clean = samples.of_function(shape, smooth)
  marked = changed(clean, (value, u) => if u.abs() < 5e-3 { marker } else { value })
  expect packed_size(marked, atol, rtol) < packed_size(clean, atol, rtol) * 5 / 4 + 200
}

test "a block that's too large for a train's floats is corrected, with a limit too" {
  set_time_limit(120s)
  (marker, limit): (F64, Limit?) = each((1e20, none), (-F64.max_value(), 1e-3))
  marked = samples.of_function(shape, x => if x[1] == 0.5 { marker } else { smooth(x) })
  clean_size = packed_size(samples.of_function(shape, smooth), 1e-4, 0.0)
  expect packed_size(marked, 1e-4, 0.0, limit) < clean_size * 5 / 4 + entries / 6 / 4
}

test "under rtol, a block of the other sign costs little more than one of the same sign" {
  set_time_limit(120s)
  sign = each(1.0, -1.0)
  sizes = [1e20, -1e20].map(
    marker => packed_size(
      samples.of_function(shape, x => sign * if x[3] == 0.5 { marker } else { smooth(x) }),
      0.0,
      1e-3,
    )
  )

  expect sizes[1] < sizes[0] * 5 / 4
}

test "a train for the limit alone is kept, though it's barely under the plain table" {
  table = samples.of_values(
    [4, 2],
    [
      1.0, 0.6666666865348816, 0.800000011920929, 0.5333333611488342,
      0.6666666865348816, 0.4444444477558136, 0.5714285969734192, 0.380952388048172,
    ],
  )

  limit = 0.004028047113001595
  expect packed_size(table, 0.6, 0.0, limit) <= packer.pack(table, Bounds { limit }).size + 16
}
