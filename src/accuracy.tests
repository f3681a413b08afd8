fn compare(found: [F64], original: [F64]) -> Accuracy {
  Accuracy.of(Norm.of_differences(found, original), Norm.of(original), original.size)
}

test "an error worked by hand, at every scale" {
  unit = F64(1).ldexp(each(-1074, -1040, -600, 0, 600, 1018))
  original = [6.0, 0.0, -8.0, 0.0].map(x => x * unit)
  found = [6.0, 2.0, -8.0, 0.0].map(x => x * unit)
  expect compare(found, original) == Accuracy { relative: 0.2, rms: unit, largest: 2.0 * unit }
}

test "blocks of different sizes add up" {
  original = List.filled_by(10_000, i => F64(i))
  found = List.filled_by(10_000, i => F64(i) * 1.25)
  expect compare(found, original).relative.is_near(0.25, 1e-14)
  expect compare(found, original).largest == 9999.0 / 4.0
}

test "only equal tables have no error" {
  expect compare([0.0, 0.0], [0.0, 0.0]).relative == 0.0
  expect compare([1e300, 0.0], [1e300, 1e-300]).relative > 0.0
  expect compare([1e-300], [0.0]).relative == F64.infinity()
}

test "a value that isn't finite is an infinite error" {
  var found = List.filled(9000, 1.0)
  found[each(0, 5000, 8999)] = each(F64.nan(), F64.infinity(), -F64.infinity())
  expect compare(found, List.filled(9000, 1.0)).relative == F64.infinity()
}
