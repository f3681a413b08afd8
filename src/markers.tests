import ./samples { Finite }
import ./summary

fn found_in(values: [F64]) -> Markers? { find(values, summary.sorted_sample(values)) }

// These are from 0.25 to 1. With `has_ties`, there are just 37 different ones.
fn results(has_ties: Bool) -> List<F64> {
  weight = if has_ties { 1.0 } else { 0.8317 }
  samples.of_function([10, 10, 10, 10], x => {
    1.0 / (1.0 + ((x[0] + weight * (x[1] + weight * (x[2] + weight * x[3]))) * 0.8).round_to(9))
  }).values
}

fn marked(take values: List<F64>, one_in: Int, marker: F64) -> List<F64> {
  for i in 3..values.size by one_in { values[i] = marker }
  values
}

fn expect_just(markers: [F64], values: [F64]) {
  found = found_in(values)
  expect found?.main == markers[0]
  expect values.all(value => is_among(found, value) == markers.has(value))
}

test "a far value is a marker, however rare or common, and whatever its size and sign" {
  marker = each(-9999.0, 99.0, 1e20, -F64.max_value())
  expect_just([marker], marked(results(each(false, true)), each(2, 250, 20_000), marker))
}

test "so is one that fills most of the table" {
  var values = results(false)
  for edit value in values[..9000] { value = 1e20 }
  expect_just([1e20], values)
}

test "there may be several, on either side" {
  expect_just([1e20, -9999.0], marked(marked(results(false), 7, 1e20), 101, -9999.0))
}

test "a near value is a marker if it's repeated as no result is, or stands apart" {
  (has_ties, marker) = each((false, 0.5001), (false, 0.0), (true, -1.0), (true, 2.0))
  expect_just([marker], marked(results(has_ties), 200, marker))
}

test "smooth, steep, flat and stepped tables have none" {
  values = results(each(false, true))
  expect found_in(values) is none
  expect found_in(values.map(value => (20.0 * value).exp())) is none
  expect found_in(values.map(value => max(value, 0.4))) is none
  expect found_in(values.map(_ => 1.0)) is none
  expect found_in(results(false).map(value => if value > 0.5 { value + 1e6 } else { value }))
    is none
}

test "any table that has markers has results too, and its main marker" (drawn: List<Finite>) {
  values = drawn.map(value => F64(value)) + [0.0]
  found = found_in(values) else return
  expect values.has(found.main) and values.any(value => not is_among(found, value))
}
