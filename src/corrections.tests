import ./samples { Finite }

// Returns the values that the draft promised, and its bytes.
fn drafted(take draft: Draft, base: [F64], original: [F64]) -> (List<F64>, List<u8>) {
  var found = List.filled(base.size, 0.0)
  draft.add(0, base, original, edit found)
  signs = signs_of(original, draft.scaling)
  (found, draft.finish(signs))
}

fn opened(bytes: [u8], entry_count: Size) -> Corrections {
  var input = cursor.new(bytes)
  (read_from(edit input, entry_count) catch _ { none }) else panic("they're well formed")
}

fn applied(bytes: [u8], take values: List<F64>) -> List<F64> {
  opened(bytes, values.size).apply(List.filled_by(values.size, i => i), edit values)
  values
}

test "only what's outside the tolerance is corrected, by whole steps" {
  base = [1.0, 1.0, 1.0, 1.0]
  (found, bytes) = drafted(Draft(Tolerance { atol: 0.25, rtol: 0.0 }), base, [1.25, 2.1, 0.4, 1e30])
  expect found == [1.0, 2.0, 0.5, 1e30] and applied(bytes, base.list()) == found
  expect opened(bytes, 4).moved.count == 2 and opened(bytes, 4).exact.count == 1
}

test "a value that's far smaller than the base's gets a finer step, and a zero is exact" {
  given = Tolerance { atol: 0.0, rtol: 0.01 }
  (found, bytes) = drafted(Draft(given), [1.0, 1.0], [-1.234e-5, 0.0])
  expect given.keeps(found[0], -1.234e-5) and found[1] == 0.0
  expect opened(bytes, 2).moved.count == 1
}

test "a marker is stored exactly, though steps could reach it, and many take few bytes" {
  draft = Draft(Tolerance { atol: 1e-3, rtol: 0.0 }, marker: -9999.0)
  (base, original) = (List.filled_by(500, i => F64(i)), List.filled(500, -9999.0))
  (found, bytes) = drafted(draft, base, original)
  expect found == original and applied(bytes, base) == original
  expect bytes.size < 60 and size_for_marker(original, -9999.0) < 30
}

test "logarithms get their signs and zeros back with no corrections" {
  draft = Draft(Tolerance { atol: 0.0, rtol: 0.01 }).scaled(:logarithmic, 0.014)
  (base, original) = ([1.0, 2.0, 9.0, -1.0, 0.0, 7.0], [-2.0, -4.01, -0.0, -0.5, 1.0, 0.0])
  (_, bytes) = drafted(draft, base, original)
  expect applied(bytes, base.list()).map(value => "{value}") == ["-2", "-4", "0", "-0.5", "1", "0"]
  expect opened(bytes, 6).count() == 0
}

test "any base is brought within any tolerance and cap, to the values that were promised" (
  given: Tolerance,
  cap: Absolute,
  pairs: List<(F64, Finite)>,
) {
  (base, original) = (pairs.map(pair => pair.0), pairs.map(pair => F64(pair.1)))
  (found, bytes) = drafted(
    each(
      Draft(given, cap),
      Draft(given, cap, original.first()).scaled(:logarithmic, given.rtol),
      Draft(given, cap).scaled(:logarithmic, given.rtol),
      Draft(given, cap).scaled(scaling.softened_at(-3.0), given.rtol),
    ),
    base,
    original,
  )
  for i, value in found { expect (value - original[i]).abs() <= cap }
  expect given.first_outside(found, original) is none
  expect applied(bytes, base) == found
}
