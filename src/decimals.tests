import random

fn expect_as_plain(cell: Str, before: Str) {
  text = concat([before.repeat(margin), cell])
  var found = [0.0]
  is_read =
    read_all(text, [Span { start: u32(text.size - cell.size), end: u32(text.size) }], edit found)
  match cell.trim().to_float() {
    some(number) if number.is_finite() => expect is_read and found[0].bits() == number.bits()
    else => expect not is_read
  }
}

test "odd spellings read as they plainly do" {
  cells = [
    "", "-", ".", "-.", "0", "-0", "-0.0", "1.", ".5", "-.5", "+1", " 1", "1 ", "1..2", "1.2.3",
    "--1", "1-", "e-05", "1e-05", "1E+99", ".e-05", "-e-05", "1e5", "1e-5", "1e+400", "1e-0x",
    "nan", "inf", "1_000", "9219999999999999999", "9223372036854775808",
    "0.00000000000000000000000000001", "9007199254740993", "00000000000000000000000000000001",
    "000000000000000000000000000000001", "1.234567890123456789e+00",
  ]

  before = each("7", ".", "e-")
  for cell in cells { expect_as_plain(cell, before) }
}

test "any float reads back" (number: F64, places: u8) {
  expect_as_plain("{number}", ",")
  expect_as_plain(number.to_fixed(places % 25), "1.")
}

test "any mix of digits and marks reads as it plainly does" (seed: u32) {
  var rng = random.new(seed)
  for _ in 0..20 {
    alphabet = ["0123456789", "00000000001.", "0123456789.-+eE "][rng.below(3)]
    var cell: Text = ["", "-", "0.", "-12."][rng.below(4)]
    for _ in 0..rng.below(24) { cell += alphabet[rng.below(alphabet.size)..][..1] }
    expect_as_plain(cell + ["", "", "e-07", "E+12"][rng.below(4)], "-.")
  }
}

test "a number at or beside the halfway point between two floats reads as it plainly does" (
  steps: u32,
  shift: u8,
) {
  // Above 2^53, floats are whole numbers that are two or more apart.
  gap = 2 << (shift % 10)
  halfway = (gap << 52) + Int(steps) * gap + gap / 2
  for digits in ["{halfway - 1}", "{halfway}", "{halfway + 1}"] {
    expect_as_plain(digits, ",")
    expect_as_plain("{digits[..1]}.{digits[1..]}e+{digits.size - 1}", ",")
  }
}

test "each power of ten is right to 29 digits" {
  for exponent in min_exponent..100 {
    (power, inverse) = (powers[2 * (exponent - min_exponent)], power_of_ten(-exponent))
    expect power.high == F64.from_decimal(1, exponent)
    miss =
      power.high.mul_add(inverse.high, -1.0) + power.high * inverse.low + power.low * inverse.high
    expect miss.abs() < 1e-29
  }
}
