// Reads the usual spellings of a float with no branch on how many digits they have.
import masks
import ./fields { small_float }

// How many bytes before a number's end have to be in the text.
pub const margin = 40

const window = 32

// Where a number is in a text.
pub data Span { start: u32 = 0, end: u32 = 0 }

// The work is in three loops over this many numbers, which keeps each one's chain of steps short.
const batch_size = 64

// Some numbers' digits in groups of eight, and the power of ten to multiply each by, with its sign.
// That's NaN if the number isn't a usual one.
type Batch {
  digits: [[u64; window / 8]; batch_size] = [[0; window / 8]; batch_size],
  highs: [F64; batch_size] = [0.0; batch_size],
  lows: [F64; batch_size] = [0.0; batch_size],
}

// Reads each number as `to_float` would, with any spaces around it. Returns false unless all are
// finite numbers, with no line break.
pub simd fn read_all(text: [u8], spans: [Span], edit numbers: [F64]) -> Bool {
  require numbers.size == spans.size

  var batch = Batch {}, found = [0.0; batch_size]
  for first in 0..spans.size by batch_size {
    some_spans = spans[first..].first_items(batch_size)
    for i, Span { start, end } in some_spans {
      power = read_usual(text[end - margin..end], end - start, edit batch.digits[i]) else unusual
      (batch.highs[i], batch.lows[i]) = (power.high, power.low)
    }

    for i in 0..batch_size {
      found[i] = times_power(batch.digits[i], Wide { high: batch.highs[i], low: batch.lows[i] })
    }

    if masks.bitmask_x64(i => found[i] != found[i]) != 0 {
      for i, Span { start, end } in some_spans {
        if found[i].is_nan() { found[i] = read_plainly(text[start..end]) else return false }
      }
    }

    numbers[first..][..some_spans.size].copy_from(found[..some_spans.size])
  }

  true
}

fn read_plainly(cell: [u8]) -> F64? {
  number = try cell.trim().to_float()
  if number.is_finite() and not cell.has('\r') and not cell.has('\n') { number } else { none }
}

// Reads the digits of a number of this size at the end of the bytes, if it's like -12.345 or
// 1.2345e-06, and returns their power of ten.
inline fn read_usual(bytes: [u8], size: Size, edit eights: [u64; window / 8]) -> Wide? {
  require bytes.size == margin

  if size == 0 or size > window { return none }
  is_negative = bytes[margin - size] == '-'
  var count = size - Int(is_negative), end = margin, exponent = 0
  if count > 4 and bytes[margin - 4] | 32 == 'e' {
    (sign, tens, ones) = (bytes[margin - 3], bytes[margin - 2], bytes[margin - 1])
    if not ((sign == '-' or sign == '+') and tens.is_digit() and ones.is_digit()) { return none }
    exponent = (10 * Int(tens - '0') + Int(ones - '0')) * if sign == '-' { -1 } else { 1 }
    (count, end) = (count - 4, end - 4)
  }

  // The digits before the point move up a place, to close the gap.
  (here, before) = (bytes[end - window..][..window], bytes[end - window - 1..][..window])
  points = u64(masks.bitmask_x32(k => here[k] == '.')) >> (window - count)
  places = if points == 0 { 0 } else { count - 1 - points.trailing_zeros() }
  digit_count = count - Int(points != 0)
  (first, first_unmoved) =
    (u8.wrap(window - digit_count), u8.wrap(if points == 0 { 0 } else { window - places }))
  var digits = [u8(0); window]
  for k in 0..window {
    byte = if lane_numbers[k] < first_unmoved { before[k] } else { here[k] }
    digits[k] = if lane_numbers[k] < first { 0 } else { byte ^ '0' }
  }

  if digit_count == 0 or masks.bitmask_x32(k => digits[k] > 9) != 0 { return none }

  var pairs = [i16(0); window / 2], fours = [i32(0); window / 4]
  for k in 0..pairs.size { pairs[k] = i16(digits[2 * k]) * 10 + i16(digits[2 * k + 1]) }
  for k in 0..fours.size { fours[k] = i32(pairs[2 * k]) * 100 + i32(pairs[2 * k + 1]) }
  for k in 0..eights.size {
    eights[k] = u64(u32.wrap(fours[2 * k])) * 10_000 + u64(u32.wrap(fours[2 * k + 1]))
  }

  powers[2 * (exponent - places - min_exponent) + Int(is_negative)]
}

// A number as the sum of a float and a far smaller one, which together have about 104 bits.
type Wide { high: F64, low: F64 }

const unusual = Wide { high: F64.nan(), low: 0.0 }

// Returns the float nearest to the digits times the power. It's NaN if that's too close to call, or
// if there are more than 19 digits after any zeros.
inline fn times_power(eights: [u64; window / 8], power: Wide) -> F64 {
  (top, lower) = (small_float(eights[1]), small_float(eights[3]))
  upper = top.mul_add(1e8, small_float(eights[2]))
  high = upper.mul_add(1e8, lower)
  low = upper.mul_add(1e8, -high) + lower
  product = high * power.high
  rest = low.mul_add(power.high, high.mul_add(power.low, high.mul_add(power.high, -product)))
  doubt = product * 1e-27
  rounded = if high == 0.0 { product } else { product + (rest + doubt) }
  is_sure = (rounded == product + (rest - doubt)) & (small_float(eights[0]) == 0.0) & (top < 1000.0)
  if is_sure { rounded } else { F64.nan() }
}

const min_exponent = -99 - window

// The powers of ten from there up to 10^99, each followed by its negative. Each step from 1 adds an
// error of about 1e-32.
const powers: List<Wide> = List.filled_by(2 * (100 - min_exponent), k => {
  (power, sign) = (power_of_ten(k / 2 + min_exponent), F64(1 - 2 * (k % 2)))
  Wide { high: sign * power.high, low: sign * power.low }
})

fn power_of_ten(exponent: Int) -> Wide {
  tenth = Wide { high: 0.1, low: F64(-0.1).mul_add(10.0, 1.0) / 10.0 }
  factor = if exponent < 0 { tenth } else { Wide { high: 10.0, low: 0.0 } }
  var power = Wide { high: 1.0, low: 0.0 }
  for _ in 0..exponent.abs() {
    product = power.high * factor.high
    rest = power.high.mul_add(factor.high, -product)
      + (power.high * factor.low + power.low * factor.high)
    power = Wide { high: product + rest, low: rest - ((product + rest) - product) }
  }

  power
}

const lane_numbers: [u8; window] = [
  0, 1, 2, 3, 4, 5, 6, 7, 8, 9, 10, 11, 12, 13, 14, 15, 16, 17, 18, 19, 20, 21, 22, 23, 24, 25, 26,
  27, 28, 29, 30, 31,
]
