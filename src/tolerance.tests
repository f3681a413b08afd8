import big
import ./samples { Finite }

const tiniest = F64.from_bits(1)

fn above(value: F64) -> F64 { value.nextafter(F64.infinity()) }

test "a value right at the bound is kept, and the next float isn't" {
  sign = each(1.0, -1.0)
  both = Tolerance { atol: 0.5, rtol: 0.25 }
  expect both.keeps(sign * 10.5, sign * 8.0) and not both.keeps(sign * above(10.5), sign * 8.0)
  expect both.keeps(sign * 5.5, sign * 8.0) and not both.keeps(sign * -above(-5.5), sign * 8.0)
}

test "rounding gives no slack" {
  // The difference rounds to 1.
  expect not Tolerance { atol: 1.0, rtol: 0.0 }.keeps(1.0, -1e-300)
  expect Tolerance { atol: 1.0, rtol: 0.0 }.keeps(1.0, 1e-300)

  // The bound rounds up to the tiniest float.
  expect not Tolerance { atol: 0.0, rtol: 0.75 }.keeps(0.0, tiniest)
  expect not Tolerance { atol: 0.0, rtol: F64(1).nextafter(0.0) }.keeps(0.0, tiniest)
  expect Tolerance { atol: tiniest, rtol: tiniest }.keeps(0.0, tiniest)
}

test "a difference and a bound that are both past the largest float are still compared" {
  top = F64.max_value()
  wide = Tolerance { atol: top, rtol: 0.5 }
  expect wide.keeps(-top / 2.0, top) and not wide.keeps(-above(top / 2.0), top)
  expect not wide.keeps(each(F64.infinity(), -F64.infinity(), F64.nan()), top)
}

test "with rtol alone, a zero stays 0 and no value changes sign" (
  rtol: Relative,
  found: Finite,
  original: Finite,
) {
  if (Tolerance { atol: 0.0, rtol }).keeps(found, original) {
    expect (found > 0.0) == (original > 0.0) and (found < 0.0) == (original < 0.0)
  }
}

// Every float is a whole number of the tiniest one.
fn whole(value: F64) -> big.Integer {
  (fraction, exponent) = value.frexp()
  digits = big.Integer.from_float(fraction.ldexp(53)) else panic("it's finite")
  digits.shl(exponent + 1074).shr(53)
}

fn keeps_by_model(tolerance: Tolerance, found: F64, original: F64) -> Bool {
  if not found.is_finite() { return false }

  bound = whole(tolerance.atol).shl(1074).add(whole(tolerance.rtol).mul(whole(original).abs()))
  whole(found).sub(whole(original)).abs().shl(1074).compare(bound) <= 0
}

test "near the bound, it agrees with whole numbers of any size" (drawn: Tolerance, value: Finite) {
  for unit in [1.0, 1e-300, 1e-320] {
    for atol in [drawn.atol, drawn.atol * unit, 0.0] {
      (tolerance, original) = (Tolerance { ..drawn, atol }, value * unit)
      for edge in [original + tolerance.at(original), original - tolerance.at(original)] {
        for found in [edge, above(edge), -above(-edge)] {
          expect tolerance.keeps(found, original) == keeps_by_model(tolerance, found, original)
        }
      }
    }
  }
}

test "the first value outside is found" {
  half = Tolerance { atol: 0.5, rtol: 0.0 }
  expect half.first_outside([0.0, 0.5, 0.6, 9.0], [0.0; 4]) == 2
  expect half.first_outside([0.0, 0.5, -0.5, 0.1], [0.0; 4]) is none
}
