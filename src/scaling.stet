// What a base holds: the values themselves, or their logarithms, in which a relative tolerance is
// the same for every entry.
//
//   1 byte   0 for the values, 1 for the base-2 logarithms of their magnitudes, or 2 for softened ones
//   8 bytes  only for softened ones: `floor`, as a float
import cursor

// A softened logarithm is log2(|value| + 2^floor) - floor, with the value's sign. It passes
// smoothly through zero, so that what's well under 2^floor, the knee, hardly counts.
pub type Scaling = linear | logarithmic | softened(floor: F64, knee: F64)

// The knee is worked out just here. In a loop, the compiler would do that ahead of the `match`,
// from whatever bits another case left in `floor`, and on some processors that's very slow.
pub fn softened_at(floor: F64) -> Scaling { :softened(floor, exp2(floor)) }

pub fn Scaling.put(self, edit out: List<u8>) {
  match self {
    :linear => out.push(0)
    :logarithmic => out.push(1)
    :softened(floor, _) => out.extend(concat([[2], floor.bits().le_bytes()]))
  }
}

pub fn read_from(edit input: cursor.Cursor) -> Scaling? {
  match input.u8() {
    0 => :linear
    1 => :logarithmic
    2 => softened_at(F64.from_bits(input.le64()))
    else => none
  }
}

// Whether signs and zeros have to be stored apart.
pub inline fn Scaling.drops_signs(self) -> Bool { self is :logarithmic }

// Only packing uses this, so its last bits don't matter. A zero has no finite logarithm.
pub inline fn Scaling.scaled(self, value: F64) -> F64 {
  match self {
    :linear => value
    :logarithmic => value.abs().log2()
    :softened(floor, knee) => ((value.abs() + knee).log2() - floor).copysign(value)
  }
}

pub inline fn Scaling.unscaled(self, number: F64) -> F64 {
  match self {
    :linear => number
    :logarithmic => exp2(number)
    :softened(floor, knee) => unsoftened(number, floor, knee)
  }
}

pub simd fn Scaling.unscale(self, edit numbers: [F64]) {
  match self {
    :linear => {}
    :logarithmic => for edit number in numbers { number = exp2(number) }
    :softened(floor, knee) => for edit number in numbers {
      number = unsoftened(number, floor, knee)
    }
  }
}

inline fn unsoftened(number: F64, floor: F64, knee: F64) -> F64 {
  (exp2(number.abs() + floor) - knee).copysign(number)
}

// The Taylor series of 2^x, from its last term. Term k is ln(2)^k / k!.
const series = [
  1.3691488853904128e-12,
  2.5678435993488206e-11,
  4.4455382718708116e-10,
  7.054911620801123e-9,
  1.01780860092397e-7,
  1.321548679014431e-6,
  1.5252733804059841e-5,
  0.0001540353039338161,
  0.0013333558146428443,
  0.009618129107628477,
  0.05550410866482158,
  0.24022650695910072,
  0.6931471805599453,
  1.0,
]

// The last bits of this are part of the format, so it can't be the library's, which may change.
inline fn exp2(exponent: F64) -> F64 {
  // Past these, the result is 0 or infinite.
  x = if exponent < -1100.0 { -1100.0 } else if exponent > 1100.0 { 1100.0 } else { exponent }
  whole = x.round_half_even()
  var sum = series[0]
  for k in 1..series.size { sum = sum.mul_add(x - whole, series[k]) }

  half = (0.5 * whole).floor()
  sum * power_of_two(half) * power_of_two(whole - half)
}

// Adding 2^52 puts a whole number in a float's lowest bits.
inline fn power_of_two(whole: F64) -> F64 {
  F64.from_bits((whole + (1023.0 + F64(1 << 52))).bits() <<% 52)
}
