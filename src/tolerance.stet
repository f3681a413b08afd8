// How far each single value may be from its original.
import math

pub type Absolute = F64 where 0.0 <= it <= F64.max_value(), "must be finite and at least 0"

// At 1, any value could come back as 0.
pub type Relative = F64 where 0.0 <= it < 1.0, "must be at least 0 and less than 1"

// A value may be off by atol + rtol * |original|.
pub data Tolerance { atol: Absolute, rtol: Relative }

// Returns the float that's nearest to how far this value may be off.
pub inline fn Tolerance.at(self, original: F64) -> F64 { @rtol.mul_add(original.abs(), @atol) }

// Each side is rounded just once, which can make the two equal but can't reverse their order.
pub inline fn Tolerance.clearly_keeps(self, found: F64, original: F64) -> Bool {
  ((found - original).abs() < @at(original)) | (found == original)
}

// This is exact, as if nothing were rounded.
pub inline fn Tolerance.keeps(self, found: F64, original: F64) -> Bool {
  @clearly_keeps(found, original)
    or ((found - original).abs() == @at(original) and @keeps_exactly(found, original))
}

// This brings any product that could round to the tiniest float well into the normal range.
const magnifier = F64(1).ldexp(200)

fn Tolerance.keeps_exactly(self, found: F64, original: F64) -> Bool {
  if not found.is_finite() { return false }

  // These two add up to the product, to within half of the tiniest float.
  high = @rtol * original.abs()
  low = @rtol.mul_add(original.abs(), -high)
  margin = math.exact_sum([@atol, high, low, -max(found, original), min(found, original)])
  if margin != 0.0 or high >= 1.0 { return margin >= 0.0 }

  // Only what they left out can decide.
  math.exact_dot([@rtol * magnifier, -high, -low], [original.abs(), magnifier, magnifier]) >= 0.0
}

// Returns the position of the first value that's outside the tolerance.
pub simd fn Tolerance.first_outside(self, found: [F64], original: [F64]) -> Size? {
  require found.size == original.size

  claim every i in 0..(result else found.size) { @keeps(found[i], original[i]) }
  claim if result is some(i) { i < found.size and not @keeps(found[i], original[i]) }

  var doubtful = 0
  for i in 0..found.size {
    invariant if doubtful == 0 {
      every k in 0..i { @clearly_keeps(found[k], original[k]) }
    }

    doubtful += if @clearly_keeps(found[i], original[i]) { 0 } else { 1 }
  }

  if doubtful == 0 { return none }

  for i in 0..found.size {
    if not @keeps(found[i], original[i]) { return i }
  }

  none
}
