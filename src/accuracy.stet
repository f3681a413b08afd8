// Measures how far one table is from another, for values of any size from 5e-324 to 1.8e308.
import math
import parallel
import ./grouping
import ./matrix
import ./tolerance { Tolerance }

// The relative error that a user allows. At 1, a table of zeros would do.
pub type Limit = F64 where 0.0 <= it < 1.0, "must be at least 0 and less than 1"

// All that a user asked for.
pub data Bounds { limit: Limit? = none, tolerance: Tolerance? = none }

// With no limit, the error still has to be one that the report can give.
pub fn Bounds.max_relative(self) -> F64 { @limit else F64.max_value() }

// `relative` is the norm of the differences divided by the norm of the original.
pub data Accuracy { relative: F64, rms: F64, largest: F64 }

pub fn Accuracy.is_within(self, bound: Accuracy) -> Bool {
  @relative <= bound.relative and @rms <= bound.rms and @largest <= bound.largest
}

// The norm of some numbers. `squares` adds them up after scaling by `scale_for(largest)`, since
// their own squares could overflow or vanish.
pub type Norm { pub readonly largest: F64 = 0.0, squares: F64 = 0.0 }

// Returns a power of two, as its exponent, that brings this number close to 1.
pub fn scale_for(largest: F64) -> Int { -largest.frexp().1.clamp(-1000, 1000) }

pub fn Norm.zero() -> Norm { Norm {} }

pub fn Norm.of(values: [F64]) -> Norm {
  blocks = values.chunks(grouping.block_size).list()
  Norm.of_parts(parallel.map(blocks, block => Norm.of_block(block)))
}

pub fn Norm.of_parts(parts: [Norm]) -> Norm {
  var norm = Norm {}
  for part in parts { norm.add(part) }
  norm
}

// A block that has a NaN counts as infinite, so that it can't pass for a small error.
pub simd fn Norm.of_block(values: [F64]) -> Norm {
  largest = matrix.largest(values)
  factor = F64(1).ldexp(scale_for(largest))
  squares = math.sum_of(values, value => (value * factor) * (value * factor))
  if squares.is_finite() { Norm { largest, squares } } else { infinite }
}

const infinite = Norm { largest: F64.infinity(), squares: F64.infinity() }

pub simd fn Norm.of_differences(found: [F64], original: [F64]) -> Norm {
  require found.size == original.size

  var norm = Norm {}, block = [0.0; grouping.block_size]
  for start in 0..found.size by block.size {
    count = min(block.size, found.size - start)
    (these, those) = (found[start..][..count], original[start..][..count])
    edit differences = block[..count]
    for i in 0..count { differences[i] = these[i] - those[i] }
    norm.add(Norm.of_block(differences))
  }

  norm
}

pub fn Norm.add(edit self, other: Norm) {
  largest = max(@largest, other.largest)
  @squares = @squares_at(scale_for(largest)) + other.squares_at(scale_for(largest))
  @largest = largest
}

// Returns the sum of the squares of the numbers, after each is multiplied by 2^scale.
pub fn Norm.squares_at(self, scale: Int) -> F64 {
  @squares.ldexp(2 * (scale - scale_for(@largest)))
}

// Returns the root of the mean square, if there are this many numbers.
pub fn Norm.rms(self, count: Int) -> F64 {
  (@squares / F64(count)).sqrt().ldexp(-scale_for(@largest))
}

pub fn Accuracy.of(differences: Norm, original: Norm, entry_count: Int) -> Accuracy {
  if differences.largest == 0.0 { return Accuracy { relative: 0.0, rms: 0.0, largest: 0.0 } }

  scale = scale_for(differences.largest)
  ratio = (differences.squares / original.squares).sqrt().ldexp(scale_for(original.largest) - scale)
  Accuracy {
    // An error too small for a float still isn't none, and mustn't meet a limit of 0.
    relative: max(ratio, F64.from_bits(1)),
    rms: differences.rms(entry_count),
    largest: differences.largest,
  }
}
