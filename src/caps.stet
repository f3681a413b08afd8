// Meets a limit beside a tolerance, by capping how far any value is off. That costs only the
// entries whose tolerance is wider than the cap.
import math
import parallel
import ./accuracy { Limit }
import ./budget
import ./grouping
import ./summary { Summary }
import ./tolerance { Absolute, Tolerance }

// The likely cap is enough if errors are spread evenly over what's allowed, and the sure one
// whatever they are.
pub data Caps { likely: Absolute, sure: Absolute }

pub fn Caps.of(values: [F64], summary: Summary, given: Tolerance, limit: Limit) -> Caps {
  rms = limit * summary.norm.rms(values.size)

  // Errors that are spread evenly have a third of the largest one's square, on average.
  Caps { likely: widest(values, given, rms, 2.9), sure: widest(values, given, rms, 1.0) }
}

// Returns the widest cap under which the mean square of what's allowed is at most `leeway` times
// the square of `rms`.
fn widest(values: [F64], given: Tolerance, rms: F64, leeway: F64) -> Absolute {
  chunks = values.chunks(grouping.piece_entries).list()
  times = budget.largest_passing(1.0, 2.0, times => {
    cap = times * rms
    sums = parallel.map(chunks, chunk => squares_allowed(chunk, given, cap, rms))
    cap.is_finite() and math.sum(sums) <= leeway * F64(values.size)
  })

  Absolute((times else 0.0) * rms)
}

// Returns the sum of the squares of how far the values may be off, in these units.
simd fn squares_allowed(values: [F64], given: Tolerance, cap: F64, unit: F64) -> F64 {
  math.sum_of(values, value => {
    allowed = min(given.at(value), cap) / unit
    allowed * allowed
  })
}
