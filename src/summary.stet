// What one pass over a table, or a sample of it, finds out about it.
import math
import parallel
import random
import ./accuracy { Norm }
import ./grouping

// `blocks` has the norm of each `grouping.block_size` entries.
pub data Summary { norm: Norm, low: F64, high: F64, mean: F64, blocks: List<Norm> }

pub fn Summary.of(values: [F64]) -> Summary {
  require values.size > 0

  // `verify` measures against this very norm.
  claim identical(result.norm, Norm.of(values))

  chunks = values.chunks(grouping.block_size).list()
  blocks = parallel.map(chunks, chunk => summary_of_block(chunk))
  norms = blocks.map(block => block.norm)
  norm = Norm.of_parts(norms)
  var low = values[0], high = values[0]
  for block in blocks { (low, high) = (min(low, block.low), max(high, block.high)) }

  factor = F64(1).ldexp(accuracy.scale_for(norm.largest))
  sum = math.sum_of_pairs(blocks, chunks, (block, chunk) => block.mean * factor * F64(chunk.size))
  mean = (sum / F64(values.size) / factor).clamp(low, high)
  Summary { norm, low, high, mean, blocks: norms }
}

// Returns a power of two that brings the largest value near 1.
pub fn Summary.factor(self) -> F64 { F64(1).ldexp(accuracy.scale_for(@norm.largest)) }

type Block { norm: Norm, low: F64, high: F64, mean: F64 }

simd fn summary_of_block(values: [F64]) -> Block {
  claim identical(result.norm, Norm.of_block(values))

  var lows = [values[0]; 16], highs = [values[0]; 16], at = 0
  while at + 16 <= values.size {
    for j in 0..16 {
      lows[j] = if values[at + j] < lows[j] { values[at + j] } else { lows[j] }
    }

    for j in 0..16 {
      highs[j] = if values[at + j] > highs[j] { values[at + j] } else { highs[j] }
    }

    at += 16
  }

  var low = values[0], high = values[0]
  for j in 0..16 { (low, high) = (min(low, lows[j]), max(high, highs[j])) }
  for value in values[at..] { (low, high) = (min(low, value), max(high, value)) }

  norm = Norm.of_block(values)
  factor = F64(1).ldexp(accuracy.scale_for(norm.largest))
  mean = math.sum_of(values, value => value * factor) / F64(values.size) / factor
  Block { norm, low, high, mean: mean.clamp(low, high) }
}

const sample_size = 4096

pub fn sorted_sample(values: [F64]) -> List<F64> {
  if values.size <= sample_size { return values.sorted() }

  var rng = random.new(1)
  List.filled_by(sample_size, _ => values[rng.below(values.size)]).sorted()
}

// Returns the lowest and the highest of a sorted sample, apart from one in so many at each end.
pub fn bulk_of(sample: [F64], one_in: Int = 512) -> (F64, F64) {
  rare = min(sample.size.ceil_div(one_in), (sample.size - 1) / 2)
  (sample[rare], sample[sample.size - 1 - rare])
}
