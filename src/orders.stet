// Proposes orders for a train's axes.
//
// The rank at a link depends only on which axes are before it, and not on their order. So this
// estimates the rank of each such cut from a small sample of the table, and searches for the chains
// of cuts that have the fewest numbers. A poor guess can cost space, but never accuracy.
import math
import parallel
import random
import ./axes
import ./selection

// A set of axes, with a bit for each. A table can't have more than 56 that vary.
type AxisSet = u64

fn bit_of(axis: Int) -> AxisSet { u64(1) << axis }

const sample_size = 192

// Returns the positions of some entries. Half are drawn by their squares, so that a table whose
// weight is all in one corner isn't taken for empty.
fn sample_entries(values: [F64], lengths: [Int], factor: F64) -> List<List<Int>> {
  var rng = random.new(1)
  block_size = values.size.isqrt()
  blocks = values.chunks(block_size).list()
  weights = parallel.map(blocks, block => math.sum_of(block, x => (x * factor) * (x * factor)))
  List.filled_by(sample_size, i => {
    entry = if i % 2 == 0 {
      rng.below(values.size)
    } else {
      block = rng.weighted(weights) else panic("the table isn't all zeros")
      within = rng.weighted(blocks[block].map(x => (x * factor) * (x * factor)))
      block * block_size + (within else panic("the block has weight"))
    }

    axes.positions_of(entry, lengths)
  })
}

// `factor` brings the largest value near 1.
type Sampler { values: [F64], lengths: [Int], factor: F64, limit: F64, entries: List<List<Int>> }

// Returns the distinct offsets that the sampled entries have along these axes alone.
fn Sampler.offsets(self, side: AxisSet) -> List<Int> {
  strides = axes.strides(@lengths)
  var offsets = Set<Int>()
  for positions in @entries {
    var offset = 0
    for k, position in positions {
      if side & bit_of(k) != 0 { offset += position * strides[k] }
    }

    offsets.add(offset)
  }

  offsets.keys()
}

// Estimates the rank between these axes and the others.
fn Sampler.rank(self, side: AxisSet) -> F64 {
  on_side = selection.product(List.filled_by(@lengths.size, k => {
    if side & bit_of(k) != 0 { @lengths[k] } else { 1 }
  }))

  columns = @offsets(~side)
  rows = @offsets(side).map(row => columns.map(column => @values[row + column] * @factor))
  estimate_rank(rows, @limit).clamp(1.0, F64(min(on_side, @values.size / on_side)))
}

// Takes the longest row out of all the others, until what's left is within the limit. A sample
// can't show a rank near its own size, so at half of that the decay so far is extrapolated.
simd fn estimate_rank(take rows: List<List<F64>>, limit: F64) -> F64 {
  var squares = rows.map(row => math.dot(row, row))
  total = math.sum(squares)
  for rank in 0..sample_size / 2 {
    if math.sum(squares) <= total * limit * limit or rows.is_empty() { return F64(rank) }

    longest = squares.find_max_by(each => each) else panic("there's a row")
    pivot = rows.swap_remove(longest)
    pivot_squares = squares.swap_remove(longest)
    for i, edit row in rows {
      amount = math.dot(row, pivot) / pivot_squares
      for j, edit x in row { x -= amount * pivot[j] }
      squares[i] = math.dot(row, row)
    }
  }

  F64(sample_size / 2) * max(1.0, (limit * limit).ln() / (math.sum(squares) / total).ln())
}

// The first axes of a train, the rank after them, and how many numbers their cores have.
type Prefix { order: List<Int>, used: AxisSet, rank: F64, numbers: F64 }

// Keeps the best few prefixes for each set of axes, so that there are runners-up to try.
const prefixes_per_set = 6

// A beam search over sets of axes, which is wide enough to have every set of up to 8 axes.
fn search(lengths: [Int], rank_of: pure fn(AxisSet) -> F64) -> List<Prefix> {
  max_sets = max(4, 70 * 8 * 8 / (lengths.size * lengths.size))
  var beam: List<Prefix> = [Prefix { order: [], used: 0, rank: 1.0, numbers: 0.0 }]
  for _ in lengths {
    var extensions = Map<AxisSet, List<(Prefix, Int)>>()
    for prefix in beam {
      for axis in 0..lengths.size {
        wider = prefix.used | bit_of(axis)
        if wider != prefix.used { extensions.get_or_insert(wider, []).push((prefix, axis)) }
      }
    }

    var groups = parallel.map(extensions.entry_list(), entry => {
      rank = rank_of(entry.key)
      prefixes = entry.value.map(((prefix, axis)) => Prefix {
        order: prefix.order + [axis],
        used: entry.key,
        rank,
        numbers: prefix.numbers + prefix.rank * F64(lengths[axis]) * rank,
      })

      copy prefixes.sorted_by(prefix => prefix.numbers).first_items(prefixes_per_set)
    })

    groups.sort_by(group => group[0].numbers)
    beam = groups.first_items(max_sets).flatten()
  }

  beam
}

const max_proposed = 3

// Returns the most promising orders first, and always includes the table's own or its reverse.
// `factor` has to bring the largest value near 1.
pub fn propose(values: [F64], lengths: [Int], factor: F64, limit: F64) -> List<List<Int>> {
  require lengths.all(length => length > 1), values.size == selection.product(lengths)

  entries = sample_entries(values, lengths, factor)
  sampler = Sampler { values, lengths, factor, limit, entries }

  // A train and its reverse have the same matrices, so only one of them is tried.
  var orders = List<List<Int>>()
  for prefix in search(lengths, side => sampler.rank(side)) {
    if orders.size < max_proposed {
      orders.push_unique(min(prefix.order, prefix.order.reversed()))
    }
  }

  orders.push_unique(List.filled_by(lengths.size, k => k))
  orders
}
