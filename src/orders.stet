// Proposes orders for a train's axes.
//
// The rank at a link depends only on which axes are before it, and not on their order. So this
// estimates the rank of each such cut from a small sample of the table, and searches for the chains
// of cuts that have the fewest numbers. A poor guess can cost space, but never accuracy.
import math
import parallel
import random
import ./accuracy { Norm }
import ./axes
import ./grouping
import ./matrix { Matrix }
import ./summary { Summary }

// A set of axes, with a bit for each. A table can't have more than 56 that vary.
type AxisSet = u64

fn bit_of(axis: Int) -> AxisSet { u64(1) << axis }

const sample_size = 192

// Returns the positions of some entries. Half are drawn by their squares, so that a table whose
// weight is all in one corner isn't taken for empty.
fn sample_entries(values: [F64], lengths: [Int], norms: [Norm], scale: Int) -> List<List<Int>> {
  var rng = random.new(1)
  weights = norms.map(norm => norm.squares_at(scale))
  factor = F64(1).ldexp(scale)
  List.filled_by(sample_size, i => {
    entry = if i % 2 == 0 {
      rng.below(values.size)
    } else {
      block = rng.weighted(weights) else panic("the table isn't all zeros")
      within = rng.weighted(
        values.chunk_up_to(block, grouping.block_size).map(x => (x * factor) * (x * factor))
      )
      block * grouping.block_size + (within else panic("the block has weight"))
    }

    axes.positions_of(entry, lengths)
  })
}

// `factor` brings the largest value near 1.
type Sampler { values: [F64], lengths: [Int], factor: F64, limit: F64, entries: List<List<Int>> }

// Returns the distinct offsets that the first sampled entries have along these axes alone.
fn Sampler.offsets(self, side: AxisSet, count: Size) -> List<Int> {
  strides = axes.strides(@lengths)
  var offsets = @entries[..count].map(positions => {
    var offset = 0
    for k, position in positions {
      offset += if side & bit_of(k) != 0 { position * strides[k] } else { 0 }
    }

    offset
  })

  offsets.sort()
  offsets.dedup()
  offsets
}

fn Sampler.cells(self, side: AxisSet, count: Size) -> Matrix {
  (rows, columns) = (@offsets(side, count), @offsets(~side, count))
  var sample = Matrix.zeros(rows.size, columns.size)
  for i, row in rows {
    next = rows[min(i + 1, rows.size - 1)]
    for j, edit x in sample.cells.chunk(i, columns.size) {
      @values.prefetch(next + columns[j])
      x = @values[row + columns[j]] * @factor
    }
  }

  sample
}

// A sample this small is tried first. It's enough to show a low rank, or noise.
const small_sample_size = 64

// Estimates the rank between these axes and the others.
fn Sampler.rank(self, side: AxisSet) -> F64 {
  on_side = axes.product(List.filled_by(@lengths.size, k => {
    if side & bit_of(k) != 0 { @lengths[k] } else { 1 }
  }))

  // Rows are read more quickly if the last axis goes across.
  down = if side & bit_of(@lengths.size - 1) != 0 { ~side } else { side }
  var shares = shares_left(@cells(down, small_sample_size), @limit, small_sample_size / 2)
  is_noise =
    shares.size > small_sample_size / 2 and shares[shares.size / 2] < 3.5 * shares[shares.size - 1]
  if shares.size > small_sample_size / 5 and not is_noise {
    shares = shares_left(@cells(down, sample_size), @limit, sample_size / 2)
  }

  rank_from(shares, @limit).clamp(1.0, F64(min(on_side, @values.size / on_side)))
}

// Takes the longest row out of all the others, until what's left is within the limit or the steps
// run out. Returns the share of the squares that's left at each rank, from 0.
simd fn shares_left(take sample: Matrix, limit: F64, max_steps: Int) -> List<F64> {
  var squares = List.filled_by(sample.rows, i => matrix.dot(sample.row(i), sample.row(i)))
  total = math.sum(squares)
  var shares: List<F64> = [if total > 0.0 { 1.0 } else { 0.0 }]
  while shares.size <= max_steps and shares[shares.size - 1] > limit * limit {
    longest = squares.find_max_by(each => each) else panic("there's a row")
    (pivot, per_pivot) = (copy sample.row(longest), -1.0 / squares[longest])
    squares[longest] = 0.0
    for i, edit left in squares {
      if left == 0.0 { continue }

      edit row = sample.cells.chunk(i, sample.columns)
      overlap = matrix.dot(row, pivot)
      matrix.add_scaled(edit row, pivot, overlap * per_pivot)
      left = matrix.dot(row, row)
    }

    shares.push(math.sum(squares) / total)
  }

  shares
}

// A sample can't show a rank near its own size, so past half of that the decay is extrapolated.
fn rank_from(shares: [F64], limit: F64) -> F64 {
  left = shares[shares.size - 1]
  if left <= limit * limit { return F64(shares.size - 1) }
  F64(sample_size / 2) * max(1.0, (limit * limit).ln() / left.ln())
}

// The first axes of a train, the rank after them, and how many numbers their cores have.
type Prefix { order: List<Int>, used: AxisSet, rank: F64, numbers: F64 }

// Keeps the best few prefixes for each set of axes, so that there are runners-up to try.
const prefixes_per_set = 6

// A beam search over sets of axes, which is wide enough to have every set of up to 8 axes.
fn search(lengths: [Int], rank_of: pure fn(AxisSet) -> F64) -> List<Prefix> {
  max_sets = max(4, 70 * 8 * 8 / (lengths.size * lengths.size))
  var beam: List<Prefix> = [Prefix { order: [], used: 0, rank: 1.0, numbers: 0.0 }]

  // A set of axes has the same rank as all the others do.
  var ranks = Map<AxisSet, F64>()
  every_axis = bit_of(lengths.size) - 1
  for _ in lengths {
    var extensions = Map<AxisSet, List<(Prefix, Int)>>()
    for prefix in beam {
      for axis in 0..lengths.size {
        wider = prefix.used | bit_of(axis)
        if wider != prefix.used { extensions.get_or_insert(wider, []).push((prefix, axis)) }
      }
    }

    unknown = Set.of(extensions.map((set, _) => min(set, set ^ every_axis)))
      .keys()
      .filter(set => not ranks.has(set))
    for k, rank in parallel.map(unknown, set => rank_of(set)) { ranks[unknown[k]] = rank }

    var groups = extensions.entry_list().map(entry => {
      rank = ranks[min(entry.key, entry.key ^ every_axis)]
      prefixes = entry.value.map(((prefix, axis)) => Prefix {
        order: prefix.order + [axis],
        used: entry.key,
        rank,
        numbers: prefix.numbers + prefix.rank * F64(lengths[axis]) * rank,
      })

      copy prefixes.sorted_by(prefix => prefix.numbers).first_items(prefixes_per_set)
    })

    groups.sort_by(group => group[0].numbers)
    beam = groups.first_items(max_sets).flatten()
  }

  beam
}

const max_proposed = 3

// Returns the axis that's at least four times as long as any other, if there is one.
fn long_axis(lengths: [Int]) -> Int? {
  longest = try lengths.find_max_by(length => length)
  if lengths.count(length => 4 * length > lengths[longest]) == 1 { longest } else { none }
}

// Returns an order that needs few numbers if every link has its full rank, as with noise. It has
// the longest axis in the middle, and about as many entries on either side.
pub fn for_noise(lengths: [Int]) -> List<Int> {
  longest_first = lengths.sorted_indexes((a, b) => a > b)
  var left = List<Int>(), right = List<Int>()
  for axis in longest_first[1..] {
    is_left = axes.product(left.map(k => lengths[k])) <= axes.product(right.map(k => lengths[k]))
    if is_left { left.push(axis) } else { right.push(axis) }
  }

  left.reversed() + [longest_first[0]] + right
}

// Returns how many numbers a train has if every link has its full rank.
pub fn full_numbers(order: [Int], lengths: [Int]) -> Int {
  entries = axes.product(lengths)
  var before = 1, numbers = 0
  for axis in order {
    after = before * lengths[axis]
    numbers += min(before, entries / before) * lengths[axis] * min(after, entries / after)
    before = after
  }

  numbers
}

// Returns the most promising orders first, and always includes the table's own or its reverse.
pub fn propose(values: [F64], lengths: [Int], summary: Summary, limit: F64) -> List<List<Int>> {
  require lengths.all(length => length > 1), values.size == axes.product(lengths)

  scale = accuracy.scale_for(summary.norm.largest)
  entries = sample_entries(values, lengths, summary.blocks, scale)
  sampler = Sampler { values, lengths, factor: F64(1).ldexp(scale), limit, entries }

  // A train and its reverse have the same matrices, so only one of them is tried.
  var orders = List<List<Int>>()
  for prefix in search(lengths, side => sampler.rank(side)) {
    if orders.size < max_proposed {
      orders.push_unique(min(prefix.order, prefix.order.reversed()))
    }
  }

  orders.push_unique(List.filled_by(lengths.size, k => k))

  // A long axis's core is most of the file, and is smallest at an end, where it has one link. A
  // sample can miss that, if it takes noise near the limit for rank.
  if long_axis(lengths) is some(long)
      and not orders.any(order => order.first() == long or order.last() == long) {
    orders.push(orders[0].filter(axis => axis != long) + [long])
  }

  orders
}
