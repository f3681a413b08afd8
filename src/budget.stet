// Divides an error allowance between trimming a train's weak components and rounding its cells.
//
// A change to any cell of the factors costs the same error, so the best use of bits is one step,
// the unit, for all of them. Each cell of a core's matrices then gets the width that pays for
// itself at that step. The errors here are predicted sums of squares, which the packer checks by
// measuring.
import math
import parallel
import ./factoring { Core, Factors }
import ./fields { Width }
import ./layout { CoreLayout, Exponent, Layout, Scale }
import ./train

// A core, arranged for choosing widths. A fiber is one cell's numbers at every position along the
// axis, which share a width. They're in steps of a unit of 1.
type Fibers {
  axis: Size,
  length: Size,
  scales: List<Scale>,
  // For each column, the error of being one such step off. It's near 1, but for the scale's
  // rounding.
  costs: List<F64>,
  numbers: List<F64>,
}

fn Fibers.of(core: Core, axis: Size) -> Fibers {
  scales = core.strengths.map(strength => {
    quarters = (-4.0 * strength.log2()).round().to_int() else panic("a strength is positive")
    Scale(quarters)
  })

  steps = List.filled_by(scales.size, b => core.strengths[b] * layout.step_of(1.0, scales[b]))
  var numbers = List<F64>()
  for a in 0..core.cells.rows / core.length {
    for b, step in steps {
      for i in 0..core.length { numbers.push(core.cells.row(a * core.length + i)[b] / step) }
    }
  }

  Fibers { axis, length: core.length, scales, costs: steps.map(step => step * step), numbers }
}

fn Fibers.at(self, a: Int, b: Int) -> [F64] { @numbers.chunk(a * @scales.size + b, @length) }

// Rounding leaves an error of 1/12 of a step squared, and a bit changes that at a rate of 2 ln 2.
const error_per_bit = 0.11552453009332421

// Returns the best width for a fiber, and its error in units squared.
inline fn choose_width(fiber: [F64], per_unit: F64, cost: F64) -> (Width, F64) {
  var peak = 0.0, squares = 0.0
  for x in fiber {
    steps = x.abs() * per_unit
    peak = if steps > peak { steps } else { peak }
    squares += steps * steps
  }

  price = error_per_bit * F64(fiber.size)
  var best: Width = 0, least = squares * cost
  if least <= price { return (best, least) }

  // It may pay to be a bit short of what the peak needs, and to clip that.
  needed = (peak.frexp().1 + 1).clamp(1, fields.max_width)
  for width in max(needed - 1, 1)..=needed {
    reach = train.reach(width)
    error = cost * math.sum_of(fiber, x => {
      steps = x.abs() * per_unit
      nearest = steps.floor() + 0.5
      miss = steps - if nearest < reach { nearest } else { reach }
      miss * miss
    })

    if error + price * F64(width) < least + price * F64(best) { (best, least) = (width, error) }
  }

  (best, least)
}

// Returns the layout of one core that's trimmed to these ranks, and the error of rounding it.
simd fn Fibers.round(self, left_rank: Size, right_rank: Size, unit: F64) -> (CoreLayout, F64) {
  var widths = List<Width>(), total = 0.0
  for a in 0..left_rank {
    for b in 0..right_rank {
      (width, error) = choose_width(@at(a, b), 1.0 / unit, @costs[b])
      widths.push(width)
      total += error
    }
  }

  scales = copy @scales[..right_rank]
  (CoreLayout { axis: @axis, length: @length, left_rank, scales, widths }, total * unit * unit)
}

// `ranks` has the rank at each link, with a 1 at either end.
fn round_all(cores: [Fibers], ranks: [Int], unit: F64, exponent: Exponent) -> (Layout, F64) {
  rounded = parallel.filled_by(cores.size, k => cores[k].round(ranks[k], ranks[k + 1], unit))
  (Layout { unit, exponent, cores: rounded.map(each => each.0) }, rounded.sum(each => each.1))
}

// Drops components for as long as the allowance lasts, each time the one that loses least for the
// numbers that it frees. Returns the ranks that are left, and a bound on the error.
fn trim(cores: [Core], allowance: F64) -> (List<Int>, F64) {
  var ranks: List<Int> = [1], lost = 0.0
  for core in cores { ranks.push(core.strengths.size) }

  loop {
    affordable = List
      .filled_by(cores.size, k => (k, cores[k].strengths[ranks[k + 1] - 1].powi(2)))
      .filter(((k, loss)) => ranks[k + 1] > 1 and lost + loss <= allowance)
    (core, weakest) = affordable.min_by(((k, loss)) => {
      loss / F64(ranks[k] * cores[k].length + cores[k + 1].length * ranks[k + 2])
    }) else break

    ranks[core + 1] -= 1
    lost += weakest
  }

  (ranks, lost)
}

// A difference of this much in the unit is a twentieth of a bit for each number.
pub const fine_ratio = 1.035

// Searches outward from `start` in growing strides, and then bisects. Returns a unit that passed
// and is near one that didn't, or none if none passed.
pub fn largest_passing(start: F64, first_stride: F64, passes: fn(F64) -> Bool) -> F64? {
  var good: F64? = none, bad: F64? = none, unit = start, stride = first_stride
  for _ in 0..8 {
    if passes(unit) { good = unit } else { bad = unit }
    if good is not none and bad is not none { break }
    unit = if bad is none { unit * stride } else { unit / stride }
    stride *= stride
  }

  var low = try good, high = bad else return good
  while high > low * fine_ratio * 1.001 {
    middle = (low * high).sqrt()
    if passes(middle) { low = middle } else { high = middle }
  }

  low
}

// The ranks and the unit that are predicted to meet an allowance in the fewest bytes.
pub type Plan {
  cores: List<Fibers>,
  exponent: Exponent,
  ranks: List<Int>,
  pub readonly unit: F64,
  pub readonly size: Int,
}

// The shares of the allowance that trimming is tried with.
const trim_shares = [0.01, 0.05, 0.15, 0.3, 0.45, 0.6, 0.75, 0.9]

// `order` has each core's axis. The table is the factors' product times 2^exponent.
pub fn plan(factors: Factors, order: [Int], exponent: Exponent, allowance: F64) -> Plan? {
  cores = parallel.filled_by(order.size, k => Fibers.of(factors.cores[k], order[k]))
  left = allowance - factors.lost
  var trims = trim_shares.map(share => trim(factors.cores, share * left))
  trims.dedup_by(trimmed => trimmed.0)

  options = parallel.map(trims, ((ranks, lost)) => {
    count = List.filled_by(cores.size, k => ranks[k] * cores[k].length * ranks[k + 1]).sum()
    guess = (12.0 * (left - lost) / F64(count)).sqrt()
    largest_passing(guess, 1.5, unit => lost + round_all(cores, ranks, unit, exponent).1 <= left)
      .map(unit => (ranks, unit, train.encoded_size(round_all(cores, ranks, unit, exponent).0)))
  })

  (ranks, unit, size) = try options.filter_map(option => option).min_by(option => option.2)
  Plan { cores, exponent, ranks, unit, size }
}

// Returns the stored train, rounded with this unit in place of the plan's own.
pub fn Plan.encode(self, unit: F64) -> List<u8> {
  steps = @cores.map(core => core.scales.map(scale => layout.step_of(1.0, scale)))
  shape = round_all(@cores, @ranks, unit, @exponent).0
  train.encode(shape, (k, position, a, b) => @cores[k].at(a, b)[position] * steps[k][b])
}
