// Divides an error allowance between trimming a train's weak components and rounding its cells.
//
// A change to any cell of the factors costs the same error, so the best use of bits is one step,
// the unit, for all of them. The errors here are predicted sums of squares, which the packer checks
// by measuring.
import parallel
import ./factoring { Core, Factors }
import ./layout { Exponent, Layout }
import ./rounding { Cost, Fibers }
import ./train

// A factored table that's ready to be trimmed and rounded. It's the cores' product times
// 2^exponent, apart from what was lost.
pub type Budget { cores: List<Fibers>, pub readonly lost: F64, exponent: Exponent }

// `order` has each core's axis.
pub fn Budget.new(take factors: Factors, order: [Int], exponent: Exponent) -> Budget {
  var cores = List<Fibers>()
  for core in take factors.cores { cores.push(Fibers.of(core, order[cores.size])) }
  Budget { cores, lost: factors.lost, exponent }
}

// Drops components for as long as the allowance lasts, each time the one that loses least for the
// numbers that it frees. Returns the ranks that are left, and a bound on the error.
fn trim(cores: [read Core], allowance: F64) -> (List<Int>, F64) {
  var ranks: List<Int> = [1], lost = 0.0
  for core in cores { ranks.push(core.strengths.size) }

  loop {
    affordable = List
      .filled_by(cores.size, k => (k, cores[k].strengths[ranks[k + 1] - 1].powi(2)))
      .filter(((k, loss)) => ranks[k + 1] > 1 and lost + loss <= allowance)
    (core, weakest) = affordable.min_by(((k, loss)) => {
      loss / F64(ranks[k] * cores[k].length + cores[k + 1].length * ranks[k + 2])
    }) else break

    ranks[core + 1] -= 1
    lost += weakest
  }

  (ranks, lost)
}

// A difference of this much in the unit is a seventieth of a bit for each number.
const fine_ratio = 1.01

// Searches outward from `start` in growing strides, and then bisects. Returns a unit that passed
// and is near one that didn't, or none if none passed.
pub fn largest_passing(start: F64, first_stride: F64, passes: fn(F64) -> Bool) -> F64? {
  var good: F64? = none, bad: F64? = none, unit = start, stride = first_stride
  for _ in 0..8 {
    if passes(unit) { good = unit } else { bad = unit }
    if good is not none and bad is not none { break }
    unit = if bad is none { unit * stride } else { unit / stride }
    stride *= stride
  }

  var low = try good, high = bad else return good
  while high > low * fine_ratio * 1.001 {
    middle = (low * high).sqrt()
    if passes(middle) { low = middle } else { high = middle }
  }

  low
}

// One way to spend an allowance. `ranks` has the rank at each link, with a 1 at either end.
type Choice { share: F64, ranks: List<Int>, trimmed: F64, unit: F64, bits: F64 }

// Whether a choice is costed from a sample of each large core, or from all of it.
type Costing = sampled | exact

fn Budget.cell_count(self, ranks: [Int]) -> Int {
  List.filled_by(@cores.size, k => ranks[k] * @cores[k].core.length * ranks[k + 1]).sum()
}

// Trims with this share of what's left to spend, and rounds with the rest.
fn Budget.choose(self, costing: Costing, left: F64, share: F64, guess: F64?) -> Choice? {
  (ranks, trimmed) = trim(@cores.map(fibers => fibers.core), share * left)
  start = guess else (12.0 * (left - trimmed) / F64(@cell_count(ranks))).sqrt()
  var bits = 0.0
  unit = try largest_passing(start, if guess is none { 1.15 } else { 1.05 }, unit => {
    var cost = Cost {}
    for k, core in @cores {
      cost.add(match costing {
        :sampled => core.estimate(ranks[k], ranks[k + 1], unit)
        :exact => core.round(ranks[k], ranks[k + 1], unit).1
      })
    }

    passes = trimmed + cost.error * unit * unit <= left
    if passes { bits = cost.bits }
    passes
  })

  Choice { share, ranks, trimmed, unit, bits }
}

// The ranks and widths that are predicted to meet an allowance in the fewest bytes. Of the
// predicted `error`, the part that's from rounding is the one that may turn out otherwise.
pub data Plan { shape: Layout, size: Int, error: F64, rounding_error: F64 }

// The shares of the allowance that trimming is first tried with.
const trim_shares = [0.01, 0.15, 0.3, 0.45, 0.6, 0.75, 0.9]

// A plan may be over its allowance by this share of its rounding error, which measuring corrects.
const max_excess_share = 0.08

pub fn Budget.plan(self, allowance: F64) -> Plan? {
  // `Planned.correct` can take nine tenths of the rounding error off, and no more.
  tested claim if result is some(plan) { plan.error - 0.1 * plan.rounding_error <= allowance }

  quick = try @plan_by(:sampled, allowance)
  if quick.error <= allowance + max_excess_share * quick.rounding_error { return quick }
  @plan_by(:exact, allowance)
}

fn Budget.plan_by(self, costing: Costing, allowance: F64) -> Plan? {
  left = allowance - @lost
  if not (left > 0.0) { return none }

  var best: Choice? = none, shares: List<F64> = trim_shares.list()
  for reach in [0.075, 0.025, 0.0] {
    var options = parallel.map(shares, share => @choose(costing, left, share, best?.unit))
    options.push(best)
    leader = try options.filter_map(option => option).min_by(option => option.bits)
    shares = [leader.share - reach, leader.share + reach].filter(share => 0.0 < share < 1.0)
    best = leader
  }

  Choice { ranks, trimmed, unit, .. } = try best
  @plan_with(ranks, trimmed, unit)
}

// A plan that only trims, by up to this much, and whose rounding is too fine to matter beside that.
pub fn Budget.plan_trimmed(self, allowed: F64) -> Plan {
  (ranks, trimmed) = trim(@cores.map(fibers => fibers.core), allowed)
  @plan_with(ranks, trimmed, (0.01 * allowed / F64(@cell_count(ranks))).sqrt())
}

fn Budget.plan_with(self, ranks: [Int], trimmed: F64, unit: F64) -> Plan {
  rounded = parallel.filled_by(@cores.size, k => @cores[k].round(ranks[k], ranks[k + 1], unit))
  rounding_error = rounded.sum(each => each.1.error) * unit * unit
  shape = Layout { unit, exponent: @exponent, cores: rounded.map(each => each.0) }
  Plan {
    size: train.encoded_size(shape),
    shape,
    error: @lost + trimmed + rounding_error,
    rounding_error,
  }
}

// Returns the stored train.
pub fn Budget.encode(self, plan: Plan) -> List<u8> {
  train.encode(plan.shape, (k, position, a, b) => {
    core = @cores[k].core
    core.cells.cells[(a * core.length + position) * core.cells.columns + b] / core.strengths[b]
  })
}
