// Factors a table in several orders, and picks the one whose plan is smallest.
import parallel
import ./accuracy { Limit }
import ./budget { Budget, Plan }
import ./factoring { Effort, Job, Middle }
import ./layout { Exponent }
import ./low_rank { Stop }
import ./orders
import ./selection
import ./summary { Summary }
import ./sweep { Sweep }

// Below this, the rounding in a chain of products is itself more than the limit.
const min_train_limit = 1e-15

// A train with more numbers than the table has entries can still be smaller, since most of them
// need few bits. But the work grows with the cube of the rank, so it's only tried up to this one.
const free_rank = 1280

// Once there's one train, other orders only get what's quick, or likely to win.
const rival_free_rank = 64

// A factoring that held `number_count` numbers, and its plan to have an error of `target`. That and
// the allowance are sums of squares.
pub data Planned { factored: Budget, plan: Plan, target: F64, allowance: F64, number_count: Int }

// `varying` has the table's own number for each of the job's axes.
type Planner { job: Job, varying: List<Int>, exponent: Exponent }

pub fn plan_train(original: Sweep, summary: Summary, limit: Limit) -> Planned? {
  norm = summary.norm
  varying = layout.varying_axes(original.axes.lengths())
  if varying.size < 2 or limit < min_train_limit or norm.largest == 0.0 { return none }

  lengths = original.axes.lengths().filter(length => length > 1)
  scale = accuracy.scale_for(norm.largest)
  job = Job {
    values: original.values,
    lengths,
    factor: F64(1).ldexp(scale),
    allowance: norm.squares_at(scale) * limit * limit,
    effort: Effort { free_rank, max_numbers: original.values.size },
  }

  planner = Planner { job, varying, exponent: -scale }
  var waiting = orders.propose(original.values, lengths, summary, limit)
  while not waiting.is_empty() {
    order = waiting.remove(0)
    middle = job.split_at(factoring.cut_of(order, lengths)) catch stop {
      waiting.retain(other => may_do_better(other, order, stop, lengths))
      continue
    }

    // Noise takes nearly all of the bits, and as many in any order that has the same lengths.
    if middle.has_noise() {
      waiting.retain(other => other.map(k => lengths[k]) != order.map(k => lengths[k]))
    }

    first = planner.plan(middle, order) else continue
    return planner.best_of(first, middle, waiting)
  }

  none
}

// Whether it's worth trying an order, after the table couldn't be split at another's middle.
fn may_do_better(order: [Int], failed: [Int], stop: Stop, lengths: [Int]) -> Bool {
  (cut, failed_cut) = (factoring.cut_of(order, lengths), factoring.cut_of(failed, lengths))
  match stop {
    :rank => cut != failed_cut
    :noise => selection.product(cut.map(k => lengths[k]))
      < selection.product(failed_cut.map(k => lengths[k]))
  }
}

// Tries the rival orders side by side. Those with the same cut share the work on the table.
fn Planner.best_of(take self, take first: Planned, middle: Middle, rivals: [List<Int>]) -> Planned {
  max_numbers = min(@job.effort.max_numbers, 3 * first.number_count)
  @job.effort = Effort { free_rank: rival_free_rank, max_numbers }
  groups = rivals.group_by(order => factoring.cut_of(order, @job.lengths)).entry_list()
  found = parallel.map(groups, group => {
    if group.key == middle.across {
      return parallel.map(group.value, order => @plan(middle, order))
    }

    own = @job.split_at(group.key) catch _ { return [] }
    parallel.map(group.value, order => @plan(own, order))
  })

  for group in take found {
    for planned in take group {
      if take planned is some(rival) and rival.plan.size < first.plan.size { first = rival }
    }
  }

  first
}

// The errors of neighboring cores overlap, so they add up to at least this share less than
// predicted, nearly always.
const overlap_share = 0.025

fn Planner.plan(self, middle: Middle, order: [Int]) -> Planned? {
  factors = @job.factor_halves(middle, order) catch _ { return none }
  (allowance, number_count) = (@job.allowance, factors.number_count)
  target = allowance + overlap_share * (allowance - factors.lost)
  factored = Budget(factors, order.map(k => @varying[k]), @exponent)
  Planned { plan: try factored.plan(target), factored, target, allowance, number_count }
}

// Plans again, now that measuring has shown how much of the allowance was unspent, which may be
// less than none. Each attempt leaves a wider margin. Returns false if there's no such plan.
pub fn Planned.correct(edit self, unspent: F64, attempt: Int) -> Bool {
  margin = 0.01 * F64(2).powi(attempt) * @plan.rounding_error
  @target = min(@target, @plan.error) + max(unspent - margin, -0.9 * @plan.rounding_error)
  @plan = @factored.plan(@target) else return false
  true
}
