// Factors a table in several orders, and picks the one whose plan is smallest.
import parallel
import ./accuracy { Bounds, Limit }
import ./axes
import ./budget { Budget, Plan }
import ./factoring { Effort, Job, Middle }
import ./layout { Exponent }
import ./low_rank { Cause, Stop }
import ./orders
import ./plain
import ./summary { Summary }
import ./sweep { Sweep }

// Below this, the rounding in a chain of products is itself more than the limit.
const min_train_limit = 1e-15

// Nobody needs a train at this limit or less, so it isn't worth a slow search.
const min_slow_limit = 1e-13

// A train with more numbers than the table has entries can still be smaller, since most of them
// need few bits. But the work grows with the cube of the rank, so past this one it's only tried if
// the table would otherwise be plain, and may be halved.
const usual_free_rank = 1280

// Once there's one train, other orders only get what's quick, or likely to win.
const rival_free_rank = 64

// A factoring that held `number_count` numbers, and its plan to have an error of `target`. That and
// the allowance are sums of squares.
pub data Planned { factored: Budget, plan: Plan, target: F64, allowance: F64, number_count: Int }

// `varying` has the table's own number for each of the job's axes.
type Planner { job: Job, varying: List<Int>, exponent: Exponent }

// Returns none if the table can't be a train at this limit.
fn Planner.of(original: Sweep, summary: Summary, limit: Limit, effort: Effort) -> Planner? {
  from original

  norm = summary.norm
  varying = layout.varying_axes(original.axes.lengths())
  if varying.size < 2 or limit < min_train_limit or norm.largest == 0.0 { return none }

  scale = accuracy.scale_for(norm.largest)
  job = Job {
    values: original.values,
    lengths: original.axes.lengths().filter(length => length > 1),
    factor: F64(1).ldexp(scale),
    allowance: norm.squares_at(scale) * limit * limit,
    effort,
  }

  Planner { job, varying, exponent: -scale }
}

// This never goes beyond the effort, whatever a train might save.
pub fn plan_train_within(
  original: Sweep,
  summary: Summary,
  limit: Limit,
  effort: Effort,
) -> Planned? {
  planner = try Planner.of(original, summary, limit, effort)
  var leads = List<Lead>()
  proposed = orders.propose(original.values, planner.job.lengths, summary, limit)
  planner.plan_quickly(proposed, edit leads)
}

pub fn plan_train(
  original: Sweep,
  summary: Summary,
  limit: Limit,
  free_rank: Int = usual_free_rank,
) -> Planned? {
  effort = Effort { free_rank, max_numbers: original.values.size }
  planner = try Planner.of(original, summary, limit, effort)
  var leads = List<Lead>()
  proposed = orders.propose(original.values, planner.job.lengths, summary, limit)
  quick = (copy planner).plan_quickly(proposed, edit leads)
  if limit <= min_slow_limit { return quick }

  bounds = Bounds { limit }

  // A plan's size may grow a little once its error is measured.
  safe_size = quick.map(planned => planned.plan.size * 21 / 20)
  if safe_size is some(size) and plain.needs_more_than(size, original.values, summary, bounds) {
    return quick
  }

  // Leads are only estimates, so they're weighed against the plain table's codes alone.
  plain_codes_size = plain.least_codes_size(original.values, summary, bounds)
  if safe_size is some(size) and size < plain_codes_size { return quick }
  planner.plan_slowly(leads, plain_codes_size, quick)
}

// An order that would give a train of about this many bytes, with any ranks that it needs.
type Lead { order: List<Int>, size: F64 }

// `bits` is for the two halves. Their cores have more numbers, above all if the axes are short.
fn Lead.of_middle(order: [Int], bits: F64, lengths: [Int]) -> Lead {
  across = axes.product(factoring.cut_of(order, lengths).map(k => lengths[k]))
  in_halves = axes.product(lengths) + across * across
  Lead { order, size: bits / 8.0 * F64(orders.full_numbers(order, lengths)) / F64(in_halves) }
}

// Tries the orders in turn, within the job's effort, and notes what each of them would take.
fn Planner.plan_quickly(
  take self,
  take waiting: List<List<Int>>,
  edit leads: List<Lead>,
) -> Planned? {
  lengths = @job.lengths
  while not waiting.is_empty() {
    order = waiting.remove(0)
    middle = @job.split_at(factoring.cut_of(order, lengths)) catch stop {
      if stop.bits is some(bits) { leads.push(Lead.of_middle(order, bits, lengths)) }
      waiting.retain(other => may_do_better(other, order, stop.cause, lengths))
      continue
    }

    // Noise takes nearly all of the bits, and as many in any order that has the same lengths.
    if middle.has_noise() {
      waiting.retain(other => other.map(k => lengths[k]) != order.map(k => lengths[k]))
    }

    planned = @plan(middle, order) catch stop {
      if stop.bits is some(bits) { leads.push(Lead { order, size: bits / 8.0 }) }
      continue
    }

    first = planned else continue
    leads.push(Lead { order, size: F64(first.plan.size) })
    return @best_of(first, middle, waiting)
  }

  none
}

// A train that would halve the plain table has to be found. An estimate is usually a little low,
// and seldom high, so one is followed up if it's under this share of the plain table.
const max_promising_share = 0.54

// Follows the leads that may halve the plain table, with no cap on the rank.
fn Planner.plan_slowly(
  take self,
  leads: [Lead],
  plain_codes_size: Int,
  take best: Planned?,
) -> Planned? {
  first = leads.min_by(lead => lead.size) else return best
  @job.effort.free_rank = @job.values.size
  for lead in with_order_for_noise(first, @job.lengths) {
    if lead.size >= max_promising_share * F64(plain_codes_size) { break }

    middle = @job.split_at(factoring.cut_of(lead.order, @job.lengths)) catch _ { continue }
    planned = (@plan(middle, lead.order) catch _ { none }) else continue
    if 2 * planned.plan.size < plain_codes_size { return planned }
    if planned.plan.size < (best?.plan.size else plain_codes_size) { best = planned }
  }

  best
}

// The orders were proposed for low ranks. At full ranks another may need far fewer numbers, and
// then it comes first.
fn with_order_for_noise(lead: Lead, lengths: [Int]) -> List<Lead> {
  order = orders.for_noise(lengths)
  share = F64(orders.full_numbers(order, lengths)) / F64(orders.full_numbers(lead.order, lengths))
  if share < 0.85 { [Lead { order, size: share * lead.size }, lead] } else { [lead] }
}

// Whether it's worth trying an order, after the table couldn't be split at another's middle.
fn may_do_better(order: [Int], failed: [Int], cause: Cause, lengths: [Int]) -> Bool {
  (cut, failed_cut) = (factoring.cut_of(order, lengths), factoring.cut_of(failed, lengths))
  match cause {
    :rank => cut != failed_cut
    :noise => axes.product(cut.map(k => lengths[k])) < axes.product(failed_cut.map(k => lengths[k]))
  }
}

// Tries the rival orders side by side. Those with the same cut share the work on the table.
fn Planner.best_of(take self, take first: Planned, middle: Middle, rivals: [List<Int>]) -> Planned {
  max_numbers = min(@job.effort.max_numbers, 3 * first.number_count)
  @job.effort = Effort { free_rank: rival_free_rank, max_numbers }
  groups = rivals.group_by(order => factoring.cut_of(order, @job.lengths)).entry_list()
  found = parallel.map(groups, group => {
    if group.key == middle.across {
      return parallel.map(group.value, order => @plan(middle, order) catch _ { none })
    }

    own = @job.split_at(group.key) catch _ { return [] }
    parallel.map(group.value, order => @plan(own, order) catch _ { none })
  })

  for group in take found {
    for planned in take group {
      if take planned is some(rival) and rival.plan.size < first.plan.size { first = rival }
    }
  }

  first
}

// The errors of neighboring cores overlap, so they add up to at least this share less than
// predicted, nearly always.
const overlap_share = 0.025

fn Planner.plan(self, middle: Middle, order: [Int]) -> Planned? fails Stop {
  factors = @job.factor_halves(middle, order)
  (allowance, number_count) = (@job.allowance, factors.number_count)
  target = allowance + overlap_share * (allowance - factors.lost)
  factored = Budget(factors, order.map(k => @varying[k]), @exponent)
  Planned { plan: try factored.plan(target), factored, target, allowance, number_count }
}

// Plans again, now that measuring has shown how much of the allowance was unspent, which may be
// less than none. Each attempt leaves a wider margin. Returns false if there's no such plan.
pub fn Planned.correct(edit self, unspent: F64, attempt: Int) -> Bool {
  margin = 0.01 * F64(2).powi(attempt) * @plan.rounding_error
  @target = min(@target, @plan.error) + max(unspent - margin, -0.9 * @plan.rounding_error)
  @plan = @factored.plan(@target) else return false
  true
}
