// Chooses how to store a table, and checks the finished file against it.
import parallel
import ./accuracy { Accuracy, Limit, Norm }
import ./archive { Body, Method }
import ./budget { Plan }
import ./factoring { Effort, Job, Middle }
import ./layout { Exponent }
import ./orders
import ./plain
import ./selection
import ./sweep { Sweep }

// One way to store the table, and the error that it was measured to have.
type Candidate { method: Method, body: List<u8>, measured: Accuracy }

pub fn pack(original: Sweep, limit: Limit) -> List<u8> {
  claim is_faithful(result, original, limit)
  claim if plain_file(original, limit) returns plainly { result.size <= plainly.size }

  norm = Norm.of(original.values)
  best = smaller(round_plainly(original, norm, limit), round_as_train(original, norm, limit))
  file = archive.encode(original.axes, best.measured, best.method, best.body)
  if not is_faithful(file, original, limit) { panic("the packed file failed its last check") }
  file
}

// The file that rounding alone would give. Only claims and tests use it.
fn plain_file(original: Sweep, limit: Limit) -> List<u8> {
  plainly = round_plainly(original, Norm.of(original.values), limit)
  archive.encode(original.axes, plainly.measured, plainly.method, plainly.body)
}

// A train has to save something, so a tie goes to the plain table.
fn smaller(take first: Candidate, take other: Candidate?) -> Candidate {
  match take other {
    some(second) if second.body.size < first.body.size => second
    else => first
  }
}

// Opens the file as a user would, and compares all that it holds with the original.
pub fn is_faithful(file: [u8], original: Sweep, limit: Limit) -> Bool {
  opened = archive.decode(file) catch _ { return false }
  opened.axes == original.axes
    and opened.accuracy.relative <= limit
    and opened.accuracy == measure(opened.body, original, Norm.of(original.values))
}

// Extracts every entry, a piece at a time, and compares it with the original, whose norm is given.
pub fn measure(body: Body, original: Sweep, norm: Norm) -> Accuracy {
  lengths = original.axes.lengths()
  pieces = selection.whole(lengths).pieces(selection.piece_entries)
  reader = body.reader(lengths, selection.whole(lengths))
  norms = parallel.filled_by(pieces.count(), index => {
    piece = pieces.at(index)
    var sum = Norm.zero(), at = piece.first_entry(lengths)
    reader.each_block(piece, found => {
      sum.add(Norm.of_differences(found, original.values[at..][..found.size]))
      at += found.size
    })

    sum
  })

  var differences = Norm.zero()
  for part in norms { differences.add(part) }
  Accuracy.of(differences, norm, original.values.size)
}

fn Candidate.of(method: Method, take bytes: List<u8>, original: Sweep, norm: Norm) -> Candidate {
  body = archive.decode_body(original.axes, method, bytes) else panic("a new body is well formed")
  measured = measure(body, original, norm)
  Candidate { method, body: bytes, measured }
}

// This ends because the last rounding that `choose` offers is exact.
fn round_plainly(original: Sweep, norm: Norm, limit: Limit) -> Candidate {
  var min_width = 0
  loop {
    rounding = plain.choose(original.values, norm, limit, min_width)
    candidate = Candidate.of(:plain, plain.encode(original.values, norm, rounding), original, norm)
    if candidate.measured.relative <= limit { return candidate }
    min_width = rounding.width() + 1
  }
}

// Below this, the rounding in a chain of products is itself more than the limit.
const min_train_limit = 1e-15

// A train with more numbers than the table has entries can still be smaller, since most of them
// need few bits. But the work grows with the cube of the rank, so it's only tried up to this one.
const free_rank = 1024

// Once there's one train, other orders only get what's quick, or likely to win.
const rival_free_rank = 64

fn round_as_train(original: Sweep, norm: Norm, limit: Limit) -> Candidate? {
  plan = try plan_train(original, norm, limit)

  // The plan's error is only a prediction, so its unit is corrected by measuring.
  var best: Candidate? = none
  _ = budget.largest_passing(plan.unit, budget.fine_ratio, unit => {
    candidate = Candidate.of(:train, plan.encode(unit), original, norm)
    if not (candidate.measured.relative <= limit) { return false }
    best = smaller(candidate, best.take())
    true
  })

  best
}

// Factors the table in several orders, and returns the plan that's smallest.
fn plan_train(original: Sweep, norm: Norm, limit: Limit) -> Plan? {
  varying = layout.varying_axes(original.axes.lengths())
  if varying.size < 2 or limit < min_train_limit or norm.largest == 0.0 { return none }

  lengths = original.axes.lengths().filter(length => length > 1)
  scale = accuracy.scale_for(norm.largest)
  factor = F64(1).ldexp(scale)
  allowance = norm.squares_at(scale) * limit * limit
  effort = Effort { free_rank, max_numbers: original.values.size }
  var job = Job { values: original.values, lengths, factor, allowance, effort }
  var waiting = orders.propose(original.values, lengths, factor, limit)
  while not waiting.is_empty() {
    order = waiting.remove(0)
    cut = factoring.cut_of(order, lengths)
    middle = job.split_at(cut) catch stop {
      // Noise is the same in any order, so only one whose ranks are lower by its shape could do
      // better.
      waiting.retain(other => {
        other_cut = factoring.cut_of(other, lengths)
        if stop is :noise {
          entries_in(other_cut, lengths) < entries_in(cut, lengths)
        } else {
          other_cut != cut
        }
      })

      continue
    }

    (first, number_count) = plan_order(job, middle, order, varying, -scale) else continue
    if middle.has_noise() { return first }

    job.effort = Effort {
      free_rank: rival_free_rank,
      max_numbers: min(effort.max_numbers, 3 * number_count),
    }

    rivals = parallel.map(
      waiting.group_by(other => factoring.cut_of(other, lengths)).entry_list(),
      group => {
        if group.key == cut {
          return plan_orders(job, middle, group.value, varying, -scale)
        }

        own = job.split_at(group.key) catch _ { return [] }
        plan_orders(job, own, group.value, varying, -scale)
      },
    )

    return ([first] + rivals.flatten()).min_by(plan => plan.size)
  }

  none
}

fn entries_in(cut: [Int], lengths: [Int]) -> Int { selection.product(cut.map(k => lengths[k])) }

fn plan_orders(
  job: Job,
  middle: Middle,
  some_orders: [List<Int>],
  varying: [Int],
  exponent: Exponent,
) -> List<Plan> {
  parallel
    .map(some_orders, order => plan_order(job, middle, order, varying, exponent))
    .filter_map(found => found?.0)
}

// Returns the plan, and how many numbers its factors have. `varying` has the table's own number for
// each of the job's axes.
fn plan_order(
  job: Job,
  middle: Middle,
  order: [Int],
  varying: [Int],
  exponent: Exponent,
) -> (Plan, Int)? {
  factors = job.factor_halves(middle, order) catch _ { return none }
  number_count = factors.number_count
  (try budget.plan(factors, order.map(k => varying[k]), exponent, job.allowance), number_count)
}
