// Chooses how to store a table, and checks the finished file against it.
import parallel
import ./accuracy { Accuracy, Limit, Norm }
import ./archive { Body, Method }
import ./budget { Plan }
import ./factoring { Effort }
import ./layout
import ./orders
import ./plain
import ./selection
import ./sweep { Sweep }

// One way to store the table, and the error that it was measured to have.
type Candidate { method: Method, body: List<u8>, measured: Accuracy }

pub fn pack(original: Sweep, limit: Limit) -> List<u8> {
  claim is_faithful(result, original, limit)
  claim if plain_file(original, limit) returns plainly { result.size <= plainly.size }

  norm = Norm.of(original.values)
  best = smaller(round_plainly(original, norm, limit), round_as_train(original, norm, limit))
  file = archive.encode(original.axes, best.measured, best.method, best.body)
  if not is_faithful(file, original, limit) { panic("the packed file failed its last check") }
  file
}

// The file that rounding alone would give. Only claims and tests use it.
fn plain_file(original: Sweep, limit: Limit) -> List<u8> {
  plainly = round_plainly(original, Norm.of(original.values), limit)
  archive.encode(original.axes, plainly.measured, plainly.method, plainly.body)
}

// A train has to save something, so a tie goes to the plain table.
fn smaller(take first: Candidate, take other: Candidate?) -> Candidate {
  match take other {
    some(second) if second.body.size < first.body.size => second
    else => first
  }
}

// Opens the file as a user would, and compares all that it holds with the original.
pub fn is_faithful(file: [u8], original: Sweep, limit: Limit) -> Bool {
  opened = archive.decode(file) catch _ { return false }
  opened.axes == original.axes
    and opened.accuracy.relative <= limit
    and opened.accuracy == measure(opened.body, original, Norm.of(original.values))
}

// Extracts every entry, a piece at a time, and compares it with the original, whose norm is given.
pub fn measure(body: Body, original: Sweep, norm: Norm) -> Accuracy {
  lengths = original.axes.lengths()
  pieces = selection.whole(lengths).pieces(selection.piece_entries)
  reader = body.reader(lengths, selection.whole(lengths))
  norms = parallel.filled_by(pieces.count(), index => {
    piece = pieces.at(index)
    var sum = Norm.zero(), at = piece.first_entry(lengths)
    reader.each_block(piece, found => {
      sum.add(Norm.of_differences(found, original.values[at..][..found.size]))
      at += found.size
    })

    sum
  })

  var differences = Norm.zero()
  for part in norms { differences.add(part) }
  Accuracy.of(differences, norm, original.values.size)
}

fn Candidate.of(method: Method, take bytes: List<u8>, original: Sweep, norm: Norm) -> Candidate {
  body = archive.decode_body(original.axes, method, bytes) else panic("a new body is well formed")
  measured = measure(body, original, norm)
  Candidate { method, body: bytes, measured }
}

// This ends because the last rounding that `choose` offers is exact.
fn round_plainly(original: Sweep, norm: Norm, limit: Limit) -> Candidate {
  var min_width = 0
  loop {
    rounding = plain.choose(original.values, norm, limit, min_width)
    candidate = Candidate.of(:plain, plain.encode(original.values, norm, rounding), original, norm)
    if candidate.measured.relative <= limit { return candidate }
    min_width = rounding.width() + 1
  }
}

// Below this, the rounding in a chain of products is itself more than the limit.
const min_train_limit = 1e-15

// A train with more numbers than the table has entries can still be smaller, since most of them
// need few bits. But the work grows with the cube of the rank, so it's only tried up to this one.
const free_rank = 1024

// Once there's one train, other orders only get what's quick, or likely to win.
const rival_free_rank = 64

fn round_as_train(original: Sweep, norm: Norm, limit: Limit) -> Candidate? {
  plan = try plan_train(original, norm, limit)

  // The plan's error is only a prediction, so its unit is corrected by measuring.
  var best: Candidate? = none
  _ = budget.largest_passing(plan.unit, budget.fine_ratio, unit => {
    candidate = Candidate.of(:train, plan.encode(unit), original, norm)
    if not (candidate.measured.relative <= limit) { return false }
    best = smaller(candidate, best.take())
    true
  })

  best
}

// Factors the table in several orders, and returns the plan that's smallest.
fn plan_train(original: Sweep, norm: Norm, limit: Limit) -> Plan? {
  varying = layout.varying_axes(original.axes.lengths())
  if varying.size < 2 or limit < min_train_limit or norm.largest == 0.0 { return none }

  lengths = original.axes.lengths().filter(length => length > 1)
  scale = accuracy.scale_for(norm.largest)
  factor = F64(1).ldexp(scale)
  allowance = norm.squares_at(scale) * limit * limit
  var best: Plan? = none, effort = Effort { free_rank, max_numbers: original.values.size }
  for order in orders.propose(original.values, lengths, factor, limit) {
    values = selection.transposed(original.values, lengths, order, factor)
    factors = factoring.factor(values, order.map(k => lengths[k]), allowance, effort) else continue
    plan = budget.plan(factors, order.map(k => varying[k]), -scale, allowance) else continue
    if best is some(earlier) and earlier.size <= plan.size { continue }
    best = plan

    max_numbers = min(effort.max_numbers, 3 * factors.number_count)
    effort = Effort { free_rank: rival_free_rank, max_numbers }
  }

  best
}
