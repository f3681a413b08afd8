// Chooses how to store a table, and checks the finished file against it.
import parallel
import ./accuracy { Accuracy, Limit, Norm }
import ./archive { Body, Method }
import ./plain
import ./planner
import ./selection
import ./sweep { Sweep }

// One way to store the table, and the error that it was measured to have.
type Candidate { method: Method, body: List<u8>, measured: Accuracy }

pub fn pack(original: Sweep, limit: Limit) -> List<u8> {
  claim is_faithful(result, original, limit)
  claim if plain_file(original, limit) returns plainly { result.size <= plainly.size }

  norm = Norm.of(original.values)
  best = smaller(round_plainly(original, norm, limit), round_as_train(original, norm, limit))
  file = archive.encode(original.axes, best.measured, best.method, best.body)
  if not is_faithful(file, original, limit) { panic("the packed file failed its last check") }
  file
}

// The file that rounding alone would give. Only claims and tests use it.
fn plain_file(original: Sweep, limit: Limit) -> List<u8> {
  plainly = round_plainly(original, Norm.of(original.values), limit)
  archive.encode(original.axes, plainly.measured, plainly.method, plainly.body)
}

// A train has to save something, so a tie goes to the plain table.
fn smaller(take first: Candidate, take other: Candidate?) -> Candidate {
  match take other {
    some(second) if second.body.size < first.body.size => second
    else => first
  }
}

// Opens the file as a user would, and compares all that it holds with the original.
pub fn is_faithful(file: [u8], original: Sweep, limit: Limit) -> Bool {
  opened = archive.decode(file) catch _ { return false }
  opened.axes == original.axes
    and opened.accuracy.relative <= limit
    and opened.accuracy == measure(opened.body, original, Norm.of(original.values))
}

// Extracts every entry, a piece at a time, and compares it with the original, whose norm is given.
pub fn measure(body: Body, original: Sweep, norm: Norm) -> Accuracy {
  lengths = original.axes.lengths()
  pieces = selection.whole(lengths).pieces(selection.piece_entries)
  reader = body.reader(lengths, selection.whole(lengths))
  norms = parallel.filled_by(pieces.count(), index => {
    piece = pieces.at(index)
    var sum = Norm.zero(), at = piece.first_entry(lengths)
    reader.each_block(piece, found => {
      sum.add(Norm.of_differences(found, original.values[at..][..found.size]))
      at += found.size
    })

    sum
  })

  var differences = Norm.zero()
  for part in norms { differences.add(part) }
  Accuracy.of(differences, norm, original.values.size)
}

fn Candidate.of(method: Method, take bytes: List<u8>, original: Sweep, norm: Norm) -> Candidate {
  body = archive.decode_body(original.axes, method, bytes) else panic("a new body is well formed")
  measured = measure(body, original, norm)
  Candidate { method, body: bytes, measured }
}

// This ends because the last rounding that `choose` offers is exact.
fn round_plainly(original: Sweep, norm: Norm, limit: Limit) -> Candidate {
  var min_width = 0
  loop {
    rounding = plain.choose(original.values, norm, limit, min_width)
    candidate = Candidate.of(:plain, plain.encode(original.values, norm, rounding), original, norm)
    if candidate.measured.relative <= limit { return candidate }
    min_width = rounding.width() + 1
  }
}

// A plan's error is only a prediction, so if measuring shows that it's off, another is made.
const max_plans = 8

fn round_as_train(original: Sweep, norm: Norm, limit: Limit) -> Candidate? {
  var planned = try planner.plan_train(original, norm, limit), best: Candidate? = none
  for attempt in 1..=max_plans {
    candidate = Candidate.of(:train, planned.factored.encode(planned.plan), original, norm)
    unspent = planned.allowance * (1.0 - (candidate.measured.relative / limit).powi(2))
    if candidate.measured.relative <= limit {
      best = smaller(candidate, best.take())

      // That would buy less than a tenth of a bit for each number.
      if attempt > 1 or unspent <= 0.14 * planned.plan.rounding_error { break }
    } else if best is not none {
      break
    }

    if not planned.correct(unspent, attempt) { break }
  }

  best
}
