// Chooses how to store a table, and checks the finished file against it.
import parallel
import ./accuracy { Accuracy, Limit, Norm }
import ./archive { Body, Method }
import ./fields { Width }
import ./plain { Rounding }
import ./planner
import ./selection
import ./summary { Summary }
import ./sweep { Sweep }

// A finished file, and the error that it was measured to have.
type Candidate { file: List<u8>, measured: Accuracy }

pub fn pack(original: Sweep, limit: Limit) -> List<u8> {
  claim is_faithful(result, original, limit)
  claim if plain_file(original, limit) returns plainly { result.size <= plainly.size }

  // Whatever that plain file is, this one is no larger than a table of floats, or than one on any
  // grid that meets the limit.
  claim result.size <= table_size(original, 64)
  claim if plain.fit_f32(original.values) { result.size <= table_size(original, 32) }
  claim every width: Width {
    if grid_is_enough(original, Summary.of(original.values), limit, width) {
      result.size <= table_size(original, width)
    }
  }

  summary = Summary.of(original.values)
  as_train =
    round_as_train(original, summary, limit) else return round_plainly(original, summary, limit)
  if plain.needs_more_than(as_train.size, original.values, summary, limit) { return as_train }

  // A train has to save something, so a tie goes to the plain table.
  plainly = round_plainly(original, summary, limit)
  if as_train.size < plainly.size { as_train } else { plainly }
}

// The size of a file that has a grid's 17 bytes, and this many bits for each entry.
spec fn table_size(original: Sweep, width: Int) -> Int {
  34 + archive.axes_bytes(original.axes).size + 17 + (original.values.size * width + 7) / 8
}

// Whether the grid of this width is within the limit, both as predicted and as measured.
spec fn grid_is_enough(original: Sweep, summary: Summary, limit: Limit, width: Width) -> Bool {
  plain.is_within(width, original.values, summary, limit)
    and Candidate.plainly(
      :grid(plain.grid_for(summary, width)),
      original,
      summary.norm,
    ).measured.relative <= limit
}

// The file that rounding alone would give. Only claims and tests use it.
fn plain_file(original: Sweep, limit: Limit) -> List<u8> {
  round_plainly(original, Summary.of(original.values), limit)
}

// Opens the file as a user would, and compares all that it holds with the original. Only claims and
// tests use it.
pub fn is_faithful(file: [u8], original: Sweep, limit: Limit) -> Bool {
  opened = archive.decode(file) catch _ { return false }
  opened.axes == original.axes
    and opened.accuracy.relative <= limit
    and opened.accuracy == measure(opened.body, original, Norm.of(original.values))
}

// Extracts every entry, a piece at a time, and compares it with the original, whose norm is given.
pub fn measure(body: Body, original: Sweep, norm: Norm) -> Accuracy {
  lengths = original.axes.lengths()
  pieces = selection.whole(lengths).pieces(selection.piece_entries)
  reader = body.reader(lengths, selection.whole(lengths))
  norms = parallel.filled_by(pieces.count(), index => {
    piece = pieces.at(index)
    var sum = Norm.zero(), at = piece.first_entry(lengths)
    reader.each_block(piece, found => {
      sum.add(Norm.of_differences(found, original.values[at..][..found.size]))
      at += found.size
    })

    sum
  })

  Accuracy.of(Norm.of_parts(norms), norm, original.values.size)
}

// The error goes in the file's header, so the body is measured first. The finished file is then
// opened, and has to have that very body.
fn Candidate.of(method: Method, bytes: [u8], original: Sweep, norm: Norm) -> Candidate {
  claim result.file.size == 34 + archive.axes_bytes(original.axes).size + bytes.size
  claim every limit: Limit {
    if identical(norm, Norm.of(original.values)) and result.measured.relative <= limit {
      is_faithful(result.file, original, limit)
    }
  }

  body = archive.decode_body(original.axes, method, bytes) else panic("a new body is well formed")
  measured = measure(body, original, norm)
  file = archive.encode(original.axes, measured, method, bytes)
  proof archive.opens_as_written(original.axes, measured, method, bytes, none)
  opened = archive.decode(file) catch _ { panic("a new file is well formed") }
  if opened.axes != original.axes or opened.accuracy != measured or opened.body != body {
    panic("the packed file failed its last check")
  }

  Candidate { file, measured }
}

fn Candidate.plainly(rounding: Rounding, original: Sweep, norm: Norm) -> Candidate {
  Candidate.of(:plain, plain.encode(original.values, norm, rounding), original, norm)
}

// This ends because the last rounding that `choose` offers is exact.
fn round_plainly(original: Sweep, summary: Summary, limit: Limit) -> List<u8> {
  proved require identical(summary.norm, Norm.of(original.values))
  claim is_faithful(result, original, limit)
  claim result.size <= table_size(original, if plain.fit_f32(original.values) { 32 } else { 64 })
  claim every width: Width {
    if grid_is_enough(original, summary, limit, width) {
      result.size <= table_size(original, width)
    }
  }

  claim every size: Size {
    if plain.exceeds(size, original.values, summary, limit) { result.size > size }
  }

  var min_width = 0
  loop {
    invariant every width: Width {
      if width < min_width and grid_is_enough(original, summary, limit, width) {
        plain.fit_f32(original.values) and width >= 32
      }
    }

    rounding = plain.choose(original.values, summary, limit, min_width)
    candidate = Candidate.plainly(rounding, original, summary.norm)
    if candidate.measured.relative <= limit { return candidate.file }
    min_width = rounding.width() + 1
  }
}

// A plan's error is only a prediction, so if measuring shows that it's off, another is made.
const max_plans = 8

fn round_as_train(original: Sweep, summary: Summary, limit: Limit) -> List<u8>? {
  proved require identical(summary.norm, Norm.of(original.values))
  claim if result is some(file) { is_faithful(file, original, limit) }

  var planned = try planner.plan_train(original, summary, limit), best: List<u8>? = none
  for attempt in 1..max_plans + 1 {
    candidate = Candidate.of(:train, planned.factored.encode(planned.plan), original, summary.norm)
    unspent = planned.allowance * (1.0 - (candidate.measured.relative / limit).powi(2))
    if candidate.measured.relative <= limit {
      if best is some(earlier) and earlier.size <= candidate.file.size { break }
      best = candidate.file

      // That would buy less than a tenth of a bit for each number.
      if attempt > 1 or unspent <= 0.14 * planned.plan.rounding_error { break }
    } else if best is not none {
      break
    }

    if not planned.correct(unspent, attempt) { break }
  }

  best
}
