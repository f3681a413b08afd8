// Chooses how to store a table, and checks the finished file against it.
import parallel
import ./accuracy { Accuracy, Bounds, Norm }
import ./archive { Body, EncodedBody }
import ./fields { Width }
import ./fitting
import ./grouping
import ./plain { Rounding }
import ./planner
import ./selection
import ./summary { Summary }
import ./sweep { Sweep }
import ./tolerance { Tolerance }

// A body, its finished file, the error that it was measured to have, and whether it's within the
// bounds.
type Candidate { body: EncodedBody, file: List<u8>, measured: Accuracy, is_within: Bool }

pub fn pack(original: Sweep, bounds: Bounds) -> List<u8> {
  claim is_faithful(result, original, bounds)
  claim if plain_file(original, bounds) returns plainly { result.size <= plainly.size }

  // Whatever that plain file is, this one is no larger than a table of floats, or than one on any
  // grid that meets the bounds.
  claim result.size <= table_size(original, bounds, 64)
  claim if plain.fit_f32(original.values) { result.size <= table_size(original, bounds, 32) }
  claim every width: Width {
    if grid_is_enough(original, Summary.of(original.values), bounds, width) {
      result.size <= table_size(original, bounds, width)
    }
  }

  summary = Summary.of(original.values)
  found = if bounds.tolerance is some(given) {
    fit_tolerance(original, summary, bounds, given)
  } else {
    round_as_train(original, summary, bounds)
  }

  Candidate { file, .. } = take found else return round_plainly(original, summary, bounds)
  if plain.needs_more_than(file.size, original.values, summary, bounds) { return file }

  // Anything else has to save something, so a tie goes to the plain table.
  plainly = round_plainly(original, summary, bounds)
  if file.size < plainly.size { file } else { plainly }
}

// The size of a file that has a grid's 17 bytes, and this many bits for each entry.
spec fn table_size(original: Sweep, bounds: Bounds, width: Int) -> Int {
  frame_size(original, bounds) + 17 + (original.values.size * width + 7) / 8
}

// The size of all but a file's body. A tolerance takes 16 bytes.
spec fn frame_size(original: Sweep, bounds: Bounds) -> Int {
  34 + archive.axes_bytes(original.axes).size + if bounds.tolerance is none { 0 } else { 16 }
}

// Whether the grid of this width is within the bounds, both as predicted and as measured.
spec fn grid_is_enough(original: Sweep, summary: Summary, bounds: Bounds, width: Width) -> Bool {
  plain.is_within(width, original.values, summary, bounds)
    and Candidate.plainly(
      :grid(plain.grid_for(summary, width)),
      original,
      summary.norm,
      bounds,
    ).is_within
}

// The file that rounding alone would give. Only claims and tests use it.
fn plain_file(original: Sweep, bounds: Bounds) -> List<u8> {
  round_plainly(original, Summary.of(original.values), bounds)
}

// Opens the file as a user would, and compares all that it holds with the original. Only claims and
// tests use it.
pub fn is_faithful(file: [u8], original: Sweep, bounds: Bounds) -> Bool {
  opened = archive.decode(file) catch _ { return false }
  opened.axes == original.axes
    and opened.tolerance == bounds.tolerance
    and first_outside(opened.body, original, bounds.tolerance) is none
    and opened.accuracy.relative <= bounds.max_relative()
    and opened.accuracy == measure(opened.body, original, Norm.of(original.values))
}

// The same, but the file may record another tolerance, so long as it keeps both.
pub spec fn is_true_to(file: [u8], original: Sweep, bounds: Bounds) -> Bool {
  is_faithful(file, original, bounds)
    or (archive.decode(file) returns opened
      and is_faithful(file, original, Bounds { ..bounds, tolerance: opened.tolerance })
      and first_outside(opened.body, original, bounds.tolerance) is none)
}

// Whether a file that was packed earlier will do for this table and these bounds. It may have been
// packed from another table, or for other bounds, so every entry is checked.
pub fn will_do(file: [u8], original: Sweep, bounds: Bounds) -> Bool {
  claim if result {
    archive.is_sealed(file) and is_true_to(file, original, bounds)
  }

  claim if result and archive.decode(file) returns opened {
    if plain_file(original, bounds) returns plainly {
      file.size <= plainly.size + if opened.tolerance is none { 0 } else { 64 }
    }
  }

  // So any file that `pack` makes will do, for the same table and bounds.
  claim if is_faithful(file, original, bounds) and plain_file(original, bounds) returns plainly {
    if file.size <= plainly.size { result }
  }

  opened = archive.decode(file) catch _ { return false }
  if opened.axes != original.axes or not (opened.accuracy.relative <= bounds.max_relative()) {
    return false
  }

  summary = Summary.of(original.values)
  if opened.accuracy != measure(opened.body, original, summary.norm) { return false }
  if first_outside(opened.body, original, bounds.tolerance) is not none { return false }
  if opened.tolerance != bounds.tolerance
      and first_outside(opened.body, original, opened.tolerance) is not none {
    return false
  }

  excess = allowed_excess(opened.tolerance, bounds.tolerance)
  plain_takes_at_least(file.size - excess, original, summary, bounds)
}

// How much larger than the plain table a file may be, if it records a tolerance (NOTES.md, rule 5).
const max_tolerance_cost = 64

// Returns how many bytes larger a file may be than the plain file for the tolerance that's `asked`
// for. That one is itself larger than the plain table, if it has a tolerance to record.
fn allowed_excess(recorded: Tolerance?, asked: Tolerance?) -> Int {
  over_plain_table = if recorded is none { 0 } else { max_tolerance_cost }
  over_plain_table - if asked is none { 0 } else { archive.tolerance_size }
}

// Whether the plain file for these bounds has this size or more. It's only made if that's in doubt.
fn plain_takes_at_least(size: Int, original: Sweep, summary: Summary, bounds: Bounds) -> Bool {
  proved require identical(summary.norm, Norm.of(original.values))

  size <= 0
    or plain.needs_more_than(size, original.values, summary, bounds)
    or size <= round_plainly(original, summary, bounds).size
}

// Compares every entry with the original, whose norm is given.
pub fn measure(body: Body, original: Sweep, norm: Norm) -> Accuracy {
  norms = compare_pieces(body, original, Norm.zero(), (edit sum, _, found, values) => {
    sum.add(Norm.of_differences(found, values))
  })

  Accuracy.of(Norm.of_parts(norms), norm, original.values.size)
}

// An entry, and the value that a packed file gives for it.
pub data Stray { entry: Int, found: F64 }

// Returns the first entry that's outside the tolerance, if there is one.
pub fn first_outside(body: Body, original: Sweep, kept: Tolerance?) -> Stray? {
  given = try kept
  firsts = compare_pieces<Stray?>(body, original, none, (edit first, at, found, values) => {
    if first is none and given.first_outside(found, values) is some(i) {
      first = Stray { entry: at + i, found: found[i] }
    }
  })

  try firsts.first_where(first => first is not none)
}

// Extracts every entry, and returns a result for each piece. That begins as `start`, and `compare`
// is given it with each block in turn: the number of its first entry, its values and the
// original's. The search has a walk of its own, so that one slip can't both make a bad file and
// pass it.
fn compare_pieces<T: Plain>(
  body: Body,
  original: Sweep,
  start: T,
  compare: pure fn(edit T, Int, [F64], [F64]),
) -> List<T> {
  lengths = original.axes.lengths()
  pieces = selection.whole(lengths).pieces(grouping.piece_entries)
  reader = body.reader(lengths, selection.whole(lengths))
  parallel.filled_by(pieces.count(), index => {
    piece = pieces.at(index)
    var so_far = start, at = piece.first_entry(lengths)
    reader.each_block(piece, found => {
      compare(edit so_far, at, found, original.values[at..][..found.size])
      at += found.size
    })

    so_far
  })
}

// The error goes in the file's header, so the body is measured first. The finished file is then
// opened, and has to have that very body.
fn Candidate.of(take body: EncodedBody, original: Sweep, norm: Norm, bounds: Bounds) -> Candidate {
  claim result.file.size == frame_size(original, bounds) + (old body).bytes.size
  claim if identical(norm, Norm.of(original.values)) and result.is_within {
    is_faithful(result.file, original, bounds)
  }

  (method, bytes) = (body.method, body.bytes[..])
  stored = archive.decode_body(original.axes, method, bytes) else panic("a new body is well formed")
  measured = measure(stored, original, norm)
  file = archive.encode(original.axes, measured, method, bytes, bounds.tolerance)
  proof archive.opens_as_written(original.axes, measured, method, bytes, bounds.tolerance)
  opened = archive.decode(file) catch _ { panic("a new file is well formed") }
  if opened.axes != original.axes
      or opened.tolerance != bounds.tolerance
      or opened.accuracy != measured
      or opened.body != stored {
    panic("the packed file failed its last check")
  }

  is_within = measured.relative <= bounds.max_relative()
    and first_outside(stored, original, bounds.tolerance) is none
  Candidate { body, file, measured, is_within }
}

fn Candidate.plainly(rounding: Rounding, original: Sweep, norm: Norm, bounds: Bounds) -> Candidate {
  body = EncodedBody { method: :plain, bytes: plain.encode(original.values, norm, rounding) }
  Candidate.of(body, original, norm, bounds)
}

// This ends because the last rounding that `choose` offers is exact.
fn round_plainly(original: Sweep, summary: Summary, bounds: Bounds) -> List<u8> {
  proved require identical(summary.norm, Norm.of(original.values))
  claim is_faithful(result, original, bounds)
  claim result.size
    <= table_size(original, bounds, if plain.fit_f32(original.values) { 32 } else { 64 })
  claim every width: Width {
    if grid_is_enough(original, summary, bounds, width) {
      result.size <= table_size(original, bounds, width)
    }
  }

  claim every size: Size {
    if plain.exceeds(size, original.values, summary, bounds) { result.size > size }
  }

  var min_width = 0
  loop {
    invariant every width: Width {
      if width < min_width and grid_is_enough(original, summary, bounds, width) {
        plain.fit_f32(original.values) and width >= 32
      }
    }

    rounding = plain.choose(original.values, summary, bounds, min_width)
    candidate = Candidate.plainly(rounding, original, summary.norm, bounds)
    if candidate.is_within { return candidate.file }
    min_width = rounding.width() + 1
  }
}

// A plan's error is only a prediction, so if measuring shows that it's off, another is made.
const max_plans = 8

fn round_as_train(original: Sweep, summary: Summary, bounds: Bounds) -> Candidate? {
  proved require identical(summary.norm, Norm.of(original.values))
  claim if result is some(found) { is_faithful(found.file, original, bounds) }

  limit = try bounds.limit
  var planned = try planner.plan_train(original, summary, limit), best: Candidate? = none
  for attempt in 1..max_plans + 1 {
    body = EncodedBody { method: :train, bytes: planned.factored.encode(planned.plan) }
    candidate = Candidate.of(body, original, summary.norm, bounds)
    unspent = planned.allowance * (1.0 - (candidate.measured.relative / limit).powi(2))
    if candidate.is_within {
      if best is some(earlier) and earlier.file.size <= candidate.file.size { break }
      best = candidate

      // That would buy less than a tenth of a bit for each number.
      if attempt > 1 or unspent <= 0.14 * planned.plan.rounding_error { break }
    } else if best is not none {
      break
    }

    if not planned.correct(unspent, attempt) { break }
  }

  best
}

// The search starts from the train for the limit alone, so if that keeps the tolerance, nothing
// larger is chosen.
fn fit_tolerance(
  original: Sweep,
  summary: Summary,
  bounds: Bounds,
  given: Tolerance,
) -> Candidate? {
  proved require identical(summary.norm, Norm.of(original.values))
  claim if result is some(found) { is_faithful(found.file, original, bounds) }

  known = round_as_train(original, summary, Bounds { limit: bounds.limit })?.body
  body = try fitting.smallest(original, summary, given, bounds.limit, known)
  candidate = Candidate.of(body, original, summary.norm, bounds)
  if candidate.is_within { candidate } else { none }
}
