// Chooses how to store a table, and checks the finished file against it.
import parallel
import ./accuracy { Accuracy, Limit, Norm }
import ./archive { Body, Method }
import ./plain
import ./selection
import ./sweep { Sweep }

// One way to store the table, and the error that it was measured to have.
type Candidate { method: Method, body: List<u8>, measured: Accuracy }

pub fn pack(original: Sweep, limit: Limit) -> List<u8> {
  best = round_plainly(original, Norm.of(original.values), limit)
  file = archive.encode(original.axes, best.measured, best.method, best.body)
  if not is_faithful(file, original, limit) { panic("the packed file failed its last check") }
  file
}

// Opens the file as a user would, and compares all that it holds with the original.
pub fn is_faithful(file: [u8], original: Sweep, limit: Limit) -> Bool {
  opened = archive.decode(file) catch _ { return false }
  opened.axes == original.axes
    and opened.accuracy.relative <= limit
    and opened.accuracy == measure(opened.body, original, Norm.of(original.values))
}

// Extracts every entry, a piece at a time, and compares it with the original, whose norm is given.
pub fn measure(body: Body, original: Sweep, norm: Norm) -> Accuracy {
  lengths = original.axes.lengths()
  pieces = selection.whole(lengths).pieces(selection.piece_entries)
  norms = parallel.filled_by(pieces.count(), index => {
    piece = pieces.at(index)
    found = body.values(lengths, piece)
    start = piece.first_entry(lengths)
    Norm.of_differences(found, original.values[start..start + found.size])
  })

  var differences = Norm.zero()
  for part in norms { differences.add(part) }
  Accuracy.of(differences, norm, original.values.size)
}

fn Candidate.of(method: Method, take bytes: List<u8>, original: Sweep, norm: Norm) -> Candidate {
  body = archive.decode_body(original.axes, method, bytes) else panic("a new body is well formed")
  measured = measure(body, original, norm)
  Candidate { method, body: bytes, measured }
}

// This ends because the last rounding that `choose` offers is exact.
fn round_plainly(original: Sweep, norm: Norm, limit: Limit) -> Candidate {
  var min_width = 0
  loop {
    rounding = plain.choose(original.values, norm, limit, min_width)
    candidate = Candidate.of(:plain, plain.encode(original.values, norm, rounding), original, norm)
    if candidate.measured.relative <= limit { return candidate }
    min_width = rounding.width() + 1
  }
}
