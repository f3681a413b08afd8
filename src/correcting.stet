// Works out the corrections that a base needs. A base may be turned down on a sample, but it's only
// accepted once it has been corrected in full.
import math
import parallel
import random
import ./accuracy { Accuracy, Norm }
import ./archive { EncodedBody, Reader }
import ./corrections { Draft }
import ./grouping
import ./selection { Selection }
import ./sweep { Sweep }

// Returns a base's corrections and the error that they leave, or none once they fill the room.
// `norm` is the original's.
pub fn correct(
  base: EncodedBody,
  blank: Draft,
  room: Int,
  original: Sweep,
  norm: Norm,
) -> (Draft, Accuracy)? {
  (lengths, values) = (original.axes.lengths(), original.values[..])
  body = archive.decode_body(original.axes, base.method, base.bytes) else panic("it's well formed")
  reader = body.reader(lengths, selection.whole(lengths))
  if sample_overflows(original, reader, blank, room) { return none }

  pieces = selection.whole(lengths).pieces(grouping.piece_entries)
  var all = copy blank, differences = Norm.zero(), done = 0
  while done < pieces.count() {
    left = room - all.size()
    batch = parallel.filled_by(min(max(done, 4), pieces.count() - done), k => {
      correct_piece(original, reader, pieces.at(done + k), blank, left)
    })

    done += batch.size
    for (draft, sum) in take batch {
      all.append(draft)
      differences.add(sum)
    }

    if all.size() >= room { return none }
  }

  (all, Accuracy.of(differences, norm, values.size))
}

// Stops short once the corrections fill the room.
fn correct_piece(
  original: Sweep,
  reader: Reader,
  piece: Selection,
  blank: Draft,
  room: Int,
) -> (Draft, Norm) {
  var draft = copy blank, sum = Norm.zero(), at = piece.first_entry(original.axes.lengths())
  var block = [0.0; grouping.block_size]
  reader.each_block(piece, from_base => if draft.size() < room {
    edit found = block[..from_base.size]
    values = original.values[at..][..found.size]
    draft.add(at, from_base, values, edit found)
    sum.add(Norm.of_differences(found, values))
    at += found.size
  })

  (draft, sum)
}

// About the most that a piece's corrections take by themselves, and wouldn't among the others.
const piece_overhead = 100

// Whether a sixteenth of a large table shows, by three standard errors, that the corrections
// wouldn't fit.
fn sample_overflows(original: Sweep, reader: Reader, blank: Draft, room: Int) -> Bool {
  pieces = selection.whole(original.axes.lengths()).pieces(1 << 15)
  count = pieces.count() / 16
  if count < 16 { return false }

  var rng = random.new(1)
  sizes = parallel.map(List.filled_by(count, k => 16 * k + rng.below(16)), index => {
    (draft, _) = correct_piece(original, reader, pieces.at(index), blank, room)
    F64(draft.finish([]).size - piece_overhead)
  })

  mean = math.sum(sizes) / F64(count)
  standard_error = math.sum_of(sizes, size => (size - mean) * (size - mean)).sqrt() / F64(count - 1)
  (mean - 3.0 * standard_error) * F64(pieces.count()) >= F64(room)
}
