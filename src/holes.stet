// Fills the entries that a base needn't fit, such as zeros among logarithms, with values that go
// with the rest. Any others would be noise, which a train has to pay for.
//
// The table is factored coarsely, the holes take that train's values, and that's repeated ever more
// finely. Each train has to be too coarse to fit what's still wrong in the holes, or it would keep
// it.
import parallel
import ./accuracy { Limit, Norm }
import ./factoring { Effort }
import ./planner
import ./selection
import ./summary { Summary }
import ./sweep { Sweep }
import ./train { Train }

// A few holes take under ten rounds. Four in five entries, or a whole region, may take them all.
const max_rounds = 60

// A round's error is at least this many times what the last one moved, since more is still wrong.
const margin = 3.0

// The holes have to start within the range of the other values. It stops once they're good to about
// `reach`, or the table no longer factors within the effort.
pub fn fill(edit table: Sweep, is_hole: [Bool], reach: F64, effort: Effort) {
  var summary = Summary.of(table.values), rms = summary.high / 8.0 - summary.low / 8.0
  for _ in 0..max_rounds {
    limit = Limit.of(min(rms / summary.norm.rms(table.values.size), 0.9)) else return
    planned = planner.plan_train_within(table, summary, limit, effort) else return
    plan = planned.factored.plan_trimmed((planned.allowance - planned.factored.lost) / 4.0)
    bytes = planned.factored.encode(plan)
    stored = train.decode(bytes, table.axes.lengths()) else panic("a new train is well formed")
    moved = refill(edit table, is_hole, stored)
    if rms < reach / 4.0 { return }

    rms = (margin * moved).clamp(rms / 8.0, rms)
    summary = Summary.of(table.values)
  }
}

// Returns how far that moved the table, as a root mean square.
fn refill(edit table: Sweep, is_hole: [Bool], from: Train) -> F64 {
  lengths = table.axes.lengths()
  pieces = selection.whole(lengths).pieces(selection.piece_entries)
  both = from.halves(selection.whole(lengths))
  starts = List.filled_by(pieces.count(), k => pieces.at(k).first_entry(lengths))
  norms = parallel.map_parts(edit table.values, starts + [table.values.size], (k, edit part) => {
    var moved = Norm.zero(), at = 0, block = [0.0; selection.block_size]
    both.each_block(pieces.at(k), found => {
      edit filled = block[..found.size]
      for i, value in found {
        filled[i] = if is_hole[starts[k] + at + i] { value } else { part[at + i] }
      }

      moved.add(Norm.of_differences(filled, part[at..][..found.size]))
      part[at..][..found.size].copy_from(filled)
      at += found.size
    })

    moved
  })

  Norm.of_parts(norms).rms(table.values.size)
}
