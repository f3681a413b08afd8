// Scales a table, and fills the entries that a base needn't fit with values that go with the rest.
// Those are zeros among logarithms, and markers and spikes that are cheaper to correct. Left as
// they are, they'd be noise that a train has to pay for.
//
// The table is factored coarsely, the holes take that train's values, and that's repeated ever more
// finely. Each train has to be too coarse to fit what's still wrong, or it would keep it.
//
// A marker is a value that stands for a failed run. It has nothing to do with marks.stet.
import parallel
import ./accuracy { Limit, Norm }
import ./factoring { Effort }
import ./grouping
import ./markers { Markers }
import ./planner { Planned }
import ./scaling { Scaling }
import ./selection
import ./summary { Summary }
import ./sweep { Sweep }
import ./train { Train }

// `usual` stands in for a value that can't be scaled. The nearest that a result could be to it
// stands in for the `dropped` markers.
pub fn scaled(original: Sweep, scaled_by: Scaling, usual: F64, dropped: Markers? = none) -> Sweep {
  stand_in = dropped.map(known => usual.clamp(known.low, known.high)) else usual
  var values = List.filled(original.values.size, 0.0)
  values.parallel_chunks(grouping.piece_entries, (first, edit part) => {
    for i, own in original.values[first..][..part.size] {
      value = if markers.is_among(dropped, own) { stand_in } else { own }
      part[i] =
        scaled_by.scaled(if value == 0.0 and scaled_by.drops_signs() { usual } else { value })
    }
  })

  Sweep { axes: original.axes, values }
}

// Which spikes are holes. Crowded ones are sought with a lower bar, which can take in real results.
// - `rare_one_in`: values that are far beyond all but one in so many are flattened at the start.
// - `max_gain`: a round is at most this many times finer than the last, since a spike has to be
//   seen in some round before it's strong enough for a train to fit.
// - `height`: an entry is a spike if it's this many times a round's error from that round's train.
// - `last_height`: the same, for a round that's the last chance to see it.
pub table Spikes | rare_one_in: Int? | max_gain: F64 | height: F64? | last_height: F64? {
  kept           | none              | 8.0           | none         | none
  sparse         | 512               | 2.0           | 12.0         | 12.0
  crowded        | 64                | 2.0           | 12.0         | 6.0
}

// A table whose holes are to be good to about `reach`, once it's scaled.
pub data Filling {
  original: read Sweep,
  scaled_by: Scaling,
  reach: F64,
  effort: Effort,
  spikes: Spikes,
  dropped: Markers? = none,
}

// A few holes take under ten rounds. Four in five entries, or a whole region, may take them all.
const max_rounds = 60

// A round's error is at least this many times what the last one moved, since more is still wrong.
const margin = 3.0

// A filling stops short if the table no longer factors within the effort, or the rounds run out. A
// near miss is an entry that was over halfway to being a hole in the last round.
pub type Ending = finished | never_began | stopped_short(near_misses: Int)

// `table` starts as `scaled` gives it.
pub fn Filling.fill(self, edit table: Sweep) -> Ending {
  if @spikes.rare_one_in is some(one_in) { flatten_far_values(edit table.values, one_in) }

  var rms = F64.infinity(), furthest = F64.max_value(), ending = Ending.never_began
  for _ in 0..max_rounds {
    now = Summary.of(table.values)
    rms = min(rms, now.high / 8.0 - now.low / 8.0)
    limit = Limit.of(min(rms / now.norm.rms(table.values.size), 0.9)) else break
    planned = planner.plan_train_within(table, now, limit, @effort) else break
    plan = planned.factored.plan_trimmed((planned.allowance - planned.factored.lost) / 4.0)
    bytes = planned.factored.encode(plan)
    stored = train.decode(bytes, table.axes.lengths()) else panic("a new train is well formed")

    if @spikes.height_in(planned) is some(height) {
      furthest = min(furthest, max(height * rms, 2.0 * @reach))
    }

    (moved, near_misses) = @refill(edit table, stored, furthest)
    if rms < @reach / 4.0 { return :finished }

    ending = :stopped_short(near_misses)
    rms = (margin * moved).clamp(rms / @spikes.max_gain, rms)
  }

  ending
}

// Spikes that are just under the bar can be most of a round's error. The next round would have to
// fit them, so this one is the last chance.
fn Spikes.height_in(self, round: Planned) -> F64? {
  if 5.0 * round.factored.lost > round.allowance { @last_height } else { @height }
}

// Even the coarsest train would fit a spike that outweighs the rest of the table.
fn flatten_far_values(edit values: [F64], one_in: Int) {
  (low, high) = summary.bulk_of(summary.sorted_sample(values), one_in)
  for edit value in values { value = value.clamp(low - (high - low), high + (high - low)) }
}

// Gives the train's value to each dropped marker, and each entry that's further from it than
// `furthest`, as the logarithm of zero always is. Returns how far that moved the table, as a root
// mean square, and how many other entries were over half as far.
fn Filling.refill(self, edit table: Sweep, from: Train, furthest: F64) -> (F64, Int) {
  lengths = table.axes.lengths()
  pieces = selection.whole(lengths).pieces(grouping.piece_entries)
  both = from.halves(selection.whole(lengths))
  starts = List.filled_by(pieces.count(), k => pieces.at(k).first_entry(lengths))
  parts = parallel.map_parts(edit table.values, starts + [table.values.size], (k, edit part) => {
    var moved = Norm.zero(), near_misses = 0, at = 0, block = [0.0; grouping.block_size]
    both.each_block(pieces.at(k), found => {
      edit filled = block[..found.size]
      for i, value in @original.values[starts[k] + at..][..found.size] {
        own = @scaled_by.scaled(value)
        miss = (own - found[i]).abs()
        is_hole = miss > furthest or markers.is_among(@dropped, value)
        near_misses += Int((furthest < 2.0 * miss) & (miss <= furthest))
        filled[i] = if not is_hole {
          own
        } else if found[i].is_finite() {
          found[i]
        } else {
          part[at + i]
        }
      }

      moved.add(Norm.of_differences(filled, part[at..][..found.size]))
      part[at..][..found.size].copy_from(filled)
      at += found.size
    })

    (moved, near_misses)
  })

  (Norm.of_parts(parts.map(part => part.0)).rms(table.values.size), parts.sum(part => part.1))
}
