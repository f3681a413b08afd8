// Scales a table, and fills the entries that a base needn't fit with values that go with the rest.
// Those are zeros among logarithms, and markers and spikes that are cheaper to correct. Left as
// they are, they'd be noise that a train has to pay for.
//
// The table is factored coarsely, the holes take that train's values, and that's repeated ever more
// finely. Each train has to be too coarse to fit what's still wrong, or it would keep it.
import parallel
import ./accuracy { Limit, Norm }
import ./factoring { Effort }
import ./grouping
import ./markers { Markers }
import ./planner
import ./scaling { Scaling }
import ./selection
import ./summary { Summary }
import ./sweep { Sweep }
import ./train { Train }

// `usual` stands in for a value that can't be scaled. The nearest that a result could be to it
// stands in for the `dropped` markers.
pub fn scaled(original: Sweep, scaled_by: Scaling, usual: F64, dropped: Markers? = none) -> Sweep {
  stand_in = dropped.map(known => usual.clamp(known.low, known.high)) else usual
  var values = List.filled(original.values.size, 0.0)
  values.parallel_chunks(grouping.piece_entries, (first, edit part) => {
    for i, own in original.values[first..][..part.size] {
      value = if markers.is_among(dropped, own) { stand_in } else { own }
      part[i] =
        scaled_by.scaled(if value == 0.0 and scaled_by.drops_signs() { usual } else { value })
    }
  })

  Sweep { axes: original.axes, values }
}

// Which spikes are holes. Crowded ones are sought with a lower bar, which can take in real results.
pub type Spikes = kept | sparse | crowded

// A table whose holes are to be good to about `reach`, once it's scaled.
pub data Filling {
  original: read Sweep,
  scaled_by: Scaling,
  reach: F64,
  effort: Effort,
  spikes: Spikes,
  dropped: Markers? = none,
}

// A few holes take under ten rounds. Four in five entries, or a whole region, may take them all.
const max_rounds = 60

// A round's error is at least this many times what the last one moved, since more is still wrong.
const margin = 3.0

// An entry is a spike if it's this many times a round's error from that round's train.
const spike_height = 12.0

// In a table this small, a train can take in many spikes, and then hides that they're there.
const max_hiding_entries = 1 << 17

// `table` starts as `scaled` gives it. This stops early if it no longer factors within the effort,
// and returns whether it may have left crowded spikes in.
pub fn Filling.fill(self, edit table: Sweep) -> Bool {
  sample = summary.sorted_sample(table.values)
  (wide, narrow) = (summary.bulk_of(sample), summary.bulk_of(sample, one_in: 64))
  if @spikes is not :kept {
    flatten_far_values(edit table.values, if @spikes is :crowded { narrow } else { wide })
  }

  // A spike has to be seen in some round before it's strong enough for a train to fit.
  max_gain = if @spikes is :kept { 8.0 } else { 2.0 }
  var rms = F64.infinity(), furthest = F64.max_value()
  may_hide = table.values.size <= max_hiding_entries
  has_wide_tails = wide.1 - wide.0 > 2.0 * (narrow.1 - narrow.0)
  var may_be_crowded = has_wide_tails
  for _ in 0..max_rounds {
    now = Summary.of(table.values)
    rms = min(rms, now.high / 8.0 - now.low / 8.0)
    limit = Limit.of(min(rms / now.norm.rms(table.values.size), 0.9)) else break
    planned = planner.plan_train_within(table, now, limit, @effort) else break
    plan = planned.factored.plan_trimmed((planned.allowance - planned.factored.lost) / 4.0)
    bytes = planned.factored.encode(plan)
    stored = train.decode(bytes, table.axes.lengths()) else panic("a new train is well formed")

    // Spikes that are just under the bar can be most of this round's error. The next round would
    // have to fit them, so they're taken now.
    is_last_chance = @spikes is :crowded and 5.0 * planned.factored.lost > planned.allowance
    height = if is_last_chance { spike_height / 2.0 } else { spike_height }
    if @spikes is not :kept { furthest = min(furthest, max(height * rms, 2.0 * @reach)) }

    (moved, near_misses) = @refill(edit table, stored, furthest)
    if rms < @reach / 4.0 { return may_hide and has_wide_tails }

    may_be_crowded = may_hide or 8192 * near_misses > table.values.size
    rms = (margin * moved).clamp(rms / max_gain, rms)
  }

  may_be_crowded
}

// Even the coarsest train would fit a spike that outweighs the rest of the table.
fn flatten_far_values(edit values: [F64], bulk: (F64, F64)) {
  (low, high) = bulk
  for edit value in values { value = value.clamp(low - (high - low), high + (high - low)) }
}

// Gives the train's value to each dropped marker, and each entry that's further from it than
// `furthest`, as the logarithm of zero always is. Returns how far that moved the table, as a root
// mean square, and how many other entries were over half as far.
fn Filling.refill(self, edit table: Sweep, from: Train, furthest: F64) -> (F64, Int) {
  lengths = table.axes.lengths()
  pieces = selection.whole(lengths).pieces(grouping.piece_entries)
  both = from.halves(selection.whole(lengths))
  starts = List.filled_by(pieces.count(), k => pieces.at(k).first_entry(lengths))
  parts = parallel.map_parts(edit table.values, starts + [table.values.size], (k, edit part) => {
    var moved = Norm.zero(), near_misses = 0, at = 0, block = [0.0; grouping.block_size]
    both.each_block(pieces.at(k), found => {
      edit filled = block[..found.size]
      for i, value in @original.values[starts[k] + at..][..found.size] {
        own = @scaled_by.scaled(value)
        miss = (own - found[i]).abs()
        is_hole = miss > furthest or markers.is_among(@dropped, value)
        near_misses += Int((furthest < 2.0 * miss) & (miss <= furthest))
        filled[i] = if not is_hole {
          own
        } else if found[i].is_finite() {
          found[i]
        } else {
          part[at + i]
        }
      }

      moved.add(Norm.of_differences(filled, part[at..][..found.size]))
      part[at..][..found.size].copy_from(filled)
      at += found.size
    })

    (moved, near_misses)
  })

  (Norm.of_parts(parts.map(part => part.0)).rms(table.values.size), parts.sum(part => part.1))
}
