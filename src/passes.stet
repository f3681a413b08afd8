// One pass of the search for a tolerance. It scales the table, fills in for the entries that a base
// needn't fit, and tries bases for what that leaves. fitting.stet says which passes are made.
import ./bases { Target }
import ./contest { Contest }
import ./corrections
import ./crowding
import ./holes { Filling, Spikes }
import ./markers { Markers }
import ./scaling { Scaling }
import ./summary { Summary }
import ./survey { Survey }
import ./sweep { Sweep }

pub data Pass {
  scaled_by: Scaling,
  markers: Treatment = :kept,
  spikes: Spikes = :kept,
  is_trial: Bool = false,  // A trial gives up unless its first rung gives a train.
}

// Whether markers stay in the table that a base is fitted to. Those that are `kept` are corrected
// as any value is. Otherwise the main one is stored exactly wherever a base misses it.
pub type Treatment = kept | dropped | dropped_if_too_large

pub data Report {
  gave_up: Bool = false,
  may_be_crowded: Bool? = none,  // Whether crowded spikes may be left, if it filled any holes.
}

pub fn Pass.run(self, survey: Survey, edit contest: Contest) -> Report {
  (original, dropped) = (survey.original, @dropped_markers(survey))
  signs = corrections.signs_of(original.values, @scaled_by)
  fixed_size = signs.size + if dropped is none { 0 } else { survey.markers_size }
  if not @may_save(contest.size, fixed_size, original.values.size) { return Report {} }

  if @scaled_by is :linear and @spikes is :kept and dropped is none {
    return @try_bases(@target(survey, original, survey.summary, signs, fixed_size), edit contest)
  }

  var table = holes.scaled(original, @scaled_by, survey.usual, dropped)
  may_be_crowded = @fill_holes(survey, dropped, edit table)

  // If it found no spikes, it would only repeat an earlier pass, which gave nothing.
  if @spikes is not :kept and contest.best is none and table.values == original.values {
    return Report { may_be_crowded }
  }

  summary = Summary.of(table.values)
  report = @try_bases(@target(survey, table, summary, signs, fixed_size), edit contest)
  Report { ..report, may_be_crowded }
}

fn Pass.dropped_markers(self, survey: Survey) -> Markers? {
  match @markers {
    :kept => none
    :dropped => survey.markers
    :dropped_if_too_large => if is_too_large(survey, @scaled_by) { survey.markers } else { none }
  }
}

// Whether a train's floats can't hold both the largest value and the results, to within the reach.
fn is_too_large(survey: Survey, scaled_by: Scaling) -> Bool {
  scaled_by is :linear and survey.reach_in(scaled_by) < 1e-13 * survey.summary.norm.largest
}

// Past this many entries, looking for spikes takes seconds.
const max_quick_spike_entries = 1 << 21

// Whether the pass could save enough to be worth its time, if all but its fixed size came to
// nothing. That's over a 64th of the best body. A slow look for spikes also needs over a bit for
// every eight entries.
fn Pass.may_save(self, best_size: Int, fixed_size: Int, entry_count: Size) -> Bool {
  most_saved = best_size - fixed_size
  is_slow = @spikes is not :kept and entry_count > max_quick_spike_entries
  64 * most_saved > best_size and (not is_slow or 64 * most_saved > entry_count)
}

// Returns whether that may have left crowded spikes in, or none if there's nothing to fill.
fn Pass.fill_holes(self, survey: Survey, dropped: Markers?, edit table: Sweep) -> Bool? {
  (original, reach) = (survey.original, survey.reach_in(@scaled_by))
  has_zeros = @scaled_by.drops_signs() and original.values.has(0.0)
  may_have_holes = @spikes is not :kept or dropped is not none or has_zeros
  if not (may_have_holes and reach > 0.0) { return none }

  had_wide_tails = crowding.has_wide_tails(table.values)
  effort = bases.quick_effort(table)
  filling = Filling { original, scaled_by: @scaled_by, reach, effort, spikes: @spikes, dropped }
  crowding.is_likely(filling.fill(edit table), had_wide_tails, original.values.size)
}

fn Pass.target(
  self,
  survey: Survey,
  table: Sweep,
  summary: Summary,
  signs: [u8],
  fixed_size: Int,
) -> Target {
  reach = survey.reach_in(@scaled_by)
  var top = summary.high / 4.0 - summary.low / 4.0

  // A base that's further off than the results are apart is no use, however large the markers are.
  if @scaled_by is :linear and survey.markers is some(found) {
    top = min(top, max(found.high / 4.0 - found.low / 4.0, 16.0 * reach))
  }

  blanks = survey.blanks(@scaled_by, if @markers is :kept { none } else { survey.markers?.main })
  Target { table, summary, reach, top, blanks, signs, fixed_size }
}

fn Pass.try_bases(self, target: Target, edit contest: Contest) -> Report {
  if @is_trial {
    return Report { gave_up: not target.try_bases_if_easy(edit contest) }
  }

  target.try_bases(edit contest)
  Report {}
}
