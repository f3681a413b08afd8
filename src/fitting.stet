// Searches for the smallest body that keeps a tolerance.
//
// Corrections can make any base keep it, so this only has to weigh sizes.
import ./accuracy { Limit }
import ./archive { EncodedBody }
import ./bases { Target }
import ./contest { Contest }
import ./corrections
import ./crowding
import ./holes { Filling, Spikes }
import ./scaling { Scaling }
import ./summary { Summary }
import ./survey { Survey }
import ./sweep { Sweep }
import ./tolerance { Tolerance }

type Search {
  survey: read Survey,
  contest: Contest,
  may_have_more_spikes: Bool = false,  // As the latest filling said.
}

// Returns none unless it finds a body that's smaller than the plain one. `known` is a train to try.
pub fn smallest(
  original: Sweep,
  summary: Summary,
  given: Tolerance,
  limit: Limit?,
  known: EncodedBody?,
) -> EncodedBody? {
  survey = Survey.of(original, summary, given, limit)
  var search = Search { survey, contest: Contest(survey) }
  if known is some(train) {
    _ = search.contest.consider(train, survey.blanks(:linear), [])
  }

  search.try_scalings(survey.scalings)
  search.try_without_spikes(survey.scalings[0])
  search.contest.best
}

// What a base is fitted to. A quick pass is a whole one that gives up unless its first rung works.
table Pass               | spikes: Spikes {
  whole                  | :kept
  quick                  | :kept
  without_markers        | :kept
  without_spikes         | :sparse
  without_crowded_spikes | :crowded
}

// Markers cost least in the train, if they're in a block and not too large for its floats. Where
// that isn't so, trying it is slow until there's a small body to beat.
fn Search.try_scalings(edit self, scalings: [Scaling]) {
  var waiting = scalings.list()
  if @survey.markers is not none {
    waiting.retain(scaled_by => not @try_scaling(scaled_by, :quick))
    for scaled_by in scalings { _ = @try_scaling(scaled_by, :without_markers) }
  }

  for scaled_by in waiting { _ = @try_scaling(scaled_by, :whole) }
}

// Crowded spikes can make the wrong scaling win, so they're sought in the likeliest.
fn Search.try_without_spikes(edit self, likeliest: Scaling) {
  _ = @try_scaling(@contest.winner, :without_spikes)
  if @may_have_more_spikes and 16 * @contest.size > @survey.original.values.size {
    _ = @try_scaling(likeliest, :without_crowded_spikes)
  }
}

// Returns false if a quick pass gave up.
fn Search.try_scaling(edit self, scaled_by: Scaling, pass: Pass) -> Bool {
  (original, spikes) = (@survey.original, pass.spikes)
  reach = @survey.reach_in(scaled_by)
  blanks =
    @survey.blanks(scaled_by, if pass is :whole | :quick { none } else { @survey.markers?.main })

  // A train's floats can't hold both the results and a marker that's this much larger.
  is_too_large = scaled_by is :linear and reach < 1e-13 * @survey.summary.norm.largest
  drops_markers = pass is :without_markers or (spikes is not :kept and is_too_large)
  dropped = if drops_markers { @survey.markers } else { none }
  signs = corrections.signs_of(original.values, scaled_by)
  fixed_size = signs.size + if drops_markers { @survey.markers_size } else { 0 }
  if not @may_save(fixed_size, spikes) { return true }

  if scaled_by is :linear and spikes is :kept and dropped is none {
    top = @top_for(@survey.summary, scaled_by, reach)
    target = Target {
      table: original,
      summary: @survey.summary,
      reach,
      top,
      blanks,
      signs,
      fixed_size,
    }

    return @try_bases(target, pass)
  }

  var table = holes.scaled(original, scaled_by, @survey.usual, dropped)
  has_zeros = scaled_by.drops_signs() and original.values.has(0.0)
  if reach > 0.0 and (spikes is not :kept or dropped is not none or has_zeros) {
    filling = Filling {
      original,
      scaled_by,
      reach,
      effort: bases.quick_effort(original),
      spikes,
      dropped,
    }

    had_wide_tails = crowding.has_wide_tails(table.values)
    ending = filling.fill(edit table)
    @may_have_more_spikes = crowding.is_likely(ending, had_wide_tails, table.values.size)
  }

  // With no spikes and no body to beat, this would only repeat the whole pass.
  if spikes is not :kept and @contest.best is none and table.values == original.values {
    return true
  }

  summary = Summary.of(table.values)
  top = @top_for(summary, scaled_by, reach)
  @try_bases(Target { table, summary, reach, top, blanks, signs, fixed_size }, pass)
}

// A base that's further off than the results are apart is no use, however large the markers are.
fn Search.top_for(self, summary: Summary, scaled_by: Scaling, reach: F64) -> F64 {
  top = summary.high / 4.0 - summary.low / 4.0
  if scaled_by is :linear and @survey.markers is some(found) {
    return min(top, max(found.high / 4.0 - found.low / 4.0, 16.0 * reach))
  }

  top
}

// Whether a pass has enough to save. Looking for spikes takes seconds in a large table, so there it
// needs more.
fn Search.may_save(self, fixed_size: Int, spikes: Spikes) -> Bool {
  (room, count) = (@contest.size - fixed_size, @survey.original.values.size)
  64 * room > @contest.size and (spikes is :kept or count <= 1 << 21 or 64 * room > count)
}

// Returns false if a quick pass gave up.
fn Search.try_bases(edit self, target: Target, pass: Pass) -> Bool {
  if pass is :quick { return target.try_bases_if_easy(edit @contest) }
  target.try_bases(edit @contest)
  true
}
