// Searches for the smallest body that keeps a tolerance.
//
// Corrections can make any base keep it, so this only has to weigh sizes. A finer base is larger
// and needs fewer corrections.
import ./accuracy { Limit }
import ./archive { EncodedBody }
import ./contest { Contest }
import ./corrections { Draft }
import ./factoring { Effort }
import ./fields { Width }
import ./holes { Filling, Spikes }
import ./plain { Grid }
import ./planner { Planned }
import ./scaling { Scaling }
import ./summary { Summary, bulk_of, sorted_sample }
import ./survey { Survey }
import ./sweep { Sweep }
import ./tolerance { Tolerance }

type Search {
  survey: read Survey,
  contest: Contest,
  may_have_more_spikes: Bool = false,  // As the latest filling said.
}

// The table that a base is fitted to. Most of its values may be off by about `reach`, and no rung
// is coarser than `top`. A base is corrected from each of the blank drafts in turn, until it meets
// the limit. That takes `fixed_size` bytes or more, whatever the base.
type Target {
  table: read Sweep,
  summary: read Summary,
  reach: F64,
  top: F64,
  blanks: List<Draft>,
  signs: [u8],
  fixed_size: Int,
}

// Returns none unless it finds a body that's smaller than the plain one. `known` is a train to try.
pub fn smallest(
  original: Sweep,
  summary: Summary,
  given: Tolerance,
  limit: Limit?,
  known: EncodedBody?,
) -> EncodedBody? {
  survey = Survey.of(original, summary, given, limit)
  var search = Search { survey, contest: Contest(survey) }
  if known is some(train) {
    _ = search.contest.consider(train, survey.blanks(:linear), [])
  }

  search.try_scalings(survey.scalings)
  search.try_without_spikes(survey.scalings[0])
  search.contest.best
}

// What a base is fitted to. A quick pass is a whole one that gives up unless its first rung works.
table Pass               | spikes: Spikes {
  whole                  | :kept
  quick                  | :kept
  without_markers        | :kept
  without_spikes         | :sparse
  without_crowded_spikes | :crowded
}

// Markers cost least in the train, if they're in a block and not too large for its floats. Where
// that isn't so, trying it is slow until there's a small body to beat.
fn Search.try_scalings(edit self, scalings: [Scaling]) {
  var waiting = scalings.list()
  if @survey.markers is not none {
    waiting.retain(scaled_by => not @try_scaling(scaled_by, :quick))
    for scaled_by in scalings { _ = @try_scaling(scaled_by, :without_markers) }
  }

  for scaled_by in waiting { _ = @try_scaling(scaled_by, :whole) }
}

// Crowded spikes can make the wrong scaling win, so they're sought in the likeliest.
fn Search.try_without_spikes(edit self, likeliest: Scaling) {
  _ = @try_scaling(@contest.winner, :without_spikes)
  if @may_have_more_spikes and 16 * @contest.size > @survey.original.values.size {
    _ = @try_scaling(likeliest, :without_crowded_spikes)
  }
}

// Returns false if a quick pass gave up.
fn Search.try_scaling(edit self, scaled_by: Scaling, pass: Pass) -> Bool {
  (original, spikes) = (@survey.original, pass.spikes)
  reach = @survey.reach_in(scaled_by)
  blanks =
    @survey.blanks(scaled_by, if pass is :whole | :quick { none } else { @survey.markers?.main })

  // A train's floats can't hold both the results and a marker that's this much larger.
  is_too_large = scaled_by is :linear and reach < 1e-13 * @survey.summary.norm.largest
  drops_markers = pass is :without_markers or (spikes is not :kept and is_too_large)
  dropped = if drops_markers { @survey.markers } else { none }
  signs = corrections.signs_of(original.values, scaled_by)
  fixed_size = signs.size + if drops_markers { @survey.markers_size } else { 0 }
  if not @may_save(fixed_size, spikes) { return true }

  if scaled_by is :linear and spikes is :kept and dropped is none {
    top = @top_for(@survey.summary, scaled_by, reach)
    target = Target {
      table: original,
      summary: @survey.summary,
      reach,
      top,
      blanks,
      signs,
      fixed_size,
    }

    return @try_bases(target, pass)
  }

  var table = holes.scaled(original, scaled_by, @survey.usual, dropped)
  has_zeros = scaled_by.drops_signs() and original.values.has(0.0)
  if reach > 0.0 and (spikes is not :kept or dropped is not none or has_zeros) {
    filling = Filling { original, scaled_by, reach, effort: @quick_effort(), spikes, dropped }
    @may_have_more_spikes = filling.fill(edit table)
  }

  // With no spikes and no body to beat, this would only repeat the whole pass.
  if spikes is not :kept and @contest.best is none and table.values == original.values {
    return true
  }

  summary = Summary.of(table.values)
  top = @top_for(summary, scaled_by, reach)
  @try_bases(Target { table, summary, reach, top, blanks, signs, fixed_size }, pass)
}

// A base that's further off than the results are apart is no use, however large the markers are.
fn Search.top_for(self, summary: Summary, scaled_by: Scaling, reach: F64) -> F64 {
  top = summary.high / 4.0 - summary.low / 4.0
  if scaled_by is :linear and @survey.markers is some(found) {
    return min(top, max(found.high / 4.0 - found.low / 4.0, 16.0 * reach))
  }

  top
}

// Whether a pass has enough to save. Looking for spikes takes seconds in a large table, so there it
// needs more.
fn Search.may_save(self, fixed_size: Int, spikes: Spikes) -> Bool {
  (room, count) = (@contest.size - fixed_size, @survey.original.values.size)
  64 * room > @contest.size and (spikes is :kept or count <= 1 << 21 or 64 * room > count)
}

// Returns the size that a base has to be under, even if it fits every entry that it's meant to.
fn Search.room_in(self, target: Target) -> Int { @contest.size - target.fixed_size }

// Tries grids that cover all of the values, all but the rarest, and just the middle one.
fn Search.try_grids(edit self, target: Target) {
  sample = sorted_sample(target.table.values)
  for (low, high) in [
    (target.summary.low, target.summary.high),
    bulk_of(sample),
    (sample[sample.size / 2], sample[sample.size / 2]),
  ] {
    rounding = plain.Rounding.grid(grid_over(low, high, target.reach) else continue)
    if rounding.codes_size(target.table.values.size) >= @room_in(target) { continue }

    bytes = plain.encode(target.table.values, target.summary.norm, rounding)
    _ = @contest.consider(EncodedBody { method: :plain, bytes }, target.blanks, target.signs)
  }
}

// Returns the narrowest grid that has a point within `reach` of every value from `low` to `high`.
fn grid_over(low: F64, high: F64, reach: F64) -> Grid? {
  (middle, radius) = (low + (high / 2.0 - low / 2.0), high / 2.0 - low / 2.0)
  if radius <= reach { return Grid { width: 0, low: middle, step: 0.0 } }

  width = Width(try (radius / reach).log2().ceil().to_int(0, fields.max_width))
  Grid { width, low: middle - reach * F64(fields.largest_code(width)), step: 2.0 * reach }
}

// The table is factored at root-mean-square errors that are this many times apart.
const rung_ratio = 4.0

// This allows only ranks that are too low to fit noise.
fn Search.quick_effort(self) -> Effort {
  Effort { free_rank: (@survey.original.values.size.isqrt() / 4).clamp(4, 64), max_numbers: 0 }
}

// Once the search is settled, a train may hold no more numbers than this, which takes about a
// second. The time for more grows with the square of the rank.
const max_optional_numbers = 1 << 20

fn Search.full_effort(self) -> Effort {
  most = if @contest.is_settled() { max_optional_numbers } else { @survey.original.values.size }
  Effort {
    ..@quick_effort(),
    max_numbers: min(min(8 * @contest.size, most), @survey.original.values.size),
  }
}

// The quick ones come first, since a small body cuts short the search for the others.
// Returns false if a quick pass gave up.
fn Search.try_bases(edit self, target: Target, pass: Pass) -> Bool {
  top = if pass is :quick { min(target.top, target.reach) } else { target.top }
  first = @climb(target, top, @quick_effort())
  if pass is :quick and first is none { return false }

  @try_grids(target)
  if first is some(rung) {
    @descend(target, rung)
    if @contest.is_settled() { return true }
  }

  // From further off than the middle of the plain table's bits, corrections couldn't halve it.
  middle = 2.0 * target.top.sqrt() * target.reach.sqrt()
  furthest = min(target.top, if @contest.is_settled() { target.reach } else { middle })
  if @climb(target, furthest, @full_effort()) is some(rung) { @descend(target, rung) }
  true
}

// Goes to ever finer rungs, until one that has gained is followed by one that doesn't.
fn Search.descend(edit self, target: Target, first: Rung) {
  var last = first
  while last.finer is some(finer) {
    rung = @try_rung(target, finer, @full_effort()) else break
    if last.has_gained and not rung.has_gained {
      if rung.is_full and target.table.values.size > max_optional_numbers {
        @contest.give_up_on_noise()
      }

      break
    }

    last = rung
  }
}

// Goes from a rung that suits the reach to ever coarser ones, until one has given a train and the
// next isn't promising. Returns the first that gave one.
fn Search.climb(edit self, target: Target, top: F64, effort: Effort) -> Rung? {
  start = target.reach / rung_ratio
  var rms = start, first: Rung? = none
  while 0.0 < rms < top and @may_gain(rms / start) {
    rung = @try_rung(target, rms, effort)
    if first is none { first = rung }
    is_promising = rung is some(tried) and (tried.has_gained or tried.is_full)
    if first is not none and not is_promising { break }
    rms *= rung_ratio
  }

  first
}

// Whether a base that's this many times too coarse could still win. If even a sixteenth of the
// entries needed correcting, each doubling would take a bit for each of those.
fn Search.may_gain(self, coarseness: F64) -> Bool {
  (coarseness.log2() - 2.0) * F64(@survey.original.values.size) / 16.0 < 8.0 * F64(@contest.size)
}

// What came of a rung. A full one needed about as many numbers as the table has entries, so it has
// fitted noise, and a much coarser one may do better. `finer` is the next one down, if that could
// do better.
type Rung { has_gained: Bool, is_full: Bool, finer: F64? }

// Factors the table once, and rounds that ever more finely. Returns none if it gives no train
// that's small enough.
fn Search.try_rung(edit self, target: Target, rms: F64, effort: Effort) -> Rung? {
  count = target.table.values.size
  limit = try Limit.of(rms / target.summary.norm.rms(count))
  planned = try planner.plan_train_within(target.table, target.summary, limit, effort)
  (lost, is_full) = (planned.factored.lost, 4 * planned.number_count > 3 * count)
  var plan = planned.plan, spare = planned.allowance - lost, has_gained = false, halvings = 0
  if plan.size >= @room_in(target) { return none }

  while plan.size < @room_in(target) {
    base = EncodedBody { method: :train, bytes: planned.factored.encode(plan) }
    before = @contest.size
    match @contest.consider(base, target.blanks, target.signs) {
      :flawless => return Rung { has_gained: true, is_full, finer: none }
      :better => has_gained = true
      :worse => {}
    }

    // Four halvings reach the next rung. More go on while they gain, as they do under noise.
    if halvings >= 3 and not @is_worth_halving(before - @contest.size, plan.size) {
      reached = ((lost + spare) / planned.allowance).sqrt()
      return Rung { has_gained, is_full, finer: rms * min(reached, 1.0 / rung_ratio) }
    }

    (spare, halvings) = (spare / 2.0, halvings + 1)
    plan = planned.factored.plan(lost + spare) else break
  }

  Rung { has_gained, is_full, finer: none }
}

// Each halving takes a pass over the table. Once a body is nearly all corrections, the gains only
// dwindle, but a large base's may pick up again.
fn Search.is_worth_halving(self, last_gain: Int, base_size: Int) -> Bool {
  last_gain > 0 and (256 * last_gain >= @contest.size or 1024 * base_size >= @contest.size)
}
