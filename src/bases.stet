// Tries grids and trains as bases for one table.
//
// A finer base is larger and needs fewer corrections. Trains are tried along a ladder, whose rungs
// are the errors that the table is factored at: first up it until one works, and then down.
import ./accuracy { Limit }
import ./archive { EncodedBody }
import ./contest { Contest }
import ./corrections { Draft }
import ./factoring { Effort }
import ./fields { Width }
import ./plain { Grid }
import ./planner
import ./summary { Summary, bulk_of, sorted_sample }
import ./sweep { Sweep }

// The table that a base is fitted to. Most of its values may be off by about `reach`, and no rung
// is coarser than `top`. A base is corrected from each of the blank drafts in turn, until it meets
// the limit. That takes `fixed_size` bytes or more, whatever the base.
pub data Target {
  table: read Sweep,
  summary: read Summary,
  reach: F64,
  top: F64,
  blanks: List<Draft>,
  signs: [u8],
  fixed_size: Int,
}

// The quick ones come first, since a small body cuts short the search for the others.
pub fn Target.try_bases(self, edit contest: Contest) {
  first = @climb(edit contest, @top, quick_effort(@table))
  @go_on_from(edit contest, first)
}

// The same, but this gives up and returns false unless the first rung gives a train.
pub fn Target.try_bases_if_easy(self, edit contest: Contest) -> Bool {
  first = @climb(edit contest, min(@top, @reach), quick_effort(@table)) else return false
  @go_on_from(edit contest, first)
  true
}

// `first` is the rung that gave a train with the quick effort, if any did.
fn Target.go_on_from(self, edit contest: Contest, first: Rung?) {
  @try_grids(edit contest)
  if first is some(rung) {
    @descend(edit contest, rung)
    if contest.is_settled() { return }
  }

  // From further off than the middle of the plain table's bits, corrections couldn't halve it.
  middle = 2.0 * @top.sqrt() * @reach.sqrt()
  furthest = min(@top, if contest.is_settled() { @reach } else { middle })
  if @climb(edit contest, furthest, @full_effort(contest)) is some(rung) {
    @descend(edit contest, rung)
  }
}

// Returns the size that a base has to be under, even if it fits every entry that it's meant to.
fn Target.room_in(self, contest: Contest) -> Int { contest.size - @fixed_size }

// Tries grids that cover all of the values, all but the rarest, and just the middle one.
fn Target.try_grids(self, edit contest: Contest) {
  sample = sorted_sample(@table.values)
  for (low, high) in [
    (@summary.low, @summary.high),
    bulk_of(sample),
    (sample[sample.size / 2], sample[sample.size / 2]),
  ] {
    rounding = plain.Rounding.grid(grid_over(low, high, @reach) else continue)
    if rounding.codes_size(@table.values.size) >= @room_in(contest) { continue }

    bytes = plain.encode(@table.values, @summary.norm, rounding)
    _ = contest.consider(EncodedBody { method: :plain, bytes }, @blanks, @signs)
  }
}

// Returns the narrowest grid that has a point within `reach` of every value from `low` to `high`.
fn grid_over(low: F64, high: F64, reach: F64) -> Grid? {
  (middle, radius) = (low + (high / 2.0 - low / 2.0), high / 2.0 - low / 2.0)
  if radius <= reach { return Grid { width: 0, low: middle, step: 0.0 } }

  width = Width(try (radius / reach).log2().ceil().to_int(0, fields.max_width))
  Grid { width, low: middle - reach * F64(fields.largest_code(width)), step: 2.0 * reach }
}

// This allows only ranks that are too low to fit noise.
pub fn quick_effort(table: Sweep) -> Effort {
  Effort { free_rank: (table.values.size.isqrt() / 4).clamp(4, 64), max_numbers: 0 }
}

// Once the contest is settled, a train may hold no more numbers than this, which takes about a
// second. The time for more grows with the square of the rank.
const max_optional_numbers = 1 << 20

fn Target.full_effort(self, contest: Contest) -> Effort {
  count = @table.values.size
  most = if contest.is_settled() { min(max_optional_numbers, count) } else { count }
  Effort { ..quick_effort(@table), max_numbers: min(8 * contest.size, most) }
}

// The table is factored at root-mean-square errors that are this many times apart.
const rung_ratio = 4.0

// What came of a rung. A full one needed about as many numbers as the table has entries, so it has
// fitted noise, and a much coarser one may do better. `finer` is the next one down, if that could
// do better.
type Rung { has_gained: Bool, is_full: Bool, finer: F64? }

// Goes from a rung that suits the reach to ever coarser ones, until one has given a train and the
// next isn't promising. Returns the first that gave one.
fn Target.climb(self, edit contest: Contest, top: F64, effort: Effort) -> Rung? {
  start = @reach / rung_ratio
  var rms = start, first: Rung? = none
  while 0.0 < rms < top and @may_gain(contest, rms / start) {
    rung = @try_rung(edit contest, rms, effort)
    if first is none { first = rung }
    is_promising = rung is some(tried) and (tried.has_gained or tried.is_full)
    if first is not none and not is_promising { break }
    rms *= rung_ratio
  }

  first
}

// Whether a base that's this many times too coarse could still win. If even a sixteenth of the
// entries needed correcting, each doubling would take a bit for each of those.
fn Target.may_gain(self, contest: Contest, coarseness: F64) -> Bool {
  (coarseness.log2() - 2.0) * F64(@table.values.size) / 16.0 < 8.0 * F64(contest.size)
}

// Goes to ever finer rungs, until one that has gained is followed by one that doesn't.
fn Target.descend(self, edit contest: Contest, first: Rung) {
  var last = first
  while last.finer is some(finer) {
    rung = @try_rung(edit contest, finer, @full_effort(contest)) else break
    if last.has_gained and not rung.has_gained {
      if rung.is_full and @table.values.size > max_optional_numbers { contest.give_up_on_noise() }

      break
    }

    last = rung
  }
}

// Factors the table once, and rounds that ever more finely. Returns none if it gives no train
// that's small enough.
fn Target.try_rung(self, edit contest: Contest, rms: F64, effort: Effort) -> Rung? {
  count = @table.values.size
  limit = try Limit.of(rms / @summary.norm.rms(count))
  planned = try planner.plan_train_within(@table, @summary, limit, effort)
  (lost, is_full) = (planned.factored.lost, 4 * planned.number_count > 3 * count)
  var plan = planned.plan, spare = planned.allowance - lost, has_gained = false, halvings = 0
  if plan.size >= @room_in(contest) { return none }

  while plan.size < @room_in(contest) {
    base = EncodedBody { method: :train, bytes: planned.factored.encode(plan) }
    before = contest.size
    match contest.consider(base, @blanks, @signs) {
      :flawless => return Rung { has_gained: true, is_full, finer: none }
      :better => has_gained = true
      :worse => {}
    }

    // Four halvings reach the next rung. More go on while they gain, as they do under noise.
    if halvings >= 3 and not is_worth_halving(before - contest.size, plan.size, contest.size) {
      reached = ((lost + spare) / planned.allowance).sqrt()
      return Rung { has_gained, is_full, finer: rms * min(reached, 1.0 / rung_ratio) }
    }

    (spare, halvings) = (spare / 2.0, halvings + 1)
    plan = planned.factored.plan(lost + spare) else break
  }

  Rung { has_gained, is_full, finer: none }
}

// Each halving takes a pass over the table. Once a body is nearly all corrections, the gains only
// dwindle, but a large base's may pick up again.
fn is_worth_halving(last_gain: Int, base_size: Int, best_size: Int) -> Bool {
  last_gain > 0 and (256 * last_gain >= best_size or 1024 * base_size >= best_size)
}
