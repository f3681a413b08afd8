// Guesses whether a filling has left crowded spikes in a table, so that another look may pay. A
// wrong guess can cost time or space, but never accuracy.
import ./holes { Ending }
import ./summary

// Whether all but the rarest values spread over twice as far as all but one in 64 at each end do.
pub fn has_wide_tails(values: [F64]) -> Bool {
  sample = summary.sorted_sample(values)
  (wide, narrow) = (summary.bulk_of(sample), summary.bulk_of(sample, one_in: 64))
  wide.1 - wide.0 > 2.0 * (narrow.1 - narrow.0)
}

// In a table this small, a train can take in many spikes, and then hides that they're there.
const max_hiding_entries = 1 << 17

// Near misses are a sign if there's more than one in this many entries.
const entries_per_near_miss = 8192

// `had_wide_tails` is of the table as it was before the filling.
pub fn is_likely(ending: Ending, had_wide_tails: Bool, entry_count: Size) -> Bool {
  may_hide = entry_count <= max_hiding_entries
  match ending {
    :finished => may_hide and had_wide_tails
    :never_began => had_wide_tails
    :stopped_short(near_misses) => may_hide or entries_per_near_miss * near_misses > entry_count
  }
}
