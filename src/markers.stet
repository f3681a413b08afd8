// Finds a table's markers: values that stand for a failed run, as -9999 or 1e20 may, and so don't
// go with its results. A wrong guess can cost time or space, but never accuracy.
//
// These have nothing to do with marks.stet, which is how a file lists its corrections.
import parallel
import ./grouping

// The results are from `low` to `high`. `main` is a marker, and the commonest if one is over half.
pub data Markers { low: F64, high: F64, main: F64 }

pub inline fn is_among(markers: Markers?, value: F64) -> Bool {
  markers is some(known) and (value < known.low or value > known.high or value == known.main)
}

// Far values come first, and only without those is a near one looked for. `sample` is sorted.
pub fn find(values: [F64], sample: [F64]) -> Markers? {
  // Each value counts once here, since a marker may fill most of the table.
  ties = sample.chunks_by(value => value).list()
  middle = (ties.size - 1) / 2
  center = ties.map(tie => tie[0]).sorted_by(value => value.abs())[middle]
  distances = ties.map(tie => (tie[0] - center).abs()).sorted()
  first = octave_of(distances[max(middle, ties.size - 1 - max_kinds)])
  if octave_before_gap(values, center, first) is some(last) {
    return told_by(values, value => octave_of(value - center) > last)
  }

  repeated = try oddly_repeated(ties, sample.size)
  told_by(values, value => value == repeated)
}

// If a sample has more far values than this that all differ, they're results.
const max_kinds = 64

// This many empty octaves set far values apart, which are then 8 to 16 times as far out as any.
const gap_octaves = 3

const octave_count = 2048

// Returns the exponent's bits, which rise with the magnitude.
inline fn octave_of(number: F64) -> Int { Int(number.bits() >> 52) % octave_count }

// Goes out from the center, starting at the octave `first`, until a gap has a value beyond it.
fn octave_before_gap(values: [F64], center: F64, first: Int) -> Int? {
  parts = parallel.map(values.chunks(grouping.piece_entries).list(), chunk => {
    var is_seen = [false; octave_count]
    for value in chunk { is_seen[octave_of(value - center)] = true }
    is_seen
  })

  var last = first
  for octave in first + 1..octave_count {
    if not parts.any(is_seen => is_seen[octave]) { continue }
    if octave - last > gap_octaves { return last }
    last = octave
  }

  none
}

// A marker that's near the results, such as 0 or -1, shows by being repeated. It's four times as
// common as any of them, or it's at an end, with a gap of half their range. A value that's over a
// sixteenth of the sample is more likely a plateau.
fn oddly_repeated(ties: [[F64]], sample_size: Size) -> F64? {
  [.., second, commonest] = ties.sorted_by(tie => tie.size) else return none
  (lowest, highest) = (ties[0], ties[ties.size - 1])
  third = highest[0] / 3.0 - lowest[0] / 3.0
  [
    (commonest, commonest.size >= 4 * second.size),
    (lowest, ties[1][0] - lowest[0] > third),
    (highest, highest[0] - ties[ties.size - 2][0] > third),
  ].first_where(((tie, stands_out)) => stands_out and 4 <= tie.size <= sample_size / 16)?.0[0]
}

// The table has to have both a marker and a result.
fn told_by(values: [F64], is_marker: fn(F64) -> Bool) -> Markers {
  var found = Markers { low: F64.infinity(), high: -F64.infinity(), main: 0.0 }, lead = 0
  for value in values {
    if is_marker(value) {
      // This is Boyer and Moore's majority vote.
      if lead == 0 { found.main = value }
      lead += if value == found.main { 1 } else { -1 }
    } else {
      if value < found.low { found.low = value }
      if value > found.high { found.high = value }
    }
  }

  found
}
