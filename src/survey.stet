// What the search for a tolerance works out about a table before it starts. None of it changes.
import ./accuracy { Bounds, Limit }
import ./caps { Caps }
import ./corrections { Draft }
import ./markers { Markers }
import ./plain
import ./scaling { Scaling }
import ./summary { Summary, sorted_sample }
import ./sweep { Sweep }
import ./tolerance { Tolerance }

pub data Survey {
  original: read Sweep,
  summary: read Summary,
  tolerance: Tolerance,
  max_relative: F64,
  caps: Caps?,  // Only a limit needs them.
  usual: F64,   // The usual magnitude of a result.
  markers: Markers?,
  markers_size: Int,  // What it takes to correct the main marker everywhere.
  plain_size: Int,  // The plain body's, if it's a grid. Floats take 16 bytes less than this.
  scalings: List<Scaling>,  // Those that are worth trying, with the likeliest first.
}

pub fn Survey.of(original: Sweep, summary: Summary, given: Tolerance, limit: Limit?) -> Survey {
  (values, bounds) = (original.values[..], Bounds { limit, tolerance: given })
  sample = sorted_sample(values)
  found = markers.find(values, sample)
  magnitudes = sample
    .filter(value => value != 0.0 and not markers.is_among(found, value))
    .map(value => value.abs())
    .sorted()

  Survey {
    original,
    summary,
    tolerance: given,
    max_relative: bounds.max_relative(),
    caps: limit.map(most => Caps.of(values, summary, given, most)),
    usual: median(magnitudes) else summary.norm.largest,
    markers: found,
    markers_size: found.map(each => corrections.size_for_marker(values, each.main)) else 0,
    plain_size: plain.grid_header_size + plain.least_codes_size(values, summary, bounds),
    scalings: scalings_for(given, summary, magnitudes, found),
  }
}

// `magnitudes` is a sorted sample.
fn scalings_for(
  given: Tolerance,
  summary: Summary,
  magnitudes: [F64],
  found: Markers?,
) -> List<Scaling> {
  if given.atol >= given.rtol * summary.norm.largest { return [:linear] }

  count = magnitudes.size
  is_steep = count > 0 and magnitudes[3 * count / 4] > 8.0 * magnitudes[count / 4]
  logarithms = logarithms_for(found, given)
  var scalings: List<Scaling> = if is_steep { [logarithms, :linear] } else { [:linear, logarithms] }

  // Under the knee, atol is most of the tolerance, and logarithms would magnify noise that it
  // allows.
  knee = given.atol / given.rtol
  if knee > 0.0 and (knee + summary.norm.largest).is_finite() {
    scalings.insert(if is_steep { 0 } else { 2 }, scaling.softened_at(knee.log2()))
  }

  scalings
}

// If only markers have the other sign, signs needn't be stored: a knee far under the results leaves
// their logarithms as they are, and takes the markers' through zero. That costs some of a float's
// precision, which the finest tolerances can't spare.
fn logarithms_for(found: Markers?, given: Tolerance) -> Scaling {
  Markers { low, high, main } = found else return :logarithmic
  knee = (if main < 0.0 { low } else { -high }) / 1024.0
  if knee >= 1e-300 and given.rtol >= 1e-11 {
    scaling.softened_at(knee.log2())
  } else {
    :logarithmic
  }
}

fn median(sorted: [F64]) -> F64? { sorted.get(sorted.size / 2) }

// Returns how far a usual result may be off, once it's scaled. A base is aimed at the likely cap,
// since the sure one is only there to fall back on.
pub fn Survey.reach_in(self, scaled_by: Scaling) -> F64 {
  cap = @caps?.likely else F64.max_value()
  if scaled_by is :linear { return min(@tolerance.at(@usual), cap) }
  min(@tolerance.rtol, cap / @usual).log1p() / F64(2).ln()
}

// Returns the empty drafts that a base is corrected from in turn, until it meets the limit. The
// first has no cap. Entries that have the `marker` are stored exactly, if they need correcting.
pub fn Survey.blanks(self, scaled_by: Scaling, marker: F64? = none) -> List<Draft> {
  var blanks = [Draft(@tolerance, marker: marker)].list()
  if @caps is some(both) {
    blanks += [both.likely, both.sure].map(cap => Draft(@tolerance, cap, marker))
  }

  if scaled_by is :linear { return blanks }
  blanks.map(blank => blank.scaled(scaled_by, @reach_in(scaled_by)))
}
