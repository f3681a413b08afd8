// Chooses the bit widths for a core's cells, at a given unit.
//
// A fiber is one cell's numbers at every position along the axis, which share a width. Each gets
// the width that pays for itself. The fibers of neighboring columns are worked on side by side.
import parallel
import ./factoring { Core }
import ./fields { Width }
import ./layout { CoreLayout, Scale }
import ./matrix { Matrix }
import ./train

const group_size = matrix.panel_width

type Lanes = [F64; group_size]

pub type Fibers {
  axis: Size,
  pub readonly core: Core,
  scales: List<Scale>,
  // What a step is in each column's cells, at a unit of 1. It's 1 but for the scale's rounding.
  steps: List<F64>,
  column_tops: List<F64>,  // Each column's largest size, in those steps.
  every: Int,              // One position in this many is enough for an estimate.
  // The sum of the squares of each row of fibers.
  row_squares: List<F64>,
  // Each fiber's largest size, which decides its width. It's empty unless positions are skipped.
  tops: List<F64>,
}

pub fn Fibers.of(take core: Core, axis: Size) -> Fibers {
  scales = core.strengths.map(strength => {
    quarters = (-4.0 * strength.log2()).round().to_int() else panic("a strength is positive")
    Scale(quarters)
  })

  steps = List.filled_by(scales.size, b => core.strengths[b] * layout.step_of(1.0, scales[b]))
  row_squares = core.cells.cells.chunks(core.length * steps.size).map(row => matrix.squares(row))
  every = sampling_stride(core)
  tops = if every > 1 { tops_of(core) } else { List<F64>() }
  column_tops = column_tops_of(core.cells, steps)
  Fibers { axis, core, scales, steps, column_tops, every, row_squares, tops }
}

simd fn column_tops_of(cells: Matrix, steps: [F64]) -> List<F64> {
  var tops = List.filled(cells.columns, 0.0)
  for i in 0..cells.rows {
    row = cells.row(i)[..tops.size]
    for b in 0..tops.size {
      tops[b] = if row[b].abs() > tops[b] { row[b].abs() } else { tops[b] }
    }
  }

  List.filled_by(tops.size, b => tops[b] / steps[b])
}

// In a large train at a fine limit, the strongest columns are more steps than the widest width can
// reach. Returns the power of two that such a column's step is multiplied by, and 1 for any other.
inline fn stretch_for(column_top: F64, unit: F64) -> F64 {
  over = column_top / (unit * largest_peak)
  if over > 1.0 { F64.from_bits(over.bits() >> 52 << 52) } else { 1.0 }
}

fn tops_of(core: Core) -> List<F64> {
  var tops = List.filled(core.cells.cells.size / core.length, 0.0)
  for i in 0..core.cells.rows {
    cells = core.cells.row(i)
    for b, edit top in tops.chunk(i / core.length, cells.size) { top = max(top, cells[b].abs()) }
  }

  tops
}

// A long axis is estimated from about this many of its positions.
const max_positions = 4096

// Returns 1 unless such a sample has its share of each fiber's squares. It wouldn't with spikes.
fn sampling_stride(core: Core) -> Int {
  every = (core.length / max_positions) | 1
  if every == 1 { return 1 }

  columns = core.cells.columns
  for cells in core.cells.cells.chunks(core.length * columns) {
    for b in 0..columns {
      var all = 0.0, sampled = 0.0
      for at in b..cells.size by columns { all += cells[at] * cells[at] }
      for at in b..cells.size by columns * every { sampled += cells[at] * cells[at] }
      if (sampled * F64(every) - all).abs() > 0.25 * all { return 1 }
    }
  }

  every
}

// The error of rounding some fibers, in units squared, and about how many bits they and their
// widths take.
pub data Cost { error: F64 = 0.0, bits: F64 = 0.0 }

pub fn Cost.add(edit self, other: Cost, weight: F64 = 1.0) {
  @error += weight * other.error
  @bits += weight * other.bits
}

// A core with more numbers than this is estimated from some of its rows.
const max_sampled = 1 << 15

// Estimates the cost of the core, trimmed to these ranks. A few strong rows can have nearly all of
// it, so a row only stands for a run of others that are about its size.
pub fn Fibers.estimate(self, left_rank: Size, right_rank: Size, unit: F64) -> Cost {
  usual = @usual_width(left_rank, right_rank, unit)
  max_run = left_rank.ceil_div(max(max_sampled / (@core.length * right_rank), 8))
  per_position = F64(@core.length) / F64(@core.length / @every)
  var cost = Cost {}, widths = List.filled(right_rank, u8(0)), first = 0
  while first < left_rank {
    run = count_alike(@row_squares[first..left_rank].first_items(max_run))
    cost.add(@round_row(first + run / 2, unit, usual, edit widths, @every), F64(run) * per_position)
    first += run
  }

  cost
}

// Counts the leading rows that are from half to twice the first one's size, given their squares.
fn count_alike(squares: [F64]) -> Size {
  squares.find_where(each => 4.0 * each < squares[0] or each > 4.0 * squares[0]) else squares.size
}

// Returns the layout of the core, trimmed to these ranks, and its cost.
pub fn Fibers.round(self, left_rank: Size, right_rank: Size, unit: F64) -> (CoreLayout, Cost) {
  usual = @usual_width(left_rank, right_rank, unit)
  job_rows = max_sampled.ceil_div(@core.length * right_rank)
  bounds =
    List.filled_by(left_rank.ceil_div(job_rows) + 1, k => min(k * job_rows, left_rank) * right_rank)
  var widths = List.filled(left_rank * right_rank, u8(0)), total = Cost {}
  costs = parallel.map_parts(edit widths, bounds, (job, edit part) => {
    var cost = Cost {}
    for i in 0..part.size / right_rank {
      cost.add(@round_row(job * job_rows + i, unit, usual, edit part.chunk(i, right_rank)))
    }

    cost
  })

  for cost in costs { total.add(cost) }
  scales = List.filled_by(right_rank, b => {
    doublings = stretch_for(@column_tops[b], unit).frexp().1 - 1
    Scale(@scales[b] + 4 * doublings)
  })

  (CoreLayout { axis: @axis, length: @core.length, left_rank, scales, widths }, total)
}

// A large core of noise has much the same width everywhere. Keeping to that one saves the bits that
// would tell its cells apart, and the time to read those.
fn Fibers.usual_width(self, left_rank: Size, right_rank: Size, unit: F64) -> Width? {
  if left_rank * right_rank <= 8192 { return none }

  var widths = List.filled(3 * right_rank, u8(0)), counts = [0; 256]
  for k in 0..3 {
    _ = @round_row((2 * k + 1) * left_rank / 6, unit, none, edit widths.chunk(k, right_rank))
  }

  for width in widths { counts[width] += 1 }

  usual = counts.find_max_by(count => count) else panic("there are counts")
  if usual > 0 and counts[usual] * 5 >= widths.size * 3 { Width(usual) } else { none }
}

// How many bits another width has to save, to be used in place of the usual one.
const bits_to_differ = 20.0

// Rounding leaves an error of 1/12 of a step squared, and a bit changes that at a rate of 2 ln 2.
const error_per_bit = 0.11552453009332421

// Looks at one position in `every`.
simd fn Fibers.round_row(
  self,
  row: Int,
  unit: F64,
  usual: Width?,
  edit widths: [u8],
  every: Int = 1,
) -> Cost {
  (length, stride) = (@core.length / every, @steps.size * every)
  cells = @core.cells.cells[row * @core.length * @steps.size..]
  var cost = Cost {}, previous = -1.0
  for first in 0..widths.size by group_size {
    count = min(group_size, widths.size - first)
    var steps = load(@steps, first)
    column_tops = load(@column_tops, first)
    for j in 0..group_size { steps[j] *= stretch_for(column_tops[j], unit) }

    var group = Group {
      cells: cells[first..],
      length,
      stride,
      per_step: [0.0; group_size],
      weights: [0.0; group_size],
    }

    for j in 0..group_size {
      group.per_step[j] = if j < count { 1.0 / (steps[j] * unit) } else { 0.0 }
      group.weights[j] = if j < count { steps[j] * steps[j] } else { 0.0 }
    }

    tops = if every > 1 { load(@tops, row * @steps.size + first) } else { [0.0; group_size] }
    var choice = group.own_widths(tops)
    if usual is some(width) {
      var widths_here = [0.0; group_size]
      for j in 0..group_size {
        widths_here[j] = if j < count { F64(width) } else { 0.0 }
      }

      errors = group.errors([train.farthest_steps(width) + 0.5; group_size]).0
      group.keep_better(edit choice, widths_here, errors, bits_to_differ)
    }

    if previous < 0.0 { previous = choice.widths[0] }
    bits =
      F64(length) * sum(choice.widths) + F64(count) + change_bits(choice.widths, previous, count)
    for j, edit width in widths[first..][..count] {
      width = u8(choice.widths[j].to_int_clamped(0, 255))
    }

    cost.add(Cost { error: sum(choice.errors), bits })
    previous = choice.widths[count - 1]
  }

  cost
}

// Some fibers side by side. `weights` has the error of being one step off, and a lane that has no
// fiber has zeros.
type Group { cells: [F64], length: Size, stride: Size, per_step: Lanes, weights: Lanes }

type Choice { widths: Lanes, errors: Lanes }

// Returns how many steps from zero the numbers at this position are.
inline fn Group.steps_at(self, position: Int) -> Lanes {
  var lanes = load(@cells, position * @stride)
  for j in 0..group_size { lanes[j] = lanes[j].abs() * @per_step[j] }
  lanes
}

// `known_tops` stands for the positions that the group skips.
inline fn Group.own_widths(self, known_tops: Lanes) -> Choice {
  var peaks = [1.0; group_size]
  var best = Choice { widths: [0.0; group_size], errors: [0.0; group_size] }
  var tops = [0.0; group_size]
  for j in 0..group_size { tops[j] = known_tops[j] * @per_step[j] }
  for position in 0..@length {
    steps = @steps_at(position)
    for j in 0..group_size {
      tops[j] = if steps[j] > tops[j] { steps[j] } else { tops[j] }
    }

    for j in 0..group_size { best.errors[j] = steps[j].mul_add(steps[j], best.errors[j]) }
  }

  // A width of w reaches 2^(w - 1) steps. It may pay to be a bit short, and to clip the peak.
  var narrow = [0.0; group_size], wide = [0.0; group_size]
  for j in 0..group_size {
    peak = if tops[j] < 1.0 { 1.0 } else if tops[j] > largest_peak { largest_peak } else { tops[j] }
    exponent = peak.bits() >> 52
    peaks[j] = F64.from_bits(exponent << 52)
    narrow[j] = F64(i32.wrap(exponent)) - 1022.0
    wide[j] = narrow[j] + 1.0
    best.errors[j] *= @weights[j]
  }

  (narrow_errors, wide_errors) = @errors(peaks)
  @keep_better(edit best, narrow, narrow_errors)
  @keep_better(edit best, wide, wide_errors)
  best
}

// The wider of the two widths for this is the widest that there is.
const largest_peak = F64(1 << (fields.max_width - 2))

inline fn Group.keep_better(
  self,
  edit best: Choice,
  widths: Lanes,
  errors: Lanes,
  bonus_bits: F64 = 0.0,
) {
  price = error_per_bit * F64(@length)
  for j in 0..group_size {
    is_better = errors[j] + price * widths[j] - error_per_bit * bonus_bits
      < best.errors[j] + price * best.widths[j]
    best.widths[j] = if is_better { widths[j] } else { best.widths[j] }
    best.errors[j] = if is_better { errors[j] } else { best.errors[j] }
  }
}

// Returns each fiber's error at the width that has this many steps each way, and at the next.
inline fn Group.errors(self, reaches: Lanes) -> (Lanes, Lanes) {
  var narrow = [0.0; group_size], wide = [0.0; group_size]
  for position in 0..@length {
    steps = @steps_at(position)
    for j in 0..group_size {
      nearest = steps[j].floor() + 0.5
      (near_end, far_end) = (reaches[j] - 0.5, 2.0 * reaches[j] - 0.5)
      narrow_miss = steps[j] - if nearest < near_end { nearest } else { near_end }
      wide_miss = steps[j] - if nearest < far_end { nearest } else { far_end }
      narrow[j] = narrow_miss.mul_add(narrow_miss, narrow[j])
      wide[j] = wide_miss.mul_add(wide_miss, wide[j])
    }
  }

  for j in 0..group_size {
    (narrow[j], wide[j]) = (narrow[j] * @weights[j], wide[j] * @weights[j])
  }

  (narrow, wide)
}

// About how many bits the layout spends on these widths, beyond one for each.
inline fn change_bits(widths: Lanes, previous: F64, count: Int) -> F64 {
  var bits = [0.0; group_size]
  for j in 0..group_size {
    change = (widths[j] - if j == 0 { previous } else { widths[max(j - 1, 0)] }).abs()
    bits[j] = if j >= count or change == 0.0 { 0.0 } else if change == 1.0 { 2.0 } else { 4.0 }
  }

  sum(bits)
}

inline fn sum(lanes: Lanes) -> F64 {
  var eight = [0.0; 8], four = [0.0; 4]
  for j in 0..8 { eight[j] = lanes[j] + lanes[j + 8] }
  for j in 0..4 { four[j] = eight[j] + eight[j + 4] }
  (four[0] + four[2]) + (four[1] + four[3])
}

inline fn load(cells: [F64], at: Int) -> Lanes { matrix.load(cells, at, cells.size - at) }
