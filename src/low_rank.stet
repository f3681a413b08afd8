// Splits a large matrix into a product of two thin ones, in time that grows with their rank.
//
// It finds a block of strong directions in a sample of the rows, projects every row on them, and
// repeats with the rows that have the most left. What's left is measured and not estimated, so bad
// luck can only raise the rank.
import math
import parallel
import random
import ./coarse { Coarse }
import ./eigen { Eigen }
import ./forecast
import ./matrix { Matrix }
import ./noise
import ./orthogonal
import ./remainder { Remainder }
import ./view { View }

// Each of the errors is a sum of squares.
pub data Goal {
  negligible: F64,  // There's no point in getting below this.
  allowed: F64,     // It has to get below this.
  max_rank: Int,
  // Whether the matrix is a factor of another, and so holds little to spare.
  is_half: Bool = false,
  // Whether the two factors are the whole train, so that each column's cells share a width.
  is_train: Bool = false,
}

// The matrix is `weights * basis'`, apart from an error of `lost`. The basis has orthonormal
// columns. Those of the weights have `strengths` for lengths. They're orthogonal and the strongest
// come first, except among the ones for noise, where that would gain next to nothing.
pub data Split {
  weights: Matrix,
  basis: Matrix,
  strengths: List<F64>,
  lost: F64,
  has_noise: Bool = false,
}

// Why there's no split: it would take more than the goal's rank, perhaps because of noise.
pub type Cause = rank | noise

// `bits` is about what the split would take if it had any rank that it needs.
pub data Stop { cause: Cause, bits: F64? }

// A matrix with no more columns than this is decomposed whole.
const max_narrow = 128

pub fn split_matrix(take whole: Matrix, goal: Goal) -> Split fails Stop {
  if whole.columns <= max_narrow {
    found = turned(whole, Matrix.identity(whole.columns), 0.0, goal) catch cause {
      fail Stop { cause, bits: none }
    }

    return without_noise(found, goal)
  }

  match take search(View.of(whole), goal) {
    :part(found) => without_noise(found, goal)
    :all(strong) => completed(whole, strong, goal)
  }
}

pub fn split(of: View, goal: Goal) -> Split fails Stop {
  if of.columns() <= max_narrow { return split_matrix(of.to_matrix(), goal) }

  match take search(of, goal) {
    :part(found) => without_noise(found, goal)
    :all(strong) => completed(of.to_matrix(), strong, goal)
  }
}

// The weakest components are taken for noise if none has more than this share of their squares.
const flat_share = 0.25

// Drops the noise that isn't worth its bits. Here that counts as lost once. If it were kept, it
// would be in every link of the train, and count again at each one that trimmed it.
fn without_noise(take found: Split, goal: Goal) -> Split {
  if found.has_noise { return found }

  gains = found.strengths.map(strength => strength * strength)
  for rank in 1..gains.size {
    dropped = math.sum(gains[rank..])
    lost = found.lost + dropped
    if gains[rank] <= flat_share * dropped
        and gains[rank] * F64(rank) < strong_leeway * (goal.allowed - lost) {
      return Split {
        weights: matrix.first_columns([found.weights], rank),
        basis: matrix.first_columns([found.basis], rank),
        strengths: found.strengths[..rank],
        lost,
      }
    }
  }

  found
}

// What's worth keeping of a matrix. If it's all, `strong` has the directions above the noise.
type Kept = part(Split) | all(strong: Matrix)

// Once this share of what's allowed is left, it isn't worth another pass over the matrix.
const settled_share = 0.02

// Until the rank is this high, what stands out above a floor is taken by itself.
const max_spikes = 48

fn search(take of: View, goal: Goal) -> Kept fails Stop {
  var rest = Remainder(of)
  take_directions(edit rest, goal) catch cause {
    fail Stop { cause, bits: forecast.bits_to_finish(rest, goal.allowed, goal.is_train) }
  }
}

fn take_directions(edit rest: Remainder, goal: Goal) -> Kept fails Cause {
  (rows, columns) = (rest.of.rows(), rest.of.columns())
  top_rank = min(columns, goal.max_rank)
  may_run_out = top_rank < min(rows, columns)
  var rng = random.new(1)

  // In a small matrix, it's cheap to see first which rows matter.
  if rows * columns <= 1 << 22 { rest.extend(Matrix.zeros(columns, 0), goal.negligible) }

  while rest.rank() < top_rank and rest.lost > max(goal.negligible, settled_share * goal.allowed) {
    sample = Sample.of(rest, min((rest.rank() / 32 * 16).clamp(64, 128), columns / 4), edit rng)
    above_floor = noise.count_above_floor(sample.eigen.values, columns)
    if above_floor == 0 and rest.lost.is_finite() {
      excess = noise.excess_overlap(sample.columns, sample.dots)
      if is_enough(rest, noise_band(rest.of, rest.lost) * (1.0 + max(excess, 0.0)), goal) { break }
      if is_hopeless(rest, excess, goal) { fail :noise }

      if excess < 1.0 and top_rank == columns and is_all_worth_keeping(rest, goal) {
        return :all(above_noise(rest, goal))
      }
    }

    is_flat = above_floor == 0 or (above_floor is not none and rest.rank() >= max_spikes)
    if is_flat and rest.lost <= 16.0 * goal.allowed {
      return :part(finished_coarsely(rest, goal, edit rng))
    }

    candidates = candidates_in(sample, above_floor, rest, goal, edit rng)
    directions = orthogonal.new_directions(
      [rest.basis],
      candidates.corner(columns, min(candidates.columns, top_rank - rest.rank())),
    )

    before = rest.lost
    if directions.columns == 0 and before.is_finite() { break }
    rest.extend(directions, goal.negligible)

    // Each further direction would gain less than these did.
    gain = (before - rest.lost) / F64(directions.columns)
    if is_enough(rest, gain, goal) { break }
    if may_run_out and rest.lost - gain * F64(top_rank - rest.rank()) > goal.allowed { break }
  }

  :part(turned(rest.weights, rest.basis, rest.lost, goal))
}

// Whether the bits for a direction with this gain would buy more as precision for the others.
fn is_enough(rest: Remainder, gain: F64, goal: Goal) -> Bool {
  gain * F64(rest.rank()) <= (goal.allowed - rest.lost) / 3.0
}

// Bits are better spent on every direction of noise than on some, if all are alike or most are
// needed. They're more alike the taller the matrix is.
fn is_all_worth_keeping(rest: Remainder, goal: Goal) -> Bool {
  tallness = rest.of.rows() / rest.of.columns()
  if not goal.is_half { return tallness >= 16 and rest.lost > goal.allowed }
  rest.lost > goal.allowed * if tallness >= 4 { 1.0 } else { 2.0 }
}

// Some of a remainder's rows as columns, their dot products, and the eigenvalues of those.
type Sample { columns: Matrix, dots: Matrix, eigen: Eigen }

fn Sample.of(rest: Remainder, count: Size, edit rng: random.Rng) -> Sample {
  draw = rest.draw(count, edit rng)
  columns = rest.drawn(draw.rows, draw.scales).transposed()
  dots = columns.transposed_times(columns)
  Sample { eigen: eigen.decompose(dots), dots, columns }
}

// Returns the sample's strongest directions, as columns.
fn candidates_in(
  sample: Sample,
  above_floor: Size?,
  rest: Remainder,
  goal: Goal,
  edit rng: random.Rng,
) -> Matrix {
  values = sample.eigen.values

  // Those that are too weak to find beside the strongest are left for the next sample.
  var count = values.count(value => value > 1e-12 * values[0]), dropped = 0.0
  while count > 0 and dropped + values[count - 1] <= 0.1 * goal.negligible {
    count -= 1
    dropped += values[count]
  }

  // A panel's worth of directions costs no more to project on than fewer do.
  if above_floor is some(above) and rest.rank() < max_spikes and (above > 0 or rest.rank() == 0) {
    count = min(count, max(above, 1).round_up(matrix.panel_width))
  }

  if count == 0 { return Matrix.zeros(sample.columns.rows, 0) }

  var mixes = sample.eigen.vectors.corner(values.size, count)
  mixes.scale_columns(values[..count].map(value => 1.0 / value.sqrt()))
  candidates = sample.columns.times(mixes)
  is_blurred =
    above_floor is not none and values[values.size / 2] * F64(values.size) > 0.05 * goal.allowed
  if is_blurred { sharpened(candidates, rest, edit rng) } else { candidates }
}

// Directions from a few noisy rows have those rows' noise in them. A step of power iteration over
// many more rows averages it out.
fn sharpened(directions: Matrix, rest: Remainder, edit rng: random.Rng) -> Matrix {
  draw = rest.draw(1024, edit rng)
  panels = matrix.Panels.of(directions)
  parallel
    .fold(
      draw.rows.size.ceil_div(remainder.job_rows),
      8,
      Matrix.zeros(directions.columns, directions.rows),
      (edit sum, job) => {
        rows = rest.drawn(
          draw.rows.chunk_up_to(job, remainder.job_rows),
          draw.scales.chunk_up_to(job, remainder.job_rows),
        )

        sum.add(rows.times_panels(panels).transposed().times(rows))
      },
      (edit sum, take more) => sum.add(more),
    )
    .transposed()
}

// Whether what's left is noise, and far more than the goal's rank could take out.
fn is_hopeless(rest: Remainder, excess_overlap: F64, goal: Goal) -> Bool {
  (rows, columns) = (rest.of.rows(), rest.of.columns())
  share = F64(goal.max_rank) / F64(min(rows, columns))
  if share >= 1.0 or rest.lost <= goal.allowed or excess_overlap > min(0.8 / share, 1.6) {
    return false
  }

  var rng = random.new(2)
  even_sample = rest.pick(List.filled_by(64, _ => rng.below(rows)))
  noise.left_after(share, even_sample) * F64(rows * columns) > 3.0 * goal.allowed
}

// Returns the directions found so far that stand out above the noise, as columns.
fn above_noise(rest: Remainder, goal: Goal) -> Matrix {
  if rest.rank() == 0 { return Matrix.zeros(rest.of.columns(), 0) }

  found = orthogonal.spectrum(rest.weights, floor_of(goal))
  count = found.strengths.count(strength => strength * strength > noise_band(rest.of, rest.lost))
  rest.basis.times_transposed(found.directions.corner(max(count, 1), rest.rank()))
}

// Keeps the strong directions and all of the noise, in directions that are each nearly along one
// column. Those are quick to find, and take few bits.
fn completed(take whole: Matrix, strong: Matrix, goal: Goal) -> Split {
  mirrors = orthogonal.Mirrors.of(strong)
  weights = mirrors.reflect_rows(whole)
  Split {
    basis: mirrors.reflect_rows(Matrix.identity(strong.rows)),
    strengths: weights.column_squares().map(squares => max(squares.sqrt(), floor_of(goal))),
    weights,
    lost: 0.0,
    has_noise: true,
  }
}

// The most that any direction could gain, if what's left is noise with this sum of squares. With a
// side of -1, it's the least.
fn noise_band(of: View, lost: F64, side: F64 = 1.0) -> F64 {
  lost * (1.0 / F64(of.rows()).sqrt() + side / F64(of.columns()).sqrt()).powi(2)
}

// Some directions, their weights, and the sum of the squares of each one's weights.
type Block { basis: Matrix, weights: Matrix, gains: List<F64> }

fn bases_of(first: Matrix, blocks: [Block]) -> List<read Matrix> {
  List.filled_by(1 + blocks.size, k => if k == 0 { first } else { blocks[k - 1].basis })
}

fn weights_of(first: Matrix, blocks: [Block]) -> List<read Matrix> {
  List.filled_by(1 + blocks.size, k => if k == 0 { first } else { blocks[k - 1].weights })
}

// A direction is worth its bits if its gain times the rank is more than this times what's left over
// for rounding. Noise gets two bits a cell at most, so it needs far less left over.
const strong_leeway = 0.7
const noise_leeway = 3.1

// Takes the strongest directions out of a remainder whose spectrum is nearly flat. There a sample
// says little, and only power iteration on the whole of it finds good ones.
fn finished_coarsely(rest: Remainder, goal: Goal, edit rng: random.Rng) -> Split fails Cause {
  (blocks, strong_count) = coarse_blocks(rest, goal, edit rng)
  var lost = max(rest.lost - blocks.sum(block => math.sum(block.gains)), 0.0)

  // The first block of noise may still have something that belongs with the strong directions.
  turning = blocks.first_items(strong_count + 1)
  first = turned(
    matrix.side_by_side(weights_of(rest.weights, turning)),
    matrix.side_by_side(bases_of(rest.basis, turning)),
    lost,
    goal,
  )

  if strong_count == blocks.size { return first }

  later = blocks[turning.size..]
  var gains =
    first.strengths.map(strength => strength * strength) + later.flat_map(block => block.gains)
  lost = first.lost
  while gains.size > 1
      and gains[gains.size - 1] * F64(gains.size)
        < noise_leeway * (goal.allowed - lost - gains[gains.size - 1]) {
    lost += gains.pop() else panic("there's a gain")
  }

  Split {
    weights: matrix.first_columns(weights_of(first.weights, later), gains.size),
    basis: matrix.first_columns(bases_of(first.basis, later), gains.size),
    strengths: gains.map(gain => max(gain.sqrt(), floor_of(goal))),
    lost,
    has_noise: gains[gains.size - 1] <= 2.5 * noise_band(rest.of, rest.lost)
      and rest.lost > goal.allowed,
  }
}

// Returns the blocks, and how many of the first ones stand out above the noise.
fn coarse_blocks(rest: Remainder, goal: Goal, edit rng: random.Rng) -> (List<Block>, Size)
    fails Cause {
  top_rank = min(min(rest.of.rows(), rest.of.columns()), goal.max_rank)
  bytes = Coarse.of(rest)
  var starts = rest.draw(top_rank - rest.rank(), edit rng).rows
  rng.shuffle(edit starts)

  lowest = noise_band(rest.of, rest.lost, -1.0)
  var blocks = List<Block>(), strong_count: Size = 0, count = 64
  var rank: Int = rest.rank(), lost = rest.lost, gain = 0.9 * noise_band(rest.of, lost)
  while count > 0 and not starts.is_empty() {
    start = bytes.as_columns(starts.split_off(max(starts.size - count, 0)))
    bases = bases_of(rest.basis, blocks)
    candidates = iterated(bytes, start, bases[1..=strong_count], lowest, 0.9 * gain)
    basis = orthogonal.new_directions(bases, candidates)
    if basis.columns == 0 { break }

    weights = bytes.times(basis)
    gains = weights.column_squares()
    is_noise =
      strong_count < blocks.size or gains.all(each => each <= 2.5 * noise_band(rest.of, lost))
    (rank, lost) = (rank + gains.size, max(lost - math.sum(gains), 0.0))
    if not is_noise { strong_count += 1 }

    // Each further direction would gain less than the later half of these did.
    gain = math.sum(gains[gains.size / 2..]) / F64(gains.size - gains.size / 2)
    blocks.push(Block { basis, weights, gains })
    if top_rank == goal.max_rank and lost - gain * F64(top_rank - rank) > goal.allowed {
      fail if is_noise { :noise } else { :rank }
    }

    leeway = if is_noise { noise_leeway } else { strong_leeway }
    needed = (F64(rank) / leeway + (lost - goal.allowed) / gain) / (1.0 - 1.0 / noise_leeway)
    count = needed.to_int_clamped(0, 128).round_up(32)
  }

  (blocks, strong_count)
}

// Two steps of power iteration, shifted as Chebyshev's are, to damp the directions whose gains are
// from `low` to `high`. They keep clear of the `strong` ones, which would swamp the others.
fn iterated(
  bytes: Coarse,
  take vectors: Matrix,
  strong: [read Matrix],
  low: F64,
  high: F64,
) -> Matrix {
  for place in [0.19, 0.65] {
    if not strong.is_empty() { vectors = orthogonal.new_directions(strong, vectors) }
    if vectors.columns == 0 { break }

    var next = bytes.transposed_times(bytes.times(vectors))
    next.add(vectors, -(low + place * (high - low)))
    vectors = next
  }

  vectors
}

// A component that's weaker than this is as good as none.
fn floor_of(goal: Goal) -> F64 { 0.1 * goal.negligible.sqrt() }

// Turns the basis to the singular vectors of the weights, and drops the ones that don't matter.
fn turned(weights: Matrix, basis: Matrix, already_lost: F64, goal: Goal) -> Split fails Cause {
  if already_lost > goal.allowed or basis.columns == 0 { fail :rank }

  found = orthogonal.spectrum(weights, floor_of(goal))
  var rank = found.strengths.size, dropped = 0.0
  while rank > 0 {
    weakest = found.strengths[rank - 1].powi(2)
    if rank <= goal.max_rank and (rank == 1 or dropped + weakest > goal.negligible) { break }
    dropped += weakest
    rank -= 1
  }

  if rank == 0 or already_lost + dropped > goal.allowed { fail :rank }
  directions = found.directions.corner(rank, basis.columns)
  Split {
    weights: weights.times_transposed(directions),
    basis: basis.times_transposed(directions),
    strengths: found.strengths[..rank],
    lost: already_lost + dropped,
  }
}
