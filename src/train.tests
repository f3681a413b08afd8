import random
import ./axes
import ./grouping
import ./layout { CoreLayout }

const lengths = [3, 1, 2, 5, 4]

// A train in the order 3, 0, 4, 2, with random scales and widths.
fn random_layout(seed: Int) -> Layout {
  var rng = random.new(seed)
  ranks = [1, 3, 8, 2, 1]
  cores = List.filled_by(4, k => {
    axis = [3, 0, 4, 2][k]
    CoreLayout {
      axis,
      length: lengths[axis],
      left_rank: ranks[k],
      scales: List.filled_by(ranks[k + 1], _ => layout.Scale(rng.below(9) - 4)),
      widths: List.filled_by(ranks[k] * ranks[k + 1], _ => u8([0, 1, 5, 33, 52][rng.below(5)])),
    }
  })

  Layout { unit: 0.01, exponent: 7, cores }
}

fn Train.values(self, chosen: Selection) -> List<F64> {
  var values = List<F64>()
  @halves(chosen).each_block(chosen, block => values.extend(block))
  values
}

// The entry, by the very sums that files have always been measured with.
fn Train.plain_value(self, positions: [Int]) -> F64 {
  cores = @layout.cores
  link = middle(cores.map(core => Int(core.length)))
  var left: List<F64> = [1.0], right: List<F64> = [1.0]
  for k, core in cores[..link] {
    cells = @plain_matrix(k, positions[core.axis])
    left = List.filled_by(cells.columns, b => ordered_dot(left, cells.transposed().row(b)))
  }

  for k in reverse link..cores.size {
    cells = @plain_matrix(k, positions[cores[k].axis])
    right = List.filled_by(cells.rows, a => ordered_dot(cells.row(a), right))
  }

  ordered_dot(left, right) * F64(1).ldexp(@layout.exponent)
}

fn Train.plain_matrix(self, k: Int, position: Int) -> Matrix {
  core = @layout.cores[k]
  var bit = @starts[k] + position * core.matrix_bits(), cells = List<F64>()
  for at, width in core.widths {
    step = layout.step_of(@layout.unit, core.scales[at % core.right_rank()])
    cells.push(steps_of(fields.get(@codes, bit, Width(width)), Width(width)) * step)
    bit += width
  }

  Matrix { rows: core.left_rank, columns: core.right_rank(), cells }
}

fn ordered_dot(first: [F64], second: [F64]) -> F64 {
  var sum = 0.0
  for i, x in first { sum = x.mul_add(second[i], sum) }
  sum
}

fn cell(k: Int, position: Int, a: Int, b: Int) -> F64 {
  F64(k + 7 * position + 3 * a + 11 * b).sin()
}

// Follows the format's description, with no use of codes or matrices.
fn plain_entry(shape: Layout, positions: [Int]) -> F64 {
  var vector: List<F64> = [F64(shape.exponent).exp2()]
  for k, core in shape.cores {
    var next = List.filled(core.right_rank(), 0.0)
    for a, x in vector {
      for b in 0..next.size {
        step = shape.unit * (F64(core.scales[b]) / 4.0).exp2()
        farthest = (F64(core.widths[a * next.size + b]).exp2() - 1.0) / 2.0
        steps = (cell(k, positions[core.axis], a, b) / step).floor() + 0.5
        next[b] += x * step * steps.clamp(-farthest, farthest)
      }
    }

    vector = next
  }

  vector[0]
}

test "each entry is the product of its rounded matrices" {
  shape = random_layout(each(1..6))
  bytes = encode(shape, cell)
  expect bytes.size == encoded_size(shape)

  stored = decode(bytes, lengths) else panic("it's well formed")
  for entry, value in stored.values(selection.whole(lengths)) {
    expect value.is_near(plain_entry(shape, axes.positions_of(entry, lengths)), 1e-9)
  }
}

test "an entry has the same bits alone, in any slice and in the whole table" (masks: [u8; 5]) {
  bytes = encode(random_layout(1), cell)
  stored = decode(bytes, lengths) else panic("it's well formed")
  var chosen = selection.whole(lengths)
  for k, edit positions in chosen.positions {
    picked = positions.filter(position => (masks[k] >> position) & 1 == 1)
    positions = if picked.is_empty() { [positions.size - 1] } else { picked }
  }

  all = stored.values(selection.whole(lengths))
  expect stored.values(chosen).map(value => value.bits())
    == chosen.offsets(axes.strides(lengths)).map(entry => all[entry].bits())
}

type Length = Int where 2 <= it <= 7

// A train in any order, with any ranks, and with widths that are alike or not.
fn any_layout(of_table: [Int], seed: Int) -> Layout {
  var rng = random.new(seed), order = layout.varying_axes(of_table), left_rank = 1
  rng.shuffle(edit order)
  (usual, widest) = (rng.below(9), [0, 7, 52][rng.below(3)])
  var cores = List<CoreLayout>()
  for k, axis in order {
    on_left = axes.product(order[..k + 1].map(each => of_table[each]))
    rank = 1 + rng.below(min(on_left, axes.product(of_table) / on_left))
    scales = List.filled_by(rank, _ => layout.Scale(rng.below(9) - 4))
    widths = List.filled_by(left_rank * rank, _ => {
      u8(if rng.below(8) == 0 { rng.below(widest + 1) } else { usual })
    })

    cores.push(CoreLayout { axis, length: of_table[axis], left_rank, scales, widths })
    left_rank = rank
  }

  Layout { unit: 0.1, exponent: -3, cores }
}

test "any piece of any train has the plain version's bits" (sizes: [Length; 4], seed: u8) {
  of_table: List<Int> = [sizes[0], sizes[1], 1, sizes[2], sizes[3]]
  bytes = encode(any_layout(of_table, seed), cell)
  stored = decode(bytes, of_table) else panic("it's well formed")
  both = stored.halves(selection.whole(of_table))
  pieces = selection.whole(of_table).pieces(1 + 3 * Int(seed))
  piece = pieces.at(Int(seed) % pieces.count())
  var found = List<F64>()
  both.each_block(piece, block => found.extend(block))
  expect found.size == piece.entry_count()
  for i in 0..found.size by 1 + found.size / 16 {
    positions = axes.positions_of(piece.first_entry(of_table) + i, of_table)
    expect found[i].bits() == stored.plain_value(positions).bits()
    alone = stored.values(Selection { positions: positions.map(position => [position]) })
    expect alone[0].bits() == found[i].bits()
  }
}

test "a piece that takes several products comes in whole blocks, and in order" {
  of_table = [23, 3, 31, 37]
  bytes = encode(any_layout(of_table, each(1, 2, 3)), cell)
  stored = decode(bytes, of_table) else panic("it's well formed")
  whole = selection.whole(of_table)
  var found = List<F64>()
  stored.halves(whole).each_block(whole, block => {
    expect found.size % grouping.block_size == 0
    found.extend(block)
  })

  expect found.size == whole.entry_count()
  for entry in (found.size - 1) % 9973..found.size by 9973 {
    expect found[entry].bits() == stored.plain_value(axes.positions_of(entry, of_table)).bits()
  }
}

test "a train with too few or too many codes is refused" {
  bytes = encode(random_layout(1), cell)
  expect decode(bytes[..bytes.size - 1], lengths) is none
  expect decode(bytes + [0], lengths) is none
}
