import random
import ./axes
import ./layout { CoreLayout }

const lengths = [3, 1, 2, 5, 4]

// A train in the order 3, 0, 4, 2, with random scales and widths.
fn random_layout(seed: Int) -> Layout {
  var rng = random.new(seed)
  ranks = [1, 3, 8, 2, 1]
  cores = List.filled_by(4, k => {
    axis = [3, 0, 4, 2][k]
    CoreLayout {
      axis,
      length: lengths[axis],
      left_rank: ranks[k],
      scales: List.filled_by(ranks[k + 1], _ => layout.Scale(rng.below(9) - 4)),
      widths: List.filled_by(ranks[k] * ranks[k + 1], _ => Width([0, 1, 5, 33, 52][rng.below(5)])),
    }
  })

  Layout { unit: 0.01, exponent: 7, cores }
}

fn cell(k: Int, position: Int, a: Int, b: Int) -> F64 {
  F64(k + 7 * position + 3 * a + 11 * b).sin()
}

// Follows the format's description, with no use of codes or matrices.
fn plain_entry(shape: Layout, positions: [Int]) -> F64 {
  var vector: List<F64> = [F64(shape.exponent).exp2()]
  for k, core in shape.cores {
    var next = List.filled(core.right_rank(), 0.0)
    for a, x in vector {
      for b in 0..next.size {
        step = shape.unit * (F64(core.scales[b]) / 4.0).exp2()
        farthest = (F64(core.widths[a * next.size + b]).exp2() - 1.0) / 2.0
        steps = (cell(k, positions[core.axis], a, b) / step).floor() + 0.5
        next[b] += x * step * steps.clamp(-farthest, farthest)
      }
    }

    vector = next
  }

  vector[0]
}

test "each entry is the product of its rounded matrices" {
  shape = random_layout(each(1..6))
  bytes = encode(shape, cell)
  expect bytes.size == encoded_size(shape)

  stored = decode(bytes, lengths) else panic("it's well formed")
  for entry, value in stored.values(selection.whole(lengths)) {
    expect value.is_near(plain_entry(shape, axes.positions_of(entry, lengths)), 1e-9)
  }
}

test "an entry has the same bits alone, in any slice and in the whole table" (masks: [u8; 5]) {
  bytes = encode(random_layout(1), cell)
  stored = decode(bytes, lengths) else panic("it's well formed")
  var chosen = selection.whole(lengths)
  for k, edit positions in chosen.positions {
    picked = positions.filter(position => (masks[k] >> position) & 1 == 1)
    positions = if picked.is_empty() { [positions.size - 1] } else { picked }
  }

  all = stored.values(selection.whole(lengths))
  expect stored.values(chosen).map(value => value.bits())
    == chosen.offsets(axes.strides(lengths)).map(entry => all[entry].bits())
}

test "a train with too few or too many codes is refused" {
  bytes = encode(random_layout(1), cell)
  expect decode(bytes[..bytes.size - 1], lengths) is none
  expect decode(bytes + [0], lengths) is none
}
