const lengths = [3, 1, 2, 4]

fn sample(scales: [Scale; 6], widths: [Width; 11]) -> Layout {
  Layout {
    unit: 0.5,
    exponent: -3,
    cores: [
      CoreLayout {
        axis: 2,
        length: 2,
        left_rank: 1,
        scales: scales[..2],
        widths: widths[..2].map(x => u8(x)),
      },
      CoreLayout {
        axis: 0,
        length: 3,
        left_rank: 2,
        scales: scales[2..5],
        widths: widths[2..8].map(x => u8(x)),
      },
      CoreLayout {
        axis: 3,
        length: 4,
        left_rank: 3,
        scales: scales[5..],
        widths: widths[8..].map(x => u8(x)),
      },
    ],
  }
}

test "the format, worked by hand" {
  // The first scale differs from its guess by 1, which takes the bits 0, 1, 1. The next differs by
  // -1, which takes 0, 1, 0. The other 15 numbers are as guessed, and take a 1 each.
  expect sample([1, 0, 0, 0, 0, 0], [0; 11]).encode()
    == concat([F64(0.5).bits().le_bytes(), [5, 2, 2, 0, 3, 3, 1, 0b11_010_110, 0xFF, 0b11111]])
}

test "any scales and widths read back" (scales: [Scale; 6], widths: [Width; 11], after: List<u8>) {
  bytes = sample(scales, widths).encode() + after
  (found, rest) = decode(bytes, lengths) else panic("it's well formed")
  expect found == sample(scales, widths) and rest == after
}

test "a layout for another shape is refused" {
  bytes = sample([0; 6], [9; 11]).encode()
  expect decode(bytes, [3, 2, 1, 4]) is none
  expect decode(bytes, [3, 1, 2, 2]) is none  // The rank of 3 has only 2 entries on its right.
  expect decode(bytes, [3, 1, 1, 1]) is none
  for size in 0..bytes.size { expect decode(bytes[..size], lengths) is none }
}

test "a step doubles with each 4 of its scale" {
  scale = each(-9..9)
  expect step_of(3.0, scale).is_near(3.0 * (F64(scale) / 4.0).exp2(), 1e-14)
}

type Side = Int where 1 <= it <= 70

test "widths that are mostly alike read back, in runs of any length" (
  rows: Side,
  columns: Side,
  usual: u8,
  others: List<(u16, u8)>,
) {
  var widths = List.filled(rows * columns, usual % 50)
  for (at, change) in others { widths[Int(at) % widths.size] = usual % 50 + change % 3 }

  cores = [
    CoreLayout {
      axis: 0,
      length: 70,
      left_rank: 1,
      scales: List.filled(rows, 0),
      widths: List.filled(rows, 1),
    },
    CoreLayout { axis: 1, length: 70, left_rank: rows, scales: List.filled(columns, 0), widths },
    CoreLayout {
      axis: 2,
      length: 70,
      left_rank: columns,
      scales: [0],
      widths: List.filled(columns, 1),
    },
  ]

  shape = Layout { unit: 1.0, exponent: 0, cores }
  expect decode(shape.encode(), [70, 70, 70])?.0 == shape
}
