import random
import cursor/low_bits
import ./accuracy { Accuracy }

fn round_trip(values: [F64], rounding: Rounding) -> List<F64> {
  bytes = encode(values, Norm.of(values), rounding)
  stored = decode(bytes, values.size) else panic("what was encoded decodes")
  stored.values_at(List.filled_by(values.size, i => i))
}

fn error_of(values: [F64], rounding: Rounding) -> F64 {
  differences = Norm.of_differences(round_trip(values, rounding), values)
  Accuracy.of(differences, Norm.of(values), values.size).relative
}

fn chosen(values: [F64], limit: Limit) -> Rounding {
  choose(values, Summary.of(values), Bounds { limit })
}

test "the format, worked by hand" {
  values = [1.0, 2.5, 1.5, 2.0, 2.5]
  expect chosen(values, 0.0) == :grid(Grid { width: 2, low: 1.0, step: 0.5 })
  expect encode(values, Norm.of(values), chosen(values, 0.0))
    == concat([[2], F64(1).bits().le_bytes(), F64(0.5).bits().le_bytes(), [0b10_01_11_00, 0b11]])
}

test "the chosen width meets the limit, and one bit less doesn't" {
  var rng = random.new(1)
  unit = each(1e-300, 1.0, 1.7e308)
  values = List.filled_by(300, _ => (2.0 * rng.float() - 1.0) * unit)
  limit = each(0.1, 1e-3, 1e-11)
  :grid(grid) = chosen(values, limit) else panic("a grid is enough")
  expect error_of(values, :grid(grid)) <= limit

  step = grid.step * (F64((1 << grid.width) - 1) / F64((1 << (grid.width - 1)) - 1))
  expect error_of(values, :grid(Grid { ..grid, width: grid.width - 1, step })) > limit
}

test "with a tolerance, it's the narrowest width that meets all of the bounds" {
  values = [0.0, 1.0, 3.0, 7.0, 7.0]
  (limit, atol, rtol, width): (Limit?, F64, F64, Int) = each(
    (none, 3.6, 0.0, 0),
    (none, 3.0, 0.0, 1),
    (none, 1.0, 0.0, 2),
    (none, 0.0, 0.9, 3),
    (0.01, 3.6, 0.0, 3),
    (0.9, 1.0, 0.0, 2),
  )

  bounds = Bounds { limit, tolerance: Tolerance { atol, rtol } }
  expect choose(values, Summary.of(values), bounds).width() == width
}

test "a table that has the largest float takes no more bits than another" {
  expect chosen([0.0, F64.max_value(), 0.7e308, 1e308], 0.1).width() == 3
  expect chosen([0.0, F64.max_value() / 2.0, 0.35e308, 0.5e308], 0.1).width() == 3
}

// One step can't span the widest tables, so the widths start at 2.
test "a grid runs from the lowest value to the highest, however large they are" (
  bottom: i32,
  below_top: u8,
) {
  high = F64.from_bits(F64.max_value().bits() - u64(below_top))
  low = high * (F64(bottom) / 2147483648.0)
  summary = Summary.of([low, high])
  for width in 2..=fields.max_width {
    grid = grid_for(summary, width)
    expect grid.value_of(0) == low
    expect (grid.value_of(fields.largest_code(width)) - high).abs() <= 1e-15 * high
  }
}

test "a constant table takes no bits" {
  values = List.filled(7, each(0.0, 0.1, -1e308, 5e-324))
  expect chosen(values, 0.0).width() == 0
  expect round_trip(values, chosen(values, 0.0)) == values
}

test "a limit of 0 keeps floats of the narrowest kind that's exact" {
  doubles = [1.0, 0.1, 1e-9, -7.3]
  singles = doubles.map(value => F64(F32(value)))
  expect chosen(doubles, 0.0) == :f64 and round_trip(doubles, :f64) == doubles
  expect chosen(singles, 0.0) == :f32 and round_trip(singles, :f32) == singles
}

test "bytes of the wrong length or kind are refused" {
  values = [1.0, 2.0, 4.0]
  bytes = encode(values, Norm.of(values), chosen(values, 0.0))
  for size in 0..bytes.size { expect decode(bytes[..size], 3) is none }
  expect decode(bytes + [0], 3) is none
  expect decode([53] + bytes[1..], 1) is none
}

test "a stretch or a slice has the entries that are read one at a time" (
  width: Width,
  first: u8,
  stride: u8,
) {
  values = List.filled_by(4500, i => F64(i).sin())
  grid = Grid { width, low: -1.0, step: 2.0 / F64(1 << width) }
  bytes = encode(values, Norm.of(values), :grid(grid))
  stored = decode(bytes, values.size) else panic("what was encoded decodes")
  entries =
    List.filled_by(values.size, i => i).filter(i => i >= first and i % (1 + stride % 2) == 0)
  var found = List<F64>()
  stored.each_block(Selection { positions: [entries] }, [1], block => found.extend(block))
  expect found == stored.values_at(entries)
}

// One code at a time, as this program first wrote them.
fn plain_codes(values: [F64], grid: Grid) -> List<u8> {
  var writer = low_bits.Writer.new()
  for value in values {
    steps = ((value - grid.low) / grid.step).round_half_even()
    fields.put(edit writer, steps.to_int_clamped(0, fields.largest_code(grid.width)), grid.width)
  }

  writer.finish()
}

test "the codes are the plain version's, at any width" (width: Width, count: u8) {
  values = List.filled_by(1 + 3 * Int(count), i => F64(i).sin())
  grid = Grid { width, low: -0.9, step: 1.7 / F64(1 << width) }
  expect encode(values, Norm.of(values), :grid(grid))[17..] == plain_codes(values, grid)
}

test "a table that takes several jobs has the plain version's summary and codes" {
  values = List.filled_by(2 * job_size + 5, i => F64(i).sin() + F64(i) / 1e4)
  summary = Summary.of(values)
  expect summary.norm == Norm.of(values)
  expect summary.low == values.min() and summary.high == values.max()
  expect summary.mean.is_near(values.sum() / F64(values.size), 1e-12)

  :grid(grid) = chosen(values, 1e-3) else panic("a grid is enough")
  bytes = encode(values, summary.norm, :grid(grid))
  expect bytes[17..] == plain_codes(values, grid)
  expect needs_more_than(bytes.size - 18, values, summary, Bounds { limit: 1e-3 })
  expect not needs_more_than(bytes.size, values, summary, Bounds { limit: 1e-3 })
}
