import ./samples
import ./view { View }

test "products are within 2% of the exact ones, at every edge of a tile, panel and band" {
  (rows, columns, count) = each((1, 1, 1), (9, 13, 33), (257, 8, 5), (40, 259, 32))
  var original = samples.noisy_matrix(rows, columns, 1)
  original.scale_rows(List.filled_by(rows, i => F64((i + 1) % 3)))
  rounded = Coarse.of(Remainder(View.of(original)))

  right = samples.noisy_matrix(columns, count, 2)
  expect samples.relative_error(rounded.times(right).cells, original.times(right).cells) <= 0.02

  down = samples.noisy_matrix(rows, count, 3)
  exact = original.transposed_times(down)
  expect samples.relative_error(rounded.transposed_times(down).cells, exact.cells) <= 0.02

  first = rounded.as_columns([0]).cells.map(x => x * rounded.scales()[0])
  expect samples.relative_error(first, original.row(0)) <= 0.02
}

test "the longest sums of the largest bytes don't overflow" {
  size = 5 * depth * max_steps
  ones = Matrix { rows: 1, columns: size, cells: List.filled(size, 1.0) }
  var sums = [[0.0; panel_width]; tile_rows]
  add_steps(
    edit sums,
    List.filled(size / depth, [255; depth * tile_rows]),
    Panel.of(ones.transposed(), 0, ones.cells).steps,
  )
  expect sums[0][0] == 255.0 * 127.0 * F64(size)
}
