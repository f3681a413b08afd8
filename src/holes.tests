import ./samples

test "holes get the values that go with the rest, and nothing else changes" {
  whole = samples.of_function([9, 10, 8, 9], x => 1.0 / (1.0 + x[0] * x[3] + x.sum()))
  every_nth = each(7, 1001)
  is_hole = List.filled_by(whole.values.size, i => i * i % 10_007 % every_nth == 3)
  var table = copy whole
  for i, edit value in table.values {
    value = if is_hole[i] { 0.4 } else { value }
  }

  fill(edit table, is_hole, 1e-4, Effort { free_rank: 20, max_numbers: 0 })
  for i, value in table.values {
    expect value.is_near(whole.values[i], if is_hole[i] { 2e-3 } else { 0.0 })
  }
}
