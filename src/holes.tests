import ./samples

fn whole() -> Sweep {
  samples.of_function([9, 10, 8, 9], x => 1.0 / (1.0 + x[0] * x[3] + x.sum()))
}

fn is_drawn(entry: Int, one_in: Int) -> Bool { entry * entry % 10_007 % one_in == 3 }

// Sets one entry in so many to `awkward`, and checks that just those are filled, and well.
fn expect_filled(one_in: Int, awkward: F64, scaled_by: Scaling, spikes: Spikes) {
  var original = whole()
  for i, edit value in original.values {
    value = if is_drawn(i, one_in) { awkward } else { value }
  }

  effort = Effort { free_rank: 20, max_numbers: 0 }
  var table = scaled(original, scaled_by, 0.4)
  _ = Filling { original, scaled_by, reach: 1e-4, effort, spikes }.fill(edit table)
  for i, value in whole().values {
    leeway = if spikes is not :kept or is_drawn(i, one_in) { 2e-3 } else { 0.0 }
    expect table.values[i].is_near(scaled_by.scaled(value), leeway)
  }
}

test "zeros among logarithms get the values that go with the rest, and nothing else changes" {
  expect_filled(each(7, 1001), 0.0, :logarithmic, :kept)
}

test "so do spikes of any height" { expect_filled(1001, each(1.5, -1e30), :linear, :sparse) }

test "and spikes in one entry of 200" { expect_filled(200, each(1.5, -1e30), :linear, :crowded) }
