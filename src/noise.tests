import ./samples

fn with_structure(rank: Size, strength: F64) -> Matrix {
  var sample = samples.noisy_matrix(400, rank, 1).times(samples.noisy_matrix(rank, 32, 2))
  noise = samples.noisy_matrix(400, 32, 3)
  for at, edit x in sample.cells { x = strength * x + noise.cells[at] }
  sample
}

fn above_floor(sample: Matrix) -> Size? {
  count_above_floor(eigen.decompose(sample.transposed_times(sample)).values, sample.rows)
}

test "structure stands out above noise, and a decay has no floor" {
  expect above_floor(with_structure(3, 0.0)) == 0
  expect above_floor(with_structure(3, 10.0)) == 3
  expect count_above_floor(List.filled_by(32, k => F64(0.8).powi(k)), 400) is none
}

test "noise has no excess overlap even if its size varies, and a high rank has" {
  var noise = with_structure(1, 0.0)
  power = each(0, 2)
  noise.scale_rows(List.filled_by(400, i => F64(i % 7).powi(power)))
  expect excess_overlap(noise, noise.transposed_times(noise)).abs() < 0.3

  structured = with_structure(100, 100.0)
  expect excess_overlap(structured, structured.transposed_times(structured)).is_near(4.0, 1.0)
}

test "half of the rank of noise leaves a tenth of it, unless few of its rows have any" {
  var rows = samples.noisy_matrix(64, 200, 1)
  expect left_after(0.5, rows).is_near(0.105, 0.02)

  rows.scale_rows(List.filled_by(64, i => if i % 3 == 0 { 1.0 } else { 0.0 }))
  expect left_after(0.5, rows) < 1e-12
}

test "the broad excess overlap leaves out a few strong directions, and not a high rank" {
  spiked = with_structure(2, 0.5)
  expect excess_overlap(spiked, spiked.transposed_times(spiked)) > 5.0
  expect broad_excess_overlap(spiked) < 1.0
  expect broad_excess_overlap(with_structure(100, 100.0)).is_near(4.0, 1.5)
}
