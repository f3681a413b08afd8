test is_likely {
  :finished, true, 131_072            => true
  :finished, true, 131_073            => false
  :finished, false, 131_072           => false
  :never_began, true, 819_200         => true
  :never_began, false, 100            => false
  :stopped_short(0), false, 131_072   => true
  :stopped_short(100), true, 819_200  => false
  :stopped_short(101), false, 819_200 => true
}

test "tails are wide if one value in 100 is far out, but not one in 1,000" {
  one_in = each(100, 1000)
  values = List.filled_by(4000, i => if i % one_in == 0 { 50.0 } else { F64(i).sin() })
  expect has_wide_tails(values) == (one_in == 100)
}
