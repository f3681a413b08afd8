test "exp2 is exact for whole numbers, and 0 or infinite past a float's range" {
  for k in -1074..=1023 { expect exp2(F64(k)) == F64(1).ldexp(k) }
  expect exp2(-1076.0) == 0.0 and exp2(-1e300) == 0.0
  expect exp2(1024.0) == F64.infinity() and exp2(1e300) == F64.infinity()
}

test "exp2 is within a few last places of the library's" (drawn: i32) {
  x = F64(drawn) / 2147483648.0 * each(1.0, 1020.0)
  expect exp2(x).is_near(x.exp2(), 5e-16 * x.exp2())
}

test "a block is unscaled to the bits that each number has alone" (numbers: List<F64>) {
  scaling: Scaling = each(:linear, :logarithmic, softened_at(-7.5))
  var block = copy numbers
  scaling.unscale(edit block)
  expect block.map(value => value.bits()) == numbers.map(number => scaling.unscaled(number).bits())
}

test "softened logarithms, worked by hand" {
  (value, number) = each((0.0, 0.0), (0.25, 1.0), (-1.75, -3.0))
  expect softened_at(-2.0).scaled(value) == number
  expect softened_at(-2.0).unscaled(number) == value
}
