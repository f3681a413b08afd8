// Why the checksums of a file's stretches make that of the whole file.
part of skimming

// What a file has of the bytes from `start` up to `end`.
pub spec fn between(file: [u8], start: Int, end: Int) -> [u8] {
  if 0 <= start <= min(end, file.size) { file[start..min(end, file.size)] } else { [] }
}

spec fn times_x_to(exponent: Int, factor: u32) -> u32 {
  crc.Crc.shift_bits(factor, polynomial, exponent)
}

// The product of `second` and this many of the lowest terms of `first`.
spec fn partial_product(first: u32, second: u32, terms: Int) -> u32 {
  require terms <= 32

  if terms <= 0 { return 0 }
  partial_product(first, second, terms - 1)
    ^ if (first >> (32 - terms)) & 1 == 1 { times_x_to(terms - 1, second) } else { 0 }
}

proof fn low_power(exponent: Int) {
  require 0 <= exponent < 32

  claim times_x_to(exponent, one) == one >> exponent

  if exponent > 0 { low_power(exponent - 1) }
}

spec fn lowest_terms(of: u32, terms: Int) -> u32 {
  require 0 <= terms <= 32

  of & ~u32.wrap(u64(0xFFFF_FFFF) >> terms)
}

proof fn multiplies(first: u32, exponent: Int) {
  require exponent >= 0

  claim partial_product(first, times_x_to(exponent, one), 32) == times_x_to(exponent, first)

  multiplies_terms(first, exponent, 32)
}

proof fn multiplies_terms(first: u32, exponent: Int, terms: Int) {
  require exponent >= 0, 0 <= terms <= 32

  claim partial_product(first, times_x_to(exponent, one), terms)
    == times_x_to(exponent, lowest_terms(first, terms))

  crc.shift_bits_zero(polynomial, exponent)
  if terms > 0 {
    degree = terms - 1
    multiplies_terms(first, exponent, degree)
    low_power(degree)
    crc.shift_bits_add(one, polynomial, exponent, degree)
    crc.shift_bits_add(one, polynomial, degree, exponent)
    crc.shift_bits_xor(lowest_terms(first, degree), one >> degree, polynomial, exponent)
    prove lowest_terms(first, terms)
      == lowest_terms(first, degree)
        ^ if (first >> (31 - degree)) & 1 == 1 { one >> degree } else { 0 } by bits
  }
}

// What comes before some bytes only adds a multiple of itself to the register.
proof fn register_is_linear(earlier: u32, start: u32, bytes: [u8], count: Int) {
  require 0 <= count <= bytes.size

  claim crc.Crc.register_after(earlier ^ start, polynomial, bytes, count)
    == times_x_to(8 * count, earlier) ^ crc.Crc.register_after(start, polynomial, bytes, count)

  if count > 0 {
    register_is_linear(earlier, start, bytes, count - 1)
    own = crc.Crc.register_after(start, polynomial, bytes, count - 1) ^ u32(bytes[count - 1])
    added = times_x_to(8 * (count - 1), earlier)
    prove crc.Crc.register_after(earlier ^ start, polynomial, bytes, count - 1)
        ^ u32(bytes[count - 1])
      == added ^ own
    crc.shift_bits_xor(added, own, polynomial, 8)
    crc.shift_bits_add(earlier, polynomial, 8 * (count - 1), 8)
  }
}

pub proof fn checksums_join(first: [u8], second: [u8]) {
  claim crc.crc32_of(0, first + second)
    == times_x_to(8 * second.size, crc.crc32_of(0, first)) ^ crc.crc32_of(0, second)

  crc.crc32_of_concatenation(0, first, second)
  register_is_linear(crc.crc32_of(0, first), ~u32(0), second, second.size)
}
