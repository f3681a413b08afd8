// Takes a few entries from a large plain file as it goes by in stretches, so that it needn't be in
// memory. Every byte still counts toward the checksum. If anything is amiss this gives up, and
// `archive.decode` says what.
part proofs/skimming

import crc
import ./archive
import ./axes { Axes }
import ./picking
import ./plain { Rounding }
import ./selection { Selection }

// For more entries than this, it's about as quick to read the whole file.
const max_entries = 1 << 14

// `bits` has where each chosen entry starts in the file, and `wanted` the bytes to keep, in order.
pub type Skimmer {
  pub readonly axes: Axes,
  pub readonly chosen: Selection,
  rounding: Rounding,
  pub readonly file_size: Size,
  bits: List<Int>,
  wanted: List<Int>,
}

// `head` is the start of the file.
pub fn Skimmer.new(head: [u8], file_size: Size, picks: [Text]) -> Skimmer? {
  claim if result is some(skimmer) { skimmer.file_size == file_size }

  (shape, rounding, codes_start) = try archive.decode_plain_head(head, file_size)
  chosen = picking.select(shape, picks) catch _ { return none }
  if chosen.entry_count() > max_entries { return none }

  width = rounding.width()
  bits = chosen.offsets(axes.strides(shape.lengths())).map(entry => 8 * codes_start + entry * width)
  var wanted = List<Int>()
  for bit in bits {
    for at in max(bit / 8, (wanted.last() else -1) + 1)..(bit + width).ceil_div(8) {
      wanted.push(at)
    }
  }

  Skimmer { axes: shape, chosen, rounding, file_size, bits, wanted }
}

// What's kept of a stretch of the file. `seal` has what it holds of the file's stored checksum, and
// `checksum` is of its other bytes.
pub type Stretch {
  start: Size,
  pub readonly end: Size,
  checksum: u32 = 0,
  seal: List<u8> = [],
  kept: List<u8> = [],
}

// Whether the stretch was made from these bytes of a file.
pub spec fn Stretch.is_of(self, file: [u8]) -> Bool {
  split = min(max(file.size - 4, @start), @end)
  @start <= @end
    and (@start == @end or @end <= file.size)
    and @checksum == crc.crc32_of(0, between(file, @start, split))
    and @seal == between(file, split, @end)
}

pub fn Stretch.at(start: Size) -> Stretch {
  claim result.end == start
  claim every file: List<u8> { result.is_of(file) }

  Stretch { start, end: start }
}

// Adds the bytes that come next in the stretch.
pub fn Skimmer.add(self, edit stretch: Stretch, bytes: [u8]) {
  claim stretch.end == old stretch.end + bytes.size
  claim every file: List<u8> {
    if file.size == @file_size
        and (old stretch).is_of(file)
        and bytes == between(file, old stretch.end, stretch.end) {
      stretch.is_of(file)
    }
  }

  contents = bytes.first_items(max(@file_size - 4 - stretch.end, 0))
  prove every file: List<u8> {
    crc.crc32_of(crc.crc32_of(0, between(file, stretch.start, stretch.end)), contents)
      == crc.crc32_of(0, between(file, stretch.start, stretch.end) + contents)
  } by {
    crc.crc32_of_concatenation(0, between(file, stretch.start, stretch.end), contents)
  }

  stretch.checksum = crc.crc32(stretch.checksum, contents)
  stretch.seal.extend(bytes[contents.size..])

  for at in @wanted[@wanted.partition_point(at => at < stretch.end)..] {
    stretch.kept.push(bytes.get(at - stretch.end) else break)
  }

  stretch.end += bytes.size
}

// Whether the stretches are the whole file, in order, and its checksum is right.
fn Skimmer.checks_out(self, stretches: [Stretch]) -> Bool {
  claim every file: List<u8> {
    if result and file.size == @file_size and every stretch in stretches { stretch.is_of(file) } {
      archive.is_sealed(file)
    }
  }

  var checksum: u32 = 0, seal = List<u8>(), end: Size = 0
  for stretch in stretches {
    invariant every file: List<u8> {
      if file.size == @file_size and every each in stretches { each.is_of(file) } {
        Stretch { start: 0, end, checksum, seal }.is_of(file)
      }
    }

    if stretch.start != end { return false }
    checked = stretch.end - stretch.start - stretch.seal.size
    prove every file: List<u8> {
      crc.crc32_of(0, between(file, 0, end) + between(file, end, end + checked))
        == times_x_to(
          8 * between(file, end, end + checked).size,
          crc.crc32_of(0, between(file, 0, end)),
        ) ^ crc.crc32_of(0, between(file, end, end + checked))
    } by {
      checksums_join(between(file, 0, end), between(file, end, end + checked))
    }

    checksum = shifted(checksum, checked) ^ stretch.checksum
    seal.extend(stretch.seal)
    end = stretch.end
  }

  end == @file_size and seal.le32(0) == checksum
}

// The stretches have to be in order, and to start with the head that this was made from.
pub fn Skimmer.values(self, stretches: [Stretch]) -> List<F64>? {
  claim every file: List<u8> {
    if result is not none
        and file.size == @file_size
        and every stretch in stretches { stretch.is_of(file) } {
      archive.is_sealed(file)
    }
  }

  if not @checks_out(stretches) { return none }

  kept = stretches.flat_map(stretch => stretch.kept)
  if kept.size != @wanted.size { return none }

  @bits.map(
    bit => @rounding.value_at(kept, 8 * @wanted.partition_point(at => at < bit / 8) + bit % 8)
  )
}

// Returns what some bytes' CRC-32 adds to that of the whole, when this many more come after them.
// That's the CRC times x^(8 * count), as polynomials whose highest bit is x^0.
fn shifted(checksum: u32, count: Size) -> u32 {
  claim result == times_x_to(8 * count, checksum)

  var product = checksum, power: u32 = one >> 8, left = count
  spec var exponent = 8, done = 0
  while left > 0 {
    invariant exponent > 0 and done >= 0 and done + left * exponent == 8 * count
    invariant power == times_x_to(exponent, one) and product == times_x_to(done, checksum)

    proof multiplies(product, exponent)
    proof multiplies(power, exponent)
    proof crc.shift_bits_add(checksum, polynomial, done, exponent)
    proof crc.shift_bits_add(one, polynomial, exponent, exponent)
    if left % 2 == 1 {
      product = times(product, power)
      spec done += exponent
    }

    (power, left) = (times(power, power), left / 2)
    spec exponent *= 2
  }

  product
}

const one: u32 = 1 << 31
const polynomial: u32 = 0xEDB8_8320

fn times(first: u32, second: u32) -> u32 {
  claim result == partial_product(first, second, 32)

  var product: u32 = 0, term = second
  for degree in 0..32 {
    invariant product == partial_product(first, second, degree)
      and term == times_x_to(degree, second)

    product ^= term * ((first >> (31 - degree)) & 1)
    term = (term >> 1) ^ (polynomial * (term & 1))
  }

  product
}
