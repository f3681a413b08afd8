// Takes a few entries from a large plain file as it goes by in stretches, so that it needn't be in
// memory. Every byte still counts toward the checksum. If anything is amiss this gives up, and
// `archive.decode` says what.
import crc
import ./archive
import ./axes { Axes }
import ./plain { Rounding }
import ./selection { Selection }

// For more entries than this, it's about as quick to read the whole file.
const max_entries = 1 << 14

// `bits` has where each chosen entry starts in the file, and `wanted` the bytes to keep, in order.
pub type Skimmer {
  pub readonly axes: Axes,
  pub readonly chosen: Selection,
  rounding: Rounding,
  file_size: Size,
  bits: List<Int>,
  wanted: List<Int>,
}

// `head` is the start of the file.
pub fn Skimmer.new(head: [u8], file_size: Size, picks: [Text]) -> Skimmer? {
  (shape, rounding, codes_start) = try archive.decode_plain_head(head, file_size)
  chosen = selection.of_picks(shape, picks) catch _ { return none }
  if chosen.entry_count() > max_entries { return none }

  width = rounding.width()
  bits = chosen.offsets(axes.strides(shape.lengths())).map(entry => 8 * codes_start + entry * width)
  var wanted = List<Int>()
  for (first, end) in bits.map(bit => (bit / 8, (bit + width).ceil_div(8)))
      + [(file_size - 4, file_size)] {
    for at in max(first, (wanted.last() else -1) + 1)..end { wanted.push(at) }
  }

  Skimmer { axes: shape, chosen, rounding, file_size, bits, wanted }
}

// What's kept of a stretch of the file. The checksum is of its first `checked` bytes.
pub type Stretch {
  pub readonly end: Size,
  checked: Size = 0,
  checksum: u32 = 0,
  kept: List<u8> = [],
}

pub fn Stretch.at(start: Size) -> Stretch { Stretch { end: start } }

// Adds the bytes that come next in the stretch.
pub fn Skimmer.add(self, edit stretch: Stretch, bytes: [u8]) {
  contents = bytes.first_items(max(@file_size - 4 - stretch.end, 0))
  stretch.checksum = crc.crc32(stretch.checksum, contents)
  stretch.checked += contents.size

  for at in @wanted[@wanted.partition_point(at => at < stretch.end)..] {
    stretch.kept.push(bytes.get(at - stretch.end) else break)
  }

  stretch.end += bytes.size
}

// The stretches have to be in order, and to start with the head that this was made from.
pub fn Skimmer.values(self, stretches: [Stretch]) -> List<F64>? {
  var checksum: u32 = 0, checked = 0, kept = List<u8>()
  for stretch in stretches {
    checksum = shifted(checksum, stretch.checked) ^ stretch.checksum
    checked += stretch.checked
    kept.extend(stretch.kept)
  }

  if checked != @file_size - 4
      or kept.size != @wanted.size
      or kept.le32(kept.size - 4) != checksum {
    return none
  }

  @bits.map(
    bit => @rounding.value_at(kept, 8 * @wanted.partition_point(at => at < bit / 8) + bit % 8)
  )
}

// Returns what some bytes' CRC-32 adds to that of the whole, when this many more come after them.
// That's the CRC times x^(8 * count), as polynomials whose highest bit is x^0.
fn shifted(checksum: u32, count: Size) -> u32 {
  var product = checksum, power: u32 = 1 << (31 - 8), left = count
  while left > 0 {
    if left % 2 == 1 { product = times(product, power) }
    (power, left) = (times(power, power), left / 2)
  }

  product
}

fn times(first: u32, second: u32) -> u32 {
  var product: u32 = 0, term = second
  for bit in reverse 0..32 {
    product ^= term * ((first >> bit) & 1)
    term = (term >> 1) ^ (0xEDB8_8320 * (term & 1))
  }

  product
}
