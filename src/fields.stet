// Numbers that are packed into bit fields, lowest bit first.
import leb128
import cursor/low_bits

// A wider code would count steps that are finer than a float can tell apart.
pub const max_width = 52

pub type Width = Int where 0 <= it <= max_width

pub inline fn largest_code(width: Width) -> Int { (1 << width) - 1 }

const two_to_52 = 4503599627370496.0

// Converts a number under 2^52 in a way that any vector unit can.
pub inline fn small_float(number: u64) -> F64 {
  F64.from_bits(number | two_to_52.bits()) - two_to_52
}

pub inline fn put(edit writer: low_bits.Writer, code: Int, width: Width) {
  require 0 <= code <= largest_code(width)

  if width <= 32 { return writer.put(code, width) }
  writer.put(code, 32)
  writer.put(code >> 32, width - 32)
}

// Adds this many of the bytes' first bits.
pub fn put_bits(edit writer: low_bits.Writer, bytes: [u8], count: Int) {
  for bit in 0..count by 32 {
    width = Width(min(32, count - bit))
    put(edit writer, get(bytes, bit, width), width)
  }
}

// Reads the field that starts at this bit.
pub inline fn get(bytes: [u8], bit: Int, width: Width) -> Int {
  require bit >= 0

  claim result == low_bits.number_at(bytes, bit, width)

  bits = low_bits.peek_at(bytes, bit)
  proof low_bits.buffer_has_number(bits, bytes, bit, 64 - (bit & 7), width)
  Int(bits & u64(largest_code(width)))
}

// One load has every field that's within 56 bits of where it starts.
pub proof fn is_in_word(bytes: [u8], bit: Int, skipped: Int, width: Int) {
  require bit >= 0, bit / 8 + 8 <= bytes.size, skipped >= 0, width >= 0, skipped + width <= 56

  claim ((bytes.load_le64(bit / 8) >> (bit % 8)) >> skipped) & ((u64(1) << width) - 1)
    == low_bits.number_at(bytes, bit + skipped, width)

  word = bytes.load_le64(bit / 8)
  low_bits.field_is_number(word, bytes, 8 * (bit / 8), bit % 8 + skipped, width)
  prove (word >> (bit % 8)) >> skipped == word >> (bit % 8 + skipped) by bits
}

// Writes a signed number in an Exp-Golomb code: 1 bit for 0, 3 for 1 or -1, 5 up to 3, and so on.
pub fn put_small(edit writer: low_bits.Writer, number: i16) {
  code = leb128.zigzag(number) + 1
  extra_bits = code.bit_width() - 1
  writer.unary(u32(extra_bits))
  writer.put(Int(code) - (1 << extra_bits), extra_bits)
}

// Returns the number that these bits start with, and how many of them it takes, unless it's too
// large.
pub inline fn small_at(bits: u64) -> (Int, Int)? {
  extra_bits = bits.trailing_zeros()
  if extra_bits > 16 { return none }

  low = (bits >> (extra_bits + 1)) & ((u64(1) << extra_bits) - 1)
  (leb128.from_zigzag((u64(1) << extra_bits) + low - 1), 2 * extra_bits + 1)
}

// Returns none if the input ends, or if the number is too large.
pub fn read_small(edit reader: low_bits.Reader) -> i16? {
  (number, size) = try small_at(reader.peek())
  reader.skip(size) catch _ { return none }
  i16.of(number)
}

test "small numbers read back" (numbers: List<i16>) {
  var writer = low_bits.Writer.new()
  for number in numbers { put_small(edit writer, number) }

  bytes = writer.finish()
  var reader = low_bits.reader(bytes)
  for number in numbers { expect read_small(edit reader) == number }
  expect read_small(edit reader) is none
}

test "fields of any widths read back" (items: List<(u64, Width)>) {
  codes = items.map(((number, width)) => Int(number % (u64(1) << width)))
  var writer = low_bits.Writer.new(), bit = 0
  for i, (_, width) in items { put(edit writer, codes[i], width) }

  bytes = writer.finish()
  for i, (_, width) in items {
    expect get(bytes, bit, width) == codes[i]
    bit += width
  }

  expect bytes.size == bit.ceil_div(8)
}
