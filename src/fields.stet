// Numbers that are packed into bit fields, lowest bit first.
import cursor/low_bits

// A wider code would count steps that are finer than a float can tell apart.
pub const max_width = 52

pub type Width = Int where 0 <= it <= max_width

pub inline fn largest_code(width: Width) -> Int { (1 << width) - 1 }

pub inline fn put(edit writer: low_bits.Writer, code: Int, width: Width) {
  require 0 <= code <= largest_code(width)

  if width <= 32 { return writer.put(code, width) }
  writer.put(code, 32)
  writer.put(code >> 32, width - 32)
}

// Reads the field that starts at this bit.
pub inline fn get(bytes: [u8], bit: Int, width: Width) -> Int {
  require bit >= 0

  Int(low_bits.peek_at(bytes, bit) & u64(largest_code(width)))
}

test "fields of any widths read back" (items: List<(u64, Width)>) {
  codes = items.map(((number, width)) => Int(number % (u64(1) << width)))
  var writer = low_bits.Writer.new(), bit = 0
  for i, (_, width) in items { put(edit writer, codes[i], width) }

  bytes = writer.finish()
  for i, (_, width) in items {
    expect get(bytes, bit, width) == codes[i]
    bit += width
  }

  expect bytes.size == bit.ceil_div(8)
}
