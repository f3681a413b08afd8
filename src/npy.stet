// NumPy's .npy files, for arrays of little-endian floats.
import math
import parallel
import ./axes { Axes, Axis }
import ./sweep { Sweep }
import ./transposing

pub const magic: [u8] = [0x93, 'N', 'U', 'M', 'P', 'Y']

pub type Problem =
  | bad_header
  | unsupported_type(Text)
  | wrong_length
  | other_shape(lengths: List<Int>, wanted: List<Int>)
  | not_finite(entry: Text)

pub Problem is Shown {
  fn text(self) -> Text {
    match self {
      :bad_header => "the .npy header is damaged, or its array is empty"
      :unsupported_type(name) => "the array's type is '{name}', and only '<f8' and '<f4' are read"
      :wrong_length => "the .npy file doesn't have as many values as its header says"
      :other_shape(lengths, wanted) => "the array's shape is {lengths}, but the axes' is {wanted}"
      :not_finite(entry) => "the value at {entry} isn't a finite number"
    }
  }
}

pub table Item | code: Str | size: Int {
  f32          | "<f4"     | 4
  f64          | "<f8"     | 8
}

pub data Header { item: Item, is_fortran_order: Bool, lengths: List<Int>, entry_count: Size }

// How many of a file's first bytes `header_size` needs.
pub const prefix_size = 12

// Returns where the values start.
pub fn header_size(prefix: [u8]) -> Size fails Problem {
  if prefix.size < prefix_size or not prefix.starts_with(magic) { fail :bad_header }
  match prefix[6] {
    1 => 10 + Int(prefix.load_le16(8))
    2 | 3 => 12 + Int(prefix.load_le32(8))
    else => fail :bad_header
  }
}

// The header is a Python dictionary, as in {'descr': '<f8', 'fortran_order': False, 'shape': (2,)}.
pub fn parse_header(file: [u8]) -> Header fails Problem {
  bytes = file.slice(0, header_size(file)) else fail :bad_header
  dictionary = bytes.replace("\"", "'").replace(" ", "")
  code = between(dictionary, "'descr':'", '\'') else fail :bad_header
  item = Item.all.first_where(each => each.code.bytes == code)
    else fail :unsupported_type(code.utf8_lossy())

  is_fortran_order = dictionary.contains("'fortran_order':True")
  if is_fortran_order == dictionary.contains("'fortran_order':False") { fail :bad_header }

  shape = between(dictionary, "'shape':(", ')') else fail :bad_header
  var lengths = List<Int>(), entry_count: Size = 1
  for digits in (shape.strip_suffix(",") else shape).split(',') {
    length = digits.parse_digits(10) else fail :bad_header
    product = entry_count.checked_mul(length) else fail :bad_header
    entry_count = Size.of(product) else fail :bad_header
    lengths.push(length)
  }

  if entry_count == 0 { fail :bad_header }
  Header { item, is_fortran_order, lengths, entry_count }
}

fn between(text: [u8], start: [u8], end: u8) -> [u8]? {
  from text

  (inside, after) = (try text.cut_bytes(start).1).cut(end)
  if after is none { none } else { inside }
}

// Adds each whole value in the bytes, and returns how many bytes that took.
pub fn Header.add_values(self, bytes: [u8], edit values: List<F64>) -> Int {
  (first, count) = (values.size, bytes.size / @item.size)
  values.grow_by(count, 0.0)
  @item.decode(bytes[..count * @item.size], edit values[first..])
  count * @item.size
}

pub simd fn Item.decode(self, bytes: [u8], edit values: [F64]) {
  require bytes.size == values.size * @size

  match self {
    :f32 => for i in 0..values.size { values[i] = F64(F32.from_bits(bytes.load_le32(4 * i))) }
    :f64 => for i in 0..values.size { values[i] = F64.from_bits(bytes.load_le64(8 * i)) }
  }
}

// Anything finite times 0 is 0.
simd fn are_finite(values: [F64]) -> Bool { math.sum_of(values, value => value * 0.0) == 0.0 }

// If there are no labels, the axes are numbered.
pub fn Header.finish(self, take values: List<F64>, labels: List<Axis>?, value_name: Str) -> Sweep {
  if values.size != @entry_count { fail Problem.wrong_length }
  shape = if labels is some(list) {
    Axes(list, value_name)
  } else {
    axes.numbered(@lengths, value_name)
  }

  if shape.lengths() != @lengths { fail Problem.other_shape(@lengths, shape.lengths()) }

  if @is_fortran_order {
    backward = List.filled_by(@lengths.size, k => @lengths.size - 1 - k)
    values = transposing.transposed(values, @lengths.reversed(), backward)
  }

  if not parallel.map(values.chunks(1 << 16).list(), part => are_finite(part)).all(each => each) {
    entry = values.find_where(value => not value.is_finite()) else panic("one isn't finite")
    fail Problem.not_finite(shape.describe(entry))
  }

  Sweep { axes: shape, values }
}

// Returns the header for 64-bit floats, with the last axis changing fastest.
pub fn encode_header(lengths: [Int]) -> List<u8> {
  shape = lengths.map(length => "{length},").join(" ")
  dictionary = "\{'descr': '<f8', 'fortran_order': False, 'shape': (" + shape + ")}"

  // The values have to start at a multiple of 64 bytes.
  size = (prefix_size + dictionary.size + 1).round_up(64) - prefix_size
  concat([magic, [2, 0], u32(size).le_bytes(), dictionary.pad_end(size - 1), "\n"])
}

pub fn encode_values(values: [F64]) -> List<u8> {
  var bytes = List<u8>()
  bytes.put_le64s(values, value => value.bits())
  bytes
}
