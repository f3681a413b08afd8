// The packed file. Numbers are little-endian, a count is a LEB128 varint, and a text is a count of
// bytes and then its UTF-8.
//
//   4 bytes   "TTPK"
//   1 byte    the format's version: 2 if the file has a tolerance, and otherwise 1
//   16 bytes  only in version 2: atol and rtol, as floats
//   24 bytes  the measured relative, root-mean-square and largest errors, as floats
//   a text    the name of the values
//   a count   of axes. Each has its name, a count of coordinates and those, all as texts
//   1 byte    0 for a plainly rounded table, 1 for a train, or 2 for either with corrections
//   the body  as plain.stet or train.stet describes. Corrections are as in corrections.stet, and
//             are followed by a 0 or a 1, and that body
//   4 bytes   the CRC-32 of all that came before
part proofs/archive

import crc
import cursor
import leb128
import ./accuracy { Accuracy }
import ./axes { Axes, Axis }
import ./corrections { Corrections }
import ./halves { Halves }
import ./plain { Plain, Rounding }
import ./selection { Selection }
import ./tolerance { Absolute, Relative, Tolerance }
import ./train { Train }

pub const magic = "TTPK"

// Programs from before tolerances refuse any version but the first.
const first_version: u8 = 1
const tolerance_version: u8 = 2

// The bytes that recording a tolerance adds to a file.
pub const tolerance_size = 16

pub table Problem | message: Str {
  not_packed      | "the file isn't a packed table"
  unknown_version | "the file was packed by another version of this program"
  bad_checksum    | "the file is damaged or incomplete: the checksum is wrong"
  malformed       | "the file is damaged: its parts don't fit together"
}

pub Problem is Shown {
  fn text(self) -> Text { @message }
}

pub table Method | tag: u8 {
  plain          | 0
  train          | 1
  corrected      | 2
}

pub type Body = plain(Plain) | train(Train) | corrected(Corrections, base: Body)

// A body as it's stored, which is how the packer and the search pass one around.
pub data EncodedBody { method: Method, bytes: List<u8> }

pub data Archive { axes: Axes, tolerance: Tolerance?, accuracy: Accuracy, body: Body }

pub fn encode(
  shape: Axes,
  measured: Accuracy,
  method: Method,
  body: [u8],
  kept: Tolerance? = none,
) -> List<u8> {
  claim result.size == 33 + version_bytes(kept).size + axes_bytes(shape).size + body.size
  claim is_sealed(result)
  claim result[..result.size - 4]
    == magic.bytes + version_bytes(kept) + header_bytes(measured, shape, method) + body

  var out = concat([magic, encode_version(kept)])
  out.put_le64(measured.relative.bits())
  out.put_le64(measured.rms.bits())
  out.put_le64(measured.largest.bits())
  out.append(encode_axes(shape))
  out.push(method.tag)
  out.extend(body)
  out.put_le32(crc.crc32(0, out))
  out
}

fn encode_version(kept: Tolerance?) -> List<u8> {
  claim result == version_bytes(kept)

  given = kept else return [first_version]
  var out: List<u8> = [tolerance_version]
  out.put_le64(given.atol.bits())
  out.put_le64(given.rtol.bits())
  out
}

fn encode_axes(shape: Axes) -> List<u8> {
  claim result == axes_bytes(shape)

  var out = List<u8>()
  cursor.put_length_prefixed(edit out, shape.value_name)
  put_axes(edit out, shape.list)
  out
}

fn put_axes(edit out: List<u8>, list: [Axis]) {
  claim out == old out + list_bytes(list)

  leb128.put(edit out, u64(list.size))
  for k, axis in list {
    invariant out == old out + leb128.encoding(list.size) + list[..k].flat_map(axis_bytes)

    cursor.put_length_prefixed(edit out, axis.name)
    put_texts(edit out, axis.coordinates)
  }
}

fn put_texts(edit out: List<u8>, texts: [Text]) {
  claim out == old out + texts_bytes(texts)

  leb128.put(edit out, u64(texts.size))
  for i, text in texts {
    invariant out == old out + leb128.encoding(texts.size) + texts[..i].flat_map(text_bytes)

    cursor.put_length_prefixed(edit out, text)
  }
}

pub fn decode(file: [u8]) -> Archive fails Problem {
  claim if succeeds { is_sealed(file) }

  if not file.starts_with(magic) { fail :not_packed }
  if file.size < magic.size + 1 + 4 { fail :bad_checksum }
  if not (first_version <= file[magic.size] <= tolerance_version) { fail :unknown_version }

  contents = file[..file.size - 4]
  if crc.crc32(0, contents) != file.load_le32(contents.size) { fail :bad_checksum }
  read_parts(contents[magic.size..]) catch _ { fail :malformed }
}

pub spec fn is_sealed(file: [u8]) -> Bool {
  file.size >= 4 and crc.crc32_of(0, file[..file.size - 4]) == file.load_le32(file.size - 4)
}

// A file opens to just the axes, tolerance, errors and body that it was made from.
pub proof fn opens_as_written(
  shape: Axes,
  measured: Accuracy,
  method: Method,
  bytes: [u8],
  kept: Tolerance?,
) {
  claim if decode_body(shape, method, bytes) returns some(body) {
    identical(decode(encode(shape, measured, method, bytes, kept)), Archive {
      axes: shape,
      tolerance: kept,
      accuracy: measured,
      body,
    })
  }
}

// A file that opens no longer does after any one of its bytes is changed.
pub proof fn damage_is_refused(file: [u8], at: Int, byte: u8) {
  require 0 <= at < file.size, byte != file[at], is_sealed(file)

  claim not is_sealed(file.with_item_at(at, byte))

  if at < file.size - 4 { crc.crc32_shows_change(0, file[..file.size - 4], at, byte) }
}

fn read_parts(bytes: [u8]) -> Archive {
  var input = cursor.new(bytes)
  kept = read_version(edit input)
  (measured, shape, method) = read_header(edit input)
  body = decode_body(shape, method, input.rest) else fail Problem.malformed
  Archive { axes: shape, tolerance: kept, accuracy: measured, body }
}

// Reads the version, and the tolerance if that has one.
fn read_version(edit input: cursor.Cursor) -> Tolerance? {
  claim every kept: Tolerance? {
    if (old input.rest).starts_with(version_bytes(kept)) {
      succeeds and identical(result, kept) and old input.rest == version_bytes(kept) + input.rest
    }
  }

  version = input.u8()
  if version == first_version { return none }
  if version != tolerance_version { fail Problem.unknown_version }

  Tolerance {
    atol: Absolute.of(read_float(edit input)) else fail Problem.malformed,
    rtol: Relative.of(read_float(edit input)) else fail Problem.malformed,
  }
}

fn read_header(edit input: cursor.Cursor) -> (Accuracy, Axes, Method) {
  claim every header: (Accuracy, Axes, Method) {
    bytes = header_bytes(header.0, header.1, header.2)
    if (old input.rest).starts_with(bytes) {
      succeeds and identical(result, header) and old input.rest == bytes + input.rest
    }
  }

  measured = Accuracy {
    relative: read_float(edit input),
    rms: read_float(edit input),
    largest: read_float(edit input),
  }

  shape = read_axes(edit input)
  (measured, shape, read_method(edit input))
}

fn read_method(edit input: cursor.Cursor) -> Method {
  tag = input.u8()
  Method.all.first_where(each => each.tag == tag) else fail Problem.malformed
}

// Reads the start of a plain file of this size, and returns its axes, its rounding and where its
// codes start. None of that can be trusted until the checksum has been checked.
pub fn decode_plain_head(head: [u8], file_size: Size) -> (Axes, Rounding, Size)? {
  var input = cursor.new(try head.strip_prefix(magic))
  _ = read_version(edit input) catch _ { return none }
  (_, shape, method) = read_header(edit input) catch _ { return none }
  if method is not :plain { return none }

  rounding = try (plain.read_rounding(edit input) catch _ { return none })
  start = head.size - input.remaining()
  if start + rounding.codes_size(shape.entry_count) + 4 == file_size {
    (shape, rounding, start)
  } else {
    none
  }
}

fn read_axes(edit input: cursor.Cursor) -> Axes {
  claim every shape: Axes {
    if (old input.rest).starts_with(axes_bytes(shape)) {
      succeeds and result == shape and old input.rest == axes_bytes(shape) + input.rest
    }
  }

  value_name = read_text(edit input)
  Axes(read_list(edit input), value_name)
}

// No list is sized by a count from the file, so a false count only runs out of input.
fn read_list(edit input: cursor.Cursor) -> List<Axis> {
  claim every list: List<Axis> {
    if (old input.rest).starts_with(list_bytes(list)) {
      succeeds and result == list and old input.rest == list_bytes(list) + input.rest
    }
  }

  count = input.varint_size()
  var found = List<Axis>()
  for k in 0..count {
    invariant every list: List<Axis> {
      if (old input.rest).starts_with(list_bytes(list)) {
        count == list.size
          and found == list[..k]
          and old input.rest == leb128.encoding(count) + list[..k].flat_map(axis_bytes) + input.rest
      }
    }

    found.push(read_axis(edit input))
  }

  found
}

fn read_axis(edit input: cursor.Cursor) -> Axis {
  claim every axis: Axis {
    if (old input.rest).starts_with(axis_bytes(axis)) {
      succeeds and result == axis and old input.rest == axis_bytes(axis) + input.rest
    }
  }

  Axis { name: read_text(edit input), coordinates: read_texts(edit input) }
}

fn read_texts(edit input: cursor.Cursor) -> List<Text> {
  claim every texts: List<Text> {
    if (old input.rest).starts_with(texts_bytes(texts)) {
      succeeds and result == texts and old input.rest == texts_bytes(texts) + input.rest
    }
  }

  count = input.varint_size()
  var found = List<Text>()
  for i in 0..count {
    invariant every texts: List<Text> {
      if (old input.rest).starts_with(texts_bytes(texts)) {
        count == texts.size
          and found == texts[..i]
          and old input.rest
            == leb128.encoding(count) + texts[..i].flat_map(text_bytes) + input.rest
      }
    }

    found.push(read_text(edit input))
  }

  found
}

fn read_float(edit input: cursor.Cursor) -> F64 {
  claim every number: F64 {
    if (old input.rest).starts_with(float_bytes(number)) {
      succeeds and identical(result, number) and old input.rest == float_bytes(number) + input.rest
    }
  }

  F64.from_bits(input.le64())
}

fn read_text(edit input: cursor.Cursor) -> Text {
  claim every text: Text {
    if (old input.rest).starts_with(text_bytes(text)) {
      succeeds and result == text and old input.rest == text_bytes(text) + input.rest
    }
  }

  input.length_prefixed().utf8() else fail Problem.malformed
}

pub fn decode_body(shape: Axes, method: Method, bytes: [u8]) -> Body? {
  from bytes

  match method {
    :plain => :plain(try plain.decode(bytes, shape.entry_count))
    :train => :train(try train.decode(bytes, shape.lengths()))
    :corrected => {
      var input = cursor.new(bytes)
      added = try (corrections.read_from(edit input, shape.entry_count) catch _ { return none })
      base_method = read_method(edit input) catch _ { return none }
      if base_method is :corrected { return none }
      :corrected(added, try decode_body(shape, base_method, input.rest))
    }
  }
}

// Returns the selected entries, with the last axis changing fastest.
pub fn Body.values(self, lengths: [Int], chosen: Selection) -> List<F64> {
  @reader(lengths, chosen).values(chosen)
}

// What a slice's pieces share. Every value that's measured, or printed from a train, is from here.
pub type Reader =
  | plain(Plain, strides: List<Int>)
  | train(Halves)
  | corrected(read Corrections, base: Reader, strides: List<Int>)

pub fn Body.reader(self, lengths: [Int], chosen: Selection) -> Reader {
  from self

  match self {
    :plain(stored) => :plain(stored, axes.strides(lengths))
    :train(stored) => :train(stored.halves(chosen))
    :corrected(added, base) =>
      :corrected(added, base.reader(lengths, chosen), axes.strides(lengths))
  }
}

// Returns how many entries a piece needs, for them to be extracted at nearly full speed.
pub fn Reader.least_piece(self) -> Int {
  match self {
    :plain(_, _) => 1
    :train(both) => 256 * min(both.rank(), 512)
    :corrected(_, base, _) => base.least_piece()
  }
}

// Passes on the entries of one of the slice's pieces, with the last axis changing fastest. Each
// block but the last has `grouping.block_size` of them.
pub fn Reader.each_block(self, piece: Selection, use: fn([F64])) {
  :corrected(added, base, strides) = self else return @each_base_block(piece, use)
  entries = piece.offsets(strides)
  var block = List<F64>(), done = 0
  base.each_base_block(piece, found => {
    block.clear()
    block.extend(found)
    added.apply(entries[done..][..found.size], edit block)
    done += found.size
    use(block)
  })
}

fn Reader.each_base_block(self, piece: Selection, use: fn([F64])) {
  match self {
    :plain(stored, strides) => stored.each_block(piece, strides, use)
    :train(both) => both.each_block(piece, use)
    :corrected(_, _, _) => panic("a base has no corrections of its own")
  }
}

pub fn Reader.values(self, piece: Selection) -> List<F64> {
  var values = List<F64>()
  values.reserve(piece.entry_count())
  @each_block(piece, block => values.extend(block))
  values
}
