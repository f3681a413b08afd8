// The bytes of each part of a file's header. Its writer claims to add these, and its reader claims
// that if they come next, it returns the same part and moves past them.
part of archive

pub spec fn version_bytes(kept: Tolerance?) -> List<u8> {
  given = kept else return [first_version]
  [tolerance_version] + float_bytes(given.atol) + float_bytes(given.rtol)
}

spec fn header_bytes(measured: Accuracy, shape: Axes, method: Method) -> List<u8> {
  float_bytes(measured.relative)
    + float_bytes(measured.rms)
    + float_bytes(measured.largest)
    + axes_bytes(shape)
    + [method.tag]
}

spec fn float_bytes(number: F64) -> List<u8> {
  n = number.bits()
  [
    u8.wrap(n),
    u8.wrap(n >> 8),
    u8.wrap(n >> 16),
    u8.wrap(n >> 24),
    u8.wrap(n >> 32),
    u8.wrap(n >> 40),
    u8.wrap(n >> 48),
    u8.wrap(n >> 56),
  ]
}

pub spec fn axes_bytes(shape: Axes) -> List<u8> {
  text_bytes(shape.value_name) + list_bytes(shape.list)
}

spec fn list_bytes(list: [Axis]) -> List<u8> {
  leb128.encoding(list.size) + list.flat_map(axis_bytes)
}

spec fn axis_bytes(axis: Axis) -> List<u8> { text_bytes(axis.name) + texts_bytes(axis.coordinates) }

spec fn texts_bytes(texts: [Text]) -> List<u8> {
  leb128.encoding(texts.size) + texts.flat_map(text_bytes)
}

spec fn text_bytes(text: Text) -> List<u8> { leb128.encoding(text.size) + text.bytes }
