fn file_of(dictionary: Str, values: [u8]) -> List<u8> {
  concat([magic, [1, 0], u16(dictionary.size).le_bytes(), dictionary, values])
}

fn array_file(code: Str, order: Str, shape: Str, values: [u8]) -> List<u8> {
  file_of("\{'descr': '{code}', 'fortran_order': {order}, 'shape': {shape}, }  \n", values)
}

fn parse(file: [u8], labels: List<Axis>? = none) -> Sweep {
  header = parse_header(file)
  var values = List<F64>()
  _ = header.add_values(file[header_size(file)..], edit values)
  header.finish(values, labels, "value")
}

const six = [1.0, 2.0, 3.0, 4.0, 5.0, 6.5]

test "arrays are read in either order, and of either size of float" {
  found = parse(array_file("<f8", "False", "(2, 3)", encode_values(six)))
  expect found.axes == axes.numbered([2, 3]) and found.values == six
  expect parse(array_file("<f8", "True", "(2, 3)", encode_values(six))).values
    == [1.0, 3.0, 5.0, 2.0, 4.0, 6.5]
  expect parse(array_file("<f4", "False", "(1,)", [0, 0, 0xC0, 0x3F])).values == [1.5]
}

test "what's written reads back, and its values are aligned" {
  lengths: List<Int> = each([6], [3, 1, 2])
  expect encode_header(lengths).size % 64 == 0
  expect parse(encode_header(lengths) + encode_values(six))
    == Sweep { axes: axes.numbered(lengths), values: six }
}

test "an array that isn't a table of finite floats is refused" {
  values = encode_values(six)
  expect parse(array_file("<i8", "False", "(6,)", values)) fails Problem.unsupported_type("<i8")
  expect parse(array_file(">f8", "False", "(6,)", values)) fails Problem.unsupported_type(">f8")
  expect parse(array_file("<f8", "0", "(6,)", values)) fails Problem.bad_header
  for shape in ["()", "(0, 999999999999)", "(-6,)", "(9999999999, 9999999999)", "(6"] {
    expect parse(array_file("<f8", "False", shape, values)) fails Problem.bad_header
  }

  for shape in ["(5,)", "(999999999999,)"] {
    expect parse(array_file("<f8", "False", shape, values)) fails Problem.wrong_length
  }

  expect parse(array_file("<f8", "False", "(2,)", encode_values([
    1.0,
    F64.nan(),
  ]))) fails Problem.not_finite("axis0=1")
}

test "labels have to fit the array" {
  file = array_file("<f8", "False", "(2, 3)", encode_values(six))
  expect parse(file, axes.numbered([3, 2]).list) fails Problem.other_shape(_, _)
}
