import random
import ./samples { Finite }

fn parse(text: [u8], value_name: Text? = none) -> Sweep {
  var reader = Reader(value_name)
  for line in text.split_inclusive('\n') { reader.add_line(line) }
  reader.finish()
}

test "coordinates keep their spelling, and the order they first came in" {
  found = parse("mass,drag,range\n2,0.10,1\n1,0.1,4\n1,0.10,3\n2,0.1, 2e0")
  expect found.axes.list == [
    Axis { name: "mass", coordinates: ["2", "1"] },
    Axis { name: "drag", coordinates: ["0.10", "0.1"] },
  ]
  expect found.axes.value_name == "range"
  expect found.values == [1.0, 2.0, 3.0, 4.0]
}

test "the values may be in any column" {
  found = parse("a,out,b\r\nx,1,p\r\nx,2,q\r\n", "out")
  expect found.axes.list.map(axis => axis.name) == ["a", "b"]
  expect found.values == [1.0, 2.0]
}

test "a quoted coordinate keeps its commas, quotes and line breaks" {
  found = parse("a,v\n\"x,\"\"y\"\"\",1\n\"p\r\nq\",2\n,3\n")
  expect found.axes.list[0].coordinates == ["x,\"y\"", "p\r\nq", ""]
}

test "each value lands under its own coordinates, whatever order the rows are in" (seed: u16) {
  var rows = List.filled_by(600, i => "{i / 200},{i % 200},{i}\n"), rng = random.new(seed)
  rng.shuffle(edit rows)
  found = parse("a,b,v\n" + rows.join(""))
  for entry, value in found.values {
    i = value.to_int() else panic("the values are whole")
    expect found.axes.describe(entry) == "a={i / 200} b={i % 200}"
  }
}

test "a table with a missing or repeated run is refused" {
  expect parse("a,b,v\n1,1,0\n1,2,0\n2,2,0\n") fails runs.Problem.missing_runs(3, 4, "a=2 b=1")
  expect parse("a,b,v\n1,1,0\n1,2,0\n2,1,0\n") fails runs.Problem.missing_runs(3, 4, "a=2 b=2")
  expect parse("a,b,v\n1,1,0\n1,2,0\n2,2,0\n1,2,0\n") fails runs.Problem.repeated_run("a=1 b=2")
  expect parse("a,v\n1,0\n1,0\n") fails runs.Problem.repeated_run("a=1")
}

test "input that isn't a table of finite numbers is refused" {
  expect parse("") fails Problem.no_rows
  expect parse("a,v\n") fails Problem.no_rows
  expect parse("v\n1\n") fails axes.Problem.no_axes
  expect parse("a,v\n1,2\n", "w") fails Problem.no_such_column("w")
  expect parse("a,v\n1,2\n2,nan\n") fails Problem.not_finite(3, "nan")
  expect parse("a,v\n1,1e999\n") fails Problem.not_finite(2, "1e999")
  expect parse("a,v\n1,\n") fails Problem.not_finite(2, "")
  expect parse("a,v\n1,2,3\n") fails Problem.malformed(2, :wrong_cell_count)
  expect parse("a,v\n\"1,2\n") fails Problem.malformed(2, :unclosed_quote)
}

fn written(shape: Axes, values: [F64]) -> List<u8> {
  var bytes = header(shape).into_bytes()
  rows = Rows(shape.list)
  for first in 0..values.size by 1001 {
    rows.add_to(edit bytes, first, values[first..].first_items(1001))
  }

  bytes
}

test "any names, coordinates and values read back exactly" (
  names: [Text; 3],
  first: [Text; 2],
  second: [Text; 3],
  values: [Finite; 6],
) {
  list = [Axis { name: names[0], coordinates: first }, Axis { name: names[1], coordinates: second }]
  shape = Axes(list, names[2]) catch _ { return }
  numbers = values.map(value => F64(value))
  expect parse(written(shape, numbers)) == Sweep { axes: shape, values: numbers }
  expect decode_labels(encode_labels(list)) == shape.list
}

test "rows carry on correctly from one block to the next" {
  shape = axes.numbered([7, 50, 30])
  values = List.filled_by(shape.entry_count, i => F64(i))
  expect parse(written(shape, values)) == Sweep { axes: shape, values }
}
