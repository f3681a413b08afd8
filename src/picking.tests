fn sample() -> Axes {
  list = [
    Axis { name: "a", coordinates: ["3", "1e-01", "2", "2.0"] },
    Axis { name: "a=b", coordinates: ["x", "y=z"] },
  ]

  Axes(list, "v")
}

fn picked(picks: [Text]) -> List<List<Int>> { select(sample(), picks).positions }

test "picked coordinates keep the table's order, and come once" {
  expect picked([]) == [[0, 1, 2, 3], [0, 1]]
  expect picked(["a=2", "a=3", "a=2"]) == [[0, 2], [0, 1]]
  expect picked(["a=b=y=z"]) == [[0, 1, 2, 3], [1]]
}

test "a number may be spelled another way, unless that's ambiguous" {
  expect picked(["a=0.1"])[0] == [1]
  expect picked(["a=2.0"])[0] == [3]
  expect picked(["a=2.00"]) fails :no_such_coordinate("a=2.00")
}

fn finds(pick: Str, coordinate: Str) -> Bool {
  only = Axes([Axis { name: "a", coordinates: [coordinate] }], "v")
  _ = select(only, ["a={pick}"]) catch _ { return false }
  true
}

test "a whole number of any length picks itself, and none of its neighbors" (
  high: u64,
  low: u32,
  gap: i8,
) {
  number = (i128(high) * i128(each(1, 1_000_000_000_000)) + i128(low)) * i128(each(1, -1))
  other = number + i128(gap)
  padded = if other < 0 { "-00{-other}" } else { "+0{other}" }
  expect finds("{other}", "{number}") == (gap == 0)
  expect finds(padded, "{number}") == (gap == 0)
  expect finds("{number}", padded) == (gap == 0)
}

test "a float is picked however many of its digits were printed" {
  (short, long) = each(
    ("0.1", "1.000000000000000056e-01"),
    ("0.30000000000000004", "3.000000000000000444e-01"),
    ("1e23", "9.999999999999999161e+22"),
    ("-1e22", "-10000000000000000000000"),
    ("0", "-0.0"),
  )

  expect finds(short, long) and finds(long, short)
  expect not finds("9007199254740993", "9007199254740992.0")
}

// The rule for one pick, one coordinate at a time.
fn slowly_found(texts: [Text], wanted: Str) -> Int? {
  if texts.find(wanted) is some(position) { return position }

  number = try wanted.to_float()
  equal = List.filled_by(texts.size, i => i).filter(i => {
    texts[i].to_float() == number and whole_digits(texts[i], number) == whole_digits(wanted, number)
  })

  if equal is [position] { position } else { none }
}

const spellings: List<Text> = [
  "1", "1.0", "01", "1e0", "-1", "0", "-0", "0.0", "1e-400", "0.1", "1e-01", " 1", "", "nan", "NaN",
  "inf", "1e999", "-inf", "9007199254740992", "9007199254740993", "09007199254740993",
  "9007199254740992.0", "1e22", "10000000000000000000000",
]

type Spelling = Int where 0 <= it < 24

test "many picks find just what each would alone, or the first that finds nothing is refused" (
  had: List<Spelling>,
  asked: List<Spelling>,
) {
  texts = Set.of(had.first_items(8).map(k => spellings[k])).keys() + ["other"]
  shape = Axes([Axis { name: "a", coordinates: texts }], "v")
  wanted = asked.map(k => spellings[k])
  if wanted.first_where(text => slowly_found(texts, text) is none) is some(missing) {
    expect select(shape, wanted.map(text => "a={text}")) fails :no_such_coordinate("a={missing}")
  }

  fitting = spellings.filter(text => slowly_found(texts, text) is not none) + ["other"]
  lookup = Lookup.of(shape.list[0], spellings.map(text => "a={text}"))
  for text in spellings {
    expect position_in(lookup, "a={text}") == slowly_found(texts, text)
  }

  expect select(shape, fitting.map(text => "a={text}")) == selection.whole(shape.lengths())
}

// Names and coordinates that run together in many ways. One is a number.
const names: List<Text> = ["a", "a=", "a=a", "a=a=a", "b"]
const coordinates: List<Text> = ["=1", "a=1", "a=a", "a=a=1", "a", "", "1.0"]

type NameIndex = Int where 0 <= it < 5
type CoordinateIndex = Int where 0 <= it < 7

test "a pick goes to the one setting that it could mean, or is refused" (
  drawn: List<(NameIndex, CoordinateIndex)>,
) {
  list = drawn.group_by(((name, _)) => name).map((name, pairs) => Axis {
    name: names[name],
    coordinates: Set.of(pairs.map(((_, k)) => coordinates[k])).keys() + ["other"],
  })

  var meanings = Map<Text, List<(Int, Int)>>()
  for k, axis in list {
    for position, text in axis.coordinates {
      for spelling in Set.of([text, if text == "1.0" { "1" } else { text }]) {
        meanings.get_or_insert("{axis.name}={spelling}", []).push((k, position))
      }
    }
  }

  for pick, meant in meanings {
    shape = Axes(list, "v")
    found: Selection? = select(shape, [pick]) catch _ { none }
    if meant is [(k, position)] {
      var expected = selection.whole(shape.lengths())
      expected.positions[k] = [position]
      expect found == expected
    } else {
      expect found is none
    }
  }
}

test "a pick that fits several settings names them all, however its number is spelled" {
  list = [
    Axis { name: "a=b=c", coordinates: ["1.0"] },
    Axis { name: "z", coordinates: ["1"] },
    Axis { name: "a", coordinates: ["b=c=1"] },
    Axis { name: "a=b", coordinates: ["c=1"] },
  ]

  expect select(Axes(list, "v"), ["z=1", "a=b=c=1"]) fails :several_axes("a=b=c=1", [
    "a=b=c", "a", "a=b",
  ])
}

test "a pick that names nothing is refused" {
  expect picked(["c=1"]) fails :no_such_axis("c=1")
  expect picked(["a"]) fails :no_such_axis("a")
  expect picked(["a=7"]) fails :no_such_coordinate("a=7")
}
