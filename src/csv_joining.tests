import random
import ./sweep_csv

fn plainly(text: [u8], value_name: Text?) -> Sweep? {
  var reader = sweep_csv.Reader(value_name)
  for line in text.split_inclusive('\n') {
    reader.add_line(line) catch _ { return none }
  }

  reader.finish() catch _ { return none }
}

fn in_chunks(text: [u8], value_name: Text?, opening_size: Size, chunk_size: Size) -> Sweep? {
  opening = try Opening.of(text.first_items(opening_size), value_name)
  var joiner = try Joiner(opening, text.size)
  for start in opening.rows_start..text.size by chunk_size {
    chunk = try opening.read(text, start, min(start + chunk_size, text.size), true)
    if not joiner.add(chunk) { return none }
  }

  joiner.finish()
}

// A sound table, with its values in the column "v".
fn any_table(edit rng: random.Rng) -> Text {
  lengths = List.filled_by(1 + rng.below(3), _ => 1 + rng.below([3, 6, 40][rng.below(3)]))
  prefixes = lengths.map(_ => ["", "0.", "é ", "a_long_name_", "x".repeat(70)][rng.below(5)])
  (place, ending) = (rng.below(lengths.size + 1), ["\n", "\r\n"][rng.below(2)])
  (order, is_quoting) = (rng.below(3), rng.below(4) == 0)
  count = min(axes.product(lengths), 200)
  kept = if count < 200 { lengths } else { lengths.map(length => min(length, 5)) }
  var rows = List.filled_by(axes.product(kept), entry => {
    positions = if order == 0 {
      axes.positions_of(entry, kept.reversed()).reversed()
    } else {
      axes.positions_of(entry, kept)
    }

    var cells = List.filled_by(kept.size, k => {
      if is_quoting and rng.below(2) == 0 {
        "\"{prefixes[k]}{positions[k]}\""
      } else {
        "{prefixes[k]}{positions[k]}"
      }
    })

    cells.insert(place, ["{rng.normal()}", "{entry}", " 1e-07 "][rng.below(3)])
    cells.join(",") + ending + if rng.below(30) == 0 { ending } else { "" }
  })

  if order == 1 { rng.shuffle(edit rows) }
  var names = List.filled_by(kept.size, k => "\"s,{k}\"")
  names.insert(place, "v")
  text = names.join(",") + ending + rows.join("")
  if rows.size > 1 and rng.below(2) == 0 { text.trim_suffix(ending) } else { text }
}

test "an ordinary table is read as the plain reader does, however it's cut" (seed: u32, cut: u8) {
  var rng = random.new(seed)
  text = any_table(edit rng)
  found = in_chunks(text, "v", 300 + 2 * Int(cut), 7 + 3 * Int(cut))
  expect found is not none and found == plainly(text, "v")
}

test "a damaged table is given up on, or read as the plain reader does" (seed: u32, cut: u8) {
  var rng = random.new(seed)
  original = any_table(edit rng)
  for _ in 0..4 {
    var text = copy original.bytes
    at = rng.below(text.size)
    insertions: List<List<u8>> = [
      [],
      [','],
      ['"'],
      ['\r'],
      ['\n'],
      ['0'],
      [0xFF],
      [0],
      [' '],
      [0xEF, 0xBB, 0xBF],
    ]
    text.replace_range(at, at + rng.below(2), insertions[rng.below(insertions.size)])
    found = in_chunks(text, "v", 300 + 2 * Int(cut), 7 + 3 * Int(cut))
    expect found is none or found == plainly(text, "v")
  }
}

test "a missing or repeated run, or a value that isn't finite, is given up on" {
  rows = each(
    "1,1,0\n1,2,0\n2,2,0\n",
    "1,1,0\n1,2,0\n2,2,0\n1,2,0\n",
    "1,1,0\n1,1,0\n",
    "1,1,0\n1,2,1e999\n",
    "1,1,0\n1,2,3\r",
  )
  expect in_chunks("a,b,v\n" + rows, none, 12, 5) is none
}

test "a setting may have more coordinates than the hash table first has room for" {
  text = "a,v\n" + List.filled_by(1500, i => "run{i},{i}\n").join("")
  found = in_chunks(text, none, 100, 9000)
  expect found is not none and found == plainly(text, none)
}

test "it gives up if a chunk's last row isn't where its text says" {
  text = "a,b,v\n1,x,1\n1,y,2\n2,y,4\n2,x,3\n"
  opening = Opening.of(text, none) else panic("it's ordinary")
  var chunk = opening.read(text, opening.rows_start, text.size, true) else panic("it's ordinary")
  is_misplaced = each(false, true)
  if is_misplaced { chunk.values.swap(2, 3) }

  var joiner = Joiner(opening, text.size) else panic("it's ordinary")
  expect joiner.add(chunk)
  expect joiner.finish()?.values == if is_misplaced { none } else { [1.0, 2.0, 3.0, 4.0] }
}

test "a chunk may meet the last coordinates in another order, and each may begin with another" {
  late = each(1..13)
  var text = "a,b,v\n"
  for a in 0..3 {
    for i in 0..14 {
      b = if a == 0 or i < late { i } else { 13 + late - i }
      text.add("{a},{"1".repeat(1 + b)},{14 * a + b}\n")
    }
  }

  // The opening has the rows before the late ones, and each value of `a` starts a chunk.
  rows_for = ["0,1,", "0,{"1".repeat(1 + late)},", "1,1,", "2,1,"]
  starts = rows_for.map(row => (text.find_bytes("\n{row}") else panic("it has that row")) + 1)
    + [text.size]
  opening = Opening.of(text[..starts[1]], none) else panic("it's ordinary")
  var joiner = Joiner(opening, text.size) else panic("it's ordinary")
  for (from, to) in [(0, 2), (2, 3), (3, 4)] {
    expect joiner.add(
      opening.read(text, starts[from], starts[to], true) else panic("it's ordinary")
    )
  }

  expect joiner.finish()?.values == List.filled_by(42, entry => F64(entry))
}
