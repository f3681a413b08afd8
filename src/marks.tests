import random

fn stored(marks: [Mark]) -> List<u8> {
  var writer = Writer.new(), later = Writer.new()
  for mark in marks.first_items(1500) { writer.add(mark) }
  for mark in marks[min(marks.size, 1500)..] { later.add(mark) }
  writer.append(later)
  writer.finish()
}

fn opened(bytes: [u8], entry_count: Size = 1 << 50) -> Marks? {
  var input = cursor.new(bytes)
  read_from(edit input, entry_count) catch _ { none }
}

fn marks_at(bytes: [u8], entries: [Int]) -> List<Mark> {
  var found = List<Mark>()
  all = opened(bytes) else panic("they're well formed")
  all.each_marked(entries, (i, notes) => found.push(Mark { entry: entries[i], notes }))
  found
}

test "the format, worked by hand" {
  // From the lowest bit: gaps of at least 1 (010) in one bit (011), which are 0 and 1 more. Then
  // first notes that are all 2 (011, 1), and second notes that are all 0 (1, 1).
  marks = [5, 7, 10].map(entry => Mark { entry, notes: [2, 0] })
  expect stored(marks) == [1, 5, 3, 2, 0b10_110_010, 0b11_1_110]
}

test "any marks read back" (drawn: List<(u32, Note, Note)>) {
  var marks = List<Mark>(), entry = -1
  for (gap, first, second) in drawn {
    entry += 1 + gap
    marks.push(Mark { entry, notes: [first, second] })
  }

  expect marks_at(stored(marks), marks.map(mark => mark.entry)) == marks
}

test "any entries get their own marks and runs, over several chunks" (seed: u8, stride: u8) {
  var rng = random.new(seed)
  marks = List
    .filled_by(5000, entry => Mark { entry, notes: [rng.below(3), 1 << rng.below(52)] })
    .filter(mark => mark.entry > 9 and mark.notes[0] > 0)
  entries = List.filled_by(6000, i => i).filter(i => i % (1 + 8 * Int(stride)) == 0)
  bytes = stored(marks)
  expect marks_at(bytes, entries) == marks.filter(mark => mark.entry % (1 + 8 * Int(stride)) == 0)

  var inside = List<Int>()
  all = opened(bytes) else panic("they're well formed")
  all.each_in_run(entries, i => inside.push(entries[i]))
  expect inside
    == entries.filter(entry => marks.partition_point(mark => mark.entry <= entry) % 2 == 1)
}

test "marks with no notes take about a bit for each entry at most" {
  var rng = random.new(1)
  percent = each(1, 20, 35, 50, 70, 95, 100)
  marks = List.filled_by(40_000, entry => Mark { entry }).filter(_ => rng.below(100) < percent)
  expect F64(8 * stored(marks).size) <= 1.07 * 40_000.0
}

test "long runs of marks take a few bytes each, and read back" {
  marks = List.filled_by(20_000, entry => Mark { entry }).filter(mark => mark.entry % 2000 < 500)
  expect stored(marks).size < 10 * 10
  expect marks_at(stored(marks), List.filled_by(20_000, entry => entry)) == marks
}

test "marks that are cut short or outside the table are refused" {
  bytes = stored([Mark { entry: 5 }, Mark { entry: 9 }])
  for size in 0..bytes.size { expect opened(bytes[..size]) is none }
  expect opened(bytes, 5) is none
}

test "a forged chunk never crashes" (forged: List<u8>, count: u8) {
  bytes = concat([[1, 0, 1 + count % 100, u8(min(forged.size, 100))], forged.first_items(100)])
  expect marks_at(bytes, [0, 1, 2, 1000]).size >= 1
}
