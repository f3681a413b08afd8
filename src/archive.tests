import ./accuracy { Bounds, Norm }
import ./corrections { Draft }
import ./packer
import ./samples

const measured = Accuracy { relative: 0.25, rms: 0.5, largest: 2.0 }

fn plain_file(shape: Axes) -> List<u8> {
  values = List.filled_by(shape.entry_count, i => F64(i))
  encode(shape, measured, :plain, plain.encode(values, Norm.of(values), :f32))
}

fn sample() -> List<u8> {
  plain_file(axes.numbered([2, 3]) catch _ { panic("they're valid") })
}

fn resealed(contents: [u8]) -> List<u8> { concat([contents, crc.crc32(0, contents).le_bytes()]) }

test "the format, worked by hand" {
  shape = Axes([Axis { name: "a", coordinates: ["x", "yz"] }], "v")
  errors = [0.25, 0.5, 2.0].flat_map(number => number.bits().le_bytes().list())
  expect encode(shape, measured, :plain, [7])
    == resealed(concat(["TTPK", [1], errors, [1, 'v', 1, 1, 'a', 2, 1, 'x', 2, 'y', 'z', 0, 7]]))
}

test "a tolerance comes after a version of its own, and the rest is the same" (kept: Tolerance) {
  shape = axes.numbered([1])
  body = plain.encode([1.0], Norm.of([1.0]), :f32)
  (without, file) =
    (encode(shape, measured, :plain, body), encode(shape, measured, :plain, body, kept))
  numbers = [kept.atol, kept.rtol].flat_map(number => number.bits().le_bytes().list())
  expect file == resealed(concat(["TTPK", [2], numbers, without[5..without.size - 4]]))
  expect decode(file).tolerance == kept and decode(without).tolerance is none
}

test "a forged tolerance that's out of range is refused" {
  (atol, rtol) = each((-1.0, 0.0), (F64.infinity(), 0.0), (0.0, 1.0), (0.0, F64.nan()))
  file = sample()
  numbers = concat([atol.bits().le_bytes(), rtol.bits().le_bytes()])
  expect decode(resealed(concat(["TTPK", [2], numbers, file[5..file.size - 4]]))) fails :malformed
}

test "any names and coordinates come back exactly" (first: Axis, second: Axis, value_name: Text) {
  shape = Axes([first, second], value_name) catch _ { return }
  file = plain_file(shape)
  opened = decode(file)
  expect opened.axes.list == [first, second] and opened.axes.value_name == value_name
  expect opened.accuracy == measured
}

test "a slice has the selected entries" {
  file = sample()
  expect decode(file).body.values([2, 3], Selection { positions: [[1], [0, 2]] }) == [3.0, 5.0]
}

// The corrections that take a base of zeros to the numbers of the entries.
fn counting_corrections(count: Size) -> List<u8> {
  var draft = Draft(Tolerance { atol: 0.5, rtol: 0.0 }), found = List.filled(count, 0.0)
  draft.add(0, List.filled(count, 0.0), List.filled_by(count, i => F64(i)), edit found)
  draft.finish([])
}

const zeros = List.filled(17, u8(0))

test "a corrected slice has the selected entries" {
  shape = axes.numbered([90, 70])
  file = encode(shape, measured, :corrected, concat([counting_corrections(6300), [0], zeros]))
  chosen = each(selection.whole([90, 70]), Selection { positions: [[0, 14, 89], [0, 45, 69]] })
  expect decode(file).body.values([90, 70], chosen) == chosen.offsets([70, 1]).map(i => F64(i))
}

test "corrections of corrections are refused" {
  added = counting_corrections(6)
  body = concat([added, [2], added, [0], zeros])
  expect decode(encode(axes.numbered([2, 3]), measured, :corrected, body)) fails :malformed
}

test "a file with any one bit flipped is refused" {
  var file = sample()
  for bit in 0..8 * file.size {
    file[bit / 8] ^= u8(1) << (bit % 8)
    expect decode(file) fails _
    file[bit / 8] ^= u8(1) << (bit % 8)
  }
}

test "a file that's cut short or has more at its end is refused, even with a right checksum" {
  file = sample()
  for size in 0..file.size { expect decode(file[..size]) fails _ }
  for size in 5..file.size - 4 { expect decode(resealed(file[..size])) fails :malformed }
  expect decode(resealed(file[..file.size - 4] + [0])) fails :malformed
}

test "forged corrections with a right checksum are refused or read, and never crash" {
  var table = samples.of_function([5, 6, 4], x => (x[1] - 0.5) * (-60.0 * x.sum()).exp())
  table.values[7] = 5e-324
  file = packer.pack(table, Bounds { tolerance: Tolerance { atol: 0.0, rtol: 1e-3 } })
  expect decode(file).body is :corrected(added, _)
    and added.scaling is :logarithmic
    and added.count() > 0
  expect_no_forgery_crashes(file)
}

test "a forged train with a right checksum is refused or read, and never crashes" {
  file = packer.pack(samples.of_function([6, 5, 6], x => (x[0] + x[1] * x[2]).sin()), Bounds {
    limit: 0.01,
  })

  expect decode(file).body is :train(_)
  expect_no_forgery_crashes(file)
}

fn expect_no_forgery_crashes(file: [u8]) {
  for bit in 0..8 * (file.size - 4) {
    var forged = copy file[..file.size - 4]
    forged[bit / 8] ^= u8(1) << (bit % 8)
    sealed = resealed(forged)
    opened = decode(sealed) catch _ { continue }
    lengths = opened.axes.lengths()
    expect opened.body.values(lengths, selection.whole(lengths)).size == opened.axes.entry_count
  }
}

test "the refusal says what kind of file it is" {
  expect decode("a,b\n1,2\n") fails :not_packed
  expect decode(resealed(concat(["TTPK", [3]]))) fails :unknown_version
  expect decode(sample()[..40]) fails :bad_checksum
}
