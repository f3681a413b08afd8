import ./accuracy { Accuracy, Norm }
import ./fields { Width }
import ./picking
import ./plain { Grid }
import ./tolerance { Tolerance }

fn file_of(rounding: Rounding, kept: Tolerance? = none) -> List<u8> {
  shape = axes.numbered([5, 7]) catch _ { panic("they're valid") }
  values = List.filled_by(35, i => F64(i).sin())
  measured = Accuracy { relative: 0.5, rms: 0.5, largest: 0.5 }
  archive.encode(shape, measured, :plain, plain.encode(values, Norm.of(values), rounding), kept)
}

// The file comes in stretches of this size, which each come in two pieces.
fn skimmed(file: [u8], picks: [Text], size: Size) -> List<F64>? {
  skimmer = try Skimmer(file, file.size, picks)
  skimmer.values(List.filled_by(file.size.ceil_div(size), k => {
    bytes = file.chunk_up_to(k, size)
    var stretch = Stretch.at(k * size)
    skimmer.add(edit stretch, bytes[..bytes.size / 3])
    skimmer.add(edit stretch, bytes[bytes.size / 3..])
    stretch
  }))
}

test "skimming gives what opening the whole file does, however it's cut" (width: Width, cut: u8) {
  grid = Grid { width, low: -1.0, step: 2.0 / F64(1 << width) }
  file = file_of([Rounding.grid(grid), :grid(grid), :f32, :f64][cut % 4])
  all_picks: List<List<Text>> = [[], ["axis1=3"], ["axis0=0", "axis1=0"], ["axis0=4", "axis1=6"]]
  for picks in all_picks {
    opened = archive.decode(file)
    expected = opened.body.values([5, 7], picking.select(opened.axes, picks))
    expect skimmed(file, picks, 1 + Int(cut)) == expected
  }
}

test "a file that has a tolerance is skimmed too" {
  file = file_of(:f64, Tolerance { atol: 0.5, rtol: 0.25 })
  expect skimmed(file, ["axis0=1", "axis1=2"], 50) == [F64(9).sin()]
}

test "it gives up on a file with any one bit flipped, or with any part missing" {
  var file = file_of(:grid(Grid { width: 9, low: -1.0, step: 0.004 }))
  for bit in 0..8 * file.size {
    file[bit / 8] ^= u8(1) << (bit % 8)
    expect skimmed(file, ["axis0=1"], 50) is none
    file[bit / 8] ^= u8(1) << (bit % 8)
  }

  for size in 0..file.size { expect skimmed(file[..size], [], 50) is none }

  skimmer = Skimmer(file, file.size, []) else panic("it's sound")
  var stretch = Stretch.at(0)
  skimmer.add(edit stretch, file[..file.size - 1])
  expect skimmer.values([stretch]) is none
}

test "it gives up unless the stretches are the whole file, in order" {
  file = file_of(:f32)
  skimmer = Skimmer(file, file.size, ["axis0=0"]) else panic("it's sound")
  stretches = List.filled_by(file.size.ceil_div(70), k => {
    var stretch = Stretch.at(70 * k)
    skimmer.add(edit stretch, file.chunk_up_to(k, 70))
    stretch
  })

  expect stretches.size == 4 and skimmer.values(stretches) is not none
  order: List<Int> = each([], [0, 1, 3], [1, 2, 3], [0, 2, 1, 3], [0, 1, 2, 3, 3])
  expect skimmer.values(order.map(k => stretches[k])) is none
}

test "two checksums make that of both parts" (first: List<u8>, second: List<u8>) {
  expect shifted(crc.crc32(0, first), second.size) ^ crc.crc32(0, second)
    == crc.crc32(0, first + second)
}
