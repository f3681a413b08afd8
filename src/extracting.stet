// Reads a packed file for the entries that are picked. A large plain one is skimmed if they're few,
// and any other is read whole.
import cores
import io
import ./archive { Body }
import ./axes { Axes }
import ./picking
import ./selection { Selection }
import ./skimming { Skimmer, Stretch }

// The picked entries of a file whose checksum is right.
pub data Picked { axes: read Axes, chosen: read Selection, source: Source }

// Skimming gives the values themselves. A body's are worked out when they're asked for.
pub type Source = skimmed([F64]) | body(read Body)

// Returns them with the last axis changing fastest.
pub fn Picked.values(self) -> List<F64> {
  match @source {
    :skimmed(values) => values
    :body(body) => body.values(@axes.lengths(), @chosen)
  }
}

pub fn with_picked<E>(packed: Path, picks: [Text], use: fn(Picked) fails E) {
  if skim(packed, picks) is some(few) {
    return use(Picked { axes: few.axes, chosen: few.chosen, source: :skimmed(few.values) })
  }

  file = io.read(packed)
  opened = archive.decode(file)
  chosen = picking.select(opened.axes, picks)
  use(Picked { axes: opened.axes, chosen, source: :body(opened.body) })
}

type Skimmed { axes: Axes, chosen: Selection, values: List<F64> }

// Below this, a packed file is read whole in less time than it takes to start the other cores.
const min_skimmed_size = 3 << 20

const skim_buffer_size = 1 << 16
const stretch_size = 1 << 21

// Returns none unless it's a large plain file that's sound, and the picks are of few entries.
fn skim(packed: Path, picks: [Text]) -> Skimmed? {
  // If nothing changes the file meanwhile, it gives values only if the checksum is right.
  claim never uses files except [files.read]
  claim every contents: List<u8> {
    if succeeds and result is not none and io.holds(packed.display(), contents) {
      archive.is_sealed(contents)
    }
  }

  stat = try (io.stat(packed) catch _ { return none })
  if stat.kind is not :file or stat.size < min_skimmed_size { return none }

  file = io.open(packed)
  size = file.size()
  head = try file.read_exact(0, skim_buffer_size)
  skimmer = try Skimmer(head, size, picks)
  var first = Stretch.at(0)
  skimmer.add(edit first, head)

  starts =
    List.filled_by((size - head.size).ceil_div(stretch_size), k => head.size + k * stretch_size)
  others = cores.map(starts, start => read_stretch(file, skimmer, start))
  prove every contents: List<u8> {
    if io.holds(file.name, contents) { contents.size == size and first.is_of(contents) }
  }

  prove every contents: List<u8> {
    if io.holds(file.name, contents) {
      every stretch in others { stretch.is_of(contents) }
    }
  }

  Skimmed {
    values: try skimmer.values([first] + others),
    axes: skimmer.axes,
    chosen: skimmer.chosen,
  }
}

fn read_stretch(file: io.File, skimmer: Skimmer, start: Size) -> Stretch {
  claim every contents: List<u8> {
    if succeeds and io.holds(file.name, contents) and contents.size == skimmer.file_size {
      result.is_of(contents)
    }
  }

  var stretch = Stretch.at(start), buffer = List.filled(skim_buffer_size, u8(0))
  for _ in start..min(start + stretch_size, skimmer.file_size) by buffer.size {
    count = file.read_at(stretch.end, edit buffer)
    skimmer.add(edit stretch, buffer[..count])
  }

  stretch
}
