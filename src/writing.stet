// Writes a slice as CSV or as an array. A large one is made on all cores while it's being written.
import cores
import io
import queue
import sockets
import tasks
import ./archive { Body, Reader }
import ./axes { Axes }
import ./extracting { Picked }
import ./npy
import ./selection { Selection }
import ./sweep_csv { Rows }

// A signal would leave a save's hidden file behind, so while this runs it cancels the save first.
// A pipe or a terminal has no such file, and a blocked write to one couldn't be canceled.
pub fn tidily<E>(to: Path?, save: fn() fails E | io.Error) {
  path = to else return save()
  if io.stat(path) is some(stat) and stat.kind is not :file { return save() }

  (_, received) = sockets.until_signal([:int, :term, :hup, :xcpu], 5s, save)
  if received is some(signal) { Signals.exit_with_signal(signal) }
}

pub type Format = csv | npy

fn header(format: Format, shape: Axes, chosen: Selection) -> List<u8> {
  match format {
    :csv => sweep_csv.header(shape).into_bytes()
    :npy => npy.encode_header(chosen.lengths())
  }
}

type Encoder = csv(Rows) | npy

fn Encoder.new(format: Format, shape: Axes, chosen: Selection) -> Encoder {
  match format {
    :csv => :csv(Rows(chosen.axes_in(shape)))
    :npy => :npy
  }
}

// Returns an empty list, with room for about this many entries.
fn Encoder.buffer_for(self, count: Int) -> List<u8> {
  var bytes = List<u8>()
  bytes.reserve(count * if self is :csv(rows) { rows.usual_size } else { 8 })
  bytes
}

// Adds the slice's entries from the one numbered `first`.
fn Encoder.add_to(self, edit out: List<u8>, first: Int, values: [F64]) {
  match self {
    :csv(rows) => rows.add_to(edit out, first, values)
    :npy => out.put_le64s(values, value => value.bits())
  }
}

// With no path, this prints.
pub fn write_slice(to: Path?, format: Format, picked: Picked) {
  (shape, chosen) = (picked.axes, picked.chosen)
  encoder = Encoder(format, shape, chosen)
  if picked.source is :body(body) and chosen.entry_count() > min_piece_entries {
    slice = Slice { body, lengths: shape.lengths(), chosen, encoder }
    return slice.write(to, header(format, shape, chosen))
  }

  var bytes = header(format, shape, chosen)
  encoder.add_to(edit bytes, 0, picked.values())
  io.save_or_print(to, add => add(bytes))
}

type Slice { body: read Body, lengths: List<Int>, chosen: read Selection, encoder: Encoder }

fn Slice.write(self, to: Path?, heading: [u8]) {
  _ = queue.Queue<Batch>.new(1).with_handle(
    batches => tasks.all(
      () => @make_batches(batch => queue.put(batches, batch)),
      () => io.save_or_print(to, add => {
        add(heading)
        loop {
          :ok(batch) = queue.pop(batches) else fail NoAnswer {}
          if batch.is_empty() { break }
          for bytes in batch { add(bytes) }
        }
      }),
    )
  )
}

// The bytes of some pieces. An empty batch says that the slice is complete.
type Batch = List<List<u8>>

const batch_pieces = 12

// Stops if `put` returns false.
fn Slice.make_batches(self, put: fn(take Batch) -> Bool) {
  sections = @chosen.pieces(section_entries)
  for index in 0..sections.count() {
    section = sections.at(index)
    reader = @body.reader(@lengths, section)
    pieces = section.pieces(max(min_piece_entries, reader.least_piece()))

    // The text of large pieces would take much memory, so it's made from their values in parts.
    is_large = reader.least_piece() > 2 * min_piece_entries
    for batch in List
        .filled_by(pieces.count(), k => pieces.at(k))
        .chunks(if is_large { 4 } else { batch_pieces }) {
      if not (is_large and @encoder is :csv(_)) {
        if not put(cores.map(batch, piece => @bytes_of(reader, piece))) { return }
      } else if not @put_in_parts(reader, batch, put) {
        return
      }
    }
  }

  _ = put([])
}

// A train's halves are multiplied out for this many entries at a time, which bounds their size.
const section_entries = 1 << 26

// A piece's text stays in a core's cache if it has this many entries.
const min_piece_entries = 1 << 14

fn Slice.bytes_of(self, reader: Reader, piece: Selection) -> List<u8> {
  var bytes = @encoder.buffer_for(piece.entry_count()), entry = @chosen.number_of(piece)
  reader.each_block(piece, values => {
    @encoder.add_to(edit bytes, entry, values)
    entry += values.size
  })

  bytes
}

fn Slice.put_in_parts(
  self,
  reader: Reader,
  pieces: [Selection],
  put: fn(take Batch) -> Bool,
) -> Bool {
  values = cores.map(pieces, piece => reader.values(piece))
  for k, piece in pieces {
    first = @chosen.number_of(piece)
    batch = cores.map(List.filled_by(values[k].size.ceil_div(min_piece_entries), i => i), i => {
      part = values[k].chunk_up_to(i, min_piece_entries)
      var bytes = @encoder.buffer_for(part.size)
      @encoder.add_to(edit bytes, first + i * min_piece_entries, part)
      bytes
    })

    if not put(batch) { return false }
  }

  true
}
