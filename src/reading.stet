// Reads a table from a file or a pipe. A large file is read on all cores, if it's an ordinary one.
// Anything else is read in order, and so is a file that has something wrong, to say what that is.
import cores
import io
import ./axes { Axis }
import ./csv_chunks
import ./csv_joining { Joiner, Opening }
import ./npy
import ./sweep { Sweep }
import ./sweep_csv

// Reads CSV or an array. `labels` are used only for an array, since CSV has its own.
pub fn read_sweep(path: Path?, value_name: Text?, labels: List<Axis>?) -> Sweep {
  // The name may lead to another file a moment later, so all of the reads share one opening.
  claim io.open.calls.size <= 1

  named = path else return read_from(io.stdin(), none, value_name, labels)
  file = io.open(named)
  if file.stat().kind is not :file { return read_from(file.reader(), none, value_name, labels) }

  large: read io.File? = if file.size() > chunk_size { file } else { none }
  file.fail_if_changed(() => read_from(file.reader(), large, value_name, labels))
}

// `large` is the input's file, if it's large enough to gain by being read out of order.
fn read_from(
  take input: io.Reader,
  large: read io.File?,
  value_name: Text?,
  labels: List<Axis>?,
) -> Sweep {
  _ = input.fill(npy.prefix_size)
  if input.buffered().starts_with(npy.magic) {
    read_array(edit input, large, value_name else axes.default_value_name, labels)
  } else if large is some(file) and read_in_chunks(file, value_name) is some(found) {
    found
  } else {
    read_rows(edit input, value_name)
  }
}

// How much a core reads at a time, which stays in its cache.
const chunk_size = 1 << 19

fn read_array(
  edit input: io.Reader,
  large: read io.File?,
  value_name: Str,
  labels: List<Axis>?,
) -> Sweep {
  header_size = npy.header_size(input.buffered())
  _ = input.fill(header_size)
  header = npy.parse_header(input.buffered())
  input.skip(header_size)
  if large is some(file) and file.size() - header_size == header.entry_count * header.item.size {
    return header.finish(read_values(file, header_size, header), labels, value_name)
  }

  var values = List<F64>()
  while input.fill(header.item.size) >= header.item.size {
    input.skip(header.add_values(input.buffered(), edit values))
  }

  if not input.buffered().is_empty() { fail npy.Problem.wrong_length }
  header.finish(values, labels, value_name)
}

fn read_values(file: io.File, start: Size, header: npy.Header) -> List<F64> {
  // Chunks are put in place one at a time, so first all the cores have the system find the memory.
  var values = List.filled(header.entry_count, 0.0)
  values.parallel_chunks(1 << 18, (_, edit part) => {
    for at in 0..part.size by 512 { part[at] = 1.0 }
  })

  count = chunk_size / header.item.size
  firsts = List.filled_by(header.entry_count.ceil_div(count), k => k * count)
  cores.fold(
    firsts,
    :any_order,
    values,
    first => {
      size = min(count, header.entry_count - first) * header.item.size
      (first, file.read_exact(start + first * header.item.size, size) else fail file.error(:busy))
    },
    (edit all, take chunk) => header.item.decode(chunk.1, edit all[chunk.0..].first_items(count)),
  )
}

// A chunk is read with this much after it, for the rest of its last row.
const overlap = 4096

type Unusual {}

// Returns none if the text has to be read in order.
fn read_in_chunks(file: io.File, value_name: Text?) -> Sweep? {
  size = file.size()
  opening = try Opening.of(try file.read_exact(0, min(chunk_size / 4, size)), value_name)
  starts = List.filled_by((size - opening.rows_start).ceil_div(chunk_size), k => {
    opening.rows_start + k * chunk_size
  })

  joined = cores.fold(
    starts,
    :in_order,
    try Joiner(opening, size),
    start => {
      (first, end) = (max(start - csv_chunks.margin, 0), min(start + chunk_size, size))
      text = file.read_exact(first, min(end + overlap, size) - first) else fail Unusual {}
      opening.read(text, start - first, end - first, end + overlap >= size) else fail Unusual {}
    },
    (edit joiner, take chunk) => if not joiner.add(chunk) { fail Unusual {} },
  ) catch Unusual {} {
    return none
  }

  joined.finish()
}

// A quoted cell's own line endings have to reach the CSV reader, which `each_line` would prevent.
fn read_rows(edit input: io.Reader, value_name: Text?) -> Sweep {
  var rows = sweep_csv.Reader(value_name), searched = 0
  while input.fill(searched + 1) > searched {
    text = input.buffered()
    whole_lines = if text[searched..].find_last('\n') is some(at) { searched + at + 1 } else { 0 }
    for line in text[..whole_lines].split_inclusive('\n') { rows.add_line(line) }
    searched = text.size - whole_lines
    input.skip(whole_lines)
  }

  if searched > 0 { rows.add_line(input.buffered()) }
  rows.finish()
}
