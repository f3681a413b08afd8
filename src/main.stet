// The command line, and all reading and writing of files.
import cli
import io
import system
import ./accuracy { Limit }
import ./archive
import ./packer
import ./report
import ./sweep { Sweep }
import ./sweep_csv

// Stores the results of a parameter sweep as a chain of small rounded matrices.
type Command =
  | pack(input: cli.FileOrDash, Pack)  // pack a table into one file
  | info(packed: cli.File)             // print a packed file's shape, size and measured error

data Pack {
  out: cli.File,  // the packed file to write
  error: Limit,   // the relative error to allow over the whole table, such as 1e-4
  value: Text?,   // the CSV column that has the results, if it isn't the last
}

Command is cli.Cli

Pack is cli.Cli {
  out as "-o --out FILE", error as "-e --error LIMIT", value as "--value NAME"
}

type OutputIsInput {}

OutputIsInput is Shown {
  fn text(self) -> Text { "the output would overwrite an input" }
}

fn refuse_overwriting(input: Path?, output: Path?) {
  if input is some(from) and output is some(to) and io.is_same_file(from, to) {
    fail OutputIsInput {}
  }
}

fn read_sweep(path: Path?, value_name: Text?) -> Sweep {
  var input = io.reader_or_stdin(path), rows = sweep_csv.Reader(value_name)

  // A quoted cell's own line endings have to reach the CSV reader, which `each_line` would prevent.
  var searched = 0
  while input.fill(searched + 1) > searched {
    text = input.buffered()
    whole_lines = if text[searched..].find_last('\n') is some(at) { searched + at + 1 } else { 0 }
    for line in text[..whole_lines].split_inclusive('\n') { rows.add_line(line) }
    searched = text.size - whole_lines
    input.skip(whole_lines)
  }

  if searched > 0 { rows.add_line(input.buffered()) }
  rows.finish()
}

fn pack(input: Path?, options: Pack) {
  refuse_overwriting(input, options.out.path())
  original = read_sweep(input, options.value)
  file = packer.pack(original, options.error)
  io.save(options.out.path(), file)
  print_info(file)
}

fn print_info(file: [u8]) {
  io.write_stdout(report.describe(archive.decode(file), file.size))
}

fn run(command: Command) {
  match command {
    :pack(input, options) => pack(input.path(), options)
    :info(packed) => print_info(io.read(packed.path()))
  }
}

fn main() -> u8 {
  command = cli.read<Command>("ttpack") catch e { return cli.report(e) }
  run(command) catch e {
    return match e {
      io.Error { reason: :closed, .. } => 141
      io.Error(failure) => io.report(3, "ttpack: {failure}")
      else => io.report(1, "ttpack: {system.unquoted_line("{e}")}")
    }
  }

  0
}
