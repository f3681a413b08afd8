// The command line, and what each command does.
import cli
import io
import system
import ./accuracy { Bounds, Limit, Norm }
import ./archive
import ./axes { Axis }
import ./extracting
import ./packer
import ./picking
import ./reading
import ./report
import ./sweep { Sweep }
import ./sweep_csv
import ./tolerance { Absolute, Relative, Tolerance }
import ./writing

// A packed file is only saved once it has passed the packer's check.
claim before io.save(_, file, _) { packer.pack returned file }

// Files are written in just these two ways, which both replace a file whole or not at all. A sync
// changes nothing in one.
claim never uses files except [files.read, io.save, io.save_or_print, io.sync, io.sync_parent]

// Nothing is written until the system has said that it's none of the files that were read.
claim before io.save(to, _, _) { spares_inputs(to) }

claim before io.save_or_print(out, _) {
  if out is some(to) { spares_inputs(to) }
}

spec fn spares_inputs(output: Path) -> Bool {
  (every io.read(input, _) returned _ { io.is_same_file(input, output) returned false })
    and (every io.read_text(input, _) returned _ { io.is_same_file(input, output) returned false })
    and (every io.open(input) returned _ { io.is_same_file(input, output) returned false })
}

// A new way to open a file has to be added both above and here.
claim never uses files except [
  io.read,
  io.read_text,
  io.open,
  io.File.reader,
  io.File.stat,
  io.File.fail_if_changed,
  io.File.size,
  io.File.read_exact,
  io.File.read_at,
  io.Reader.fill,
  io.stat,
  io.is_same_file,
  io.save,
  io.save_or_print,
  io.sync,
  io.sync_parent,
  read_earlier,
]

// That one isn't an input. It's only `pack`'s own output, which is read before it's replaced.
claim never uses read_earlier except [pack]

// Nothing is printed or extracted until the packed file's checksum has been found right.
claim before io.write_stdout(_) { file_is_checked() }
claim before io.save_or_print(_, _) { file_is_checked() }
claim never uses Stdout except [io.write_stdout, io.save_or_print, cli.read, cli.report]

spec fn file_is_checked() -> Bool {
  extracting.skim returned some(_)
    or (any io.read(_, _) returned file { archive.is_sealed(file) })
    or (any packer.pack(_, _) returned file { archive.is_sealed(file) })
    or (any read_earlier(_) returned some(file) { archive.is_sealed(file) })
}

// Stores the results of a parameter sweep as a chain of small rounded matrices.
type Command =
  | pack(input: cli.FileOrDash, Pack)  // pack a CSV or .npy table into one file
  | info(packed: cli.File)  // print a packed file's shape, size and measured error
  | get(packed: cli.File, picks: List<Text>)  // print one value. Each pick is NAME=COORDINATE
  | slice(packed: cli.File, picks: List<Text>, Extract)  // write what's picked, or the whole table
  | axes(packed: cli.File, picks: List<Text>)  // print the names and coordinates
  | verify(packed: cli.File, original: cli.FileOrDash)  // check the error and tolerance again

data Pack {
  out: cli.File,    // the packed file to write
  error: Limit?,    // the relative error to allow over the whole table, such as 1e-4
  atol: Absolute?,  // let each value be off by at most A + R * |value|
  rtol: Relative?,  // the R of that. If only one of the two is given, the other is 0
  value: Text?,     // the CSV column that has the results, if it isn't the last
  axes: cli.File?,  // a .npy's labels: CSV with a row of NAME,COORDINATE... for each axis
  quiet: Bool,      // print no report
  resume: Bool,     // keep the output if it already holds this table within these limits
}

// `abs` turns -0 into 0.
fn Pack.bounds(self) -> Bounds {
  if @atol is none and @rtol is none { return Bounds { limit: @error } }
  Bounds {
    limit: @error,
    tolerance: Tolerance { atol: (@atol else 0.0).abs(), rtol: (@rtol else 0.0).abs() },
  }
}

data Extract {
  out: cli.File?,  // where to write, in place of standard output
  npy: Bool,       // write a NumPy array in place of CSV
}

Command is cli.Cli
Extract is cli.Cli { out as "-o --out FILE" }

Pack is cli.Cli {
  out as "-o --out FILE",
  error as "-e --error LIMIT",
  atol as "--atol A",
  rtol as "--rtol R",
  value as "--value NAME",
  axes as "--axes FILE"
}

type Refusal =
  | output_is_input
  | not_picked(Text)
  | other_axes
  | other_error
  | outside_tolerance(entry: Text, found: F64, original: F64)

Refusal is Shown {
  fn text(self) -> Text {
    match self {
      :output_is_input => "the output would overwrite an input"
      :not_picked(name) => "pick one coordinate of '{name}', or use slice"
      :other_axes => "the table has other axes or coordinates, or has them in another order"
      :other_error => "that's more than the error that the packed file reports"
      :outside_tolerance(entry, found, original) => "{entry} is outside the tolerance: the packed file has {found}, and the table has {original}"
    }
  }
}

fn refuse_overwriting(input: Path?, output: Path?) {
  if input is some(from) and output is some(to) and io.is_same_file(from, to) {
    fail Refusal.output_is_input
  }
}

// As in `pack - -o runs.csv < runs.csv`.
fn refuse_overwriting_stdin(output: Path) {
  if Stdin.stat_file() is :ok(from) and io.stat(output) is some(to) and from.is_same_file(to) {
    fail Refusal.output_is_input
  }
}

fn stdout_path() -> Path { "/dev/stdout" }
fn stderr_path() -> Path { "/dev/stderr" }

fn pack(input: Path?, options: Pack) {
  claim never uses files except [files.read, io.save, io.sync, io.sync_parent]

  // What's saved is faithful to the table that was read, within the bounds that were asked for.
  claim before io.save(to, file, _) {
    to == options.out.path() and any reading.read_sweep(from, _, _) returned original {
      from == input and packer.is_faithful(file, original, options.bounds())
    }
  }

  // Only --resume saves nothing, and only if what's at the output is true to that same table.
  claim before read_earlier(path) { options.resume and path == options.out.path() }
  claim if succeeds {
    io.save returned _ or any read_earlier(_) returned some(earlier) {
      any reading.read_sweep(from, _, _) returned original {
        from == input and packer.is_true_to(earlier, original, options.bounds())
      }
    }
  }

  // A file that will do, or that's said to be already packed, isn't written.
  claim io.save never called or (packer.will_do never returned true and Log.line never called)

  claim if options.quiet {
    io.write_stdout never called and io.print_error never called and Log.line never called
  }

  // Nothing is printed into the packed file.
  claim before io.write_stdout(_) {
    io.is_same_file(options.out.path(), stdout_path()) returned false
  }

  refuse_overwriting_inputs(input, options)
  original = read_original(input, options)
  (out, bounds) = (options.out.path(), options.bounds())
  kept = if options.resume { keep_if_done(out, original, bounds) } else { none }
  was_done = kept is not none
  file = kept else pack_and_save(out, original, bounds)
  if not options.quiet { print_report(out, file, was_done) }
}

fn refuse_overwriting_inputs(input: Path?, options: Pack) {
  out = options.out.path()
  if input is none { refuse_overwriting_stdin(out) }
  refuse_overwriting(input, out)
  refuse_overwriting(options.axes?.path(), out)
}

fn read_original(input: Path?, options: Pack) -> Sweep {
  labels = read_labels(options.axes?.path())
  original = reading.read_sweep(input, options.value, labels)
  if labels is some(given) and given != original.axes.list { fail Refusal.other_axes }
  original
}

fn read_labels(path: Path?) -> List<Axis>? { sweep_csv.decode_labels(io.read_text(try path)) }

// Returns the file that's at the output, if it will do.
fn keep_if_done(out: Path, original: Sweep, bounds: Bounds) -> List<u8>? {
  // An output that can't be read isn't known to be done, and may still be replaced.
  earlier = try (read_earlier(out) catch _ { none })
  if not packer.will_do(earlier, original, bounds) { return none }

  // The run that saved it may have been cut off before its last sync.
  io.sync(out)
  io.sync_parent(out)
  earlier
}

// Returns what's at the output, if it's an ordinary file that starts as a packed one does, and that
// nothing is printed into.
fn read_earlier(out: Path) -> List<u8>? {
  claim never uses files except [files.read]

  if (try io.stat(out)).kind is not :file { return none }
  if io.is_same_file(out, stdout_path()) or io.is_same_file(out, stderr_path()) { return none }

  var input = io.reader(out)
  _ = input.fill(archive.magic.size)
  if input.buffered().starts_with(archive.magic) { input.read_all() } else { none }
}

fn pack_and_save(out: Path, original: Sweep, bounds: Bounds) -> List<u8> {
  file = packer.pack(original, bounds)
  writing.tidily(out, () => io.save(out, file))
  file
}

fn print_report(out: Path, file: [u8], was_done: Bool) {
  if io.is_same_file(out, stdout_path()) {
    io.print_error(info_of(file).trim_end())
  } else {
    io.write_stdout(info_of(file))
  }

  if was_done { Log.line("ttpack: {out} is already packed") }
}

fn info_of(file: [u8]) -> Text { report.describe(archive.decode(file), file.size) }

fn print_value(packed: Path, picks: [Text]) {
  extracting.with_picked(packed, picks, picked => {
    if picked.chosen.positions.find_where(positions => positions.size > 1) is some(k) {
      fail Refusal.not_picked(picked.axes.list[k].name)
    }

    io.write_stdout("{picked.values()[0]}\n")
  })
}

fn write_slice(packed: Path, picks: [Text], options: Extract) {
  out = options.out?.path()
  refuse_overwriting(packed, out)
  format: writing.Format = if options.npy { :npy } else { :csv }
  extracting.with_picked(packed, picks, picked => writing.write_slice(out, format, picked))
}

fn print_axes(file: [u8], picks: [Text]) {
  opened = archive.decode(file)
  chosen = picking.select(opened.axes, picks)
  io.write_stdout(sweep_csv.encode_labels(chosen.axes_in(opened.axes)))
}

fn verify(file: [u8], input: Path?) {
  // It passes only a table that has the file's axes, keeps its tolerance, and is as near as it
  // says.
  claim if succeeds {
    archive.decode(file) returns opened and any reading.read_sweep(from, _, _) returned original {
      found = packer.measure(opened.body, original, Norm.of(original.values))
      from == input
        and original.axes == opened.axes
        and packer.first_outside(opened.body, original, opened.tolerance) is none
        and found.relative <= opened.accuracy.relative
        and found.rms <= opened.accuracy.rms
        and found.largest <= opened.accuracy.largest
    }
  }

  // It prints nothing for a table that has an entry outside the tolerance.
  claim before io.write_stdout(_) { packer.first_outside returned none }

  opened = archive.decode(file)
  original = reading.read_sweep(input, opened.axes.value_name, opened.axes.list)
  if original.axes != opened.axes { fail Refusal.other_axes }

  if packer.first_outside(opened.body, original, opened.tolerance) is some(stray) {
    entry = opened.axes.describe(stray.entry)
    fail Refusal.outside_tolerance(entry, stray.found, original.values[stray.entry])
  }

  measured = packer.measure(opened.body, original, Norm.of(original.values))
  io.write_stdout(report.describe_accuracy(measured))
  if not measured.is_within(opened.accuracy) { fail Refusal.other_error }
}

fn run(command: Command) {
  match command {
    :pack(input, options) => pack(input.path(), options)
    :info(packed) => io.write_stdout(info_of(io.read(packed.path())))
    :get(packed, picks) => print_value(packed.path(), picks)
    :slice(packed, picks, options) =>
      writing.tidily(options.out?.path(), () => write_slice(packed.path(), picks, options))
    :axes(packed, picks) => print_axes(io.read(packed.path()), picks)
    :verify(packed, original) => verify(io.read(packed.path()), original.path())
  }
}

fn main() -> u8 {
  command = cli.read<Command>("ttpack") catch e { return cli.report(e) }
  if command is :pack(_, options) and options.bounds() == (Bounds {}) {
    return cli.report(cli.invalid("ttpack pack", "give --error, --atol or --rtol"))
  }

  run(command) catch e {
    return match e {
      io.Error { reason: :closed, .. } => 141
      io.Error { reason: :canceled, .. } | NoAnswer(_) => 3  // The signal ends the program.
      io.Error(failure) => io.report(3, "ttpack: {failure}")
      else => io.report(1, "ttpack: {system.unquoted_line("{e}")}")
    }
  }

  0
}
