// Describes a packed file for people.
import ./accuracy { Accuracy }
import ./archive { Archive, Body }
import ./axes { Axes }
import ./layout { CoreLayout }
import ./tolerance { Tolerance }

pub fn describe(opened: Archive, file_size: Size) -> Text {
  count = opened.axes.entry_count
  shape = opened.axes.list.map(axis => "{printable(axis.name)}[{axis.coordinates.size}]")
  ratio = 8.0 * F64(count) / F64(file_size)
  [
    "values:         {printable(opened.axes.value_name)}\n",
    "axes:           {shape.join(" ")}\n",
    "entries:        {count.with_commas()}\n",
    "file size:      {file_size.with_commas()} bytes\n",
    "compression:    {ratio.to_fixed(1)} to 1, against 64-bit floats\n",
    describe_body(opened.body, opened.axes),
    describe_accuracy(opened.accuracy),
    describe_tolerance(opened.tolerance),
  ].join("")
}

fn describe_body(body: Body, shape: Axes) -> Text {
  match body {
    :plain(stored) => "stored as:      a plain table, {stored.rounding.width()} bits an entry\n"
    :train(stored) => "stored as:      a tensor train\n{describe_cores(stored.layout.cores, shape)}"
    :corrected(added, base) => [
      describe_body(base, shape),
      if added.scaling is :linear { "" } else { "scale:          logarithmic\n" },
      "corrections:    {added.count().with_commas()}\n",
    ].join("")
  }
}

fn describe_cores(cores: [CoreLayout], shape: Axes) -> Text {
  names = cores.map(core => "{printable(shape.list[core.axis].name)}:")
  var name_width = 13, lines = ""
  for name in names { name_width = max(name_width, name.char_count()) }

  for k, core in cores {
    widest = core.widths.max() else panic("a matrix has a cell")
    mean = F64(core.matrix_bits()) / F64(core.widths.size)
    lines.add("  {names[k].pad_end(name_width)} ")
    lines.add("{core.length} matrices of {core.left_rank} x {core.right_rank()}, ")
    lines.add("{mean.to_fixed(1)} bits a cell, at most {widest}\n")
  }

  lines
}

// The errors are printed in full, since a rounded one could seem to be above or below a limit.
pub fn describe_accuracy(measured: Accuracy) -> Text {
  [
    "relative error: {measured.relative}\n",
    "rms error:      {measured.rms}\n",
    "largest error:  {measured.largest}\n",
  ].join("")
}

fn describe_tolerance(kept: Tolerance?) -> Text {
  given = kept else return ""
  "tolerance:      atol {given.atol}, rtol {given.rtol}\n"
}

// A name from someone else's file mustn't be able to drive the terminal, or forge a line.
fn printable(name: Str) -> Text {
  var shown = ""
  for c in name.chars {
    shown.push_char(if c.is_unsafe_to_print() or c == '\n' { '?' } else { c })
  }

  shown
}
