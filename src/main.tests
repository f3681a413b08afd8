// These tests run the real main on a simulated machine.
import io
import sim
import tasks
import unix
import ./npy
import server/scenarios {
  CommandResult, check_all_or_nothing, check_concurrent, read_file, read_file_bytes, run_command,
  write_file, main_host, start_command,
}

const runs = """
  mass,drag,range
  2,0.10,1
  2,high,2.5
  1,0.10,1.5
  1,high,2

  """

const runs_info = """
  values:         range
  axes:           mass[2] drag[2]
  entries:        4
  file size:      85 bytes
  compression:    0.4 to 1, against 64-bit floats
  stored as:      a plain table, 2 bits an entry
  relative error: 0
  rms error:      0
  largest error:  0

  """

fn with_tool(scene: fn()) {
  scenarios.run(main, autostart: false, files: [("runs.csv", runs)], scene)
}

fn with_packed(scene: fn()) {
  with_tool(() => {
    expect run_command("pack runs.csv -o runs.ttp -e 0.01").exit_code == 0
    scene()
  })
}

fn refusal(message: Str) -> CommandResult {
  CommandResult { exit_code: 1, stderr: "ttpack: {message}\n" }
}

test "pack prints what info does" with scenarios {
  with_tool(() => {
    expect run_command("pack runs.csv -o a.ttp -e 0.01") == CommandResult { stdout: runs_info }
    expect run_command("info a.ttp") == CommandResult { stdout: runs_info }
  })
}

test "a quiet pack writes the same file, and prints only failures" with scenarios {
  with_packed(() => {
    expect run_command("pack runs.csv -o a.ttp -e 0.01 --quiet") == CommandResult {}
    expect read_file_bytes("a.ttp") == read_file_bytes("runs.ttp")
    expect run_command("pack runs.csv -o runs.csv --atol 0 --quiet")
      == refusal("the output would overwrite an input")
    expect run_command("pack runs.csv -o a.ttp --quiet").exit_code == 2
  })
}

test "a table that factoring can't shrink is stored plainly" with scenarios {
  with_tool(() => {
    small = "a,t,v\n2,9,0\n2,1,3\n1,9,2\n1,1,1\n"
    errors = "relative error: 0\nrms error:      0\nlargest error:  0\n"
    described = """
      values:         v
      axes:           a[2] t[2]
      entries:        4
      file size:      69 bytes
      compression:    0.5 to 1, against 64-bit floats
      stored as:      a plain table, 2 bits an entry
      {errors}
      """

    write_file("s.csv", small)
    expect run_command("pack s.csv -o s.ttp -e 1e-3") == CommandResult { stdout: described }
    expect run_command("slice s.ttp") == CommandResult { stdout: small }
    expect run_command("axes s.ttp") == CommandResult { stdout: "a,2,1\nt,9,1\n" }
    expect run_command("verify s.ttp s.csv") == CommandResult { stdout: errors }
  })
}

// The range is mass * drag, whose matrices are all 1 x 1.
fn product_runs() -> Text {
  rows = List.filled_by(400, i => "{i / 20 + 1},sea,{i % 20 + 1},{(i / 20 + 1) * (i % 20 + 1)}\n")
  "mass,place,drag,range\n{rows.join("")}"
}

test "a train is described, verified and read" with scenarios {
  with_tool(() => {
    write_file("product.csv", product_runs())
    printed = run_command("pack product.csv -o a.ttp -e 1e-5").stdout
    expect printed.contains("a tensor train\n  mass:         20 matrices of 1 x 1, ")

    verified = run_command("verify a.ttp product.csv")
    expect verified.exit_code == 0 and printed.ends_with(verified.stdout)

    value = run_command("get a.ttp drag=6 mass=7").stdout
    expect (value.trim().to_float() else panic("it's a number")).is_near(42.0, 0.01)
    expect run_command("slice a.ttp mass=7").stdout.contains("\n7,sea,6,{value}")
  })
}

test "standard input, with no last line ending, gives the same file" with scenarios {
  with_packed(() => {
    expect run_command("pack - -o b.ttp -e 0.01", input: runs.trim()).exit_code == 0
    expect read_file_bytes("b.ttp") == read_file_bytes("runs.ttp")
  })
}

test "get prints one value, once each axis is picked" with scenarios {
  with_packed(() => {
    expect run_command("get runs.ttp drag=high mass=2") == CommandResult { stdout: "2.5\n" }
    expect run_command("get runs.ttp drag=0.1 mass=1") == CommandResult { stdout: "1.5\n" }
    expect run_command("get runs.ttp mass=1")
      == refusal("pick one coordinate of 'drag', or use slice")
    expect run_command("get runs.ttp mass=3 drag=high")
      == refusal("'mass=3' isn't one of that setting's coordinates")
  })
}

test "a seed that was never run isn't given another seed's value" with scenarios {
  with_tool(() => {
    seeds = "seed,v\n12345678901234567890,1\n77,2\n"
    expect run_command("pack - -o a.ttp -e 0", input: seeds).exit_code == 0
    expect run_command("get a.ttp seed=12345678901234567890") == CommandResult { stdout: "1\n" }
    expect run_command("get a.ttp seed=12345678901234567891")
      == refusal("'seed=12345678901234567891' isn't one of that setting's coordinates")
  })
}

test "several picks may each be spelled their own way, unless one is ambiguous" with scenarios {
  with_tool(() => {
    times = "m,t,y\n1,2.000,0\n1,0.500,1\n1,1.000,2\n1,0.000,3\n"
      + "2,2.000,4\n2,0.500,5\n2,1.000,6\n2,0.000,7\n"
    expect run_command("pack - -o t.ttp -e 0 --quiet", input: times) == CommandResult {}
    expect run_command("slice t.ttp t=0 t=1e0 t=2.000 t=2 m=2")
      == CommandResult { stdout: "m,t,y\n2,2.000,4\n2,1.000,6\n2,0.000,7\n" }
    expect run_command("slice t.ttp t=0 t=1.5 t=2")
      == refusal("'t=1.5' isn't one of that setting's coordinates")

    seeds = "k,y\n1,0\n1.0,1\n9007199254740993,2\n9007199254740992,3\n"
    expect run_command("pack - -o k.ttp -e 0 --quiet", input: seeds) == CommandResult {}
    expect run_command("slice k.ttp k=09007199254740992 k=1.0")
      == CommandResult { stdout: "k,y\n1.0,1\n9007199254740992,3\n" }
    expect run_command("slice k.ttp k=1 k=1.00")
      == refusal("'k=1.00' isn't one of that setting's coordinates")
  })
}

test "a marker comes back within the tolerance, like any other value" with scenarios {
  with_tool(() => {
    failed = "a,b,v\n1,1,1e20\n1,2,0.98\n1,3,0.96\n2,1,1e20\n2,2,0.96\n2,3,-9999\n"
    expect run_command("pack - -o f.ttp --atol 1e-4 --quiet", input: failed) == CommandResult {}
    expect run_command("get f.ttp a=2 b=1") == CommandResult { stdout: "100000000000000000000\n" }
  })
}

test "a pick that fits two settings is refused, and the table still comes back" with scenarios {
  with_tool(() => {
    runs_of_both = "a,a=b,v\nb=c,c,0\nb=c,d,1\nx,c,2\nx,d,3"
    described = """
      values:         v
      axes:           a[2] a=b[2]
      entries:        4
      file size:      73 bytes
      compression:    0.4 to 1, against 64-bit floats
      stored as:      a plain table, 2 bits an entry
      relative error: 0
      rms error:      0
      largest error:  0

      """

    write_file("e.csv", runs_of_both)
    expect run_command("pack e.csv -o e.ttp -e 0") == CommandResult { stdout: described }

    refused = refusal("'a=b=c' fits more than one setting: 'a', 'a=b'")
    expect run_command("slice e.ttp a=b=c") == refused
    expect run_command("slice e.ttp a=b=c -o some.csv") == refused and read_file("some.csv") is none
    expect run_command("get e.ttp a=b=c a=b=d") == refused
    expect run_command("axes e.ttp a=b=c") == refused
    expect run_command("get e.ttp a=x a=b=d") == CommandResult { stdout: "3\n" }
    expect run_command("slice e.ttp") == CommandResult { stdout: "{runs_of_both}\n" }
  })
}

test "slice writes what's picked, or the whole table" with scenarios {
  with_packed(() => {
    expect run_command("slice runs.ttp") == CommandResult { stdout: runs }
    expect run_command("slice runs.ttp drag=high -o high.csv") == CommandResult {}
    expect read_file("high.csv") == "mass,drag,range\n2,high,2.5\n1,high,2\n"
    expect run_command("slice runs.ttp speed=1")
      == refusal("'speed=1' isn't NAME=COORDINATE for any of the table's settings")
  })
}

test "verify accepts the table that was packed, and refuses another" with scenarios {
  with_packed(() => {
    expect run_command("verify runs.ttp runs.csv")
      == CommandResult { stdout: "relative error: 0\nrms error:      0\nlargest error:  0\n" }
    expect run_command("verify runs.ttp -", input: runs.replace("high", "low"))
      == refusal("the table has other axes or coordinates, or has them in another order")

    changed = run_command("verify runs.ttp -", input: runs.replace("2.5", "3.5"))
    expect changed.exit_code == 1 and changed.stdout.ends_with("0.5\nlargest error:  1\n")
  })
}

test "verify passes another table, if the file's three errors hold for it" with scenarios {
  with_tool(() => {
    described = """
      values:         v
      axes:           a[4]
      entries:        4
      file size:      65 bytes
      compression:    0.5 to 1, against 64-bit floats
      stored as:      a plain table, 0 bits an entry
      relative error: 0.6
      rms error:      3
      largest error:  3

      """

    write_file("m.csv", "a,v\n1,1\n2,7\n3,7\n4,1\n")
    write_file("near.csv", "a,v\n1,4\n2,4\n3,4\n4,4\n")
    expect run_command("pack m.csv -o m.ttp -e 0.7") == CommandResult { stdout: described }
    expect run_command("verify m.ttp near.csv")
      == CommandResult { stdout: "relative error: 0\nrms error:      0\nlargest error:  0\n" }
  })
}

test "verify refuses a table that has one entry further off than the file reports" with scenarios {
  with_tool(() => {
    printed = run_command("pack - -o a.ttp -e 0.01", input: "a,v\n1,100\n2,101\n3,99\n4,100\n")
    expect printed.stdout.ends_with("largest error:  1\n")

    other = run_command("verify a.ttp -", input: "a,v\n1,101.25\n2,100\n3,100\n4,100\n")
    expect other.stdout.ends_with("largest error:  1.25\n") and other.exit_code == 1
  })
}

const wide_runs = "a,t,v\n1,1,0\n1,2,1e-30\n1,3,-5\n2,1,4e20\n2,2,-3e-12\n2,3,7\n"

test "verify names the first entry that's outside the tolerance, and prints nothing"
    with scenarios {
  with_tool(() => {
    printed = run_command("pack - -o w.ttp --rtol 0.01", input: wide_runs).stdout
    expect run_command("get w.ttp a=1 t=1") == CommandResult { stdout: "0\n" }

    verified = run_command("verify w.ttp -", input: wide_runs)
    expect verified.exit_code == 0 and verified.stdout.lines().size == 3
    expect printed.ends_with("{verified.stdout}tolerance:      atol 0, rtol 0.01\n")

    found = run_command("get w.ttp a=1 t=2").stdout.trim()
    moved = wide_runs.replace("1e-30", "2e-30").replace("-3e-12", "3e-12")
    expect run_command("verify w.ttp -", input: moved) == refusal(
      "a=1 t=2 is outside the tolerance: the packed file has {found}, and the table has 2e-30"
    )
  })
}

test "verify still checks the errors of a table that's within the tolerance" with scenarios {
  with_tool(() => {
    expect run_command("pack - -o a.ttp --atol 3", input: "a,v\n1,1\n2,3\n").exit_code == 0
    other = run_command("verify a.ttp -", input: "a,v\n1,-1\n2,5\n")
    expect other.exit_code == 1 and other.stdout.ends_with("largest error:  3\n")
  })
}

test "a table goes out as an array and its labels, and comes back the same" with scenarios {
  with_packed(() => {
    expect run_command("axes runs.ttp mass=1")
      == CommandResult { stdout: "mass,1\ndrag,0.10,high\n" }
    write_file("axes.csv", run_command("axes runs.ttp").stdout)
    expect run_command("slice runs.ttp --npy -o runs.npy") == CommandResult {}
    expect run_command("verify runs.ttp runs.npy").exit_code == 0
    expect run_command("pack runs.npy --axes axes.csv --value range -o b.ttp -e 0.01").exit_code
      == 0
    expect read_file_bytes("b.ttp") == read_file_bytes("runs.ttp")
    expect run_command("pack runs.npy --axes axes.csv -o axes.csv -e 0.01")
      == refusal("the output would overwrite an input")
  })
}

test "an array with no labels has numbered axes, and has to end with a whole value" with scenarios {
  with_tool(() => {
    array = npy.encode_header([1, 2]) + npy.encode_values([4.0, 5.0])
    expect run_command("pack - -o a.ttp -e 0", input: array).exit_code == 0
    expect run_command("slice a.ttp").stdout == "axis0,axis1,value\n0,0,4\n0,1,5\n"
    expect run_command("pack - -o a.ttp -e 0", input: array + [0])
      == refusal("the .npy file doesn't have as many values as its header says")
  })
}

test "a large array is read from a file just as it is from a pipe" with scenarios {
  with_tool(() => {
    array = npy.encode_header([70_001]) + npy.encode_values(List.filled_by(70_001, i => F64(i % 7)))
    write_file("large.npy", array)
    expect run_command("pack large.npy -o a.ttp -e 0").exit_code == 0
    expect run_command("pack - -o b.ttp -e 0", input: array).exit_code == 0
    expect read_file_bytes("a.ttp") == read_file_bytes("b.ttp")

    write_file("large.npy", array[..array.size - 8])
    expect run_command("pack large.npy -o a.ttp -e 0")
      == refusal("the .npy file doesn't have as many values as its header says")
  })
}

fn filled_array(lengths: [Int], value: F64) -> List<u8> {
  npy.encode_header(lengths) + npy.encode_values(List.filled(lengths[0] * lengths[1], value))
}

// `write_file` writes in place.
fn replace_file(path: Path, contents: [u8]) {
  write_file("new", contents)
  main_host().run_function(() => io.rename("new", path) catch _ { panic("it's there") })
}

test "an array that's replaced meanwhile doesn't get the old shape and the new values"
    with scenarios {
  with_tool(() => {
    write_file("in", filled_array([200, 400], 1.0))
    (packed, _) = sim.pause_at_file_operation(
      each(1..=12),
      1m,
      () => run_command("pack in -o a.ttp -e 0"),
      _ => replace_file("in", filled_array([400, 200], 2.0)),
    )

    if packed.stdout.contains("axis0[200]") {
      expect run_command("get a.ttp axis0=0 axis1=0").stdout == "1\n"
    }
  })
}

// Two tables that take as many bytes, for each way of reading one.
fn two_tables(is_csv: Bool, is_large: Bool) -> List<List<u8>> {
  rows = if is_large { 400 } else { 8 }
  List.filled_by(2, value => if is_csv {
    lines = List.filled_by(rows, a => "{a},{"0".repeat(1600)}{value}\n")
    concat(["a,v\n", lines.join("")])
  } else {
    filled_array(if value == 0 { [200, rows] } else { [rows, 200] }, F64(value))
  })
}

test "a table that changes meanwhile is packed as it was or as it is, or refused" with scenarios {
  tables = two_tables(each(false, true), each(false, true))
  is_in_place = each(false, true)
  with_tool(() => {
    whole_files = tables.map(table => {
      expect run_command("pack - -o a.ttp -e 0", input: table).exit_code == 0
      read_file_bytes("a.ttp")
    })

    var operation = 1
    loop {
      write_file("in", tables[0])
      out = "{operation}.ttp"
      (packed, change) = sim.pause_at_file_operation(
        operation,
        1m,
        () => run_command("pack in -o {out} -e 0"),
        _ => if is_in_place {
          _ = tasks.sleep(1s)  // So that the file's time changes.
          write_file("in", tables[1])
        } else {
          replace_file("in", tables[1])
        },
      )

      if packed.exit_code == 0 {
        expect whole_files.has(read_file_bytes(out))
      } else {
        expect is_in_place and packed.exit_code == 3 and read_file_bytes(out) is none
      }

      if change is none { break }
      operation += 1
    }
  })
}

test "a large CSV file is read just as it is from a pipe, and so is a mistake in it"
    with scenarios {
  with_tool(() => {
    name = "n".repeat(1000)
    text = "a,b,v\n" + List.filled_by(600, i => "{name}{i / 20},{i % 20},{i % 7}\n").join("")
    write_file("large.csv", text)
    expect run_command("pack large.csv -o a.ttp -e 0").exit_code == 0
    expect run_command("pack - -o b.ttp -e 0", input: text).exit_code == 0
    expect read_file_bytes("a.ttp") == read_file_bytes("b.ttp")

    write_file("large.csv", text + "x,y,z\n")
    expect run_command("pack large.csv -o a.ttp -e 0")
      == refusal("line 602: 'z' isn't a finite number")
  })
}

test "a row that runs far past the end of its chunk isn't cut short" with scenarios {
  with_tool(() => {
    rows = List.filled_by(32, a => "{a},{"0".repeat(20_000)}{a}\n")
    write_file("large.csv", "a,v\n" + rows.join(""))
    expect run_command("pack large.csv -o a.ttp -e 0").exit_code == 0
    expect run_command("slice a.ttp").stdout
      == "a,v\n" + List.filled_by(32, a => "{a},{a}\n").join("")
  })
}

test "labels that disagree with a CSV's own are refused" with scenarios {
  with_tool(() => {
    write_file("axes.csv", "mass,1,2\ndrag,0.10,high\n")
    expect run_command("pack runs.csv --axes axes.csv -o a.ttp -e 0.01")
      == refusal("the table has other axes or coordinates, or has them in another order")
  })
}

test "a CSV's own labels are accepted, though a setting is named value" with scenarios {
  with_tool(() => {
    write_file("axes.csv", "value,1,2\n")
    packed = run_command("pack - --axes axes.csv -o a.ttp -e 0", input: "value,loss\n1,5\n2,6\n")
    expect packed.stderr == "" and packed.stdout.starts_with("values:         loss\n")
  })
}

test "labels that agree with a CSV table change nothing, whatever its names" (drawn: [Text; 2])
    with scenarios {
  names: List<Text> = [drawn[0], drawn[1], axes.default_value_name, "axis0"]
  (setting, result) = (names[each(0..4)], names[each(0..4)])
  if setting == result { return }

  with_tool(() => {
    write_file("in.csv", sweep_csv.row_of([setting, result]) + "1,5\n2,6\n")
    expect run_command("pack in.csv -o a.ttp -e 0").exit_code == 0
    write_file("axes.csv", run_command("axes a.ttp").stdout)
    expect run_command("pack in.csv --axes axes.csv -o b.ttp -e 0").stderr == ""
    expect read_file_bytes("b.ttp") == read_file_bytes("a.ttp")
  })
}

test "a table that's refused leaves no file" with scenarios {
  with_tool(() => {
    expect run_command("pack - -o a.ttp -e 0.1", input: runs.replace("2,high,2.5\n", ""))
      == refusal(
        "the table has 3 rows for 4 combinations of settings, and none for mass=2 drag=high"
      )
    expect run_command("pack runs.csv -o a.ttp -e 0.1 --value drag")
      == refusal("line 3: 'high' isn't a finite number")
    expect read_file_bytes("a.ttp") is none
  })
}

test "a limit has to be at least 0 and less than 1" with scenarios {
  with_tool(() => {
    expect run_command("pack runs.csv -o a.ttp -e {each("1", "-0.1", "nan", "5%")}").exit_code == 2
  })
}

test "pack needs a limit or a tolerance, and each has to be in range" with scenarios {
  (options, named) = each(
    ("", "--error, --atol or --rtol"),
    ("--atol 0.5 --rtol 1", "rtol"),
    ("--rtol=-0.1", "rtol"),
    ("--rtol nan", "rtol"),
    ("--error 1e-3 --atol=-0.5", "atol"),
    ("--atol inf", "atol"),
    ("--atol 1e999", "atol"),
    ("--atol nan", "atol"),
  )

  with_tool(() => {
    refused = run_command("pack runs.csv -o a.ttp {options}")
    expect refused.exit_code == 2 and refused.stdout == "" and refused.stderr.contains(named)
  })
}

test "the report ends with the tolerance, whose other part is 0" with scenarios {
  (options, line) = each(
    ("--rtol 1e-2", "atol 0, rtol 0.01"),
    ("--atol 0.25", "atol 0.25, rtol 0"),
    ("--atol=-0 --rtol 0.5 -e 0.1", "atol 0, rtol 0.5"),
  )

  with_tool(() => {
    printed = run_command("pack runs.csv -o a.ttp {options}").stdout
    expect printed.ends_with("\nlargest error:  0\ntolerance:      {line}\n")
    expect run_command("info a.ttp") == CommandResult { stdout: printed }
  })
}

test "a tolerance of 0 keeps every value, whatever the limit" with scenarios {
  with_tool(() => {
    text = "a,t,v\n2,9,0.1\n2,1,3.25\n1,9,-2\n1,1,1000.5\n"
    expect run_command("pack - -o s.ttp --error 0.5 --atol 0", input: text).exit_code == 0
    expect run_command("slice s.ttp") == CommandResult { stdout: text }
  })
}

const small_runs = "a,t,v\n2,9,0\n2,1,3\n1,9,2\n1,1,1\n"

fn passed_over(name: Str, stdout: Text) -> CommandResult {
  CommandResult { stdout, stderr: "ttpack: {name} is already packed\n" }
}

fn stat_of(path: Path) -> system.Stat? {
  main_host().run_function(() => io.stat(path) catch _ { panic("the disk works") })
}

test "--resume packs a table once, and then reports the file and leaves it alone" with scenarios {
  (options, size, ratio, last_line) =
    each(("-e 0", 69, "0.5", ""), ("--atol 0", 85, "0.4", "tolerance:      atol 0, rtol 0\n"))
  described = """
    values:         v
    axes:           a[2] t[2]
    entries:        4
    file size:      {size} bytes
    compression:    {ratio} to 1, against 64-bit floats
    stored as:      a plain table, 2 bits an entry
    relative error: 0
    rms error:      0
    largest error:  0
    {last_line}
    """

  with_tool(() => {
    write_file("s.csv", small_runs)
    if each(false, true) { write_file("s.ttp", "") }
    rest = "-o s.ttp {options} --resume"
    expect run_command("pack s.csv {rest}") == CommandResult { stdout: described }

    (bytes, stat) = (read_file_bytes("s.ttp"), stat_of("s.ttp"))
    _ = tasks.sleep(1s)  // So that writing would change the file's time.
    expect run_command("pack s.csv {rest}") == passed_over("s.ttp", described)
    expect run_command("pack - {rest}", input: small_runs) == passed_over("s.ttp", described)
    expect run_command("pack - {rest} --quiet", input: small_runs) == CommandResult {}
    expect read_file_bytes("s.ttp") == bytes and stat_of("s.ttp") == stat
    expect run_command("slice s.ttp") == CommandResult { stdout: small_runs }

    expect run_command("pack s.csv -o s.ttp {options}") == CommandResult { stdout: described }
    expect stat_of("s.ttp") != stat
  })
}

test "--resume passes over the same table in another form, or under other bounds that it meets"
    with scenarios {
  with_packed(() => {
    write_file("axes.csv", run_command("axes runs.ttp").stdout)
    expect run_command("slice runs.ttp --npy -o runs.npy") == CommandResult {}
    arguments = each(
      "runs.npy --axes axes.csv --value range -e 0.01",
      "runs.csv -e 0",
      "runs.csv -e 0.05",
      "runs.csv --rtol 0.01",
    )

    expect run_command("pack {arguments} -o runs.ttp --resume")
      == passed_over("runs.ttp", runs_info)
  })
}

// Expects just the report and the bytes that `pack` gives with no output there and no --resume.
fn expect_packed_afresh(arguments: Str, input: Str) {
  fresh = run_command("pack - -o fresh.ttp {arguments}", input: input)
  expect fresh.exit_code == 0
  expect run_command("pack - -o out.ttp {arguments} --resume", input: input) == fresh
  expect read_file_bytes("out.ttp") == read_file_bytes("fresh.ttp")
}

test "--resume packs again if the file is from another table, or misses the bounds" with scenarios {
  text = "a,v\n1,1\n2,7\n3,7\n4,1\n"
  (earlier, options, input) = each(
    ("-e 0.7", "-e 0.1", text),
    ("-e 0.7", "-e 0.7 --atol 2", text),
    ("--atol 3", "--rtol 0.5", text),
    ("-e 0", "-e 0.7", text),  // It's larger than the plain table.
    ("-e 0.7", "-e 0.7", text.replace("4,1", "4,2")),
    ("-e 0", "-e 0", text.replace("4,1", "4,1.0000000000000002")),
    ("-e 0", "-e 0", text.replace("4,1", "4.0,1")),
    ("-e 0", "-e 0", text.replace("a,v", "b,v")),
    ("-e 0", "-e 0", text.replace("a,v", "a,w")),
    ("-e 0", "-e 0", "a,v\n4,1\n3,7\n2,7\n1,1\n"),
    ("-e 0", "-e 0", text + "5,1\n"),
  )

  with_tool(() => {
    expect run_command("pack - -o out.ttp {earlier}", input: text).exit_code == 0
    expect_packed_afresh(options, input)
  })
}

test "--resume replaces a file that's foreign, cut short or damaged" with scenarios {
  with_packed(() => {
    whole = read_file_bytes("runs.ttp") else panic("it was packed")
    var others = [copy runs.bytes, whole + [0]].map(bytes => copy bytes)
    for at in 0..whole.size {
      var changed = copy whole
      changed[at] ^= 2
      others += [copy whole[..at], changed]
    }

    for other in others {
      write_file("out.ttp", other)
      expect_packed_afresh("-e 0.01", runs)
    }
  })
}

test "--resume refuses all that pack does, though the output is there" with scenarios {
  (arguments, exit_code) = each(
    ("gone.csv -e 0", 3),
    ("runs.csv -e 0 --axes gone.csv", 3),
    ("runs.csv", 2),
    ("runs.csv -e 1", 2),
    ("runs.ttp -e 0", 1),
    ("short.csv -e 0", 1),
    ("- -e 0", 1),
  )

  with_packed(() => {
    write_file("short.csv", runs.replace("2,high,2.5\n", ""))
    stat = stat_of("runs.ttp")
    refused = run_command("pack {arguments} -o runs.ttp --resume")
    expect refused.exit_code == exit_code and refused.stdout == ""
    expect refused == run_command("pack {arguments} -o runs.ttp")
    expect stat_of("runs.ttp") == stat
  })
}

test "whatever fails, --resume leaves the old file or the new one" with scenarios {
  with_packed(() => check_all_or_nothing("pack runs.csv -o runs.ttp -e 0.9 --resume", reads: [
    "info runs.ttp",
  ]))
}

test "the input is never overwritten" with scenarios {
  with_packed(() => {
    expect run_command("slice runs.ttp -o runs.ttp")
      == refusal("the output would overwrite an input")
    expect run_command("pack runs.csv -o ./runs.csv -e 0.1")
      == refusal("the output would overwrite an input")
    expect read_file("runs.csv") == runs
  })
}

test "a missing, foreign or damaged file is reported" with scenarios {
  with_packed(() => {
    expect run_command("info x")
      == CommandResult { exit_code: 3, stderr: "ttpack: \"x\": no such file or folder\n" }
    expect run_command("info runs.csv") == refusal("the file isn't a packed table")
    write_file("cut.ttp", (read_file_bytes("runs.ttp") else panic("it was packed"))[..60])
    expect run_command("info cut.ttp")
      == refusal("the file is damaged or incomplete: the checksum is wrong")
  })
}

test "a name can't forge a line of the report" with scenarios {
  with_tool(() => {
    printed = run_command("pack - -o a.ttp -e 0", input: "\"a\nb\",v\n1,2\n").stdout
    expect printed.contains("axes:           a?b[1]\n")
  })
}

test "whatever fails, the packed file is the old one or the new one" with scenarios {
  with_packed(() => check_all_or_nothing("pack runs.csv -o runs.ttp -e 0.5", reads: [
    "info runs.ttp",
  ]))
}

fn with_large_packed(scene: fn(Str)) {
  with_tool(() => {
    text = "a,b,v\n" + List.filled_by(17_000, i => "{i / 100},{i % 100},{i % 7}\n").join("")
    expect run_command("pack - -o large.ttp -e 0.01", input: text).exit_code == 0
    scene(text)
  })
}

test "a slice of several pieces is printed or saved in order" with scenarios {
  with_large_packed(text => {
    printed = run_command("slice large.ttp").stdout
    expect run_command("slice large.ttp -o all.csv") == CommandResult {}
    expect read_file("all.csv") == printed
    expect printed.lines().map(line => line.cut_last(',').0)
      == text.lines().map(line => line.cut_last(',').0)
    expect run_command("verify large.ttp all.csv").stdout.starts_with("relative error: 0\n")
  })
}

test "whatever fails, a large slice is saved whole or not at all" with scenarios {
  with_large_packed(_ => check_all_or_nothing("slice large.ttp --npy -o all.npy"))
}

test "whatever fails, a slice is saved whole or not at all" with scenarios {
  with_packed(() => check_all_or_nothing("slice runs.ttp -o all.csv"))
}

fn file_names() -> List<Text> { main_host().edit_disk(disk => disk.files.keys().sorted()) }

test "a command that's told to stop leaves the old file or the new one, and no other"
    with scenarios {
  arguments = each("pack runs.csv -e 0", "slice large.ttp a=0", "slice large.ttp --npy")
  signal: unix.SignalKind = each(:int, :term, :hup)
  with_large_packed(_ => {
    expect run_command("{arguments} -o out").exit_code == 0
    (finished, names) = (read_file_bytes("out"), file_names())
    var operation = 1, stopped = 0
    loop {
      write_file("out", "old")
      command = start_command("{arguments} -o out")
      (exit_code, sent) = sim.pause_at_file_operation(
        operation,
        1m,
        () => command.wait_for_exit(1m),
        _ => command.signal(signal),
      )

      expect file_names() == names and command.stderr() == ""
      if read_file_bytes("out") != finished {
        expect read_file("out") == "old" and exit_code == Int(signal.exit_code())
        stopped += 1
      }

      if sent is none { break }
      operation += 1
    }

    expect stopped > 0
  })
}

table Concurrent | arguments: Str {
  pack_coarsely  | "pack runs.csv -o runs.ttp -e 0.5"
  pack_exactly   | "pack runs.csv -o runs.ttp -e 0"
  resume         | "pack runs.csv -o runs.ttp -e 0.01 --resume"
  info           | "info runs.ttp"
  slice          | "slice runs.ttp -o all.csv"
}

test "two commands at once act as if one ran after the other" (
  first: Concurrent,
  second: Concurrent,
) with scenarios {
  with_packed(() => check_concurrent(first.arguments, second.arguments))
}

test "a table with quoted cells outlasts refused commands, until --resume finds it changed"
    with scenarios {
  with_tool(() => {
    write_file("q.csv", "site,loss,t\r\n\"a,b\",3,10\r\nc,0,5\r\nc,1,10\r\n\"a,b\",2,5\r\n")
    expect run_command("pack q.csv -o q.ttp -e 0 --value loss --quiet") == CommandResult {}
    expect run_command("slice q.ttp -o q.ttp") == refusal("the output would overwrite an input")
    expect run_command("pack - -o q.ttp -e 0", input: "a,b,v\n1,1,0\n1,2,1\n2,1,2\n")
      == refusal("the table has 3 rows for 4 combinations of settings, and none for a=2 b=2")

    expect run_command("info q.ttp") == CommandResult { stdout: sites_info(78, 2) }
    expect run_command("slice q.ttp t=5")
      == CommandResult { stdout: "site,t,loss\n\"a,b\",5,2\nc,5,0\n" }
    expect run_command("get q.ttp site=c") == refusal("pick one coordinate of 't', or use slice")

    changed = "site,t,loss\n\"a,b\",10,7\n\"a,b\",5,7\nc,10,7\nc,5,7\n"
    expect run_command("pack - -o q.ttp -e 0 --resume", input: changed)
      == CommandResult { stdout: sites_info(77, 0) }
    expect run_command("get q.ttp t=1e1 site=a,b") == CommandResult { stdout: "7\n" }
  })
}

fn sites_info(file_size: Int, bits: Int) -> Text {
  """
    values:         loss
    axes:           site[2] t[2]
    entries:        4
    file size:      {file_size} bytes
    compression:    0.4 to 1, against 64-bit floats
    stored as:      a plain table, {bits} bits an entry
    relative error: 0
    rms error:      0
    largest error:  0

    """
}
