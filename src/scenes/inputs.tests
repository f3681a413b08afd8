// The tables that `pack` reads: CSV, arrays and their labels, and those that change meanwhile.
import io
import sim
import tasks
import server/scenarios { CommandResult, main_host, read_file_bytes, run_command, write_file }
import /src/axes
import /src/npy
import /src/sweep_csv
import /src/main { refusal, runs, with_packed, with_tool }

test "standard input, with no last line ending, gives the same file" with scenarios {
  with_packed(() => {
    expect run_command("pack - -o b.ttp -e 0.01", input: runs.trim()).exit_code == 0
    expect read_file_bytes("b.ttp") == read_file_bytes("runs.ttp")
  })
}

test "a table that's refused leaves no file" with scenarios {
  with_tool(() => {
    expect run_command("pack - -o a.ttp -e 0.1", input: runs.replace("2,high,2.5\n", ""))
      == refusal(
        "the table has 3 rows for 4 combinations of settings, and none for mass=2 drag=high"
      )
    expect run_command("pack runs.csv -o a.ttp -e 0.1 --value drag")
      == refusal("line 3: 'high' isn't a finite number")
    expect read_file_bytes("a.ttp") is none
  })
}

test "a large CSV file is read just as it is from a pipe, and so is a mistake in it"
    with scenarios {
  with_tool(() => {
    name = "n".repeat(1000)
    text = "a,b,v\n" + List.filled_by(600, i => "{name}{i / 20},{i % 20},{i % 7}\n").join("")
    write_file("large.csv", text)
    expect run_command("pack large.csv -o a.ttp -e 0").exit_code == 0
    expect run_command("pack - -o b.ttp -e 0", input: text).exit_code == 0
    expect read_file_bytes("a.ttp") == read_file_bytes("b.ttp")

    write_file("large.csv", text + "x,y,z\n")
    expect run_command("pack large.csv -o a.ttp -e 0")
      == refusal("line 602: 'z' isn't a finite number")
  })
}

test "a row that runs far past the end of its chunk isn't cut short" with scenarios {
  with_tool(() => {
    rows = List.filled_by(32, a => "{a},{"0".repeat(20_000)}{a}\n")
    write_file("large.csv", "a,v\n" + rows.join(""))
    expect run_command("pack large.csv -o a.ttp -e 0").exit_code == 0
    expect run_command("slice a.ttp").stdout
      == "a,v\n" + List.filled_by(32, a => "{a},{a}\n").join("")
  })
}

test "a table goes out as an array and its labels, and comes back the same" with scenarios {
  with_packed(() => {
    expect run_command("axes runs.ttp mass=1")
      == CommandResult { stdout: "mass,1\ndrag,0.10,high\n" }
    write_file("axes.csv", run_command("axes runs.ttp").stdout)
    expect run_command("slice runs.ttp --npy -o runs.npy") == CommandResult {}
    expect run_command("verify runs.ttp runs.npy").exit_code == 0
    expect run_command("pack runs.npy --axes axes.csv --value range -o b.ttp -e 0.01").exit_code
      == 0
    expect read_file_bytes("b.ttp") == read_file_bytes("runs.ttp")
    expect run_command("pack runs.npy --axes axes.csv -o axes.csv -e 0.01")
      == refusal("the output would overwrite an input")
  })
}

test "an array with no labels has numbered axes, and has to end with a whole value" with scenarios {
  with_tool(() => {
    array = npy.encode_header([1, 2]) + npy.encode_values([4.0, 5.0])
    expect run_command("pack - -o a.ttp -e 0", input: array).exit_code == 0
    expect run_command("slice a.ttp").stdout == "axis0,axis1,value\n0,0,4\n0,1,5\n"
    expect run_command("pack - -o a.ttp -e 0", input: array + [0])
      == refusal("the .npy file doesn't have as many values as its header says")
  })
}

test "a large array is read from a file just as it is from a pipe" with scenarios {
  with_tool(() => {
    array = npy.encode_header([70_001]) + npy.encode_values(List.filled_by(70_001, i => F64(i % 7)))
    write_file("large.npy", array)
    expect run_command("pack large.npy -o a.ttp -e 0").exit_code == 0
    expect run_command("pack - -o b.ttp -e 0", input: array).exit_code == 0
    expect read_file_bytes("a.ttp") == read_file_bytes("b.ttp")

    write_file("large.npy", array[..array.size - 8])
    expect run_command("pack large.npy -o a.ttp -e 0")
      == refusal("the .npy file doesn't have as many values as its header says")
  })
}

test "labels that disagree with a CSV's own are refused" with scenarios {
  with_tool(() => {
    write_file("axes.csv", "mass,1,2\ndrag,0.10,high\n")
    expect run_command("pack runs.csv --axes axes.csv -o a.ttp -e 0.01")
      == refusal("the table has other axes or coordinates, or has them in another order")
  })
}

test "a CSV's own labels are accepted, though a setting is named value" with scenarios {
  with_tool(() => {
    write_file("axes.csv", "value,1,2\n")
    packed = run_command("pack - --axes axes.csv -o a.ttp -e 0", input: "value,loss\n1,5\n2,6\n")
    expect packed.stderr == "" and packed.stdout.starts_with("values:         loss\n")
  })
}

test "labels that agree with a CSV table change nothing, whatever its names" (drawn: [Text; 2])
    with scenarios {
  names: List<Text> = [drawn[0], drawn[1], axes.default_value_name, "axis0"]
  (setting, result) = (names[each(0..4)], names[each(0..4)])
  if setting == result { return }

  with_tool(() => {
    write_file("in.csv", sweep_csv.row_of([setting, result]) + "1,5\n2,6\n")
    expect run_command("pack in.csv -o a.ttp -e 0").exit_code == 0
    write_file("axes.csv", run_command("axes a.ttp").stdout)
    expect run_command("pack in.csv --axes axes.csv -o b.ttp -e 0").stderr == ""
    expect read_file_bytes("b.ttp") == read_file_bytes("a.ttp")
  })
}

fn filled_array(lengths: [Int], value: F64) -> List<u8> {
  npy.encode_header(lengths) + npy.encode_values(List.filled(lengths[0] * lengths[1], value))
}

// `write_file` writes in place.
fn replace_file(path: Path, contents: [u8]) {
  write_file("new", contents)
  main_host().run_function(() => io.rename("new", path) catch _ { panic("it's there") })
}

test "an array that's replaced meanwhile doesn't get the old shape and the new values"
    with scenarios {
  with_tool(() => {
    write_file("in", filled_array([200, 400], 1.0))
    (packed, _) = sim.pause_at_file_operation(
      each(1..=12),
      1m,
      () => run_command("pack in -o a.ttp -e 0"),
      _ => replace_file("in", filled_array([400, 200], 2.0)),
    )

    if packed.stdout.contains("axis0[200]") {
      expect run_command("get a.ttp axis0=0 axis1=0").stdout == "1\n"
    }
  })
}

// Two tables that take as many bytes, for each way of reading one.
fn two_tables(is_csv: Bool, is_large: Bool) -> List<List<u8>> {
  rows = if is_large { 400 } else { 8 }
  List.filled_by(2, value => if is_csv {
    lines = List.filled_by(rows, a => "{a},{"0".repeat(1600)}{value}\n")
    concat(["a,v\n", lines.join("")])
  } else {
    filled_array(if value == 0 { [200, rows] } else { [rows, 200] }, F64(value))
  })
}

test "a table that changes meanwhile is packed as it was or as it is, or refused" with scenarios {
  tables = two_tables(each(false, true), each(false, true))
  is_in_place = each(false, true)
  with_tool(() => {
    whole_files = tables.map(table => {
      expect run_command("pack - -o a.ttp -e 0", input: table).exit_code == 0
      read_file_bytes("a.ttp")
    })

    var operation = 1
    loop {
      write_file("in", tables[0])
      out = "{operation}.ttp"
      (packed, change) = sim.pause_at_file_operation(
        operation,
        1m,
        () => run_command("pack in -o {out} -e 0"),
        _ => if is_in_place {
          _ = tasks.sleep(1s)  // So that the file's time changes.
          write_file("in", tables[1])
        } else {
          replace_file("in", tables[1])
        },
      )

      if packed.exit_code == 0 {
        expect whole_files.has(read_file_bytes(out))
      } else {
        expect is_in_place and packed.exit_code == 3 and read_file_bytes(out) is none
      }

      if change is none { break }
      operation += 1
    }
  })
}
