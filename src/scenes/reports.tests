// What `pack` and `info` print, and the options that `pack` takes.
import server/scenarios { CommandResult, read_file_bytes, run_command, write_file }
import /src/main { refusal, runs_info, with_packed, with_tool }

test "pack prints what info does" with scenarios {
  with_tool(() => {
    expect run_command("pack runs.csv -o a.ttp -e 0.01") == CommandResult { stdout: runs_info }
    expect run_command("info a.ttp") == CommandResult { stdout: runs_info }
  })
}

test "a quiet pack writes the same file, and prints only failures" with scenarios {
  with_packed(() => {
    expect run_command("pack runs.csv -o a.ttp -e 0.01 --quiet") == CommandResult {}
    expect read_file_bytes("a.ttp") == read_file_bytes("runs.ttp")
    expect run_command("pack runs.csv -o runs.csv --atol 0 --quiet")
      == refusal("the output would overwrite an input")
    expect run_command("pack runs.csv -o a.ttp --quiet").exit_code == 2
  })
}

test "a table that factoring can't shrink is stored plainly" with scenarios {
  with_tool(() => {
    small = "a,t,v\n2,9,0\n2,1,3\n1,9,2\n1,1,1\n"
    errors = "relative error: 0\nrms error:      0\nlargest error:  0\n"
    described = """
      values:         v
      axes:           a[2] t[2]
      entries:        4
      file size:      69 bytes
      compression:    0.5 to 1, against 64-bit floats
      stored as:      a plain table, 2 bits an entry
      {errors}
      """

    write_file("s.csv", small)
    expect run_command("pack s.csv -o s.ttp -e 1e-3") == CommandResult { stdout: described }
    expect run_command("slice s.ttp") == CommandResult { stdout: small }
    expect run_command("axes s.ttp") == CommandResult { stdout: "a,2,1\nt,9,1\n" }
    expect run_command("verify s.ttp s.csv") == CommandResult { stdout: errors }
  })
}

// The range is mass * drag, whose matrices are all 1 x 1.
fn product_runs() -> Text {
  rows = List.filled_by(400, i => "{i / 20 + 1},sea,{i % 20 + 1},{(i / 20 + 1) * (i % 20 + 1)}\n")
  "mass,place,drag,range\n{rows.join("")}"
}

test "a train is described, verified and read" with scenarios {
  with_tool(() => {
    write_file("product.csv", product_runs())
    printed = run_command("pack product.csv -o a.ttp -e 1e-5").stdout
    expect printed.contains("a tensor train\n  mass:         20 matrices of 1 x 1, ")

    verified = run_command("verify a.ttp product.csv")
    expect verified.exit_code == 0 and printed.ends_with(verified.stdout)

    value = run_command("get a.ttp drag=6 mass=7").stdout
    expect (value.trim().to_float() else panic("it's a number")).is_near(42.0, 0.01)
    expect run_command("slice a.ttp mass=7").stdout.contains("\n7,sea,6,{value}")
  })
}

test "the report ends with the tolerance, whose other part is 0" with scenarios {
  (options, line) = each(
    ("--rtol 1e-2", "atol 0, rtol 0.01"),
    ("--atol 0.25", "atol 0.25, rtol 0"),
    ("--atol=-0 --rtol 0.5 -e 0.1", "atol 0, rtol 0.5"),
  )

  with_tool(() => {
    printed = run_command("pack runs.csv -o a.ttp {options}").stdout
    expect printed.ends_with("\nlargest error:  0\ntolerance:      {line}\n")
    expect run_command("info a.ttp") == CommandResult { stdout: printed }
  })
}

test "a name can't forge a line of the report" with scenarios {
  with_tool(() => {
    printed = run_command("pack - -o a.ttp -e 0", input: "\"a\nb\",v\n1,2\n").stdout
    expect printed.contains("axes:           a?b[1]\n")
  })
}

test "a missing, foreign or damaged file is reported" with scenarios {
  with_packed(() => {
    expect run_command("info x")
      == CommandResult { exit_code: 3, stderr: "ttpack: \"x\": no such file or folder\n" }
    expect run_command("info runs.csv") == refusal("the file isn't a packed table")
    write_file("cut.ttp", (read_file_bytes("runs.ttp") else panic("it was packed"))[..60])
    expect run_command("info cut.ttp")
      == refusal("the file is damaged or incomplete: the checksum is wrong")
  })
}

test "a limit has to be at least 0 and less than 1" with scenarios {
  with_tool(() => {
    expect run_command("pack runs.csv -o a.ttp -e {each("1", "-0.1", "nan", "5%")}").exit_code == 2
  })
}

test "pack needs a limit or a tolerance, and each has to be in range" with scenarios {
  (options, named) = each(
    ("", "--error, --atol or --rtol"),
    ("--atol 0.5 --rtol 1", "rtol"),
    ("--rtol=-0.1", "rtol"),
    ("--rtol nan", "rtol"),
    ("--error 1e-3 --atol=-0.5", "atol"),
    ("--atol inf", "atol"),
    ("--atol 1e999", "atol"),
    ("--atol nan", "atol"),
  )

  with_tool(() => {
    refused = run_command("pack runs.csv -o a.ttp {options}")
    expect refused.exit_code == 2 and refused.stdout == "" and refused.stderr.contains(named)
  })
}

test "a tolerance of 0 keeps every value, whatever the limit" with scenarios {
  with_tool(() => {
    text = "a,t,v\n2,9,0.1\n2,1,3.25\n1,9,-2\n1,1,1000.5\n"
    expect run_command("pack - -o s.ttp --error 0.5 --atol 0", input: text).exit_code == 0
    expect run_command("slice s.ttp") == CommandResult { stdout: text }
  })
}

test "a marker comes back within the tolerance, like any other value" with scenarios {
  with_tool(() => {
    failed = "a,b,v\n1,1,1e20\n1,2,0.98\n1,3,0.96\n2,1,1e20\n2,2,0.96\n2,3,-9999\n"
    expect run_command("pack - -o f.ttp --atol 1e-4 --quiet", input: failed) == CommandResult {}
    expect run_command("get f.ttp a=2 b=1") == CommandResult { stdout: "100000000000000000000\n" }
  })
}
