// The tables that `verify` passes, and those that it refuses.
import server/scenarios { CommandResult, run_command, write_file }
import /src/main { refusal, runs, with_packed, with_tool }

test "verify accepts the table that was packed, and refuses another" with scenarios {
  with_packed(() => {
    expect run_command("verify runs.ttp runs.csv")
      == CommandResult { stdout: "relative error: 0\nrms error:      0\nlargest error:  0\n" }
    expect run_command("verify runs.ttp -", input: runs.replace("high", "low"))
      == refusal("the table has other axes or coordinates, or has them in another order")

    changed = run_command("verify runs.ttp -", input: runs.replace("2.5", "3.5"))
    expect changed.exit_code == 1 and changed.stdout.ends_with("0.5\nlargest error:  1\n")
  })
}

test "verify passes another table, if the file's three errors hold for it" with scenarios {
  with_tool(() => {
    described = """
      values:         v
      axes:           a[4]
      entries:        4
      file size:      65 bytes
      compression:    0.5 to 1, against 64-bit floats
      stored as:      a plain table, 0 bits an entry
      relative error: 0.6
      rms error:      3
      largest error:  3

      """

    write_file("m.csv", "a,v\n1,1\n2,7\n3,7\n4,1\n")
    write_file("near.csv", "a,v\n1,4\n2,4\n3,4\n4,4\n")
    expect run_command("pack m.csv -o m.ttp -e 0.7") == CommandResult { stdout: described }
    expect run_command("verify m.ttp near.csv")
      == CommandResult { stdout: "relative error: 0\nrms error:      0\nlargest error:  0\n" }
  })
}

test "verify refuses a table that has one entry further off than the file reports" with scenarios {
  with_tool(() => {
    printed = run_command("pack - -o a.ttp -e 0.01", input: "a,v\n1,100\n2,101\n3,99\n4,100\n")
    expect printed.stdout.ends_with("largest error:  1\n")

    other = run_command("verify a.ttp -", input: "a,v\n1,101.25\n2,100\n3,100\n4,100\n")
    expect other.stdout.ends_with("largest error:  1.25\n") and other.exit_code == 1
  })
}

const wide_runs = "a,t,v\n1,1,0\n1,2,1e-30\n1,3,-5\n2,1,4e20\n2,2,-3e-12\n2,3,7\n"

test "verify names the first entry that's outside the tolerance, and prints nothing"
    with scenarios {
  with_tool(() => {
    printed = run_command("pack - -o w.ttp --rtol 0.01", input: wide_runs).stdout
    expect run_command("get w.ttp a=1 t=1") == CommandResult { stdout: "0\n" }

    verified = run_command("verify w.ttp -", input: wide_runs)
    expect verified.exit_code == 0 and verified.stdout.lines().size == 3
    expect printed.ends_with("{verified.stdout}tolerance:      atol 0, rtol 0.01\n")

    found = run_command("get w.ttp a=1 t=2").stdout.trim()
    moved = wide_runs.replace("1e-30", "2e-30").replace("-3e-12", "3e-12")
    expect run_command("verify w.ttp -", input: moved) == refusal(
      "a=1 t=2 is outside the tolerance: the packed file has {found}, and the table has 2e-30"
    )
  })
}

test "verify still checks the errors of a table that's within the tolerance" with scenarios {
  with_tool(() => {
    expect run_command("pack - -o a.ttp --atol 3", input: "a,v\n1,1\n2,3\n").exit_code == 0
    other = run_command("verify a.ttp -", input: "a,v\n1,-1\n2,5\n")
    expect other.exit_code == 1 and other.stdout.ends_with("largest error:  3\n")
  })
}
