// What `get`, `slice` and `axes` give for their picks.
import server/scenarios { CommandResult, read_file, run_command, write_file }
import /src/main { refusal, runs, with_large_packed, with_packed, with_tool }

test "get prints one value, once each axis is picked" with scenarios {
  with_packed(() => {
    expect run_command("get runs.ttp drag=high mass=2") == CommandResult { stdout: "2.5\n" }
    expect run_command("get runs.ttp drag=0.1 mass=1") == CommandResult { stdout: "1.5\n" }
    expect run_command("get runs.ttp mass=1")
      == refusal("pick one coordinate of 'drag', or use slice")
    expect run_command("get runs.ttp mass=3 drag=high")
      == refusal("'mass=3' isn't one of that setting's coordinates")
  })
}

test "a seed that was never run isn't given another seed's value" with scenarios {
  with_tool(() => {
    seeds = "seed,v\n12345678901234567890,1\n77,2\n"
    expect run_command("pack - -o a.ttp -e 0", input: seeds).exit_code == 0
    expect run_command("get a.ttp seed=12345678901234567890") == CommandResult { stdout: "1\n" }
    expect run_command("get a.ttp seed=12345678901234567891")
      == refusal("'seed=12345678901234567891' isn't one of that setting's coordinates")
  })
}

test "several picks may each be spelled their own way, unless one is ambiguous" with scenarios {
  with_tool(() => {
    times = "m,t,y\n1,2.000,0\n1,0.500,1\n1,1.000,2\n1,0.000,3\n"
      + "2,2.000,4\n2,0.500,5\n2,1.000,6\n2,0.000,7\n"
    expect run_command("pack - -o t.ttp -e 0 --quiet", input: times) == CommandResult {}
    expect run_command("slice t.ttp t=0 t=1e0 t=2.000 t=2 m=2")
      == CommandResult { stdout: "m,t,y\n2,2.000,4\n2,1.000,6\n2,0.000,7\n" }
    expect run_command("slice t.ttp t=0 t=1.5 t=2")
      == refusal("'t=1.5' isn't one of that setting's coordinates")

    seeds = "k,y\n1,0\n1.0,1\n9007199254740993,2\n9007199254740992,3\n"
    expect run_command("pack - -o k.ttp -e 0 --quiet", input: seeds) == CommandResult {}
    expect run_command("slice k.ttp k=09007199254740992 k=1.0")
      == CommandResult { stdout: "k,y\n1.0,1\n9007199254740992,3\n" }
    expect run_command("slice k.ttp k=1 k=1.00")
      == refusal("'k=1.00' isn't one of that setting's coordinates")
  })
}

test "a pick that fits two settings is refused, and the table still comes back" with scenarios {
  with_tool(() => {
    runs_of_both = "a,a=b,v\nb=c,c,0\nb=c,d,1\nx,c,2\nx,d,3"
    described = """
      values:         v
      axes:           a[2] a=b[2]
      entries:        4
      file size:      73 bytes
      compression:    0.4 to 1, against 64-bit floats
      stored as:      a plain table, 2 bits an entry
      relative error: 0
      rms error:      0
      largest error:  0

      """

    write_file("e.csv", runs_of_both)
    expect run_command("pack e.csv -o e.ttp -e 0") == CommandResult { stdout: described }

    refused = refusal("'a=b=c' fits more than one setting: 'a', 'a=b'")
    expect run_command("slice e.ttp a=b=c") == refused
    expect run_command("slice e.ttp a=b=c -o some.csv") == refused and read_file("some.csv") is none
    expect run_command("get e.ttp a=b=c a=b=d") == refused
    expect run_command("axes e.ttp a=b=c") == refused
    expect run_command("get e.ttp a=x a=b=d") == CommandResult { stdout: "3\n" }
    expect run_command("slice e.ttp") == CommandResult { stdout: "{runs_of_both}\n" }
  })
}

test "slice writes what's picked, or the whole table" with scenarios {
  with_packed(() => {
    expect run_command("slice runs.ttp") == CommandResult { stdout: runs }
    expect run_command("slice runs.ttp drag=high -o high.csv") == CommandResult {}
    expect read_file("high.csv") == "mass,drag,range\n2,high,2.5\n1,high,2\n"
    expect run_command("slice runs.ttp speed=1")
      == refusal("'speed=1' isn't NAME=COORDINATE for any of the table's settings")
  })
}

test "a slice of several pieces is printed or saved in order" with scenarios {
  with_large_packed(text => {
    printed = run_command("slice large.ttp").stdout
    expect run_command("slice large.ttp -o all.csv") == CommandResult {}
    expect read_file("all.csv") == printed
    expect printed.lines().map(line => line.cut_last(',').0)
      == text.lines().map(line => line.cut_last(',').0)
    expect run_command("verify large.ttp all.csv").stdout.starts_with("relative error: 0\n")
  })
}
