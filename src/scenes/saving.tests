// What's left on the disk when a command fails, is stopped or runs beside another.
import sim
import unix
import server/scenarios {
  check_all_or_nothing, check_concurrent, main_host, read_file, read_file_bytes, run_command,
  start_command, write_file,
}
import /src/main { refusal, runs, with_large_packed, with_packed }

test "the input is never overwritten" with scenarios {
  with_packed(() => {
    expect run_command("slice runs.ttp -o runs.ttp")
      == refusal("the output would overwrite an input")
    expect run_command("pack runs.csv -o ./runs.csv -e 0.1")
      == refusal("the output would overwrite an input")
    expect read_file("runs.csv") == runs
  })
}

test "whatever fails, the packed file is the old one or the new one" with scenarios {
  with_packed(() => check_all_or_nothing("pack runs.csv -o runs.ttp -e 0.5", reads: [
    "info runs.ttp",
  ]))
}

test "whatever fails, a slice is saved whole or not at all" with scenarios {
  with_packed(() => check_all_or_nothing("slice runs.ttp -o all.csv"))
}

test "whatever fails, a large slice is saved whole or not at all" with scenarios {
  with_large_packed(_ => check_all_or_nothing("slice large.ttp --npy -o all.npy"))
}

fn file_names() -> List<Text> { main_host().edit_disk(disk => disk.files.keys().sorted()) }

test "a command that's told to stop leaves the old file or the new one, and no other"
    with scenarios {
  arguments = each("pack runs.csv -e 0", "slice large.ttp a=0", "slice large.ttp --npy")
  signal: unix.SignalKind = each(:int, :term, :hup)
  with_large_packed(_ => {
    expect run_command("{arguments} -o out").exit_code == 0
    (finished, names) = (read_file_bytes("out"), file_names())
    var operation = 1, stopped = 0
    loop {
      write_file("out", "old")
      command = start_command("{arguments} -o out")
      (exit_code, sent) = sim.pause_at_file_operation(
        operation,
        1m,
        () => command.wait_for_exit(1m),
        _ => command.signal(signal),
      )

      expect file_names() == names and command.stderr() == ""
      if read_file_bytes("out") != finished {
        expect read_file("out") == "old" and exit_code == Int(signal.exit_code())
        stopped += 1
      }

      if sent is none { break }
      operation += 1
    }

    expect stopped > 0
  })
}

table Concurrent | arguments: Str {
  pack_coarsely  | "pack runs.csv -o runs.ttp -e 0.5"
  pack_exactly   | "pack runs.csv -o runs.ttp -e 0"
  resume         | "pack runs.csv -o runs.ttp -e 0.01 --resume"
  info           | "info runs.ttp"
  slice          | "slice runs.ttp -o all.csv"
}

test "two commands at once act as if one ran after the other" (
  first: Concurrent,
  second: Concurrent,
) with scenarios {
  with_packed(() => check_concurrent(first.arguments, second.arguments))
}
