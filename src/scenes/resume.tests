// When `pack --resume` keeps the output, and when it packs again.
import io
import system
import tasks
import server/scenarios {
  CommandResult, check_all_or_nothing, main_host, read_file_bytes, run_command, write_file,
}
import /src/main { refusal, runs, runs_info, with_packed, with_tool }

const small_runs = "a,t,v\n2,9,0\n2,1,3\n1,9,2\n1,1,1\n"

fn passed_over(name: Str, stdout: Text) -> CommandResult {
  CommandResult { stdout, stderr: "ttpack: {name} is already packed\n" }
}

fn stat_of(path: Path) -> system.Stat? {
  main_host().run_function(() => io.stat(path) catch _ { panic("the disk works") })
}

test "--resume packs a table once, and then reports the file and leaves it alone" with scenarios {
  (options, size, ratio, last_line) =
    each(("-e 0", 69, "0.5", ""), ("--atol 0", 85, "0.4", "tolerance:      atol 0, rtol 0\n"))
  described = """
    values:         v
    axes:           a[2] t[2]
    entries:        4
    file size:      {size} bytes
    compression:    {ratio} to 1, against 64-bit floats
    stored as:      a plain table, 2 bits an entry
    relative error: 0
    rms error:      0
    largest error:  0
    {last_line}
    """

  with_tool(() => {
    write_file("s.csv", small_runs)
    if each(false, true) { write_file("s.ttp", "") }
    rest = "-o s.ttp {options} --resume"
    expect run_command("pack s.csv {rest}") == CommandResult { stdout: described }

    (bytes, stat) = (read_file_bytes("s.ttp"), stat_of("s.ttp"))
    _ = tasks.sleep(1s)  // So that writing would change the file's time.
    expect run_command("pack s.csv {rest}") == passed_over("s.ttp", described)
    expect run_command("pack - {rest}", input: small_runs) == passed_over("s.ttp", described)
    expect run_command("pack - {rest} --quiet", input: small_runs) == CommandResult {}
    expect read_file_bytes("s.ttp") == bytes and stat_of("s.ttp") == stat
    expect run_command("slice s.ttp") == CommandResult { stdout: small_runs }

    expect run_command("pack s.csv -o s.ttp {options}") == CommandResult { stdout: described }
    expect stat_of("s.ttp") != stat
  })
}

test "--resume passes over the same table in another form, or under other bounds that it meets"
    with scenarios {
  with_packed(() => {
    write_file("axes.csv", run_command("axes runs.ttp").stdout)
    expect run_command("slice runs.ttp --npy -o runs.npy") == CommandResult {}
    arguments = each(
      "runs.npy --axes axes.csv --value range -e 0.01",
      "runs.csv -e 0",
      "runs.csv -e 0.05",
      "runs.csv --rtol 0.01",
    )

    expect run_command("pack {arguments} -o runs.ttp --resume")
      == passed_over("runs.ttp", runs_info)
  })
}

// Expects just the report and the bytes that `pack` gives with no output there and no --resume.
fn expect_packed_afresh(arguments: Str, input: Str) {
  fresh = run_command("pack - -o fresh.ttp {arguments}", input: input)
  expect fresh.exit_code == 0
  expect run_command("pack - -o out.ttp {arguments} --resume", input: input) == fresh
  expect read_file_bytes("out.ttp") == read_file_bytes("fresh.ttp")
}

test "--resume packs again if the file is from another table, or misses the bounds" with scenarios {
  text = "a,v\n1,1\n2,7\n3,7\n4,1\n"
  (earlier, options, input) = each(
    ("-e 0.7", "-e 0.1", text),
    ("-e 0.7", "-e 0.7 --atol 2", text),
    ("--atol 3", "--rtol 0.5", text),
    ("-e 0", "-e 0.7", text),  // It's larger than the plain table.
    ("-e 0.7", "-e 0.7", text.replace("4,1", "4,2")),
    ("-e 0", "-e 0", text.replace("4,1", "4,1.0000000000000002")),
    ("-e 0", "-e 0", text.replace("4,1", "4.0,1")),
    ("-e 0", "-e 0", text.replace("a,v", "b,v")),
    ("-e 0", "-e 0", text.replace("a,v", "a,w")),
    ("-e 0", "-e 0", "a,v\n4,1\n3,7\n2,7\n1,1\n"),
    ("-e 0", "-e 0", text + "5,1\n"),
  )

  with_tool(() => {
    expect run_command("pack - -o out.ttp {earlier}", input: text).exit_code == 0
    expect_packed_afresh(options, input)
  })
}

test "--resume replaces a file that's foreign, cut short or damaged" with scenarios {
  with_packed(() => {
    whole = read_file_bytes("runs.ttp") else panic("it was packed")
    var others = [copy runs.bytes, whole + [0]].map(bytes => copy bytes)
    for at in 0..whole.size {
      var changed = copy whole
      changed[at] ^= 2
      others += [copy whole[..at], changed]
    }

    for other in others {
      write_file("out.ttp", other)
      expect_packed_afresh("-e 0.01", runs)
    }
  })
}

test "--resume refuses all that pack does, though the output is there" with scenarios {
  (arguments, exit_code) = each(
    ("gone.csv -e 0", 3),
    ("runs.csv -e 0 --axes gone.csv", 3),
    ("runs.csv", 2),
    ("runs.csv -e 1", 2),
    ("runs.ttp -e 0", 1),
    ("short.csv -e 0", 1),
    ("- -e 0", 1),
  )

  with_packed(() => {
    write_file("short.csv", runs.replace("2,high,2.5\n", ""))
    stat = stat_of("runs.ttp")
    refused = run_command("pack {arguments} -o runs.ttp --resume")
    expect refused.exit_code == exit_code and refused.stdout == ""
    expect refused == run_command("pack {arguments} -o runs.ttp")
    expect stat_of("runs.ttp") == stat
  })
}

test "a table with quoted cells outlasts refused commands, until --resume finds it changed"
    with scenarios {
  with_tool(() => {
    write_file("q.csv", "site,loss,t\r\n\"a,b\",3,10\r\nc,0,5\r\nc,1,10\r\n\"a,b\",2,5\r\n")
    expect run_command("pack q.csv -o q.ttp -e 0 --value loss --quiet") == CommandResult {}
    expect run_command("slice q.ttp -o q.ttp") == refusal("the output would overwrite an input")
    expect run_command("pack - -o q.ttp -e 0", input: "a,b,v\n1,1,0\n1,2,1\n2,1,2\n")
      == refusal("the table has 3 rows for 4 combinations of settings, and none for a=2 b=2")

    expect run_command("info q.ttp") == CommandResult { stdout: sites_info(78, 2) }
    expect run_command("slice q.ttp t=5")
      == CommandResult { stdout: "site,t,loss\n\"a,b\",5,2\nc,5,0\n" }
    expect run_command("get q.ttp site=c") == refusal("pick one coordinate of 't', or use slice")

    changed = "site,t,loss\n\"a,b\",10,7\n\"a,b\",5,7\nc,10,7\nc,5,7\n"
    expect run_command("pack - -o q.ttp -e 0 --resume", input: changed)
      == CommandResult { stdout: sites_info(77, 0) }
    expect run_command("get q.ttp t=1e1 site=a,b") == CommandResult { stdout: "7\n" }
  })
}

fn sites_info(file_size: Int, bits: Int) -> Text {
  """
    values:         loss
    axes:           site[2] t[2]
    entries:        4
    file size:      {file_size} bytes
    compression:    0.4 to 1, against 64-bit floats
    stored as:      a plain table, {bits} bits an entry
    relative error: 0
    rms error:      0
    largest error:  0

    """
}

test "whatever fails, --resume leaves the old file or the new one" with scenarios {
  with_packed(() => check_all_or_nothing("pack runs.csv -o runs.ttp -e 0.9 --resume", reads: [
    "info runs.ttp",
  ]))
}
