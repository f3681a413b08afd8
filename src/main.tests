// What the tests in scenes/ share. They run the real main on a simulated machine.
import server/scenarios { CommandResult, run_command }

pub const runs = """
  mass,drag,range
  2,0.10,1
  2,high,2.5
  1,0.10,1.5
  1,high,2

  """

pub const runs_info = """
  values:         range
  axes:           mass[2] drag[2]
  entries:        4
  file size:      85 bytes
  compression:    0.4 to 1, against 64-bit floats
  stored as:      a plain table, 2 bits an entry
  relative error: 0
  rms error:      0
  largest error:  0

  """

pub fn with_tool(scene: fn()) {
  scenarios.run(main, autostart: false, files: [("runs.csv", runs)], scene)
}

pub fn with_packed(scene: fn()) {
  with_tool(() => {
    expect run_command("pack runs.csv -o runs.ttp -e 0.01").exit_code == 0
    scene()
  })
}

pub fn with_large_packed(scene: fn(Str)) {
  with_tool(() => {
    text = "a,b,v\n" + List.filled_by(17_000, i => "{i / 100},{i % 100},{i % 7}\n").join("")
    expect run_command("pack - -o large.ttp -e 0.01", input: text).exit_code == 0
    scene(text)
  })
}

pub fn refusal(message: Str) -> CommandResult {
  CommandResult { exit_code: 1, stderr: "ttpack: {message}\n" }
}
