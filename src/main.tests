// These tests run main with the real thermal model.
import system { FakeDisk, FakeEnv, FakeLog, FakeStdout }

const link: [u8] = embed "../examples/link.json"

with Env = FakeEnv.new(),
  Fs, Disk = FakeDisk.new(),
  Log = FakeLog.new(),
  Stdout, Console = FakeStdout.new()

// Runs the example with some of its text replaced, and returns the exit code.
fn run_link(edits: List<(Text, Text)>) -> u8 {
  var source = copy link
  for (before, after) in edits { source = source.replace(before, after) }
  Fs.files["job.json"] = source
  Env.arguments.push("job.json")
  main()
}

test "the example gets a riser on each boss" {
  expect run_link([]) == 0
  expect Stdout.out == """
    Plan: every cell is fed, by 2 risers.
      on cell [17, 3, 2]: 50 mm wide and 75 mm high, freezes at 192.6 s, 16.6 s after the last cell it feeds
        neck: [16-18, 1] [15-19, 2] [15-19, 3] [15-19, 4] [16-18, 5]
      on cell [3, 3, 4]: 70 mm wide and 100 mm high, freezes at 360.8 s, 39.6 s after the last cell it feeds
        neck: [2-4, 0] [1-5, 1] [0-6, 2] [0-6, 3] [0-6, 4] [1-5, 5] [2-4, 6]

    """
}

test "a wider margin takes a larger riser" {
  expect run_link([(`"margin_seconds": 10`, `"margin_seconds": 30`)]) == 0
  expect Stdout.out.utf8_lossy().count("70 mm wide") == 2
}

const one_riser = """
  The best layout has 1 riser.
    on cell [3, 3, 4]: 70 mm wide and 100 mm high, freezes at 360.8 s, 39.7 s after the last cell it feeds
      neck: [2-4, 0] [1-5, 1] [0-6, 2] [0-6, 3] [0-6, 4] [1-5, 5] [2-4, 6]
  """

test "a boss with no allowed cell is out of reach" {
  set_time_limit(120s)
  expect run_link([(`, {"from": [15, 1], "to": [19, 5]}`, "")]) == 1
  expect Stdout.out == """
    No plan: every allowed layout was tried, in 302 simulations.
    {one_riser}
    Hot spots that no allowed riser reached:
      cell [17, 3, 1] freezes at 111.1 s, with 81 cells cut off

    """

  expect Log.lines == [4, 100, 200, 300].map(run => "simulation {run}: 81 of 296 cells cut off")
}

test "a boss that only lacks a riser of its own isn't called out of reach" {
  set_time_limit(120s)
  Env.arguments = ["--sweep", "0"]
  expect run_link([(`"max_risers": 2`, `"max_risers": 1`)]) == 1
  expect Stdout.out == """
    No plan found in 175 simulations. A higher --sweep would try every layout.
    {one_riser}
    Hot spots that were fed only by giving up other cells:
      cell [17, 3, 1] freezes at 111.1 s, with 81 cells cut off

    """
}

test "with no risers allowed, each boss is a hot spot" {
  expect run_link([(`"max_risers": 2`, `"max_risers": 0`)]) == 1
  expect Stdout.out.contains("cell [3, 3, 2] freezes")
    and Stdout.out.contains("cell [17, 3, 1] freezes")
}

test "a bad job gets a message and no report" {
  expect run_link([(`"cell_mm": 10`, `"cell_mm": 0`)]) == 2
  Env.arguments = []
  expect run_link([("[160, 50, 20]", "[160, 50, 4]")]) == 2
  Env.arguments = ["missing.json"]
  expect main() == 2 and Stdout.out == ""
  expect Log.lines == [
    `risers: "cell_mm": must be 1 to 100000`,
    "risers: shapes[1] covers the center of no cell",
    `risers: "missing.json": no such file or folder`,
  ]
}
