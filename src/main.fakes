// The fakes and helpers with which main.tests and the tests in runs/ run main.
import json
import system { FakeDisk, FakeEnv, FakeLog, FakeStdout }

pub const link: [u8] = embed "../examples/link.json"

with Env = FakeEnv.new(),
  Fs, Disk = FakeDisk.new(),
  Log = FakeLog.new(),
  Stdout, Console = FakeStdout.new()

// Runs the example with some of its text replaced, and returns the exit code.
pub fn run_link(edits: List<(Text, Text)>) -> u8 {
  var source = copy link
  for (before, after) in edits { source = source.replace(before, after) }
  Fs.files["job.json"] = source
  Env.arguments.push("job.json")
  main()
}

pub fn run_job(job: Job, options: List<Text> = []) -> u8 {
  Fs.files["job.json"] = json.encode(job).into_bytes()
  Env.arguments = options + ["job.json"]
  main()
}
