// risers JOB
import cli
import io
import system
import ./job { BadJob }

// Places risers on a casting, so that every region freezes toward one.
data Options {
  file: cli.File,  // the part and the risers that it may have, in JSON
}

Options is cli.Cli { file as "JOB" }

fn run(options: Options) -> u8 {
  grid = job.parse(io.read(options.file.path())).grid()
  Console.print("The grid has {grid.width} x {grid.depth} x {grid.height} cells.")
  0
}

fn report_error(exit_code: u8, message: Str) -> u8 {
  io.report(exit_code, "risers: {system.unquoted_line(message)}")
}

fn main() -> u8 {
  options = cli.read<Options>("risers") catch e { return cli.report(e) }
  run(options) catch e {
    match e {
      io.Error(problem) => report_error(2, "{problem}")
      BadJob(problem) => report_error(2, problem.message)
    }
  }
}
