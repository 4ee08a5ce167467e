// risers JOB [--sweep N]
//
// Exits with 0 for a plan, 1 if none was found, and 2 for a bad job or a failed read or write.
import cli
import io
import system
import ./casting { Casting }
import ./job { BadJob, Job }
import ./planner
import ./report
import ./thermal { Thermal }

// Places risers on a casting, so that every region freezes toward one.
data Options {
  file: cli.File,      // the part and the risers that it may have, in JSON
  sweep: Size = 1000,  // before giving up, try every layout if there are only N
}

Options is cli.Cli { file as "JOB", sweep as "--sweep N" }

fn run(options: Options) -> u8 {
  job = Job.parse(io.read(options.file.path()))
  mesh = Thermal.mesh(job.shapes, job.grid(), job.cell_mm, job.alloy) catch e {
    fail BadJob { message: "shapes[{e.index}] covers the center of no cell" }
  }

  casting = Casting.of(job, mesh.metal(job.grid()))
  outcome = planner.plan(job, casting, mesh, options.sweep)
  io.write_stdout(report.text(outcome))
  if outcome is :planned(_) { 0 } else { 1 }
}

fn report_error(exit_code: u8, message: Str) -> u8 {
  io.report(exit_code, "risers: {system.unquoted_line(message)}")
}

fn main() -> u8 {
  options = cli.read<Options>("risers") catch e { return cli.report(e) }
  run(options) catch e {
    match e {
      io.Error(problem) => report_error(2, "{problem}")
      BadJob(problem) => report_error(2, problem.message)
    }
  }
}
