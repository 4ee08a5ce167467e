// risers JOB [--sweep N]
//
// Exits with 0 for a plan, 1 if none was found, and 2 for a bad job or a failed read or write.
import cli
import io
import system
import ./casting { Casting, is_casting_of }
import ./existing { existing_layout }
import ./job { BadJob, Job }
import ./lost { first_lost_cell, loses_no_cell }
import ./pieces { has_no_touching_pieces, refuse_touching_pieces }
import ./planner
import ./report
import ./spans { wrong_spans }
import ./thermal { Mesh, Thermal }

// Places risers on a casting, so that every region freezes toward one.
data Options {
  file: cli.File,      // the part and the risers that it may have, in JSON
  sweep: Size = 1000,  // before giving up, try up to N more layouts
}

Options is cli.Cli { file as "JOB", sweep as "--sweep N" }

// The job is the one in the file that the command line names.
claim before Job.parse(source) {
  last cli.read<Options>(_, _, _, _, _) returned options
    and last io.read(path, _) returned contents
    and path == options.file.path()
    and source == contents
}

// The mesh is of that job's part.
claim before Thermal.mesh(shapes, grid, cell_mm, alloy) {
  last Job.parse returned job
    and shapes == job.shapes
    and grid == job.grid()
    and cell_mm == job.cell_mm
    and alloy == job.alloy
}

// The planner gets that job, --sweep, that mesh, and a casting that's the mesh's own.
claim before planner.plan(job, _, _, _, _) {
  last Job.parse returned parsed and identical(job, parsed)
}

claim before planner.plan(_, _, _, sweep_limit, _) {
  last cli.read<Options>(_, _, _, _, _) returned options and sweep_limit == options.sweep
}

claim before planner.plan(_, _, mesh, _, _) {
  any Thermal.mesh returned meshed { identical(mesh, meshed) }
}

claim before planner.plan(job, casting, mesh, _, _) {
  any Thermal.metal(asked, grid) returned metal {
    identical(asked, mesh) and grid == job.grid() and is_casting_of(job, metal, casting)
  }
}

// No part is planned or reported on if its mesh would lose a wall.
claim before planner.plan(job, _, _, _, _) { loses_no_cell(job) }

// Nor if the mesh has pieces that only touch, where the part may well have a wall.
claim before planner.plan(_, casting, _, _, _) { has_no_touching_pieces(casting.cells) }

// Only the planner simulates, so its latest simulation is the model's latest.
claim never uses Thermal.simulate except [planner.plan]

// All that's printed, apart from the help, is the report of the planner's answer, and then the
// warnings on that job's spans.
claim before io.write_stdout(printed) {
  not io.write_stdout called
    and last planner.plan returned answer
    and last Job.parse returned job
    and printed == (report.text(answer) + report.warnings(wrong_spans(job))).bytes
}

claim never uses Stdout except [io.write_stdout, cli.read, cli.report]

fn run(options: Options) -> u8 {
  job = Job.parse(io.read(options.file.path()))
  mesh = mesh_whole_part(job)
  casting = Casting.of(job, mesh.metal(job.grid()))
  existing = existing_layout(job, casting)
  refuse_touching_pieces(casting.cells)  // Any other mistake in the job is named before this.

  answer = planner.plan(job, casting, mesh, options.sweep, existing)
  io.write_stdout(report.text(answer) + report.warnings(wrong_spans(job)))
  if answer.outcome is :planned(_) { 0 } else { 1 }
}

// Refuses the job if the mesh would lose a wall or a whole shape.
fn mesh_whole_part(job: Job) -> Mesh {
  // This comes first because a shape that the model can't see may be such a wall. The message then
  // names both.
  too_thin = first_lost_cell(job).map(cell => {
    "the metal in {cell.label()} is too thin to mesh, so use a smaller cell_mm"
  })

  mesh = Thermal.mesh(job.shapes, job.grid(), job.cell_mm, job.alloy) catch e {
    unseen = "shapes[{e.index}] covers the center of no cell"
    fail BadJob {
      message: if too_thin is some(message) { "{unseen}, and {message}" } else { unseen },
    }
  }

  if too_thin is some(message) { fail BadJob { message } }
  mesh
}

fn report_error(exit_code: u8, message: Str) -> u8 {
  io.report(exit_code, "risers: {system.unquoted_line(message)}")
}

fn main() -> u8 {
  claim Job.parse.calls.size <= 1

  // Once the command line has been read, 0 and 1 each mean just that their report was written.
  claim cli.read<Options> failed _
    or (result == 0)
      == (last planner.plan returned answer
        and answer.outcome is :planned(_)
        and io.write_stdout returned _)

  claim cli.read<Options> failed _
    or (result == 1)
      == (last planner.plan returned answer
        and answer.outcome is :stuck(_)
        and io.write_stdout returned _)

  options = cli.read<Options>("risers") catch e { return cli.report(e) }
  run(options) catch e {
    match e {
      io.Error(problem) => report_error(2, "{problem}")
      BadJob(problem) => report_error(2, problem.message)
    }
  }
}
