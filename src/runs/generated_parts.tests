// Runs main on generated parts, to check how they're meshed. The thermal model is the real one,
// unless a test names another.
import ../by_hand
import ../grid { Cell }
import ../job { Job, Patch, RiserSize }
import ../main { run_job }
import ../samples { Terrain, job_of }
import ../thermal { Thermal }
import ./fake_models { EvenModel }
import ./generators { Hollow, Notched, Offset, Shrink, ToyJob, moved }

with main

fn expect_touching_pieces(exit_code: u8, cell: Cell) {
  expect exit_code == 2 and Stdout.out == "" and Log.lines.size == 1
  expect Log.lines[0].contains("cell [{cell.x}, {cell.y}, {cell.z}] touches another piece")
}

test "a job is refused for its first lost cell or its touching pieces, just if it has any" (
  hollow: Hollow,
  shrink_mm: Shrink,
) {
  job = Job { ..job_of(hollow.shapes()), cell_mm: 10 - shrink_mm, allowed: [] }
  exit_code = run_job(job)
  if by_hand.first_lost_cell(job) is some(cell) {
    expect exit_code == 2 and Stdout.out == ""
    expect Log.lines.any(line => line.contains("cell [{cell.x}, {cell.y}, {cell.z}] is too thin"))
  } else if by_hand.first_touching_cell(by_hand.metal(job, 7).keys()) is some(cell) {
    expect_touching_pieces(exit_code, cell)
  } else {
    expect exit_code == 1
  }
}

test "columns of metal are refused just if two pieces touch" (terrain: Terrain) {
  job = Job { ..terrain.job(), max_risers: 0 }
  exit_code = run_job(job)
  if by_hand.first_touching_cell(by_hand.metal(job, 5).keys()) is some(cell) {
    expect_touching_pieces(exit_code, cell)
  } else {
    expect exit_code == 1
  }
}

test "any report ends by warning of just the spans that are over a tenth wrong" (
  block: Notched,
  shrink_mm: Shrink,
  has_plan: Bool,
) with Thermal = EvenModel {} {
  job = Job {
    ..job_of(block.shapes()),
    cell_mm: 10 - shrink_mm,
    allowed: [Patch { from: [0, 0], to: [3, 3] }],
    riser_sizes: [RiserSize { diameter_mm: 90, height_mm: 90 }],
    max_risers: if has_plan { 1 } else { 0 },
  }

  expect run_job(job) == if has_plan { 0 } else { 1 }
  before = Stdout.out.utf8_lossy().strip_suffix(by_hand.warnings(job))
  expect before is some(text) and not text.contains("Warning") and not text.contains("Check")
}

test "wherever a part is drawn, the model does the same work and gives the same answers" (
  toy: ToyJob,
  cells: [Offset; 3],
  is_cut_out: Bool,
) {
  job = Job { ..toy.job(), max_risers: 1 }
  exit_code = run_job(job)
  at_origin = Thermal.simulate.calls.map(call => (call.result?.cells, call.result?.risers))
  expect run_job(moved(job, cells, is_cut_out)) == exit_code
  expect Thermal.simulate.calls.map(call => (call.result?.cells, call.result?.risers))
    == at_origin + at_origin
}
