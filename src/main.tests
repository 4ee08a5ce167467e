// Worked cases on the search and on bad input, with the real thermal model. There are more in
// runs/.
import json
import ./by_hand
import ./grid { Cell, Window }
import ./job { ExistingRiser, Feeding, Form, Patch, Position, RiserSize, Shape }
import ./riser { Riser }
import ./samples {
  Terrain, box, casting_of, coarse_job, column, existing_at, job_of, patch, rod, usual_size,
  whole_grid, with_existing, with_feeding,
}
import ./thermal { Mesh, Times }

with main

test "the example gets a riser on each boss" {
  expect run_link([]) == 0
  expect Stdout.out == """
    Plan: every cell is fed, by 2 risers.
      on cell [17, 3, 2]: 50 mm wide and 75 mm high, freezes at 192.6 s, 16.6 s after the last cell it feeds
        neck: [16-18, 1] [15-19, 2] [15-19, 3] [15-19, 4] [16-18, 5]
      on cell [3, 3, 4]: 70 mm wide and 100 mm high, freezes at 360.8 s, 39.6 s after the last cell it feeds
        neck: [2-4, 0] [1-5, 1] [0-6, 2] [0-6, 3] [0-6, 4] [1-5, 5] [2-4, 6]

    """
}

test "a wider margin takes a larger riser" {
  expect run_link([(`"margin_seconds": 10`, `"margin_seconds": 30`)]) == 0
  expect Stdout.out.utf8_lossy().count("70 mm wide") == 2
}

const one_riser = """
  The best layout has 1 riser.
    on cell [3, 3, 4]: 70 mm wide and 100 mm high, freezes at 360.8 s, 39.7 s after the last cell it feeds
      neck: [2-4, 0] [1-5, 1] [0-6, 2] [0-6, 3] [0-6, 4] [1-5, 5] [2-4, 6]
  """

test "a boss with no allowed cell is out of reach" {
  set_time_limit(120s)
  expect run_link([(`, {"from": [15, 1], "to": [19, 5]}`, "")]) == 1
  expect Stdout.out == """
    No plan: every allowed layout was tried, in 302 simulations.
    {one_riser}
    Hot spots that no allowed riser reached:
      cell [17, 3, 1] freezes at 111.1 s, with 81 cells cut off

    """

  expect Log.lines == [4, 100, 200, 300].map(run => "simulation {run}: 81 of 296 cells cut off")
}

test "a boss that only lacks a riser of its own isn't called out of reach" {
  set_time_limit(120s)
  Env.arguments = ["--sweep", "0"]
  expect run_link([(`"max_risers": 2`, `"max_risers": 1`)]) == 1
  expect Stdout.out == """
    No plan: every allowed layout was tried, in 175 simulations.
    {one_riser}
    Hot spots that were fed only by giving up other cells:
      cell [17, 3, 1] freezes at 111.1 s, with 81 cells cut off

    """
}

// The taller boss's riser only just keeps its margin, and misses it once the other boss has one.
test "a boss that a riser feeds by itself isn't called out of reach" {
  job = Job {
    ..job_of([
      box([0, 0, 0], [30, 20, 20]),
      box([60, 0, 0], [90, 20, 30]),
      box([0, 0, 0], [90, 20, 10]),
    ]),
    alloy: :aluminum,
    riser_sizes: [RiserSize { diameter_mm: 32, height_mm: 48 }],
    max_risers: 2,
    margin_seconds: 20.0,
  }

  expect run_job(job, ["--sweep", "0"]) == 1
  expect Stdout.out.ends_with("""
    Hot spots that were fed only by giving up other cells:
      cell [1, 0, 0] freezes at 53.4 s, with 12 cells cut off

    """)
}

// With two risers there are under 1,000 layouts, and with three there are more.
test "allowing a third riser doesn't lose the plan that has two" {
  set_time_limit(120s)
  job = Job {
    ..job_of([
      box([0, 0, 0], [20, 30, 30]),
      box([40, 0, 0], [70, 30, 20]),
      box([80, 0, 0], [110, 30, 20]),
      box([0, 0, 0], [110, 30, 10]),
    ]),
    allowed: [(0, 1), (4, 6), (8, 10)].map(((from, to)) => Patch { from: [from, 0], to: [to, 2] }),
    riser_sizes: [24, 40, 50].map(usual_size),
    max_risers: each(2, 3),
    margin_seconds: 20.0,
  }

  expect run_job(job) == 0
  expect Stdout.out.starts_with("Plan: every cell is fed, by 2 risers.")
}

test "a ball and a drum, joined by a round bar, are each a hot spot" {
  job = Job {
    ..job_of([
      Shape { form: :sphere, from_mm: [0, 0, 0], to_mm: [60, 60, 60] },
      Shape { form: :cylinder_x, from_mm: [50, 20, 20], to_mm: [130, 40, 40] },
      Shape { form: :cylinder_y, from_mm: [120, 0, 10], to_mm: [160, 60, 50] },
    ]),
    alloy: :bronze,
    allowed: [Patch { from: [2, 2], to: [3, 3] }],
    riser_sizes: [RiserSize { diameter_mm: 60, height_mm: 90 }],
    max_risers: 0,
    margin_seconds: 10.0,
  }

  expect run_job(job) == 1
  expect Stdout.out == """
    No plan: every allowed layout was tried, in 1 simulation.
    The best layout has 0 risers.
    Hot spots that no allowed riser reached:
      cell [2, 2, 2] freezes at 240.2 s, with 152 cells cut off
      cell [14, 2, 2] freezes at 176.1 s, with 80 cells cut off

    """
}

// The neck is solid after 56 s, but the riser melts it again, and it only stays solid from 313 s.
test "a riser's margin counts from when its neck freezes for good" {
  job = Job {
    ..job_of([box([0, 0, 0], [10, 40, 10])]),
    alloy: :bronze,
    allowed: [Patch { from: [0, 2], to: [0, 2] }],
    riser_sizes: [RiserSize { diameter_mm: 80, height_mm: 120 }],
  }

  expect run_job(Job { ..job, margin_seconds: 800.0 }) == 1
  expect run_job(job) == 0
  expect Stdout.out.contains("freezes at 982.7 s, 669.9 s after the last cell it feeds")
}

// No riser keeps this margin.
fn hopeless_job() -> Job {
  allowed = [1, 5, 9, 13].map(x => column(x))
  Job { ..coarse_job([rod(300)], allowed, [40], max_risers: 2), margin_seconds: 200.0 }
}

test "the bare casting and each riser alone don't count toward --sweep" {
  expect run_job(hopeless_job(), ["--sweep", "2"]) == 1
  expect Stdout.out == """
    No plan found in 7 simulations. A higher --sweep would try every layout.
    The best layout has 0 risers.
    Hot spots that no allowed riser reached:
      cell [4, 0, 0] freezes at 43.5 s, with 15 cells cut off

    """
}

test "existing risers don't count toward --sweep either" {
  expect run_job(with_existing(hopeless_job(), [(13, 40), (9, 40)]), ["--sweep", "2"]) == 1
  expect Stdout.out == """
    No plan found in 8 simulations. A higher --sweep would try every layout.
    The existing risers miss the margin.
    The best layout has 0 risers.
    Hot spots that no allowed riser reached:
      cell [4, 0, 0] freezes at 43.5 s, with 15 cells cut off

    """
}

test "with no risers allowed, each boss is a hot spot" {
  expect run_link([(`"max_risers": 2`, `"max_risers": 0`)]) == 1
  expect Stdout.out.contains("cell [3, 3, 2] freezes")
    and Stdout.out.contains("cell [17, 3, 1] freezes")
}

test "a bad job gets a message and no report" {
  expect run_link([(`"cell_mm": 10`, `"cell_mm": 0`)]) == 2
  Env.arguments = []
  expect run_link([("[160, 50, 20]", "[160, 50, 4]")]) == 2
  Env.arguments = []
  expect run_link([("[160, 50, 20]", "[64, 50, 20]")]) == 2
  Env.arguments = ["missing.json"]
  expect main() == 2 and Stdout.out == ""
  expect Log.lines == [
    `risers: "cell_mm": must be 1 to 100000`,
    "risers: shapes[1] covers the center of no cell, and the metal in cell [8, 2, 0] is too thin "
      + "to mesh, so use a smaller cell_mm",
    "risers: shapes[1] covers the center of no cell",
    `risers: "missing.json": no such file or folder`,
  ]
}

type Start = Int where 0 <= it <= 12
type Wall = Int where 0 <= it <= 7
type Shrink = Int where 0 <= it <= 2

// A form with another cut out of it, which leaves walls on its six sides, and then a plug. Each
// is wide enough to cover a cell's center.
data Hollow { forms: [Form; 3], start: [Start; 3], walls: [Wall; 6], plug: [Start; 3] }

fn Hollow.shapes(self) -> List<Shape> {
  from: [Position; 3] = [@start[0], @start[1], @start[2]]
  [
    Shape { form: @forms[0], from_mm: from, to_mm: [50; 3] },
    Shape {
      form: @forms[1],
      from_mm: [from[0] + @walls[0], from[1] + @walls[1], from[2] + @walls[2]],
      to_mm: [50 - @walls[3], 50 - @walls[4], 50 - @walls[5]],
      cut: true,
    },
    Shape {
      form: @forms[2],
      from_mm: [@plug[0], @plug[1], @plug[2]],
      to_mm: [@plug[0] + 18, @plug[1] + 18, @plug[2] + 18],
    },
  ]
}

fn expect_touching_pieces(exit_code: u8, cell: Cell) {
  expect exit_code == 2 and Stdout.out == "" and Log.lines.size == 1
  expect Log.lines[0].contains("cell [{cell.x}, {cell.y}, {cell.z}] touches another piece")
}

test "a job is refused for its first lost cell or its touching pieces, just if it has any" (
  hollow: Hollow,
  shrink_mm: Shrink,
) {
  job = Job { ..job_of(hollow.shapes()), cell_mm: 10 - shrink_mm, allowed: [] }
  exit_code = run_job(job)
  if by_hand.first_lost_cell(job) is some(cell) {
    expect exit_code == 2 and Stdout.out == ""
    expect Log.lines.any(line => line.contains("cell [{cell.x}, {cell.y}, {cell.z}] is too thin"))
  } else if by_hand.first_touching_cell(by_hand.metal(job, 7).keys()) is some(cell) {
    expect_touching_pieces(exit_code, cell)
  } else {
    expect exit_code == 1
  }
}

test "columns of metal are refused just if two pieces touch" (terrain: Terrain) {
  job = Job { ..terrain.job(), max_risers: 0 }
  exit_code = run_job(job)
  if by_hand.first_touching_cell(by_hand.metal(job, 5).keys()) is some(cell) {
    expect_touching_pieces(exit_code, cell)
  } else {
    expect exit_code == 1
  }
}

// A block, with a notch in its top corner that may run on past the grid. Both cover a cell's
// center.
data Notched { start: [Start; 3], notch: [Wall; 3], end: [Start; 3], overrun: [Start; 3] }

fn Notched.shapes(self) -> List<Shape> {
  to: [Position; 3] = [40 + @end[0], 40 + @end[1], 40 + @end[2]]
  [
    box([@start[0], @start[1], @start[2]], to),
    Shape {
      form: :box,
      from_mm: [30 - @notch[0], 30 - @notch[1], 30 - @notch[2]],
      to_mm: [to[0] + 3 * @overrun[0], to[1] + 3 * @overrun[1], to[2] + 3 * @overrun[2]],
      cut: true,
    },
  ]
}

// All of the metal freezes at once, so any riser feeds it.
type EvenModel {}

EvenModel is Thermal {
  forward mesh, metal

  fn simulate(self, _mesh: Mesh, window: Window, risers: [Riser]) -> Times {
    grid = window.size
    Times {
      corner: window.corner,
      cells: List.filled(grid.height, List.filled(grid.depth, List.filled(grid.width, 1.0))),
      risers: risers.map(_ => 100.0),
    }
  }
}

test "any report ends by warning of just the spans that are over a tenth wrong" (
  block: Notched,
  shrink_mm: Shrink,
  has_plan: Bool,
) with Thermal = EvenModel {} {
  job = Job {
    ..job_of(block.shapes()),
    cell_mm: 10 - shrink_mm,
    allowed: [Patch { from: [0, 0], to: [3, 3] }],
    riser_sizes: [RiserSize { diameter_mm: 90, height_mm: 90 }],
    max_risers: if has_plan { 1 } else { 0 },
  }

  expect run_job(job) == if has_plan { 0 } else { 1 }
  before = Stdout.out.utf8_lossy().strip_suffix(by_hand.warnings(job))
  expect before is some(text) and not text.contains("Warning") and not text.contains("Check")
}

test "a bad command line doesn't exit as a plan or a failed search does" {
  Env.arguments = each(["--sweep", "-1"], ["--sweeps", "1"], ["another.json"])
  expect run_link([]) == 2 and Stdout.out == ""
}

// The rest of these tests run main with a toy model, which is quick enough for many jobs. Its
// times often tie, and its risers often just keep or miss their margins.
type Level = Int where 1 <= it <= 3
type ToyModel { levels: [Level; 7] }

ToyModel is Thermal {
  forward mesh, metal

  fn simulate(self, _mesh: Mesh, window: Window, risers: [Riser]) -> Times {
    @times(window, risers)
  }
}

fn ToyModel.times(self, window: Window, risers: [Riser]) -> Times {
  (corner, grid) = (window.corner, window.size)
  Times {
    corner,
    cells: List.filled_by(grid.height, z => List.filled_by(grid.depth, y => {
      List.filled_by(grid.width, x => {
        @cell_time(Cell { x: corner.x + x, y: corner.y + y, z: corner.z + z }, risers)
      })
    })),
    risers: risers.map(riser => {
      lead = @levels[(riser.seat.x + risers.size) % 7] - 1
      @cell_time(riser.seat, risers) + F64(lead * riser.size.diameter_mm / 10)
    }),
  }
}

// A riser delays the cells near it.
fn ToyModel.cell_time(self, cell: Cell, risers: [Riser]) -> F64 {
  delay = risers.sum(riser => {
    steps = (cell.x - riser.seat.x).abs() + (cell.y - riser.seat.y).abs() + riser.seat.z - cell.z
    max(riser.size.diameter_mm / 10 - steps, 0)
  })

  F64(@levels[(cell.x + cell.y * 2) % 7] + cell.z + delay)
}

type Count = Int where 0 <= it <= 3
type Column = Int where 0 <= it <= 4
type Quarters = Int where 0 <= it <= 4

// Generated numbers lean toward 0, so these take away from a job that allows a lot.
data ToyJob {
  terrain: Terrain,
  x_barred: Column,
  risers_barred: Count,
  margin: Count,
  sizes_barred: Count,
}

fn ToyJob.job(self) -> Job {
  var job = @terrain.job()
  tops = job.shapes.map(shape => (shape.from_mm[0] / 10, shape.from_mm[1] / 10))
  job.allowed =
    tops.filter(((x, _)) => x != @x_barred).map(((x, y)) => Patch { from: [x, y], to: [x, y] })

  // Pieces that touch would be refused, so a floor joins them.
  if by_hand.first_touching_cell(casting_of(job).cells.keys()) is not none {
    job.shapes.push(box([0, 0, 0], [job.grid().width * 10, 20, 10]))
  }

  sizes = [(30, 20), (10, 40), (10, 10)].map(((diameter_mm, height_mm)) => {
    RiserSize { diameter_mm, height_mm }
  })

  job.riser_sizes = sizes.last_items(3 - @sizes_barred)
  Job { ..job, max_risers: 3 - @risers_barred, margin_seconds: F64(@margin) }
}

test "the report and the exit code follow from the simulations that were run" (
  toy: ToyJob,
  levels: [Level; 7],
  quarters_unswept: Quarters,
  cells: [Offset; 3],
) {
  check_toy_run(moved(toy.job(), cells, is_cut_out: false), levels, quarters_unswept)
}

type Distance = Int where 0 <= it <= 49
type Tenths = Int where 0 <= it <= 60

// The smallest riser has metal for 0 to 10 cells.
fn toy_limits(less_mm: Distance, more_shrinkage: Tenths) -> Feeding {
  Feeding {
    distance_mm: 50 - less_mm,
    shrinkage_percent: F64(10 + more_shrinkage) / 10.0,
    usable_percent: 14.0,
  }
}

test "with feeding limits too, the report and the exit code follow from the simulations" (
  toy: ToyJob,
  levels: [Level; 7],
  quarters_unswept: Quarters,
  less_mm: Distance,
  more_shrinkage: Tenths,
) {
  feeding = toy_limits(less_mm, more_shrinkage)
  check_toy_run(Job { ..toy.job(), feeding }, levels, quarters_unswept)
}

// The existing risers are any layout that the job allows, and are given in reverse or in order.
test "with existing risers too, the report and the exit code follow from the simulations" (
  toy: ToyJob,
  levels: [Level; 7],
  quarters_unswept: Quarters,
  limits: (Distance, Tenths)?,
  pick: u16,
  is_reversed: Bool,
) {
  feeding = limits.map(((less_mm, more_shrinkage)) => toy_limits(less_mm, more_shrinkage))
  job = Job { ..toy.job(), feeding }
  var given = picked_layout(job, pick)
  if is_reversed { given.reverse() }
  check_toy_run(Job { ..job, existing_risers: given }, levels, quarters_unswept)
}

fn picked_layout(job: Job, pick: u16) -> List<ExistingRiser> {
  layouts = by_hand.all_layouts(job, casting_of(job).cells.keys())
  layouts[layouts.size - 1 - Int(pick) % layouts.size].map(riser => {
    existing_at([riser.seat.x, riser.seat.y], riser.size)
  })
}

type SweepLimit = Int where 0 <= it <= 12

// So whichever of those layouts is a plan, on any model, the existing risers can't cost it.
test "a job with existing risers only gives up after every layout that's tried without them" (
  toy: ToyJob,
  levels: [Level; 7],
  sweep: SweepLimit,
  limits: (Distance, Tenths)?,
  pick: u16,
) {
  feeding = limits.map(((less_mm, more_shrinkage)) => toy_limits(less_mm, more_shrinkage))
  job = Job { ..toy.job(), feeding }
  options: List<Text> = ["--sweep", "{sweep}"]
  usual_exit_code = with Thermal = (ToyModel { levels }) { run_job(job, options) }
  usual = Thermal.simulate.calls.map(call => call.args.risers)

  listed = Job { ..job, existing_risers: picked_layout(job, pick) }
  exit_code = with Thermal = (ToyModel { levels }) { run_job(listed, options) }
  tried = Thermal.simulate.calls[usual.size..].map(call => call.args.risers)
  if exit_code != 0 {
    expect exit_code == 1 and usual_exit_code == 1
    for risers in usual { expect tried.count(other => other == risers) == 1 }
  }
}

type Offset = Int where 0 <= it <= 7

// Moves the part by whole cells. It can also be drawn as what cuts leave of a block at the origin.
fn moved(job: Job, cells: [Offset; 3], is_cut_out: Bool) -> Job {
  (x, y, z) = (cells[0], cells[1], cells[2])
  shapes = job.shapes.map(shape => {
    (from, to) = (shape.from_mm, shape.to_mm)
    box(
      [from[0] + 10 * x, from[1] + 10 * y, from[2] + 10 * z],
      [to[0] + 10 * x, to[1] + 10 * y, to[2] + 10 * z],
    )
  })

  block = box([0; 3], [150; 3])
  Job {
    ..job,
    shapes: if is_cut_out { [block, Shape { ..block, cut: true }] + shapes } else { shapes },
    allowed: job.allowed.map(patch => Patch {
      from: [patch.from[0] + x, patch.from[1] + y],
      to: [patch.to[0] + x, patch.to[1] + y],
    }),
  }
}

test "wherever a part is drawn, the model does the same work and gives the same answers" (
  toy: ToyJob,
  cells: [Offset; 3],
  is_cut_out: Bool,
) {
  job = Job { ..toy.job(), max_risers: 1 }
  exit_code = run_job(job)
  at_origin = Thermal.simulate.calls.map(call => (call.result?.cells, call.result?.risers))
  expect run_job(moved(job, cells, is_cut_out)) == exit_code
  expect Thermal.simulate.calls.map(call => (call.result?.cells, call.result?.risers))
    == at_origin + at_origin
}

fn check_toy_run(job: Job, levels: [Level; 7], quarters_unswept: Quarters) {
  model = ToyModel { levels }
  cells = casting_of(job).cells.keys()
  layouts = by_hand.all_layouts(job, cells)
  sweep = (layouts.size - 1) * (4 - quarters_unswept) / 4
  exit_code = with Thermal = (ToyModel { levels }) { run_job(job, ["--sweep", "{sweep}"]) }

  tried = Thermal.simulate.calls.map(call => call.args.risers)
  for risers in tried {
    expect layouts.any(layout => by_hand.are_same_risers(layout, risers))
    expect tried.count(other => by_hand.are_same_risers(other, risers)) == 1
  }

  expect tried[0] == by_hand.existing_layout(job, cells)

  runs = tried.map(risers => by_hand.Run { risers, times: model.times(whole_grid(job), risers) })
  plans = runs.filter(run => by_hand.fault_count(job, cells, run) == 0)
  if exit_code == 0 {
    expect plans == runs.last_items(1)
    expect Stdout.out == by_hand.plan_report(job, cells, runs)
    return
  }

  expect exit_code == 1 and plans == []

  // Whatever the limit on risers is, the layouts with the fewest are tried as far as --sweep goes.
  for most in 1..=job.max_risers {
    count = layouts.count(layout => 1 <= layout.size <= most)
    expect tried.count(risers => 1 <= risers.size <= most) >= min(count, sweep)
  }

  for layout in layouts { expect layout.all(riser => tried.has([riser])) }

  expect Stdout.out
    == by_hand.no_plan_report(job, cells, runs, has_swept: tried.size == layouts.size)
}
