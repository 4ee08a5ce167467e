import math { pi }
import sim
import tasks
import ./job { Job, RiserSize }
import ./riser
import ./samples { box, casting_of, job_of, mesh_of, origin, whole_grid }

const center = Cell { x: 2, y: 2, z: 2 }

fn cube() -> Job { job_of([box([0, 0, 0], [50, 50, 50])]) }

fn middle_riser(job: Job) -> Riser {
  riser.candidates(job, casting_of(job)).first_where(each => each.seat.x == 2 and each.seat.y == 2)
    else panic("the cube has a middle")
}

test "a cube freezes from its corners to its center, the same on every side" {
  job = Job { ..cube(), alloy: each(Alloy.all) }
  times = mesh_of(job).simulate(whole_grid(job), [])
  for cell in casting_of(job).cells {
    expect cell == center or times.at(cell) < times.at(center)
    expect times.at(cell) >= times.at(Cell { x: 0, y: 0, z: 0 })
    expect times.at(cell) == times.at(Cell { x: 4 - cell.y, y: cell.z, z: cell.x })
  }
}

test "the middle of a steel plate freezes when Chvorinov's rule says" {
  job = job_of([box([0, 0, 0], [300, 300, 20])])
  seconds = mesh_of(job).simulate(whole_grid(job), []).at(Cell { x: 15, y: 15, z: 0 })

  // The modulus is half the thickness, and the metal is at about 1,495 degrees as it freezes.
  heat = 7400.0 * (270e3 + 750.0 * (1570.0 - 1460.0))
  expected = pi / 4.0 * (heat * 0.01 / (1170.0 * (1495.0 - 25.0))).powi(2)
  expect (seconds / expected - 1.0).abs() < 0.02
}

// These conduct so well that the middle feels the edges. So it freezes later than the rule says for
// the plate's own modulus, of 8.33 mm, and sooner than it says for an endless plate's.
test "a plate of each other alloy freezes within the bounds that Chvorinov's rule gives" {
  (alloy, heat, degrees) = each(
    (Alloy.aluminum, 2600.0 * (390e3 + 1050.0 * (700.0 - 555.0)), 597.0),
    (Alloy.bronze, 8500.0 * (200e3 + 420.0 * (1100.0 - 850.0)), 943.0),
  )

  job = Job { ..job_of([box([0, 0, 0], [200, 200, 20])]), alloy }
  seconds = mesh_of(job).simulate(whole_grid(job), []).at(Cell { x: 10, y: 10, z: 0 })
  endless = pi / 4.0 * (heat * 0.01 / (1170.0 * (degrees - 25.0))).powi(2)
  expect endless * F64(0.833).powi(2) < seconds < endless
}

// Simulates a bar with risers, each given as its x, diameter and height. `scale` enlarges it all.
fn bar_times(placed: List<(Int, Int, Int)>, scale: Int = 1) -> Times {
  job = Job {
    ..job_of([box([0, 0, 0], [90 * scale, 20 * scale, 10 * scale])]),
    cell_mm: 10 * scale,
  }

  risers = placed.map(((x, diameter_mm, height_mm)) => {
    size = RiserSize { diameter_mm: diameter_mm * scale, height_mm: height_mm * scale }
    seat = Cell { x, y: 0, z: 0 }
    Riser { seat, size, neck: [seat] }
  })

  mesh_of(job).simulate(whole_grid(job), risers)
}

test "a casting and a riser that are twice as large take four times as long" {
  (small, large) = (bar_times([(1, 30, 45)]), bar_times([(1, 30, 45)], scale: 2))
  expect (large.risers[0] / small.risers[0] - 4.0).abs() < 1e-5
  for x in 0..9 {
    cell = Cell { x, y: 1, z: 0 }
    expect (large.at(cell) / small.at(cell) - 4.0).abs() < 1e-5
  }
}

test "each riser gets its own time, and a wider or a higher one freezes later" {
  small = (1, 30, 30)
  large = each((7, 40, 30), (7, 30, 40))
  (times, swapped) = (bar_times([small, large]), bar_times([large, small]))
  expect times.risers[0] < times.risers[1]
  expect swapped.risers == times.risers.reversed() and swapped.cells == times.cells
}

test "a large riser draws the last metal to freeze up to itself, and leaves no trace on the mesh" {
  job = Job { ..cube(), riser_sizes: [RiserSize { diameter_mm: 70, height_mm: 100 }] }
  mesh = mesh_of(job)
  bare = mesh.simulate(whole_grid(job), [])
  times = mesh.simulate(whole_grid(job), [middle_riser(job)])
  top = Cell { ..center, z: 4 }
  expect bare.at(center) < times.at(center) < times.at(top) < times.risers[0]
  expect mesh.simulate(whole_grid(job), []) == bare
}

test "the smallest riser freezes before the casting does" {
  job = Job { ..cube(), riser_sizes: [RiserSize { diameter_mm: 10, height_mm: 10 }] }
  times = mesh_of(job).simulate(whole_grid(job), [middle_riser(job)])
  expect times.risers[0] < times.at(center)
}

// These are in SI units, and degrees Celsius.
table Metal | density: F64 | specific_heat: F64 | latent: F64 | conductivity: F64 | solidus: F64
    | liquidus: F64 | pouring: F64 {
  bronze   | 8500.0 | 420.0  | 200e3 | 70.0  | 850.0  | 1000.0 | 1100.0
  aluminum | 2600.0 | 1050.0 | 390e3 | 120.0 | 555.0  | 615.0  | 700.0
  steel    | 7400.0 | 750.0  | 270e3 | 30.0  | 1460.0 | 1510.0 | 1570.0
}

// `heat` is the joules that a kilogram has to lose before it's solid.
fn Metal.degrees(self, heat: F64) -> F64 {
  range = @liquidus - @solidus
  liquid_share = (heat / (@latent + @specific_heat * range)).clamp(0.0, 1.0)
  @solidus + (heat - liquid_share * @latent) / @specific_heat
}

const side = 0.01

fn Metal.step_seconds(self) -> F64 {
  @density * @specific_heat * side * side / @conductivity / 7.0
}

// Cools a row of cells with a riser on one of them, until there's no liquid left anywhere. Returns
// the last step that began with liquid in each cell, and then in the riser.
fn last_molten_steps(metal: Metal, length: Size, riser: Riser) -> List<Int> {
  (radius, height) = (F64(riser.size.diameter_mm) / 2000.0, F64(riser.size.height_mm) / 1000.0)
  (face, end) = (side * side, pi * radius * radius)
  volumes = List.filled(length, face * side) + [end * height]
  surfaces = List.filled(length, 6.0 * face) + [2.0 * pi * radius * height + 2.0 * end]
  joints = List.filled_by(length - 1, x => (x, x + 1)) + [(riser.seat.x, length)]

  poured = metal.latent + metal.specific_heat * (metal.pouring - metal.solidus)
  var heats = List.filled(length + 1, poured), last_steps = List.filled(length + 1, 0), step = 0
  while heats.any(heat => heat > 0.0) {
    degrees = heats.map(heat => metal.degrees(heat))
    root_seconds = metal.step_seconds().sqrt() * (F64(step + 1).sqrt() - F64(step).sqrt())
    for node in 0..=length {
      if heats[node] > 0.0 { last_steps[node] = step }
      others = joints.filter(((a, b)) => a == node or b == node).map(((a, b)) => a + b - node)
      sand_area = surfaces[node] - face * F64(others.size)
      lost = 2.0 * 1170.0 * root_seconds / pi.sqrt() * sand_area * (degrees[node] - 25.0)
      watts = others.sum(other => metal.conductivity * side * (degrees[other] - degrees[node]))
      heats[node] += (watts * metal.step_seconds() - lost) / (metal.density * volumes[node])
    }

    step += 1
  }

  last_steps
}

type Gap = Int where 0 <= it <= 3
type Shrink = Int where 0 <= it <= 100

test "each time is when the last liquid goes, even from a cell that melts again" (
  metal: Metal,
  cells_beside: [Gap; 2],
  shrink_mm: [Shrink; 2],
) {
  length = cells_beside[0] + 1 + cells_beside[1]
  seat = Cell { x: cells_beside[0], y: 0, z: 0 }
  size = RiserSize { diameter_mm: 120 - shrink_mm[0], height_mm: 120 - shrink_mm[1] }
  placed = Riser { seat, size, neck: [seat] }
  alloy = Alloy.from_name(metal.name) else panic("each metal is named for an alloy")
  job = Job { ..job_of([box([0, 0, 0], [length * 10, 10, 10])]), alloy }
  times = mesh_of(job).simulate(whole_grid(job), [placed])
  seconds = times.cells[0][0] + times.risers

  // The model rounds to seven digits.
  for node, step in last_molten_steps(metal, length, placed) {
    expect F64(step) * (1.0 - 1e-6)
      <= seconds[node] / metal.step_seconds()
      <= F64(step + 1) * (1.0 + 1e-6)
  }
}

// Gives the same answer to every simulation.
type FixedModel { times: Times }

FixedModel is Thermal {
  forward mesh, metal
  fn simulate(self, _mesh: Mesh, _window: Window, _risers: [Riser]) -> Times { @times }
}

// Says whether this answer gets through, for a grid of 2 x 1 x 1 with one riser.
fn is_let_through(cells: List<List<List<F64>>>, risers: List<F64>, corner: Cell = origin) -> Bool {
  sim.allow_panics(1)
  tasks.isolated(() => {
    job = job_of([box([0, 0, 0], [20, 10, 10])])
    placed = riser.candidates(job, casting_of(job))
    with Thermal = FixedModel { times: Times { corner, cells, risers } } {
      _ = mesh_of(job).simulate(whole_grid(job), placed[..1])
    }
  }) catch tasks.StopReport(_) {
    return false
  }

  true
}

test "an answer of the wrong size is stopped" {
  expect is_let_through([[[1.0, 2.0]]], [3.0])
  expect not is_let_through([], [3.0])
  expect not is_let_through([[[1.0]]], [3.0])
  expect not is_let_through([[[1.0], [2.0]]], [3.0])
  expect not is_let_through([[[1.0, 2.0], [1.0, 2.0]]], [3.0])
  expect not is_let_through([[[1.0, 2.0]], [[1.0, 2.0]]], [3.0])
  expect not is_let_through([[[1.0, 2.0]]], [])
  expect not is_let_through([[[1.0, 2.0]]], [3.0, 3.0])
}

test "an answer for other cells is stopped" {
  corner = each(Cell { ..origin, x: 1 }, Cell { ..origin, y: -1 }, Cell { ..origin, z: 1 })
  expect not is_let_through([[[1.0, 2.0]]], [3.0], corner)
}

test "a time that isn't finite and positive is stopped" {
  bad = each(0.0, -1.0, F64.infinity(), F64.infinity() * 0.0)
  expect not is_let_through([[[1.0, bad]]], [3.0])
  expect not is_let_through([[[1.0, 2.0]]], [bad])
}

// Gives the same answer for which cells are metal.
type FixedMetal { layers: List<List<List<Bool>>> }

FixedMetal is Thermal {
  forward mesh, simulate
  fn metal(self, _mesh: Mesh, _grid: Grid) -> List<List<List<Bool>>> { @layers }
}

// Says whether this answer gets through, for a grid of 3 x 2 x 2.
fn is_metal_let_through(layers: List<List<List<Bool>>>) -> Bool {
  sim.allow_panics(1)
  tasks.isolated(() => {
    job = job_of([box([0, 0, 0], [30, 20, 20])])
    with Thermal = FixedMetal { layers } { _ = mesh_of(job).metal(job.grid()) }
  }) catch tasks.StopReport(_) {
    return false
  }

  true
}

fn solid(width: Size, depth: Size, height: Size) -> List<List<List<Bool>>> {
  List.filled(height, List.filled(depth, List.filled(width, true)))
}

test "an answer for which cells are metal is stopped unless it has the grid's size" {
  (width, depth, height) = (each(0, 2, 3, 4), each(0..=3), each(0..=3))
  expect is_metal_let_through(solid(width, depth, height)) == ((width, depth, height) == (3, 2, 2))
}

test "a single layer or row of metal that has the wrong size is stopped" {
  (z, y, change) = (each(0, 1), each(0, 1), each(-1, 1))
  var bad_layer = solid(3, 2, 2), bad_row = solid(3, 2, 2)
  bad_layer[z] = List.filled(2 + change, List.filled(3, true))
  bad_row[z][y] = List.filled(3 + change, true)
  expect not is_metal_let_through(bad_layer) and not is_metal_let_through(bad_row)
}
