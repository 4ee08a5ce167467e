// The rules of SPEC.md and NOTES.md, worked out slowly and with none of the planner's code.
import ./grid { Cell }
import ./job { Feeding, Job, RiserSize, Shape }
import ./riser { Riser }
import ./thermal { Times }

// Says whether the cell's center is in the shape, in whole numbers so that nothing is rounded.
fn has_center(shape: Shape, cell: Cell, cell_mm: Int) -> Bool {
  round_axes: List<Int> = match shape.form {
    :box => []
    :cylinder_x => [1, 2]
    :cylinder_y => [0, 2]
    :cylinder_z => [0, 1]
    :sphere => [0, 1, 2]
  }

  // The center's squared distance from the middle, in radii, is `above` over `below`.
  var above = 0, below = 1
  for axis, index in [cell.x, cell.y, cell.z] {
    (low, high, twice_center) = (shape.from_mm[axis], shape.to_mm[axis], (2 * index + 1) * cell_mm)
    if not (2 * low <= twice_center < 2 * high) { return false }
    if round_axes.has(axis) {
      above = above * (high - low).pow(2) + (twice_center - low - high).pow(2) * below
      below *= (high - low).pow(2)
    }
  }

  above <= below
}

// Returns the metal in a cube of `reach` cells on a side, whatever the job's grid is.
pub fn metal(job: Job, reach: Int) -> Set<Cell> {
  var cells = Set<Cell>()
  for index in 0..reach.pow(3) {
    cell = Cell { x: index % reach, y: index / reach % reach, z: index / reach / reach }
    last = job.shapes.last_where(shape => has_center(shape, cell, job.cell_mm)) else continue
    if not last.cut { cells.add(cell) }
  }

  cells
}

// A cell's 125 points are where the centers would be if the part were five times as large.
pub fn first_lost_cell(job: Job) -> Cell? {
  grid = job.grid()
  reach = max(grid.width, max(grid.depth, grid.height))
  shapes = job.shapes.map(shape => Shape {
    ..shape,
    from_mm: [shape.from_mm[0] * 5, shape.from_mm[1] * 5, shape.from_mm[2] * 5],
    to_mm: [shape.to_mm[0] * 5, shape.to_mm[1] * 5, shape.to_mm[2] * 5],
  })

  points = metal(Job { ..job, shapes }, reach * 5)
  with_points = Set.of(points.map(point => Cell { x: point.x / 5, y: point.y / 5, z: point.z / 5 }))
  meshed = metal(job, reach)
  lost = with_points.keys().filter(a => {
    meshed.all(b => (a.x - b.x).abs() > 1 or (a.y - b.y).abs() > 1 or (a.z - b.z).abs() > 1)
  })

  lost.sorted_by(cell => (cell.z, cell.y, cell.x)).first()
}

// Each cell starts as a piece by itself, and two pieces become one wherever they share a face.
pub fn first_touching_cell(cells: [Cell]) -> Cell? {
  var pieces = List.filled_by(cells.size, index => index), touching = List<(Int, Int)>()
  for i, a in cells {
    for j, b in cells {
      steps = [(a.x - b.x).abs(), (a.y - b.y).abs(), (a.z - b.z).abs()]
      if steps.max() == 1 { touching.push((i, j)) }
      if steps.sum() == 1 and pieces[i] != pieces[j] {
        pieces = pieces.map(piece => if piece == pieces[j] { pieces[i] } else { piece })
      }
    }
  }

  apart = touching.filter(((i, j)) => pieces[i] != pieces[j]).map(((i, _)) => cells[i])
  apart.sorted_by(cell => (cell.z, cell.y, cell.x)).first()
}

// Returns a report's last lines, by walking along each axis a millimeter at a time.
pub fn warnings(job: Job) -> Text {
  var lines = ""
  for axis, name in ["x", "y", "z"] {
    values =
      job.shapes.map(shape => shape.from_mm[axis]) + job.shapes.map(shape => shape.to_mm[axis])
    var start = values.sorted()[0], meshed = 0
    for mm in start..values.sorted()[values.size - 1] {
      if mm % job.cell_mm == job.cell_mm / 2 { meshed += job.cell_mm }
      if not values.has(mm + 1) { continue }
      length = mm + 1 - start
      if meshed * 10 > length * 11 or meshed * 10 < length * 9 {
        lines.add("Warning: the {length} mm from {name} = {start} to {mm + 1} ")
        lines.add("is meshed as {meshed} mm.\n")
      }

      start = mm + 1
      meshed = 0
    }
  }

  if lines == "" { "" } else { "{lines}Check this answer with a smaller cell_mm.\n" }
}

// The distance between two cells' centers, seen from above. It's exact if it's a whole number, and
// otherwise too far from any half of one for rounding to matter.
fn distance_mm(job: Job, a: Cell, b: Cell) -> F64 {
  F64((a.x - b.x).pow(2) + (a.y - b.y).pow(2)).sqrt() * F64(job.cell_mm)
}

fn radius_mm(size: RiserSize) -> F64 { F64(size.diameter_mm) / 2.0 }

// Returns each riser that the job allows by itself.
pub fn all_risers(job: Job, cells: [Cell]) -> List<Riser> {
  allowed = cells.filter(cell => {
    not cells.any(other => other.x == cell.x and other.y == cell.y and other.z > cell.z)
      and job.allowed.any(patch => {
        patch.from[0] <= cell.x <= patch.to[0] and patch.from[1] <= cell.y <= patch.to[1]
      })
  })

  var risers = List<Riser>()
  for seat in allowed {
    for size in job.riser_sizes {
      higher = cells.filter(cell => cell.z > seat.z)
      if higher.any(cell => distance_mm(job, cell, seat) - radius_mm(size) < F64(job.cell_mm)) {
        continue
      }

      if higher.any(cell => (cell.z - seat.z) * job.cell_mm > size.height_mm) { continue }

      level = allowed.filter(cell => cell.z == seat.z)
      neck = level.filter(cell => distance_mm(job, cell, seat) < radius_mm(size))
      risers.push_unique(Riser { seat, size, neck })
    }
  }

  risers
}

fn has_sand_between(job: Job, a: Riser, b: Riser) -> Bool {
  distance_mm(job, a.seat, b.seat) - radius_mm(a.size) - radius_mm(b.size) >= F64(job.cell_mm)
}

// Returns each layout that the job allows, including the one with no risers.
pub fn all_layouts(job: Job, cells: [Cell]) -> List<List<Riser>> {
  var layouts: List<List<Riser>> = [[]]
  for riser in all_risers(job, cells) {
    with_room = layouts.filter(layout => {
      layout.size < job.max_risers and layout.all(other => has_sand_between(job, riser, other))
    })

    for layout in with_room { layouts.push(layout + [riser]) }
  }

  layouts
}

// Returns the job's existing risers in a report's order, or none if the job doesn't allow them.
pub fn existing_layout(job: Job, cells: [Cell]) -> List<Riser>? {
  layout = try all_layouts(job, cells).first_where(layout => {
    layout.size == job.existing_risers.size and layout.all(riser => {
      job.existing_risers.any(given => {
        (given.at[0], given.at[1], given.diameter_mm, given.height_mm)
          == (riser.seat.x, riser.seat.y, riser.size.diameter_mm, riser.size.height_mm)
      })
    })
  })

  layout.sorted_by(riser => {
    listed = job.riser_sizes.find(riser.size) else panic("it's one of the job's sizes")
    (volume(riser.size), listed, riser.seat.z, riser.seat.y, riser.seat.x)
  })
}

pub fn are_same_risers(a: [Riser], b: [Riser]) -> Bool {
  a.size == b.size and a.all(riser => b.has(riser)) and b.all(riser => a.has(riser))
}

pub fn time_at(times: Times, cell: Cell) -> F64 {
  times.cells[cell.z - times.corner.z][cell.y - times.corner.y][cell.x - times.corner.x]
}

// Returns the cells that have a path to one of the ends, along which the times never decrease.
pub fn region_of(cells: [Cell], times: Times, ends: [Cell]) -> List<Cell> {
  var region = copy ends
  loop {
    grown = cells.filter(a => region.any(b => {
      (a.x - b.x).abs() + (a.y - b.y).abs() + (a.z - b.z).abs() <= 1
        and time_at(times, a) <= time_at(times, b)
    }))

    if grown.size == region.size { return grown }
    region = grown
  }
}

// Returns the cells that no riser feeds, or none if a riser misses its margin.
pub fn cut_off(job: Job, cells: [Cell], risers: [Riser], times: Times) -> List<Cell>? {
  var left = copy cells
  for index, riser in risers {
    for cell in region_of(cells, times, riser.neck) {
      lead = times.risers[index] - time_at(times, cell)
      if lead <= 0.0 or lead < job.margin_seconds { return none }
      left.retain(other => other != cell)
    }
  }

  left
}

// One simulation.
pub data Run { risers: List<Riser>, times: Times }

// Returns the fewest steps on a path from the cell to the neck, by walking out from the cell.
fn steps_to(cells: [Cell], times: Times, cell: Cell, neck: [Cell]) -> Int? {
  var reached: List<Cell> = [cell]
  for steps in 0..cells.size {
    if reached.any(end => neck.has(end)) { return steps }
    grown = cells.filter(b => reached.any(a => {
      (a.x - b.x).abs() + (a.y - b.y).abs() + (a.z - b.z).abs() <= 1
        and time_at(times, a) <= time_at(times, b)
    }))

    if grown.size == reached.size { break }
    reached = grown
  }

  none
}

// This is in trillionths of a cubic millimeter.
fn volume(size: RiserSize) -> i128 {
  i128(785_398_163_397) * size.diameter_mm * size.diameter_mm * size.height_mm
}

fn cell_volume(job: Job) -> i128 { i128(1_000_000_000_000) * job.cell_mm.pow(3) }

// The percentages have to be whole numbers of tenths.
fn metal_for(job: Job, limits: Feeding, size: RiserSize) -> Int {
  shrinkage = (limits.shrinkage_percent * 10.0).round().to_int() else panic("it's a percentage")
  usable = (limits.usable_percent * 10.0).round().to_int() else panic("it's a percentage")
  Int(volume(size) * (usable - shrinkage) / shrinkage / cell_volume(job))
}

// The distances of the cells in each riser's zone, and of the cells that are too far.
data Shares { zones: List<List<Int>>, too_far: List<(Int, Cell)> = [], short: Int = 0 }

fn shares_of(job: Job, limits: Feeding, cells: [Cell], run: Run) -> Shares {
  var shares = Shares { zones: run.risers.map(_ => List<Int>()) }
  for cell in cells {
    var offers = List<(Int, i128, Int, Int, Int)>()
    for index, riser in run.risers {
      steps = steps_to(cells, run.times, cell, riser.neck) else continue
      offers.push((steps * job.cell_mm, -volume(riser.size), riser.seat.y, riser.seat.x, index))
    }

    (away_mm, _, _, _, index) = offers.sorted().first() else continue
    if away_mm > limits.distance_mm {
      shares.too_far.push((away_mm, cell))
    } else {
      shares.zones[index].push(away_mm)
      if shares.zones[index].size > metal_for(job, limits, run.risers[index].size) {
        shares.short += 1
      }
    }
  }

  shares
}

// Adds up the cells that are cut off, too far and short. It's none if a riser misses its margin.
pub fn unfed_count(job: Job, cells: [Cell], run: Run) -> Int? {
  missed = try cut_off(job, cells, run.risers, run.times)
  shares = shares_of(job, job.feeding else return missed.size, cells, run)
  missed.size + shares.too_far.size + shares.short
}

// Returns the report's second line, if the job has existing risers.
fn existing_line(job: Job, cells: [Cell], runs: [Run]) -> Text {
  if job.existing_risers.is_empty() { return "" }
  layout = existing_layout(job, cells) else panic("the job is bad")
  run = runs.first_where(run => run.risers == layout) else panic("they weren't tried")
  unfed = unfed_count(job, cells, run) else return "The existing risers miss the margin.\n"
  if unfed == 0 { return "The existing risers are kept.\n" }
  "The existing risers leave {unfed.with_noun("cell", "cells")} unfed.\n"
}

// The last run is the plan.
pub fn plan_report(job: Job, cells: [Cell], runs: [Run]) -> Text {
  plan = runs[runs.size - 1]
  report = "Plan: every cell is fed, by {plan.risers.size.with_noun("riser", "risers")}.\n"
    + existing_line(job, cells, runs)
    + riser_lines(job, cells, plan)
  if job.feeding is none { return report }
  part = cell_volume(job) * cells.size
  poured = part + plan.risers.sum(riser => volume(riser.size))
  "{report}Yield: {(part * 200 + poured) / (poured * 2)}%.\n"
}

pub fn no_plan_report(job: Job, cells: [Cell], runs: [Run], has_swept: Bool) -> Text {
  count = runs.size.with_noun("simulation", "simulations")
  var report = "No plan found in {count}. A higher --sweep would try every layout.\n"
  if has_swept {
    report = "No plan: every allowed layout was tried, in {count}.\n"
  }

  report.add(existing_line(job, cells, runs))
  if all_risers(job, cells).is_empty() { report.add("No riser fits on an allowed cell.\n") }

  // A riser was left out just for its height if it would fit when it's as tall as the whole part.
  top_mm = (cells.sorted_by(cell => -cell.z)[0].z + 1) * job.cell_mm
  if job.riser_sizes.any(size => {
    tall = RiserSize { ..size, height_mm: top_mm }
    all_risers(Job { ..job, riser_sizes: [size] }, cells).size
      < all_risers(Job { ..job, riser_sizes: [tall] }, cells).size
  }) {
    report.add("Risers that don't reach the top of the part, at {top_mm} mm, were left out.\n")
  }

  judged = runs.filter_map(run => (run, try cut_off(job, cells, run.risers, run.times)))
  ranks = judged.map(
    ((run, _)) => (unfed_count(job, cells, run) else panic("it's judged"), run.risers.size)
  )
  (best, best_cut_off) = judged[ranks.find(ranks.sorted()[0]) else panic("it's there")]
  report.add("The best layout has {best.risers.size.with_noun("riser", "risers")}.\n")
  report.add(riser_lines(job, cells, best))

  var left = copy best_cut_off, unreached = "", reached = ""
  while not left.is_empty() {
    peak = left.sorted_by(cell => -time_at(best.times, cell))[0]
    spot = region_of(left, best.times, [peak])
    left.retain(cell => not spot.has(cell))
    line =
      "  cell [{peak.x}, {peak.y}, {peak.z}] freezes at {time_at(best.times, peak).to_fixed(1)} s, "
        + "with {spot.size.with_noun("cell", "cells")} cut off\n"
    was_fed = judged.any(((_, missed)) => not spot.any(cell => missed.has(cell)))
    if was_fed { reached.add(line) } else { unreached.add(line) }
  }

  if unreached != "" {
    report.add("Hot spots that no allowed riser reached:\n{unreached}")
  }

  if reached != "" {
    report.add("Hot spots that were fed only by giving up other cells:\n{reached}")
  }

  shares = shares_of(job, job.feeding else return report, cells, best)
  farthest_first = shares.too_far.sorted_by(((mm, cell)) => (-mm, cell.z, cell.y, cell.x))
  if farthest_first.first() is some((mm, cell)) {
    report.add("Too far from a riser: {farthest_first.size.with_noun("cell", "cells")}. ")
    report.add("The farthest is cell [{cell.x}, {cell.y}, {cell.z}], at {mm} mm.\n")
  }

  if shares.short > 0 {
    report.add("Short of metal: {shares.short.with_noun("cell", "cells")}.\n")
  }

  report
}

fn riser_lines(job: Job, cells: [Cell], run: Run) -> Text {
  var lines = ""
  for index, riser in run.risers {
    (seat, size, seconds) = (riser.seat, riser.size, run.times.risers[index])
    fed = region_of(cells, run.times, riser.neck)
    lead = fed.map(cell => seconds - time_at(run.times, cell)).min() else panic("it feeds nothing")
    lines.add("  on cell [{seat.x}, {seat.y}, {seat.z}]: ")
    lines.add("{size.diameter_mm} mm wide and {size.height_mm} mm high, ")
    lines.add(
      "freezes at {seconds.to_fixed(1)} s, {lead.to_fixed(1)} s after the last cell it feeds\n"
    )
    lines.add("    neck:")

    // Along a run of cells, x and the position in the neck rise together.
    numbered = List.filled_by(riser.neck.size, at => (at, riser.neck[at]))
    for row in numbered.chunks_by(((at, cell)) => (cell.y, cell.x - at)) {
      (first, last) = (row[0].1, row[row.size - 1].1)
      lines.add(" [{first.x}{if row.size > 1 { "-{last.x}" } else { "" }}, {first.y}]")
    }

    lines.add("\n")
    limits = job.feeding else continue
    zone = shares_of(job, limits, cells, run).zones[index].sorted()
    lines.add(
      "    zone: {zone.size.with_noun("cell", "cells")}, up to {zone[zone.size - 1]} mm away, "
    )
    lines.add("with metal for {metal_for(job, limits, size).with_noun("cell", "cells")}\n")
  }

  lines
}
