// The part as cells of metal, and which of those may hold a riser.
import ./grid { Cell, Window }
import ./job { BadJob, Job }

pub type Casting {
  pub readonly window: Window,  // Only this is simulated, so the sand around it costs nothing.
  pub readonly cells: Set<Cell>,
  pub readonly allowed: List<Cell>,
}
  claim not @cells.is_empty()
  claim every cell in @allowed { @cells.has(cell) }
  claim every cell in @cells { @window.has(cell) }

spec fn is_metal_at(metal: [List<List<Bool>>], cell: Cell) -> Bool {
  rows = metal.get(cell.z) else return false
  row = rows.get(cell.y) else return false
  row.get(cell.x) else false
}

spec fn is_uncovered(metal: [List<List<Bool>>], cell: Cell) -> Bool {
  every z in cell.z + 1..metal.size { not is_metal_at(metal, Cell { ..cell, z }) }
}

// An allowed cell is the highest metal in a column that the job lists.
spec fn is_allowed(job: Job, metal: [List<List<Bool>>], cell: Cell) -> Bool {
  is_metal_at(metal, cell) and is_uncovered(metal, cell) and any patch in job.allowed {
    patch.from[0] <= cell.x <= patch.to[0] and patch.from[1] <= cell.y <= patch.to[1]
  }
}

// Says whether the casting has just this metal, and just the cells that the job allows on it.
pub spec fn is_casting_of(job: Job, metal: [List<List<Bool>>], casting: Casting) -> Bool {
  (every cell: Cell { casting.cells.has(cell) == is_metal_at(metal, cell) })
    and every cell: Cell { casting.allowed.has(cell) == is_allowed(job, metal, cell) }
}

// `metal` says which of the grid's cells are metal, by z, y and x.
pub fn Casting.of(job: Job, metal: [List<List<Bool>>]) -> Casting {
  claim if succeeds { is_casting_of(job, metal, result) }

  cells = metal_cells(metal)
  allowed = cells.keys().filter(cell => job.allows(cell.x, cell.y) and is_top(metal, cell))
  if cells.is_empty() { fail BadJob { message: "the cuts leave no metal" } }
  for index, patch in job.allowed {
    if not allowed.any(cell => patch.covers(cell.x, cell.y)) {
      fail BadJob { message: "allowed[{index}] has no metal under it" }
    }
  }

  Casting { window: Window.around(cells.keys()), cells, allowed }
}

fn is_top(metal: [List<List<Bool>>], cell: Cell) -> Bool {
  claim result == is_uncovered(metal, cell)

  every z in cell.z + 1..metal.size { not metal[z][cell.y][cell.x] }
}

fn metal_cells(metal: [List<List<Bool>>]) -> Set<Cell> {
  claim every cell: Cell { result.has(cell) == is_metal_at(metal, cell) }

  var cells = Set<Cell>()
  for z, rows in metal {
    for y, row in rows {
      for x, is_metal in row {
        invariant holds_up_to(metal, cells, z, y, x)

        if is_metal { cells.add(Cell { x, y, z }) }
      }
    }
  }

  cells
}

// Says whether `cells` is just the metal that comes before this position.
spec fn holds_up_to(metal: [List<List<Bool>>], cells: Set<Cell>, z: Int, y: Int, x: Int) -> Bool {
  every cell: Cell {
    is_before = cell.z < z or (cell.z == z and (cell.y < y or (cell.y == y and cell.x < x)))
    cells.has(cell) == (is_before and is_metal_at(metal, cell))
  }
}
