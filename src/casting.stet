// The part as cells of metal, and which of those may hold a riser.
import ./grid { Cell, Grid }
import ./job { BadJob, Job }

pub type Casting {
  pub readonly grid: Grid,
  pub readonly cells: Set<Cell>,
  pub readonly allowed: List<Cell>,
}

// `metal` says which of the grid's cells are metal, by z, y and x.
pub fn Casting.of(job: Job, metal: [List<List<Bool>>]) -> Casting {
  grid = job.grid()
  var cells = Set<Cell>(), allowed = List<Cell>()
  for z, rows in metal {
    for y, row in rows {
      for x, is_metal in row {
        if not is_metal { continue }
        cells.add(Cell { x, y, z })
        is_top = not metal[z + 1..].any(above => above[y][x])
        if is_top and job.allows(x, y) { allowed.push(Cell { x, y, z }) }
      }
    }
  }

  if cells.is_empty() { fail BadJob { message: "the cuts leave no metal" } }
  for index, patch in job.allowed {
    if not allowed.any(cell => patch.covers(cell.x, cell.y)) {
      fail BadJob { message: "allowed[{index}] has no metal under it" }
    }
  }

  Casting { grid, cells, allowed }
}
