// Where a riser of each size fits, and which risers fit together.
import ./casting { Casting }
import ./grid { Cell }
import ./job { Job, RiserSize }

// A riser is centered over its seat. Its neck is the cells that it touches, and it's kept off any
// others by sand.
pub data Riser { seat: Cell, size: RiserSize, neck: List<Cell> }

pub spec fn sits_on(allowed: [Cell], riser: Riser) -> Bool {
  allowed.has(riser.seat) and every cell in riser.neck { allowed.has(cell) }
}

// Says whether two cells' centers are less than half of `diameter_mm` apart, seen from above.
fn is_within(a: Cell, b: Cell, diameter_mm: Int, cell_mm: Int) -> Bool {
  (dx, dy) = ((a.x - b.x) * cell_mm, (a.y - b.y) * cell_mm)
  4 * (dx * dx + dy * dy) < diameter_mm * diameter_mm
}

// A riser is open to the top of the mold, so higher metal has to be a cell away from its side.
fn is_blocked(job: Job, casting: Casting, seat: Cell, size: RiserSize) -> Bool {
  reach_mm = size.diameter_mm + 2 * job.cell_mm
  casting.cells.any(cell => cell.z > seat.z and is_within(cell, seat, reach_mm, job.cell_mm))
}

// Returns every riser that could be placed alone, with those that use less metal first.
pub fn candidates(job: Job, casting: Casting) -> List<Riser> {
  claim every riser in result { sits_on(casting.allowed, riser) }

  sizes = Set.of(job.riser_sizes).keys().sorted_by(size => size.diameter_mm.pow(2) * size.height_mm)
  var risers = List<Riser>()
  for size in sizes {
    for seat in casting.allowed {
      if is_blocked(job, casting, seat, size) { continue }
      neck = casting.allowed.filter(cell => {
        cell.z == seat.z and is_within(cell, seat, size.diameter_mm, job.cell_mm)
      })

      risers.push(Riser { seat, size, neck })
    }
  }

  risers
}

// Two risers need a cell's width of sand between them.
pub fn Riser.clashes_with(self, other: Riser, cell_mm: Int) -> Bool {
  is_within(@seat, other.seat, @size.diameter_mm + other.size.diameter_mm + 2 * cell_mm, cell_mm)
}
