// Shares the cells among the risers, for a job with feeding limits.
import math { pi }
import ./feeding { steps_from }
import ./grid { Cell }
import ./job { Feeding, RiserSize }
import ./riser { Riser }
import ./thermal { Times }

// A cell, the position of its nearest riser in the layout, and how far away that is.
pub data Link { cell: Cell, riser: Size, distance_mm: Int }

// The cells that draw on one riser, and how many it has metal for.
pub data Zone { links: List<Link>, capacity: Int }

// There's a zone for each riser. A cell that's cut off is in none, and isn't too far either.
pub data Supply { zones: List<Zone>, too_far: List<Link>, yield_percent: Int }

pub fn Supply.of(
  limits: Feeding,
  cell_mm: Int,
  metal: Set<Cell>,
  risers: [Riser],
  times: Times,
) -> Supply {
  links = links_of(cell_mm, metal, risers, times)
  Supply {
    zones: List.filled_by(risers.size, index => Zone {
      links: links.filter(link => link.riser == index and link.distance_mm <= limits.distance_mm),
      capacity: capacity_of(limits, cell_mm, risers[index].size),
    }),
    too_far: links.filter(link => link.distance_mm > limits.distance_mm),
    yield_percent: yield_percent(cell_mm, metal.size, risers),
  }
}

// Links each cell that has a path to its nearest riser.
fn links_of(cell_mm: Int, metal: Set<Cell>, risers: [Riser], times: Times) -> List<Link> {
  steps = risers.map(riser => steps_from(metal, times, riser.neck))
  metal.keys().filter_map(cell => nearest(cell_mm, risers, steps, cell))
}

// `steps` has each cell's steps from each of the risers.
fn nearest(cell_mm: Int, risers: [Riser], steps: [Map<Cell, Int>], cell: Cell) -> Link? {
  var best: Link? = none
  for index, riser in risers {
    distance_mm = (steps[index].get(cell) else continue) * cell_mm
    if best is some(link)
        and (link.distance_mm, tie_order(risers[link.riser])) <= (distance_mm, tie_order(riser)) {
      continue
    }

    best = Link { cell, riser: index, distance_mm }
  }

  best
}

// A tie goes to the larger volume, and then to the lowest y and x.
fn tie_order(riser: Riser) -> (Int, Int, Int) {
  (size, seat) = (riser.size, riser.seat)
  (-(size.diameter_mm * size.diameter_mm * size.height_mm), seat.y, seat.x)
}

// Returns how many cells a riser has metal for, once its own shrinkage is made up.
pub fn capacity_of(limits: Feeding, cell_mm: Int, size: RiserSize) -> Int {
  spare = (limits.usable_percent - limits.shrinkage_percent) / limits.shrinkage_percent
  (volume_in_cells(cell_mm, size) * spare).to_int() else panic("the job's limits keep it in range")
}

fn yield_percent(cell_mm: Int, cell_count: Size, risers: [Riser]) -> Int {
  poured = F64(cell_count) + risers.sum(riser => volume_in_cells(cell_mm, riser.size))
  (100.0 * F64(cell_count) / poured).round().to_int() else panic("a casting has some metal")
}

fn volume_in_cells(cell_mm: Int, size: RiserSize) -> F64 {
  pi / 4.0 * F64(size.diameter_mm.pow(2) * size.height_mm) / F64(cell_mm.pow(3))
}

pub fn Zone.short_count(self) -> Int { max(@links.size - @capacity, 0) }

// No riser makes up for another.
pub fn Supply.short_count(self) -> Int { @zones.sum(zone => zone.short_count()) }

// Returns the farthest of the cells that are too far. A tie goes to the lowest z, then y, then x.
pub fn Supply.farthest(self) -> Link? {
  @too_far.min_by(link => (-link.distance_mm, link.cell.z, link.cell.y, link.cell.x))
}
