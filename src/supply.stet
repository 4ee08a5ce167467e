// Shares the cells among the risers, for a job with feeding limits.
part proofs/supply

import math { pi }
import ./feed_paths { are_fewest_steps, has_path, has_path_within, is_found_within, steps_from }
import ./grid { Cell }
import ./job { Feeding, Length, RiserSize }
import ./pour { Pour, metal_for, wins_tie }
import ./riser { Riser }
import ./thermal { Times }

// A cell, the position of its nearest riser in the layout, and how far away that is.
pub data Link { cell: Cell, riser: Size, distance_mm: Int }

// The cells that draw on one riser, and how many it has metal for.
pub data Zone { links: List<Link>, capacity: Int }

// There's a zone for each riser. A cell that's cut off is in none, and isn't too far either.
pub data Supply { zones: List<Zone>, too_far: List<Link>, yield_percent: Int }

// Says whether the zones and the cells that are too far are just those that the rules give.
pub spec fn Supply.is_true_of(self, pour: Pour, limits: Feeding) -> Bool {
  @zones.size == pour.risers.size
    and (every index, zone in @zones { zone.is_true_of(pour, limits, index) })
    and (every link in @too_far { link.is_true_of(pour) and pour.is_too_far(limits, link.cell) })
    and @too_far.size == pour.metal.keys().count(cell => pour.is_too_far(limits, cell))
    and every cell in pour.metal {
      not pour.is_too_far(limits, cell) or has_cell(@too_far, cell)
    }
}

spec fn Zone.is_true_of(self, pour: Pour, limits: Feeding, index: Int) -> Bool {
  0 <= index < pour.risers.size
    and @capacity == metal_for(limits, pour.cell_mm, pour.risers[index].size)
    and @links.size == pour.zone_size(limits, index)
    and (every cell in pour.metal {
      not pour.is_in_zone(limits, cell, index) or has_cell(@links, cell)
    })
    and every link in @links {
      link.riser == index and link.is_true_of(pour) and link.distance_mm <= limits.distance_mm
    }
}

spec fn has_cell(links: [Link], cell: Cell) -> Bool {
  any link in links { link.cell == cell }
}

pub spec fn Link.is_true_of(self, pour: Pour) -> Bool {
  pour.is_nearest(@cell, @riser, @distance_mm)
}

pub spec fn Supply.is_enough(self) -> Bool {
  @too_far.is_empty() and every zone in @zones { zone.links.size <= zone.capacity }
}

pub fn Supply.of(
  limits: Feeding,
  cell_mm: Length,
  metal: Set<Cell>,
  risers: [Riser],
  times: Times,
) -> Supply {
  claim result.is_true_of(Pour { cell_mm, metal, risers, times }, limits)
  claim Pour { cell_mm, metal, risers, times }.keeps(limits)
    == (result.is_enough()
      and every cell in metal { Pour { cell_mm, metal, risers, times }.has_path(cell) })

  spec pour = Pour { cell_mm, metal, risers, times }
  links = links_of(cell_mm, metal, risers, times)
  proof counts_too_far(pour, limits, metal.keys(), links)
  var zones = List<Zone>()
  for index, riser in risers {
    invariant zones.size == index, every at, zone in zones { zone.is_true_of(pour, limits, at) }

    proof counts_zone(pour, limits, metal.keys(), links, index)
    zone = Zone {
      links: links.filter(link => link.riser == index and link.distance_mm <= limits.distance_mm),
      capacity: capacity_of(limits, cell_mm, riser.size),
    }

    prove every link in links {
      if pour.is_in_zone(limits, link.cell, index) { zone.links.has(link) }
    }

    prove zone.is_true_of(pour, limits, index)
    zones.push(zone)
  }

  too_far = links.filter(link => link.distance_mm > limits.distance_mm)
  prove every link in links {
    if pour.is_too_far(limits, link.cell) { too_far.has(link) }
  }

  supply = Supply { zones, too_far, yield_percent: yield_percent(cell_mm, metal.size, risers) }
  proof enough_keeps_limits(pour, limits, links, supply)
  supply
}

// Links each cell that has a path to its nearest riser.
fn links_of(cell_mm: Length, metal: Set<Cell>, risers: [Riser], times: Times) -> List<Link> {
  claim are_links_of(Pour { cell_mm, metal, risers, times }, metal.keys(), result)

  spec pour = Pour { cell_mm, metal, risers, times }
  steps = risers.map(riser => steps_from(metal, times, riser.neck))
  cells = metal.keys()
  var links = List<Link>()
  for done, cell in cells {
    // The links keep the cells' order, so counting them counts the cells.
    invariant are_links_of(pour, cells[..done], links)

    found = nearest(cell_mm, risers, steps, cell)
    proof fewest_steps_is_nearest(pour, steps, cell, found)
    if found is some(link) { links.push(link) }
  }

  links
}

// `steps` has each cell's steps from each of the risers.
fn nearest(cell_mm: Length, risers: [Riser], steps: [Map<Cell, Int>], cell: Cell) -> Link? {
  proved require steps.size == risers.size
  claim is_best_of(cell_mm, risers, steps, cell, result, risers.size)

  var best: Link? = none
  for index, riser in risers {
    // No earlier riser is nearer, or wins a tie.
    invariant is_best_of(cell_mm, risers, steps, cell, best, index)

    distance_mm = (steps[index].get(cell) else continue) * cell_mm
    if best is some(link)
        and (link.distance_mm, tie_order(risers[link.riser])) <= (distance_mm, tie_order(riser)) {
      continue
    }

    best = Link { cell, riser: index, distance_mm }
  }

  best
}

// A tie goes to the larger volume, and then to the lowest y and x.
fn tie_order(riser: Riser) -> (Int, Int, Int) {
  (-riser.size.relative_volume(), riser.seat.y, riser.seat.x)
}

// Returns how many cells a riser has metal for, once its own shrinkage is made up.
pub fn capacity_of(limits: Feeding, cell_mm: Length, size: RiserSize) -> Int {
  claim result == metal_for(limits, cell_mm, size)

  spare = (limits.usable_percent - limits.shrinkage_percent) / limits.shrinkage_percent
  (volume_in_cells(cell_mm, size) * spare).to_int() else panic("the job's limits keep it in range")
}

fn yield_percent(cell_mm: Length, cell_count: Size, risers: [Riser]) -> Int {
  poured = F64(cell_count) + risers.sum(riser => volume_in_cells(cell_mm, riser.size))
  (100.0 * F64(cell_count) / poured).round().to_int() else panic("a casting has some metal")
}

fn volume_in_cells(cell_mm: Length, size: RiserSize) -> F64 {
  pi / 4.0 * F64(size.relative_volume()) / F64(cell_mm.pow(3))
}

pub fn Zone.short_count(self) -> Int { max(@links.size - @capacity, 0) }

// No riser makes up for another.
pub fn Supply.short_count(self) -> Int {
  claim result == @zones.sum(zone => max(zone.links.size - zone.capacity, 0))
  claim result >= 0, (result == 0) == every zone in @zones { zone.links.size <= zone.capacity }

  @zones.sum(zone => zone.short_count())
}

// Returns the farthest of the cells that are too far. A tie goes to the lowest z, then y, then x.
pub fn Supply.farthest(self) -> Link? {
  claim (result is none) == @too_far.is_empty()
  claim if result is some(link) {
    @too_far.has(link) and every other in @too_far { other.distance_mm <= link.distance_mm }
  }

  @too_far.min_by(link => (-link.distance_mm, link.cell.z, link.cell.y, link.cell.x))
}
