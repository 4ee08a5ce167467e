// The rules of a job's feeding limits, as terms for claims. None of this is run.
part proofs/pour

import math { pi }
import ./feed_paths { Route, has_path, has_path_within, is_feed_path }
import ./grid { Cell }
import ./job { Feeding, Length, RiserSize }
import ./riser { Riser }
import ./thermal { Times }

// One layout on a casting, with the times that the model gave for it.
pub spec data Pour { cell_mm: Length, metal: Set<Cell>, risers: List<Riser>, times: Times }

pub spec fn Pour.has_path(self, cell: Cell) -> Bool {
  any riser in @risers { has_path(@metal, @times, cell, riser.neck) }
}

// Says whether the cell has a path to the riser's neck that's no longer than this.
pub spec fn Pour.is_within(self, cell: Cell, riser: Riser, distance_mm: Int) -> Bool {
  any steps: Int {
    has_path_within(@metal, @times, cell, riser.neck, steps) and steps * @cell_mm <= distance_mm
  }
}

// Says whether the riser at `index` is the cell's nearest, and is just so far away.
pub spec fn Pour.is_nearest(self, cell: Cell, index: Int, distance_mm: Int) -> Bool {
  0 <= index < @risers.size
    and @is_within(cell, @risers[index], distance_mm)
    and every other, riser in @risers {
      not @is_within(cell, riser, distance_mm - 1)
        and if other != index and @is_within(cell, riser, distance_mm) {
          wins_tie(@risers[index], riser, index < other)
        }
    }
}

// `is_first` only decides between two risers in one column, which no allowed layout has.
pub spec fn wins_tie(a: Riser, b: Riser, is_first: Bool) -> Bool {
  (volume, other) = (bulk(a.size), bulk(b.size))
  if volume != other { return volume > other }
  if a.seat.y != b.seat.y { return a.seat.y < b.seat.y }
  if a.seat.x != b.seat.x { return a.seat.x < b.seat.x }
  is_first
}

// This is a cylinder's volume, but for a factor of pi / 4.
spec fn bulk(size: RiserSize) -> Int { size.diameter_mm * size.diameter_mm * size.height_mm }

pub spec fn Pour.is_in_zone(self, limits: Feeding, cell: Cell, index: Int) -> Bool {
  any distance_mm: Int {
    distance_mm <= limits.distance_mm and @is_nearest(cell, index, distance_mm)
  }
}

pub spec fn Pour.zone_size(self, limits: Feeding, index: Int) -> Int {
  @metal.keys().count(cell => @is_in_zone(limits, cell, index))
}

pub spec fn Pour.is_too_far(self, limits: Feeding, cell: Cell) -> Bool {
  @has_path(cell) and not any riser in @risers { @is_within(cell, riser, limits.distance_mm) }
}

// The number of cells that a riser has metal for, as floating point works it out.
pub spec fn metal_for(limits: Feeding, cell_mm: Length, size: RiserSize) -> Int {
  cylinder = pi / 4.0 * F64(bulk(size)) / F64(cell_mm * cell_mm * cell_mm)
  spare = (limits.usable_percent - limits.shrinkage_percent) / limits.shrinkage_percent
  (cylinder * spare).to_int() else 0
}

// Says whether the cell is in exactly one riser's zone, and within the distance of that riser.
pub spec fn Pour.is_supplied(self, limits: Feeding, cell: Cell) -> Bool {
  any index, riser in @risers {
    @is_in_zone(limits, cell, index)
      and @is_within(cell, riser, limits.distance_mm)
      and every other: Int { other == index or not @is_in_zone(limits, cell, other) }
  }
}

// Says whether that holds of every cell, and no zone has more cells than its riser has metal for.
pub spec fn Pour.keeps(self, limits: Feeding) -> Bool {
  (every cell in @metal { @is_supplied(limits, cell) }) and every index, riser in @risers {
    @zone_size(limits, index) <= metal_for(limits, @cell_mm, riser.size)
  }
}

// Whatever the times are, a layout that keeps the limits leaves no metal out of a riser's reach.
pub proof fn no_cell_is_remote(pour: Pour, limits: Feeding, cell: Cell) {
  require pour.keeps(limits), pour.metal.has(cell)
  claim any riser in pour.risers {
    any end in riser.neck { steps_apart(cell, end) * pour.cell_mm <= limits.distance_mm }
  }

  prove every route: Route {
    path = route.cells
    if is_feed_path(pour.metal, pour.times, path) {
      steps_apart(path[0], path[path.size - 1]) <= path.size - 1
    }
  }
}

spec fn steps_apart(a: Cell, b: Cell) -> Int {
  (a.x - b.x).abs() + (a.y - b.y).abs() + (a.z - b.z).abs()
}

// However the zones fall, its risers together have metal for the whole casting.
pub proof fn has_metal_for_all(pour: Pour, limits: Feeding) {
  require pour.keeps(limits)
  claim pour.metal.size <= pour.risers.sum(riser => metal_for(limits, pour.cell_mm, riser.size))

  first_zones_have_metal(pour, limits, pour.risers.size)
}
