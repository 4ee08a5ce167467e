// Where a riser of each size fits, and which risers fit together.
part proofs/riser

import ./casting { Casting }
import ./grid { Cell }
import ./job { Job, RiserSize }

// A riser is centered over its seat. Its neck is the cells that it touches, and it's kept off any
// others by sand.
pub data Riser { seat: Cell, size: RiserSize, neck: List<Cell> }

// Says whether two cells' centers are at least half of `width_mm` apart, seen from above.
spec fn are_apart(a: Cell, b: Cell, width_mm: Int, cell_mm: Int) -> Bool {
  opaque
  across = 2 * (a.x - b.x) * cell_mm
  along = 2 * (a.y - b.y) * cell_mm
  across * across + along * along >= width_mm * width_mm
}

// Says whether the neck is just the allowed cells that are under the riser, at its seat's height.
spec fn has_true_neck(job: Job, casting: Casting, riser: Riser) -> Bool {
  every cell: Cell {
    riser.neck.has(cell)
      == (casting.allowed.has(cell)
        and cell.z == riser.seat.z
        and not are_apart(cell, riser.seat, riser.size.diameter_mm, job.cell_mm))
  }
}

// Says whether all higher metal is at least a cell away from the side of such a riser.
spec fn clears_part(job: Job, casting: Casting, seat: Cell, size: RiserSize) -> Bool {
  every cell in casting.cells {
    if cell.z > seat.z {
      are_apart(cell, seat, size.diameter_mm + 2 * job.cell_mm, job.cell_mm)
    }
  }
}

// Says whether no metal is above the top of such a riser, which stands on its seat's upper face.
spec fn reaches_top(job: Job, casting: Casting, seat: Cell, size: RiserSize) -> Bool {
  every cell in casting.cells {
    (cell.z + 1) * job.cell_mm <= (seat.z + 1) * job.cell_mm + size.height_mm
  }
}

pub spec fn is_top_of_part(job: Job, casting: Casting, top_mm: Int) -> Bool {
  (every cell in casting.cells { (cell.z + 1) * job.cell_mm <= top_mm })
    and any cell in casting.cells { (cell.z + 1) * job.cell_mm == top_mm }
}

// Says whether the job allows this riser by itself. If so, it touches only allowed cells.
pub spec fn fits(job: Job, casting: Casting, riser: Riser) -> Bool {
  casting.allowed.has(riser.seat)
    and job.riser_sizes.has(riser.size)
    and clears_part(job, casting, riser.seat, riser.size)
    and reaches_top(job, casting, riser.seat, riser.size)
    and has_true_neck(job, casting, riser)
}

// Says whether the list has a riser of each size on each allowed cell where that clears the part
// and reaches its top.
pub spec fn has_all_that_fit(job: Job, casting: Casting, risers: [Riser]) -> Bool {
  every size in job.riser_sizes { offers(job, casting, risers, size, casting.allowed) }
}

spec fn offers(
  job: Job,
  casting: Casting,
  risers: [Riser],
  size: RiserSize,
  seats: [Cell],
) -> Bool {
  every seat in seats {
    if clears_part(job, casting, seat, size) and reaches_top(job, casting, seat, size) {
      any riser in risers { riser.seat == seat and riser.size == size }
    }
  }
}

// Says whether some riser would fit but for its height.
pub spec fn has_low_riser(job: Job, casting: Casting) -> Bool {
  any size in job.riser_sizes {
    any seat in casting.allowed {
      clears_part(job, casting, seat, size) and not reaches_top(job, casting, seat, size)
    }
  }
}

// Says whether there's at least a cell's width of sand between two risers.
pub spec fn are_clear(a: Riser, b: Riser, cell_mm: Int) -> Bool {
  are_apart(a.seat, b.seat, a.size.diameter_mm + b.size.diameter_mm + 2 * cell_mm, cell_mm)
}

pub spec fn clear_each_other(risers: [Riser], cell_mm: Int) -> Bool {
  every i, a in risers {
    every j, b in risers { i == j or are_clear(a, b, cell_mm) }
  }
}

// Says whether the job allows these risers together.
pub spec fn is_allowed_layout(job: Job, casting: Casting, risers: [Riser]) -> Bool {
  risers.size <= job.max_risers
    and (every riser in risers { fits(job, casting, riser) })
    and clear_each_other(risers, job.cell_mm)
}

// Says whether two layouts have the same sizes on the same seats, in any order.
pub spec fn are_alike(layout: [Riser], other: [Riser]) -> Bool {
  layout.size == other.size and every wanted in other {
    any riser in layout { riser.seat == wanted.seat and riser.size == wanted.size }
  }
}

// Says whether two cells' centers are less than half of `diameter_mm` apart, seen from above.
fn is_within(a: Cell, b: Cell, diameter_mm: Int, cell_mm: Int) -> Bool {
  claim result == not are_apart(a, b, diameter_mm, cell_mm)

  (dx, dy) = ((a.x - b.x) * cell_mm, (a.y - b.y) * cell_mm)
  4 * (dx * dx + dy * dy) < diameter_mm * diameter_mm
}

// A riser is open to the top of the mold, so higher metal has to be a cell away from its side.
pub fn is_blocked(job: Job, casting: Casting, seat: Cell, size: RiserSize) -> Bool {
  claim result == not clears_part(job, casting, seat, size)

  reach_mm = size.diameter_mm + 2 * job.cell_mm
  casting.cells.any(cell => cell.z > seat.z and is_within(cell, seat, reach_mm, job.cell_mm))
}

// Returns the height of the upper face of the part's highest cell.
fn top_of_part(job: Job, casting: Casting) -> Int {
  claim is_top_of_part(job, casting, result)

  casting.cells.keys().map(cell => (cell.z + 1) * job.cell_mm).max()
    else panic("a casting has some metal")
}

fn top_of_riser(job: Job, seat: Cell, size: RiserSize) -> Int {
  (seat.z + 1) * job.cell_mm + size.height_mm
}

// Returns every riser that could be placed alone, with those that use less metal first.
pub fn candidates(job: Job, casting: Casting) -> List<Riser> {
  claim every riser in result { fits(job, casting, riser) }
  claim has_all_that_fit(job, casting, result)

  sizes = Set.of(job.riser_sizes).keys().sorted_by(size => size.relative_volume())
  top_mm = top_of_part(job, casting)
  var risers = List<Riser>()
  for sizes_done, size in sizes {
    for seats_done, seat in casting.allowed {
      invariant every riser in risers { fits(job, casting, riser) }
      invariant every done in sizes[..sizes_done] {
        offers(job, casting, risers, done, casting.allowed)
      }

      invariant offers(job, casting, risers, size, casting.allowed[..seats_done])

      if top_of_riser(job, seat, size) >= top_mm and not is_blocked(job, casting, seat, size) {
        risers.push(riser_on(job, casting, seat, size))
      }
    }
  }

  risers
}

// Returns the height of the part, if a riser is no candidate only because it doesn't reach that.
pub fn missed_top(job: Job, casting: Casting) -> Int? {
  claim (result is not none) == has_low_riser(job, casting)
  claim if result is some(top_mm) { is_top_of_part(job, casting, top_mm) }

  top_mm = top_of_part(job, casting)
  is_missed = job.riser_sizes.any(size => casting.allowed.any(seat => {
    top_of_riser(job, seat, size) < top_mm and not is_blocked(job, casting, seat, size)
  }))

  if is_missed { top_mm } else { none }
}

fn riser_on(job: Job, casting: Casting, seat: Cell, size: RiserSize) -> Riser {
  claim result.seat == seat, result.size == size, has_true_neck(job, casting, result)

  neck = casting.allowed.filter(cell => {
    cell.z == seat.z and is_within(cell, seat, size.diameter_mm, job.cell_mm)
  })

  Riser { seat, size, neck }
}

// Two risers need a cell's width of sand between them.
pub fn Riser.clashes_with(self, other: Riser, cell_mm: Int) -> Bool {
  claim result == not are_clear(self, other, cell_mm), result == not are_clear(other, self, cell_mm)

  is_within(@seat, other.seat, @size.diameter_mm + other.size.diameter_mm + 2 * cell_mm, cell_mm)
}

// A riser that fits touches its own seat, so it can't be cut off from the part.
pub proof fn touches_its_seat(job: Job, casting: Casting, riser: Riser) {
  require fits(job, casting, riser)
  claim riser.neck.has(riser.seat)
}

// Two risers that clear each other never claim the same cell.
pub proof fn necks_never_meet(job: Job, casting: Casting, a: Riser, b: Riser, cell: Cell) {
  require fits(job, casting, a), fits(job, casting, b), are_clear(a, b, job.cell_mm)
  claim not (a.neck.has(cell) and b.neck.has(cell))

  if a.neck.has(cell) and b.neck.has(cell) { overlap_at(cell, a, b, job.cell_mm) }
}
