// The search space: all that the search needs to know of a job, and the layouts that it may try.
part proofs/space

import ./casting { Casting }
import ./grid { Cell }
import ./job { Job }
import ./riser { Riser, are_clear, candidates, has_all_that_fit, is_allowed_layout }

// Positions in the list of candidates, in rising order.
pub type Layout = List<Size>

pub data Space {
  candidates: List<Riser>,
  max_risers: Size,
  cell_mm: Int,
  cells: List<Cell>,
  has_feeding_limits: Bool,
}

// Says whether the layout's risers exist, and clear each other.
pub spec fn Space.is_clear(self, layout: [Size]) -> Bool {
  (every index in layout { index < @candidates.size }) and every i, a in layout {
    every j, b in layout {
      i == j or are_clear(@candidates[a], @candidates[b], @cell_mm)
    }
  }
}

pub spec fn Space.allows(self, layout: [Size]) -> Bool {
  layout.size <= @max_risers and @is_clear(layout)
}

pub spec fn Space.allows_all(self, layouts: [Layout]) -> Bool {
  every layout in layouts { @allows(layout) }
}

// Says whether the added riser clears each one in the layout.
pub spec fn Space.can_join(self, layout: [Size], added: Size) -> Bool {
  added < @candidates.size and every index in layout {
    index < @candidates.size
      and are_clear(@candidates[index], @candidates[added], @cell_mm)
      and are_clear(@candidates[added], @candidates[index], @cell_mm)
  }
}

// Says whether this is one of the space's layouts, which has each allowed set of risers just once.
pub spec fn Space.has(self, layout: [Size]) -> Bool {
  @allows(layout) and every j in 0..layout.size {
    every i in 0..j { layout[i] < layout[j] }
  }
}

pub spec fn Space.is_covered_by(self, layouts: Set<Layout>) -> Bool {
  every layout: Layout {
    if @has(layout) { layouts.has(layout) }
  }
}

pub spec fn is_just(layout: [Size], index: Int) -> Bool { layout.size == 1 and layout[0] == index }

pub spec fn has_each_alone(space: Space, layouts: Set<Layout>) -> Bool {
  space.max_risers == 0 or every index in 0..space.candidates.size {
    any layout in layouts { is_just(layout, index) }
  }
}

// Says whether these are the candidates that the layout names.
pub spec fn names(layout: [Size], candidates: [Riser], risers: [Riser]) -> Bool {
  layout.size == risers.size and every at, index in layout { candidates.get(index) == risers[at] }
}

pub fn Space.of(job: Job, casting: Casting) -> Space {
  Space {
    candidates: candidates(job, casting),
    max_risers: job.max_risers,
    cell_mm: job.cell_mm,
    cells: casting.cells.keys(),
    has_feeding_limits: job.feeding is not none,
  }
}

pub fn Space.clash(self, a: Size, b: Size) -> Bool {
  @candidates[a].clashes_with(@candidates[b], @cell_mm)
}

pub fn Space.indexes(self) -> List<Size> { List.filled_by(@candidates.size, index => index) }
