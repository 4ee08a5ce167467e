// Why a sweep leaves out no layout.
part of sweep

// Says whether the list has `start` with each later candidate that can join it, up to `end`.
spec fn is_extended(space: Space, layouts: [Layout], start: [Size], end: Int) -> Bool {
  start.size >= space.max_risers or every added: Size {
    if added < end
        and (start.is_empty() or start[start.size - 1] < added)
        and space.can_join(start, added) {
      any layout in layouts { layout == start + [added] }
    }
  }
}

// Any layout is built up from the empty one, by adding a later candidate each time.
proof fn none_is_left_out(space: Space, layouts: [Layout], wanted: [Size]) {
  require layouts.size > 0 and layouts[0].is_empty()
  require every start in layouts { is_extended(space, layouts, start, space.candidates.size) }

  require space.has(wanted)
  claim any layout in layouts { layout == wanted }

  if wanted.last() is some(added) {
    start = wanted[..wanted.size - 1]
    none_is_left_out(space, layouts, start)
  }
}

// Any layout that the job allows is one that a finished sweep has tried.
pub proof fn sweep_has_it(
  job: Job,
  casting: Casting,
  space: Space,
  tried: Set<Layout>,
  wanted: List<Riser>,
) {
  require has_all_that_fit(job, casting, space.candidates), space.is_covered_by(tried)
  require space.cell_mm == job.cell_mm, space.max_risers == job.max_risers
  require is_allowed_layout(job, casting, wanted)
  claim any layout in tried { stands_for(layout, space.candidates, wanted) }

  candidates = space.candidates
  prove every riser in wanted { is_at(candidates, index_of(candidates, riser), riser) }
  indexes = wanted.map(riser => index_of(candidates, riser))
  prove every i in 0..wanted.size {
    every j in 0..wanted.size { i == j or indexes[i] != indexes[j] }
  }

  layout = indexes.sorted()
  prove space.is_clear(layout)
}

// Says whether the layout has the wanted risers' sizes on their seats, in any order.
pub spec fn stands_for(layout: [Size], candidates: [Riser], wanted: [Riser]) -> Bool {
  layout.size == wanted.size and every riser in wanted {
    any index in layout { is_at(candidates, index, riser) }
  }
}

spec fn is_at(candidates: [Riser], index: Int, riser: Riser) -> Bool {
  candidates.get(index) is some(found) and found.seat == riser.seat and found.size == riser.size
}

spec fn index_of(candidates: List<Riser>, riser: Riser) -> Size {
  candidates.find_where(found => found.seat == riser.seat and found.size == riser.size) else 0
}
