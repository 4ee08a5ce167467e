// Why a sweep leaves out no layout.
part of search

// Says whether the list has `start` with each later candidate that can join it, up to `end`.
spec fn is_extended(
  risers: [Riser],
  cell_mm: Int,
  max_risers: Int,
  layouts: [Layout],
  start: [Size],
  end: Int,
) -> Bool {
  start.size >= max_risers or every added: Size {
    if added < end
        and (start.is_empty() or start[start.size - 1] < added)
        and can_join(risers, cell_mm, start, added) {
      any layout in layouts { layout == start + [added] }
    }
  }
}

// Any layout is built up from the empty one, by adding a later candidate each time.
proof fn none_is_left_out(
  risers: [Riser],
  cell_mm: Int,
  max_risers: Int,
  layouts: [Layout],
  wanted: [Size],
) {
  require layouts.size > 0 and layouts[0].is_empty()
  require every start in layouts {
    is_extended(risers, cell_mm, max_risers, layouts, start, risers.size)
  }

  require is_possible(risers, cell_mm, max_risers, wanted)
  claim any layout in layouts { layout == wanted }

  if wanted.last() is some(added) {
    start = wanted[..wanted.size - 1]
    none_is_left_out(risers, cell_mm, max_risers, layouts, start)
  }
}

// Any layout that the job allows is one that a finished sweep has tried.
pub proof fn sweep_has_it(job: Job, casting: Casting, search: Search, wanted: List<Riser>) {
  require has_all_that_fit(job, casting, search.candidates), search.has_tried_all()
  require search.cell_mm == job.cell_mm, search.max_risers == job.max_risers
  require is_allowed_layout(job, casting, wanted)
  claim any layout in search.tried { stands_for(layout, search.candidates, wanted) }

  candidates = search.candidates
  prove every riser in wanted { is_at(candidates, index_of(candidates, riser), riser) }
  indexes = wanted.map(riser => index_of(candidates, riser))
  prove every i in 0..wanted.size {
    every j in 0..wanted.size { i == j or indexes[i] != indexes[j] }
  }

  layout = indexes.sorted()
  prove is_clear(candidates, job.cell_mm, layout)
}

// Says whether the layout has the wanted risers' sizes on their seats, in any order.
pub spec fn stands_for(layout: [Size], candidates: [Riser], wanted: [Riser]) -> Bool {
  layout.size == wanted.size and every riser in wanted {
    any index in layout { is_at(candidates, index, riser) }
  }
}

spec fn is_at(candidates: [Riser], index: Int, riser: Riser) -> Bool {
  candidates.get(index) is some(found) and found.seat == riser.seat and found.size == riser.size
}

spec fn index_of(candidates: List<Riser>, riser: Riser) -> Size {
  candidates.find_where(found => found.seat == riser.seat and found.size == riser.size) else 0
}
