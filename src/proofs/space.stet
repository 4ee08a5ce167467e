// Why each layout that the job allows is one of the space's.
part of space

pub proof fn is_among_tried(
  job: Job,
  casting: Casting,
  space: Space,
  tried: Set<Layout>,
  wanted: List<Riser>,
) {
  require has_all_that_fit(job, casting, space.candidates)
  require space.is_covered_by(tried) or (wanted.size == 1 and has_each_alone(space, tried))
  require space.cell_mm == job.cell_mm, space.max_risers == job.max_risers
  require is_allowed_layout(job, casting, wanted)
  claim any layout in tried { stands_for(layout, space.candidates, wanted) }

  candidates = space.candidates
  prove every riser in wanted { is_at(candidates, index_of(candidates, riser), riser) }
  indexes = wanted.map(riser => index_of(candidates, riser))
  prove every i in 0..wanted.size {
    every j in 0..wanted.size { i == j or indexes[i] != indexes[j] }
  }

  layout = indexes.sorted()
  prove space.is_clear(layout)
}

// Says whether the layout has the wanted risers' sizes on their seats, in any order.
pub spec fn stands_for(layout: [Size], candidates: [Riser], wanted: [Riser]) -> Bool {
  layout.size == wanted.size and every riser in wanted {
    any index in layout { is_at(candidates, index, riser) }
  }
}

spec fn is_at(candidates: [Riser], index: Int, riser: Riser) -> Bool {
  candidates.get(index) is some(found) and found.seat == riser.seat and found.size == riser.size
}

spec fn index_of(candidates: List<Riser>, riser: Riser) -> Size {
  candidates.find_where(found => found.seat == riser.seat and found.size == riser.size) else 0
}
