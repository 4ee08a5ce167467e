// Why `fed_from` and `steps_from` find just the cells that have a path, and the steps are the
// fewest.
part of feed_paths

pub proof fn path_of_one(metal: Set<Cell>, times: Times, cell: Cell, ends: [Cell]) {
  require metal.has(cell), ends.has(cell)
  claim has_path_within(metal, times, cell, ends, 0)

  prove is_feed_path(metal, times, Route { cells: [cell] }.cells)
}

// A cell has the paths of each feeder that it draws from, with one more step.
proof fn longer_path(metal: Set<Cell>, times: Times, cell: Cell, ends: [Cell]) {
  require metal.has(cell)
  claim every feeder: Cell {
    if draws_from(times, cell, feeder) and has_path(metal, times, feeder, ends) {
      has_path(metal, times, cell, ends)
    }
  }

  claim every feeder: Cell {
    every steps: Int {
      if draws_from(times, cell, feeder) and has_path_within(metal, times, feeder, ends, steps) {
        has_path_within(metal, times, cell, ends, steps + 1)
      }
    }
  }

  prove every route: Route {
    path = route.cells
    if is_feed_path(metal, times, path) and draws_from(times, cell, path[0]) {
      is_feed_path(metal, times, Route { cells: [cell] + path }.cells)
    }
  }
}

// Says whether every cell that draws from this feeder has been found.
spec fn is_followed(metal: Set<Cell>, times: Times, fed: Set<Cell>, feeder: Cell) -> Bool {
  every cell: Cell {
    if metal.has(cell) and draws_from(times, cell, feeder) { fed.has(cell) }
  }
}

proof fn none_is_missed(metal: Set<Cell>, times: Times, fed: Set<Cell>, cell: Cell, ends: [Cell]) {
  require every end in ends {
    if metal.has(end) { fed.has(end) }
  }

  require every feeder in fed { is_followed(metal, times, fed, feeder) }
  claim if has_path(metal, times, cell, ends) { fed.has(cell) }

  // Going back along a path from its end, each cell draws from one that has been found.
  prove every route: Route {
    path = route.cells
    if is_feed_path(metal, times, path) and fed.has(path[path.size - 1]) { fed.has(path[0]) }
  }
}

// Says whether `found` has the cells that are under so many steps away, and `ring` those at just
// that.
spec fn is_counted_to(
  metal: Set<Cell>,
  times: Times,
  ends: [Cell],
  found: Map<Cell, Int>,
  ring: Set<Cell>,
  steps: Int,
) -> Bool {
  opaque
  steps >= 0
    and (every cell, n in found { n < steps and has_path_within(metal, times, cell, ends, n) })
    and (every cell in ring {
      not found.has(cell) and has_path_within(metal, times, cell, ends, steps)
    })
    and (every end in ends { not metal.has(end) or is_met(found, ring, steps, end, 0) })
    and every feeder, n in found {
      every cell in metal {
        if draws_from(times, cell, feeder) { is_met(found, ring, steps, cell, n + 1) }
      }
    }
}

spec fn is_met(found: Map<Cell, Int>, ring: Set<Cell>, steps: Int, cell: Cell, most: Int) -> Bool {
  is_found_within(found, cell, most) or (ring.has(cell) and steps <= most)
}

proof fn first_ring(
  metal: Set<Cell>,
  times: Times,
  ends: [Cell],
  found: Map<Cell, Int>,
  ring: Set<Cell>,
) {
  require found.is_empty(),
    every cell: Cell { ring.has(cell) == (metal.has(cell) and ends.has(cell)) }
  claim is_counted_to(metal, times, ends, found, ring, 0)

  prove every cell in ring { has_path_within(metal, times, cell, ends, 0) } by {
    path_of_one(metal, times, cell, ends)
  }
}

proof fn next_ring(
  metal: Set<Cell>,
  times: Times,
  ends: [Cell],
  before: Map<Cell, Int>,
  ring: Set<Cell>,
  steps: Int,
  found: Map<Cell, Int>,
  next: Set<Cell>,
) {
  require is_counted_to(metal, times, ends, before, ring, steps)
  require every cell: Cell {
    found.get(cell) == if ring.has(cell) { some(steps) } else { before.get(cell) }
  }

  require every cell: Cell {
    next.has(cell)
      == (not found.has(cell)
        and metal.has(cell)
        and any feeder in ring { draws_from(times, cell, feeder) })
  }

  claim is_counted_to(metal, times, ends, found, next, steps + 1)

  prove every cell in next { has_path_within(metal, times, cell, ends, steps + 1) } by {
    longer_path(metal, times, cell, ends)
  }
}

// Says whether the ends are at 0, and no cell is over a step farther than one that it draws from.
spec fn has_no_shortcut(
  metal: Set<Cell>,
  times: Times,
  ends: [Cell],
  found: Map<Cell, Int>,
) -> Bool {
  (every end in ends { not metal.has(end) or is_found_within(found, end, 0) })
    and every feeder, steps in found {
      every cell in metal {
        if draws_from(times, cell, feeder) { is_found_within(found, cell, steps + 1) }
      }
    }
}

proof fn none_is_shorter(
  metal: Set<Cell>,
  times: Times,
  ends: [Cell],
  found: Map<Cell, Int>,
  ring: Set<Cell>,
  steps: Int,
) {
  require is_counted_to(metal, times, ends, found, ring, steps), ring.is_empty()
  claim are_fewest_steps(metal, times, ends, found)

  prove every route: Route {
    path = route.cells
    if is_feed_path(metal, times, path) and ends.has(path[path.size - 1]) {
      is_found_within(found, path[0], path.size - 1)
    }
  } by {
    along_path(metal, times, ends, found, route.cells, 0)
  }
}

proof fn along_path(
  metal: Set<Cell>,
  times: Times,
  ends: [Cell],
  found: Map<Cell, Int>,
  path: [Cell],
  at: Int,
) {
  require has_no_shortcut(metal, times, ends, found), at >= 0
  claim if at < path.size and is_feed_path(metal, times, path) and ends.has(path[path.size - 1]) {
    is_found_within(found, path[at], path.size - 1 - at)
  }

  if at < path.size - 1 { along_path(metal, times, ends, found, path, at + 1) }
}
