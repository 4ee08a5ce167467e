// Which cells can draw molten metal from which.
part proofs/feed_paths

import ./grid { Cell, are_neighbors }
import ./thermal { Times, time_of }

// A cell can draw from a neighbor that doesn't freeze before it does.
pub spec fn draws_from(times: Times, cell: Cell, feeder: Cell) -> Bool {
  are_neighbors(cell, feeder) and time_of(times, cell) <= time_of(times, feeder)
}

// A claim about `any` plain list would only cover those short enough to fit in memory.
pub spec data Route { cells: List<Cell> }

pub spec fn is_feed_path(metal: Set<Cell>, times: Times, path: [Cell]) -> Bool {
  path.size > 0
    and (every cell in path { metal.has(cell) })
    and every i in 1..path.size { draws_from(times, path[i - 1], path[i]) }
}

pub spec fn has_path(metal: Set<Cell>, times: Times, cell: Cell, ends: [Cell]) -> Bool {
  any route: Route {
    path = route.cells
    is_feed_path(metal, times, path) and path[0] == cell and ends.has(path[path.size - 1])
  }
}

pub spec fn has_path_within(
  metal: Set<Cell>,
  times: Times,
  cell: Cell,
  ends: [Cell],
  steps: Int,
) -> Bool {
  any route: Route {
    path = route.cells
    is_feed_path(metal, times, path)
      and path[0] == cell
      and ends.has(path[path.size - 1])
      and path.size - 1 <= steps
  }
}

// Returns the cells that have a feed path to one of the sources. `steps_from` finds the same cells,
// but takes twice as long, and only a job with feeding limits needs its counts.
pub fn fed_from(metal: Set<Cell>, times: Times, sources: [Cell]) -> Set<Cell> {
  claim every cell: Cell { result.has(cell) == has_path(metal, times, cell, sources) }

  var waiting = sources.filter(cell => metal.has(cell))
  var fed = Set.of(waiting)
  prove every cell in fed { has_path(metal, times, cell, sources) } by {
    path_of_one(metal, times, cell, sources)
  }

  while waiting.pop() is some(feeder) {
    // Each cell found so far has a path, and the sources are among them.
    invariant every cell in fed { has_path(metal, times, cell, sources) }
    invariant every cell in waiting { fed.has(cell) }
    invariant every cell in sources {
      if metal.has(cell) { fed.has(cell) }
    }

    invariant every cell in fed { waiting.has(cell) or is_followed(metal, times, fed, cell) }

    neighbors = feeder.neighbors()
    for done, cell in neighbors {
      invariant fed.has(feeder)
      invariant every other in fed { has_path(metal, times, other, sources) }
      invariant every other in waiting { fed.has(other) }
      invariant every other in sources {
        if metal.has(other) { fed.has(other) }
      }

      invariant every other in fed {
        other == feeder or waiting.has(other) or is_followed(metal, times, fed, other)
      }

      invariant every other in neighbors[..done] {
        if metal.has(other) and draws_from(times, other, feeder) { fed.has(other) }
      }

      if metal.has(cell) and not fed.has(cell) and times.at(cell) <= times.at(feeder) {
        proof longer_path(metal, times, cell, sources)
        fed.add(cell)
        waiting.push(cell)
      }
    }
  }

  prove every cell: Cell {
    if has_path(metal, times, cell, sources) { fed.has(cell) }
  } by {
    none_is_missed(metal, times, fed, cell, sources)
  }

  fed
}

// Says whether `found` has just the cells that have a path, each with the fewest steps on one.
pub spec fn are_fewest_steps(
  metal: Set<Cell>,
  times: Times,
  ends: [Cell],
  found: Map<Cell, Int>,
) -> Bool {
  (every cell: Cell { found.has(cell) == has_path(metal, times, cell, ends) })
    and every cell: Cell {
      every steps: Int {
        has_path_within(metal, times, cell, ends, steps) == is_found_within(found, cell, steps)
      }
    }
}

pub spec fn is_found_within(found: Map<Cell, Int>, cell: Cell, steps: Int) -> Bool {
  found.get(cell) is some(fewest) and fewest <= steps
}

// Returns the fewest steps on a feed path to one of the sources, for each cell that has one.
pub fn steps_from(metal: Set<Cell>, times: Times, sources: [Cell]) -> Map<Cell, Int> {
  claim are_fewest_steps(metal, times, sources, result)

  var found = Map<Cell, Int>(), steps = 0
  var ring = Set.of(sources.filter(cell => metal.has(cell)))
  proof first_ring(metal, times, sources, found, ring)
  while not ring.is_empty() {
    invariant is_counted_to(metal, times, sources, found, ring, steps)

    spec before = found
    for cell in ring {
      invariant every other: Cell {
        is_done = ring.has(other) and not _rest.has(other)
        found.get(other) == if is_done { some(steps) } else { before.get(other) }
      }

      found[cell] = steps
    }

    var next = drawing_from(metal, times, ring)
    next.retain(cell => not found.has(cell))
    proof next_ring(metal, times, sources, before, ring, steps, found, next)
    ring = next
    steps += 1
  }

  proof none_is_shorter(metal, times, sources, found, ring, steps)
  found
}

// Returns the cells that draw from one of the feeders.
fn drawing_from(metal: Set<Cell>, times: Times, feeders: Set<Cell>) -> Set<Cell> {
  claim every cell: Cell {
    result.has(cell)
      == (metal.has(cell) and any feeder in feeders { draws_from(times, cell, feeder) })
  }

  var cells = Set<Cell>()
  for feeder in feeders {
    invariant every cell: Cell {
      cells.has(cell)
        == (metal.has(cell)
          and any other in feeders { not _rest.has(other) and draws_from(times, cell, other) })
    }

    cells.extend(
      feeder.neighbors().filter(cell => metal.has(cell) and times.at(cell) <= times.at(feeder))
    )
  }

  cells
}
