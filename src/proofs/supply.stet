// Why the links give the zones that the rules do.
part of supply

// Says whether there's a true link for each of these cells that has a path, in order, and no other.
spec fn are_links_of(pour: Pour, cells: [Cell], links: [Link]) -> Bool {
  (every link in links { link.is_true_of(pour) })
    and links.map(link => link.cell) == cells.filter(cell => pour.has_path(cell))
}

// Says whether the link is to the riser that `steps` puts first, of those before `end`.
spec fn is_best_of(
  cell_mm: Length,
  risers: [Riser],
  steps: [Map<Cell, Int>],
  cell: Cell,
  best: Link?,
  end: Int,
) -> Bool {
  if not (end <= risers.size and steps.size == risers.size) { return false }
  link = best else return every index in 0..end { not steps[index].has(cell) }
  link.cell == cell
    and link.riser < end
    and steps[link.riser].get(cell) is some(fewest)
    and link.distance_mm == fewest * cell_mm
    and every index in 0..end {
      if index != link.riser and steps[index].get(cell) is some(count) {
        link.distance_mm < count * cell_mm
          or (link.distance_mm == count * cell_mm
            and wins_tie(risers[link.riser], risers[index], link.riser < index))
      }
    }
}

proof fn fewest_steps_is_nearest(pour: Pour, steps: [Map<Cell, Int>], cell: Cell, best: Link?) {
  require is_best_of(pour.cell_mm, pour.risers, steps, cell, best, steps.size)
  require every index, riser in pour.risers {
    are_fewest_steps(pour.metal, pour.times, riser.neck, steps[index])
  }

  claim pour.has_path(cell) == (best is not none)
  claim if best is some(link) { link.cell == cell and link.is_true_of(pour) }

  prove every index, riser in pour.risers {
    every distance_mm: Int {
      pour.is_within(cell, riser, distance_mm)
        == (steps[index].get(cell) is some(count) and count * pour.cell_mm <= distance_mm)
    }
  } by {
    steps_in_millimeters(pour, riser, steps[index], cell)
  }
}

proof fn steps_in_millimeters(pour: Pour, riser: Riser, steps: Map<Cell, Int>, cell: Cell) {
  require are_fewest_steps(pour.metal, pour.times, riser.neck, steps)
  claim every distance_mm: Int {
    pour.is_within(cell, riser, distance_mm)
      == (steps.get(cell) is some(count) and count * pour.cell_mm <= distance_mm)
  }

  if steps.get(cell) is some(count) {
    prove has_path_within(pour.metal, pour.times, cell, riser.neck, count)
  }
}

// A true link settles which zone its cell is in, and whether it's too far.
proof fn link_decides(pour: Pour, limits: Feeding, link: Link) {
  require link.is_true_of(pour)
  claim pour.is_too_far(limits, link.cell) == (link.distance_mm > limits.distance_mm)
  claim pour.is_supplied(limits, link.cell) == (link.distance_mm <= limits.distance_mm)
  claim every index: Int {
    pour.is_in_zone(limits, link.cell, index)
      == (link.riser == index and link.distance_mm <= limits.distance_mm)
  }
}

proof fn counts_too_far(pour: Pour, limits: Feeding, cells: [Cell], links: [Link]) {
  require are_links_of(pour, cells, links)
  claim every link in links {
    pour.is_too_far(limits, link.cell) == (link.distance_mm > limits.distance_mm)
  }

  claim every cell in cells { not pour.has_path(cell) or has_cell(links, cell) }
  claim links.count(link => link.distance_mm > limits.distance_mm)
    == cells.count(cell => pour.is_too_far(limits, cell))
}

proof fn counts_zone(pour: Pour, limits: Feeding, cells: [Cell], links: [Link], index: Int) {
  require are_links_of(pour, cells, links)
  claim every link in links {
    pour.is_in_zone(limits, link.cell, index)
      == (link.riser == index and link.distance_mm <= limits.distance_mm)
  }

  claim links.count(link => link.riser == index and link.distance_mm <= limits.distance_mm)
    == cells.count(cell => pour.is_in_zone(limits, cell, index))
}

proof fn enough_keeps_limits(pour: Pour, limits: Feeding, links: [Link], supply: Supply) {
  require are_links_of(pour, pour.metal.keys(), links), supply.is_true_of(pour, limits)
  claim pour.keeps(limits)
    == (supply.is_enough() and every cell in pour.metal { pour.has_path(cell) })

  prove every link in links {
    pour.is_supplied(limits, link.cell) == not pour.is_too_far(limits, link.cell)
  } by {
    link_decides(pour, limits, link)
  }

  prove every cell in pour.metal {
    pour.is_supplied(limits, cell) == (pour.has_path(cell) and not pour.is_too_far(limits, cell))
  }

  count_range(pour.metal.keys(), cell => pour.is_too_far(limits, cell))
}
