// Groups the cells that are cut off by where they freeze last.
import ./feed_paths { fed_from, path_of_one }
import ./grid { Cell }
import ./thermal { Times }

// The cells that freeze toward one peak, and not toward a riser.
pub data HotSpot { peak: Cell, cells: Set<Cell> }

// Says whether the hot spot has its peak, and no cells but these.
pub spec fn HotSpot.is_among(self, cells: [Cell]) -> Bool {
  @cells.has(@peak) and every cell in @cells { cells.has(cell) }
}

// Divides the cells that are cut off among their peaks, with the last to freeze first. A cell that
// has a path to several goes with the first of them.
pub fn hot_spots(cut_off: [Cell], times: Times) -> List<HotSpot> {
  claim every spot in result { spot.is_among(cut_off) }
  claim every cell in cut_off {
    any spot in result { spot.cells.has(cell) }
  }

  var left = Set.of(cut_off), spots = List<HotSpot>()
  latest_first = cut_off.sorted_by(cell => -times.at(cell))
  for done, peak in latest_first {
    invariant every cell in left { cut_off.has(cell) }
    invariant every spot in spots { spot.is_among(cut_off) }
    invariant every cell in cut_off {
      left.has(cell) or any spot in spots { spot.cells.has(cell) }
    }

    invariant every cell in latest_first[..done] { not left.has(cell) }

    if not left.has(peak) { continue }
    proof path_of_one(left, times, peak, [peak])
    cells = fed_from(left, times, [peak])
    spec was_left = left
    for cell in cells {
      invariant every other: Cell {
        left.has(other) == (was_left.has(other) and (_rest.has(other) or not cells.has(other)))
      }

      left.swap_remove(cell)
    }

    prove cells.has(peak)
    spots.push(HotSpot { peak, cells })
  }

  spots
}
