// What the trials have shown so far, for the progress lines and for a report of no plan.
import ./feed_paths
import ./grid { Cell }
import ./hot_spot
import ./trial { Trial }

pub type Findings {
  pub readonly best: Trial,
  pub readonly cells: List<Cell>,
  fed_masks: Set<List<Bool>> = Set(),  // Each says which of `cells` some trial fed.
}
  claim every mask in @fed_masks { mask.size == @cells.size }

// Says whether one of the trials that were added fed all of these cells.
pub spec fn Findings.has_fed(self, wanted: Set<Cell>) -> Bool {
  opaque
  any mask in @fed_masks { covers(mask, @cells, wanted) }
}

// Says whether these are one or more of the casting's cells.
pub spec fn is_region(cells: [Cell], wanted: Set<Cell>) -> Bool {
  not wanted.is_empty() and every cell in wanted { cells.has(cell) }
}

spec fn covers(mask: [Bool], cells: [Cell], wanted: Set<Cell>) -> Bool {
  every index, cell in cells { not wanted.has(cell) or mask.get(index) == true }
}

// `bare` is the trial with no risers.
pub fn Findings.new(metal: Set<Cell>, take bare: Trial) -> Findings {
  claim every wanted: Set<Cell> { not result.has_fed(wanted) }

  Findings { best: bare, cells: metal.keys() }
}

// Returns true if the trial is the new best. A tie goes to the earlier one.
pub fn Findings.add(edit self, take trial: Trial) -> Bool {
  claim identical(@best, if result { trial } else { old @best })
  claim every wanted: Set<Cell> {
    if is_region(@cells, wanted) {
      @has_fed(wanted) == ((old self).has_fed(wanted) or trial.leaves_out_none(wanted))
    }
  }

  cut_off = Set.of(trial.cut_off)
  @fed_masks.add(@cells.map(cell => not cut_off.has(cell)))

  if trial.rank() >= @best.rank() { return false }
  @best = trial
  true
}

// Says whether any one trial fed the whole hot spot. Its peak alone wouldn't do, since a riser
// nearby can shift a peak by a cell and leave it cut off.
pub fn Findings.has_reached(self, spot: hot_spot.HotSpot) -> Bool {
  claim result == @has_fed(spot.cells)

  is_in_spot = @cells.map(cell => spot.cells.has(cell))
  @fed_masks.any(is_fed => every index, is_in in is_in_spot { is_fed[index] or not is_in })
}
