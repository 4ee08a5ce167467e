// Judges one layout of risers by the times that the model gave for it.
import ./feed_paths { fed_from, has_path }
import ./grid { Cell }
import ./job { Job }
import ./pour { Pour }
import ./riser { Riser }
import ./supply { Supply }
import ./thermal { Times, time_of }

pub spec fn feeds(metal: Set<Cell>, times: Times, riser: Riser, cell: Cell) -> Bool {
  has_path(metal, times, cell, riser.neck)
}

pub spec fn feeds_all(metal: Set<Cell>, times: Times, risers: [Riser], cells: Set<Cell>) -> Bool {
  every cell in cells {
    any riser in risers { feeds(metal, times, riser, cell) }
  }
}

// Says whether each riser freezes later than every cell that it feeds, by at least the margin.
pub spec fn keeps_margin(metal: Set<Cell>, times: Times, risers: [Riser], margin: F64) -> Bool {
  times.risers.size == risers.size and every index, riser in risers {
    every cell in metal {
      if feeds(metal, times, riser, cell) {
        times.risers[index] > time_of(times, cell)
          and times.risers[index] - time_of(times, cell) >= margin
      }
    }
  }
}

// Says whether the layout keeps the job's feeding limits, if it has any.
pub spec fn keeps_limits(job: Job, metal: Set<Cell>, times: Times, risers: List<Riser>) -> Bool {
  opaque
  limits = job.feeding else return true
  Pour { cell_mm: job.cell_mm, metal, risers, times }.keeps(limits)
}

pub data Trial {
  risers: List<Riser>,
  times: Times,
  cut_off: List<Cell>,
  supply: Supply? = none,  // This is none if the job has no feeding limits.
}

pub spec fn Trial.is_fully_fed(self) -> Bool {
  opaque
  @cut_off.is_empty() and if @supply is some(supply) { supply.is_enough() }
}

// A cell is unfed if it's cut off, too far or short. A plan has none.
pub fn Trial.unfed_count(self) -> Int {
  claim (result == 0) == @is_fully_fed()

  supply = @supply else return @cut_off.size
  @cut_off.size + supply.too_far.size + supply.short_count()
}

// A lower rank is better. It goes by the fewest cells unfed, and then by the fewest risers.
pub type Rank = (Int, Size)

pub fn Trial.rank(self) -> Rank { (@unfed_count(), @risers.size) }

pub spec fn Trial.leaves_out_none(self, cells: Set<Cell>) -> Bool {
  every cell in cells { not @cut_off.has(cell) }
}

// Says whether the cells that the trial calls cut off are exactly those that no riser feeds.
pub spec fn is_accurate(metal: Set<Cell>, trial: Trial) -> Bool {
  every cell: Cell {
    trial.cut_off.has(cell)
      == (metal.has(cell)
        and not any riser in trial.risers { feeds(metal, trial.times, riser, cell) })
  }
}

// Says whether the trial has zones just if the job has feeding limits, and they're the true ones.
pub spec fn has_true_supply(job: Job, metal: Set<Cell>, trial: Trial) -> Bool {
  opaque
  limits = job.feeding else return trial.supply is none
  pour = Pour { cell_mm: job.cell_mm, metal, risers: trial.risers, times: trial.times }
  trial.supply is some(supply) and supply.is_true_of(pour, limits)
}

// Returns none if a riser freezes too early. Such a riser would draw metal from the casting, so
// nothing that its layout seems to feed can be relied on.
pub fn Trial.judge(job: Job, metal: Set<Cell>, risers: [Riser], times: Times) -> Trial? {
  require times.risers.size == risers.size

  claim (result is not none) == keeps_margin(metal, times, risers, job.margin_seconds)
  claim if result is some(trial) { trial.risers == risers and identical(trial.times, times) }
  claim if result is some(trial) { is_accurate(metal, trial) }
  claim if result is some(trial) {
    every cells: Set<Cell> {
      if every cell in cells { metal.has(cell) } {
        trial.leaves_out_none(cells) == feeds_all(metal, times, risers, cells)
      }
    }
  }

  claim if result is some(trial) {
    trial.cut_off.is_empty() == feeds_all(metal, times, risers, metal)
  }

  claim if result is some(trial) { has_true_supply(job, metal, trial) }
  claim if result is some(trial) {
    trial.is_fully_fed()
      == (feeds_all(metal, times, risers, metal) and keeps_limits(job, metal, times, risers))
  }

  margin = job.margin_seconds
  var cut_off = metal.keys()
  for index, riser in risers {
    fed = fed_from(metal, times, riser.neck)
    seconds = times.risers[index]
    if not fed.all(cell => outlasts(seconds, times.at(cell), margin)) {
      // Naming the cell that shows it keeps the proof quick.
      prove any cell in metal {
        feeds(metal, times, risers[index], cell)
          and not outlasts(times.risers[index], time_of(times, cell), margin)
      }

      return none
    }

    cut_off.retain(cell => not fed.has(cell))
  }

  prove if not cut_off.is_empty() { cut_off.has(cut_off[0]) and metal.has(cut_off[0]) }
  supply = job.feeding.map(limits => Supply.of(limits, job.cell_mm, metal, risers, times))
  Trial { risers, times, cut_off, supply }
}

// Even with a margin of 0, a tie isn't later.
fn outlasts(riser_seconds: F64, cell_seconds: F64, margin: F64) -> Bool {
  riser_seconds > cell_seconds and riser_seconds - cell_seconds >= margin
}
