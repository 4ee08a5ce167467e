// Simulates any existing risers, and then each layout that the search proposes, until one feeds the
// whole casting.
import ./casting { Casting }
import ./existing { Verdict, are_existing }
import ./findings { Findings, is_region }
import ./grid { Cell }
import ./job { Job }
import ./riser {
  Riser, are_alike, clear_each_other, fits, has_low_riser, is_allowed_layout, is_top_of_part,
  missed_top, reaches_top, sits_on,
}
import ./search { Search }
import ./space { is_among_tried, names }
import ./thermal { Mesh, Thermal, Times, time_of }
import ./trial { Trial, feeds, feeds_all, has_true_supply, is_accurate, keeps_limits, keeps_margin }

const progress_interval = 100

pub type Outcome = planned(Trial) | stuck(NoPlan)

pub data NoPlan {
  findings: Findings,
  simulation_count: Size,
  has_swept: Bool,       // Every allowed layout was tried.
  has_candidates: Bool,  // Some riser fits on an allowed cell.
  missed_top_mm: Int?,   // The part's height, if a riser was left out just for that.
}

// There's a verdict just if the job has existing risers.
pub data Answer { outcome: Outcome, verdict: Verdict? }

spec fn was_simulated(trial: Trial) -> Bool {
  any Thermal.simulate(_, _, risers) returned times {
    risers == trial.risers and identical(times, trial.times)
  }
}

spec fn was_tried(wanted: [Riser]) -> Bool {
  any Thermal.simulate(_, _, risers) returned _ { are_alike(risers, wanted) }
}

spec fn is_plan(job: Job, casting: Casting, risers: List<Riser>, times: Times) -> Bool {
  keeps_margin(casting.cells, times, risers, job.margin_seconds)
    and feeds_all(casting.cells, times, risers, casting.cells)
    and keeps_limits(job, casting.cells, times, risers)
}

// Says whether one simulation fed all of these cells, with each of its risers keeping the margin.
spec fn was_fed(job: Job, casting: Casting, cells: Set<Cell>) -> Bool {
  any Thermal.simulate(_, _, risers) returned times {
    keeps_margin(casting.cells, times, risers, job.margin_seconds)
      and feeds_all(casting.cells, times, risers, cells)
  }
}

spec fn knows_what_was_fed(job: Job, casting: Casting, findings: Findings) -> Bool {
  every cells: Set<Cell> {
    if is_region(casting.cells.keys(), cells) {
      findings.has_fed(cells) == was_fed(job, casting, cells)
    }
  }
}

// Says whether the verdict is what a simulation of just these risers showed.
spec fn is_true_verdict(job: Job, casting: Casting, existing: [Riser], verdict: Verdict) -> Bool {
  any Thermal.simulate(_, _, risers) returned times {
    risers == existing
      and (verdict is :kept) == is_plan(job, casting, risers, times)
      and (verdict is :missed_margin)
        == not keeps_margin(casting.cells, times, risers, job.margin_seconds)
  }
}

pub fn plan(
  job: Job,
  casting: Casting,
  mesh: Mesh,
  sweep_limit: Size,
  existing: [Riser],
) -> Answer {
  proved require are_existing(job, existing), is_allowed_layout(job, casting, existing)

  // The existing risers are simulated first.
  claim before Thermal.simulate(_, _, risers) {
    Thermal.simulate.calls.size > 0 or are_existing(job, risers)
  }

  // No simulation follows one that shows a plan, so existing risers that make one are the answer.
  claim before Thermal.simulate(_, _, _) {
    every Thermal.simulate(_, _, risers) returned times { not is_plan(job, casting, risers, times) }
  }

  claim (result.verdict is none) == job.existing_risers.is_empty()
  claim if result.verdict is some(verdict) { is_true_verdict(job, casting, existing, verdict) }
  claim (result.verdict == :kept)
    == (result.outcome is :planned(_) and Thermal.simulate.calls.size == 1)

  // They're said to be kept only if the plan has none moved, resized, dropped or added.
  claim if result.verdict == :kept {
    result.outcome is :planned(trial) and are_existing(job, trial.risers)
  }

  // No cell is cut off, and each riser outlasts all that it feeds by the margin.
  claim if result.outcome is :planned(trial) {
    every cell in casting.cells {
      any riser in trial.risers { feeds(casting.cells, trial.times, riser, cell) }
    }
  }

  claim if result.outcome is :planned(trial) {
    keeps_margin(casting.cells, trial.times, trial.risers, job.margin_seconds)
  }

  // With feeding limits, each cell is in just one zone and within the distance, and none is short.
  claim if result.outcome is :planned(trial) {
    keeps_limits(job, casting.cells, trial.times, trial.risers)
  }

  // The zones that the report is given, and the cells that are too far, are the true ones.
  claim if result.outcome is :planned(trial) { has_true_supply(job, casting.cells, trial) }
  claim if result.outcome is :stuck(no_plan) {
    has_true_supply(job, casting.cells, no_plan.findings.best)
  }

  // The last metal to freeze is never in the casting, where it would leave a cavity.
  claim if result.outcome is :planned(trial) {
    every cell in casting.cells {
      any seconds in trial.times.risers { seconds > time_of(trial.times, cell) }
    }
  }

  // The risers are within the limit, and touch only allowed cells.
  claim if result.outcome is :planned(trial) { trial.risers.size <= job.max_risers }
  claim if result.outcome is :planned(trial) {
    every riser in trial.risers { sits_on(casting.allowed, riser) }
  }

  // Each is one of the job's sizes and clears the part, and its neck is the cells right under it.
  claim if result.outcome is :planned(trial) {
    every riser in trial.risers { fits(job, casting, riser) }
  }

  claim if result.outcome is :planned(trial) { clear_each_other(trial.risers, job.cell_mm) }

  // No metal stands above a riser, where it would drain into it.
  claim if result.outcome is :planned(trial) {
    every riser in trial.risers { reaches_top(job, casting, riser.seat, riser.size) }
  }

  claim if result.outcome is :stuck(no_plan) {
    every riser in no_plan.findings.best.risers {
      reaches_top(job, casting, riser.seat, riser.size)
    }
  }

  // Each simulation is of this mesh, with a layout that the job allows.
  claim before Thermal.simulate(simulated, window, risers) {
    identical(simulated, mesh)
      and window == casting.window
      and is_allowed_layout(job, casting, risers)
  }

  // The times are those of the latest simulation, which had just these risers.
  claim if result.outcome is :planned(trial) {
    last Thermal.simulate(_, _, risers) returned times
      and risers == trial.risers
      and identical(times, trial.times)
  }

  claim if result.outcome is :stuck(no_plan) { is_accurate(casting.cells, no_plan.findings.best) }

  // With no plan, the best layout still keeps every rule but the first, on its own simulation.
  claim if result.outcome is :stuck(no_plan) {
    is_allowed_layout(job, casting, no_plan.findings.best.risers)
      and keeps_margin(
        casting.cells, no_plan.findings.best.times, no_plan.findings.best.risers,
        job.margin_seconds,
      )
      and was_simulated(no_plan.findings.best)
  }

  claim if result.outcome is :stuck(no_plan) { not no_plan.findings.best.has_no_fault() }

  // The search never passes over a plan, and after a sweep it has simulated every allowed layout.
  claim if result.outcome is :stuck(_) {
    every Thermal.simulate(_, _, risers) returned times { not is_plan(job, casting, risers, times) }
  }

  claim if result.outcome is :stuck(no_plan) and no_plan.has_swept {
    every wanted: List<Riser> {
      if is_allowed_layout(job, casting, wanted) { was_tried(wanted) }
    }
  }

  // It doesn't give up on untried layouts until it has used all the simulations that it was given.
  claim if result.outcome is :stuck(no_plan) {
    no_plan.has_swept or Thermal.simulate.calls.size > sweep_limit
  }

  // Even with no sweep, each riser that fits has been simulated by itself, where no other riser
  // could spoil what it feeds.
  claim if result.outcome is :stuck(_) {
    every wanted: List<Riser> {
      if wanted.size == 1 and is_allowed_layout(job, casting, wanted) { was_tried(wanted) }
    }
  }

  // The report is told the part's height just if a riser was left out only for being too low.
  claim if result.outcome is :stuck(no_plan) {
    (no_plan.missed_top_mm is not none) == has_low_riser(job, casting)
      and if no_plan.missed_top_mm is some(top_mm) { is_top_of_part(job, casting, top_mm) }
  }

  claim if result.outcome is :stuck(no_plan) {
    no_plan.simulation_count == Thermal.simulate.calls.size
  }

  // A hot spot counts as reached just if some simulation fed it.
  claim if result.outcome is :stuck(no_plan) { knows_what_was_fed(job, casting, no_plan.findings) }

  as_given = if existing.is_empty() { none } else { simulate(job, casting, mesh, existing) }
  verdict = if existing.is_empty() { none } else { some(Verdict.on(as_given)) }
  if as_given is some(trial) and verdict == :kept {
    return Answer { outcome: :planned(trial), verdict }
  }

  bare = simulate(job, casting, mesh, []) else panic("with no risers, none can freeze too early")

  // With no risers, any one cell is cut off.
  prove bare.cut_off.has(casting.cells.keys()[0])
  prove every cells: Set<Cell> {
    cells.is_empty() or not feeds_all(casting.cells, bare.times, bare.risers, cells)
  }

  var search = Search.new(job, casting, sweep_limit, bare)
  var findings = Findings.new(casting.cells, bare)
  if not existing.is_empty() { search.count_as_proposed(existing) }
  if as_given is some(trial) {
    search.learn(trial)
    if findings.add(trial) { log_progress(job, search.tried_count(), findings) }
  }

  while search.propose() is some(risers) {
    invariant every layout in search.tried {
      any Thermal.simulate(_, _, simulated) returned _ {
        names(layout, search.space.candidates, simulated)
      }
    }

    // The best layout is always one that was simulated and judged.
    invariant is_allowed_layout(job, casting, findings.best.risers)
      and keeps_margin(casting.cells, findings.best.times, findings.best.risers, job.margin_seconds)
      and was_simulated(findings.best)

    // Saying what it leaves cut off keeps the proof quick.
    invariant is_accurate(casting.cells, findings.best), not findings.best.has_no_fault()
    invariant has_true_supply(job, casting.cells, findings.best)

    invariant knows_what_was_fed(job, casting, findings)
    invariant search.tried.size == Thermal.simulate.calls.size
    invariant every Thermal.simulate(_, _, simulated) returned times {
      not is_plan(job, casting, simulated, times)
    }

    var is_better = false
    if simulate(job, casting, mesh, risers) is some(trial) {
      if trial.fault_count() == 0 { return Answer { outcome: :planned(trial), verdict } }
      search.learn(trial)
      is_better = findings.add(trial)
    }

    if is_better or search.tried_count() % progress_interval == 0 {
      log_progress(job, search.tried_count(), findings)
    }
  }

  has_swept = search.has_swept()
  prove every wanted: List<Riser> {
    if (has_swept or wanted.size == 1) and is_allowed_layout(job, casting, wanted) {
      was_tried(wanted)
    }
  } by {
    is_among_tried(job, casting, search.space, search.tried, wanted)
  }

  no_plan = NoPlan {
    findings,
    simulation_count: search.tried_count(),
    has_swept,
    has_candidates: not search.space.candidates.is_empty(),
    missed_top_mm: missed_top(job, casting),
  }

  Answer { outcome: :stuck(no_plan), verdict }
}

fn log_progress(job: Job, runs: Size, findings: Findings) {
  (left, total) = (findings.best.fault_count(), findings.cells.size)
  if job.feeding is none {
    Log.line("simulation {runs}: {left} of {total} cells cut off")
  } else {
    Log.line("simulation {runs}: {left} of {total} cells cut off, too far or short")
  }
}

fn simulate(job: Job, casting: Casting, mesh: Mesh, risers: [Riser]) -> Trial? {
  Trial.judge(job, casting.cells, risers, mesh.simulate(casting.window, risers))
}
