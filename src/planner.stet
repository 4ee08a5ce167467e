// Simulates any existing risers, and then each layout that the search proposes, until one feeds the
// whole casting.
import ./casting { Casting }
import ./existing { Verdict, are_existing }
import ./findings { Findings, is_region }
import ./grid { Cell }
import ./job { Job }
import ./riser {
  Riser, are_alike, fits, has_low_riser, is_allowed_layout, is_top_of_part, missed_top,
}
import ./search { Search }
import ./space { is_among_tried, names }
import ./thermal { Mesh, Thermal, Times, time_of }
import ./trial { Trial, feeds, feeds_all, has_true_supply, is_accurate, keeps_limits, keeps_margin }

const progress_interval = 100

pub type Outcome = planned(Trial) | stuck(NoPlan)

pub data NoPlan {
  findings: Findings,
  simulation_count: Size,
  has_swept: Bool,       // Every allowed layout was tried.
  has_candidates: Bool,  // Some riser fits on an allowed cell.
  missed_top_mm: Int?,   // The part's height, if a riser was left out just for that.
}

// There's a verdict just if the job has existing risers.
pub data Answer { outcome: Outcome, verdict: Verdict? }

pub fn plan(
  job: Job,
  casting: Casting,
  mesh: Mesh,
  sweep_limit: Size,
  existing: [Riser],
) -> Answer {
  proved require are_existing(job, existing), is_allowed_layout(job, casting, existing)

  // These are SPEC.md's four rules for a plan.
  // 1. Every cell has a path to a riser, along which the freezing times never decrease.
  claim if result.outcome is :planned(trial) {
    every cell in casting.cells {
      any riser in trial.risers { feeds(casting.cells, trial.times, riser, cell) }
    }
  }

  // 2. Each riser freezes later than every cell that it feeds, by at least the margin.
  claim if result.outcome is :planned(trial) {
    keeps_margin(casting.cells, trial.times, trial.risers, job.margin_seconds)
  }

  // 3. The risers sit only on allowed cells, and there are no more than the limit.
  claim if result.outcome is :planned(trial) { is_allowed_layout(job, casting, trial.risers) }

  // 4. The times are those of the latest simulation, which had just these risers.
  claim if result.outcome is :planned(trial) {
    last Thermal.simulate(_, _, risers) returned times
      and risers == trial.risers
      and identical(times, trial.times)
  }

  // A plan also keeps any feeding limits, and the zones that the report is given are the true ones.
  claim if result.outcome is :planned(trial) {
    keeps_limits(job, casting.cells, trial.times, trial.risers)
      and has_true_supply(job, casting.cells, trial)
  }

  // In a plan, the last metal to freeze is never in the casting, where it would leave a cavity.
  claim if result.outcome is :planned(trial) {
    every cell in casting.cells {
      any seconds in trial.times.risers { seconds > time_of(trial.times, cell) }
    }
  }

  // With no plan, it passed over none and didn't give up too soon, and its findings are true.
  claim if result.outcome is :stuck(no_plan) {
    has_seen_no_plan(job, casting)
      and has_tried_enough(job, casting, sweep_limit, no_plan.has_swept)
      and no_plan.is_true_of(job, casting)
  }

  // With a plan or without, the verdict on any existing risers is true.
  claim result.has_true_verdict(job, casting, existing)

  // Each simulation is of this mesh, with a layout that the job allows. The existing risers come
  // first, and nothing follows a simulation that shows a plan.
  claim before Thermal.simulate(simulated, window, risers) {
    identical(simulated, mesh)
      and window == casting.window
      and is_allowed_layout(job, casting, risers)
      and (Thermal.simulate.calls.size > 0 or are_existing(job, risers))
      and has_seen_no_plan(job, casting)
  }

  as_given = if existing.is_empty() { none } else { simulate(job, casting, mesh, existing) }
  verdict = if existing.is_empty() { none } else { some(Verdict.on(as_given)) }
  if as_given is some(trial) and verdict == :kept {
    return Answer { outcome: :planned(trial), verdict }
  }

  bare = simulate(job, casting, mesh, []) else panic("with no risers, none can freeze too early")

  // With no risers, any one cell is cut off.
  prove bare.cut_off.has(casting.cells.keys()[0])
  prove every cells: Set<Cell> {
    cells.is_empty() or not feeds_all(casting.cells, bare.times, bare.risers, cells)
  }

  var search = Search.new(job, casting, sweep_limit, bare)
  var findings = Findings.new(casting.cells, bare)
  if not existing.is_empty() { search.count_as_proposed(existing) }
  if as_given is some(trial) {
    search.learn(trial)
    if findings.add(trial) { log_progress(job, search.tried_count(), findings) }
  }

  while search.propose() is some(risers) {
    invariant every layout in search.tried {
      any Thermal.simulate(_, _, simulated) returned _ {
        names(layout, search.space.candidates, simulated)
      }
    }

    invariant can_be_best(job, casting, findings.best)
    invariant knows_what_was_fed(job, casting, findings)
    invariant search.tried.size == Thermal.simulate.calls.size
    invariant has_seen_no_plan(job, casting)

    var is_better = false
    if simulate(job, casting, mesh, risers) is some(trial) {
      if trial.unfed_count() == 0 { return Answer { outcome: :planned(trial), verdict } }
      search.learn(trial)
      is_better = findings.add(trial)
    }

    if is_better or search.tried_count() % progress_interval == 0 {
      log_progress(job, search.tried_count(), findings)
    }
  }

  has_swept = search.has_swept()
  prove every wanted: List<Riser> {
    if (has_swept or wanted.size == 1) and is_allowed_layout(job, casting, wanted) {
      was_tried(wanted)
    }
  } by {
    is_among_tried(job, casting, search.space, search.tried, wanted)
  }

  no_plan = NoPlan {
    findings,
    simulation_count: search.tried_count(),
    has_swept,
    has_candidates: not search.space.candidates.is_empty(),
    missed_top_mm: missed_top(job, casting),
  }

  Answer { outcome: :stuck(no_plan), verdict }
}

fn log_progress(job: Job, runs: Size, findings: Findings) {
  (left, total) = (findings.best.unfed_count(), findings.cells.size)
  if job.feeding is none {
    Log.line("simulation {runs}: {left} of {total} cells cut off")
  } else {
    Log.line("simulation {runs}: {left} of {total} cells cut off, too far or short")
  }
}

fn simulate(job: Job, casting: Casting, mesh: Mesh, risers: [Riser]) -> Trial? {
  Trial.judge(job, casting.cells, risers, mesh.simulate(casting.window, risers))
}

// The rest of this file defines the terms in `plan`'s claims.

spec fn is_plan(job: Job, casting: Casting, risers: List<Riser>, times: Times) -> Bool {
  keeps_margin(casting.cells, times, risers, job.margin_seconds)
    and feeds_all(casting.cells, times, risers, casting.cells)
    and keeps_limits(job, casting.cells, times, risers)
}

spec fn has_seen_no_plan(job: Job, casting: Casting) -> Bool {
  every Thermal.simulate(_, _, risers) returned times { not is_plan(job, casting, risers, times) }
}

// After a full sweep, every allowed layout has been simulated, and otherwise more than the limit
// have. Either way, each riser that fits has been simulated by itself, where no other could spoil
// it.
spec fn has_tried_enough(job: Job, casting: Casting, sweep_limit: Size, has_swept: Bool) -> Bool {
  (has_swept or Thermal.simulate.calls.size > sweep_limit) and every wanted: List<Riser> {
    if (has_swept or wanted.size == 1) and is_allowed_layout(job, casting, wanted) {
      was_tried(wanted)
    }
  }
}

spec fn was_tried(wanted: [Riser]) -> Bool {
  any Thermal.simulate(_, _, risers) returned _ { are_alike(risers, wanted) }
}

spec fn NoPlan.is_true_of(self, job: Job, casting: Casting) -> Bool {
  can_be_best(job, casting, @findings.best)
    and knows_what_was_fed(job, casting, @findings)
    and @simulation_count == Thermal.simulate.calls.size
    and (@has_candidates or every riser: Riser { not fits(job, casting, riser) })
    and (@missed_top_mm is not none) == has_low_riser(job, casting)
    and if @missed_top_mm is some(top_mm) { is_top_of_part(job, casting, top_mm) }
}

// The best layout is allowed, and keeps the margin on a simulation of its own. It leaves some cells
// unfed, and says truly which. This doesn't say that no other layout did better.
spec fn can_be_best(job: Job, casting: Casting, best: Trial) -> Bool {
  is_allowed_layout(job, casting, best.risers)
    and keeps_margin(casting.cells, best.times, best.risers, job.margin_seconds)
    and was_simulated(best)
    and not best.is_fully_fed()
    and is_accurate(casting.cells, best)
    and has_true_supply(job, casting.cells, best)
}

spec fn was_simulated(trial: Trial) -> Bool {
  any Thermal.simulate(_, _, risers) returned times {
    risers == trial.risers and identical(times, trial.times)
  }
}

// A hot spot counts as reached just if some simulation fed it.
spec fn knows_what_was_fed(job: Job, casting: Casting, findings: Findings) -> Bool {
  every cells: Set<Cell> {
    if is_region(casting.cells.keys(), cells) {
      findings.has_fed(cells) == was_fed(job, casting, cells)
    }
  }
}

// Says whether one simulation fed all of these cells, with each of its risers keeping the margin.
spec fn was_fed(job: Job, casting: Casting, cells: Set<Cell>) -> Bool {
  any Thermal.simulate(_, _, risers) returned times {
    keeps_margin(casting.cells, times, risers, job.margin_seconds)
      and feeds_all(casting.cells, times, risers, cells)
  }
}

// The existing risers are said to be kept just if the first simulation gave the plan, which then
// has none moved, resized, dropped or added.
spec fn Answer.has_true_verdict(self, job: Job, casting: Casting, existing: [Riser]) -> Bool {
  (@verdict is none) == job.existing_risers.is_empty()
    and (if @verdict is some(verdict) { was_shown(job, casting, existing, verdict) })
    and (@verdict == :kept) == (@outcome is :planned(_) and Thermal.simulate.calls.size == 1)
    and if @verdict == :kept {
      @outcome is :planned(trial) and are_existing(job, trial.risers)
    }
}

// Says whether the verdict is what a simulation of just these risers showed.
spec fn was_shown(job: Job, casting: Casting, existing: [Riser], verdict: Verdict) -> Bool {
  any Thermal.simulate(_, _, risers) returned times {
    risers == existing
      and (verdict is :kept) == is_plan(job, casting, risers, times)
      and (verdict is :missed_margin)
        == not keeps_margin(casting.cells, times, risers, job.margin_seconds)
  }
}
