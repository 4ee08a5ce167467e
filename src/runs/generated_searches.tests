// Runs main on generated jobs with the toy model, and checks the search and its report against
// by_hand.tests.
import ../by_hand
import ../job { Job }
import ../main { run_job }
import ../samples { casting_of, whole_grid }
import ../thermal { Thermal }
import ./fake_models { Level, ToyModel }
import ./generators { Distance, Offset, Tenths, ToyJob, moved, picked_layout, toy_limits }

with main

type Quarters = Int where 0 <= it <= 4

test "the report and the exit code follow from the simulations that were run" (
  toy: ToyJob,
  levels: [Level; 7],
  quarters_unswept: Quarters,
  cells: [Offset; 3],
) {
  check_toy_run(moved(toy.job(), cells, is_cut_out: false), levels, quarters_unswept)
}

test "with feeding limits too, the report and the exit code follow from the simulations" (
  toy: ToyJob,
  levels: [Level; 7],
  quarters_unswept: Quarters,
  less_mm: Distance,
  more_shrinkage: Tenths,
) {
  feeding = toy_limits(less_mm, more_shrinkage)
  check_toy_run(Job { ..toy.job(), feeding }, levels, quarters_unswept)
}

// The existing risers are any layout that the job allows, and are given in reverse or in order.
test "with existing risers too, the report and the exit code follow from the simulations" (
  toy: ToyJob,
  levels: [Level; 7],
  quarters_unswept: Quarters,
  limits: (Distance, Tenths)?,
  pick: u16,
  is_reversed: Bool,
) {
  feeding = limits.map(((less_mm, more_shrinkage)) => toy_limits(less_mm, more_shrinkage))
  job = Job { ..toy.job(), feeding }
  var given = picked_layout(job, pick)
  if is_reversed { given.reverse() }
  check_toy_run(Job { ..job, existing_risers: given }, levels, quarters_unswept)
}

type SweepLimit = Int where 0 <= it <= 12

// So whichever of those layouts is a plan, on any model, the existing risers can't cost it.
test "a job with existing risers only gives up after every layout that's tried without them" (
  toy: ToyJob,
  levels: [Level; 7],
  sweep: SweepLimit,
  limits: (Distance, Tenths)?,
  pick: u16,
) {
  feeding = limits.map(((less_mm, more_shrinkage)) => toy_limits(less_mm, more_shrinkage))
  job = Job { ..toy.job(), feeding }
  options: List<Text> = ["--sweep", "{sweep}"]
  usual_exit_code = with Thermal = (ToyModel { levels }) { run_job(job, options) }
  usual = Thermal.simulate.calls.map(call => call.args.risers)

  listed = Job { ..job, existing_risers: picked_layout(job, pick) }
  exit_code = with Thermal = (ToyModel { levels }) { run_job(listed, options) }
  tried = Thermal.simulate.calls[usual.size..].map(call => call.args.risers)
  if exit_code != 0 {
    expect exit_code == 1 and usual_exit_code == 1
    for risers in usual { expect tried.count(other => other == risers) == 1 }
  }
}

fn check_toy_run(job: Job, levels: [Level; 7], quarters_unswept: Quarters) {
  model = ToyModel { levels }
  cells = casting_of(job).cells.keys()
  layouts = by_hand.all_layouts(job, cells)
  sweep = (layouts.size - 1) * (4 - quarters_unswept) / 4
  exit_code = with Thermal = (ToyModel { levels }) { run_job(job, ["--sweep", "{sweep}"]) }

  tried = Thermal.simulate.calls.map(call => call.args.risers)
  for risers in tried {
    expect layouts.any(layout => by_hand.are_same_risers(layout, risers))
    expect tried.count(other => by_hand.are_same_risers(other, risers)) == 1
  }

  expect tried[0] == by_hand.existing_layout(job, cells)

  runs = tried.map(risers => by_hand.Run { risers, times: model.times(whole_grid(job), risers) })
  plans = runs.filter(run => by_hand.unfed_count(job, cells, run) == 0)
  if exit_code == 0 {
    expect plans == runs.last_items(1)
    expect Stdout.out == by_hand.plan_report(job, cells, runs)
    return
  }

  expect exit_code == 1 and plans == []

  // Whatever the limit on risers is, the layouts with the fewest are tried as far as --sweep goes.
  for most in 1..=job.max_risers {
    count = layouts.count(layout => 1 <= layout.size <= most)
    expect tried.count(risers => 1 <= risers.size <= most) >= min(count, sweep)
  }

  for layout in layouts { expect layout.all(riser => tried.has([riser])) }

  expect Stdout.out
    == by_hand.no_plan_report(job, cells, runs, has_swept: tried.size == layouts.size)
}
