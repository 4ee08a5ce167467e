import ./by_hand
import ./existing { existing_layout }
import ./grid { Cell }
import ./job { Position, RiserSize, Shape }
import ./samples {
  box, casting_of, coarse_job, job_of, mesh_of, patch, usual_size, whole_grid, with_existing,
  with_feeding,
}

fn outcome_of(job: Job, sweep_limit: Size = 0) -> Outcome {
  casting = casting_of(job)
  plan(job, casting, mesh_of(job), sweep_limit, existing_layout(job, casting)).outcome
}

test "a riser is moved aside to let in one for the next boss" {
  shapes = [
    box([0, 0, 0], [170, 30, 10]),
    box([50, 0, 0], [80, 30, 20]),
    box([90, 0, 0], [110, 30, 30]),
  ]

  riser_sizes = [30, 40, 60].map(usual_size)
  job = Job { ..job_of(shapes), riser_sizes, max_risers: 2 }
  :planned(trial) = outcome_of(job) else panic("there's no plan")
  layouts = by_hand.all_layouts(job, casting_of(job).cells.keys())
  expect layouts.any(layout => by_hand.are_same_risers(layout, trial.risers))
}

// A block with its whole top allowed, on which a riser feeds 180 mm.
fn block_job(to_mm: [Position; 3], diameter_mm: Int, max_risers: Size) -> Job {
  top = patch([0, 0], [to_mm[0] / 20 - 1, to_mm[1] / 20 - 1])
  with_feeding(coarse_job([box([0, 0, 0], to_mm)], [top], [diameter_mm], max_risers), 180)
}

// Changes of one riser at a time take from 150 to 2,000 simulations and more for these.
test "risers are spread out in a few simulations, even with none to spare" {
  set_time_limit(120s)
  job = each(
    block_job([1000, 40, 40], 80, max_risers: 3),
    block_job([40, 2000, 40], 80, max_risers: 6),
    block_job([500, 500, 40], 120, max_risers: 4),
  )

  :planned(trial) = outcome_of(job) else panic("there's no plan")
  expect trial.risers.size == job.max_risers and Thermal.simulate.calls.size < 100
}

fn bar_with_risers(length_mm: Int, xs: List<Int>) -> Job {
  with_existing(block_job([length_mm, 40, 40], 80, max_risers: 3), xs.map(x => (x, 80)), y: 1)
}

test "existing risers that make a plan take just one simulation" {
  :planned(trial) = outcome_of(bar_with_risers(1020, [41, 8, 24])) else panic("there's no plan")
  expect trial.risers.map(riser => riser.seat.x) == [8, 24, 41]
  expect Thermal.simulate.calls.size == 1
}

test "existing risers that make no plan are tried first, and soon mended" {
  xs: List<Int> = each([8, 24, 39], [0, 5, 10], [25])
  :planned(trial) = outcome_of(bar_with_risers(1020, xs)) else panic("there's no plan")
  expect Thermal.simulate.calls[0].args.risers.map(riser => riser.seat.x) == xs
  expect trial.risers.size == 3 and Thermal.simulate.calls.size < 100
}

fn is_plan(job: Job, cells: [Cell], mesh: Mesh, risers: [Riser]) -> Bool {
  by_hand.cut_off(job, cells, risers, mesh.simulate(whole_grid(job), risers)) == some([])
}

type Height = Int where 1 <= it <= 3
type Limit = Int where 0 <= it <= 2

test "with a sweep, a plan is found just when there is one" (heights: [Height; 4], limit: Limit) {
  set_time_limit(120s)

  // These are four steps on a thin bar, with a gap between each and the next.
  var shapes: List<Shape> = [box([0, 0, 0], [110, 20, 10])]
  for at, height in heights {
    shapes.push(box([at * 30, 0, 0], [at * 30 + 20, 20, height * 10]))
  }

  riser_sizes = [RiserSize { diameter_mm: 30, height_mm: 45 }]
  job = Job { ..job_of(shapes), riser_sizes, max_risers: limit }
  (cells, mesh) = (casting_of(job).cells.keys(), mesh_of(job))
  layouts = by_hand.all_layouts(job, cells)
  match outcome_of(job, sweep_limit: 1000) {
    :planned(trial) => {
      expect layouts.any(layout => by_hand.are_same_risers(layout, trial.risers))
      expect is_plan(job, cells, mesh, trial.risers)
    }
    :stuck(no_plan) => {
      expect no_plan.has_swept and no_plan.simulation_count == layouts.size
      for layout in layouts { expect not is_plan(job, cells, mesh, layout) }
    }
  }
}
