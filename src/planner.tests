import ./job { RiserSize }
import ./samples { box, casting_of, job_of, mesh_of }

fn outcome_of(job: Job, sweep_limit: Size = 0) -> Outcome {
  plan(job, casting_of(job), mesh_of(job), sweep_limit)
}

test "a riser is moved aside to let in one for the next boss" {
  shapes = [
    box([0, 0, 0], [170, 30, 10]),
    box([50, 0, 0], [80, 30, 20]),
    box([90, 0, 0], [110, 30, 30]),
  ]

  riser_sizes =
    [30, 40, 60].map(width => RiserSize { diameter_mm: width, height_mm: width * 3 / 2 })
  expect outcome_of(Job { ..job_of(shapes), riser_sizes, max_risers: 2 }) is :planned(_)
}
