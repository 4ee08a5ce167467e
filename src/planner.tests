import ./grid { Cell }
import ./job { RiserSize, Shape }
import ./riser { candidates }
import ./samples { box, casting_of, job_of, mesh_of }

fn outcome_of(job: Job, sweep_limit: Size = 0) -> Outcome {
  plan(job, casting_of(job), mesh_of(job), sweep_limit)
}

test "a riser is moved aside to let in one for the next boss" {
  shapes = [
    box([0, 0, 0], [170, 30, 10]),
    box([50, 0, 0], [80, 30, 20]),
    box([90, 0, 0], [110, 30, 30]),
  ]

  riser_sizes =
    [30, 40, 60].map(width => RiserSize { diameter_mm: width, height_mm: width * 3 / 2 })
  expect outcome_of(Job { ..job_of(shapes), riser_sizes, max_risers: 2 }) is :planned(_)
}

// The spec's rule, worked out slowly and with none of the planner's code.
fn obeys_spec(job: Job, cells: [Cell], mesh: Mesh, risers: [Riser]) -> Bool {
  times = mesh.simulate(job.grid(), risers)
  var fed = Set<Cell>()
  for index, riser in risers {
    var region = copy riser.neck
    for _ in cells {
      region = cells.filter(a => region.any(b => {
        (a.x - b.x).abs() + (a.y - b.y).abs() + (a.z - b.z).abs() <= 1
          and times.at(a) <= times.at(b)
      }))
    }

    if region.any(cell => times.at(cell) + job.margin_seconds > times.risers[index]) {
      return false
    }

    fed.extend(region)
  }

  fed.size == cells.size
}

type Height = Int where 1 <= it <= 3
type Limit = Int where 0 <= it <= 2

test "with a sweep, a plan is found just when there is one" (heights: [Height; 4], limit: Limit) {
  set_time_limit(120s)

  // These are four steps on a thin bar, with a gap between each and the next.
  var shapes: List<Shape> = [box([0, 0, 0], [110, 20, 10])]
  for at, height in heights {
    shapes.push(box([at * 30, 0, 0], [at * 30 + 20, 20, height * 10]))
  }

  riser_sizes = [RiserSize { diameter_mm: 30, height_mm: 45 }]
  job = Job { ..job_of(shapes), riser_sizes, max_risers: limit }
  (casting, mesh) = (casting_of(job), mesh_of(job))
  (cells, risers) = (casting.cells.keys(), candidates(job, casting))
  match outcome_of(job, sweep_limit: 1000) {
    :planned(trial) => expect obeys_spec(job, cells, mesh, trial.risers)
    :stuck(search) => {
      expect search.has_swept
      for at, first in risers {
        expect limit < 1 or not obeys_spec(job, cells, mesh, [first])
        for second in risers[at + 1..] {
          if limit < 2 or first.clashes_with(second, 10) { continue }
          expect not obeys_spec(job, cells, mesh, [first, second])
        }
      }
    }
  }
}
