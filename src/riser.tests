import ./by_hand
import ./job { Patch }
import ./samples { Terrain, box, casting_of, job_of }

const small = RiserSize { diameter_mm: 20, height_mm: 30 }
const large = RiserSize { diameter_mm: 40, height_mm: 60 }

fn candidates_for(job: Job) -> List<Riser> { candidates(job, casting_of(job)) }

test "each size is offered once on each allowed cell, the smallest first" {
  job = Job { ..job_of([box([0, 0, 0], [20, 10, 10])]), riser_sizes: [large, small, large] }
  expect candidates_for(job).map(riser => (riser.size, riser.seat.x))
    == [(small, 0), (small, 1), (large, 0), (large, 1)]
}

test "a neck touches only the allowed cells under its riser" {
  var job = Job { ..job_of([box([0, 0, 0], [70, 70, 10])]), riser_sizes: [large] }
  job.allowed = [Patch { from: [3, 3], to: [6, 4] }]
  riser = candidates_for(job)[0]
  expect riser.seat == Cell { x: 3, y: 3, z: 0 }
  expect riser.neck.map(cell => (cell.x, cell.y)) == [(3, 3), (4, 3), (3, 4), (4, 4)]
}

test "a riser keeps clear of a wall, and doesn't touch a lower step" {
  shapes = [box([0, 0, 0], [50, 10, 10]), box([0, 0, 0], [10, 10, 20])]
  risers = candidates_for(Job { ..job_of(shapes), riser_sizes: [large] })
  expect risers.map(riser => riser.seat.x) == [3, 4, 0]
  expect risers[2].neck == [Cell { x: 0, y: 0, z: 1 }]
}

test "a size may fit on a high cell and not on a low one" {
  shapes = [box([0, 0, 0], [50, 10, 10]), box([0, 0, 0], [10, 10, 50])]
  expect candidates_for(Job { ..job_of(shapes), riser_sizes: [small] }).map(riser => riser.seat)
    == [Cell { x: 0, y: 0, z: 4 }]
}

test "risers clash unless there's a cell of sand between them" {
  first = Riser { seat: Cell { x: 0, y: 0, z: 0 }, size: large, neck: [] }
  expect first.clashes_with(first, 10)
  expect first.clashes_with(Riser { seat: Cell { x: 3, y: 2, z: 5 }, size: small, neck: [] }, 10)
  apart = Riser { seat: Cell { x: 0, y: 4, z: 0 }, size: small, neck: [] }
  expect not first.clashes_with(apart, 10) and not apart.clashes_with(first, 10)
}

type Diameter = Int where 10 <= it <= 60
type Height = Int where 10 <= it <= 30

test "the candidates are just the risers that fit" (
  terrain: Terrain,
  sizes: [(Diameter, Height); 2],
) {
  riser_sizes = sizes.map(((diameter_mm, height_mm)) => RiserSize { diameter_mm, height_mm })
  job = Job { ..terrain.job(), riser_sizes }
  expected = by_hand.all_risers(job, casting_of(job).cells.keys())
  expect by_hand.are_same_risers(candidates_for(job), expected)
}
