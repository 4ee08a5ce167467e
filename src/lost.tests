import ./job { Form, Position }
import ./samples { box, casting_of, job_of }

// A cube of 50 mm, with all of it cut away but a wall between these heights along one axis.
fn wall_job(axis: Size, from_mm: Position, to_mm: Position) -> Job {
  var before_end: [Position; 3] = [50; 3], after_start: [Position; 3] = [0; 3]
  before_end[axis] = from_mm
  after_start[axis] = to_mm
  cuts = [box([0; 3], before_end), box(after_start, [50; 3])]
  job_of([box([0; 3], [50; 3])] + cuts.map(shape => Shape { ..shape, cut: true }))
}

test "a wall that's a fifth of a cell thick is either meshed or found, wherever it is" {
  (axis, from_mm) = (each(0..3), each(10..30))
  job = wall_job(axis, from_mm, from_mm + 2)
  if from_mm % 10 is 4 | 5 {
    expect first_lost_cell(job) is none and casting_of(job).cells.size == 25
  } else {
    expect first_lost_cell(job) is not none
  }
}

test "metal that only meets a meshed cell at a corner isn't lost, but one cell further it is" {
  block = box([20; 3], [30; 3])
  (at, lost) = each((0, some(0)), (10, none), (30, none), (40, some(4)))
  expect first_lost_cell(job_of([block, box([at; 3], [at + 2; 3])]))
    == lost.map(index => Cell { x: index, y: index, z: index })
}

test "the first lost cell is the lowest by z, then y, then x" {
  specks = [[0, 0, 10], [0, 20, 0], [20, 10, 0], [10, 10, 0]].map(at => {
    box([at[0], at[1], at[2]], [at[0] + 2, at[1] + 2, at[2] + 2])
  })

  expect first_lost_cell(job_of(specks)) == Cell { x: 1, y: 1, z: 0 }
}

// With a width of 52, some centers are 5 and 12 cells from the middle, on a radius of 13.
test "a point is in the part by the same rule as the model has for a center" {
  (form, width) = (each(Form.all), each(20, 52))
  shape = Shape { form, from_mm: [1; 3], to_mm: [1 + width; 3] }
  job = Job { ..job_of([shape]), cell_mm: 2, allowed: [] }
  (cells, side) = (casting_of(job).cells, job.grid().width)
  for index in 0..side.pow(3) {
    cell = Cell { x: index % side, y: index / side % side, z: index / side / side }
    expect finds_metal(job.shapes, 2, cell, [5]) == cells.has(cell)
  }
}

test "the largest lengths don't overflow" {
  outer = Shape { form: each(Form.all), from_mm: [0; 3], to_mm: [max_millimeters; 3] }
  inner = Shape { ..outer, from_mm: [2000; 3], to_mm: [max_millimeters - 2000; 3], cut: true }
  job = Job {
    ..job_of([box([0; 3], [10; 3])]),
    shapes: [outer, inner],
    cell_mm: max_millimeters / 7,
  }

  expect first_lost_cell(job) is not none
}
