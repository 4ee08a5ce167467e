import ./by_hand
import ./job { Form, Patch, Position, Shape }
import ./samples { box, casting_of, job_of }
import ./thermal { UnseenShape }

fn cell_count(form: Form) -> Int {
  casting_of(job_of([Shape { form, from_mm: [0, 0, 0], to_mm: [40, 40, 20] }])).cells.size
}

// A circle four cells wide lacks its corners, and so does an ellipse of four by two.
test cell_count {
  :box        => 32
  :cylinder_x => 32
  :cylinder_z => 24
  :sphere     => 24
}

test "a cylinder lies along its own axis" {
  corner = Cell { x: 0, y: 0, z: 0 }
  for (form, on_axis) in [
    (Form.cylinder_x, Cell { x: 0, y: 3, z: 1 }),
    (Form.cylinder_y, Cell { x: 3, y: 0, z: 1 }),
    (Form.cylinder_z, Cell { x: 3, y: 1, z: 0 }),
  ] {
    cells = casting_of(job_of([Shape { form, from_mm: [0, 0, 0], to_mm: [40, 40, 40] }])).cells
    expect cells.size == 48 and cells.has(on_axis) and not cells.has(corner)
  }
}

test "only the highest metal of an allowed column may hold a riser" {
  // This is a C from the side, with its lower arm longer than the upper.
  var job = job_of([
    box([0, 0, 0], [20, 10, 30]),
    box([0, 0, 0], [40, 10, 10]),
    Shape { ..box([10, 0, 10], [40, 10, 20]), cut: true },
  ])

  job.allowed = [Patch { from: [1, 0], to: [2, 0] }]
  casting = casting_of(job)
  expect casting.cells.size == 7
  expect casting.allowed == [Cell { x: 2, y: 0, z: 0 }, Cell { x: 1, y: 0, z: 2 }]
}

test "a shape that falls between the cells' centers is refused" {
  job = job_of([box([0, 0, 0], [20, 20, 20]), box([20, 0, 0], [60, 20, 4])])
  expect casting_of(job) fails UnseenShape { index: 1 }
}

test "a part that's all cut away is refused" {
  block = box([0, 0, 0], [20, 20, 20])
  expect casting_of(job_of([block, Shape { ..block, cut: true }])) fails BadJob {
    message: "the cuts leave no metal",
  }
}

test "a patch that misses the part is refused" {
  var job = job_of([box([20, 0, 0], [40, 20, 20])])
  job.allowed.push(Patch { from: [0, 0], to: [1, 1] })
  expect casting_of(job) fails BadJob { message: "allowed[1] has no metal under it" }
}

type Start = Int where 0 <= it <= 4
type Span = Int where 6 <= it <= 14
type CellSize = Int where 1 <= it <= 3

data SmallShape { form: Form, start: [Start; 3], span: [Span; 3] }

fn SmallShape.shape(self, cut: Bool = false) -> Shape {
  to_mm: [Position; 3] = [@start[0] + @span[0], @start[1] + @span[1], @start[2] + @span[2]]
  Shape { form: @form, from_mm: [@start[0], @start[1], @start[2]], to_mm, cut }
}

test "a cell is metal just if the last shape around its center adds metal" (
  shapes: [SmallShape; 3],
  cell_mm: CellSize,
) {
  placed = [shapes[0].shape(), shapes[1].shape(cut: true), shapes[2].shape()]
  job = Job { ..job_of(placed), cell_mm, allowed: [] }
  grid = job.grid()
  cut_cells = by_hand.metal(Job { ..job, shapes: [shapes[1].shape()] }, 20 / cell_mm)
  is_cut_seen =
    cut_cells.any(cell => cell.x < grid.width and cell.y < grid.depth and cell.z < grid.height)
  meshed = some(casting_of(job).cells) catch UnseenShape { index: 1 } { none }
  expect meshed == if is_cut_seen { some(by_hand.metal(job, 20 / cell_mm)) } else { none }
}

// With a width of 52, some centers are 5 and 12 cells from the middle, on a radius of 13.
test "a center that's exactly on a curved surface is inside" {
  (form, width) = (each(Form.cylinder_z, Form.sphere), each(20, 52))
  shape = Shape { form, from_mm: [1; 3], to_mm: [1 + width; 3] }
  job = Job { ..job_of([shape]), cell_mm: 2, allowed: [] }
  expect casting_of(job).cells.size == by_hand.metal(job, width / 2 + 2).size
}

test "a cut between the origin and the part isn't refused, and takes out nothing" {
  cut = Shape { form: each(Form.all), from_mm: [0, 0, 0], to_mm: [30, 30, 30], cut: true }
  expect casting_of(job_of([box([40, 40, 40], [60, 60, 60]), cut])).cells.size == 8
}

test "a cut that misses the grid is refused" {
  cut = Shape { form: :sphere, from_mm: [10, 10, 10], to_mm: [90, 90, 90], cut: true }
  expect casting_of(job_of([box([0, 0, 0], [20, 20, 20]), cut])) fails UnseenShape { index: 1 }
}
