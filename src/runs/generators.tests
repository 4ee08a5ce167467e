// Parts and jobs that are built from generated values.
import ../by_hand
import ../job { ExistingRiser, Feeding, Form, Job, Patch, Position, RiserSize, Shape }
import ../samples { Terrain, box, casting_of, existing_at }

type Start = Int where 0 <= it <= 12
type Wall = Int where 0 <= it <= 7
pub type Shrink = Int where 0 <= it <= 2

// A form with another cut out of it, which leaves walls on its six sides, and then a plug. Each
// is wide enough to cover a cell's center.
pub data Hollow { forms: [Form; 3], start: [Start; 3], walls: [Wall; 6], plug: [Start; 3] }

pub fn Hollow.shapes(self) -> List<Shape> {
  from: [Position; 3] = [@start[0], @start[1], @start[2]]
  [
    Shape { form: @forms[0], from_mm: from, to_mm: [50; 3] },
    Shape {
      form: @forms[1],
      from_mm: [from[0] + @walls[0], from[1] + @walls[1], from[2] + @walls[2]],
      to_mm: [50 - @walls[3], 50 - @walls[4], 50 - @walls[5]],
      cut: true,
    },
    Shape {
      form: @forms[2],
      from_mm: [@plug[0], @plug[1], @plug[2]],
      to_mm: [@plug[0] + 18, @plug[1] + 18, @plug[2] + 18],
    },
  ]
}

// A block, with a notch in its top corner that may run on past the grid. Both cover a cell's
// center.
pub data Notched { start: [Start; 3], notch: [Wall; 3], end: [Start; 3], overrun: [Start; 3] }

pub fn Notched.shapes(self) -> List<Shape> {
  to: [Position; 3] = [40 + @end[0], 40 + @end[1], 40 + @end[2]]
  [
    box([@start[0], @start[1], @start[2]], to),
    Shape {
      form: :box,
      from_mm: [30 - @notch[0], 30 - @notch[1], 30 - @notch[2]],
      to_mm: [to[0] + 3 * @overrun[0], to[1] + 3 * @overrun[1], to[2] + 3 * @overrun[2]],
      cut: true,
    },
  ]
}

type Count = Int where 0 <= it <= 3
type Column = Int where 0 <= it <= 4

// Generated numbers lean toward 0, so these take away from a job that allows a lot.
pub data ToyJob {
  terrain: Terrain,
  x_barred: Column,
  risers_barred: Count,
  margin: Count,
  sizes_barred: Count,
}

pub fn ToyJob.job(self) -> Job {
  var job = @terrain.job()
  tops = job.shapes.map(shape => (shape.from_mm[0] / 10, shape.from_mm[1] / 10))
  job.allowed =
    tops.filter(((x, _)) => x != @x_barred).map(((x, y)) => Patch { from: [x, y], to: [x, y] })

  // Pieces that touch would be refused, so a floor joins them.
  if by_hand.first_touching_cell(casting_of(job).cells.keys()) is not none {
    job.shapes.push(box([0, 0, 0], [job.grid().width * 10, 20, 10]))
  }

  sizes = [(30, 20), (10, 40), (10, 10)].map(((diameter_mm, height_mm)) => {
    RiserSize { diameter_mm, height_mm }
  })

  job.riser_sizes = sizes.last_items(3 - @sizes_barred)
  Job { ..job, max_risers: 3 - @risers_barred, margin_seconds: F64(@margin) }
}

pub type Distance = Int where 0 <= it <= 49
pub type Tenths = Int where 0 <= it <= 60

// The smallest riser has metal for 0 to 10 cells.
pub fn toy_limits(less_mm: Distance, more_shrinkage: Tenths) -> Feeding {
  Feeding {
    distance_mm: 50 - less_mm,
    shrinkage_percent: F64(10 + more_shrinkage) / 10.0,
    usable_percent: 14.0,
  }
}

pub fn picked_layout(job: Job, pick: u16) -> List<ExistingRiser> {
  layouts = by_hand.all_layouts(job, casting_of(job).cells.keys())
  layouts[layouts.size - 1 - Int(pick) % layouts.size].map(riser => {
    existing_at([riser.seat.x, riser.seat.y], riser.size)
  })
}

pub type Offset = Int where 0 <= it <= 7

// Moves the part by whole cells. It can also be drawn as what cuts leave of a block at the origin.
pub fn moved(job: Job, cells: [Offset; 3], is_cut_out: Bool) -> Job {
  (x, y, z) = (cells[0], cells[1], cells[2])
  shapes = job.shapes.map(shape => {
    (from, to) = (shape.from_mm, shape.to_mm)
    box(
      [from[0] + 10 * x, from[1] + 10 * y, from[2] + 10 * z],
      [to[0] + 10 * x, to[1] + 10 * y, to[2] + 10 * z],
    )
  })

  block = box([0; 3], [150; 3])
  Job {
    ..job,
    shapes: if is_cut_out { [block, Shape { ..block, cut: true }] + shapes } else { shapes },
    allowed: job.allowed.map(patch => Patch {
      from: [patch.from[0] + x, patch.from[1] + y],
      to: [patch.to[0] + x, patch.to[1] + y],
    }),
  }
}
