// The job file: the part to cast, and the risers that it may have.
import json { Json }
import ./grid { Cell, Grid }

// These limits turn a slip in the units into a message, where it would otherwise exhaust the
// memory. The grid starts at the origin and includes the sand, so even a small part is over its
// limit if it's drawn far enough out.
pub const max_millimeters = 100_000
const max_grid_cells = 10_000_000

pub type Length = Int where 1 <= it <= max_millimeters
pub type Position = Int where 0 <= it <= max_millimeters
pub type Margin = F64 where it.is_finite() and it >= 0.0, "must be 0 or more seconds"
pub type Percent = F64 where 0.1 <= it <= 100.0, "must be 0.1 to 100"

pub type Alloy = steel | aluminum | bronze

// A cylinder's name gives its axis.
pub type Form = box | cylinder_x | cylinder_y | cylinder_z | sphere

// A form that fills the box between two corners. It adds metal to the shapes that come before it,
// or cuts metal out of them.
pub data Shape { form: Form, from_mm: [Position; 3], to_mm: [Position; 3], cut: Bool = false }
  where every axis in 0..3 { from_mm[axis] < to_mm[axis] },
    "to_mm must be above from_mm on each axis"

// A rectangle of the grid's columns, as [x, y], that includes both corners.
pub data Patch { from: [Position; 2], to: [Position; 2] }
  where from[0] <= to[0] and from[1] <= to[1], "to must not be below from"

// A riser is an upright cylinder.
pub data RiserSize { diameter_mm: Length, height_mm: Length }

// A riser that's already on the pattern, centered on the highest cell of the column at [x, y].
pub data ExistingRiser { at: [Position; 2], diameter_mm: Length, height_mm: Length }

// How far a riser feeds, how much the metal shrinks as it freezes, and how much of its own volume
// a riser can give up.
pub data Feeding { distance_mm: Length, shrinkage_percent: Percent, usable_percent: Percent }
  where usable_percent > shrinkage_percent, "usable_percent must be above shrinkage_percent"

pub data Job {
  alloy: Alloy,
  cell_mm: Length,
  shapes: List<Shape>,
  allowed: List<Patch>,
  riser_sizes: List<RiserSize>,
  max_risers: Size,
  margin_seconds: Margin,
  feeding: Feeding? = none,
  existing_risers: List<ExistingRiser> = [],
}

// A null is refused, since taking it for no limits would pass a plan that nothing has checked.
pub Job is Json { null_is_none = false }

// Says why a job can't be planned, in words for the person who wrote it.
pub data BadJob { message: Text }

pub fn Job.parse(source: [u8]) -> Job {
  job = json.decode_strict<Job>(source) catch e { fail BadJob { message: "{e}" } }
  if job.shapes.all(shape => shape.cut) { fail BadJob { message: "no shape adds any metal" } }

  grid = job.grid()
  cell_count = grid.width * grid.depth * grid.height
  if cell_count > max_grid_cells {
    fail BadJob {
      message: "the grid would have over {max_grid_cells.with_commas()} cells, so raise cell_mm",
    }
  }

  for index, patch in job.allowed {
    if patch.to[0] >= grid.width or patch.to[1] >= grid.depth {
      last = "[{grid.width - 1}, {grid.depth - 1}]"
      fail BadJob { message: "allowed[{index}] goes past the grid's last column, {last}" }
    }
  }

  for index, size in job.riser_sizes {
    if min(size.diameter_mm, size.height_mm) < job.cell_mm {
      fail BadJob { message: "riser_sizes[{index}] is smaller than a cell, so lower cell_mm" }
    }
  }

  job
}

// Returns the smallest grid that starts at the origin and covers all of the metal.
pub fn Job.grid(self) -> Grid {
  claim every shape in @shapes {
    shape.cut
      or (shape.to_mm[0] <= result.width * @cell_mm
        and shape.to_mm[1] <= result.depth * @cell_mm
        and shape.to_mm[2] <= result.height * @cell_mm)
  }

  Grid { width: @cells_along(0), depth: @cells_along(1), height: @cells_along(2) }
}

fn Job.cells_along(self, axis: Size) -> Size {
  require axis < 3
  claim every shape in @shapes { shape.cut or shape.to_mm[axis] <= result * @cell_mm }

  var end_mm = 0
  for shape in @shapes {
    if not shape.cut { end_mm = max(end_mm, shape.to_mm[axis]) }
  }

  end_mm.ceil_div(@cell_mm)
}

// Says whether the top cell of this column may hold a riser.
pub fn Job.allows(self, x: Int, y: Int) -> Bool { @allowed.any(patch => patch.covers(x, y)) }

pub fn Patch.covers(self, x: Int, y: Int) -> Bool {
  @from[0] <= x <= @to[0] and @from[1] <= y <= @to[1]
}

// Returns the volume in cubic millimeters, but for a factor of pi / 4, so that it compares exactly.
pub fn RiserSize.relative_volume(self) -> Int { @diameter_mm * @diameter_mm * @height_mm }

pub fn ExistingRiser.is_over(self, cell: Cell) -> Bool { cell.x == @at[0] and cell.y == @at[1] }

pub fn ExistingRiser.size(self) -> RiserSize {
  RiserSize { diameter_mm: @diameter_mm, height_mm: @height_mm }
}
