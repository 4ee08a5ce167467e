// Jobs for the tests of several modules.
import ./casting { Casting }
import ./grid { Cell, Window }
import ./job { ExistingRiser, Feeding, Job, Length, Patch, Percent, Position, RiserSize, Shape }
import ./thermal { Mesh, Thermal, Times }

pub fn box(from_mm: [Position; 3], to_mm: [Position; 3]) -> Shape {
  Shape { form: :box, from_mm, to_mm }
}

pub fn rod(length_mm: Length) -> Shape { box([0, 0, 0], [length_mm, 20, 20]) }

pub fn patch(from: [Position; 2], to: [Position; 2]) -> Patch { Patch { from, to } }

pub fn column(x: Position, y: Position = 0) -> Patch { patch([x, y], [x, y]) }

// Most of the tests' risers are half again as high as wide.
pub fn usual_size(diameter_mm: Int) -> RiserSize {
  RiserSize { diameter_mm, height_mm: diameter_mm * 3 / 2 }
}

pub fn existing_at(at: [Position; 2], size: RiserSize) -> ExistingRiser {
  ExistingRiser { at, diameter_mm: size.diameter_mm, height_mm: size.height_mm }
}

// A steel part on a 10 mm grid, which may have one riser, anywhere on its top.
pub fn job_of(shapes: List<Shape>) -> Job {
  var job = Job {
    alloy: :steel,
    cell_mm: 10,
    shapes,
    allowed: [],
    riser_sizes: [RiserSize { diameter_mm: 50, height_mm: 75 }],
    max_risers: 1,
    margin_seconds: 5.0,
  }

  job.allowed.push(Patch { from: [0, 0], to: [job.grid().width - 1, job.grid().depth - 1] })
  job
}

// A steel part on a 20 mm grid, whose risers have the usual sizes for these widths.
pub fn coarse_job(
  shapes: List<Shape>,
  allowed: List<Patch>,
  widths: List<Int>,
  max_risers: Size = 1,
) -> Job {
  riser_sizes = widths.map(usual_size)
  Job { alloy: :steel, cell_mm: 20, shapes, allowed, riser_sizes, max_risers, margin_seconds: 10.0 }
}

pub fn with_feeding(
  job: Job,
  distance_mm: Length,
  shrinkage_percent: Percent = 3.0,
  usable_percent: Percent = 14.0,
) -> Job {
  Job { ..job, feeding: Feeding { distance_mm, shrinkage_percent, usable_percent } }
}

// Each existing riser is in the row at `y`, and is given as its x and its width.
pub fn with_existing(job: Job, given: List<(Int, Int)>, y: Position = 0) -> Job {
  Job { ..job, existing_risers: given.map(((x, width)) => existing_at([x, y], usual_size(width))) }
}

type Height = Int where 0 <= it <= 3

// The heights of the columns of a part, as two rows of five. 0 leaves a column out.
pub data Terrain { heights: [Height; 10] }

// The first column always has a cell, so that there's some metal.
pub fn Terrain.job(self) -> Job {
  var shapes: List<Shape> = [box([0, 0, 0], [10, 10, 10])]
  for index, height in @heights {
    (x, y) = (index % 5 * 10, index / 5 * 10)
    if height > 0 { shapes.push(box([x, y, 0], [x + 10, y + 10, height * 10])) }
  }

  job_of(shapes)
}

pub const origin = Cell { x: 0, y: 0, z: 0 }

pub fn whole_grid(job: Job) -> Window { Window { corner: origin, size: job.grid() } }

pub fn mesh_of(job: Job) -> Mesh { Thermal.mesh(job.shapes, job.grid(), job.cell_mm, job.alloy) }

pub fn casting_of(job: Job) -> Casting { Casting.of(job, mesh_of(job).metal(job.grid())) }

// Reads a casting in which a digit is a cell's time and a dot is sand. A space starts the next row,
// and a bar the next layer up.
pub fn drawn(picture: Str) -> (Set<Cell>, Times) {
  var metal = Set<Cell>(), times = Times { corner: origin, cells: [], risers: [] }
  for z, layer in picture.split('|').list() {
    times.cells.push([])
    for y, row in layer.words().list() {
      times.cells[z].push(row.bytes.map(mark => F64(mark.to_digit(10) else 1)))
      for x, mark in row.bytes {
        if mark != '.' { metal.add(Cell { x, y, z }) }
      }
    }
  }

  (metal, times)
}
