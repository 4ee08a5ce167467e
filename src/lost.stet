// Metal that the mesh would lose, because it runs between the cells' centers.
import ./grid { Cell, Grid }
import ./job { Job, Shape, max_millimeters }

// Points are placed in tenths of a cell. From a cell's lowest corner, along each axis, these give
// its 125 points, and the centers of it and the 26 cells around it.
const points_inside = [1, 3, 5, 7, 9]
const centers_around = [-5, 5, 15]

// Says whether the part has a point in the cell, though no cell there or around it is metal.
spec fn is_lost(shapes: [Shape], cell_mm: Int, cell: Cell) -> Bool {
  has_any(shapes, cell_mm, cell, points_inside)
    and not has_any(shapes, cell_mm, cell, centers_around)
}

spec fn has_any(shapes: [Shape], cell_mm: Int, cell: Cell, offsets: [Int]) -> Bool {
  any z in offsets {
    any y in offsets {
      any x in offsets {
        is_in_part(shapes, cell_mm, 10 * cell.x + x, 10 * cell.y + y, 10 * cell.z + z)
      }
    }
  }
}

spec fn is_in_part(shapes: [Shape], cell_mm: Int, x: Int, y: Int, z: Int) -> Bool {
  opaque
  shapes.last_where(shape => is_in_shape(shape, x * cell_mm, y * cell_mm, z * cell_mm))
      is some(last)
    and not last.cut
}

// This point is in tenths of a millimeter.
spec fn is_in_shape(shape: Shape, x: Int, y: Int, z: Int) -> Bool {
  10 * shape.from_mm[0] <= x < 10 * shape.to_mm[0]
    and 10 * shape.from_mm[1] <= y < 10 * shape.to_mm[1]
    and 10 * shape.from_mm[2] <= z < 10 * shape.to_mm[2]
    and is_in_outline(shape, x, y, z)
}

spec fn is_on(grid: Grid, cell: Cell) -> Bool {
  0 <= cell.x < grid.width and 0 <= cell.y < grid.depth and 0 <= cell.z < grid.height
}

pub spec fn loses_no_cell(job: Job) -> Bool {
  every cell: Cell {
    not (is_on(job.grid(), cell) and is_lost(job.shapes, job.cell_mm, cell))
  }
}

spec fn loses_none_before(job: Job, z: Int, y: Int, x: Int) -> Bool {
  every cell: Cell {
    is_before = cell.z < z or (cell.z == z and (cell.y < y or (cell.y == y and cell.x < x)))
    not (is_before and is_on(job.grid(), cell) and is_lost(job.shapes, job.cell_mm, cell))
  }
}

// Returns the lost cell with the lowest z, then y, then x. The grid may have millions of cells, so
// each is only tested against the shapes that are near it.
pub fn first_lost_cell(job: Job) -> Cell? {
  claim if result is some(cell) {
    is_on(job.grid(), cell)
      and is_lost(job.shapes, job.cell_mm, cell)
      and loses_none_before(job, cell.z, cell.y, cell.x)
  } else {
    loses_no_cell(job)
  }

  (grid, cell_mm) = (job.grid(), job.cell_mm)
  for z in 0..grid.height {
    invariant loses_none_before(job, z, 0, 0)

    near_layer = shapes_near(job.shapes, cell_mm, 2, z)
    for y in 0..grid.depth {
      invariant loses_none_before(job, z, y, 0)

      near_row = shapes_near(near_layer, cell_mm, 1, y)
      for x in 0..grid.width {
        invariant loses_none_before(job, z, y, x)

        (cell, shapes) = (Cell { x, y, z }, shapes_near(near_row, cell_mm, 0, x))
        prove is_lost(shapes, cell_mm, cell) == is_lost(job.shapes, cell_mm, cell)
        if shapes.any(shape => not shape.cut)
            and not finds_metal(shapes, cell_mm, cell, centers_around)
            and finds_metal(shapes, cell_mm, cell, points_inside) {
          return cell
        }
      }
    }
  }

  none
}

// Leaves out the shapes that don't reach the centers on either side of `index`, along one axis.
fn shapes_near(shapes: [Shape], cell_mm: Int, axis: Size, index: Int) -> List<Shape> {
  require axis < 3, cell_mm > 0
  claim every x: Int {
    every y: Int {
      every z: Int {
        if 10 * index - 5 <= [x, y, z][axis] <= 10 * index + 15 {
          is_in_part(result, cell_mm, x, y, z) == is_in_part(shapes, cell_mm, x, y, z)
        }
      }
    }
  }

  (low, high) = ((10 * index - 5) * cell_mm, (10 * index + 15) * cell_mm)
  shapes.filter(shape => 10 * shape.from_mm[axis] <= high and low < 10 * shape.to_mm[axis])
}

fn finds_metal(shapes: [Shape], cell_mm: Int, cell: Cell, offsets: [Int]) -> Bool {
  claim result == has_any(shapes, cell_mm, cell, offsets)

  offsets.any(z => offsets.any(y => offsets.any(x => {
    is_metal(shapes, cell_mm, 10 * cell.x + x, 10 * cell.y + y, 10 * cell.z + z)
  })))
}

fn is_metal(shapes: [Shape], cell_mm: Int, x: Int, y: Int, z: Int) -> Bool {
  claim result == is_in_part(shapes, cell_mm, x, y, z)

  at = [x * cell_mm, y * cell_mm, z * cell_mm]
  last = shapes.last_where(shape => {
    (every axis in 0..3 {
      10 * shape.from_mm[axis] <= at[axis] < 10 * shape.to_mm[axis]
    }) and is_in_outline(shape, at[0], at[1], at[2])
  })

  last is some(shape) and not shape.cut
}

// These are in tenths of a millimeter. Their ranges show that the products below fit in an i128.
const max_coordinate = 10 * max_millimeters
const max_square = 4 * max_coordinate * max_coordinate

type Coordinate = Int where 0 <= it <= max_coordinate
type Square = Int where 0 <= it <= max_square

// Says whether a point of the shape's box is in its form, by thermal.py's rule for a cell's center.
// That's p/a + q/b + r/c <= 1, in whole numbers so that no point is rounded out of the shape.
fn is_in_outline(shape: Shape, x: Coordinate, y: Coordinate, z: Coordinate) -> Bool {
  if shape.form is :box { return true }
  (p, a) = if shape.form is :cylinder_x { (0, 1) } else { squares(shape, 0, x) }
  (q, b) = if shape.form is :cylinder_y { (0, 1) } else { squares(shape, 1, y) }
  (r, c) = if shape.form is :cylinder_z { (0, 1) } else { squares(shape, 2, z) }
  product(p, b, c) + product(a, q, c) + product(a, b, r) <= product(a, b, c)
}

// Along one axis, squares twice the distance from the middle of the shape, and twice its radius.
fn squares(shape: Shape, axis: Size, at: Coordinate) -> (Square, Square) {
  (low, high) = (10 * shape.from_mm[axis], 10 * shape.to_mm[axis])
  (distance, radius) = (2 * at - low - high, high - low)
  (distance * distance, radius * radius)
}

fn product(a: Square, b: Square, c: Square) -> i128 {
  claim never panics
  claim 0 <= result <= max_square * max_square * max_square

  i128(a) * b * c
}
