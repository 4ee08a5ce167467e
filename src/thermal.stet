// The thermal model, which thermal.py implements. Nothing is proved about it, so each of its
// answers is checked as it arrives.
import ./grid { Cell, Grid, Window }
import ./job { Alloy, Shape }
import ./riser { Riser }

// The meshed casting, which the model keeps between simulations.
pub foreign type Mesh

// The seconds from the end of the pour until each cell and each riser has frozen.
pub data Times {
  corner: Cell,
  cells: List<List<List<F64>>>,  // This is by z, y and x from the corner. Sand's aren't used.
  risers: List<F64>,
}

pub spec fn time_of(times: Times, cell: Cell) -> F64 {
  rows = times.cells.get(cell.z - times.corner.z) else return 0.0
  row = rows.get(cell.y - times.corner.y) else return 0.0
  row.get(cell.x - times.corner.x) else 0.0
}

pub fn Times.at(self, cell: Cell) -> F64 {
  claim identical(result, time_of(self, cell))

  @cells[cell.z - @corner.z][cell.y - @corner.y][cell.x - @corner.x]
}

fn is_time(seconds: F64) -> Bool { seconds.is_finite() and seconds > 0.0 }

// The shape at this position covers the center of no cell, so the grid can't show it.
pub data UnseenShape { index: Size }

pub port Thermal {
  mesh(shapes: [Shape], grid: Grid, cell_mm: Int, alloy: Alloy) -> Mesh fails UnseenShape

  // Says which cells are metal, by z, y and x.
  Mesh.metal(self, grid: Grid) readonly -> List<List<List<Bool>>>
    guarded claim grid.is_size_of(result)

  // Pours the casting with just these risers on it, and gives the times within the window.
  Mesh.simulate(self, window: Window, risers: [Riser]) readonly -> Times
    guarded claim result.corner == window.corner, window.size.is_size_of(result.cells)
    guarded claim result.risers.size == risers.size
    guarded claim result.cells.all(rows => rows.all(row => row.all(is_time)))
    guarded claim result.risers.all(is_time)
}
