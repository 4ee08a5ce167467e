// Stand-ins for the simulation, for generated jobs. They leave the meshing to the real model.
import ../grid { Cell, Window }
import ../riser { Riser }
import ../thermal { Mesh, Thermal, Times }

// All of the metal freezes at once, so any riser feeds it.
pub data EvenModel {}

pub EvenModel is Thermal {
  forward mesh, metal

  fn simulate(self, _mesh: Mesh, window: Window, risers: [Riser]) -> Times {
    grid = window.size
    Times {
      corner: window.corner,
      cells: List.filled(grid.height, List.filled(grid.depth, List.filled(grid.width, 1.0))),
      risers: risers.map(_ => 100.0),
    }
  }
}

// This model is quick enough for many jobs. Its times often tie, and its risers often just keep or
// miss their margins.
pub type Level = Int where 1 <= it <= 3
pub data ToyModel { levels: [Level; 7] }

pub ToyModel is Thermal {
  forward mesh, metal

  fn simulate(self, _mesh: Mesh, window: Window, risers: [Riser]) -> Times {
    @times(window, risers)
  }
}

pub fn ToyModel.times(self, window: Window, risers: [Riser]) -> Times {
  (corner, grid) = (window.corner, window.size)
  Times {
    corner,
    cells: List.filled_by(grid.height, z => List.filled_by(grid.depth, y => {
      List.filled_by(grid.width, x => {
        @cell_time(Cell { x: corner.x + x, y: corner.y + y, z: corner.z + z }, risers)
      })
    })),
    risers: risers.map(riser => {
      lead = @levels[(riser.seat.x + risers.size) % 7] - 1
      @cell_time(riser.seat, risers) + F64(lead * riser.size.diameter_mm / 10)
    }),
  }
}

// A riser delays the cells near it.
fn ToyModel.cell_time(self, cell: Cell, risers: [Riser]) -> F64 {
  delay = risers.sum(riser => {
    steps = (cell.x - riser.seat.x).abs() + (cell.y - riser.seat.y).abs() + riser.seat.z - cell.z
    max(riser.size.diameter_mm / 10 - steps, 0)
  })

  F64(@levels[(cell.x + cell.y * 2) % 7] + cell.z + delay)
}
