// The grid of cubic cells that the part is meshed on. The z axis points up.

// Cells are counted from 0 along each axis.
pub data Cell { x: Int, y: Int, z: Int }

// The number of cells along x, y and z.
pub data Grid { width: Size, depth: Size, height: Size }

// Says whether there's exactly one value for each cell, by z, y and x.
pub fn Grid.is_size_of<T>(self, layers: [List<List<T>>]) -> Bool {
  layers.size == @height
    and layers.all(rows => rows.size == @depth and rows.all(row => row.size == @width))
}

// Cells are neighbors if they share a face.
pub spec fn are_neighbors(a: Cell, b: Cell) -> Bool {
  (a.x - b.x).abs() + (a.y - b.y).abs() + (a.z - b.z).abs() == 1
}

pub fn Cell.neighbors(self) -> [Cell; 6] {
  claim every other: Cell { result.has(other) == are_neighbors(self, other) }

  [
    Cell { ..self, x: @x - 1 },
    Cell { ..self, x: @x + 1 },
    Cell { ..self, y: @y - 1 },
    Cell { ..self, y: @y + 1 },
    Cell { ..self, z: @z - 1 },
    Cell { ..self, z: @z + 1 },
  ]
}
