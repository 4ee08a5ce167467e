// The grid of cubic cells that the part is meshed on. The z axis points up.

// Cells are counted from 0 along each axis.
pub data Cell { x: Int, y: Int, z: Int }

// Names the cell in a report or a message.
pub fn Cell.label(self) -> Text { "cell [{@x}, {@y}, {@z}]" }

// The number of cells along x, y and z.
pub data Grid { width: Size, depth: Size, height: Size }

// Says whether there's exactly one value for each cell, by z, y and x.
pub fn Grid.is_size_of<T>(self, layers: [List<List<T>>]) -> Bool {
  layers.size == @height
    and layers.all(rows => rows.size == @depth and rows.all(row => row.size == @width))
}

// A box of the grid's cells, from its lowest corner.
pub data Window { corner: Cell, size: Grid }

pub spec fn Window.has(self, cell: Cell) -> Bool {
  0 <= cell.x - @corner.x < @size.width
    and 0 <= cell.y - @corner.y < @size.depth
    and 0 <= cell.z - @corner.z < @size.height
}

// Returns the smallest window that has all of the cells.
pub fn Window.around(cells: [Cell]) -> Window {
  claim every cell in cells { result.has(cell) }

  (x, width) = extent(cells.map(cell => cell.x))
  (y, depth) = extent(cells.map(cell => cell.y))
  (z, height) = extent(cells.map(cell => cell.z))
  Window { corner: Cell { x, y, z }, size: Grid { width, depth, height } }
}

// Returns the lowest of the positions, and the number of cells from there to the highest.
fn extent(positions: [Int]) -> (Int, Size) {
  claim every position in positions { 0 <= position - result.0 < result.1 }

  (some(low), some(high)) = (positions.min(), positions.max()) else panic("there's a cell")
  (low, high - low + 1)
}

// Cells are neighbors if they share a face.
pub spec fn are_neighbors(a: Cell, b: Cell) -> Bool {
  (a.x - b.x).abs() + (a.y - b.y).abs() + (a.z - b.z).abs() == 1
}

pub fn Cell.neighbors(self) -> [Cell; 6] {
  claim every other: Cell { result.has(other) == are_neighbors(self, other) }

  [
    Cell { ..self, x: @x - 1 },
    Cell { ..self, x: @x + 1 },
    Cell { ..self, y: @y - 1 },
    Cell { ..self, y: @y + 1 },
    Cell { ..self, z: @z - 1 },
    Cell { ..self, z: @z + 1 },
  ]
}
