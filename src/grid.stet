// The grid of cubic cells that the part is meshed on. The z axis points up.

// Cells are counted from 0 along each axis.
pub data Cell { x: Int, y: Int, z: Int }

// The number of cells along x, y and z.
pub data Grid { width: Size, depth: Size, height: Size }

// Says whether there's exactly one value for each cell, by z, y and x.
pub fn Grid.is_size_of<T>(self, layers: [List<List<T>>]) -> Bool {
  layers.size == @height
    and layers.all(rows => rows.size == @depth and rows.all(row => row.size == @width))
}
