// The mesh's pieces. A piece is all the cells of metal that are joined through faces.
import ./grid { Cell, are_neighbors }

// Two cells are in one piece if the metal can't be divided between them without parting neighbors.
spec fn are_joined(metal: Set<Cell>, a: Cell, b: Cell) -> Bool {
  every side: Set<Cell> {
    if parts_no_neighbors(metal, side) { side.has(a) == side.has(b) }
  }
}

spec fn parts_no_neighbors(metal: Set<Cell>, side: Set<Cell>) -> Bool {
  every a in metal {
    every b in metal {
      if are_neighbors(a, b) { side.has(a) == side.has(b) }
    }
  }
}

// Cells touch if they share a face, an edge or a corner.
spec fn touch(a: Cell, b: Cell) -> Bool {
  (a.x - b.x).abs() <= 1 and (a.y - b.y).abs() <= 1 and (a.z - b.z).abs() <= 1
}

spec fn touches_another_piece(metal: Set<Cell>, cell: Cell) -> Bool {
  any other in metal { touch(cell, other) and not are_joined(metal, cell, other) }
}

pub spec fn has_no_touching_pieces(metal: Set<Cell>) -> Bool {
  every cell in metal { not touches_another_piece(metal, cell) }
}
