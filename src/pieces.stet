// The mesh's pieces. A piece is all the cells of metal that are joined through faces.
import ./grid { Cell, are_neighbors }
import ./job { BadJob }

// Two cells are in one piece if the metal can't be divided between them without parting neighbors.
spec fn are_joined(metal: Set<Cell>, a: Cell, b: Cell) -> Bool {
  every side: Set<Cell> {
    if parts_no_neighbors(metal, side) { side.has(a) == side.has(b) }
  }
}

spec fn parts_no_neighbors(metal: Set<Cell>, side: Set<Cell>) -> Bool {
  every a in metal {
    every b in metal {
      if are_neighbors(a, b) { side.has(a) == side.has(b) }
    }
  }
}

spec fn is_piece(metal: Set<Cell>, piece: Set<Cell>) -> Bool {
  every cell in piece {
    metal.has(cell) and every other in metal { piece.has(other) == are_joined(metal, cell, other) }
  }
}

// Cells touch if they share a face, an edge or a corner.
spec fn touch(a: Cell, b: Cell) -> Bool {
  (a.x - b.x).abs() <= 1 and (a.y - b.y).abs() <= 1 and (a.z - b.z).abs() <= 1
}

spec fn touches_another_piece(metal: Set<Cell>, cell: Cell) -> Bool {
  opaque
  any other in metal { touch(cell, other) and not are_joined(metal, cell, other) }
}

pub spec fn has_no_touching_pieces(metal: Set<Cell>) -> Bool {
  every cell in metal { not touches_another_piece(metal, cell) }
}

pub fn refuse_touching_pieces(metal: Set<Cell>) {
  cell = first_touching_cell(metal) else return
  fail BadJob {
    message: "{cell.label()} touches another piece of the mesh only at an edge or a corner, "
      + "so use a smaller cell_mm",
  }
}

// Returns the cell with the lowest z, then y, then x, of those that touch another piece.
fn first_touching_cell(metal: Set<Cell>) -> Cell? {
  claim if result is some(first) {
    metal.has(first) and touches_another_piece(metal, first) and every cell in metal {
      (first.z, first.y, first.x) <= (cell.z, cell.y, cell.x)
        or not touches_another_piece(metal, cell)
    }
  } else {
    has_no_touching_pieces(metal)
  }

  var seen = Set<Cell>(), touching = List<Cell>()
  for start in metal {
    invariant every cell: Cell {
      touching.has(cell) == (seen.has(cell) and touches_another_piece(metal, cell))
    }

    invariant every cell in metal { _rest.has(cell) or seen.has(cell) }
    invariant every cell in seen { metal.has(cell) }

    if seen.has(start) { continue }
    piece = piece_of(metal, start)
    touching.extend(touching_cells(metal, piece))
    seen.add_all(piece)
  }

  touching.min_by(cell => (cell.z, cell.y, cell.x))
}

fn piece_of(metal: Set<Cell>, start: Cell) -> Set<Cell> {
  proved require metal.has(start)
  claim result.has(start), is_piece(metal, result)

  var piece = Set.of([start]), waiting: List<Cell> = [start]
  while waiting.pop() is some(cell) {
    invariant piece.has(start), every other in waiting { piece.has(other) }
    invariant every other in piece { metal.has(other) and are_joined(metal, start, other) }
    invariant every a in piece {
      waiting.has(a) or every b in metal { piece.has(b) or not are_neighbors(a, b) }
    }

    found = cell.neighbors().filter(other => metal.has(other) and not piece.has(other))
    piece.extend(found)
    waiting.extend(found)
  }

  prove parts_no_neighbors(metal, piece)
  piece
}

fn touching_cells(metal: Set<Cell>, piece: Set<Cell>) -> List<Cell> {
  proved require is_piece(metal, piece)
  claim every cell: Cell {
    result.has(cell) == (piece.has(cell) and touches_another_piece(metal, cell))
  }

  piece.keys().filter(cell => touches_beyond(metal, piece, cell))
}

// Says whether the cell touches any metal that isn't in its piece.
fn touches_beyond(metal: Set<Cell>, piece: Set<Cell>, cell: Cell) -> Bool {
  claim result == any other in metal { touch(cell, other) and not piece.has(other) }

  [-1, 0, 1].any(z => [-1, 0, 1].any(y => [-1, 0, 1].any(x => {
    other = Cell { x: cell.x + x, y: cell.y + y, z: cell.z + z }
    not piece.has(other) and metal.has(other)
  })))
}
