import ./by_hand
import ./samples { drawn }

// Returns the x, y and z of the first cell that touches another piece.
fn first_touching(picture: Str) -> (Int, Int, Int)? {
  first_touching_cell(drawn(picture).0).map(cell => (cell.x, cell.y, cell.z))
}

test first_touching {
  "1.1"                 => none
  "1. 11"               => none
  "11. 1.1 111"         => none  // The two that share an edge are joined the long way round.
  "1. .1"               => (0, 0, 0)
  "1. ..|.. .1"         => (0, 0, 0)  // A corner is enough.
  "111. ...1"           => (2, 0, 0)
  "...1 1.1.|.1.. ...." => (3, 0, 0)
}

test "the first cell that touches another piece is the slow model's" (is_metal: [Bool; 27]) {
  rows = is_metal.chunks(3).map(row => row.map(is_on => if is_on { "1" } else { "." }).join(""))
  (metal, _) = drawn(rows.chunks(3).map(layer => layer.join(" ")).join("|"))
  expect first_touching_cell(metal) == by_hand.first_touching_cell(metal.keys())
}
