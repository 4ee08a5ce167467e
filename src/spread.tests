import ./samples { drawn }

fn spread(picture: Str, seats: List<(Int, Int)>) -> List<(Int, Int)> {
  (metal, _) = drawn(picture)
  spread_over(metal.keys(), seats.map(((x, y)) => Cell { x, y, z: 0 })).map(at => (at.x, at.y))
}

test spread {
  "11111", []                              => []
  "11111 11111 11111", [(0, 0)]            => [(2, 1)]
  "111...111", [(0, 0), (1, 0)]            => [(1, 0), (7, 0)]
  "111111 111111 111111", [(5, 0), (0, 0)] => [(4, 1), (1, 1)]
  "111 1.1 111", [(0, 0)]                  => [(1, 1)]  // The middle of a ring is in its hole.
  "111", [(1, 0), (9, 0)]                  => [(1, 0), (9, 0)]  // No cell is closest to the second.
}
