import ./samples { drawn }

test "each peak is a hot spot, and a plateau is just one" {
  (metal, times) = drawn("1772392.4")
  expect hot_spots(metal.keys(), times).map(spot => (spot.peak.x, spot.cells.size))
    == [(5, 4), (1, 3), (8, 1)]
}

// 0 is sand. With so few times, many cells tie.
type Level = Int where 0 <= it <= 3

test "hot spots hold each cell once, and no neighbor outlasts a peak" (levels: [Level; 12]) {
  rows = levels.chunks(3).map(row => row.map(level => "{level}").join(""))
  (metal, times) = drawn("{rows[0]} {rows[1]}|{rows[2]} {rows[3]}".replace("0", "."))
  spots = hot_spots(metal.keys(), times)
  for cell in metal { expect spots.count(spot => spot.cells.has(cell)) == 1 }
  for spot in spots {
    for cell in spot.peak.neighbors() {
      expect not metal.has(cell) or times.at(cell) <= times.at(spot.peak)
    }
  }
}
