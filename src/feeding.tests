import ./samples { drawn }

fn at(x: Int, y: Int = 0, z: Int = 0) -> Cell { Cell { x, y, z } }

fn count_fed_from_origin(picture: Str) -> Int {
  (metal, times) = drawn(picture)
  fed_from(metal, times, [at(0)]).size
}

test count_fed_from_origin {
  "9753"        => 4
  "5555"        => 4  // A tie isn't a decrease.
  "9354"        => 2  // The 3 freezes first, and cuts off the rest.
  "9.53"        => 1
  "9. .5"       => 1  // Cells that only share an edge pass no metal.
  "913 8.4 765" => 8  // The 3 is fed the long way round.
  "9|8|7"       => 3
  "9|7|8"       => 2
  ".987"        => 0
}

test "each peak is a hot spot, and a plateau is just one" {
  (metal, times) = drawn("1772392.4")
  expect hot_spots(metal.keys(), times).map(spot => (spot.peak.x, spot.cells.size))
    == [(5, 4), (1, 3), (8, 1)]
}

// 0 is sand. With so few times, many cells tie.
type Level = Int where 0 <= it <= 3

test "hot spots hold each cell once, and no neighbor outlasts a peak" (levels: [Level; 12]) {
  rows = levels.chunks(3).map(row => row.map(level => "{level}").join(""))
  (metal, times) = drawn("{rows[0]} {rows[1]}|{rows[2]} {rows[3]}".replace("0", "."))
  spots = hot_spots(metal.keys(), times)
  for cell in metal { expect spots.count(spot => spot.cells.has(cell)) == 1 }
  for spot in spots {
    for cell in spot.peak.neighbors() {
      expect not metal.has(cell) or times.at(cell) <= times.at(spot.peak)
    }
  }
}

// Draws the casting again with each cell's steps from the sources, or a dash if it has no path.
fn steps_drawn(picture: Str, xs: List<Int>) -> Text {
  (metal, times) = drawn(picture)
  steps = steps_from(metal, times, xs.map(x => at(x)))
  layers = List.filled_by(times.cells.size, z => List.filled_by(times.cells[z].size, y => {
    List
      .filled_by(times.cells[z][y].size, x => match steps.get(at(x, y, z)) {
        some(count) => "{count}"
        none => if metal.has(at(x, y, z)) { "-" } else { "." }
      })
      .join("")
  }))

  layers.map(rows => rows.join(" ")).join("|")
}

test steps_drawn {
  "9753", [0]        => "0123"
  "5555", [1]        => "1012"
  "55555", [0, 4]    => "01210"
  "9354", [0]        => "01--"
  "98 87", [0]       => "01 12"        // A diagonal is two steps.
  "913 8.4 765", [0] => "016 1.5 234"  // The 3 is near, but its path isn't.
  "98|87", [0]       => "01|12"
  ".987", [0]        => ".---"
  "987", []          => "---"
}
