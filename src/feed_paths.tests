import ./samples { drawn }

fn at(x: Int, y: Int = 0, z: Int = 0) -> Cell { Cell { x, y, z } }

fn count_fed_from_origin(picture: Str) -> Int {
  (metal, times) = drawn(picture)
  fed_from(metal, times, [at(0)]).size
}

test count_fed_from_origin {
  "9753"        => 4
  "5555"        => 4  // A tie isn't a decrease.
  "9354"        => 2  // The 3 freezes first, and cuts off the rest.
  "9.53"        => 1
  "9. .5"       => 1  // Cells that only share an edge pass no metal.
  "913 8.4 765" => 8  // The 3 is fed the long way round.
  "9|8|7"       => 3
  "9|7|8"       => 2
  ".987"        => 0
}

// Draws the casting again with each cell's steps from the sources, or a dash if it has no path.
fn steps_drawn(picture: Str, xs: List<Int>) -> Text {
  (metal, times) = drawn(picture)
  steps = steps_from(metal, times, xs.map(x => at(x)))
  layers = List.filled_by(times.cells.size, z => List.filled_by(times.cells[z].size, y => {
    List
      .filled_by(times.cells[z][y].size, x => match steps.get(at(x, y, z)) {
        some(count) => "{count}"
        none => if metal.has(at(x, y, z)) { "-" } else { "." }
      })
      .join("")
  }))

  layers.map(rows => rows.join(" ")).join("|")
}

test steps_drawn {
  "9753", [0]        => "0123"
  "5555", [1]        => "1012"
  "55555", [0, 4]    => "01210"
  "9354", [0]        => "01--"
  "98 87", [0]       => "01 12"        // A diagonal is two steps.
  "913 8.4 765", [0] => "016 1.5 234"  // The 3 is near, but its path isn't.
  "98|87", [0]       => "01|12"
  ".987", [0]        => ".---"
  "987", []          => "---"
}
