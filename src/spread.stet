// Spreads risers evenly over the part, by its shape alone. Only a simulation shows if that helps.
import ./grid { Cell }

// A place as it's seen from above, in cells.
data Point { x: F64, y: F64 }

// The number of cells that are closest to one point, and the sums of their positions.
data Share { count: Int = 0, x: Int = 0, y: Int = 0 }

// Moves each seat to the middle of the cells that are closest to it, again and again, until they
// settle. This is Lloyd's algorithm. Each keeps its height, and may end up off the part.
pub fn spread_over(cells: [Cell], seats: [Cell]) -> List<Cell> {
  var points = seats.map(seat => Point { x: F64(seat.x), y: F64(seat.y) })
  var seen = Set<List<Share>>()
  loop {
    shares = shares_of(cells, points)

    // It stops at any repeat, since rounding could make it go round and never stand still.
    if not seen.add(shares) { break }
    for index, share in shares {
      count = F64(share.count)
      if count > 0.0 {
        points[index] = Point { x: F64(share.x) / count, y: F64(share.y) / count }
      }
    }
  }

  List.filled_by(seats.size, index => Cell {
    x: rounded(points[index].x),
    y: rounded(points[index].y),
    z: seats[index].z,
  })
}

fn shares_of(cells: [Cell], points: [Point]) -> List<Share> {
  var shares = List.filled(points.size, Share {})
  for cell in cells {
    closest = points.find_min_by(point => squared_distance(point, cell)) else break
    edit share = shares[closest]
    share = Share { count: share.count + 1, x: share.x + cell.x, y: share.y + cell.y }
  }

  shares
}

fn squared_distance(point: Point, cell: Cell) -> F64 {
  (point.x - F64(cell.x)).powi(2) + (point.y - F64(cell.y)).powi(2)
}

fn rounded(position: F64) -> Int {
  position.round().to_int() else panic("a middle is on the grid")
}
