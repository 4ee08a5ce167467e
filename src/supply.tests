import ./samples { drawn }

// With 10 mm cells, a riser has metal for its own volume.
const limits = Feeding { distance_mm: 20, shrinkage_percent: 5.0, usable_percent: 10.0 }

fn riser_at(x: Int, y: Int = 0, diameter_mm: Int = 20, height_mm: Int = 20) -> Riser {
  seat = Cell { x, y, z: 0 }
  Riser { seat, size: RiserSize { diameter_mm, height_mm }, neck: [seat] }
}

fn supply_of(picture: Str, risers: [Riser]) -> Supply {
  (metal, times) = drawn(picture)
  Supply.of(limits, 10, metal, risers, times)
}

fn zone_sizes(picture: Str, risers: [Riser]) -> List<Int> {
  supply_of(picture, risers).zones.map(zone => zone.links.size)
}

test "a cell at just the distance is in a zone, the next is too far, and one cut off is neither" {
  supply = supply_of("987659", [riser_at(0)])
  expect supply.zones[0].links.map(link => link.distance_mm) == [0, 10, 20]
  expect supply.too_far.map(link => (link.cell.x, link.distance_mm)) == [(3, 30), (4, 40)]
}

test "a tie for the farthest cell goes to the lowest z, then y, then x" {
  expect supply_of("5555555", [riser_at(3)]).farthest()?.cell == Cell { x: 0, y: 0, z: 0 }
  expect supply_of("5555 555.", [riser_at(0)]).farthest()?.cell == Cell { x: 3, y: 0, z: 0 }
  expect supply_of("555 555|555 ...", [riser_at(0)]).farthest()?.cell == Cell { x: 2, y: 1, z: 0 }
  expect supply_of("555", [riser_at(0)]).farthest() is none
}

test "a cell goes to the riser with the shortest path, and not to one that's only closer" {
  expect zone_sizes("5555", [riser_at(0), riser_at(3)]) == [2, 2]
  expect zone_sizes("4678", [riser_at(0), riser_at(3)]) == [1, 3]
}

test "a tie goes to the larger volume, whether that's wider or higher" {
  expect zone_sizes("55555", [riser_at(0), riser_at(4, diameter_mm: 21)]) == [2, 3]
  expect zone_sizes("55555", [riser_at(0, diameter_mm: 21), riser_at(4, height_mm: 23)]) == [2, 3]
}

test "between equal volumes, a tie goes to the lowest y and then x" {
  expect zone_sizes("55555", [riser_at(4, diameter_mm: 40), riser_at(0, height_mm: 80)]) == [2, 3]
  expect zone_sizes("55 55", [riser_at(0, 1), riser_at(1, 0)]) == [1, 3]
}

test "a riser with metal to spare doesn't make up for one that's short" {
  supply = supply_of("555555", [riser_at(0, diameter_mm: 10), riser_at(5)])
  expect supply.zones.map(zone => zone.capacity) == [1, 6]
  expect supply.short_count() == 2
}

fn capacity(cell_mm: Int, diameter_mm: Int, height_mm: Int, shrinkage: F64, usable: F64) -> Int {
  capacity_of(
    Feeding { ..limits, shrinkage_percent: shrinkage, usable_percent: usable },
    cell_mm,
    RiserSize { diameter_mm, height_mm },
  )
}

test capacity {
  20, 60, 90, 3.0, 14.0                 => 116  // It's 116.6.
  20, 60, 90, 6.5, 14.0                 => 36
  20, 20, 20, 13.9, 14.0                => 0
  100_000, 100_000, 100_000, 0.1, 100.0 => 784
}

test "the most metal that a job can give a riser doesn't overflow" {
  expect capacity(1, 100_000, 100_000, 0.1, 100.0) / 1_000_000 == 784_612_765_234
}

test "the yield is rounded to the nearest percent" {
  expect supply_of("55", [riser_at(0)]).yield_percent == 24    // It's 24.1.
  expect supply_of("5555", [riser_at(0)]).yield_percent == 39  // It's 38.9.
}
