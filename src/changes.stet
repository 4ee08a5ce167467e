// The small changes to a layout that the search tries before it sweeps.
import ./grid { Cell }
import ./space { Layout, Space, is_just }
import ./spread { spread_over }

pub spec fn has_alone(layouts: [Layout], index: Int) -> Bool {
  any layout in layouts { is_just(layout, index) }
}

// First each riser is dropped, in case a later one has made it needless. With feeding limits,
// the risers are next spread out. Then each candidate goes in place of the risers that it clashes
// with, and again with those moved aside. Where that would make one riser too many, each of the
// others gives way in turn. Last, each candidate goes alone, since a riser that misses its margin
// in company hides what the others feed.
//
// The candidates that are nearest to a target come first. The list is reversed, to be popped.
pub fn changes_to(space: Space, placed: Layout, targets: [Cell]) -> List<Layout> {
  proved require space.allows(placed)
  claim space.allows_all(result)
  claim if space.max_risers > 0 {
    every index in 0..space.candidates.size { has_alone(result, index) }
  }

  var changes = without_each(placed)
  if space.has_feeding_limits and spread_out(space, placed) is some(layout) { changes.push(layout) }

  order = nearest_first(space, targets)
  for added in order {
    invariant space.allows_all(changes)

    if placed.has(added) { continue }
    for kept in with_room(space, clear_of(space, added, placed)) {
      changes.push((kept + [added]).sorted())
    }

    for kept in with_room(space, placed) {
      if squeeze_in(space, added, kept) is some(layout) { changes.push(layout) }
    }
  }

  if space.max_risers > 0 {
    for done, alone in order {
      invariant every index in order[..done] { has_alone(changes, index) }

      changes.push([alone])
    }
  }

  changes.reversed()
}

// Returns the layout without the risers that are in the added one's way.
fn clear_of(space: Space, added: Size, layout: Layout) -> Layout {
  proved require added < space.candidates.size, space.is_clear(layout)
  claim space.is_clear(result), space.can_join(result, added)
  claim result.size <= layout.size

  layout.filter(index => not space.clash(index, added))
}

// Returns the ways to make room in a layout for one more riser.
fn with_room(space: Space, layout: Layout) -> List<Layout> {
  claim if layout.size <= space.max_risers {
    every kept in result { kept.size < space.max_risers }
  }

  claim every kept in result {
    every index in kept { layout.has(index) }
  }

  claim if space.is_clear(layout) {
    every kept in result { space.is_clear(kept) }
  }

  if layout.size < space.max_risers { [layout] } else { without_each(layout) }
}

fn without_each(layout: Layout) -> List<Layout> {
  List.filled_by(layout.size, gone => layout[..gone] + layout[gone + 1..])
}

// Adds a riser, and moves each one that's in its way to the nearest free seat at the same height.
// Returns none if there's no such seat.
fn squeeze_in(space: Space, added: Size, others: Layout) -> Layout? {
  proved require added < space.candidates.size, space.is_clear(others)
  claim if result is some(layout) { layout.size <= others.size + 1 }
  claim if result is some(layout) { space.is_clear(layout) }

  var layout: Layout = [added], in_the_way = List<Size>()
  for done, index in others {
    invariant layout.size + in_the_way.size == done + 1
    invariant every placed in layout { placed == added or others[..done].has(placed) }

    if space.clash(index, added) { in_the_way.push(index) } else { layout.push(index) }
  }

  for index in in_the_way {
    layout.push(try free_place(space, layout, index, space.candidates[index].seat))
  }

  layout.sorted()
}

// Moves all of the risers at once, to share the part evenly. Changes of one riser are slow to do
// that, since a cell that one gains is often lost at its other side. Returns none if one has no
// seat.
fn spread_out(space: Space, placed: Layout) -> Layout? {
  claim if result is some(layout) { layout.size == placed.size }
  claim if result is some(layout) { space.is_clear(layout) }

  middles = spread_over(space.cells, placed.map(index => space.candidates[index].seat))
  var layout = Layout()
  for at, index in placed {
    layout.push(try free_place(space, layout, index, middles[at]))
  }

  layout.sorted()
}

// Finds the candidate that's nearest to `wanted` and can join the layout, of those with the same
// size and height as the one at `index`.
fn free_place(space: Space, layout: Layout, index: Size, wanted: Cell) -> Size? {
  claim if result is some(place) { space.can_join(layout, place) }

  moved = space.candidates[index]
  free = space.indexes().filter(place => {
    riser = space.candidates[place]
    riser.size == moved.size
      and riser.seat.z == moved.seat.z
      and not layout.any(other => space.clash(other, place))
  })

  free.min_by(place => squared_distance(space.candidates[place].seat, wanted))
}

// Orders the candidates by their distance from a target. Those on one seat stay smallest first.
fn nearest_first(space: Space, targets: [Cell]) -> List<Size> {
  claim every index: Size { result.has(index) == (index < space.candidates.size) }

  distances = space.candidates.map(riser => {
    targets.map(target => squared_distance(riser.seat, target)).min()
      else panic("a search only goes on while a cell is unfed")
  })

  space.indexes().sorted_by(index => distances[index])
}

fn squared_distance(a: Cell, b: Cell) -> Int {
  (a.x - b.x).pow(2) + (a.y - b.y).pow(2) + (a.z - b.z).pow(2)
}
