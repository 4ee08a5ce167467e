// Goes through all of the search space's layouts, with the fewest risers first.
part proofs/sweep

import ./space { Layout, Space }

pub type Sweep {
  listed: List<Layout> = [[]],
  passed: Size = 0,    // It has gone past so many of those,
  extended: Size = 0,  // and so many have been listed again with each later candidate.
}
  claim @listed.size > 0 and @listed[0].is_empty(), @extended <= @passed <= @listed.size

// Says whether this is a sweep of that space, which has only gone past layouts that were seen.
pub spec fn Sweep.is_of(self, space: Space, seen: Set<Layout>) -> Bool {
  @lists(space) and every at in 0..@passed { seen.has(@listed[at]) }
}

spec fn Sweep.lists(self, space: Space) -> Bool {
  (every layout in @listed { space.has(layout) }) and every at in 0..@extended {
    is_extended(space, @listed, @listed[at], space.candidates.size)
  }
}

pub fn Sweep.new() -> Sweep { Sweep {} }

// Moves on to the next layout that hasn't been seen, or returns none if there's none. There may be
// billions, so it lists more only when it has passed all that it has.
pub fn Sweep.next_unseen(edit self, space: Space, seen: Set<Layout>) -> Layout? {
  proved require @is_of(space, seen)
  claim @is_of(space, seen)
  claim if result is some(layout) {
    space.has(layout) and not seen.has(layout)
  } else {
    space.is_covered_by(seen)
  }

  while @extended < @listed.size {
    if @passed == @listed.size {
      @extend(space)
    } else if seen.has(@listed[@passed]) {
      @passed += 1
    } else {
      return @listed[@passed]
    }
  }

  prove every layout: Layout {
    if space.has(layout) { @listed.has(layout) }
  } by {
    none_is_left_out(space, @listed, layout)
  }

  none
}

// Lists the next layout again with each later candidate that can join it.
fn Sweep.extend(edit self, space: Space) {
  proved require @extended < @passed, @lists(space)
  claim @lists(space)

  start = copy @listed[@extended]
  if start.size < space.max_risers {
    first = if start.last() is some(last) { last + 1 } else { 0 }
    for added in first..space.candidates.size {
      invariant every layout in @listed { space.has(layout) }
      invariant is_extended(space, @listed, start, added)

      if not start.any(index => space.clash(index, added)) { @listed.push(start + [added]) }
    }
  }

  @extended += 1
}

// Says whether every layout of the space is among these.
pub fn are_all_layouts(space: Space, layouts: Set<Layout>) -> Bool {
  claim result == space.is_covered_by(layouts)

  var sweep = Sweep.new()
  sweep.next_unseen(space, layouts) is none
}
