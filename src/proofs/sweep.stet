// Why a sweep leaves out no layout.
part of sweep

// Says whether the list has `start` with each later candidate that can join it, up to `end`.
spec fn is_extended(space: Space, layouts: [Layout], start: [Size], end: Int) -> Bool {
  start.size >= space.max_risers or every added: Size {
    if added < end
        and (start.is_empty() or start[start.size - 1] < added)
        and space.can_join(start, added) {
      any layout in layouts { layout == start + [added] }
    }
  }
}

// Any layout is built up from the empty one, by adding a later candidate each time.
proof fn none_is_left_out(space: Space, layouts: [Layout], wanted: [Size]) {
  require layouts.size > 0 and layouts[0].is_empty()
  require every start in layouts { is_extended(space, layouts, start, space.candidates.size) }

  require space.has(wanted)
  claim any layout in layouts { layout == wanted }

  if wanted.last() is some(added) {
    start = wanted[..wanted.size - 1]
    none_is_left_out(space, layouts, start)
  }
}
