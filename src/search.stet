// Proposes layouts of risers. It keeps the layout that has left the fewest cells cut off, and tries
// each change of one riser to that, starting nearest to the hot spots. When those run out, it
// sweeps through all the other layouts, if there aren't too many.
import ./casting { Casting }
import ./feeding { HotSpot, hot_spots }
import ./grid { Cell }
import ./job { Job }
import ./riser { Riser, are_clear, candidates, clear_each_other }
import ./trial { Trial }

// Positions in the list of candidates, in rising order.
type Layout = List<Size>

pub type Search {
  pub readonly candidates: List<Riser>,
  pub readonly best: Trial,
  pub readonly max_risers: Size,
  pub readonly cell_mm: Int,
  sweep_limit: Size,
  cells: Set<Cell>,
  fed_masks: Set<List<Bool>> = Set(),  // Each says which of `cells` some trial fed.
  best_layout: Layout = [],
  proposed: Layout = [],
  tried: Set<Layout>,
  changes: List<Layout> = [],  // In both lists, the next to try is last.
  sweep: List<Layout> = [],
  pub readonly has_swept: Bool = false,
}
  claim are_within(@changes, @max_risers), are_within(@sweep, @max_risers)
  claim @best_layout.size <= @max_risers, @proposed.size <= @max_risers
  claim are_all_clear(@candidates, @cell_mm, @changes), are_all_clear(@candidates, @cell_mm, @sweep)
  claim is_clear(@candidates, @cell_mm, @best_layout), is_clear(@candidates, @cell_mm, @proposed)

spec fn are_within(layouts: [Layout], max_risers: Int) -> Bool {
  every layout in layouts { layout.size <= max_risers }
}

// Says whether the layout's risers exist, and clear each other.
spec fn is_clear(risers: [Riser], cell_mm: Int, layout: [Size]) -> Bool {
  (every index in layout { index < risers.size }) and every i, a in layout {
    every j, b in layout { i == j or are_clear(risers[a], risers[b], cell_mm) }
  }
}

spec fn are_all_clear(risers: [Riser], cell_mm: Int, layouts: [Layout]) -> Bool {
  every layout in layouts { is_clear(risers, cell_mm, layout) }
}

// Says whether the added riser clears each one in the layout.
spec fn can_join(risers: [Riser], cell_mm: Int, layout: [Size], added: Size) -> Bool {
  added < risers.size and every index in layout {
    index < risers.size
      and are_clear(risers[index], risers[added], cell_mm)
      and are_clear(risers[added], risers[index], cell_mm)
  }
}

// `bare` is the trial with no risers.
pub fn Search.new(job: Job, casting: Casting, sweep_limit: Size, take bare: Trial) -> Search {
  var search = Search {
    candidates: candidates(job, casting),
    best: bare,
    max_risers: job.max_risers,
    cell_mm: job.cell_mm,
    sweep_limit,
    cells: casting.cells,
    tried: Set(),
  }

  search.tried.add([])
  search.changes = search.changes_to_best()
  search
}

pub fn Search.tried_count(self) -> Size { @tried.size }

// Returns a layout that hasn't been tried, or none if no candidate is left.
pub fn Search.propose(edit self) -> List<Riser>? {
  claim if result is some(risers) {
    risers.size <= @max_risers and every riser in risers { @candidates.has(riser) }
  }

  claim if result is some(risers) { clear_each_other(risers, @cell_mm) }

  while @next_layout() is some(layout) {
    if not @tried.add(layout) { continue }
    @proposed = layout
    return @proposed.map(index => @candidates[index])
  }

  none
}

fn Search.next_layout(edit self) -> Layout? {
  claim if result is some(layout) { layout.size <= @max_risers }
  claim if result is some(layout) { is_clear(@candidates, @cell_mm, layout) }

  if @changes.pop() is some(layout) { return layout }
  if not @has_swept {
    @sweep = (try @all_layouts()).reversed()
    @has_swept = true
  }

  @sweep.pop()
}

// Returns every layout of one riser or more, with the fewest risers first. Returns none if there
// are too many to sweep.
fn Search.all_layouts(self) -> List<Layout>? {
  claim if result is some(layouts) { are_within(layouts, @max_risers) }
  claim if result is some(layouts) { are_all_clear(@candidates, @cell_mm, layouts) }

  var layouts: List<Layout> = [[]]
  var next = 0
  while next < layouts.size and layouts[next].size < @max_risers {
    start = copy layouts[next]
    first = if start.last() is some(last) { last + 1 } else { 0 }
    for added in first..@candidates.size {
      if start.any(index => @clash(index, added)) { continue }
      if layouts.size > @sweep_limit { return none }
      layouts.push(start + [added])
    }

    next += 1
  }

  layouts.split_off(1)
}

// Takes the trial of the latest proposal, and returns true if it's the new best.
pub fn Search.learn(edit self, take trial: Trial) -> Bool {
  cut_off = Set.of(trial.cut_off)
  @fed_masks.add(@cells.map(cell => not cut_off.has(cell)))

  if (trial.cut_off.size, trial.risers.size) >= (@best.cut_off.size, @best.risers.size) {
    return false
  }

  @best = trial
  @best_layout = @proposed
  @changes = @changes_to_best()
  true
}

// Says whether any one trial fed the whole hot spot. Its peak alone wouldn't do, since a riser
// nearby can shift a peak by a cell and leave it cut off.
pub fn Search.has_reached(self, spot: HotSpot) -> Bool {
  is_in_spot = @cells.map(cell => spot.cells.has(cell))
  @fed_masks.any(is_fed => every index, is_in in is_in_spot { is_fed[index] or not is_in })
}

// First each riser is dropped, in case a later one has made it needless. Then each candidate goes
// in place of the risers that it clashes with, and again with those moved aside. Where that would
// make one riser too many, each of the others gives way in turn.
fn Search.changes_to_best(self) -> List<Layout> {
  claim are_within(result, @max_risers)
  claim are_all_clear(@candidates, @cell_mm, result)

  placed = @best_layout
  var changes = without_each(placed)
  for added in @nearest_first() {
    invariant are_all_clear(@candidates, @cell_mm, changes)

    if placed.has(added) { continue }
    for kept in @with_room(@clear_of(added, placed)) { changes.push((kept + [added]).sorted()) }

    for kept in @with_room(placed) {
      if @squeeze_in(added, kept) is some(layout) { changes.push(layout) }
    }
  }

  changes.reversed()
}

// Returns the layout without the risers that are in the added one's way.
fn Search.clear_of(self, added: Size, layout: Layout) -> Layout {
  proved require added < @candidates.size, is_clear(@candidates, @cell_mm, layout)
  claim is_clear(@candidates, @cell_mm, result), can_join(@candidates, @cell_mm, result, added)
  claim result.size <= layout.size

  layout.filter(index => not @clash(index, added))
}

// Returns the ways to make room in a layout for one more riser.
fn Search.with_room(self, layout: Layout) -> List<Layout> {
  claim if layout.size <= @max_risers { are_within(result, @max_risers - 1) }
  claim every kept in result {
    every index in kept { layout.has(index) }
  }

  claim if is_clear(@candidates, @cell_mm, layout) { are_all_clear(@candidates, @cell_mm, result) }

  if layout.size < @max_risers { [layout] } else { without_each(layout) }
}

fn without_each(layout: Layout) -> List<Layout> {
  List.filled_by(layout.size, gone => layout[..gone] + layout[gone + 1..])
}

// Adds a riser, and moves each one that's in its way to the nearest free seat at the same height.
// Returns none if there's no such seat.
fn Search.squeeze_in(self, added: Size, others: Layout) -> Layout? {
  proved require added < @candidates.size, is_clear(@candidates, @cell_mm, others)
  claim if result is some(layout) { layout.size <= others.size + 1 }
  claim if result is some(layout) { is_clear(@candidates, @cell_mm, layout) }

  var layout: Layout = [added], in_the_way = List<Size>()
  for done, index in others {
    invariant layout.size + in_the_way.size == done + 1
    invariant every placed in layout { placed == added or others[..done].has(placed) }

    if @clash(index, added) { in_the_way.push(index) } else { layout.push(index) }
  }

  for index in in_the_way {
    invariant is_clear(@candidates, @cell_mm, layout)

    moved = @candidates[index]
    free = @indexes().filter(place => {
      riser = @candidates[place]
      riser.size == moved.size
        and riser.seat.z == moved.seat.z
        and not layout.any(other => @clash(other, place))
    })

    layout.push(try free.min_by(place => squared_distance(@candidates[place].seat, moved.seat)))
  }

  layout.sorted()
}

fn Search.clash(self, a: Size, b: Size) -> Bool {
  @candidates[a].clashes_with(@candidates[b], @cell_mm)
}

// Orders the candidates by their distance from a hot spot. Those on one seat stay smallest first.
fn Search.nearest_first(self) -> List<Size> {
  claim every index: Size { result.has(index) == (index < @candidates.size) }

  peaks = hot_spots(@best.cut_off, @best.times).map(spot => spot.peak)
  distances = @candidates.map(riser => {
    peaks.map(peak => squared_distance(riser.seat, peak)).min()
      else panic("a search only goes on while there's a hot spot")
  })

  @indexes().sorted_by(index => distances[index])
}

fn squared_distance(a: Cell, b: Cell) -> Int {
  (a.x - b.x).pow(2) + (a.y - b.y).pow(2) + (a.z - b.z).pow(2)
}

fn Search.indexes(self) -> List<Size> { List.filled_by(@candidates.size, index => index) }
