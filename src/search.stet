// Proposes layouts of risers. It keeps the layout that has had the fewest faults, and tries each
// change of one riser to that, starting nearest to its faults, and then each riser alone. When
// those run out, it sweeps through the other layouts, with the fewest risers first.
//
// Existing risers can lead it away from a plan. So before it gives up on a job that has some, it
// starts over as if there were none, and replays the scores of the layouts that it has tried.
part proofs/search

import ./casting { Casting }
import ./feeding { hot_spots }
import ./grid { Cell }
import ./job { Job }
import ./riser {
  Riser, are_clear, candidates, clear_each_other, has_all_that_fit, is_allowed_layout,
}
import ./spread { spread_over }
import ./trial { Rank, Trial }

// Positions in the list of candidates, in rising order.
pub type Layout = List<Size>

// All that the search steers by in a trial.
data Score { rank: Rank, faults: List<Cell> }

fn Score.of(trial: Trial) -> Score {
  var faults = hot_spots(trial.cut_off, trial.times).map(spot => spot.peak)
  if trial.supply is some(supply) {
    if supply.farthest() is some(link) { faults.push(link.cell) }
    for index, zone in supply.zones {
      if zone.short_count() > 0 { faults.push(trial.risers[index].seat) }
    }
  }

  Score { rank: trial.rank(), faults }
}

pub type Search {
  pub readonly candidates: List<Riser>,
  pub readonly max_risers: Size,
  pub readonly cell_mm: Int,
  pub readonly sweep_limit: Size,
  cells: List<Cell>,
  has_feeding_limits: Bool,
  lead: Layout = [],  // The best layout since the search last started.
  lead_score: Score,
  bare_score: Score,
  will_start_over: Bool = false,
  scores: Map<Layout, Score> = Map(),  // Those of the trials from before it starts over.
  to_replay: Set<Layout> = Set(),      // These were tried before that, and haven't come up since.
  proposed: Layout = [],
  pub readonly tried: Set<Layout>,
  changes: List<Layout> = [],  // The next to try is last.
  sweep: List<Layout> = [[]],  // The layouts that the sweep has listed so far.
  passed: Size = 0,            // So many of those have been tried,
  extended: Size = 0,          // and so many have been listed again with each later candidate.
  swept_count: Size = 0,       // The sweep itself has proposed so many.
  pub readonly has_swept: Bool = false,
}
  claim are_within(@changes, @max_risers), are_within(@sweep, @max_risers)
  claim @lead.size <= @max_risers, @proposed.size <= @max_risers
  claim are_all_clear(@candidates, @cell_mm, @changes), are_all_clear(@candidates, @cell_mm, @sweep)
  claim is_clear(@candidates, @cell_mm, @lead), is_clear(@candidates, @cell_mm, @proposed)
  claim @tried.has([]), @tried.has(@lead), @tried.has(@proposed)
  claim @swept_count < @tried.size, @to_replay.is_empty() or @sweep_limit < @tried.size
  claim every layout in @to_replay { @tried.has(layout) }
  claim @sweep.size > 0 and @sweep[0].is_empty(), @extended <= @passed <= @sweep.size
  claim every at in 0..@passed { @tried.has(@sweep[at]) }
  claim every at in 0..@extended {
    is_extended(@candidates, @cell_mm, @max_risers, @sweep, @sweep[at], @candidates.size)
  }

  claim if @has_swept { @has_tried_all() }

spec fn are_within(layouts: [Layout], max_risers: Int) -> Bool {
  every layout in layouts { layout.size <= max_risers }
}

// Says whether the layout's risers exist, and clear each other.
spec fn is_clear(risers: [Riser], cell_mm: Int, layout: [Size]) -> Bool {
  (every index in layout { index < risers.size }) and every i, a in layout {
    every j, b in layout { i == j or are_clear(risers[a], risers[b], cell_mm) }
  }
}

spec fn are_all_clear(risers: [Riser], cell_mm: Int, layouts: [Layout]) -> Bool {
  every layout in layouts { is_clear(risers, cell_mm, layout) }
}

// Says whether the added riser clears each one in the layout.
spec fn can_join(risers: [Riser], cell_mm: Int, layout: [Size], added: Size) -> Bool {
  added < risers.size and every index in layout {
    index < risers.size
      and are_clear(risers[index], risers[added], cell_mm)
      and are_clear(risers[added], risers[index], cell_mm)
  }
}

// Says whether a sweep has to try this layout. It only takes each set of risers in rising order.
spec fn is_possible(risers: [Riser], cell_mm: Int, max_risers: Int, layout: [Size]) -> Bool {
  layout.size <= max_risers and is_clear(risers, cell_mm, layout) and every j in 0..layout.size {
    every i in 0..j { layout[i] < layout[j] }
  }
}

// Says whether these are the candidates that the layout names.
pub spec fn names(layout: [Size], candidates: [Riser], risers: [Riser]) -> Bool {
  layout.size == risers.size and every at, index in layout { candidates.get(index) == risers[at] }
}

// Says whether every layout that a sweep has to try has been proposed.
pub spec fn Search.has_tried_all(self) -> Bool {
  every layout: Layout {
    if is_possible(@candidates, @cell_mm, @max_risers, layout) { @tried.has(layout) }
  }
}

spec fn is_just(layout: [Size], index: Int) -> Bool { layout.size == 1 and layout[0] == index }

spec fn has_alone(layouts: [Layout], index: Int) -> Bool {
  any layout in layouts { is_just(layout, index) }
}

// Says whether each candidate has been tried alone, or is waiting to be.
pub spec fn Search.overlooks_none(self) -> Bool {
  @max_risers == 0 or every index in 0..@candidates.size {
    has_alone(@changes, index) or any layout in @tried { is_just(layout, index) }
  }
}

// `bare` is the trial with no risers.
pub fn Search.new(job: Job, casting: Casting, sweep_limit: Size, bare: Trial) -> Search {
  claim result.overlooks_none()

  score = Score.of(bare)
  var search = Search {
    candidates: candidates(job, casting),
    max_risers: job.max_risers,
    cell_mm: job.cell_mm,
    sweep_limit,
    cells: casting.cells.keys(),
    has_feeding_limits: job.feeding is not none,
    lead_score: score,
    bare_score: score,
    tried: Set.of([Layout()]),
  }

  search.changes = search.changes_to_lead()
  search
}

pub fn Search.tried_count(self) -> Size { @tried.size }

// Returns a layout that hasn't been tried, or none if no candidate is left.
pub fn Search.propose(edit self) -> List<Riser>? {
  claim if result is some(risers) {
    risers.size <= @max_risers and every riser in risers { @candidates.has(riser) }
  }

  claim if result is some(risers) { clear_each_other(risers, @cell_mm) }
  claim if result is some(risers) {
    every layout in @tried {
      (old @tried).has(layout) or names(layout, @candidates, risers)
    }
  }

  claim if (old self).overlooks_none() { @overlooks_none() }
  claim if result is none { @changes.is_empty() }
  claim if result is not none { @tried.size == old @tried.size + 1 }
  claim if result is none {
    identical(@tried, old @tried)
      and if @has_swept { @has_tried_all() } else { @tried.size > @sweep_limit }
  }

  loop {
    invariant identical(@tried, old @tried)

    if (try_next(edit @changes, edit @tried, @to_replay) else @next_in_sweep()) is some(layout) {
      @proposed = layout
      if not @to_replay.swap_remove(layout) { return layout.map(index => @candidates[index]) }

      // A layout that missed its margin has no score.
      if @scores.get(layout) is some(score) and score.rank < @lead_score.rank { @follow(score) }
    } else if @will_start_over and not @has_swept {
      @start_over()
    } else {
      return none
    }
  }
}

// From here on, it comes to the same layouts, in the same order, as a new search would.
fn Search.start_over(edit self) {
  proved require @sweep_limit < @tried.size
  claim @overlooks_none()

  @will_start_over = false
  @to_replay = @tried
  @to_replay.swap_remove([])
  @sweep = [[]]
  @passed = 0
  @extended = 0
  @swept_count = 0
  @proposed = []
  @follow(@bare_score)
}

// Goes on from the latest proposal, which has this score.
fn Search.follow(edit self, take score: Score) {
  claim @overlooks_none()

  @lead = @proposed
  @lead_score = score
  @changes = @changes_to_lead()
}

// Makes the existing risers the latest proposal, so that they aren't proposed again, and has the
// search start over before it gives up. They have to be in the order of the candidates.
pub fn Search.count_as_proposed(edit self, risers: [Riser]) {
  proved require 0 < risers.size <= @max_risers, clear_each_other(risers, @cell_mm)
  proved require every layout in @tried { layout.is_empty() }
  claim @tried.size == old @tried.size + 1
  claim every layout in @tried {
    (old @tried).has(layout) or names(layout, @candidates, risers)
  }

  claim if (old self).overlooks_none() { @overlooks_none() }

  @proposed = risers.map(riser => @candidates.find(riser) else panic("each one is a candidate"))
  @tried.add(@proposed)
  @will_start_over = true
}

// Marks the sweep's next layout as tried. Returns none if there's none, or the limit is reached.
fn Search.next_in_sweep(edit self) -> Layout? {
  claim if result is some(layout) { layout.size <= @max_risers }
  claim if result is some(layout) { is_clear(@candidates, @cell_mm, layout) }
  claim every layout in old @tried { @tried.has(layout) }

  // At the limit, all that's left to find out is whether any layout has never been tried.
  if @swept_count >= @sweep_limit { @to_replay.clear() }
  @pass_tried()
  if @passed == @sweep.size {
    prove every layout: Layout {
      if is_possible(@candidates, @cell_mm, @max_risers, layout) { @sweep.has(layout) }
    } by {
      none_is_left_out(@candidates, @cell_mm, @max_risers, @sweep, layout)
    }

    @has_swept = true
    return none
  }

  if @swept_count >= @sweep_limit { return none }
  @tried.add(@sweep[@passed])
  @swept_count += 1
  @sweep[@passed]
}

// Moves the sweep on to a layout that's still to be tried or replayed, or to its end. There may be
// billions, so it lists more only when it has passed all that it has.
fn Search.pass_tried(edit self) {
  claim if @passed < @sweep.size {
    not @tried.has(@sweep[@passed]) or @to_replay.has(@sweep[@passed])
  } else {
    @extended == @sweep.size
  }

  while @extended < @sweep.size {
    if @passed == @sweep.size {
      @extend_sweep()
    } else if @tried.has(@sweep[@passed]) and not @to_replay.has(@sweep[@passed]) {
      @passed += 1
    } else {
      return
    }
  }
}

// Lists the next layout again with each later candidate that can join it.
fn Search.extend_sweep(edit self) {
  proved require @extended < @passed

  start = copy @sweep[@extended]
  if start.size < @max_risers {
    first = if start.last() is some(last) { last + 1 } else { 0 }
    for added in first..@candidates.size {
      invariant are_within(@sweep, @max_risers), are_all_clear(@candidates, @cell_mm, @sweep)
      invariant is_extended(@candidates, @cell_mm, @max_risers, @sweep, start, added)

      if not start.any(index => @clash(index, added)) { @sweep.push(start + [added]) }
    }
  }

  @extended += 1
}

// Takes layouts from the end of the list until one is still to be tried or replayed, and marks that
// one as tried.
fn try_next(
  edit waiting: List<Layout>,
  edit tried: Set<Layout>,
  to_replay: Set<Layout>,
) -> Layout? {
  proved require every layout in to_replay { tried.has(layout) }
  claim every layout: Layout {
    tried.has(layout) == ((old tried).has(layout) or result == layout)
  }

  claim every layout in old waiting { waiting.has(layout) or tried.has(layout) }
  claim every layout in waiting { (old waiting).has(layout) }
  claim if result is some(layout) {
    (old waiting).has(layout)
      and if to_replay.has(layout) {
        identical(tried, old tried)
      } else {
        tried.size == old tried.size + 1
      }
  } else {
    waiting.is_empty() and identical(tried, old tried)
  }

  while waiting.pop() is some(layout) {
    if to_replay.has(layout) or tried.add(layout) { return layout }
  }

  none
}

// Takes the trial of the latest proposal.
pub fn Search.learn(edit self, trial: Trial) {
  claim if (old self).overlooks_none() { @overlooks_none() }

  if @will_start_over { @scores[@proposed] = Score.of(trial) }
  if trial.rank() < @lead_score.rank { @follow(Score.of(trial)) }
}

// First each riser is dropped, in case a later one has made it needless. With feeding limits,
// the risers are next spread out. Then each candidate goes in place of the risers that it clashes
// with, and again with those moved aside. Where that would make one riser too many, each of the
// others gives way in turn. Last, each candidate goes alone, since a riser that misses its margin
// in company hides what the others feed.
fn Search.changes_to_lead(self) -> List<Layout> {
  claim are_within(result, @max_risers)
  claim are_all_clear(@candidates, @cell_mm, result)
  claim if @max_risers > 0 {
    every index in 0..@candidates.size { has_alone(result, index) }
  }

  placed = @lead
  var changes = without_each(placed)
  if @has_feeding_limits and @spread_out(placed) is some(layout) { changes.push(layout) }

  order = @nearest_first()
  for added in order {
    invariant are_within(changes, @max_risers), are_all_clear(@candidates, @cell_mm, changes)

    if placed.has(added) { continue }
    for kept in @with_room(@clear_of(added, placed)) { changes.push((kept + [added]).sorted()) }

    for kept in @with_room(placed) {
      if @squeeze_in(added, kept) is some(layout) { changes.push(layout) }
    }
  }

  if @max_risers > 0 {
    for done, alone in order {
      invariant every index in order[..done] { has_alone(changes, index) }

      changes.push([alone])
    }
  }

  changes.reversed()
}

// Returns the layout without the risers that are in the added one's way.
fn Search.clear_of(self, added: Size, layout: Layout) -> Layout {
  proved require added < @candidates.size, is_clear(@candidates, @cell_mm, layout)
  claim is_clear(@candidates, @cell_mm, result), can_join(@candidates, @cell_mm, result, added)
  claim result.size <= layout.size

  layout.filter(index => not @clash(index, added))
}

// Returns the ways to make room in a layout for one more riser.
fn Search.with_room(self, layout: Layout) -> List<Layout> {
  claim if layout.size <= @max_risers { are_within(result, @max_risers - 1) }
  claim every kept in result {
    every index in kept { layout.has(index) }
  }

  claim if is_clear(@candidates, @cell_mm, layout) { are_all_clear(@candidates, @cell_mm, result) }

  if layout.size < @max_risers { [layout] } else { without_each(layout) }
}

fn without_each(layout: Layout) -> List<Layout> {
  List.filled_by(layout.size, gone => layout[..gone] + layout[gone + 1..])
}

// Adds a riser, and moves each one that's in its way to the nearest free seat at the same height.
// Returns none if there's no such seat.
fn Search.squeeze_in(self, added: Size, others: Layout) -> Layout? {
  proved require added < @candidates.size, is_clear(@candidates, @cell_mm, others)
  claim if result is some(layout) { layout.size <= others.size + 1 }
  claim if result is some(layout) { is_clear(@candidates, @cell_mm, layout) }

  var layout: Layout = [added], in_the_way = List<Size>()
  for done, index in others {
    invariant layout.size + in_the_way.size == done + 1
    invariant every placed in layout { placed == added or others[..done].has(placed) }

    if @clash(index, added) { in_the_way.push(index) } else { layout.push(index) }
  }

  for index in in_the_way {
    invariant is_clear(@candidates, @cell_mm, layout)

    layout.push(try @free_place(layout, index, @candidates[index].seat))
  }

  layout.sorted()
}

// Moves all of the risers at once, to share the part evenly. Changes of one riser are slow to do
// that, since a cell that one gains is often lost at its other side. Returns none if one has no
// seat.
fn Search.spread_out(self, placed: Layout) -> Layout? {
  claim if result is some(layout) { layout.size == placed.size }
  claim if result is some(layout) { is_clear(@candidates, @cell_mm, layout) }

  targets = spread_over(@cells, placed.map(index => @candidates[index].seat))
  var layout = Layout()
  for at, index in placed { layout.push(try @free_place(layout, index, targets[at])) }

  layout.sorted()
}

// Finds the candidate that's nearest to the target and can join the layout, of those with the same
// size and height as the one at `index`.
fn Search.free_place(self, layout: Layout, index: Size, target: Cell) -> Size? {
  claim if result is some(place) { can_join(@candidates, @cell_mm, layout, place) }

  moved = @candidates[index]
  free = @indexes().filter(place => {
    riser = @candidates[place]
    riser.size == moved.size
      and riser.seat.z == moved.seat.z
      and not layout.any(other => @clash(other, place))
  })

  free.min_by(place => squared_distance(@candidates[place].seat, target))
}

fn Search.clash(self, a: Size, b: Size) -> Bool {
  @candidates[a].clashes_with(@candidates[b], @cell_mm)
}

// Orders the candidates by their distance from a fault. Those on one seat stay smallest first.
fn Search.nearest_first(self) -> List<Size> {
  claim every index: Size { result.has(index) == (index < @candidates.size) }

  distances = @candidates.map(riser => {
    @lead_score.faults.map(fault => squared_distance(riser.seat, fault)).min()
      else panic("a search only goes on while there's a fault")
  })

  @indexes().sorted_by(index => distances[index])
}

fn squared_distance(a: Cell, b: Cell) -> Int {
  (a.x - b.x).pow(2) + (a.y - b.y).pow(2) + (a.z - b.z).pow(2)
}

fn Search.indexes(self) -> List<Size> { List.filled_by(@candidates.size, index => index) }
