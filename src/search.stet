// Proposes layouts of risers. It keeps the layout that has had the fewest faults, and tries each
// change of one riser to that, starting nearest to its faults, and then each riser alone. When
// those run out, it sweeps through the other layouts, with the fewest risers first.
//
// Existing risers can lead it away from a plan. So before it gives up on a job that has some, it
// starts over as if there were none, and replays the scores of the layouts that it has tried.
part proofs/search

import ./casting { Casting }
import ./changes { changes_to, has_alone, is_just }
import ./feeding { hot_spots }
import ./grid { Cell }
import ./job { Job }
import ./riser { Riser, clear_each_other, has_all_that_fit, is_allowed_layout }
import ./space { Layout, Space, names }
import ./trial { Rank, Trial }

// All that the search steers by in a trial. The targets are the places that most need a riser.
data Score { rank: Rank, targets: List<Cell> }

fn Score.of(trial: Trial) -> Score {
  var targets = hot_spots(trial.cut_off, trial.times).map(spot => spot.peak)
  if trial.supply is some(supply) {
    if supply.farthest() is some(link) { targets.push(link.cell) }
    for index, zone in supply.zones {
      if zone.short_count() > 0 { targets.push(trial.risers[index].seat) }
    }
  }

  Score { rank: trial.rank(), targets }
}

pub type Search {
  pub readonly space: Space,
  pub readonly sweep_limit: Size,
  lead_rank: Rank,  // That of the best layout since the search last started.
  bare_score: Score,
  will_start_over: Bool = false,
  scores: Map<Layout, Score> = Map(),  // Those of the trials from before it starts over.
  to_replay: Set<Layout> = Set(),      // These were tried before that, and haven't come up since.
  proposed: Layout = [],
  pub readonly tried: Set<Layout>,
  changes: List<Layout> = [],  // The next to try is last.
  sweep: List<Layout> = [[]],  // The layouts that the sweep has listed so far.
  passed: Size = 0,            // So many of those have been tried,
  extended: Size = 0,          // and so many have been listed again with each later candidate.
  swept_count: Size = 0,       // The sweep itself has proposed so many.
  pub readonly has_swept: Bool = false,
}
  claim @space.allows_all(@changes), @space.allows_all(@sweep), @space.allows(@proposed)
  claim @tried.has([]), @tried.has(@proposed)
  claim @swept_count < @tried.size, @to_replay.is_empty() or @sweep_limit < @tried.size
  claim every layout in @to_replay { @tried.has(layout) }
  claim @sweep.size > 0 and @sweep[0].is_empty(), @extended <= @passed <= @sweep.size
  claim every at in 0..@passed { @tried.has(@sweep[at]) }
  claim every at in 0..@extended {
    is_extended(@space, @sweep, @sweep[at], @space.candidates.size)
  }

  claim if @has_swept { @space.is_covered_by(@tried) }

// Says whether each candidate has been tried alone, or is waiting to be.
pub spec fn Search.overlooks_none(self) -> Bool {
  @space.max_risers == 0 or every index in 0..@space.candidates.size {
    has_alone(@changes, index) or any layout in @tried { is_just(layout, index) }
  }
}

// `bare` is the trial with no risers.
pub fn Search.new(job: Job, casting: Casting, sweep_limit: Size, bare: Trial) -> Search {
  claim result.overlooks_none()

  score = Score.of(bare)
  space = Space.of(job, casting)
  changes = changes_to(space, [], score.targets)
  Search {
    space,
    sweep_limit,
    lead_rank: score.rank,
    bare_score: score,
    tried: Set.of([Layout()]),
    changes,
  }
}

pub fn Search.tried_count(self) -> Size { @tried.size }

// Returns a layout that hasn't been tried, or none if no candidate is left.
pub fn Search.propose(edit self) -> List<Riser>? {
  claim if result is some(risers) {
    risers.size <= @space.max_risers and every riser in risers { @space.candidates.has(riser) }
  }

  claim if result is some(risers) { clear_each_other(risers, @space.cell_mm) }
  claim if result is some(risers) {
    every layout in @tried {
      (old @tried).has(layout) or names(layout, @space.candidates, risers)
    }
  }

  claim if (old self).overlooks_none() { @overlooks_none() }
  claim if result is none { @changes.is_empty() }
  claim if result is not none { @tried.size == old @tried.size + 1 }
  claim if result is none {
    identical(@tried, old @tried)
      and if @has_swept { @space.is_covered_by(@tried) } else { @tried.size > @sweep_limit }
  }

  loop {
    invariant identical(@tried, old @tried)

    if (try_next(edit @changes, edit @tried, @to_replay) else @next_in_sweep()) is some(layout) {
      @proposed = layout
      if not @to_replay.swap_remove(layout) { return layout.map(index => @space.candidates[index]) }

      // A layout that missed its margin has no score.
      if @scores.get(layout) is some(score) and score.rank < @lead_rank { @follow(score) }
    } else if @will_start_over and not @has_swept {
      @start_over()
    } else {
      return none
    }
  }
}

// From here on, it comes to the same layouts, in the same order, as a new search would.
fn Search.start_over(edit self) {
  proved require @sweep_limit < @tried.size
  claim @overlooks_none()

  @will_start_over = false
  @to_replay = @tried
  @to_replay.swap_remove([])
  @sweep = [[]]
  @passed = 0
  @extended = 0
  @swept_count = 0
  @proposed = []
  @follow(@bare_score)
}

// Goes on from the latest proposal, which has this score.
fn Search.follow(edit self, score: Score) {
  claim @overlooks_none()

  @lead_rank = score.rank
  @changes = changes_to(@space, @proposed, score.targets)
}

// Makes the existing risers the latest proposal, so that they aren't proposed again, and has the
// search start over before it gives up. They have to be in the order of the candidates.
pub fn Search.count_as_proposed(edit self, risers: [Riser]) {
  proved require 0 < risers.size <= @space.max_risers, clear_each_other(risers, @space.cell_mm)
  proved require every layout in @tried { layout.is_empty() }
  claim @tried.size == old @tried.size + 1
  claim every layout in @tried {
    (old @tried).has(layout) or names(layout, @space.candidates, risers)
  }

  claim if (old self).overlooks_none() { @overlooks_none() }

  @proposed =
    risers.map(riser => @space.candidates.find(riser) else panic("each one is a candidate"))
  @tried.add(@proposed)
  @will_start_over = true
}

// Marks the sweep's next layout as tried. Returns none if there's none, or the limit is reached.
fn Search.next_in_sweep(edit self) -> Layout? {
  claim if result is some(layout) { layout.size <= @space.max_risers }
  claim if result is some(layout) { @space.is_clear(layout) }
  claim every layout in old @tried { @tried.has(layout) }

  // At the limit, all that's left to find out is whether any layout has never been tried.
  if @swept_count >= @sweep_limit { @to_replay.clear() }
  @pass_tried()
  if @passed == @sweep.size {
    prove every layout: Layout {
      if @space.has(layout) { @sweep.has(layout) }
    } by {
      none_is_left_out(@space, @sweep, layout)
    }

    @has_swept = true
    return none
  }

  if @swept_count >= @sweep_limit { return none }
  @tried.add(@sweep[@passed])
  @swept_count += 1
  @sweep[@passed]
}

// Moves the sweep on to a layout that's still to be tried or replayed, or to its end. There may be
// billions, so it lists more only when it has passed all that it has.
fn Search.pass_tried(edit self) {
  claim if @passed < @sweep.size {
    not @tried.has(@sweep[@passed]) or @to_replay.has(@sweep[@passed])
  } else {
    @extended == @sweep.size
  }

  while @extended < @sweep.size {
    if @passed == @sweep.size {
      @extend_sweep()
    } else if @tried.has(@sweep[@passed]) and not @to_replay.has(@sweep[@passed]) {
      @passed += 1
    } else {
      return
    }
  }
}

// Lists the next layout again with each later candidate that can join it.
fn Search.extend_sweep(edit self) {
  proved require @extended < @passed

  start = copy @sweep[@extended]
  if start.size < @space.max_risers {
    first = if start.last() is some(last) { last + 1 } else { 0 }
    for added in first..@space.candidates.size {
      invariant @space.allows_all(@sweep)
      invariant is_extended(@space, @sweep, start, added)

      if not start.any(index => @space.clash(index, added)) { @sweep.push(start + [added]) }
    }
  }

  @extended += 1
}

// Takes layouts from the end of the list until one is still to be tried or replayed, and marks that
// one as tried.
fn try_next(
  edit waiting: List<Layout>,
  edit tried: Set<Layout>,
  to_replay: Set<Layout>,
) -> Layout? {
  proved require every layout in to_replay { tried.has(layout) }
  claim every layout: Layout {
    tried.has(layout) == ((old tried).has(layout) or result == layout)
  }

  claim every layout in old waiting { waiting.has(layout) or tried.has(layout) }
  claim every layout in waiting { (old waiting).has(layout) }
  claim if result is some(layout) {
    (old waiting).has(layout)
      and if to_replay.has(layout) {
        identical(tried, old tried)
      } else {
        tried.size == old tried.size + 1
      }
  } else {
    waiting.is_empty() and identical(tried, old tried)
  }

  while waiting.pop() is some(layout) {
    if to_replay.has(layout) or tried.add(layout) { return layout }
  }

  none
}

// Takes the trial of the latest proposal.
pub fn Search.learn(edit self, trial: Trial) {
  claim if (old self).overlooks_none() { @overlooks_none() }

  if @will_start_over { @scores[@proposed] = Score.of(trial) }
  if trial.rank() < @lead_rank { @follow(Score.of(trial)) }
}
