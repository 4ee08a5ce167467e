// One round of the search. Its lead is the best layout that it has come to. It goes through the
// changes to that, and when those run out, it sweeps through the other layouts up to its limit.
import ./changes { changes_to, has_alone }
import ./feed_paths
import ./grid { Cell }
import ./hot_spot
import ./space { Layout, Space, has_each_alone, is_just }
import ./sweep { Sweep }
import ./trial { Rank, Trial }

// All that a round steers by in a trial. The targets are the places that most need a riser.
pub data Score { rank: Rank, targets: List<Cell> }

pub fn Score.of(trial: Trial) -> Score {
  var targets = hot_spot.hot_spots(trial.cut_off, trial.times).map(spot => spot.peak)
  if trial.supply is some(supply) {
    if supply.farthest() is some(link) { targets.push(link.cell) }
    for index, zone in supply.zones {
      if zone.short_count() > 0 { targets.push(trial.risers[index].seat) }
    }
  }

  Score { rank: trial.rank(), targets }
}

pub type Round {
  pub readonly seen: Set<Layout>,  // It comes to no layout twice.
  lead_rank: Rank,
  changes: List<Layout>,  // The next to try is last.
  sweep: Sweep,
  swept_count: Size = 0,  // So many layouts have come from the sweep.
}
  claim @swept_count < @seen.size

// Says whether this is a round in that space, in which each candidate has come up alone or is
// waiting to.
pub spec fn Round.is_in(self, space: Space) -> Bool {
  space.allows_all(@changes)
    and @sweep.is_of(space, @seen)
    and (space.max_risers == 0 or every index in 0..space.candidates.size {
      has_alone(@changes, index) or any layout in @seen { is_just(layout, index) }
    })
}

// A round starts from the layout with no risers, and `bare` is the score of that.
pub fn Round.new(space: Space, bare: Score) -> Round {
  claim result.is_in(space)

  Round {
    seen: Set.of([Layout()]),
    lead_rank: bare.rank,
    changes: changes_to(space, [], bare.targets),
    sweep: Sweep.new(),
  }
}

// Returns the next layout, or none if the round is over.
pub fn Round.next(edit self, space: Space, sweep_limit: Size) -> Layout? {
  proved require @is_in(space)
  claim @is_in(space)
  claim every layout: Layout {
    @seen.has(layout) == ((old @seen).has(layout) or result == layout)
  }

  claim if result is some(layout) {
    space.allows(layout) and not (old @seen).has(layout)
  } else {
    has_each_alone(space, @seen) and (space.is_covered_by(@seen) or @seen.size > sweep_limit)
  }

  while @changes.pop() is some(layout) {
    invariant @is_in(space), identical(@seen, old @seen)

    if @seen.add(layout) { return layout }
  }

  if @swept_count >= sweep_limit { return none }
  layout = try @sweep.next_unseen(space, @seen)
  @seen.add(layout)
  @swept_count += 1
  layout
}

// Keeps the round from coming to this layout.
pub fn Round.skip(edit self, layout: Layout) { @seen.add(layout) }

pub fn Round.is_new_lead(self, rank: Rank) -> Bool { rank < @lead_rank }

// Goes on from a new lead, and drops the changes to the old one.
pub fn Round.follow(edit self, space: Space, lead: Layout, score: Score) {
  proved require @is_in(space), space.allows(lead)
  claim @is_in(space)

  @lead_rank = score.rank
  @changes = changes_to(space, lead, score.targets)
}
