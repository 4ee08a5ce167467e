// Proposes layouts of risers, each just once, in the order that a round comes to them.
//
// Existing risers can lead a round away from a plan. So before the search gives up on a job that
// has some, it starts over with a new round, as if there were none. Where that comes to a layout
// that has been tried, the saved score is replayed in place of another simulation.
import ./casting { Casting }
import ./job { Job }
import ./riser { Riser, clear_each_other }
import ./round { Round, Score }
import ./space { Layout, Space, has_each_alone, names }
import ./sweep { are_all_layouts }
import ./trial { Trial }

pub type Search {
  pub readonly space: Space,
  pub readonly sweep_limit: Size,
  pub readonly tried: Set<Layout>,
  proposed: Layout = [],  // The latest of those.
  round: Round,
  will_start_over: Bool,
  // These are for the replay. A layout that missed its margin has none.
  scores: Map<Layout, Score>,
}
  claim @round.is_in(@space), @space.allows(@proposed)
  claim @tried.has([]), @tried.has(@proposed), every layout in @round.seen { @tried.has(layout) }

// `bare` is the trial with no risers.
pub fn Search.new(job: Job, casting: Casting, sweep_limit: Size, bare: Trial) -> Search {
  space = Space.of(job, casting)
  score = Score.of(bare)
  round = Round.new(space, score)
  Search {
    space,
    sweep_limit,
    tried: Set.of([Layout()]),
    round,
    will_start_over: not job.existing_risers.is_empty(),
    scores: Map.of_pairs([(Layout(), score)]),
  }
}

// Counts the existing risers as the latest proposal. They have to be in the order of the
// candidates.
pub fn Search.count_as_proposed(edit self, risers: [Riser]) {
  proved require 0 < risers.size <= @space.max_risers, clear_each_other(risers, @space.cell_mm)
  proved require every layout in @tried { layout.is_empty() }
  claim @tried.size == old @tried.size + 1
  claim every layout in @tried {
    (old @tried).has(layout) or names(layout, @space.candidates, risers)
  }

  layout: Layout =
    risers.map(riser => @space.candidates.find(riser) else panic("each one is a candidate"))
  @tried.add(layout)
  @round.skip(layout)
  @proposed = layout
}

pub fn Search.tried_count(self) -> Size { @tried.size }

// Says whether every layout has been tried.
pub fn Search.has_swept(self) -> Bool { are_all_layouts(@space, @tried) }

// Returns a layout that hasn't been tried, or none if no candidate is left.
pub fn Search.propose(edit self) -> List<Riser>? {
  claim if result is some(risers) {
    risers.size <= @space.max_risers and every riser in risers { @space.candidates.has(riser) }
  }

  claim if result is some(risers) { clear_each_other(risers, @space.cell_mm) }
  claim if result is some(risers) {
    every layout in @tried {
      (old @tried).has(layout) or names(layout, @space.candidates, risers)
    }
  }

  claim if result is not none { @tried.size == old @tried.size + 1 }
  claim if result is none {
    identical(@tried, old @tried)
      and has_each_alone(@space, @tried)
      and (@space.is_covered_by(@tried) or @tried.size > @sweep_limit)
  }

  loop {
    invariant identical(@tried, old @tried)

    if @round.next(@space, @sweep_limit) is some(layout) {
      if @tried.add(layout) {
        @proposed = layout
        return layout.map(index => @space.candidates[index])
      }

      @replay(layout)
    } else if @will_start_over and not @has_swept() {
      @start_over()
    } else {
      proof pigeonhole(@round.seen.keys(), layout => layout, @tried.keys())
      return none
    }
  }
}

// From here on, it comes to the same layouts, in the same order, as a new search would.
fn Search.start_over(edit self) {
  @will_start_over = false
  @round = Round.new(@space, @scores.get([]) else panic("a new search saves the bare score"))
}

fn Search.replay(edit self, layout: Layout) {
  proved require @space.allows(layout)

  if @scores.get(layout) is some(score) and @round.is_new_lead(score.rank) {
    @round.follow(@space, layout, score)
  }
}

// Takes the trial of the latest proposal. A score takes a walk over the cells that are cut off, so
// it's only worked out where it's needed.
pub fn Search.learn(edit self, trial: Trial) {
  if @will_start_over { @scores[@proposed] = Score.of(trial) }
  if @round.is_new_lead(trial.rank()) { @round.follow(@space, @proposed, Score.of(trial)) }
}
