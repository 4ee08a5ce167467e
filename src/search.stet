// Proposes layouts of risers. It keeps the layout that has left the fewest cells cut off, and tries
// each change of one riser to that, starting nearest to the hot spots.
import ./casting { Casting }
import ./feeding { hot_spots }
import ./grid { Cell }
import ./job { Job }
import ./riser { Riser, candidates }
import ./trial { Trial }

// Positions in the list of candidates, in rising order.
type Layout = List<Size>

pub type Search {
  pub readonly candidates: List<Riser>,
  pub readonly best: Trial,
  max_risers: Size,
  cell_mm: Int,
  tried: Set<Layout>,
  changes: List<Layout> = [],  // The next to try is last.
}

// `bare` is the trial with no risers.
pub fn Search.new(job: Job, casting: Casting, take bare: Trial) -> Search {
  var search = Search {
    candidates: candidates(job, casting),
    best: bare,
    max_risers: job.max_risers,
    cell_mm: job.cell_mm,
    tried: Set(),
  }

  search.tried.add([])
  search.changes = search.changes_to_best()
  search
}

pub fn Search.tried_count(self) -> Size { @tried.size }

// Returns a layout that hasn't been tried, or none if no candidate is left.
pub fn Search.propose(edit self) -> List<Riser>? {
  while @changes.pop() is some(layout) {
    if @tried.add(layout) { return layout.map(index => @candidates[index]) }
  }

  none
}

// Returns true if this trial is the new best.
pub fn Search.learn(edit self, take trial: Trial) -> Bool {
  if trial.cut_off.size >= @best.cut_off.size { return false }
  @best = trial
  @changes = @changes_to_best()
  true
}

// Each candidate goes in place of the risers that it clashes with. If that would make one too many,
// it takes the place of each of the others in turn.
fn Search.changes_to_best(self) -> List<Layout> {
  placed = @indexes().filter(index => @best.risers.has(@candidates[index]))
  var changes = List<Layout>()
  for added in @nearest_first() {
    kept = placed.filter(index => not @clash(index, added))
    if kept.size < @max_risers {
      changes.push((kept + [added]).sorted())
    } else {
      for gone in 0..kept.size {
        changes.push((kept[..gone] + kept[gone + 1..] + [added]).sorted())
      }
    }
  }

  changes.reversed()
}

fn Search.clash(self, a: Size, b: Size) -> Bool {
  @candidates[a].clashes_with(@candidates[b], @cell_mm)
}

// Orders the candidates by their distance from a hot spot. Those on one seat stay smallest first.
fn Search.nearest_first(self) -> List<Size> {
  peaks = hot_spots(@best.cut_off, @best.times).map(spot => spot.peak)
  distances = @candidates.map(riser => {
    peaks.map(peak => squared_distance(riser.seat, peak)).min()
      else panic("a search only goes on while there's a hot spot")
  })

  @indexes().sorted_by(index => distances[index])
}

fn squared_distance(a: Cell, b: Cell) -> Int {
  (a.x - b.x).pow(2) + (a.y - b.y).pow(2) + (a.z - b.z).pow(2)
}

fn Search.indexes(self) -> List<Size> { List.filled_by(@candidates.size, index => index) }
