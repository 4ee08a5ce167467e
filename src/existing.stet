// The risers that are already on the pattern.
import ./casting { Casting }
import ./job { BadJob, ExistingRiser, Job }
import ./riser { Riser, are_clear, candidates, is_allowed_layout, is_blocked }
import ./trial { Trial }

// How the existing risers did. The count is of cells that are cut off, too far and short.
pub type Verdict = kept | missed_margin | unfed(Int)

// There's no trial if a riser missed its margin.
pub fn Verdict.on(trial: Trial?) -> Verdict {
  count = trial?.unfed_count() else return :missed_margin
  if count == 0 { :kept } else { :unfed(count) }
}

// Says whether these are just the job's existing risers, each in its column and with its size.
pub spec fn are_existing(job: Job, risers: [Riser]) -> Bool {
  risers.size == job.existing_risers.size
    and (every given in job.existing_risers {
      any riser in risers { stands_as(riser, given) }
    })
    and every riser in risers {
      any given in job.existing_risers { stands_as(riser, given) }
    }
}

spec fn stands_as(riser: Riser, given: ExistingRiser) -> Bool {
  riser.seat.x == given.at[0]
    and riser.seat.y == given.at[1]
    and riser.size.diameter_mm == given.diameter_mm
    and riser.size.height_mm == given.height_mm
}

// Returns the job's existing risers, in the order of the candidates. No plan may have a layout that
// the job doesn't allow, so such a list can't be used.
pub fn existing_layout(job: Job, casting: Casting) -> List<Riser> {
  claim if succeeds { are_existing(job, result) }
  claim if succeeds { is_allowed_layout(job, casting, result) }

  if job.existing_risers.is_empty() { return [] }
  if job.existing_risers.size > job.max_risers {
    fail BadJob { message: "existing_risers has more risers than max_risers allows" }
  }

  fitting = candidates(job, casting)
  var places = List<Size>()
  for index, given in job.existing_risers {
    invariant every i, a in places {
      every j, b in places { i == j or are_clear(fitting[a], fitting[b], job.cell_mm) }
    }

    place = fitting.find_where(riser => is_as_given(riser, given))
      else fail BadJob { message: "existing_risers[{index}] {misfit(job, casting, given)}" }

    if places.find_where(other => fitting[other].clashes_with(fitting[place], job.cell_mm))
        is some(earlier) {
      fail BadJob {
        message: "existing_risers[{index}] is less than a cell from existing_risers[{earlier}]",
      }
    }

    places.push(place)
  }

  // Saying where each riser ends up keeps the proof quick.
  prove every i, given in job.existing_risers { stands_as(fitting[places[i]], given) }
  prove every i in 0..places.size { places.sorted().has(places[i]) }
  places.sorted().map(place => fitting[place])
}

fn is_as_given(riser: Riser, given: ExistingRiser) -> Bool {
  given.is_over(riser.seat) and riser.size == given.size()
}

// Says why a riser is none of the candidates.
fn misfit(job: Job, casting: Casting, given: ExistingRiser) -> Str {
  if not casting.cells.any(cell => given.is_over(cell)) { return "has no metal under it" }
  seat =
    casting.allowed.first_where(cell => given.is_over(cell)) else return "isn't on an allowed cell"

  if not job.riser_sizes.has(given.size()) { return "has a size that isn't in riser_sizes" }
  if is_blocked(job, casting, seat, given.size()) { return "is too close to higher metal" }
  "doesn't reach the top of the part"
}
