import ./by_hand
import ./job { Patch, RiserSize }
import ./samples { Terrain, box, casting_of, existing_at, job_of }

// A bar with a post at x = 0 and a gap at x = 9. Its last column, at x = 12, isn't allowed.
fn gapped_bar_job(given: List<(Int, Int, Int)>) -> Job {
  shapes = [
    box([0, 0, 0], [90, 10, 10]),
    box([0, 0, 0], [10, 10, 40]),
    box([100, 0, 0], [130, 10, 10]),
  ]

  Job {
    ..job_of(shapes),
    allowed: [Patch { from: [0, 0], to: [11, 0] }],
    riser_sizes: [(20, 40), (20, 30), (10, 120), (20, 29)].map(((diameter_mm, height_mm)) => {
      RiserSize { diameter_mm, height_mm }
    }),
    max_risers: 4,
    existing_risers: given.map(((x, diameter_mm, height_mm)) => {
      existing_at([x, 0], RiserSize { diameter_mm, height_mm })
    }),
  }
}

// Each riser is given as its x, its width and its height.
fn complaint(given: List<(Int, Int, Int)>) -> Text {
  job = gapped_bar_job(given)
  _ = existing_layout(job, casting_of(job)) catch BadJob(e) { return e.message }
  "accepted"
}

test complaint {
  []                                      => "accepted"
  [(2, 20, 30), (5, 20, 30)]              => "accepted"
  [(0, 20, 29)]                           => "accepted"
  [(2, 20, 30), (9, 20, 30)]              => "existing_risers[1] has no metal under it"
  [(100_000, 20, 30)]                     => "existing_risers[0] has no metal under it"
  [(12, 20, 30)]                          => "existing_risers[0] isn't on an allowed cell"
  [(2, 10, 40)]                           => "existing_risers[0] has a size that isn't in riser_sizes"
  [(1, 20, 30)]                           => "existing_risers[0] is too close to higher metal"
  [(2, 20, 29)]                           => "existing_risers[0] doesn't reach the top of the part"
  [(2, 20, 30), (8, 20, 30), (4, 20, 30)] => "existing_risers[2] is less than a cell from existing_risers[0]"
  [(2, 20, 30), (2, 20, 30)]              => "existing_risers[1] is less than a cell from existing_risers[0]"
  List.filled(5, (2, 20, 30))             => "existing_risers has more risers than max_risers allows"
}

// The sizes 20 by 30 and 10 by 120 have the same volume.
test "they're put in order of volume, then as the sizes are listed, and then by place" {
  job = gapped_bar_job([(0, 20, 40), (3, 10, 120), (11, 20, 30), (7, 20, 30)])
  expect existing_layout(job, casting_of(job)).map(riser => (riser.seat.x, riser.seat.z))
    == [(7, 0), (11, 0), (3, 0), (0, 3)]
}

type Column = Int where 0 <= it <= 9
type Choice = Int where 0 <= it <= 2
type Count = Int where 0 <= it <= 2

test "a list is accepted just if it's a layout that the job allows" (
  terrain: Terrain,
  picks: [(Column, Choice); 3],
  fewer: Count,
) {
  sizes = [(10, 30), (20, 10), (10, 20)].map(((diameter_mm, height_mm)) => {
    RiserSize { diameter_mm, height_mm }
  })

  for count in 1..=3 {
    given = picks.first_items(count)
      .map(((column, choice)) => { existing_at([column % 5, column / 5], sizes[choice]) })

    job = Job {
      ..terrain.job(),
      riser_sizes: sizes.first_items(2),
      max_risers: 3 - fewer,
      existing_risers: given,
    }

    casting = casting_of(job)
    found = some(existing_layout(job, casting)) catch BadJob(_) { none }
    expect found == by_hand.existing_layout(job, casting.cells.keys())
  }
}
