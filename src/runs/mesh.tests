// Worked cases on meshes that are refused or get a warning, with the real thermal model.
import ../job { Job, Patch, RiserSize, Shape }
import ../main { link, run_job }
import ../samples { box, coarse_job, existing_at, job_of, patch, usual_size, with_feeding }

with main

test "a web that cuts leave between the cells' centers is refused" {
  job = Job {
    ..job_of([
      box([0, 0, 0], [104, 40, 40]),
      Shape { ..box([40, 0, 0], [80, 18, 40]), cut: true },
      Shape { ..box([40, 22, 0], [80, 40, 40]), cut: true },
    ]),
    allowed: [Patch { from: [0, 0], to: [9, 3] }],
    riser_sizes: [40, 60].map(usual_size),
    max_risers: 2,
    margin_seconds: 10.0,
  }

  expect run_job(job) == 2 and Stdout.out == ""
  expect Log.lines
    == ["risers: the metal in cell [5, 1, 0] is too thin to mesh, so use a smaller cell_mm"]
}

test "a cup whose wall is too thin to mesh is refused" {
  job = Job {
    ..job_of([
      box([0, 0, 0], [100, 100, 200]),
      Shape { ..box([4, 4, 40], [96, 96, 200]), cut: true },
    ]),
    riser_sizes: [80, 120].map(usual_size),
    margin_seconds: 10.0,
  }

  expect run_job(job) == 2 and Stdout.out == ""
  expect Log.lines
    == ["risers: the metal in cell [0, 0, 5] is too thin to mesh, so use a smaller cell_mm"]
}

test "a part that's nothing but a thin wall is refused for that wall" {
  shapes = [box([0, 0, 0], [30, 30, 30]), Shape { ..box([0, 4, 0], [30, 30, 30]), cut: true }]
  expect run_job(job_of(shapes)) == 2 and Log.lines[0].contains("cell [0, 0, 0] is too thin")
}

test "the slivers beside a curved surface are no reason to refuse" {
  job = Job {
    ..job_of([
      Shape { form: :cylinder_z, from_mm: [0, 0, 0], to_mm: [70, 70, 20] },
      Shape { form: :cylinder_z, from_mm: [14, 19, 0], to_mm: [48, 53, 20], cut: true },
    ]),
    allowed: [Patch { from: [5, 3], to: [5, 3] }],
    margin_seconds: 10.0,
  }

  expect run_job(job) == 1
  expect Stdout.out == """
    No plan: every allowed layout was tried, in 2 simulations.
    The best layout has 1 riser.
      on cell [5, 3, 1]: 50 mm wide and 75 mm high, freezes at 155.1 s, 104.5 s after the last cell it feeds
        neck: [5, 3]
    Hot spots that no allowed riser reached:
      cell [4, 1, 1] freezes at 41.5 s, with 20 cells cut off
      cell [3, 5, 1] freezes at 38.2 s, with 18 cells cut off
    Warning: the 14 mm from x = 0 to 14 is meshed as 10 mm.
    Warning: the 34 mm from x = 14 to 48 is meshed as 40 mm.
    Warning: the 34 mm from y = 19 to 53 is meshed as 30 mm.
    Warning: the 17 mm from y = 53 to 70 is meshed as 20 mm.
    Check this answer with a smaller cell_mm.

    """
}

test "a web that's meshed too thick gets a warning" {
  shapes = [
    box([0, 0, 0], [80, 80, 40]),
    box([80, 0, 10], [140, 80, 40]),
    box([140, 0, 0], [220, 80, 40]),
  ]

  expect run_job(coarse_job(shapes, [patch([0, 0], [3, 3])], [100])) == 0
  expect Stdout.out == """
    Plan: every cell is fed, by 1 riser.
      on cell [3, 1, 1]: 100 mm wide and 150 mm high, freezes at 684.4 s, 174.1 s after the last cell it feeds
        neck: [1-3, 0] [1-3, 1] [1-3, 2] [2-3, 3]
    Warning: the 10 mm from z = 0 to 10 is meshed as 0 mm.
    Warning: the 30 mm from z = 10 to 40 is meshed as 40 mm.
    Check this answer with a smaller cell_mm.

    """
}

test "a plate that's meshed too thin gets a warning, after the yield" {
  plate = coarse_job([box([0, 0, 0], [300, 200, 30])], [patch([0, 0], [14, 9])], [])
  job = Job { ..plate, riser_sizes: [RiserSize { diameter_mm: 70, height_mm: 90 }] }
  expect run_job(with_feeding(job, 400)) == 0
  expect Stdout.out == """
    Plan: every cell is fed, by 1 riser.
      on cell [6, 4, 0]: 70 mm wide and 90 mm high, freezes at 365.0 s, 27.3 s after the last cell it feeds
        neck: [5-7, 3] [5-7, 4] [5-7, 5]
        zone: 150 cells, up to 220 mm away, with metal for 158 cells
    Yield: 78%.
    Warning: the 30 mm from z = 0 to 30 is meshed as 20 mm.
    Check this answer with a smaller cell_mm.

    """
}

test "a gap that's filled in gets a warning" {
  shapes = [
    box([0, 0, 0], [72, 80, 80]),
    box([88, 0, 0], [160, 80, 80]),
    box([0, 0, 0], [160, 80, 24]),
  ]

  expect run_job(coarse_job(shapes, [patch([0, 0], [3, 3])], [140])) == 0
  expect Stdout.out == """
    Plan: every cell is fed, by 1 riser.
      on cell [3, 1, 3]: 140 mm wide and 210 mm high, freezes at 1291.3 s, 376.2 s after the last cell it feeds
        neck: [0-3, 0] [0-3, 1] [0-3, 2] [1-3, 3]
    Warning: the 72 mm from x = 0 to 72 is meshed as 80 mm.
    Warning: the 16 mm from x = 72 to 88 is meshed as 0 mm.
    Warning: the 72 mm from x = 88 to 160 is meshed as 80 mm.
    Warning: the 24 mm from z = 0 to 24 is meshed as 20 mm.
    Check this answer with a smaller cell_mm.

    """
}

test "a cut's spans past the grid are measured as if the grid went on" {
  job = Job {
    ..job_of([
      box([0, 0, 0], [60, 40, 20]),
      Shape { ..box([40, 0, 10], [100, 40, 1004]), cut: true },
      Shape { ..box([40, 0, 10], [104, 40, 1010]), cut: true },
    ]),
    allowed: [Patch { from: [1, 1], to: [1, 1] }],
    riser_sizes: [RiserSize { diameter_mm: 60, height_mm: 90 }],
    margin_seconds: 10.0,
  }

  expect run_job(job) == 0
  expect Stdout.out == """
    Plan: every cell is fed, by 1 riser.
      on cell [1, 1, 1]: 60 mm wide and 90 mm high, freezes at 223.5 s, 153.2 s after the last cell it feeds
        neck: [1, 1]
    Warning: the 4 mm from x = 100 to 104 is meshed as 0 mm.
    Warning: the 6 mm from z = 1004 to 1010 is meshed as 10 mm.
    Check this answer with a smaller cell_mm.

    """
}

// This is the example link, which has 296 cells of metal.
test "the grid is counted from the origin, so a small part that's too far out is refused" {
  job = Job {
    ..Job.parse(link),
    shapes: [
      Shape { form: :cylinder_z, from_mm: [2200, 2200, 2200], to_mm: [2270, 2270, 2250] },
      box([2260, 2220, 2200], [2360, 2250, 2220]),
      Shape { form: :cylinder_z, from_mm: [2350, 2210, 2200], to_mm: [2400, 2260, 2230] },
    ],
    allowed: [
      Patch { from: [220, 220], to: [226, 226] },
      Patch { from: [235, 221], to: [239, 225] },
    ],
  }

  expect run_job(job) == 2 and Stdout.out == ""
  expect Log.lines == ["risers: the grid would have over 10,000,000 cells, so raise cell_mm"]
}

fn bushing_job() -> Job {
  Job {
    ..job_of([
      Shape { form: :cylinder_z, from_mm: [0, 0, 0], to_mm: [120, 120, 40] },
      Shape { form: :cylinder_z, from_mm: [12, 12, 0], to_mm: [108, 108, 40], cut: true },
    ]),
    alloy: :aluminum,
    riser_sizes: [RiserSize { diameter_mm: 60, height_mm: 90 }],
    max_risers: 2,
    margin_seconds: 10.0,
  }
}

test "a ring that's meshed as pieces is refused" {
  expect run_job(Job { ..bushing_job(), max_risers: each(0, 2) }) == 2 and Stdout.out == ""
  expect Log.lines == [
    "risers: cell [4, 0, 0] touches another piece of the mesh only at an edge or a corner, "
      + "so use a smaller cell_mm",
  ]
}

test "any other mistake in the job is named before pieces that touch" {
  ring = bushing_job()
  (job, mistake) = each(
    (Job { ..ring, allowed: [Patch { from: [5, 5], to: [6, 6] }] }, "allowed[0] has no metal"),
    (
      Job { ..ring, existing_risers: [existing_at([5, 0], usual_size(50))] },
      "existing_risers[0] has a size",
    ),
    (Job { ..ring, shapes: ring.shapes + [box([60, 60, 0], [62, 62, 2])] }, "is too thin to mesh"),
  )

  expect run_job(job) == 2 and Stdout.out == ""
  expect Log.lines.size == 1 and Log.lines[0].contains(mistake)
}

test "pieces that don't touch are planned together" {
  job = Job {
    ..job_of([box([0, 0, 0], [50, 45, 30]), box([120, 0, 0], [165, 45, 30])]),
    cell_mm: 15,
    allowed: [1, 9].map(x => Patch { from: [x, 1], to: [x, 1] }),
    riser_sizes: [RiserSize { diameter_mm: 60, height_mm: 90 }],
    max_risers: 2,
    margin_seconds: 10.0,
  }

  expect run_job(job) == 0
  expect Stdout.out == """
    Plan: every cell is fed, by 2 risers.
      on cell [1, 1, 1]: 60 mm wide and 90 mm high, freezes at 227.5 s, 111.7 s after the last cell it feeds
        neck: [1, 1]
      on cell [9, 1, 1]: 60 mm wide and 90 mm high, freezes at 227.5 s, 111.7 s after the last cell it feeds
        neck: [9, 1]

    """
}
