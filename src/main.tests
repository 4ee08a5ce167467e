// Worked cases on the search and on bad input, with the real thermal model. There are more in
// runs/.
import json
import ./by_hand
import ./grid { Cell, Window }
import ./job { ExistingRiser, Feeding, Form, Patch, Position, RiserSize, Shape }
import ./riser { Riser }
import ./samples {
  Terrain, box, casting_of, coarse_job, column, existing_at, job_of, patch, rod, usual_size,
  whole_grid, with_existing, with_feeding,
}
import ./thermal { Mesh, Times }

with main

test "the example gets a riser on each boss" {
  expect run_link([]) == 0
  expect Stdout.out == """
    Plan: every cell is fed, by 2 risers.
      on cell [17, 3, 2]: 50 mm wide and 75 mm high, freezes at 192.6 s, 16.6 s after the last cell it feeds
        neck: [16-18, 1] [15-19, 2] [15-19, 3] [15-19, 4] [16-18, 5]
      on cell [3, 3, 4]: 70 mm wide and 100 mm high, freezes at 360.8 s, 39.6 s after the last cell it feeds
        neck: [2-4, 0] [1-5, 1] [0-6, 2] [0-6, 3] [0-6, 4] [1-5, 5] [2-4, 6]

    """
}

test "a wider margin takes a larger riser" {
  expect run_link([(`"margin_seconds": 10`, `"margin_seconds": 30`)]) == 0
  expect Stdout.out.utf8_lossy().count("70 mm wide") == 2
}

const one_riser = """
  The best layout has 1 riser.
    on cell [3, 3, 4]: 70 mm wide and 100 mm high, freezes at 360.8 s, 39.7 s after the last cell it feeds
      neck: [2-4, 0] [1-5, 1] [0-6, 2] [0-6, 3] [0-6, 4] [1-5, 5] [2-4, 6]
  """

test "a boss with no allowed cell is out of reach" {
  set_time_limit(120s)
  expect run_link([(`, {"from": [15, 1], "to": [19, 5]}`, "")]) == 1
  expect Stdout.out == """
    No plan: every allowed layout was tried, in 302 simulations.
    {one_riser}
    Hot spots that no allowed riser reached:
      cell [17, 3, 1] freezes at 111.1 s, with 81 cells cut off

    """

  expect Log.lines == [4, 100, 200, 300].map(run => "simulation {run}: 81 of 296 cells cut off")
}

test "a boss that only lacks a riser of its own isn't called out of reach" {
  set_time_limit(120s)
  Env.arguments = ["--sweep", "0"]
  expect run_link([(`"max_risers": 2`, `"max_risers": 1`)]) == 1
  expect Stdout.out == """
    No plan: every allowed layout was tried, in 175 simulations.
    {one_riser}
    Hot spots that were fed only by giving up other cells:
      cell [17, 3, 1] freezes at 111.1 s, with 81 cells cut off

    """
}

// The taller boss's riser only just keeps its margin, and misses it once the other boss has one.
test "a boss that a riser feeds by itself isn't called out of reach" {
  job = Job {
    ..job_of([
      box([0, 0, 0], [30, 20, 20]),
      box([60, 0, 0], [90, 20, 30]),
      box([0, 0, 0], [90, 20, 10]),
    ]),
    alloy: :aluminum,
    riser_sizes: [RiserSize { diameter_mm: 32, height_mm: 48 }],
    max_risers: 2,
    margin_seconds: 20.0,
  }

  expect run_job(job, ["--sweep", "0"]) == 1
  expect Stdout.out.ends_with("""
    Hot spots that were fed only by giving up other cells:
      cell [1, 0, 0] freezes at 53.4 s, with 12 cells cut off

    """)
}

// With two risers there are under 1,000 layouts, and with three there are more.
test "allowing a third riser doesn't lose the plan that has two" {
  set_time_limit(120s)
  job = Job {
    ..job_of([
      box([0, 0, 0], [20, 30, 30]),
      box([40, 0, 0], [70, 30, 20]),
      box([80, 0, 0], [110, 30, 20]),
      box([0, 0, 0], [110, 30, 10]),
    ]),
    allowed: [(0, 1), (4, 6), (8, 10)].map(((from, to)) => Patch { from: [from, 0], to: [to, 2] }),
    riser_sizes: [24, 40, 50].map(usual_size),
    max_risers: each(2, 3),
    margin_seconds: 20.0,
  }

  expect run_job(job) == 0
  expect Stdout.out.starts_with("Plan: every cell is fed, by 2 risers.")
}

test "a ball and a drum, joined by a round bar, are each a hot spot" {
  job = Job {
    ..job_of([
      Shape { form: :sphere, from_mm: [0, 0, 0], to_mm: [60, 60, 60] },
      Shape { form: :cylinder_x, from_mm: [50, 20, 20], to_mm: [130, 40, 40] },
      Shape { form: :cylinder_y, from_mm: [120, 0, 10], to_mm: [160, 60, 50] },
    ]),
    alloy: :bronze,
    allowed: [Patch { from: [2, 2], to: [3, 3] }],
    riser_sizes: [RiserSize { diameter_mm: 60, height_mm: 90 }],
    max_risers: 0,
    margin_seconds: 10.0,
  }

  expect run_job(job) == 1
  expect Stdout.out == """
    No plan: every allowed layout was tried, in 1 simulation.
    The best layout has 0 risers.
    Hot spots that no allowed riser reached:
      cell [2, 2, 2] freezes at 240.2 s, with 152 cells cut off
      cell [14, 2, 2] freezes at 176.1 s, with 80 cells cut off

    """
}

// The neck is solid after 56 s, but the riser melts it again, and it only stays solid from 313 s.
test "a riser's margin counts from when its neck freezes for good" {
  job = Job {
    ..job_of([box([0, 0, 0], [10, 40, 10])]),
    alloy: :bronze,
    allowed: [Patch { from: [0, 2], to: [0, 2] }],
    riser_sizes: [RiserSize { diameter_mm: 80, height_mm: 120 }],
  }

  expect run_job(Job { ..job, margin_seconds: 800.0 }) == 1
  expect run_job(job) == 0
  expect Stdout.out.contains("freezes at 982.7 s, 669.9 s after the last cell it feeds")
}

test "a bar that's 20 mm longer keeps its three risers" {
  bar = coarse_job([box([0, 0, 0], [1020, 40, 40])], [patch([0, 0], [50, 1])], [80], max_risers: 3)
  job = with_existing(with_feeding(bar, 180), [(41, 80), (8, 80), (24, 80)], y: 1)
  expect run_job(job) == 0
  expect Stdout.out == """
    Plan: every cell is fed, by 3 risers.
    The existing risers are kept.
      on cell [8, 1, 1]: 80 mm wide and 120 mm high, freezes at 439.2 s, 118.3 s after the last cell it feeds
        neck: [7-9, 0] [7-9, 1]
        zone: 68 cells, up to 160 mm away, with metal for 276 cells
      on cell [24, 1, 1]: 80 mm wide and 120 mm high, freezes at 439.3 s, 118.4 s after the last cell it feeds
        neck: [23-25, 0] [23-25, 1]
        zone: 64 cells, up to 160 mm away, with metal for 276 cells
      on cell [41, 1, 1]: 80 mm wide and 120 mm high, freezes at 439.3 s, 118.4 s after the last cell it feeds
        neck: [40-42, 0] [40-42, 1]
        zone: 72 cells, up to 180 mm away, with metal for 276 cells
    Yield: 47%.

    """
}

test "existing risers are kept even where fewer would do, and the smaller is listed first" {
  bar = coarse_job([rod(200)], [patch([0, 0], [9, 0])], [40, 60], max_risers: 2)
  job = with_existing(bar, [(2, 60), (7, 40)])
  expect run_job(job) == 0
  expect Stdout.out == """
    Plan: every cell is fed, by 2 risers.
    The existing risers are kept.
      on cell [7, 0, 0]: 40 mm wide and 60 mm high, freezes at 105.9 s, 38.8 s after the last cell it feeds
        neck: [7, 0]
      on cell [2, 0, 0]: 60 mm wide and 90 mm high, freezes at 222.9 s, 141.3 s after the last cell it feeds
        neck: [1-3, 0]

    """
}

// A rod with a boss at each end.
fn dumbbell_job(max_risers: Size) -> Job {
  shapes = [rod(300), box([0, 0, 0], [60, 20, 40]), box([240, 0, 0], [300, 20, 40])]
  coarse_job(shapes, [column(1), column(13)], [60], max_risers)
}

test "existing risers that leave a boss cut off are added to" {
  job = with_existing(dumbbell_job(max_risers: 2), [(1, 60)])
  expect run_job(job) == 0
  expect Stdout.out == """
    Plan: every cell is fed, by 2 risers.
    The existing risers leave 9 cells unfed.
      on cell [1, 0, 1]: 60 mm wide and 90 mm high, freezes at 225.2 s, 132.4 s after the last cell it feeds
        neck: [1, 0]
      on cell [13, 0, 1]: 60 mm wide and 90 mm high, freezes at 225.2 s, 132.4 s after the last cell it feeds
        neck: [13, 0]

    """
}

test "an existing riser that misses the margin is resized" {
  bar = Job { ..coarse_job([rod(200)], [column(4)], [30, 60]), margin_seconds: 40.0 }
  job = with_existing(bar, [(4, 30)])
  expect run_job(job) == 0
  expect Stdout.out == """
    Plan: every cell is fed, by 1 riser.
    The existing risers miss the margin.
      on cell [4, 0, 0]: 60 mm wide and 90 mm high, freezes at 222.3 s, 152.9 s after the last cell it feeds
        neck: [4, 0]

    """
}

test "an existing riser that leaves a cell too far is moved" {
  bar = with_feeding(coarse_job([rod(260)], [column(3), column(6)], [60]), 160)
  job = with_existing(bar, [(3, 60)])
  expect run_job(job) == 0
  expect Stdout.out == """
    Plan: every cell is fed, by 1 riser.
    The existing risers leave 1 cell unfed.
      on cell [6, 0, 0]: 60 mm wide and 90 mm high, freezes at 222.4 s, 153.1 s after the last cell it feeds
        neck: [6, 0]
        zone: 13 cells, up to 120 mm away, with metal for 116 cells
    Yield: 29%.

    """
}

test "existing risers count as one simulation, and may be the best layout" {
  bar = with_feeding(coarse_job([rod(400)], [column(3), column(9)], [60]), 120)
  job = with_existing(bar, [(9, 60)])
  expect run_job(job) == 1
  expect Stdout.out == """
    No plan: every allowed layout was tried, in 3 simulations.
    The existing risers leave 7 cells unfed.
    The best layout has 1 riser.
      on cell [9, 0, 0]: 60 mm wide and 90 mm high, freezes at 222.4 s, 153.1 s after the last cell it feeds
        neck: [9, 0]
        zone: 13 cells, up to 120 mm away, with metal for 116 cells
    Too far from a riser: 7 cells. The farthest is cell [19, 0, 0], at 200 mm.

    """
}

test "existing risers stay the best layout if a later one only ties with them" {
  job = with_existing(dumbbell_job(max_risers: 1), [(13, 60)])
  expect run_job(Job { ..job, margin_seconds: 0.0 }) == 1
  expect Stdout.out == """
    No plan: every allowed layout was tried, in 3 simulations.
    The existing risers leave 9 cells unfed.
    The best layout has 1 riser.
      on cell [13, 0, 1]: 60 mm wide and 90 mm high, freezes at 225.2 s, 132.4 s after the last cell it feeds
        neck: [13, 0]
    Hot spots that were fed only by giving up other cells:
      cell [1, 0, 0] freezes at 70.9 s, with 9 cells cut off

    """

  expect Log.lines == ["simulation 2: 9 of 21 cells cut off"]
}

// No riser keeps this margin.
fn hopeless_job() -> Job {
  allowed = [1, 5, 9, 13].map(x => column(x))
  Job { ..coarse_job([rod(300)], allowed, [40], max_risers: 2), margin_seconds: 200.0 }
}

test "the bare casting and each riser alone don't count toward --sweep" {
  expect run_job(hopeless_job(), ["--sweep", "2"]) == 1
  expect Stdout.out == """
    No plan found in 7 simulations. A higher --sweep would try every layout.
    The best layout has 0 risers.
    Hot spots that no allowed riser reached:
      cell [4, 0, 0] freezes at 43.5 s, with 15 cells cut off

    """
}

test "existing risers don't count toward --sweep either" {
  expect run_job(with_existing(hopeless_job(), [(13, 40), (9, 40)]), ["--sweep", "2"]) == 1
  expect Stdout.out == """
    No plan found in 8 simulations. A higher --sweep would try every layout.
    The existing risers miss the margin.
    The best layout has 0 risers.
    Hot spots that no allowed riser reached:
      cell [4, 0, 0] freezes at 43.5 s, with 15 cells cut off

    """
}

test "existing risers that lead the search astray don't cost the plan" {
  allowed = [2, 3, 5, 7, 9, 11, 14].map(x => column(x, 1))
  bar = coarse_job([box([0, 0, 0], [340, 40, 20])], allowed, [100], max_risers: 3)
  job = with_existing(with_feeding(bar, 80), [(2, 100), (9, 100)], y: 1)
  expect run_job(job, ["--sweep", "0"]) == 0
  expect Stdout.out == """
    Plan: every cell is fed, by 2 risers.
    The existing risers leave 3 cells unfed.
      on cell [5, 1, 0]: 100 mm wide and 150 mm high, freezes at 580.8 s, 456.5 s after the last cell it feeds
        neck: [3, 1] [5, 1] [7, 1]
        zone: 22 cells, up to 80 mm away, with metal for 539 cells
      on cell [14, 1, 0]: 100 mm wide and 150 mm high, freezes at 608.1 s, 492.0 s after the last cell it feeds
        neck: [14, 1]
        zone: 12 cells, up to 80 mm away, with metal for 539 cells
    Yield: 10%.

    """
}

test "an empty list of existing risers is the same as none" {
  job = with_feeding(coarse_job([rod(260)], [column(3), column(6)], [60]), 120)
  expect json.encode(job).contains(`"existing_risers":[]`)
  expect run_job(job) == 0
  expect Stdout.out == """
    Plan: every cell is fed, by 1 riser.
      on cell [6, 0, 0]: 60 mm wide and 90 mm high, freezes at 222.4 s, 153.1 s after the last cell it feeds
        neck: [6, 0]
        zone: 13 cells, up to 120 mm away, with metal for 116 cells
    Yield: 29%.

    """
}

test "the count of cells unfed has commas" {
  bar = with_feeding(coarse_job([rod(24_020)], [column(0)], [60]), 1)
  expect run_job(with_existing(bar, [(0, 60)])) == 1
  expect Stdout.out.utf8_lossy().lines()[1] == "The existing risers leave 1,200 cells unfed."
}

test "an existing riser with a missing field makes a bad job" {
  job = with_existing(coarse_job([rod(200)], [column(4)], [60]), [(4, 60)])
  Fs.files["job.json"] = json.encode(job).trim_suffix(`,"height_mm":90}]}`).bytes + "}]}".bytes
  Env.arguments = ["job.json"]
  expect main() == 2 and Stdout.out == ""
  expect Log.lines == [`risers: "existing_risers[0].height_mm": is needed`]
}

// Each of these would feed the rod.
test "existing risers that the job doesn't allow make a bad job, and are never simulated" {
  given: List<(Int, Int)> =
    each([(8, 60)], [(4, 80)], [(3, 60), (4, 60)], [(0, 40), (3, 40), (6, 40)])
  bar = coarse_job([rod(200)], [patch([0, 0], [7, 0])], [40, 60], max_risers: 2)
  expect run_job(with_existing(bar, given)) == 2 and Stdout.out == ""
  expect Log.lines.size == 1 and Log.lines[0].starts_with("risers: existing_risers")
  expect Thermal.simulate never called
}

test "with no risers allowed, each boss is a hot spot" {
  expect run_link([(`"max_risers": 2`, `"max_risers": 0`)]) == 1
  expect Stdout.out.contains("cell [3, 3, 2] freezes")
    and Stdout.out.contains("cell [17, 3, 1] freezes")
}

test "a bad job gets a message and no report" {
  expect run_link([(`"cell_mm": 10`, `"cell_mm": 0`)]) == 2
  Env.arguments = []
  expect run_link([("[160, 50, 20]", "[160, 50, 4]")]) == 2
  Env.arguments = []
  expect run_link([("[160, 50, 20]", "[64, 50, 20]")]) == 2
  Env.arguments = ["missing.json"]
  expect main() == 2 and Stdout.out == ""
  expect Log.lines == [
    `risers: "cell_mm": must be 1 to 100000`,
    "risers: shapes[1] covers the center of no cell, and the metal in cell [8, 2, 0] is too thin "
      + "to mesh, so use a smaller cell_mm",
    "risers: shapes[1] covers the center of no cell",
    `risers: "missing.json": no such file or folder`,
  ]
}

test "a web that cuts leave between the cells' centers is refused" {
  job = Job {
    ..job_of([
      box([0, 0, 0], [104, 40, 40]),
      Shape { ..box([40, 0, 0], [80, 18, 40]), cut: true },
      Shape { ..box([40, 22, 0], [80, 40, 40]), cut: true },
    ]),
    allowed: [Patch { from: [0, 0], to: [9, 3] }],
    riser_sizes: [40, 60].map(usual_size),
    max_risers: 2,
    margin_seconds: 10.0,
  }

  expect run_job(job) == 2 and Stdout.out == ""
  expect Log.lines
    == ["risers: the metal in cell [5, 1, 0] is too thin to mesh, so use a smaller cell_mm"]
}

test "a cup whose wall is too thin to mesh is refused" {
  job = Job {
    ..job_of([
      box([0, 0, 0], [100, 100, 200]),
      Shape { ..box([4, 4, 40], [96, 96, 200]), cut: true },
    ]),
    riser_sizes: [80, 120].map(usual_size),
    margin_seconds: 10.0,
  }

  expect run_job(job) == 2 and Stdout.out == ""
  expect Log.lines
    == ["risers: the metal in cell [0, 0, 5] is too thin to mesh, so use a smaller cell_mm"]
}

test "a part that's nothing but a thin wall is refused for that wall" {
  shapes = [box([0, 0, 0], [30, 30, 30]), Shape { ..box([0, 4, 0], [30, 30, 30]), cut: true }]
  expect run_job(job_of(shapes)) == 2 and Log.lines[0].contains("cell [0, 0, 0] is too thin")
}

test "the slivers beside a curved surface are no reason to refuse" {
  job = Job {
    ..job_of([
      Shape { form: :cylinder_z, from_mm: [0, 0, 0], to_mm: [70, 70, 20] },
      Shape { form: :cylinder_z, from_mm: [14, 19, 0], to_mm: [48, 53, 20], cut: true },
    ]),
    allowed: [Patch { from: [5, 3], to: [5, 3] }],
    margin_seconds: 10.0,
  }

  expect run_job(job) == 1
  expect Stdout.out == """
    No plan: every allowed layout was tried, in 2 simulations.
    The best layout has 1 riser.
      on cell [5, 3, 1]: 50 mm wide and 75 mm high, freezes at 155.1 s, 104.5 s after the last cell it feeds
        neck: [5, 3]
    Hot spots that no allowed riser reached:
      cell [4, 1, 1] freezes at 41.5 s, with 20 cells cut off
      cell [3, 5, 1] freezes at 38.2 s, with 18 cells cut off
    Warning: the 14 mm from x = 0 to 14 is meshed as 10 mm.
    Warning: the 34 mm from x = 14 to 48 is meshed as 40 mm.
    Warning: the 34 mm from y = 19 to 53 is meshed as 30 mm.
    Warning: the 17 mm from y = 53 to 70 is meshed as 20 mm.
    Check this answer with a smaller cell_mm.

    """
}

test "a web that's meshed too thick gets a warning" {
  shapes = [
    box([0, 0, 0], [80, 80, 40]),
    box([80, 0, 10], [140, 80, 40]),
    box([140, 0, 0], [220, 80, 40]),
  ]

  expect run_job(coarse_job(shapes, [patch([0, 0], [3, 3])], [100])) == 0
  expect Stdout.out == """
    Plan: every cell is fed, by 1 riser.
      on cell [3, 1, 1]: 100 mm wide and 150 mm high, freezes at 684.4 s, 174.1 s after the last cell it feeds
        neck: [1-3, 0] [1-3, 1] [1-3, 2] [2-3, 3]
    Warning: the 10 mm from z = 0 to 10 is meshed as 0 mm.
    Warning: the 30 mm from z = 10 to 40 is meshed as 40 mm.
    Check this answer with a smaller cell_mm.

    """
}

test "a plate that's meshed too thin gets a warning, after the yield" {
  plate = coarse_job([box([0, 0, 0], [300, 200, 30])], [patch([0, 0], [14, 9])], [])
  job = Job { ..plate, riser_sizes: [RiserSize { diameter_mm: 70, height_mm: 90 }] }
  expect run_job(with_feeding(job, 400)) == 0
  expect Stdout.out == """
    Plan: every cell is fed, by 1 riser.
      on cell [6, 4, 0]: 70 mm wide and 90 mm high, freezes at 365.0 s, 27.3 s after the last cell it feeds
        neck: [5-7, 3] [5-7, 4] [5-7, 5]
        zone: 150 cells, up to 220 mm away, with metal for 158 cells
    Yield: 78%.
    Warning: the 30 mm from z = 0 to 30 is meshed as 20 mm.
    Check this answer with a smaller cell_mm.

    """
}

test "a gap that's filled in gets a warning" {
  shapes = [
    box([0, 0, 0], [72, 80, 80]),
    box([88, 0, 0], [160, 80, 80]),
    box([0, 0, 0], [160, 80, 24]),
  ]

  expect run_job(coarse_job(shapes, [patch([0, 0], [3, 3])], [140])) == 0
  expect Stdout.out == """
    Plan: every cell is fed, by 1 riser.
      on cell [3, 1, 3]: 140 mm wide and 210 mm high, freezes at 1291.3 s, 376.2 s after the last cell it feeds
        neck: [0-3, 0] [0-3, 1] [0-3, 2] [1-3, 3]
    Warning: the 72 mm from x = 0 to 72 is meshed as 80 mm.
    Warning: the 16 mm from x = 72 to 88 is meshed as 0 mm.
    Warning: the 72 mm from x = 88 to 160 is meshed as 80 mm.
    Warning: the 24 mm from z = 0 to 24 is meshed as 20 mm.
    Check this answer with a smaller cell_mm.

    """
}

test "a cut's spans past the grid are measured as if the grid went on" {
  job = Job {
    ..job_of([
      box([0, 0, 0], [60, 40, 20]),
      Shape { ..box([40, 0, 10], [100, 40, 1004]), cut: true },
      Shape { ..box([40, 0, 10], [104, 40, 1010]), cut: true },
    ]),
    allowed: [Patch { from: [1, 1], to: [1, 1] }],
    riser_sizes: [RiserSize { diameter_mm: 60, height_mm: 90 }],
    margin_seconds: 10.0,
  }

  expect run_job(job) == 0
  expect Stdout.out == """
    Plan: every cell is fed, by 1 riser.
      on cell [1, 1, 1]: 60 mm wide and 90 mm high, freezes at 223.5 s, 153.2 s after the last cell it feeds
        neck: [1, 1]
    Warning: the 4 mm from x = 100 to 104 is meshed as 0 mm.
    Warning: the 6 mm from z = 1004 to 1010 is meshed as 10 mm.
    Check this answer with a smaller cell_mm.

    """
}

// This is the example link, which has 296 cells of metal.
test "the grid is counted from the origin, so a small part that's too far out is refused" {
  job = Job {
    ..Job.parse(link),
    shapes: [
      Shape { form: :cylinder_z, from_mm: [2200, 2200, 2200], to_mm: [2270, 2270, 2250] },
      box([2260, 2220, 2200], [2360, 2250, 2220]),
      Shape { form: :cylinder_z, from_mm: [2350, 2210, 2200], to_mm: [2400, 2260, 2230] },
    ],
    allowed: [
      Patch { from: [220, 220], to: [226, 226] },
      Patch { from: [235, 221], to: [239, 225] },
    ],
  }

  expect run_job(job) == 2 and Stdout.out == ""
  expect Log.lines == ["risers: the grid would have over 10,000,000 cells, so raise cell_mm"]
}

fn bushing_job() -> Job {
  Job {
    ..job_of([
      Shape { form: :cylinder_z, from_mm: [0, 0, 0], to_mm: [120, 120, 40] },
      Shape { form: :cylinder_z, from_mm: [12, 12, 0], to_mm: [108, 108, 40], cut: true },
    ]),
    alloy: :aluminum,
    riser_sizes: [RiserSize { diameter_mm: 60, height_mm: 90 }],
    max_risers: 2,
    margin_seconds: 10.0,
  }
}

test "a ring that's meshed as pieces is refused" {
  expect run_job(Job { ..bushing_job(), max_risers: each(0, 2) }) == 2 and Stdout.out == ""
  expect Log.lines == [
    "risers: cell [4, 0, 0] touches another piece of the mesh only at an edge or a corner, "
      + "so use a smaller cell_mm",
  ]
}

test "any other fault in the job is named before pieces that touch" {
  ring = bushing_job()
  (job, fault) = each(
    (Job { ..ring, allowed: [Patch { from: [5, 5], to: [6, 6] }] }, "allowed[0] has no metal"),
    (
      Job { ..ring, existing_risers: [existing_at([5, 0], usual_size(50))] },
      "existing_risers[0] has a size",
    ),
    (Job { ..ring, shapes: ring.shapes + [box([60, 60, 0], [62, 62, 2])] }, "is too thin to mesh"),
  )

  expect run_job(job) == 2 and Stdout.out == ""
  expect Log.lines.size == 1 and Log.lines[0].contains(fault)
}

test "pieces that don't touch are planned together" {
  job = Job {
    ..job_of([box([0, 0, 0], [50, 45, 30]), box([120, 0, 0], [165, 45, 30])]),
    cell_mm: 15,
    allowed: [1, 9].map(x => Patch { from: [x, 1], to: [x, 1] }),
    riser_sizes: [RiserSize { diameter_mm: 60, height_mm: 90 }],
    max_risers: 2,
    margin_seconds: 10.0,
  }

  expect run_job(job) == 0
  expect Stdout.out == """
    Plan: every cell is fed, by 2 risers.
      on cell [1, 1, 1]: 60 mm wide and 90 mm high, freezes at 227.5 s, 111.7 s after the last cell it feeds
        neck: [1, 1]
      on cell [9, 1, 1]: 60 mm wide and 90 mm high, freezes at 227.5 s, 111.7 s after the last cell it feeds
        neck: [9, 1]

    """
}

type Start = Int where 0 <= it <= 12
type Wall = Int where 0 <= it <= 7
type Shrink = Int where 0 <= it <= 2

// A form with another cut out of it, which leaves walls on its six sides, and then a plug. Each
// is wide enough to cover a cell's center.
data Hollow { forms: [Form; 3], start: [Start; 3], walls: [Wall; 6], plug: [Start; 3] }

fn Hollow.shapes(self) -> List<Shape> {
  from: [Position; 3] = [@start[0], @start[1], @start[2]]
  [
    Shape { form: @forms[0], from_mm: from, to_mm: [50; 3] },
    Shape {
      form: @forms[1],
      from_mm: [from[0] + @walls[0], from[1] + @walls[1], from[2] + @walls[2]],
      to_mm: [50 - @walls[3], 50 - @walls[4], 50 - @walls[5]],
      cut: true,
    },
    Shape {
      form: @forms[2],
      from_mm: [@plug[0], @plug[1], @plug[2]],
      to_mm: [@plug[0] + 18, @plug[1] + 18, @plug[2] + 18],
    },
  ]
}

fn expect_touching_pieces(exit_code: u8, cell: Cell) {
  expect exit_code == 2 and Stdout.out == "" and Log.lines.size == 1
  expect Log.lines[0].contains("cell [{cell.x}, {cell.y}, {cell.z}] touches another piece")
}

test "a job is refused for its first lost cell or its touching pieces, just if it has any" (
  hollow: Hollow,
  shrink_mm: Shrink,
) {
  job = Job { ..job_of(hollow.shapes()), cell_mm: 10 - shrink_mm, allowed: [] }
  exit_code = run_job(job)
  if by_hand.first_lost_cell(job) is some(cell) {
    expect exit_code == 2 and Stdout.out == ""
    expect Log.lines.any(line => line.contains("cell [{cell.x}, {cell.y}, {cell.z}] is too thin"))
  } else if by_hand.first_touching_cell(by_hand.metal(job, 7).keys()) is some(cell) {
    expect_touching_pieces(exit_code, cell)
  } else {
    expect exit_code == 1
  }
}

test "columns of metal are refused just if two pieces touch" (terrain: Terrain) {
  job = Job { ..terrain.job(), max_risers: 0 }
  exit_code = run_job(job)
  if by_hand.first_touching_cell(by_hand.metal(job, 5).keys()) is some(cell) {
    expect_touching_pieces(exit_code, cell)
  } else {
    expect exit_code == 1
  }
}

// A block, with a notch in its top corner that may run on past the grid. Both cover a cell's
// center.
data Notched { start: [Start; 3], notch: [Wall; 3], end: [Start; 3], overrun: [Start; 3] }

fn Notched.shapes(self) -> List<Shape> {
  to: [Position; 3] = [40 + @end[0], 40 + @end[1], 40 + @end[2]]
  [
    box([@start[0], @start[1], @start[2]], to),
    Shape {
      form: :box,
      from_mm: [30 - @notch[0], 30 - @notch[1], 30 - @notch[2]],
      to_mm: [to[0] + 3 * @overrun[0], to[1] + 3 * @overrun[1], to[2] + 3 * @overrun[2]],
      cut: true,
    },
  ]
}

// All of the metal freezes at once, so any riser feeds it.
type EvenModel {}

EvenModel is Thermal {
  forward mesh, metal

  fn simulate(self, _mesh: Mesh, window: Window, risers: [Riser]) -> Times {
    grid = window.size
    Times {
      corner: window.corner,
      cells: List.filled(grid.height, List.filled(grid.depth, List.filled(grid.width, 1.0))),
      risers: risers.map(_ => 100.0),
    }
  }
}

test "any report ends by warning of just the spans that are over a tenth wrong" (
  block: Notched,
  shrink_mm: Shrink,
  has_plan: Bool,
) with Thermal = EvenModel {} {
  job = Job {
    ..job_of(block.shapes()),
    cell_mm: 10 - shrink_mm,
    allowed: [Patch { from: [0, 0], to: [3, 3] }],
    riser_sizes: [RiserSize { diameter_mm: 90, height_mm: 90 }],
    max_risers: if has_plan { 1 } else { 0 },
  }

  expect run_job(job) == if has_plan { 0 } else { 1 }
  before = Stdout.out.utf8_lossy().strip_suffix(by_hand.warnings(job))
  expect before is some(text) and not text.contains("Warning") and not text.contains("Check")
}

test "a bad command line doesn't exit as a plan or a failed search does" {
  Env.arguments = each(["--sweep", "-1"], ["--sweeps", "1"], ["another.json"])
  expect run_link([]) == 2 and Stdout.out == ""
}

// The rest of these tests run main with a toy model, which is quick enough for many jobs. Its
// times often tie, and its risers often just keep or miss their margins.
type Level = Int where 1 <= it <= 3
type ToyModel { levels: [Level; 7] }

ToyModel is Thermal {
  forward mesh, metal

  fn simulate(self, _mesh: Mesh, window: Window, risers: [Riser]) -> Times {
    @times(window, risers)
  }
}

fn ToyModel.times(self, window: Window, risers: [Riser]) -> Times {
  (corner, grid) = (window.corner, window.size)
  Times {
    corner,
    cells: List.filled_by(grid.height, z => List.filled_by(grid.depth, y => {
      List.filled_by(grid.width, x => {
        @cell_time(Cell { x: corner.x + x, y: corner.y + y, z: corner.z + z }, risers)
      })
    })),
    risers: risers.map(riser => {
      lead = @levels[(riser.seat.x + risers.size) % 7] - 1
      @cell_time(riser.seat, risers) + F64(lead * riser.size.diameter_mm / 10)
    }),
  }
}

// A riser delays the cells near it.
fn ToyModel.cell_time(self, cell: Cell, risers: [Riser]) -> F64 {
  delay = risers.sum(riser => {
    steps = (cell.x - riser.seat.x).abs() + (cell.y - riser.seat.y).abs() + riser.seat.z - cell.z
    max(riser.size.diameter_mm / 10 - steps, 0)
  })

  F64(@levels[(cell.x + cell.y * 2) % 7] + cell.z + delay)
}

type Count = Int where 0 <= it <= 3
type Column = Int where 0 <= it <= 4
type Quarters = Int where 0 <= it <= 4

// Generated numbers lean toward 0, so these take away from a job that allows a lot.
data ToyJob {
  terrain: Terrain,
  x_barred: Column,
  risers_barred: Count,
  margin: Count,
  sizes_barred: Count,
}

fn ToyJob.job(self) -> Job {
  var job = @terrain.job()
  tops = job.shapes.map(shape => (shape.from_mm[0] / 10, shape.from_mm[1] / 10))
  job.allowed =
    tops.filter(((x, _)) => x != @x_barred).map(((x, y)) => Patch { from: [x, y], to: [x, y] })

  // Pieces that touch would be refused, so a floor joins them.
  if by_hand.first_touching_cell(casting_of(job).cells.keys()) is not none {
    job.shapes.push(box([0, 0, 0], [job.grid().width * 10, 20, 10]))
  }

  sizes = [(30, 20), (10, 40), (10, 10)].map(((diameter_mm, height_mm)) => {
    RiserSize { diameter_mm, height_mm }
  })

  job.riser_sizes = sizes.last_items(3 - @sizes_barred)
  Job { ..job, max_risers: 3 - @risers_barred, margin_seconds: F64(@margin) }
}

test "the report and the exit code follow from the simulations that were run" (
  toy: ToyJob,
  levels: [Level; 7],
  quarters_unswept: Quarters,
  cells: [Offset; 3],
) {
  check_toy_run(moved(toy.job(), cells, is_cut_out: false), levels, quarters_unswept)
}

type Distance = Int where 0 <= it <= 49
type Tenths = Int where 0 <= it <= 60

// The smallest riser has metal for 0 to 10 cells.
fn toy_limits(less_mm: Distance, more_shrinkage: Tenths) -> Feeding {
  Feeding {
    distance_mm: 50 - less_mm,
    shrinkage_percent: F64(10 + more_shrinkage) / 10.0,
    usable_percent: 14.0,
  }
}

test "with feeding limits too, the report and the exit code follow from the simulations" (
  toy: ToyJob,
  levels: [Level; 7],
  quarters_unswept: Quarters,
  less_mm: Distance,
  more_shrinkage: Tenths,
) {
  feeding = toy_limits(less_mm, more_shrinkage)
  check_toy_run(Job { ..toy.job(), feeding }, levels, quarters_unswept)
}

// The existing risers are any layout that the job allows, and are given in reverse or in order.
test "with existing risers too, the report and the exit code follow from the simulations" (
  toy: ToyJob,
  levels: [Level; 7],
  quarters_unswept: Quarters,
  limits: (Distance, Tenths)?,
  pick: u16,
  is_reversed: Bool,
) {
  feeding = limits.map(((less_mm, more_shrinkage)) => toy_limits(less_mm, more_shrinkage))
  job = Job { ..toy.job(), feeding }
  var given = picked_layout(job, pick)
  if is_reversed { given.reverse() }
  check_toy_run(Job { ..job, existing_risers: given }, levels, quarters_unswept)
}

fn picked_layout(job: Job, pick: u16) -> List<ExistingRiser> {
  layouts = by_hand.all_layouts(job, casting_of(job).cells.keys())
  layouts[layouts.size - 1 - Int(pick) % layouts.size].map(riser => {
    existing_at([riser.seat.x, riser.seat.y], riser.size)
  })
}

type SweepLimit = Int where 0 <= it <= 12

// So whichever of those layouts is a plan, on any model, the existing risers can't cost it.
test "a job with existing risers only gives up after every layout that's tried without them" (
  toy: ToyJob,
  levels: [Level; 7],
  sweep: SweepLimit,
  limits: (Distance, Tenths)?,
  pick: u16,
) {
  feeding = limits.map(((less_mm, more_shrinkage)) => toy_limits(less_mm, more_shrinkage))
  job = Job { ..toy.job(), feeding }
  options: List<Text> = ["--sweep", "{sweep}"]
  usual_exit_code = with Thermal = (ToyModel { levels }) { run_job(job, options) }
  usual = Thermal.simulate.calls.map(call => call.args.risers)

  listed = Job { ..job, existing_risers: picked_layout(job, pick) }
  exit_code = with Thermal = (ToyModel { levels }) { run_job(listed, options) }
  tried = Thermal.simulate.calls[usual.size..].map(call => call.args.risers)
  if exit_code != 0 {
    expect exit_code == 1 and usual_exit_code == 1
    for risers in usual { expect tried.count(other => other == risers) == 1 }
  }
}

type Offset = Int where 0 <= it <= 7

// Moves the part by whole cells. It can also be drawn as what cuts leave of a block at the origin.
fn moved(job: Job, cells: [Offset; 3], is_cut_out: Bool) -> Job {
  (x, y, z) = (cells[0], cells[1], cells[2])
  shapes = job.shapes.map(shape => {
    (from, to) = (shape.from_mm, shape.to_mm)
    box(
      [from[0] + 10 * x, from[1] + 10 * y, from[2] + 10 * z],
      [to[0] + 10 * x, to[1] + 10 * y, to[2] + 10 * z],
    )
  })

  block = box([0; 3], [150; 3])
  Job {
    ..job,
    shapes: if is_cut_out { [block, Shape { ..block, cut: true }] + shapes } else { shapes },
    allowed: job.allowed.map(patch => Patch {
      from: [patch.from[0] + x, patch.from[1] + y],
      to: [patch.to[0] + x, patch.to[1] + y],
    }),
  }
}

test "wherever a part is drawn, the model does the same work and gives the same answers" (
  toy: ToyJob,
  cells: [Offset; 3],
  is_cut_out: Bool,
) {
  job = Job { ..toy.job(), max_risers: 1 }
  exit_code = run_job(job)
  at_origin = Thermal.simulate.calls.map(call => (call.result?.cells, call.result?.risers))
  expect run_job(moved(job, cells, is_cut_out)) == exit_code
  expect Thermal.simulate.calls.map(call => (call.result?.cells, call.result?.risers))
    == at_origin + at_origin
}

fn check_toy_run(job: Job, levels: [Level; 7], quarters_unswept: Quarters) {
  model = ToyModel { levels }
  cells = casting_of(job).cells.keys()
  layouts = by_hand.all_layouts(job, cells)
  sweep = (layouts.size - 1) * (4 - quarters_unswept) / 4
  exit_code = with Thermal = (ToyModel { levels }) { run_job(job, ["--sweep", "{sweep}"]) }

  tried = Thermal.simulate.calls.map(call => call.args.risers)
  for risers in tried {
    expect layouts.any(layout => by_hand.are_same_risers(layout, risers))
    expect tried.count(other => by_hand.are_same_risers(other, risers)) == 1
  }

  expect tried[0] == by_hand.existing_layout(job, cells)

  runs = tried.map(risers => by_hand.Run { risers, times: model.times(whole_grid(job), risers) })
  plans = runs.filter(run => by_hand.fault_count(job, cells, run) == 0)
  if exit_code == 0 {
    expect plans == runs.last_items(1)
    expect Stdout.out == by_hand.plan_report(job, cells, runs)
    return
  }

  expect exit_code == 1 and plans == []

  // Whatever the limit on risers is, the layouts with the fewest are tried as far as --sweep goes.
  for most in 1..=job.max_risers {
    count = layouts.count(layout => 1 <= layout.size <= most)
    expect tried.count(risers => 1 <= risers.size <= most) >= min(count, sweep)
  }

  for layout in layouts { expect layout.all(riser => tried.has([riser])) }

  expect Stdout.out
    == by_hand.no_plan_report(job, cells, runs, has_swept: tried.size == layouts.size)
}
