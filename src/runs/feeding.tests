// Worked cases on a job's feeding limits, with the real thermal model.
import ../job { Job, Shape }
import ../main { run_job, run_link }
import ../samples { box, coarse_job, column, rod, with_feeding }

with main

fn rod_job(distance_mm: Int) -> Job {
  with_feeding(coarse_job([rod(500)], [column(6), column(18)], [60], max_risers: 2), distance_mm)
}

fn slab_job(widths: List<Int>, distance_mm: Int) -> Job {
  job = coarse_job([box([0, 0, 0], [200, 100, 20])], [column(4, 2)], widths)
  with_feeding(Job { ..job, alloy: :aluminum }, distance_mm, shrinkage_percent: 6.5)
}

test "a plan may have a cell at just the feeding distance, and none beyond it" {
  expect run_job(rod_job(120)) == 0
    and Stdout.out.starts_with("Plan: every cell is fed, by 2 risers.")
  expect run_job(rod_job(119)) == 1
  expect Log.lines.last() == "simulation 3: 3 of 25 cells cut off, too far or short"
}

test "a riser that's short of metal gives no plan" {
  expect run_job(slab_job([50, 60], 200)) == 1
  expect Log.lines.last() == "simulation 3: 14 of 50 cells cut off, too far or short"
  expect run_job(Job { ..slab_job([50, 60], 200), feeding: none }) == 0
}

test "a plan gives each riser's zone, and the yield" {
  expect run_job(rod_job(120)) == 0
  expect Stdout.out == """
    Plan: every cell is fed, by 2 risers.
      on cell [6, 0, 0]: 60 mm wide and 90 mm high, freezes at 222.4 s, 153.1 s after the last cell it feeds
        neck: [6, 0]
        zone: 13 cells, up to 120 mm away, with metal for 116 cells
      on cell [18, 0, 0]: 60 mm wide and 90 mm high, freezes at 222.4 s, 153.1 s after the last cell it feeds
        neck: [18, 0]
        zone: 12 cells, up to 120 mm away, with metal for 116 cells
    Yield: 28%.

    """
}

test "a report of no plan names the farthest cell" {
  expect run_job(rod_job(119)) == 1
  expect Stdout.out == """
    No plan: every allowed layout was tried, in 4 simulations.
    The best layout has 2 risers.
      on cell [6, 0, 0]: 60 mm wide and 90 mm high, freezes at 222.4 s, 153.1 s after the last cell it feeds
        neck: [6, 0]
        zone: 11 cells, up to 100 mm away, with metal for 116 cells
      on cell [18, 0, 0]: 60 mm wide and 90 mm high, freezes at 222.4 s, 153.1 s after the last cell it feeds
        neck: [18, 0]
        zone: 11 cells, up to 100 mm away, with metal for 116 cells
    Too far from a riser: 3 cells. The farthest is cell [0, 0, 0], at 120 mm.

    """
}

test "a larger riser is taken for its metal" {
  expect run_job(slab_job([50, 60, 70], 200)) == 0
  expect Stdout.out == """
    Plan: every cell is fed, by 1 riser.
      on cell [4, 2, 0]: 70 mm wide and 105 mm high, freezes at 495.8 s, 247.5 s after the last cell it feeds
        neck: [4, 2]
        zone: 50 cells, up to 140 mm away, with metal for 58 cells
    Yield: 50%.

    """
}

test "the best layout may have cells too far and a zone short" {
  expect run_job(slab_job([50, 60], 100)) == 1
  expect Stdout.out == """
    No plan: every allowed layout was tried, in 3 simulations.
    The best layout has 1 riser.
      on cell [4, 2, 0]: 60 mm wide and 90 mm high, freezes at 390.0 s, 146.0 s after the last cell it feeds
        neck: [4, 2]
        zone: 42 cells, up to 100 mm away, with metal for 36 cells
    Too far from a riser: 8 cells. The farthest is cell [9, 0, 0], at 140 mm.
    Short of metal: 6 cells.

    """
}

test "a cell midway between two risers draws on the larger" {
  steel = coarse_job([rod(280)], [column(4), column(8)], [40, 80], max_risers: 2)
  aluminum = Job { ..steel, alloy: :aluminum }
  job = with_feeding(aluminum, 100, shrinkage_percent: 6.0, usable_percent: 10.0)
  expect run_job(job) == 0
  expect Stdout.out == """
    Plan: every cell is fed, by 2 risers.
      on cell [4, 0, 0]: 40 mm wide and 60 mm high, freezes at 174.3 s, 63.2 s after the last cell it feeds
        neck: [4, 0]
        zone: 6 cells, up to 80 mm away, with metal for 6 cells
      on cell [8, 0, 0]: 80 mm wide and 120 mm high, freezes at 609.8 s, 476.3 s after the last cell it feeds
        neck: [8, 0]
        zone: 8 cells, up to 100 mm away, with metal for 50 cells
    Yield: 14%.

    """
}

test "a distance goes through the metal, and not across a gap" {
  shapes = [box([0, 0, 0], [200, 60, 20]), Shape { ..box([0, 20, 0], [180, 40, 20]), cut: true }]
  job = with_feeding(coarse_job(shapes, [column(0)], [60]), 200)
  expect run_job(job) == 1
  expect Stdout.out == """
    No plan: every allowed layout was tried, in 2 simulations.
    The best layout has 1 riser.
      on cell [0, 0, 0]: 60 mm wide and 90 mm high, freezes at 221.0 s, 175.4 s after the last cell it feeds
        neck: [0, 0]
        zone: 11 cells, up to 200 mm away, with metal for 116 cells
    Too far from a riser: 10 cells. The farthest is cell [0, 2, 0], at 400 mm.

    """
}

test "a cell that's too far is in no hot spot" {
  shapes = [rod(300), box([260, 0, 0], [320, 60, 40])]
  job = with_feeding(coarse_job(shapes, [column(1)], [60]), 100)
  expect run_job(job) == 1
  expect Stdout.out == """
    No plan: every allowed layout was tried, in 2 simulations.
    The best layout has 1 riser.
      on cell [1, 0, 0]: 60 mm wide and 90 mm high, freezes at 220.9 s, 158.2 s after the last cell it feeds
        neck: [1, 0]
        zone: 7 cells, up to 100 mm away, with metal for 116 cells
    Hot spots that no allowed riser reached:
      cell [14, 1, 0] freezes at 185.5 s, with 21 cells cut off
    Too far from a riser: 3 cells. The farthest is cell [9, 0, 0], at 160 mm.

    """
}

test "a riser that can't give more than it shrinks makes a bad job" {
  limits = `"feeding": {"distance_mm": 120, "shrinkage_percent": 14, "usable_percent": 14}`
  expect run_link([(`"max_risers"`, limits + `, "max_risers"`)]) == 2 and Stdout.out == ""
  expect Log.lines == [`risers: "feeding": usable_percent must be above shrinkage_percent`]
}

test "counts of cells have commas, and distances don't" {
  job = with_feeding(coarse_job([rod(24_020)], [column(0)], [60]), 1, shrinkage_percent: 0.1)
  expect run_job(job) == 1
  expect Stdout.out.ends_with("""
        zone: 1 cell, up to 0 mm away, with metal for 4,421 cells
    Too far from a riser: 1,200 cells. The farthest is cell [1200, 0, 0], at 24000 mm.

    """)
}

test "a riser with metal to spare still feeds only as far as the distance" {
  job = with_feeding(coarse_job([box([0, 0, 0], [3000, 200, 20])], [column(2, 4)], [140]), 100)
  expect run_job(job) == 1
  expect Stdout.out == """
    No plan: every allowed layout was tried, in 2 simulations.
    The best layout has 1 riser.
      on cell [2, 4, 0]: 140 mm wide and 210 mm high, freezes at 1198.5 s, 977.5 s after the last cell it feeds
        neck: [2, 4]
        zone: 51 cells, up to 100 mm away, with metal for 1,481 cells
    Too far from a riser: 1,449 cells. The farthest is cell [149, 9, 0], at 3040 mm.

    """

  expect Log.lines == ["simulation 2: 1449 of 1500 cells cut off, too far or short"]
}
