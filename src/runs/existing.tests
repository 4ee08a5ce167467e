// Worked cases on existing risers, with the real thermal model.
import json
import ../job { Job }
import ../main { run_job }
import ../samples { box, coarse_job, column, patch, rod, with_existing, with_feeding }
import ../thermal { Thermal }

with main

test "a bar that's 20 mm longer keeps its three risers" {
  bar = coarse_job([box([0, 0, 0], [1020, 40, 40])], [patch([0, 0], [50, 1])], [80], max_risers: 3)
  job = with_existing(with_feeding(bar, 180), [(41, 80), (8, 80), (24, 80)], y: 1)
  expect run_job(job) == 0
  expect Stdout.out == """
    Plan: every cell is fed, by 3 risers.
    The existing risers are kept.
      on cell [8, 1, 1]: 80 mm wide and 120 mm high, freezes at 439.2 s, 118.3 s after the last cell it feeds
        neck: [7-9, 0] [7-9, 1]
        zone: 68 cells, up to 160 mm away, with metal for 276 cells
      on cell [24, 1, 1]: 80 mm wide and 120 mm high, freezes at 439.3 s, 118.4 s after the last cell it feeds
        neck: [23-25, 0] [23-25, 1]
        zone: 64 cells, up to 160 mm away, with metal for 276 cells
      on cell [41, 1, 1]: 80 mm wide and 120 mm high, freezes at 439.3 s, 118.4 s after the last cell it feeds
        neck: [40-42, 0] [40-42, 1]
        zone: 72 cells, up to 180 mm away, with metal for 276 cells
    Yield: 47%.

    """
}

test "existing risers are kept even where fewer would do, and the smaller is listed first" {
  bar = coarse_job([rod(200)], [patch([0, 0], [9, 0])], [40, 60], max_risers: 2)
  job = with_existing(bar, [(2, 60), (7, 40)])
  expect run_job(job) == 0
  expect Stdout.out == """
    Plan: every cell is fed, by 2 risers.
    The existing risers are kept.
      on cell [7, 0, 0]: 40 mm wide and 60 mm high, freezes at 105.9 s, 38.8 s after the last cell it feeds
        neck: [7, 0]
      on cell [2, 0, 0]: 60 mm wide and 90 mm high, freezes at 222.9 s, 141.3 s after the last cell it feeds
        neck: [1-3, 0]

    """
}

// A rod with a boss at each end.
fn dumbbell_job(max_risers: Size) -> Job {
  shapes = [rod(300), box([0, 0, 0], [60, 20, 40]), box([240, 0, 0], [300, 20, 40])]
  coarse_job(shapes, [column(1), column(13)], [60], max_risers)
}

test "existing risers that leave a boss cut off are added to" {
  job = with_existing(dumbbell_job(max_risers: 2), [(1, 60)])
  expect run_job(job) == 0
  expect Stdout.out == """
    Plan: every cell is fed, by 2 risers.
    The existing risers leave 9 cells unfed.
      on cell [1, 0, 1]: 60 mm wide and 90 mm high, freezes at 225.2 s, 132.4 s after the last cell it feeds
        neck: [1, 0]
      on cell [13, 0, 1]: 60 mm wide and 90 mm high, freezes at 225.2 s, 132.4 s after the last cell it feeds
        neck: [13, 0]

    """
}

test "an existing riser that misses the margin is resized" {
  bar = Job { ..coarse_job([rod(200)], [column(4)], [30, 60]), margin_seconds: 40.0 }
  job = with_existing(bar, [(4, 30)])
  expect run_job(job) == 0
  expect Stdout.out == """
    Plan: every cell is fed, by 1 riser.
    The existing risers miss the margin.
      on cell [4, 0, 0]: 60 mm wide and 90 mm high, freezes at 222.3 s, 152.9 s after the last cell it feeds
        neck: [4, 0]

    """
}

test "an existing riser that leaves a cell too far is moved" {
  bar = with_feeding(coarse_job([rod(260)], [column(3), column(6)], [60]), 160)
  job = with_existing(bar, [(3, 60)])
  expect run_job(job) == 0
  expect Stdout.out == """
    Plan: every cell is fed, by 1 riser.
    The existing risers leave 1 cell unfed.
      on cell [6, 0, 0]: 60 mm wide and 90 mm high, freezes at 222.4 s, 153.1 s after the last cell it feeds
        neck: [6, 0]
        zone: 13 cells, up to 120 mm away, with metal for 116 cells
    Yield: 29%.

    """
}

test "existing risers count as one simulation, and may be the best layout" {
  bar = with_feeding(coarse_job([rod(400)], [column(3), column(9)], [60]), 120)
  job = with_existing(bar, [(9, 60)])
  expect run_job(job) == 1
  expect Stdout.out == """
    No plan: every allowed layout was tried, in 3 simulations.
    The existing risers leave 7 cells unfed.
    The best layout has 1 riser.
      on cell [9, 0, 0]: 60 mm wide and 90 mm high, freezes at 222.4 s, 153.1 s after the last cell it feeds
        neck: [9, 0]
        zone: 13 cells, up to 120 mm away, with metal for 116 cells
    Too far from a riser: 7 cells. The farthest is cell [19, 0, 0], at 200 mm.

    """
}

test "existing risers stay the best layout if a later one only ties with them" {
  job = with_existing(dumbbell_job(max_risers: 1), [(13, 60)])
  expect run_job(Job { ..job, margin_seconds: 0.0 }) == 1
  expect Stdout.out == """
    No plan: every allowed layout was tried, in 3 simulations.
    The existing risers leave 9 cells unfed.
    The best layout has 1 riser.
      on cell [13, 0, 1]: 60 mm wide and 90 mm high, freezes at 225.2 s, 132.4 s after the last cell it feeds
        neck: [13, 0]
    Hot spots that were fed only by giving up other cells:
      cell [1, 0, 0] freezes at 70.9 s, with 9 cells cut off

    """

  expect Log.lines == ["simulation 2: 9 of 21 cells cut off"]
}

test "existing risers that lead the search astray don't cost the plan" {
  allowed = [2, 3, 5, 7, 9, 11, 14].map(x => column(x, 1))
  bar = coarse_job([box([0, 0, 0], [340, 40, 20])], allowed, [100], max_risers: 3)
  job = with_existing(with_feeding(bar, 80), [(2, 100), (9, 100)], y: 1)
  expect run_job(job, ["--sweep", "0"]) == 0
  expect Stdout.out == """
    Plan: every cell is fed, by 2 risers.
    The existing risers leave 3 cells unfed.
      on cell [5, 1, 0]: 100 mm wide and 150 mm high, freezes at 580.8 s, 456.5 s after the last cell it feeds
        neck: [3, 1] [5, 1] [7, 1]
        zone: 22 cells, up to 80 mm away, with metal for 539 cells
      on cell [14, 1, 0]: 100 mm wide and 150 mm high, freezes at 608.1 s, 492.0 s after the last cell it feeds
        neck: [14, 1]
        zone: 12 cells, up to 80 mm away, with metal for 539 cells
    Yield: 10%.

    """
}

test "an empty list of existing risers is the same as none" {
  job = with_feeding(coarse_job([rod(260)], [column(3), column(6)], [60]), 120)
  expect json.encode(job).contains(`"existing_risers":[]`)
  expect run_job(job) == 0
  expect Stdout.out == """
    Plan: every cell is fed, by 1 riser.
      on cell [6, 0, 0]: 60 mm wide and 90 mm high, freezes at 222.4 s, 153.1 s after the last cell it feeds
        neck: [6, 0]
        zone: 13 cells, up to 120 mm away, with metal for 116 cells
    Yield: 29%.

    """
}

test "the count of cells unfed has commas" {
  bar = with_feeding(coarse_job([rod(24_020)], [column(0)], [60]), 1)
  expect run_job(with_existing(bar, [(0, 60)])) == 1
  expect Stdout.out.utf8_lossy().lines()[1] == "The existing risers leave 1,200 cells unfed."
}

test "an existing riser with a missing field makes a bad job" {
  job = with_existing(coarse_job([rod(200)], [column(4)], [60]), [(4, 60)])
  Fs.files["job.json"] = json.encode(job).trim_suffix(`,"height_mm":90}]}`).bytes + "}]}".bytes
  Env.arguments = ["job.json"]
  expect main.main() == 2 and Stdout.out == ""
  expect Log.lines == [`risers: "existing_risers[0].height_mm": is needed`]
}

// Each of these would feed the rod.
test "existing risers that the job doesn't allow make a bad job, and are never simulated" {
  given: List<(Int, Int)> =
    each([(8, 60)], [(4, 80)], [(3, 60), (4, 60)], [(0, 40), (3, 40), (6, 40)])
  bar = coarse_job([rod(200)], [patch([0, 0], [7, 0])], [40, 60], max_risers: 2)
  expect run_job(with_existing(bar, given)) == 2 and Stdout.out == ""
  expect Log.lines.size == 1 and Log.lines[0].starts_with("risers: existing_risers")
  expect Thermal.simulate never called
}
