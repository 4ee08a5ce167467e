// Worked cases on risers that have to reach the top of the part, with the real thermal model.
import ../job { Job, Patch, RiserSize, Shape }
import ../main { run_job }
import ../samples { box, job_of }

with main

// A block that's 20 mm high, with a post beside it that's 120 mm high. The risers go on the block.
fn post_job(heights: List<Int>) -> Job {
  Job {
    ..job_of([
      box([0, 0, 0], [60, 20, 20]),
      box([0, 0, 0], [100, 20, 10]),
      box([90, 0, 0], [100, 10, 120]),
    ]),
    allowed: [Patch { from: [2, 0], to: [2, 0] }],
    riser_sizes: heights.map(height_mm => RiserSize { diameter_mm: 40, height_mm }),
    margin_seconds: 10.0,
  }
}

test "a riser that's lower than the part gives no plan" {
  expect run_job(post_job([60])) == 1
  expect Stdout.out == """
    No plan: every allowed layout was tried, in 1 simulation.
    No riser fits on an allowed cell.
    Risers that don't reach the top of the part, at 120 mm, were left out.
    The best layout has 0 risers.
    Hot spots that no allowed riser reached:
      cell [3, 0, 0] freezes at 43.9 s, with 43 cells cut off

    """
}

test "a riser that's level with the top of the part is high enough" {
  expect run_job(post_job([60, 99, 100])) == 0
  expect Stdout.out == """
    Plan: every cell is fed, by 1 riser.
      on cell [2, 0, 1]: 40 mm wide and 100 mm high, freezes at 124.0 s, 70.1 s after the last cell it feeds
        neck: [2, 0]

    """
}

test "the top of the part is what the cuts leave" {
  var job = post_job([60])
  job.shapes.push(Shape { ..box([90, 0, 80], [100, 10, 120]), cut: true })
  expect run_job(job) == 0
  expect Stdout.out == """
    Plan: every cell is fed, by 1 riser.
      on cell [2, 0, 1]: 40 mm wide and 60 mm high, freezes at 101.2 s, 47.6 s after the last cell it feeds
        neck: [2, 0]

    """
}

// A low boss and a high one, on a thin bar. Risers may go on these cells of its middle row.
fn two_boss_job(xs: List<Int>) -> Job {
  Job {
    ..job_of([
      box([0, 0, 0], [30, 30, 20]),
      box([0, 0, 0], [110, 30, 10]),
      box([80, 0, 0], [110, 30, 70]),
    ]),
    allowed: xs.map(x => Patch { from: [x, 1], to: [x, 1] }),
    riser_sizes: [RiserSize { diameter_mm: 40, height_mm: 45 }],
    max_risers: 2,
    margin_seconds: 10.0,
  }
}

test "a size that's too low for one boss is still tried on a higher one" {
  expect run_job(two_boss_job([1, 9])) == 1
  expect Stdout.out == """
    No plan: every allowed layout was tried, in 2 simulations.
    Risers that don't reach the top of the part, at 70 mm, were left out.
    The best layout has 1 riser.
      on cell [9, 1, 6]: 40 mm wide and 45 mm high, freezes at 88.2 s, 23.6 s after the last cell it feeds
        neck: [9, 1]
    Hot spots that no allowed riser reached:
      cell [9, 1, 3] freezes at 106.3 s, with 63 cells cut off
      cell [1, 1, 0] freezes at 50.6 s, with 24 cells cut off

    """
}

test "a low riser isn't mentioned if it wouldn't clear the part anyway" {
  expect run_job(two_boss_job([7])) == 1
  expect Stdout.out == """
    No plan: every allowed layout was tried, in 1 simulation.
    No riser fits on an allowed cell.
    The best layout has 0 risers.
    Hot spots that no allowed riser reached:
      cell [9, 1, 3] freezes at 105.4 s, with 72 cells cut off
      cell [1, 1, 0] freezes at 50.6 s, with 24 cells cut off

    """
}
