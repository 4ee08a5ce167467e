// Worked cases on the search and on bad input, with the real thermal model. runs/ has more.
import ./job { Patch, RiserSize, Shape }
import ./samples { box, coarse_job, column, job_of, rod, usual_size, with_existing }

with main

test "the example gets a riser on each boss" {
  expect run_link([]) == 0
  expect Stdout.out == """
    Plan: every cell is fed, by 2 risers.
      on cell [17, 3, 2]: 50 mm wide and 75 mm high, freezes at 192.6 s, 16.6 s after the last cell it feeds
        neck: [16-18, 1] [15-19, 2] [15-19, 3] [15-19, 4] [16-18, 5]
      on cell [3, 3, 4]: 70 mm wide and 100 mm high, freezes at 360.8 s, 39.6 s after the last cell it feeds
        neck: [2-4, 0] [1-5, 1] [0-6, 2] [0-6, 3] [0-6, 4] [1-5, 5] [2-4, 6]

    """
}

test "a wider margin takes a larger riser" {
  expect run_link([(`"margin_seconds": 10`, `"margin_seconds": 30`)]) == 0
  expect Stdout.out.utf8_lossy().count("70 mm wide") == 2
}

const one_riser = """
  The best layout has 1 riser.
    on cell [3, 3, 4]: 70 mm wide and 100 mm high, freezes at 360.8 s, 39.7 s after the last cell it feeds
      neck: [2-4, 0] [1-5, 1] [0-6, 2] [0-6, 3] [0-6, 4] [1-5, 5] [2-4, 6]
  """

test "a boss with no allowed cell is out of reach" {
  set_time_limit(120s)
  expect run_link([(`, {"from": [15, 1], "to": [19, 5]}`, "")]) == 1
  expect Stdout.out == """
    No plan: every allowed layout was tried, in 302 simulations.
    {one_riser}
    Hot spots that no allowed riser reached:
      cell [17, 3, 1] freezes at 111.1 s, with 81 cells cut off

    """

  expect Log.lines == [4, 100, 200, 300].map(run => "simulation {run}: 81 of 296 cells cut off")
}

test "a boss that only lacks a riser of its own isn't called out of reach" {
  set_time_limit(120s)
  Env.arguments = ["--sweep", "0"]
  expect run_link([(`"max_risers": 2`, `"max_risers": 1`)]) == 1
  expect Stdout.out == """
    No plan: every allowed layout was tried, in 175 simulations.
    {one_riser}
    Hot spots that were fed only by giving up other cells:
      cell [17, 3, 1] freezes at 111.1 s, with 81 cells cut off

    """
}

// The taller boss's riser only just keeps its margin, and misses it once the other boss has one.
test "a boss that a riser feeds by itself isn't called out of reach" {
  job = Job {
    ..job_of([
      box([0, 0, 0], [30, 20, 20]),
      box([60, 0, 0], [90, 20, 30]),
      box([0, 0, 0], [90, 20, 10]),
    ]),
    alloy: :aluminum,
    riser_sizes: [RiserSize { diameter_mm: 32, height_mm: 48 }],
    max_risers: 2,
    margin_seconds: 20.0,
  }

  expect run_job(job, ["--sweep", "0"]) == 1
  expect Stdout.out.ends_with("""
    Hot spots that were fed only by giving up other cells:
      cell [1, 0, 0] freezes at 53.4 s, with 12 cells cut off

    """)
}

// With two risers there are under 1,000 layouts, and with three there are more.
test "allowing a third riser doesn't lose the plan that has two" {
  set_time_limit(120s)
  job = Job {
    ..job_of([
      box([0, 0, 0], [20, 30, 30]),
      box([40, 0, 0], [70, 30, 20]),
      box([80, 0, 0], [110, 30, 20]),
      box([0, 0, 0], [110, 30, 10]),
    ]),
    allowed: [(0, 1), (4, 6), (8, 10)].map(((from, to)) => Patch { from: [from, 0], to: [to, 2] }),
    riser_sizes: [24, 40, 50].map(usual_size),
    max_risers: each(2, 3),
    margin_seconds: 20.0,
  }

  expect run_job(job) == 0
  expect Stdout.out.starts_with("Plan: every cell is fed, by 2 risers.")
}

test "a ball and a drum, joined by a round bar, are each a hot spot" {
  job = Job {
    ..job_of([
      Shape { form: :sphere, from_mm: [0, 0, 0], to_mm: [60, 60, 60] },
      Shape { form: :cylinder_x, from_mm: [50, 20, 20], to_mm: [130, 40, 40] },
      Shape { form: :cylinder_y, from_mm: [120, 0, 10], to_mm: [160, 60, 50] },
    ]),
    alloy: :bronze,
    allowed: [Patch { from: [2, 2], to: [3, 3] }],
    riser_sizes: [RiserSize { diameter_mm: 60, height_mm: 90 }],
    max_risers: 0,
    margin_seconds: 10.0,
  }

  expect run_job(job) == 1
  expect Stdout.out == """
    No plan: every allowed layout was tried, in 1 simulation.
    The best layout has 0 risers.
    Hot spots that no allowed riser reached:
      cell [2, 2, 2] freezes at 240.2 s, with 152 cells cut off
      cell [14, 2, 2] freezes at 176.1 s, with 80 cells cut off

    """
}

// The neck is solid after 56 s, but the riser melts it again, and it only stays solid from 313 s.
test "a riser's margin counts from when its neck freezes for good" {
  job = Job {
    ..job_of([box([0, 0, 0], [10, 40, 10])]),
    alloy: :bronze,
    allowed: [Patch { from: [0, 2], to: [0, 2] }],
    riser_sizes: [RiserSize { diameter_mm: 80, height_mm: 120 }],
  }

  expect run_job(Job { ..job, margin_seconds: 800.0 }) == 1
  expect run_job(job) == 0
  expect Stdout.out.contains("freezes at 982.7 s, 669.9 s after the last cell it feeds")
}

// No riser keeps this margin.
fn hopeless_job() -> Job {
  allowed = [1, 5, 9, 13].map(x => column(x))
  Job { ..coarse_job([rod(300)], allowed, [40], max_risers: 2), margin_seconds: 200.0 }
}

test "the bare casting and each riser alone don't count toward --sweep" {
  expect run_job(hopeless_job(), ["--sweep", "2"]) == 1
  expect Stdout.out == """
    No plan found in 7 simulations. A higher --sweep would try every layout.
    The best layout has 0 risers.
    Hot spots that no allowed riser reached:
      cell [4, 0, 0] freezes at 43.5 s, with 15 cells cut off

    """
}

test "existing risers don't count toward --sweep either" {
  expect run_job(with_existing(hopeless_job(), [(13, 40), (9, 40)]), ["--sweep", "2"]) == 1
  expect Stdout.out == """
    No plan found in 8 simulations. A higher --sweep would try every layout.
    The existing risers miss the margin.
    The best layout has 0 risers.
    Hot spots that no allowed riser reached:
      cell [4, 0, 0] freezes at 43.5 s, with 15 cells cut off

    """
}

test "with no risers allowed, each boss is a hot spot" {
  expect run_link([(`"max_risers": 2`, `"max_risers": 0`)]) == 1
  expect Stdout.out.contains("cell [3, 3, 2] freezes")
    and Stdout.out.contains("cell [17, 3, 1] freezes")
}

test "a bad job gets a message and no report" {
  expect run_link([(`"cell_mm": 10`, `"cell_mm": 0`)]) == 2
  Env.arguments = []
  expect run_link([("[160, 50, 20]", "[160, 50, 4]")]) == 2
  Env.arguments = []
  expect run_link([("[160, 50, 20]", "[64, 50, 20]")]) == 2
  Env.arguments = ["missing.json"]
  expect main() == 2 and Stdout.out == ""
  expect Log.lines == [
    `risers: "cell_mm": must be 1 to 100000`,
    "risers: shapes[1] covers the center of no cell, and the metal in cell [8, 2, 0] is too thin "
      + "to mesh, so use a smaller cell_mm",
    "risers: shapes[1] covers the center of no cell",
    `risers: "missing.json": no such file or folder`,
  ]
}

test "a bad command line doesn't exit as a plan or a failed search does" {
  Env.arguments = each(["--sweep", "-1"], ["--sweeps", "1"], ["another.json"])
  expect run_link([]) == 2 and Stdout.out == ""
}
