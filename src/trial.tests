import ./job { RiserSize }
import ./samples { box, drawn, job_of }

// Judges a row of cells. Each riser is given as the x of each cell of its neck, and its time.
// Returns the x of each cell that's cut off.
fn judged(picture: Str, margin: F64, placed: List<(List<Int>, F64)>) -> List<Int>? {
  (metal, bare) = drawn(picture)
  risers = placed.map(((xs, _)) => {
    neck = xs.map(x => Cell { x, y: 0, z: 0 })
    Riser { seat: neck[0], size: RiserSize { diameter_mm: 10, height_mm: 10 }, neck }
  })

  times = Times { ..bare, risers: placed.map(((_, seconds)) => seconds) }
  job = Job { ..job_of([box([0, 0, 0], [10, 10, 10])]), margin_seconds: margin }
  (try Trial.judge(job, metal, risers, times)).cut_off.map(cell => cell.x)
}

test "cells are cut off unless they have a path to some riser" {
  expect judged("535", 1.0, []) == [0, 1, 2]
  expect judged("535", 1.0, [([0], 9.0)]) == [2]
  expect judged("535", 1.0, [([1], 9.0)]) == [0, 2]
  expect judged("535", 1.0, [([0], 9.0), ([2], 9.0)]) == []
}

test "exactly the margin is enough, and less isn't" {
  expect judged("53", 2.0, [([0], 7.0)]) == []
  expect judged("53", 2.0, [([0], 6.999)]) is none
}

test "a riser has to freeze later even with no margin" {
  expect judged("53", 0.0, [([0], 5.001)]) == []
  expect judged("53", 0.0, [([0], 5.0)]) is none
}

test "a riser has to outlast all of its neck, even a cell that another riser feeds" {
  expect judged("358", 1.0, [([0], 4.0), ([2], 9.0)]) == []
  expect judged("358", 1.0, [([0, 1], 4.0), ([2], 9.0)]) is none
}
