import ./samples { box, job_of }

// Returns the meshed length of a bar of 10 mm cells between these values of x, if that's wrong.
fn wrongly_meshed(from_mm: Position, to_mm: Position) -> List<Int> {
  wrong_spans(job_of([box([from_mm, 0, 0], [to_mm, 10, 10])])).map(span => span.meshed_mm)
}

test wrongly_meshed {
  0, 30 => []
  0, 27 => [30]
  0, 28 => []
  0, 33 => []
  0, 34 => [30]
  5, 16 => [20]  // A center at the start counts,
  6, 15 => [0]   // and one at the end doesn't.
}

test "exactly a tenth too long or too short isn't wrong" {
  expect wrong_spans(Job { ..job_of([box([0; 3], [50; 3])]), cell_mm: each(11, 15) }) == []
}

test "a cut is measured in the same way where it runs past the grid" {
  cuts = [100, 104].map(top_mm => Shape { ..box([0, 0, 10], [10, 10, top_mm]), cut: true })
  expect wrong_spans(job_of([box([0; 3], [20; 3])] + cuts))
    == [Span { axis: :z, from_mm: 100, to_mm: 104, meshed_mm: 0 }]
}
