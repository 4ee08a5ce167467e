import ./job { RiserSize }
import ./riser { Riser }
import ./samples { drawn, origin }

// Each trial is given as its number of risers and the cells that it leaves cut off, of seven.
// Returns whether each was the best so far.
fn new_bests(trials: List<(Size, Size)>) -> List<Bool> {
  (metal, times) = drawn("1234567")
  riser = Riser { seat: origin, size: RiserSize { diameter_mm: 10, height_mm: 10 }, neck: [origin] }
  var findings = Findings.new(metal, Trial { risers: [], times, cut_off: metal.keys() })
  trials.map(((count, left)) => findings.add(Trial {
    risers: List.filled(count, riser),
    times,
    cut_off: metal.keys().last_items(left),
  }))
}

test "a layout that feeds more is better, and one that only ties isn't" {
  expect new_bests([(1, 3), (1, 3), (2, 2)]) == [true, false, true]
}

test "of two layouts that feed as much, the one with fewer risers is better" {
  expect new_bests([(2, 3), (1, 3), (2, 3)]) == [true, true, false]
}
