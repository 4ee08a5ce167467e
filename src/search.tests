import tasks
import ./job { RiserSize }
import ./samples { box, casting_of, drawn, existing_at, job_of }

// A bar of cells, on which risers clash if they're on neighboring cells. `existing` has the x of
// each existing riser.
fn bar_search(
  max_risers: Size,
  sweep_limit: Size = 0,
  length: Size = 7,
  existing: List<Int> = [],
) -> Search {
  size = RiserSize { diameter_mm: 10, height_mm: 10 }
  job = Job {
    ..job_of([box([0, 0, 0], [length * 10, 10, 10])]),
    riser_sizes: [size],
    max_risers,
    existing_risers: existing.map(x => existing_at([x, 0], size)),
  }

  var search = Search.new(job, casting_of(job), sweep_limit, trial_of([], cut_off: 7))
  if not existing.is_empty() {
    search.count_as_proposed(existing.map(x => search.space.candidates[x]))
  }

  search
}

// The bar's seventh cell is its hot spot.
fn trial_of(risers: List<Riser>, cut_off: Size) -> Trial {
  (metal, times) = drawn("1234567")
  Trial { risers, times, cut_off: metal.keys().last_items(cut_off) }
}

// Has the search learn that risers at these cells leave so many cut off.
fn Search.learn_of(edit self, take layout: Layout, cut_off: Size) {
  @proposed = layout
  @learn(trial_of(@proposed.map(index => @space.candidates[index]), cut_off))
}

// Returns the x of each riser, for all that the search proposes from here on.
fn proposals(edit search: Search) -> List<List<Int>> {
  var layouts = List<List<Int>>()
  while search.propose() is some(risers) { layouts.push(risers.map(riser => riser.seat.x)) }
  layouts
}

fn alone(xs: [Int]) -> List<List<Int>> { xs.map(x => [x]) }

test "each candidate is proposed once, nearest to the hot spot first" {
  var search = bar_search(2)
  expect proposals(edit search) == [[6], [5], [4], [3], [2], [1], [0]]
  expect search.tried_count() == 8
}

test "nothing is proposed if no riser is allowed" {
  var search = bar_search(0)
  expect proposals(edit search) == []
}

test "a candidate joins the best layout, and a riser in its way is dropped or moved aside" {
  var search = bar_search(2)
  first = search.propose() else panic("there are candidates")
  search.learn(trial_of(first, cut_off: 3))
  search.learn_of([0], cut_off: 3)  // A tie doesn't take the lead.
  expect proposals(edit search)
    == [[5], [3, 5], [4, 6], [3, 6], [2, 6], [1, 6], [0, 6]] + alone([4, 3, 2, 1, 0])
}

test "at the limit, each riser is dropped, and then gives way to each candidate" {
  var search = bar_search(2)
  search.learn_of([0, 6], cut_off: 3)
  expect proposals(edit search)
    == [[6], [0], [0, 5], [3, 5], [4, 6], [0, 4], [3, 6], [0, 3], [2, 6], [0, 2], [1, 6], [1, 3]]
      + alone([5, 4, 3, 2, 1])
}

test "a sweep proposes each layout that fits exactly once" {
  max_risers = each(0..=5)
  var expected = List<List<Int>>()
  for bits in 1..128 {
    xs = [0, 1, 2, 3, 4, 5, 6].filter(x => ((bits >> x) & 1) == 1)
    if xs.size <= max_risers and (bits & (bits >> 1)) == 0 { expected.push(xs) }
  }

  var search = bar_search(max_risers, sweep_limit: expected.size)
  expect proposals(edit search).sorted() == expected.sorted() and search.has_swept()
}

test "a layout that counts as proposed isn't proposed again, even by a sweep" {
  xs: List<Int> = each([3], [0, 6])
  var usual = bar_search(2, sweep_limit: 99), search = bar_search(2, sweep_limit: 99, existing: xs)
  expect proposals(edit search) == proposals(edit usual).filter(layout => layout != xs)
  expect search.has_swept() and search.tried_count() == usual.tried_count()
}

// The first layouts of two in a sweep are [0, 2], [0, 3] and [0, 4].
test "after starting over, the layouts that were tried already count toward the sweep's limit" {
  var search = bar_search(2, sweep_limit: 3, existing: [0, 6])
  expect proposals(edit search) == alone([6, 5, 4, 3, 2, 1, 0]) + [[0, 2], [0, 3], [0, 4]]
  expect search.tried_count() == 12 and not search.has_swept()
}

// After the 7 single risers, there are 15 layouts of two, 10 of three and 1 of four.
test "a sweep goes as far as its limit, with the fewest risers first" {
  sweep_limit = each(0..=27)
  var search = bar_search(4, sweep_limit)
  sizes = List.filled(7, 1) + List.filled(15, 2) + List.filled(10, 3) + [4]
  expect proposals(edit search).map(layout => layout.size) == sizes.first_items(7 + sweep_limit)
  expect search.has_swept() == (sweep_limit >= 26)
}

// This bar has over ten billion layouts.
test "a sweep takes memory for the layouts that it has tried, and not for all that it may" {
  sweep_limit = each(1_000_000_000, 1 << 56)
  tried_count = tasks.isolated(limits: tasks.Limits { memory: 16 << 20 }, () => {
    var search = bar_search(10, sweep_limit, length: 60)
    for _ in 0..5000 { _ = search.propose() }
    search.tried_count()
  })

  expect tried_count == 5001
}
