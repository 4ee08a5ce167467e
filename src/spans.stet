// Walls and gaps that the mesh makes too thick or too thin.
import ./job { Job, Length, Position, Shape }

pub table Axis | index: Size {
  x            | 0
  y            | 1
  z            | 2
}

// A stretch of one axis, from one side of a shape's box to the next.
pub data Span { axis: Axis, from_mm: Position, to_mm: Position, meshed_mm: Int }

spec fn is_side(shapes: [Shape], axis: Axis, at_mm: Int) -> Bool {
  any shape in shapes {
    shape.from_mm[axis.index] == at_mm or shape.to_mm[axis.index] == at_mm
  }
}

spec fn count_centers(cell_mm: Int, from_mm: Int, to_mm: Int) -> Int {
  range_list(0, to_mm).count(cell => 2 * from_mm <= (2 * cell + 1) * cell_mm < 2 * to_mm)
}

// Says whether this is one of the job's spans, with its true meshed length.
spec fn is_span_of(job: Job, span: Span) -> Bool {
  span.from_mm < span.to_mm
    and is_side(job.shapes, span.axis, span.from_mm)
    and is_side(job.shapes, span.axis, span.to_mm)
    and (every at_mm in span.from_mm + 1..span.to_mm { not is_side(job.shapes, span.axis, at_mm) })
    and span.meshed_mm == job.cell_mm * count_centers(job.cell_mm, span.from_mm, span.to_mm)
}

// Returns the spans that are meshed over a tenth too long or too short, by axis and lowest first.
pub fn wrong_spans(job: Job) -> List<Span> {
  claim every span: Span {
    length_mm = span.to_mm - span.from_mm
    result.has(span)
      == (is_span_of(job, span) and not (9 * length_mm <= 10 * span.meshed_mm <= 11 * length_mm))
  }

  spans = spans_along(job, :x) + spans_along(job, :y) + spans_along(job, :z)
  spans.filter(span => 10 * (span.meshed_mm - span.length_mm()).abs() > span.length_mm())
}

pub fn Span.length_mm(self) -> Int { @to_mm - @from_mm }

fn spans_along(job: Job, axis: Axis) -> List<Span> {
  claim every span: Span {
    result.has(span) == (span.axis == axis and is_span_of(job, span))
  }

  sides = sides_along(job.shapes, axis)
  var spans = List<Span>()
  for at in 1..sides.size {
    invariant every span: Span {
      spans.has(span)
        == (span.axis == axis and is_span_of(job, span) and span.to_mm <= sides[at - 1])
    }

    (from_mm, to_mm) = (sides[at - 1], sides[at])
    spans.push(Span { axis, from_mm, to_mm, meshed_mm: meshed_mm(job.cell_mm, from_mm, to_mm) })
  }

  spans
}

fn sides_along(shapes: [Shape], axis: Axis) -> List<Position> {
  claim every at_mm: Position { result.has(at_mm) == is_side(shapes, axis, at_mm) }
  claim every j in 0..result.size {
    every i in 0..j { result[i] < result[j] }
  }

  var sides =
    shapes.map(shape => shape.from_mm[axis.index]) + shapes.map(shape => shape.to_mm[axis.index])
  sides.sort()
  sides.dedup()
  sides
}

// The cells go on past the grid, so a cut that does too isn't measured short.
fn meshed_mm(cell_mm: Length, from_mm: Position, to_mm: Position) -> Int {
  require from_mm <= to_mm
  claim result == cell_mm * count_centers(cell_mm, from_mm, to_mm)

  (first, end) = (centers_below(cell_mm, from_mm), centers_below(cell_mm, to_mm))
  proof count_between(first, end, to_mm)
  cell_mm * (end - first)
}

proof fn count_between(first: Int, end: Int, limit: Int) {
  require 0 <= first <= end
  claim range_list(0, limit).count(cell => first <= cell < end) == max(min(end, limit) - first, 0)

  if limit > 0 { count_between(first, end, limit - 1) }
}

fn centers_below(cell_mm: Length, at_mm: Position) -> Int {
  claim 0 <= result <= at_mm
  claim every cell: Int { (cell < result) == ((2 * cell + 1) * cell_mm < 2 * at_mm) }

  (2 * at_mm + cell_mm - 1) / (2 * cell_mm)
}
