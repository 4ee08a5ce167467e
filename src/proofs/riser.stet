// The arithmetic that shows why two necks never meet.
part of riser

proof fn overlap_at(cell: Cell, a: Riser, b: Riser, cell_mm: Int) {
  require cell_mm > 0
  require not are_apart(cell, a.seat, a.size.diameter_mm, cell_mm)
  require not are_apart(cell, b.seat, b.size.diameter_mm, cell_mm)
  claim not are_clear(a, b, cell_mm)

  (px, py) = (2 * (cell.x - a.seat.x) * cell_mm, 2 * (cell.y - a.seat.y) * cell_mm)
  (qx, qy) = (2 * (cell.x - b.seat.x) * cell_mm, 2 * (cell.y - b.seat.y) * cell_mm)
  triangle_inequality(px, py, a.size.diameter_mm, qx, qy, b.size.diameter_mm)
}

// Two points that are within `a` and `b` of the origin are within `a + b` of each other.
proof fn triangle_inequality(px: Int, py: Int, a: Int, qx: Int, qy: Int, b: Int) {
  require a > 0, px * px + py * py < a * a, b > 0, qx * qx + qy * qy < b * b
  claim (qx - px) * (qx - px) + (qy - py) * (qy - py) < (a + b) * (a + b)

  (dot, cross) = (px * qx + py * qy, px * qy - py * qx)
  bounded_by_product(dot, cross, px * px + py * py, a, qx * qx + qy * qy, b)
}

proof fn bounded_by_product(dot: Int, cross: Int, p: Int, a: Int, q: Int, b: Int) {
  require a > 0, 0 <= p < a * a, b > 0, 0 <= q < b * b, dot * dot + cross * cross == p * q
  claim -dot <= a * b

  if -dot > a * b { prove (-dot - a * b) * (-dot + a * b) > 0 }
}
