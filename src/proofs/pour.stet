// Why the zones' sizes add up to the whole casting.
part of pour

spec fn Pour.is_in_zone_before(self, limits: Feeding, cell: Cell, end: Int) -> Bool {
  any index in 0..end { @is_in_zone(limits, cell, index) }
}

proof fn first_zones_have_metal(pour: Pour, limits: Feeding, end: Int) {
  require pour.keeps(limits), 0 <= end <= pour.risers.size
  claim pour.metal.keys().count(cell => pour.is_in_zone_before(limits, cell, end))
    <= pour.risers[..end].sum(riser => metal_for(limits, pour.cell_mm, riser.size))

  if end > 0 { first_zones_have_metal(pour, limits, end - 1) }
}
