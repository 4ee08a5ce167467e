# Riser planner
Places risers on a casting so that every region freezes toward one. SPEC.md says what it has to do.
