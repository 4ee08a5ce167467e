# Notes

## Open questions about the spec
None.

## Rules that must always hold
1. In a plan, no cell is cut off: each has a path through neighbouring casting cells whose freezing times never decrease, ending at a riser.
2. In a plan or a best layout, each riser freezes later than every cell it feeds, by at least the stated margin.
3. A plan or a best layout has no more risers than the limit. Each has one of the job's sizes, sits only on allowed cells, with a neck of just those under it, reaches the top of the part, and clears the part and the other risers.
4. A plan is accepted only on the model's latest simulation, with just those risers in place. A best layout is judged on a simulation of its own.
5. With `feeding`, every cell of a plan is in exactly one riser's zone, within the distance, and no zone has more cells than its riser has metal for.
6. An answer from the model is never used if its grid has the wrong size, or a time that isn't finite and positive.
7. A job with a lost cell, or with two pieces that touch at an edge or a corner, never gets a report.
8. A report begins with "Plan:" only for an accepted plan, and only such a report or the help exits with 0.
9. A cell is reported as cut off, or as too far, only if it is.
10. Before a report of no plan, each riser that fits is simulated by itself, unless the limit is 0. "Every allowed layout was tried" is said only if each was simulated, and "no allowed riser reached" only if no simulation that kept the margin fed that hot spot.
11. A report warns of just the spans that are meshed over a tenth too long or too short.
12. Existing risers that make a plan are never moved, resized, dropped or added to, and only then does the report say that they're kept.
13. A job that gets a plan without its existing risers gets one with them, at the same `--sweep`.

## Other rules
**The job**
- A job is refused if it has an unknown field, a null for `feeding` or `existing_risers`, a shape or a cut that covers no cell's center, no metal, a patch that's off the grid or has no metal, or a riser that's narrower or lower than a cell. Nothing is then printed on standard output.
- A job with no allowed cells, no sizes, only sizes that are too low, or a limit of 0 isn't an error, unless it has existing risers. It gets a report of the bare casting's hot spots.
- If a job has a lost cell and a shape that covers no cell's center, the message gives both. A lost cell is named in place of "no metal" in the part or under a patch, and of existing risers that the job doesn't allow. Any other mistake in the file is named in place of a lost cell.
- Of several mistakes in the existing risers, the message gives the first.

**The mesh and the model**
- A cell whose center is exactly on a shape's surface is in the shape, unless it's on a side of the shape's box at `to_mm`. The same goes for each of a cell's 125 points.
- Where a cut runs past the grid, its spans count the centers of cells as if the grid went on.
- A cell or a riser that freezes and melts again has the time at which it last freezes.
- The model rounds its times to seven digits, so that cells that freeze together tie.

**Risers**
- A riser's body may overhang cells that aren't in its neck, or the part's edge, with sand between.
- A riser's margin counts every cell that has a path to it, even one in another riser's zone. Exactly the margin is enough, but with a margin of 0, a riser still has to freeze strictly later.
- A layout in which any riser misses its margin counts as feeding nothing.
- A neck's own cells are at a distance of 0, and a path may pass under another riser. Between two risers that are as near, a cell goes to the larger volume, and then to the one that's centered on the lowest y, then x.
- Only a cell with a path can be too far. It isn't cut off, and is in no hot spot and no zone.

**The search**
- A tie for the best layout goes to the one that was simulated first, so existing risers win it.
- The existing risers don't count toward `--sweep`. When the search starts over without them, a layout that was already simulated counts toward its new sweep. The best layout, and the hot spots that were reached, come from both searches.

**The report**
- Risers are listed with the smallest volume first, then in the order of `riser_sizes`, and then by lowest z, y and x.
- A report of no plan gives the part's height if a riser would fit on some allowed cell but for being too low, even with a limit of 0 risers. A plan's report never does.
- A hot spot is named by its last cell to freeze, and the latest is listed first. A cell that freezes toward several is counted in the first. A hot spot was "reached" if one layout gave all of its cells a path, however far or short of metal.
- A tie for the farthest cell goes to the lowest z, then y, then x.
- Counts have commas, and millimeters don't.
