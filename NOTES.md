# Notes

## Open questions about the spec
None.

## Rules that must always hold
1. In a plan, no cell is cut off: each has a path through neighbouring casting cells whose freezing times never decrease, ending at a riser.
2. Each riser freezes later than every cell it feeds, by at least the stated margin.
3. Risers sit only on allowed cells.
4. There are never more risers than the limit.
5. A plan is accepted only on the model's latest simulation, with just those risers in place.
6. An answer from the model is never used if its grid has the wrong size, or a time that isn't finite and positive.
7. A cell is reported as cut off only if it is.
8. A riser has one of the job's sizes, clears the part and the other risers, and has a neck of just the allowed cells under it.
9. A report begins with "Plan:" only for an accepted plan, and only such a report or the help exits with 0.
10. With no plan, the best layout keeps rules 2 to 4 and 8, on a simulation of its own.
11. "Every allowed layout was tried" is said only if each was simulated, and "no allowed riser reached" only if each riser was simulated by itself, and no simulation that kept the margin fed that hot spot.
12. No riser in a plan or a best layout has its top below the top of the part.
13. Every riser that reaches the top, and fits otherwise, is tried before a report of no plan, unless the limit is 0.
14. A job with a lost cell never gets a plan or a report of hot spots.
15. With `feeding`, every cell of a plan is in exactly one riser's zone, within the distance, and no zone has more cells than its riser has metal for.
16. A cell is reported as too far only if it is.
17. Existing risers that make a plan are never moved, resized, dropped or added to.
18. The report says that the existing risers are kept only if the plan is just those risers.
19. A job without existing risers gets the answer that it would if there were no such field, and as quickly.
20. A report warns of just the spans that are meshed over a tenth too long or too short.
21. A mesh in which two pieces touch at an edge or a corner never gets a report.
22. A job that gets a plan without its existing risers gets one with them, at the same `--sweep`.

## Other rules
- A riser "feeds" every cell that has a path to it, even if another riser feeds that cell too. So its margin counts those cells, whether or not they're in its zone.
- A riser "sits on" the allowed cell that it's centered on, and its neck touches just the allowed cells under it at that height. Its body may overhang other cells, or the part's edge, with sand between.
- Cells are "neighbouring" if they share a face. An edge or a corner passes no metal.
- No candidate is left when no change of one riser improves the best layout, nor with `feeding` does spreading its risers out, and `--sweep` more layouts have been tried. With existing risers, the same then has to hold of a search without them. The search may miss a plan, so long as the report says that it didn't try every layout.
- Exactly the margin is enough. With a margin of 0, a riser still has to freeze strictly later.
- A layout in which any riser misses its margin counts as feeding nothing, and is never shown as the best.
- The best layout is the one with the lowest sum of cells cut off, too far and short, and then the fewest risers. Without `feeding`, no cell is too far or short.
- A cell's distance from a riser is `cell_mm` times the fewest steps on a path to its neck whose freezing times never decrease. The neck's own cells are at 0, and a path may pass under another riser.
- A cell with a path is too far if its nearest riser is over `distance_mm` away. It isn't cut off, and is in no hot spot and no zone.
- Every other cell with a path is in the zone of its nearest riser. A tie goes to the larger volume, and then to the riser that's centered on the lowest y, then x.
- A riser has metal for its cylinder's volume × (usable − shrinkage) ÷ shrinkage ÷ a cell's volume, rounded down to whole cells. A larger zone is short by the difference, and no riser makes up for another.
- With `feeding`, each riser in a report has a line for its zone, and a plan ends with its yield: the metal cells' share of their volume and the risers', to the nearest percent.
- A report of no plan ends with the best layout's cells that are too far, and then those that are short, each only if there are any. A tie for the farthest cell goes to the lowest z, then y, then x. Counts have commas, and millimeters don't.
- Any warnings come after the lines that a report otherwise ends with.
- `feeding` needs all three of its fields, and can't be null.
- Existing risers make a bad job if there are more than `max_risers`, if two are too close or in one column, or if one has no metal under it, isn't on an allowed cell, isn't one of `riser_sizes`, is too low or doesn't clear the part. The message gives the first such fault. `existing_risers` can be empty, but not null.
- The existing risers are simulated before any other layout, and only once. They count among the simulations, but not toward `--sweep`. If they make no plan, the search goes on from them for as long as they're the best layout, and they win a tie with a later one.
- When the search starts over without the existing risers, a layout that was already simulated counts toward its new sweep, but not again among the simulations. The best layout, and the hot spots that were reached, come from both searches.
- A report's second line is on the existing risers, just if the job has some. A missed margin is given in place of any cells unfed, which are the sum of those cut off, too far and short.
- Risers are listed with the smallest volume first, then in the order of `riser_sizes`, and then by lowest z, y and x.
- A riser is open to the top of the mold, so it doesn't fit where a higher cell's center is less than a cell from its side. Two risers need a cell's width between them, even at different heights.
- The top of the part is the upper face of its highest metal cell, after all cuts. A riser's top is the upper face of the cell that it's centered on, plus its height. Level is enough. A riser that's too low is never simulated, and doesn't make the job bad unless it's an existing one.
- A report of no plan gives the part's height if a riser would fit on some allowed cell but for being too low, even with a limit of 0 risers. A plan's report never does.
- A hot spot is named by its last cell to freeze, and the latest is listed first. A cell that freezes toward several is counted in the first. A hot spot was "reached" if one layout gave all of its cells a path, however far or short of metal.
- A cell whose center is exactly on a shape's surface is in the shape, unless it's on a side of the shape's box at `to_mm`. The same goes for each of a cell's 125 points.
- Where a cut runs past the grid, its spans count the centers of cells as if the grid went on.
- A cell or a riser that freezes and melts again has the time at which it last freezes.
- The model rounds its times to seven digits, so that cells that freeze together tie.
- A job is refused if it has an unknown field, a shape or a cut that covers no cell's center, no metal, a patch that's off the grid or has no metal, or a riser that's narrower or lower than a cell.
- A job with a lost cell exits with 2, and prints nothing on standard output. If a shape also covers no cell's center, the message gives both faults. A lost cell is named in place of "no metal" in the part or under a patch, and of existing risers that the job doesn't allow, and any other fault in the file is named in place of a lost cell.
- A job with no allowed cells, no sizes or a limit of 0 isn't an error, unless it has existing risers. It gets a report of the bare casting's hot spots.
- Lengths go up to 100,000 mm, and the grid up to 10,000,000 cells, counted from the origin. These limits only catch slips in the units.
