# Notes

## Open questions about the spec
- **When is "no candidate left"?** The layouts of several risers are usually too many to simulate. So the search ends when no single change improves its best layout, unless the layouts are few enough to try them all. The report says which, since only the second shows that there's no plan. After the first, "no allowed riser reached" means that each riser was tried in some layout, but not in every one.
- **Which cells does a riser "feed"?** Taken strictly: every cell that has a path to it, even if another riser feeds that cell too.
- **What does a riser wider than a cell "sit on"?** It's centered on an allowed cell, and its neck touches just the allowed cells under it at that height. Its body may overhang other cells, or the part's edge, with sand between.
- **Which cells are "neighbouring"?** Those that share a face. An edge or a corner passes no metal.

## Rules that must always hold
1. In a plan, no cell is cut off: each has a path through neighbouring casting cells whose freezing times never decrease, ending at a riser.
2. Each riser freezes later than every cell it feeds, by at least the stated margin.
3. Risers sit only on allowed cells.
4. There are never more risers than the limit.
5. A plan is accepted only on the model's latest simulation, with just those risers in place.
6. An answer from the model is never used if its grid has the wrong size, or a time that isn't finite and positive.
7. A cell is reported as cut off only if it is.
