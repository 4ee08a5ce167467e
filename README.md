# Riser planner
Places risers on a sand casting so that every region freezes toward one. It proposes positions and sizes, and has a thermal model in Python simulate each layout, until one feeds every cell, within any feeding limits, or no candidate is left. Then it prints the plan, or the hot spots that remain.

## Running it
Building needs Python 3.11 or later and a C compiler. Keep the folder main.foreign beside the program.

    stet release
    out/main examples/link.json

That prints:

    Plan: every cell is fed, by 2 risers.
      on cell [17, 3, 2]: 50 mm wide and 75 mm high, freezes at 192.6 s, 16.6 s after the last cell it feeds
        neck: [16-18, 1] [15-19, 2] [15-19, 3] [15-19, 4] [16-18, 5]
      on cell [3, 3, 4]: 70 mm wide and 100 mm high, freezes at 360.8 s, 39.6 s after the last cell it feeds
        neck: [2-4, 0] [1-5, 1] [0-6, 2] [0-6, 3] [0-6, 4] [1-5, 5] [2-4, 6]

A riser's neck is the allowed cells under it, and it touches no others. Progress goes to standard error. The exit code is 0 for a plan, 1 if none was found, 2 for a bad job or a failed read or write, and 101 if the model breaks or its answer is refused.

The search adds, moves, resizes or drops a riser at a time, and stops at the first plan, which may not be the cheapest. With feeding limits, it also spreads the risers of each new best layout evenly over the part. When no such change helps, it tries each riser by itself, and then sweeps through the other layouts, with the fewest risers first. It tries up to 1,000 of those, or the number given by `--sweep N`. If there are more, it can miss a plan, and its report says that it didn't try them all. The report separates hot spots that no allowed riser reached from those that were fed only by giving up other cells. It also says if any riser was left out only because it doesn't reach the top of the part.

## The job file
It's JSON, like [examples/link.json](examples/link.json). Lengths are whole millimeters, and z points up. Cells count from 0 at the origin, so with 10 mm cells, cell `[3, 0, 0]` runs from x = 30 to 40.

| Field | What it holds |
|-|-|
| `alloy` | `steel`, `aluminum` or `bronze` |
| `cell_mm` | The side of a cell. A cell is metal if its center is, so keep this below the thinnest wall, including those that cuts leave |
| `shapes` | The part. Each `form` fills the box between `from_mm` and `to_mm`, and is a `box`, `cylinder_x`, `cylinder_y`, `cylinder_z` or `sphere`. With `"cut": true`, it's taken out of the shapes before it |
| `allowed` | Rectangles of cells, `from` one `[x, y]` `to` another, inclusive. In each of those columns, the highest cell of metal may hold a riser |
| `riser_sizes` | The cylinders to choose from, by `diameter_mm` and `height_mm`. An open riser can't lift metal, so each is only tried on cells from which it reaches the top of the part |
| `max_risers` | How many risers are allowed |
| `margin_seconds` | How much later a riser has to freeze than every cell it feeds |
| `feeding` | Optional limits on how far a riser feeds, and how much metal it has. See below |
| `existing_risers` | Optional risers that are already on the pattern, to keep if they make a plan. See below |

A job is refused if the mesh would lose a wall. Each cell is tested at 125 points, at 1/10, 3/10, 5/10, 7/10 and 9/10 of its side along each axis. It's lost if one of those is in the part, and neither it nor any of the 26 cells around it is metal. The message names the first lost cell, by lowest z, then y, then x, and advises a smaller `cell_mm`. A wall thinner than a fifth of a cell, or one that stays within a cell of meshed metal, can still go unnoticed.

A job is also refused if its mesh falls apart, as a ring's can even with a cell below its wall. A piece is all the metal cells that are joined through faces, and no two pieces may touch at an edge or a corner. The message names the first cell that touches another piece, in the same order, and advises a smaller `cell_mm`. Any other fault in the job is named first. Pieces that don't touch are planned together.

### Warnings about the mesh
Even a cell below the thinnest wall can make a wall too thick or too thin, or fill in a gap. Along each axis, a span runs from each value in the shapes' `from_mm` and `to_mm`, cuts included, to the next. Its meshed length is `cell_mm` times the number of cell centers, metal or not, at or above its start and below its end. Any report, plan or not, ends with a line for each span that's meshed more than a tenth too long or too short, by x, y, then z, lowest first:

    Warning: the 30 mm from z = 0 to 30 is meshed as 20 mm.
    Check this answer with a smaller cell_mm.

The exit code stays the same, so read a plan to its end. A report with no warning can still be about the wrong part, since only the sides of the shapes' boxes are measured. That can't see the steps in a curved wall, which can make false hot spots, nor a wall or a gap along a curve, away from those sides. Nor can it see errors of up to a tenth, which can add up to over a quarter of the volume. It may also warn of a span between two sides that have no wall or gap between them.

## Feeding limits
A job without `feeding` is checked for neither limit, so one small riser may be said to feed a bar of any length. [examples/plate.json](examples/plate.json) has both:

    "feeding": {"distance_mm": 180, "shrinkage_percent": 3, "usable_percent": 14}

All three are needed. The distance is a whole number from 1 to 100,000. The percentages are from 0.1 to 100, and `usable_percent`, the share of its metal that a riser can give up, has to be above `shrinkage_percent`.

- **Distance.** A cell's distance from a riser is `cell_mm` times the fewest steps on a path to its neck whose freezing times never decrease. Steps go along the grid, up and down too, so a diagonal counts long, which errs on the safe side. A cell is too far if its nearest riser is over `distance_mm` away. Otherwise it's in that riser's zone.
- **Metal.** A riser has metal for its volume × (usable − shrinkage) ÷ shrinkage, in whole cells. A larger zone is short, and no riser makes up for another.

A plan has no cell too far and no zone short. Each riser gets a line after its neck, and the plan ends with the casting's share of all the metal:

        zone: 13 cells, up to 120 mm away, with metal for 116 cells
    Yield: 28%.

With no plan, the best layout is the one with the lowest sum of cells cut off, too far and short, and the report ends with whichever of these apply:

    Too far from a riser: 8 cells. The farthest is cell [9, 0, 0], at 140 mm.
    Short of metal: 6 cells.

## Existing risers
Moving a riser on a pattern costs money, so a job can say what's there already:

    "existing_risers": [{"at": [8, 1], "diameter_mm": 80, "height_mm": 120}]

`at` is the `[x, y]` of the column on whose highest cell the riser is centered. All three fields are needed, and an empty list is the same as no field. The layout has to keep the same rules as any other: within `max_risers`, on allowed cells, of sizes in `riser_sizes`, reaching the top of the part, and clear of higher metal and of each other. If it doesn't, the job is bad, and the message says why.

That layout is simulated first. If it makes a plan, that's the answer, even where fewer or smaller risers would do. Otherwise it counts as one simulation and may be the best layout, and the search may move, resize or drop any of its risers. It doesn't look for the fewest changes. Before it gives up on untried layouts, it starts over as if the job had no such field, with a sweep of its own. So a job that gets a plan without existing risers gets one with them, at the same `--sweep`, though perhaps not the same plan. Giving up can take as long as both searches, but no layout is simulated or counted twice.

The report's second line is one of these:

    The existing risers are kept.
    The existing risers miss the margin.
    The existing risers leave 12 cells unfed.

The second is for when any of them misses its margin, whatever else is wrong. The third adds up their cells that are cut off, too far and short.

## The model
src/thermal.py conducts heat between cells, with latent heat, and loses it to the sand as Chvorinov's rule assumes. Each riser is one lump. It leaves out filling, gravity, cores that heat through, and the volume of metal that shrinkage draws, which only the feeding limits account for.

A simulation of 2,400 cells of steel takes about a quarter of a second, and halving the cell makes that about 30 times as long. Only the box around the metal is simulated, so a part that's drawn far from the origin takes at most a few seconds more in all. A plan often takes under a hundred simulations, but giving up takes a few for each allowed cell and size, and then the sweep. The example plate gets its plan in about 3 seconds, but with too few risers allowed, its search runs for many minutes.

## What's proved
These hold for any metal and any times that the model returns, in a run that doesn't panic. They're about the mesh, and don't show that it or its times are true of the real casting. Nor do they promise that a plan is found whenever there is one.

**The part**
- The job is read from the file that you name. The model is given that job's shapes, and a grid that covers every shape that adds metal.
- A job with a lost cell never gets a plan or a report of hot spots. If there are lost cells, the check finds the first. It works from the job's shapes, so two things are only tested: its formula for a curved surface, and that the model's mesh has the same metal. It doesn't look for lost sand, so a gap narrower than a cell can be meshed as metal, and a plan may feed across it. That gets a warning at most.
- A mesh in which two pieces touch never gets a report either. The check finds the first cell that touches another piece, and finds none if there's none.
- The casting is just the cells that the model's mesh calls metal, and every simulation is of that mesh, in a box that has all of them.
- The allowed cells are just the highest metal of each column that the job lists.

**Every layout that's simulated,** and so a plan or a best layout
- There are no more risers than the limit. Each has one of the job's sizes, and is centered on an allowed cell.
- No riser's top is below the top of the part, which is the upper face of its highest cell.
- A riser's neck is just the allowed cells under it, at the height of the cell that it's centered on.
- The center of any higher cell is at least a cell from a riser's side. There's a cell's width between any two risers, and their necks never share a cell.

**A plan**
- Every cell has a path through cells that share a face, whose freezing times never decrease, to a riser's neck.
- Each riser freezes later than every cell that has such a path to it, by at least the margin.
- The times are those of the model's latest simulation, which was given just those risers.

**With `feeding`**
- Every cell of a plan is in exactly one riser's zone and within the distance of it, and no zone has more cells than its riser has metal for. So no cell is over `distance_mm` along the grid from a neck, and the risers together have metal for the whole casting.
- In a plan or a best layout, the zones, the distances and the count of cells that are too far are those that the rules give, ties included. A riser's metal is the formula's in floating point, and that this agrees with exact arithmetic is only tested.
- With no plan, the line "Too far from a riser" has that count, and names a cell that is too far, with its true distance. None is farther.

**With `existing_risers`**
- Unless the job is refused, the first simulation is of just the risers that it lists, each in its column and with its size. If it shows a plan, nothing else is simulated, and the plan is just those risers.
- The report's second line then says that they're kept. It never says so otherwise, as when one was moved, resized, dropped or added.
- It says that they miss the margin when their simulation showed that, and only then.
- A job without them gets no such line.

**With no plan**
- No layout that was simulated was a plan.
- "Every allowed layout was tried" means that each layout that keeps the rules above on number, size, place, height and clearance was simulated. Without those words, there were more simulations than the N of `--sweep`. Either way, each riser that fits was simulated by itself, unless the limit is 0.
- The best layout keeps the margin, on the times of a simulation of just its risers. The cells that count as cut off are exactly those with no path to one of its risers, and the hot spots are made of just those cells.
- "No allowed riser reached" a hot spot means that no simulation fed all of its cells while every riser kept the margin. So no single riser can feed it, but unless every layout was tried, several together still might. Each of the other hot spots was fed in some simulation.

**The output**
- Apart from `--help` and a bad command line, the exit code is 0 exactly when a plan's report was written, and 1 exactly when a report of no plan was.
- The report begins with "Plan:" for an accepted plan, and for nothing else. It then has an entry for each of that plan's risers, which begins with its cell and its size.
- Any report ends with warnings just if one of the job's spans is over a tenth wrong. They're written from a list of just those spans, each with its true meshed length. Their lines and their order are only tested.

**Checked on every answer from the model:** its grid has the requested size, both for the metal and for the times, which also start at the requested cell. It has a time for each riser, and every time is finite and positive.

**Only tested**
- Reading the job's JSON, and that a good job is accepted and a bad one refused, with the right message.
- That existing risers which the job allows are never refused, are listed in the usual order and are simulated only once, and the count of cells that they leave unfed.
- All of the Python. The mesh is compared with exact geometry, the times with a slow model of a bar, and the physics with Chvorinov's rule, but not with real castings.
- That the model's work and its times don't depend on where the part is drawn.
- That the search ends, that the sweep takes the fewest risers first and stops at its limit, and that it finds the tests' plans without a sweep, spreading the risers out where it has to. It can miss a plan.
- That existing risers never cost a job its plan. On generated jobs, a search with them only gives up after every layout that's tried without them.
- That the best layout is the best of those simulated, and how its cut-off cells are divided among hot spots.
- The rest of the report, such as its times, its necks, the yield, which of two cells is named as the farthest, and the lines for zones, short metal, low risers, a best layout and its hot spots. On generated jobs with a toy model, the whole text is compared with one that src/by_hand.tests works out from the rules.
