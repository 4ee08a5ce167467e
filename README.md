# Riser planner
This command helps a foundry engineer to place the risers on a sand casting.

Metal shrinks as it freezes. A **riser** is an upright cylinder of spare metal on top of the casting, which stays molten longer and makes up for that shrinkage. A region that freezes with no molten path to a riser is **cut off**, and is left with a cavity. Such a region is called a **hot spot**.

You describe the part, where risers may go and what sizes they come in. The program divides the part into a **mesh** of cubic **cells**. It then tries one **layout** after another, where a layout is a set of risers with their places and sizes. For each, a thermal model in Python simulates when every cell freezes.

A riser **feeds** every cell that has a path to it, through cells that share a face, along which the freezing times never decrease. A layout is a **plan** if every cell is fed, and each riser freezes later than all that it feeds, by a margin that you choose. The program prints the first plan that it finds, or else its best layout and the hot spots that remain.

## Running it
Building needs Stet, Python 3.11 or later and a C compiler. These commands build the program, and plan a steel link that has a round boss at each end:

    stet release
    out/main examples/link.json

The program writes its progress to standard error, and then prints this report:

    Plan: every cell is fed, by 2 risers.
      on cell [17, 3, 2]: 50 mm wide and 75 mm high, freezes at 192.6 s, 16.6 s after the last cell it feeds
        neck: [16-18, 1] [15-19, 2] [15-19, 3] [15-19, 4] [16-18, 5]
      on cell [3, 3, 4]: 70 mm wide and 100 mm high, freezes at 360.8 s, 39.6 s after the last cell it feeds
        neck: [2-4, 0] [1-5, 1] [0-6, 2] [0-6, 3] [0-6, 4] [1-5, 5] [2-4, 6]

Each riser is centered on the cell at `[x, y, z]`. Its **neck** is the cells where it joins the casting, which are listed as runs of x at each y. Read the [limits](#limits) before you rely on a plan.

The exit code is 0 for a plan, 1 if none was found, 2 for a bad job or a failed read or write, and 101 if the model breaks or its answer is refused. If you move the program, keep the folder main.foreign beside it.

## The job file
A job is a JSON file, like [examples/link.json](examples/link.json). Lengths are whole millimeters, and z points up. Cells count from 0 at the origin, so with 10 mm cells, cell `[3, 0, 0]` runs from x = 30 to 40.

| Field | What it holds |
|-|-|
| `alloy` | `steel`, `aluminum` or `bronze` |
| `cell_mm` | The side of a cell. A cell is metal if its center is, so keep this below the thinnest wall, including those that cuts leave |
| `shapes` | The part. Each `form` fills the box between `from_mm` and `to_mm`, and is a `box`, `cylinder_x`, `cylinder_y`, `cylinder_z` or `sphere`. With `"cut": true`, it's taken out of the shapes before it |
| `allowed` | Rectangles of cells, `from` one `[x, y]` `to` another, inclusive. In each of those columns, the highest cell of metal may hold a riser |
| `riser_sizes` | The cylinders to choose from, by `diameter_mm` and `height_mm` |
| `max_risers` | How many risers are allowed |
| `margin_seconds` | How much later a riser has to freeze than every cell it feeds |
| `feeding` | Optional [limits](#feeding-limits) on how far a riser feeds, and how much metal it has |
| `existing_risers` | Optional [risers that are already on the pattern](#existing-risers), to keep if they make a plan |

### Allowed layouts
The program only tries a layout that keeps all of these rules:
- There are no more risers than `max_risers`. Each has one of the job's sizes, and is centered on an allowed cell.
- A riser's neck is just the allowed cells under it, at the height of the cell that it's centered on.
- A riser is open at the top and can't lift metal, so it has to reach the top of the part. It stands on the upper face of its cell, and the top of the part is the upper face of the highest cell that the cuts leave. Level is enough.
- The center of any higher cell is at least a cell from a riser's side. There's a cell's width between any two risers, even at different heights.

### Feeding limits
`feeding` limits how far a riser feeds, and how much metal it can give. [examples/plate.json](examples/plate.json) has this:

    "feeding": {"distance_mm": 180, "shrinkage_percent": 3, "usable_percent": 14}

All three fields are needed. `usable_percent` is the share of its metal that a riser can give up, and has to be above `shrinkage_percent`.

- A cell's distance from a riser is `cell_mm` times the fewest steps on a path to its neck whose freezing times never decrease. Steps go along the grid, up and down too, so a diagonal counts long, which errs on the safe side. A cell is **too far** if its nearest riser is over `distance_mm` away. Otherwise it's in that riser's **zone**.
- A riser has metal for its volume × (usable − shrinkage) ÷ shrinkage, rounded down to whole cells. A larger zone is **short** by the difference, and no riser makes up for another.

A plan then has no cell too far and no zone short. Each riser in a report gets a line for its zone, and a plan ends with its yield, which is the casting's share of all the metal, to the nearest percent. `out/main examples/plate.json` plans six risers, and its report ends like this:

      on cell [33, 15, 1]: 120 mm wide and 180 mm high, freezes at 1127.1 s, 65.2 s after the last cell it feeds
        neck: [31-35, 13] [31-35, 14] [31-35, 15] [31-35, 16] [31-35, 17]
        zone: 234 cells, up to 140 mm away, with metal for 933 cells
    Yield: 51%.

### Existing risers
Moving a riser on a pattern costs money, so a job can say what's there already:

    "existing_risers": [{"at": [8, 1], "diameter_mm": 80, "height_mm": 120}]

`at` is the `[x, y]` of the column on whose highest cell the riser is centered. All three fields are needed, and an empty list is the same as no field. The risers have to make an allowed layout. If they don't, the job is refused, and the message says why.

That layout is simulated first. If it makes a plan, that's the answer, even where fewer or smaller risers would do. Otherwise it counts as one simulation and may be the best layout, and the search may move, resize or drop any of its risers. The report's second line is one of these:

    The existing risers are kept.
    The existing risers miss the margin.
    The existing risers leave 12 cells unfed.

The second is for when any of them misses its margin, whatever else is wrong. The third adds up their cells that are cut off, too far and short.

## When there's no plan
With `max_risers` changed to 1, the example link gets this report:

    No plan: every allowed layout was tried, in 175 simulations.
    The best layout has 1 riser.
      on cell [3, 3, 4]: 70 mm wide and 100 mm high, freezes at 360.8 s, 39.7 s after the last cell it feeds
        neck: [2-4, 0] [1-5, 1] [0-6, 2] [0-6, 3] [0-6, 4] [1-5, 5] [2-4, 6]
    Hot spots that were fed only by giving up other cells:
      cell [17, 3, 1] freezes at 111.1 s, with 81 cells cut off

The best layout is the one with the lowest sum of cells cut off, too far and short, and then the fewest risers. The hot spot above was fed by another layout. Those that no layout fed are listed under "Hot spots that no allowed riser reached". The report also says if any riser was left out only because it doesn't reach the top of the part. With feeding limits, the hot spots are followed by lines like these, where they apply:

    Too far from a riser: 8 cells. The farthest is cell [9, 0, 0], at 140 mm.
    Short of metal: 6 cells.

If the report begins with "No plan found", some layouts weren't tried. To try more of them, add an option such as `--sweep 5000`.

## When the cells are too large
The program looks for three signs that the mesh isn't true to the part. For each of them, it advises a smaller `cell_mm`.

**It refuses a job whose mesh would lose a wall.** Each cell is tested at 125 points, at 1/10, 3/10, 5/10, 7/10 and 9/10 of its side along each axis. The cell is lost if one of those is in the part, and neither it nor any of the 26 cells around it is metal. The message names the first lost cell, by lowest z, then y, then x.

**It refuses a job whose mesh falls apart,** as a ring's can even with a cell below its wall. A piece is all the metal cells that are joined through faces, and no two pieces may touch at an edge or a corner. The message names the first cell that touches another piece, in the same order. Any other mistake in the job is named first. Pieces that don't touch are planned together.

**It warns if a wall or a gap is meshed too thick or too thin.** Along each axis, a span runs from each value in the shapes' `from_mm` and `to_mm`, cuts included, to the next. Its meshed length is `cell_mm` times the number of cell centers, metal or not, at or above its start and below its end. Any report ends with a line for each span that's meshed more than a tenth too long or too short, by x, y, then z, lowest first:

    Warning: the 30 mm from z = 0 to 30 is meshed as 20 mm.
    Check this answer with a smaller cell_mm.

These lines come after all the others, and the exit code stays the same, so read a plan to its end.

## How it searches
The search starts with no risers, and adds, moves, resizes or drops one riser of its best layout at a time. With feeding limits, it also spreads the risers of each new best layout evenly over the part. When no such change helps, it tries each riser by itself. Last, it **sweeps** through the other layouts, with the fewest risers first. It gives up after 1,000 of those, or the number given by `--sweep N`.

With existing risers, it goes on from those for as long as they're the best layout. Before it gives up on untried layouts, it starts over as if the job had none, with a sweep of its own. So a job that gets a plan without existing risers gets one with them, at the same `--sweep`, though perhaps not the same plan. No layout is simulated or counted twice.

## Limits
**The size of a job**
- Lengths, including `distance_mm`, go from 1 to 100,000 mm, and positions from 0 to 100,000. Percentages go from 0.1 to 100.
- The grid may have up to 10,000,000 cells, sand included. They're counted from the origin, so a part that's drawn too far out has to be moved nearer. The example link has only 296 cells of metal, and is refused if it's moved 2,200 mm along each axis.

**The plan**
- A plan's open risers can end at different heights, and metal can't stand higher in one than in another. In the example link, their tops are at 105 and 150 mm. Raise the shorter ones to the tallest's top, and check that layout again. To do so, add the new sizes to `riser_sizes`, give the layout as `existing_risers`, and see that it's kept.
- Without `feeding`, neither distance nor metal is checked, so one small riser may be said to feed a bar of any length.
- The search stops at its first plan, which may not be the cheapest, nor the one with the fewest changes to the existing risers.
- The search can miss a plan if there are more layouts than it sweeps. Its report then says that it didn't try them all.

**The mesh**
- A lost wall can go unnoticed if it's thinner than a fifth of a cell, or stays within a cell of meshed metal.
- A gap that's narrower than a cell can be meshed as metal, and a plan may feed across it. That gets a warning at most.
- A report with no warning can still be about the wrong part, since only the sides of the shapes' boxes are measured. That can't see the steps in a curved wall, which can make false hot spots, nor a wall or a gap along a curve, away from those sides. Nor can it see errors of up to a tenth, which can add up to over a quarter of the volume.
- A warning may be about a span between two sides that have no wall or gap between them.

**The thermal model**
- src/thermal.py conducts heat between cells, with latent heat, and loses it to the sand as Chvorinov's rule assumes. It treats each riser as one lump.
- It leaves out filling, gravity, cores that heat through, and the volume of metal that shrinkage draws, which only the feeding limits account for.

**Time**
- A simulation of 2,400 cells of steel takes about a quarter of a second, and halving the cell makes that about 30 times as long. Only the box around the metal is simulated, so a part that's drawn far from the origin takes at most a few seconds more in all.
- A plan often takes under a hundred simulations, but giving up takes a few for each allowed cell and size, and then the sweep. With existing risers, it can take as long as both searches. The example plate gets its plan in about 3 seconds, but with too few risers allowed, its search runs for many minutes.
- A very large allowed top takes minutes, even for one simulation. With 60,000 allowed cells and eight sizes, expect two or three minutes and 1 GB of memory. To save that time, allow only the cells where you would put a riser.

## What's proved
Stet's compiler proves these statements for any metal and any times that the model returns, in a run that doesn't panic. They're about the mesh, and don't show that it or its times are true of the real casting. Nor do they promise that a plan is found whenever there is one.

**A plan keeps the four rules of [SPEC.md](SPEC.md).**
1. Every cell has a path to a riser's neck, along which the freezing times never decrease.
2. Each riser freezes later than every cell that it feeds, by at least the margin.
3. The risers sit only on allowed cells, and there are no more than the limit. In fact, every layout that's simulated is an [allowed layout](#allowed-layouts), in which no two necks share a cell.
4. The times are those of the model's latest simulation, which was given just those risers.

**A plan also keeps to the job's optional fields.**
- With `feeding`, every cell is in exactly one riser's zone and within the distance of it, and no zone is short. So no cell is over `distance_mm` along the grid from a neck, and the risers together have metal for the whole casting.
- With `existing_risers`, the first simulation is of just those risers, unless the job is refused. If it shows a plan, nothing else is simulated, and the plan is just those risers.

**A report of no plan is true to the simulations.**
- No layout that was simulated was a plan.
- "Every allowed layout was tried" means that each was simulated. Without those words, there were more simulations than the N of `--sweep`. Either way, each allowed layout of one riser was simulated.
- The best layout keeps the margin, on the times of a simulation of just its risers. Its hot spots are made of exactly the cells that have no path to one of those risers.
- "No allowed riser reached" a hot spot means that no simulation fed all of its cells while every riser kept the margin. So no single riser can feed it, but unless every layout was tried, several together still might. Each of the other hot spots was fed in some simulation.
- The line "Too far from a riser" has the true count, and names a cell that is too far, with its true distance. None is farther.

**The answer is about your job.**
- The job is read from the file that you name. The model is given that job's shapes, and a grid that covers every shape that adds metal.
- The casting is just the cells that the model's mesh calls metal, and every simulation is of that mesh, in a box that has all of them. The allowed cells are just the highest metal of each column that the job lists.
- A job with a lost cell, or with pieces that touch, never gets a report. Each check finds the first such cell, and finds none if there's none.

**The output says what was found.**
- Apart from `--help` and a bad command line, the exit code is 0 exactly when a plan's report was written, and 1 exactly when a report of no plan was.
- The report begins with "Plan:" for a plan, and for nothing else. It then has an entry for each of that plan's risers, which begins with its cell and its size.
- The second line is about existing risers just if the job has some. It says that they're kept just if their simulation showed a plan, and that they miss the margin just if it showed that.
- The zones and distances that a report is written from are those that the rules give, ties included. A riser's metal is the formula's, in floating point.
- A report ends with warnings just if one of the job's spans is over a tenth wrong. They're written from a list of just those spans, each with its true meshed length.

Nothing is proved about the model, so each of its answers is checked as it arrives. Its grid has to have the requested size, both for the metal and for the times, which also have to start at the requested cell. There has to be a time for each riser, and every time has to be finite and positive.

## What's only tested
- **The job file.** Tests check that the JSON is read, and that a good job is accepted and a bad one refused, with the right message.
- **The model.** Its mesh is compared with exact geometry, its times with a slow model of a bar, and its physics with Chvorinov's rule, but not with real castings. Tests also check that its work and its times don't depend on where the part is drawn.
- **The geometry of lost cells.** That check works from the job's shapes. Tests cover its formula for a curved surface, and that the model's mesh has the same metal.
- **The search.** Tests check that it ends, that the sweep takes the fewest risers first and stops at its limit, and that it finds the tests' plans without a sweep, spreading the risers out where it has to.
- **Existing risers.** Tests check that those which the job allows are never refused, are listed in the usual order, are simulated only once, and never cost a job its plan.
- **The rest of the report.** That includes its times, necks and yield, the choice of the best layout, how cells are divided among hot spots, which of two cells is named as the farthest, and the count of cells that existing risers leave unfed. It also includes the wording and order of the lines for zones, short metal, low risers, a best layout, hot spots and warnings. On generated jobs with a toy model, the whole text is compared with one that src/by_hand.tests works out from the rules.

To check the proofs, run `stet prove --thorough`, and to run the tests, `stet test --thorough --scripts`. [NOTES.md](NOTES.md) has the finer rules, such as how ties are settled. To read the code, start at `run` in src/main.stet.
