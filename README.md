# Riser planner
Places risers on a sand casting so that every region freezes toward one. It proposes positions and sizes, and has a thermal model in Python simulate each layout, until one feeds every cell or no candidate is left. Then it prints the plan, or the hot spots that remain.

## Running it
Building needs Python 3.11 or later and a C compiler. Keep the folder main.foreign beside the program.

    stet release
    out/main examples/link.json

That prints:

    Plan: every cell is fed, by 2 risers.
      on cell [17, 3, 2]: 50 mm wide and 75 mm high, freezes at 192.6 s, 16.6 s after the last cell it feeds
        neck: [16-18, 1] [15-19, 2] [15-19, 3] [15-19, 4] [16-18, 5]
      on cell [3, 3, 4]: 70 mm wide and 100 mm high, freezes at 360.8 s, 39.6 s after the last cell it feeds
        neck: [2-4, 0] [1-5, 1] [0-6, 2] [0-6, 3] [0-6, 4] [1-5, 5] [2-4, 6]

A riser's neck is the allowed cells under it, and it touches no others. Progress goes to standard error. The exit code is 0 for a plan, 1 if none was found, 2 for a bad job or a failed read or write, and 101 if the model breaks or its answer is refused.

The search adds, moves, resizes or drops a riser at a time, and stops at the first plan, which may not be the cheapest. When no such change helps, it tries every layout if there are at most 1,000, or the number given by `--sweep N`. If there are more, it can miss a plan, and its report says that it didn't try them all. The report separates hot spots that no allowed riser reached from those that were fed only by giving up other cells.

## The job file
It's JSON, like [examples/link.json](examples/link.json). Lengths are whole millimeters, and z points up. Cells count from 0 at the origin, so with 10 mm cells, cell `[3, 0, 0]` runs from x = 30 to 40.

| Field | What it holds |
|-|-|
| `alloy` | `steel`, `aluminum` or `bronze` |
| `cell_mm` | The side of a cell. A cell is metal if its center is, so keep this below the thinnest wall |
| `shapes` | The part. Each `form` fills the box between `from_mm` and `to_mm`, and is a `box`, `cylinder_x`, `cylinder_y`, `cylinder_z` or `sphere`. With `"cut": true`, it's taken out of the shapes before it |
| `allowed` | Rectangles of cells, `from` one `[x, y]` `to` another, inclusive. In each of those columns, the highest cell of metal may hold a riser |
| `riser_sizes` | The cylinders to choose from, by `diameter_mm` and `height_mm` |
| `max_risers` | How many risers are allowed |
| `margin_seconds` | How much later a riser has to freeze than every cell it feeds |

## The model
src/thermal.py conducts heat between cells, with latent heat, and loses it to the sand as Chvorinov's rule assumes. Each riser is one lump. It leaves out filling, cores that heat through, and the volume of metal that shrinkage draws.

A simulation of 2,400 cells of steel takes about a quarter of a second, and halving the cell makes that about 30 times as long. A plan often takes under a hundred simulations, but giving up takes a few for each allowed cell and size.

## What's proved
These hold for any times that the model returns.
- In a plan, every cell of the mesh has a path through cells that share a face, whose freezing times never decrease, to a riser's neck.
- Each riser freezes later than every cell that has such a path to it, by at least the margin.
- Risers are centered on allowed cells, their necks have only allowed cells, and there are never more risers than the limit.
- A plan's times are those of the model's latest simulation, which was given just those risers.
- With no plan, the cells that count as cut off are exactly those with no path to a riser of the best layout.

**Checked on every answer from the model:** its grid has the requested size, it has a time for each riser, and every time is finite and positive.

**Only tested:** the meshing and the physics, reading the job, that risers clear the part and each other, that the search finds a plan, grouping cells into hot spots and saying which were reached, and the report's text.
