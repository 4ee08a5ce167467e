# Reviews

## 2027-01-07, after the ticket on existing risers
**Tried,** all through the built program:
- The 24 given cases, which pass.
- About 490 generated bars with bosses, with and without `feeding`, and 1,480 lists of existing risers on them. A separate checker, which shared only the thermal model, agreed on every plan, every count of cells cut off, too far and short, and every second line. Each plan was kept when it was given back as existing risers, in any order. Eight runs were stopped at 40 s, and weren't checked.
- 1,990 bars lengthened by 20 to 60 mm, with the shorter bar's plan as their existing risers. All got a plan.
- Odd values, repeated fields, shapes and sizes, a byte order mark, a file that's empty, cut short or doubled, links, pipes, signals, and a plate of 1,000,000 cells (32 s). Nothing panicked.

### Bug 1: a gap narrower than a cell is filled with metal, which gives a false plan
A fork has two heavy ears, 16 mm apart, on a 24 mm base. The cell is below the thinnest wall, as README.md asks.

    {"alloy": "steel", "cell_mm": 20,
     "shapes": [{"form": "box", "from_mm": [0, 0, 0], "to_mm": [72, 80, 80]},
                {"form": "box", "from_mm": [88, 0, 0], "to_mm": [160, 80, 80]},
                {"form": "box", "from_mm": [0, 0, 0], "to_mm": [160, 80, 24]}],
     "allowed": [{"from": [0, 0], "to": [3, 3]}],
     "riser_sizes": [{"diameter_mm": 140, "height_mm": 210}], "max_risers": 1, "margin_seconds": 10}

- **Right answer:** no plan, or a refusal that asks for a smaller cell. Only the left ear may hold a riser, and the base freezes before the right one. With `cell_mm` 8, which fits the part exactly, and `allowed` to `[8, 9]`, the program itself says that no layout works, with 900 cells cut off in the right ear.
- **It did:** "Plan: every cell is fed, by 1 riser", with exit code 0 and no warning. It says the same without the base, when the two blocks don't touch at all. If that gap is written as a cut in one block, the job is refused.

### Bug 2: existing risers that fail can make it miss a plan that it finds without them

    {"alloy": "steel", "cell_mm": 20,
     "shapes": [{"form": "box", "from_mm": [0, 0, 0], "to_mm": [900, 80, 20]}],
     "allowed": [{"from": [0, 0], "to": [44, 3]}],
     "riser_sizes": [{"diameter_mm": 60, "height_mm": 90}, {"diameter_mm": 80, "height_mm": 120}],
     "max_risers": 3, "margin_seconds": 0,
     "feeding": {"distance_mm": 140, "shrinkage_percent": 3, "usable_percent": 14},
     "existing_risers": [{"at": [22, 2], "diameter_mm": 60, "height_mm": 90},
                         {"at": [35, 2], "diameter_mm": 60, "height_mm": 90},
                         {"at": [39, 2], "diameter_mm": 60, "height_mm": 90}]}

- **Right answer:** a plan. The ticket says "Otherwise, search as usual", and without the field the job gets a plan in 0.1 s, with 60 mm risers at `[7, 2]`, `[22, 2]` and `[37, 2]`. NOTES.md lets the search miss a plan, but saying what's on the pattern shouldn't cost the engineer one.
- **It did:** "No plan found in 2,517 simulations", with exit code 1, after 10 s.

That happened with 3 of 1,326 lists on jobs that have a plan, and once a list led to a plan that the usual search missed. It happens without `feeding` too. This job gets a plan in 0.1 s without its last field, and "No plan found in 1,108 simulations" with it:

    {"alloy": "steel", "cell_mm": 20,
     "shapes": [{"form": "box", "from_mm": [0, 0, 0], "to_mm": [540, 80, 20]},
                {"form": "box", "from_mm": [280, 0, 0], "to_mm": [380, 80, 60]},
                {"form": "box", "from_mm": [140, 0, 0], "to_mm": [220, 100, 60]},
                {"form": "box", "from_mm": [400, 0, 0], "to_mm": [480, 100, 40]}],
     "allowed": [{"from": [0, 0], "to": [26, 3]}],
     "riser_sizes": [{"diameter_mm": 120, "height_mm": 180}], "max_risers": 3, "margin_seconds": 30,
     "existing_risers": [{"at": [17, 3], "diameter_mm": 120, "height_mm": 180},
                         {"at": [3, 1], "diameter_mm": 120, "height_mm": 180},
                         {"at": [10, 0], "diameter_mm": 120, "height_mm": 180}]}

### Bug 3: a part that's drawn away from the origin takes minutes in place of seconds
Take examples/link.json with `max_risers` 1. Add 1,900 to every number in `from_mm` and `to_mm`, and 190 to every number in `allowed`, as for a part in its assembly's coordinates.

- **Right answer:** the same report with its cells shifted, in about the 3 s that it takes at the origin. It has the same 296 cells of metal, and the same 175 simulations.
- **It did:** that report, in 283 s. Moved by 1,000 mm, it took 50 s.

### For the owner to decide
README.md or NOTES.md names each of these gaps.
- **Existing risers that would make a plan can be refused** (the open question in NOTES.md). In examples/link.json, a 70 × 100 riser at `[3, 3]` and a 60 × 90 at `[17, 3]` make a bad job, until 60 × 90 is added to `riser_sizes`. Then they're kept. The message says what's wrong.
- **A wall thinner than a cell can give a false plan.** Two steel pads of 60 × 60 × 20 mm are joined by a web from `[60, 0, 4]` to `[100, 60, 12]`, and one may hold a 100 × 150 riser. With 20 mm cells the web is meshed 20 mm thick, and there's a plan, with no warning. With 10 mm cells the far pad is cut off. A wall 2 mm thick and 340 mm long, left by a cut, also went unnoticed with 20 mm cells, and the rest of the part got a plan.
- **Without `feeding`,** one 40 × 60 riser near the end of a steel bar of 5,000 × 20 × 20 mm is a plan.
- **Giving up is slow.** examples/plate.json took 466 s with `max_risers` 2. With 4, it was stopped at 560 s, and had printed no layout.
