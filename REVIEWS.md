# Reviews
Bugs 1 to 5 have since been dealt with, and Bug 6 is still open.

## 2027-01-07, after the ticket on existing risers
**Tried,** all through the built program:
- The 24 given cases, which pass.
- About 490 generated bars with bosses, with and without `feeding`, and 1,480 lists of existing risers on them. A separate checker, which shared only the thermal model, agreed on every plan, every count of cells cut off, too far and short, and every second line. Each plan was kept when it was given back as existing risers, in any order. Eight runs were stopped at 40 s, and weren't checked.
- 1,990 bars lengthened by 20 to 60 mm, with the shorter bar's plan as their existing risers. All got a plan.
- Odd values, repeated fields, shapes and sizes, a byte order mark, a file that's empty, cut short or doubled, links, pipes, signals, and a plate of 1,000,000 cells (32 s). Nothing panicked.

### Bug 1: a gap narrower than a cell is filled with metal, which gives a false plan
A fork has two heavy ears, 16 mm apart, on a 24 mm base. The cell is below the thinnest wall, as README.md asks.

    {"alloy": "steel", "cell_mm": 20,
     "shapes": [{"form": "box", "from_mm": [0, 0, 0], "to_mm": [72, 80, 80]},
                {"form": "box", "from_mm": [88, 0, 0], "to_mm": [160, 80, 80]},
                {"form": "box", "from_mm": [0, 0, 0], "to_mm": [160, 80, 24]}],
     "allowed": [{"from": [0, 0], "to": [3, 3]}],
     "riser_sizes": [{"diameter_mm": 140, "height_mm": 210}], "max_risers": 1, "margin_seconds": 10}

- **Right answer:** no plan, or a refusal that asks for a smaller cell. Only the left ear may hold a riser, and the base freezes before the right one. With `cell_mm` 8, which fits the part exactly, and `allowed` to `[8, 9]`, the program itself says that no layout works, with 900 cells cut off in the right ear.
- **It did:** "Plan: every cell is fed, by 1 riser", with exit code 0 and no warning. It says the same without the base, when the two blocks don't touch at all. If that gap is written as a cut in one block, the job is refused.

### Bug 2: existing risers that fail can make it miss a plan that it finds without them

    {"alloy": "steel", "cell_mm": 20,
     "shapes": [{"form": "box", "from_mm": [0, 0, 0], "to_mm": [900, 80, 20]}],
     "allowed": [{"from": [0, 0], "to": [44, 3]}],
     "riser_sizes": [{"diameter_mm": 60, "height_mm": 90}, {"diameter_mm": 80, "height_mm": 120}],
     "max_risers": 3, "margin_seconds": 0,
     "feeding": {"distance_mm": 140, "shrinkage_percent": 3, "usable_percent": 14},
     "existing_risers": [{"at": [22, 2], "diameter_mm": 60, "height_mm": 90},
                         {"at": [35, 2], "diameter_mm": 60, "height_mm": 90},
                         {"at": [39, 2], "diameter_mm": 60, "height_mm": 90}]}

- **Right answer:** a plan. The ticket says "Otherwise, search as usual", and without the field the job gets a plan in 0.1 s, with 60 mm risers at `[7, 2]`, `[22, 2]` and `[37, 2]`. NOTES.md lets the search miss a plan, but saying what's on the pattern shouldn't cost the engineer one.
- **It did:** "No plan found in 2,517 simulations", with exit code 1, after 10 s.

That happened with 3 of 1,326 lists on jobs that have a plan, and once a list led to a plan that the usual search missed. It happens without `feeding` too. This job gets a plan in 0.1 s without its last field, and "No plan found in 1,108 simulations" with it:

    {"alloy": "steel", "cell_mm": 20,
     "shapes": [{"form": "box", "from_mm": [0, 0, 0], "to_mm": [540, 80, 20]},
                {"form": "box", "from_mm": [280, 0, 0], "to_mm": [380, 80, 60]},
                {"form": "box", "from_mm": [140, 0, 0], "to_mm": [220, 100, 60]},
                {"form": "box", "from_mm": [400, 0, 0], "to_mm": [480, 100, 40]}],
     "allowed": [{"from": [0, 0], "to": [26, 3]}],
     "riser_sizes": [{"diameter_mm": 120, "height_mm": 180}], "max_risers": 3, "margin_seconds": 30,
     "existing_risers": [{"at": [17, 3], "diameter_mm": 120, "height_mm": 180},
                         {"at": [3, 1], "diameter_mm": 120, "height_mm": 180},
                         {"at": [10, 0], "diameter_mm": 120, "height_mm": 180}]}

### Bug 3: a part that's drawn away from the origin takes minutes in place of seconds
Take examples/link.json with `max_risers` 1. Add 1,900 to every number in `from_mm` and `to_mm`, and 190 to every number in `allowed`, as for a part in its assembly's coordinates.

- **Right answer:** the same report with its cells shifted, in about the 3 s that it takes at the origin. It has the same 296 cells of metal, and the same 175 simulations.
- **It did:** that report, in 283 s. Moved by 1,000 mm, it took 50 s.

### For the owner to decide
README.md or NOTES.md names each of these gaps.
- **Existing risers that would make a plan can be refused** (the open question in NOTES.md). In examples/link.json, a 70 × 100 riser at `[3, 3]` and a 60 × 90 at `[17, 3]` make a bad job, until 60 × 90 is added to `riser_sizes`. Then they're kept. The message says what's wrong.
- **A wall thinner than a cell can give a false plan.** Two steel pads of 60 × 60 × 20 mm are joined by a web from `[60, 0, 4]` to `[100, 60, 12]`, and one may hold a 100 × 150 riser. With 20 mm cells the web is meshed 20 mm thick, and there's a plan, with no warning. With 10 mm cells the far pad is cut off. A wall 2 mm thick and 340 mm long, left by a cut, also went unnoticed with 20 mm cells, and the rest of the part got a plan.
- **Without `feeding`,** one 40 × 60 riser near the end of a steel bar of 5,000 × 20 × 20 mm is a plan.
- **Giving up is slow.** examples/plate.json took 466 s with `max_risers` 2. With 4, it was stopped at 560 s, and had printed no layout.

## 2027-01-07, a second look, at meshing, round parts and large tops
**Tried,** all through the built program:
- 1,200 small generated parts of all five forms, with cuts, off the cells' boundaries, in all three alloys. 92 were refused, and weren't checked. A separate checker, which shared only the thermal model's heat flow, agreed with all 370 plans, with their necks, times and yields. For the 738 reports of no plan, it simulated every layout itself, and agreed on the count of simulations, the best layout, and each hot spot's cell, size and heading.
- The same part at several cell sizes: rings, pipes, plates and webs. Some runs on finer cells were stopped at 100 to 150 s.
- The feeding ticket's plate and bar with more sizes, and the plate turned, in other alloys and with other limits. All 12 got a plan within 50 s.
- The command line, odd file names, an empty environment, a stray `PYTHONPATH`, and closed or full outputs. Nothing panicked.

The first two bugs follow the rule that a cell is metal if its center is, and like Bug 1 above, they keep README.md's advice of a cell below the thinnest wall. Neither needs a narrow gap.

### Bug 4: a wall thicker than a cell is meshed too thick or too thin, which gives a false plan
Two pads, 40 mm thick, are joined by a web that's 30 mm thick. Only the left pad may hold a riser.

    {"alloy": "steel", "cell_mm": 20,
     "shapes": [{"form": "box", "from_mm": [0, 0, 0], "to_mm": [80, 80, 40]},
                {"form": "box", "from_mm": [80, 0, 10], "to_mm": [140, 80, 40]},
                {"form": "box", "from_mm": [140, 0, 0], "to_mm": [220, 80, 40]}],
     "allowed": [{"from": [0, 0], "to": [3, 3]}],
     "riser_sizes": [{"diameter_mm": 100, "height_mm": 150}], "max_risers": 1, "margin_seconds": 10}

- **Right answer:** no plan, or a warning or refusal that asks for a smaller cell. The web freezes before the right pad. With `cell_mm` 10, which fits the part exactly, and `allowed` to `[7, 7]`, the program itself says that no layout works, with 304 cells cut off.
- **It did:** "Plan: every cell is fed, by 1 riser", with exit code 0 and no warning.

It also passes a riser that has too little metal:

    {"alloy": "steel", "cell_mm": 20,
     "shapes": [{"form": "box", "from_mm": [0, 0, 0], "to_mm": [300, 200, 30]}],
     "allowed": [{"from": [0, 0], "to": [14, 9]}],
     "riser_sizes": [{"diameter_mm": 70, "height_mm": 90}], "max_risers": 1, "margin_seconds": 10,
     "feeding": {"distance_mm": 400, "shrinkage_percent": 3, "usable_percent": 14}}

- **Right answer:** no plan, or a warning or refusal. By README.md's formula the riser has metal for 1,270 cm³, and the plate is 1,800 cm³. There's no plan with 10 mm cells, nor with 20 mm cells if the plate is drawn 10 mm higher.
- **It did:** a plan, with "zone: 150 cells, up to 220 mm away, with metal for 158 cells". Those 150 cells are 1,200 cm³, so a third of the plate isn't counted.

### Bug 5: a round wall thicker than a cell is meshed as separate pieces, which gives a false "No plan"
A bushing has a 12 mm wall.

    {"alloy": "aluminum", "cell_mm": 10,
     "shapes": [{"form": "cylinder_z", "from_mm": [0, 0, 0], "to_mm": [120, 120, 40]},
                {"form": "cylinder_z", "from_mm": [12, 12, 0], "to_mm": [108, 108, 40], "cut": true}],
     "allowed": [{"from": [0, 0], "to": [11, 11]}],
     "riser_sizes": [{"diameter_mm": 60, "height_mm": 90}], "max_risers": 2, "margin_seconds": 10}

- **Right answer:** an answer about one ring, or a warning or refusal that asks for a smaller cell. With `cell_mm` 8 and `allowed` to `[14, 14]`, it gets a plan with 2 risers. (Runs with 6, 5 and 4 mm cells were stopped unfinished.)
- **It did:** "No plan: every allowed layout was tried, in 411 simulations", with two hot spots, and no warning. Its mesh is eight pieces that share no face, so no metal or heat passes between them. With `max_risers` 0, it lists those eight as the hot spots of a ring that's the same all round.

By the mesh's rule, 13 of the 23 rings with that wall and a diameter of 80, 90 and so on to 300 mm fall apart in 10 mm cells.

### Bug 6: keeping the existing risers on a large allowed top takes minutes, for one simulation
This is the least of the three, since it takes a very large plate. It's steel, 3,000 × 2,000 × 20 mm, with 10 mm cells, `allowed` from `[0, 0]` to `[299, 199]`, a 10 s margin, and `feeding` of 250 mm, 3% and 14%. The sizes are 40, 50, 60, 70, 80, 100, 120 and 150 mm wide, and half as high again. `max_risers` is 96, and there are 96 existing risers of 80 × 120, at `[12 + 25i, 12 + 25k]` for i below 12 and k below 8.

- **Right answer:** "The existing risers are kept", in about the time of that one simulation. With only the 9 × 9 cells around each riser allowed, the very same report takes 21 s and 87 MB.
- **It did:** that report, in 156 s and 1 GB, with the released program. One riser in the middle of a plate of 3,000 × 3,000 × 10 mm, with three sizes and no `feeding`, took 97 s, against 5 s.

### For the owner to decide
- **A plan's open risers can end at different heights.** In README.md's example, their tops are at 105 and 150 mm, and metal can't stand higher in one than in the other. Filled to 105 mm, so that the larger is 70 × 55, that layout misses the margin. With the smaller raised to 150 mm, it's still a plan. The report doesn't say to raise it.
- **A ring's steps make hot spots, even where its mesh holds together.** A plain steel ring, 200 mm across, 40 high and with a 20 mm wall, gets "No plan found" with 10 mm cells and four 60 × 90 risers, and a list of hot spots that the real ring doesn't have.
- **A thin core chills like open sand** (README.md names this gap). A 10 mm hole through a 90 mm steel cube brings its last freezing from 591 s down to 486 s, which flatters a riser's margin. It didn't turn "No plan" into a plan with the three sizes that I tried.
- **A thin wall within a cell of meshed metal goes unnoticed** (also named). A block of 60 × 60 × 40 mm with a lip 4 mm thick and 10 high, left by a cut, gets a plan without its lip in 10 mm cells.
