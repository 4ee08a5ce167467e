"""The thermal model. It meshes the part once, and then simulates it with each layout of risers."""
from __future__ import annotations

from itertools import product

from stet import Form, Grid, Shape

# The axes that a form's outline is round in.
ROUND_AXES = {
    Form.box: (),
    Form.cylinder_x: (1, 2),
    Form.cylinder_y: (0, 2),
    Form.cylinder_z: (0, 1),
    Form.sphere: (0, 1, 2),
}


def cells_inside(shape: Shape, grid: Grid, cell_mm: int) -> set[tuple[int, int, int]]:
    """Returns the grid's cells whose centers are inside the shape."""
    # Along each axis, this says where the center of each cell is in the shape's box, from -1 to 1.
    offsets = [
        {
            index: (2 * center - low - high) / (high - low)
            for index in range(count)
            if low <= (center := (index + 0.5) * cell_mm) < high
        }
        for low, high, count in zip(shape.from_mm, shape.to_mm, grid)
    ]
    round_axes = ROUND_AXES[shape.form]
    return {
        cell
        for cell in product(*offsets)
        if sum(offsets[axis][cell[axis]] ** 2 for axis in round_axes) <= 1
    }


def layers(grid: Grid, value_at):
    """Returns a value for each (x, y, z) of the grid, by z, y and x."""
    return [
        [[value_at((x, y, z)) for x in range(grid.width)] for y in range(grid.depth)]
        for z in range(grid.height)
    ]


class Mesh:
    def __init__(self, cells: set[tuple[int, int, int]], cell_mm: int):
        self.cell_meters = cell_mm / 1000
        self.numbers = {cell: number for number, cell in enumerate(sorted(cells))}

    def metal(self, grid: Grid) -> list[list[list[bool]]]:
        return layers(grid, lambda cell: cell in self.numbers)


def mesh(shapes: list[Shape], grid: Grid, cell_mm: int) -> Mesh:
    cells = set()
    for index, shape in enumerate(shapes):
        inside = cells_inside(shape, grid, cell_mm)
        # Going on without the shape would give a plan for a different part.
        if not inside:
            raise ValueError(f"shapes[{index}] covers the center of no cell")
        if shape.cut:
            cells -= inside
        else:
            cells |= inside
    return Mesh(cells, cell_mm)
