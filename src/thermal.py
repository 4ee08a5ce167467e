"""The thermal model. It meshes the part once, and then simulates it with each layout of risers.

Heat is conducted between the cells of metal in explicit time steps, and the latent heat is released
evenly between the liquidus and the solidus. The sand isn't meshed. Each face that touches it loses
heat as it would to an endless flat wall, which is the assumption behind Chvorinov's rule. A riser
is a single lump, which conducts to the cells of its neck. Units are SI, and degrees Celsius.
"""
from __future__ import annotations

from collections import defaultdict
from itertools import product
from math import pi, prod, sqrt
from typing import NamedTuple

from stet import Alloy, Form, Grid, Riser, Shape, Times, UnseenShape, Window


class Metal(NamedTuple):
    density: float
    specific_heat: float
    latent_heat: float
    conductivity: float
    solidus: float
    liquidus: float
    pouring: float


# These are typical of a plain carbon steel, A356 and a tin bronze.
METALS = {
    Alloy.steel: Metal(7400, 750, 270e3, 30, 1460, 1510, 1570),
    Alloy.aluminum: Metal(2600, 1050, 390e3, 120, 555, 615, 700),
    Alloy.bronze: Metal(8500, 420, 200e3, 70, 850, 1000, 1100),
}

SAND_TEMPERATURE = 25
SAND_EFFUSIVITY = 1170  # The root of conductivity times density times specific heat.

# The share of a temperature difference that crosses a face in a step. Above 1/6, steps are unstable.
FOURIER_NUMBER = 1 / 7

FACES = [(-1, 0, 0), (1, 0, 0), (0, -1, 0), (0, 1, 0), (0, 0, -1), (0, 0, 1)]

# The axes that a form's outline is round in.
ROUND_AXES = {
    Form.box: (),
    Form.cylinder_x: (1, 2),
    Form.cylinder_y: (0, 2),
    Form.cylinder_z: (0, 1),
    Form.sphere: (0, 1, 2),
}


def cells_inside(shape: Shape, grid: Grid, cell_mm: int, corner: list[int]) -> set[tuple[int, int, int]] | None:
    """Returns the grid's cells from the corner up whose centers are inside the shape.

    Returns None if the shape covers no center on the whole grid.
    """
    round_axes = ROUND_AXES[shape.form]
    # On this scale the squared distances are whole numbers, so no center is rounded out of the shape.
    radius_squared = prod((shape.to_mm[axis] - shape.from_mm[axis]) ** 2 for axis in round_axes)
    # Along each axis, this is the squared distance of each cell's center from the middle of the box.
    squares = [
        {
            index: (twice_center - low - high) ** 2 * radius_squared // (high - low) ** 2
            for index in range(count)
            if 2 * low <= (twice_center := (2 * index + 1) * cell_mm) < 2 * high
        }
        for low, high, count in zip(shape.from_mm, shape.to_mm, grid)
    ]
    if not all(squares) or sum(min(squares[axis].values()) for axis in round_axes) > radius_squared:
        return None
    indexes = [[index for index in along if index >= first] for along, first in zip(squares, corner)]
    return {
        cell
        for cell in product(*indexes)
        if sum(squares[axis][cell[axis]] for axis in round_axes) <= radius_squared
    }


def layers(corner, grid: Grid, values, sand):
    """Lays out pairs of a cell and its value, by z, y and x from the corner, with `sand` elsewhere."""
    # There may be millions of rows that are all sand, so they share one list.
    sand_row = [sand] * grid.width
    rows = defaultdict(sand_row.copy)
    for (x, y, z), value in values:
        rows[y - corner[1], z - corner[2]][x - corner[0]] = value
    laid_out = [[sand_row] * grid.depth for _ in range(grid.height)]
    for (y, z), row in rows.items():
        laid_out[z][y] = row
    return laid_out


class Lump(NamedTuple):
    """A riser, measured in cells."""

    volume: float
    sand_faces: float
    neck: list[int]


def freezing_times(metal: Metal, cell_meters: float, links: list[list[int]], lumps: list[Lump]) -> list[float]:
    """Returns the time at which each cell, and then each lump, last cools to the solidus.

    A cell's links are the six nodes that it conducts to, with its own number for a face on sand.
    """
    # A node's heat is counted from the solidus, in the degrees that it would make without freezing.
    latent = metal.latent_heat / metal.specific_heat
    mushy_heat = metal.liquidus - metal.solidus + latent
    mushy_slope = (metal.liquidus - metal.solidus) / mushy_heat
    sand = SAND_TEMPERATURE - metal.solidus
    capacity = metal.density * metal.specific_heat * cell_meters
    step_seconds = FOURIER_NUMBER * capacity * cell_meters / metal.conductivity
    sand_faces = [cell_links.count(cell) for cell, cell_links in enumerate(links)]

    heats = [metal.pouring - metal.solidus + latent] * (len(links) + len(lumps))
    times = [0.0] * len(heats)
    step = 0
    while max(heats) > 0:
        # The share of its temperature above the sand's that a cell loses by one face in this step.
        root_seconds = sqrt(step_seconds / pi) * (sqrt(step + 1) - sqrt(step))
        loss = 2 * SAND_EFFUSIVITY * root_seconds / capacity
        temps = [h if h <= 0 else h * mushy_slope if h < mushy_heat else h - latent for h in heats]
        cooled = [
            heat
            + FOURIER_NUMBER * (temps[a] + temps[b] + temps[c] + temps[d] + temps[e] + temps[f] - 6 * temp)
            - loss * faces * (temp - sand)
            for heat, temp, faces, (a, b, c, d, e, f) in zip(heats, temps, sand_faces, links)
        ]
        for node, lump in enumerate(lumps, len(links)):
            gained = FOURIER_NUMBER * sum(temps[cell] - temps[node] for cell in lump.neck)
            lost = loss * lump.sand_faces * (temps[node] - sand)
            cooled.append(heats[node] + (gained - lost) / lump.volume)

        # Hot metal can melt a node that has frozen, so a later time replaces an earlier one.
        for node, heat in enumerate(heats):
            if cooled[node] <= 0 < heat:
                times[node] = (step + heat / (heat - cooled[node])) * step_seconds
        heats = cooled
        step += 1

    # Without this, rounding errors would split cells that freeze together into false hot spots.
    return [float(f"{time:.7g}") for time in times]


class Mesh:
    def __init__(self, cells: set[tuple[int, int, int]], cell_mm: int, alloy: Alloy):
        self.cell_mm = cell_mm
        self.alloy = METALS[alloy]
        self.numbers = {cell: number for number, cell in enumerate(sorted(cells))}
        self.links = [
            [self.numbers.get((x + dx, y + dy, z + dz), number) for dx, dy, dz in FACES]
            for (x, y, z), number in self.numbers.items()
        ]

    def metal(self, grid: Grid) -> list[list[list[bool]]]:
        return layers((0, 0, 0), grid, ((cell, True) for cell in self.numbers), False)

    def lump(self, riser: Riser) -> Lump:
        diameter = riser.size.diameter_mm / self.cell_mm
        height = riser.size.height_mm / self.cell_mm
        end = pi * diameter**2 / 4
        sand_faces = pi * diameter * height + end + max(end - len(riser.neck), 0)
        return Lump(end * height, sand_faces, [self.numbers[tuple(cell)] for cell in riser.neck])

    def simulate(self, window: Window, risers: list[Riser]) -> Times:
        lumps = [self.lump(riser) for riser in risers]
        links = list(self.links)
        for node, lump in enumerate(lumps, len(links)):
            for cell in lump.neck:
                links[cell] = [*links[cell][:-1], node]  # The last face is the top.

        times = freezing_times(self.alloy, self.cell_mm / 1000, links, lumps)
        # Sand is solid all along, so it's given the earliest time there is.
        cells = layers(window.corner, window.size, zip(self.numbers, times), min(times))
        return Times(window.corner, cells, times[len(links) :])


def mesh(shapes: list[Shape], grid: Grid, cell_mm: int, alloy: Alloy) -> Mesh:
    # There's no metal below this corner, however far a cut reaches toward the origin.
    corner = [min(shape.from_mm[axis] for shape in shapes if not shape.cut) // cell_mm for axis in range(3)]
    cells = set()
    for index, shape in enumerate(shapes):
        inside = cells_inside(shape, grid, cell_mm, corner)
        # Going on without the shape would give a plan for a different part.
        if inside is None:
            raise UnseenShape(index)
        if shape.cut:
            cells -= inside
        else:
            cells |= inside
    return Mesh(cells, cell_mm, alloy)
