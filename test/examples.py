#!/usr/bin/env python3
"""Drapes README.md's examples, and checks the saved files against the formulas given there.

This shares no code with the program. It works from positions and angles, and finds each force by
nudging a point and seeing how the energy changes.
"""
import functools
import math
from collections import defaultdict

from helpers import copy_examples, dot, face, read_by_point, read_mesh, read_table, run_example

LOAD, STRETCH, BENDING = 0.15 * 9.80665, 2000, 10e-6

# Both patterns are level. These are the heights of cloth with each part of a curvature.
BOWLS = [lambda x, y: x * x / 2, lambda x, y: y * y / 2, lambda x, y: x * y / math.sqrt(2)]


def area(points, corners):
    return math.hypot(*face(points, corners))


def squared_sides(points, corners):
    return [math.dist(points[corners[k - 1]], points[corners[k]]) ** 2 for k in range(3)]


def solve(matrix, right):
    """Solves a small positive definite system by elimination."""
    rows = [[*row, value] for row, value in zip(matrix, right)]
    for k, pivot in enumerate(rows):
        pivot[:] = [x / pivot[k] for x in pivot]
        for row in rows[:k] + rows[k + 1 :]:
            row[:] = [x - row[k] * y for x, y in zip(row, pivot)]
    return [row[-1] for row in rows]


def sides(corners):
    return [frozenset((corners[k - 1], corners[k])) for k in range(3)]


class Pattern:
    """The flat cloth and its pins, which fix how curvature follows from the bends."""

    def __init__(self, flat, triangles, pinned):
        self.flat, self.triangles, self.pinned = flat, triangles, pinned
        self.edges = defaultdict(list)
        for corners in triangles:
            for ends in sides(corners):
                self.edges[ends].append(corners)

    def inward(self, ends, corners):
        """Returns the direction from a side into its triangle, and the height above that side."""
        (a, b), (apex,) = (self.flat[end] for end in ends), set(corners) - ends
        normal = [(a[1] - b[1]) / math.dist(a, b), (b[0] - a[0]) / math.dist(a, b)]
        height = dot(normal, [self.flat[apex][k] - a[k] for k in range(2)])
        return [math.copysign(1, height) * x for x in normal], abs(height)

    def bowl_tilts(self, ends, corners):
        """Lays a triangle in each bowl, centered on this side, and measures its slope from it."""
        middle = [sum(self.flat[end][k] for end in ends) / 2 for k in range(2)]
        offsets = [[self.flat[corner][k] - middle[k] for k in range(2)] for corner in corners]
        faces = [face([[*at, bowl(*at)] for at in offsets], range(3)) for bowl in BOWLS]
        return [-dot(up, self.inward(ends, corners)[0]) / up[2] for up in faces]

    def bowl_bends(self, ends):
        both = (self.bowl_tilts(ends, corners) for corners in self.edges[ends])
        return [sum(tilts) for tilts in zip(*both)]

    @functools.cache
    def tilt_shares(self, ends, corners):
        """Returns how much of the bend at each edge goes into a triangle's tilt at this side."""
        (other,) = set(self.edges[ends]) - {corners}
        heights = [self.inward(ends, beside)[1] for beside in (corners, other)]
        gives = [h / (3 if self.pinned >= set(c) else 1) for h, c in zip(heights, (corners, other))]
        shares = defaultdict(float, {ends: gives[0] / sum(gives)})
        part = heights[0] / sum(heights)
        in_bowls = zip(self.bowl_tilts(ends, corners), self.bowl_bends(ends))
        missed = [tilt - part * bend for tilt, bend in in_bowls]
        if math.hypot(*missed) < 0.01 * sum(heights):
            return shares

        flat, edges = self.flat, self.edges
        near = {e: self.bowl_bends(e) for e in sides(corners) + sides(other) if edges[e][1:]}
        weights = {edge: math.dist(*(flat[end] for end in edge)) ** 2 for edge in near}
        weights = {edge: weights[edge] / sum(area(flat, c) for c in edges[edge]) for edge in near}
        ridge = 1e-3 * sum(weights[edge] * dot(bends, bends) for edge, bends in near.items())
        normal = [
            [
                sum(weights[e] * b[i] * b[j] for e, b in near.items()) + ridge * (i == j)
                for j in range(3)
            ]
            for i in range(3)
        ]
        reading = solve(normal, missed)
        for edge, bends in near.items():
            shares[edge] += weights[edge] * dot(bends, reading)
        return shares

    @functools.cache
    def unit_curvature(self, ends, corners):
        """Returns the four entries of the matrix that a tilt of 1 at this side adds."""
        normal, height = self.inward(ends, corners)
        return [2 * x * y / height for x in normal for y in normal]

    def bending_energy(self, corners, bend_at):
        curvature, loose = [0] * 4, []
        for ends in sides(corners):
            unit = self.unit_curvature(ends, corners)
            if len(self.edges[ends]) == 1:
                loose.append(unit)
            else:
                shares = self.tilt_shares(ends, corners)
                tilt = sum(share * bend_at(edge) for edge, share in shares.items())
                curvature = [x + tilt * y for x, y in zip(curvature, unit)]

        normal = [[dot(a, b) for b in loose] for a in loose]
        tilts = solve(normal, [-dot(a, curvature) for a in loose])
        for tilt, unit in zip(tilts, loose):
            curvature = [x + tilt * y for x, y in zip(curvature, unit)]
        return BENDING * area(self.flat, corners) * dot(curvature, curvature) / 2

    def neighbors(self, some_triangles):
        all_sides = (ends for corners in some_triangles for ends in sides(corners))
        return {other for ends in all_sides for other in self.edges[ends]}


class Drape:
    """A pattern, and where each of its points hangs."""

    def __init__(self, pattern, hung):
        self.pattern, self.hung = pattern, hung

    def strains(self, corners):
        """Finds the most and the least strain from how the squares of the sides have grown."""
        before = squared_sides(self.pattern.flat, corners)
        grown = [new - old for new, old in zip(squared_sides(self.hung, corners), before)]

        # If a and b are the same, this is Heron's formula for 16 times the area squared.
        def mixed(a, b):
            return sum(a) * sum(b) - 2 * sum(x * y for x, y in zip(a, b))

        mean, product = (mixed(sides, grown) / mixed(before, before) for sides in (before, grown))
        spread = math.sqrt(max(mean**2 - product, 0))
        return [math.sqrt(1 + growth) - 1 for growth in (mean + spread, mean - spread)]

    def triangle_energy(self, corners):
        flat_area = area(self.pattern.flat, corners)
        rise = sum(self.hung[corner][2] - self.pattern.flat[corner][2] for corner in corners) / 3
        kept = area(self.hung, corners) / flat_area
        longest_squared = max(squared_sides(self.pattern.flat, corners))
        slack = min(STRETCH, 50 * math.pi**2 * BENDING / longest_squared)
        stretch = sum((STRETCH if e >= 0 else slack) * e**2 / 2 for e in self.strains(corners))
        return flat_area * (LOAD * rise + stretch + STRETCH * max(0.5 - kept, 0) ** 4 / kept)

    def bend(self, ends):
        first, second = self.pattern.edges[ends]
        normals = [[x / area(self.hung, c) for x in face(self.hung, c)] for c in (first, second)]
        (apex,), start = set(second) - ends, self.hung[min(ends)]
        lift = dot(normals[0], [x - y for x, y in zip(self.hung[apex], start)])
        return math.copysign(2 * math.tan(math.asin(math.dist(*normals) / 2)), lift)

    def energy_of(self, some_triangles):
        """Includes the bending of each triangle whose curvature could depend on these."""
        bend_at = functools.cache(self.bend)
        nearby = self.pattern.neighbors(self.pattern.neighbors(some_triangles))
        return math.fsum(
            [self.triangle_energy(corners) for corners in some_triangles]
            + [self.pattern.bending_energy(corners, bend_at) for corners in nearby]
        )

    def force_on(self, point, around, nudge=1e-10):
        force = []
        for axis, start in enumerate(list(self.hung[point])):
            energies = []
            for moved in (start - nudge, start + nudge):
                self.hung[point][axis] = moved
                energies.append(self.energy_of(around))
            self.hung[point][axis] = start
            force.append((energies[0] - energies[1]) / (2 * nudge))
        return force


def run(name, pinning):
    run_example(name, pinning)
    flat, triangles = read_mesh(f"examples/{name}.obj")
    hung, hung_triangles = read_mesh("result/drape.obj")
    assert hung_triangles == triangles
    return Drape(Pattern(flat, triangles, set(read_by_point("result/pins.csv"))), hung)


def check_results(drape, places):
    flat, triangles = drape.pattern.flat, drape.pattern.triangles
    assert all(drape.hung[pin] == place for pin, place in places.items())

    totals = [row[1] for row in read_table("result/energy.csv")]
    assert totals == sorted(totals, reverse=True), "the energy rose"
    assert len(totals) < 600, "so many steps would take more than a few seconds"
    assert math.isclose(totals[-1], drape.energy_of(triangles), rel_tol=1e-9)

    pulls = read_by_point("result/pins.csv")
    assert list(pulls) == list(places)
    for point in range(len(flat)):
        around = [corners for corners in triangles if point in corners]
        weight = LOAD * sum(area(flat, corners) for corners in around) / 3
        error = math.dist(drape.force_on(point, around), pulls.get(point, [0, 0, 0]))

        # That's the program's tolerance, and as much again for the error of nudging.
        assert error <= 2e-4 * weight, f"point {point + 1} is out by {error / weight} of its weight"


def check_tablecloth():
    drape = run("tablecloth", "--pins 1-127")
    check_results(drape, {pin: drape.pattern.flat[pin] for pin in range(127)})
    assert all(point[2] <= -0.17 for point in drape.hung[-72:]), "the hem should hang all around"


def check_curtain():
    drape = run("curtain", "--places examples/curtain.csv")
    check_results(drape, read_by_point("examples/curtain.csv"))
    strains = [drape.strains(corners)[0] for corners in drape.pattern.triangles]
    most = max(strains)
    line = f"greatest stretch: {100 * most:#.4g}% in triangle {strains.index(most) + 1}\n"
    assert open("result/summary.txt").read().endswith(line), line


copy_examples()
check_tablecloth()
check_curtain()
