#!/usr/bin/env python3
"""Drapes README.md's examples, and checks the saved files against the formulas given there.

This shares no code with the program. It works from positions and angles, and finds each force by
nudging a point and seeing how the energy changes.
"""
import csv
import functools
import math
import os
import shutil
import subprocess
from collections import defaultdict

TOP = os.path.join(os.path.dirname(os.path.abspath(__file__)), "..")
FABRIC = "--weight 150 --stretch 2000 --bending 10"
LOAD, STRETCH, BENDING = 0.15 * 9.80665, 2000, 10e-6


def read_mesh(path):
    lines = [line.split() for line in open(path)]
    points = [[float(x) for x in line[1:]] for line in lines if line[0] == "v"]
    return points, [tuple(int(n) - 1 for n in line[1:]) for line in lines if line[0] == "f"]


def read_table(path):
    return [[float(cell) for cell in row] for row in list(csv.reader(open(path)))[1:]]


def face(points, corners):
    a, b, c = (points[corner] for corner in corners)
    u, v = [b[k] - a[k] for k in range(3)], [c[k] - a[k] for k in range(3)]
    return [(u[k - 2] * v[k - 1] - u[k - 1] * v[k - 2]) / 2 for k in range(3)]


def area(points, corners):
    return math.hypot(*face(points, corners))


def squared_sides(points, corners):
    return [math.dist(points[corners[k - 1]], points[corners[k]]) ** 2 for k in range(3)]


def strains(corners):
    """Finds the most and the least strain from how the squares of the sides have grown."""
    before = squared_sides(flat, corners)
    grown = [new - old for new, old in zip(squared_sides(hung, corners), before)]

    def mixed(a, b):  # If a and b are the same, this is Heron's formula for 16 times area squared.
        return sum(a) * sum(b) - 2 * sum(x * y for x, y in zip(a, b))

    mean, product = (mixed(sides, grown) / mixed(before, before) for sides in (before, grown))
    spread = math.sqrt(max(mean**2 - product, 0))
    return [math.sqrt(1 + growth) - 1 for growth in (mean + spread, mean - spread)]


def triangle_energy(corners):
    flat_area = area(flat, corners)
    rise = sum(hung[corner][2] - flat[corner][2] for corner in corners) / 3
    kept = area(hung, corners) / flat_area
    slack = min(STRETCH, 50 * math.pi**2 * BENDING / max(squared_sides(flat, corners)))
    stretch = sum((STRETCH if e >= 0 else slack) * e**2 / 2 for e in strains(corners))
    return flat_area * (LOAD * rise + stretch + STRETCH * max(0.5 - kept, 0) ** 4 / kept)


def dot(a, b):
    return sum(x * y for x, y in zip(a, b))


def solve(matrix, right):
    """Solves a small positive definite system by elimination."""
    rows = [[*row, value] for row, value in zip(matrix, right)]
    for k, pivot in enumerate(rows):
        pivot[:] = [x / pivot[k] for x in pivot]
        for row in rows[:k] + rows[k + 1 :]:
            row[:] = [x - row[k] * y for x, y in zip(row, pivot)]
    return [row[-1] for row in rows]


def sides(corners):
    return [frozenset((corners[k - 1], corners[k])) for k in range(3)]


# Both patterns are level. These are the heights of cloth with each part of a curvature.
BOWLS = [lambda x, y: x * x / 2, lambda x, y: y * y / 2, lambda x, y: x * y / math.sqrt(2)]


def inward(ends, corners):
    """Returns the direction from a side into its triangle, and the triangle's height above it."""
    (a, b), (apex,) = (flat[end] for end in ends), set(corners) - ends
    normal = [(a[1] - b[1]) / math.dist(a, b), (b[0] - a[0]) / math.dist(a, b)]
    height = dot(normal, [flat[apex][k] - a[k] for k in range(2)])
    return [math.copysign(1, height) * x for x in normal], abs(height)


def bowl_tilts(ends, corners):
    """Lays a triangle in each bowl, centered on this side, and measures its slope away from it."""
    middle = [sum(flat[end][k] for end in ends) / 2 for k in range(2)]
    offsets = [[flat[corner][k] - middle[k] for k in range(2)] for corner in corners]
    faces = [face([[*at, bowl(*at)] for at in offsets], range(3)) for bowl in BOWLS]
    return [-dot(up, inward(ends, corners)[0]) / up[2] for up in faces]


def bowl_bends(ends):
    return [sum(tilts) for tilts in zip(*(bowl_tilts(ends, corners) for corners in edges[ends]))]


@functools.cache
def tilt_shares(ends, corners):
    """Returns how much of the bend at each edge goes into a triangle's tilt at this side."""
    (other,) = set(edges[ends]) - {corners}
    heights = [inward(ends, beside)[1] for beside in (corners, other)]
    gives = [h / (3 if pinned >= set(c) else 1) for h, c in zip(heights, (corners, other))]
    shares = defaultdict(float, {ends: gives[0] / sum(gives)})
    part = heights[0] / sum(heights)
    missed = [tilt - part * bend for tilt, bend in zip(bowl_tilts(ends, corners), bowl_bends(ends))]
    if math.hypot(*missed) < 0.01 * sum(heights):
        return shares

    near = {edge: bowl_bends(edge) for edge in sides(corners) + sides(other) if edges[edge][1:]}
    weights = {edge: math.dist(*(flat[end] for end in edge)) ** 2 for edge in near}
    weights = {edge: weights[edge] / sum(area(flat, c) for c in edges[edge]) for edge in near}
    ridge = 1e-3 * sum(weights[edge] * dot(bends, bends) for edge, bends in near.items())
    normal = [
        [sum(weights[e] * b[i] * b[j] for e, b in near.items()) + ridge * (i == j) for j in range(3)]
        for i in range(3)
    ]
    reading = solve(normal, missed)
    for edge, bends in near.items():
        shares[edge] += weights[edge] * dot(bends, reading)
    return shares


@functools.cache
def unit_curvature(ends, corners):
    """Returns the four entries of the matrix that a tilt of 1 at this side adds."""
    normal, height = inward(ends, corners)
    return [2 * x * y / height for x in normal for y in normal]


def bend(ends):
    first, second = edges[ends]
    normals = [[x / area(hung, c) for x in face(hung, c)] for c in (first, second)]
    (apex,), start = set(second) - ends, hung[min(ends)]
    lift = dot(normals[0], [x - y for x, y in zip(hung[apex], start)])
    return math.copysign(2 * math.tan(math.asin(math.dist(*normals) / 2)), lift)


def bending_energy(corners, bend_at):
    curvature, loose = [0] * 4, []
    for ends in sides(corners):
        unit = unit_curvature(ends, corners)
        if len(edges[ends]) == 1:
            loose.append(unit)
        else:
            tilt = sum(share * bend_at(edge) for edge, share in tilt_shares(ends, corners).items())
            curvature = [x + tilt * y for x, y in zip(curvature, unit)]

    tilts = solve([[dot(a, b) for b in loose] for a in loose], [-dot(a, curvature) for a in loose])
    for tilt, unit in zip(tilts, loose):
        curvature = [x + tilt * y for x, y in zip(curvature, unit)]
    return BENDING * area(flat, corners) * dot(curvature, curvature) / 2


def neighbors(some_triangles):
    return {other for corners in some_triangles for ends in sides(corners) for other in edges[ends]}


def energy_of(some_triangles):
    """Includes the bending of each triangle whose curvature could depend on these."""
    bend_at = functools.cache(bend)
    return math.fsum(
        [triangle_energy(corners) for corners in some_triangles]
        + [bending_energy(corners, bend_at) for corners in neighbors(neighbors(some_triangles))]
    )


def force_on(point, around, nudge=1e-10):
    force = []
    for axis, start in enumerate(list(hung[point])):
        energies = []
        for moved in (start - nudge, start + nudge):
            hung[point][axis] = moved
            energies.append(energy_of(around))
        hung[point][axis] = start
        force.append((energies[0] - energies[1]) / (2 * nudge))
    return force


def drape(name, pinning):
    """Runs an example, loads its shapes, and returns its summary."""
    global flat, triangles, hung, edges, pinned
    command = f"examples/{name}.obj {pinning} {FABRIC}".split()
    subprocess.run([os.environ["PROGRAM"], *command, "--out", "result"], check=True)
    flat, triangles = read_mesh(f"examples/{name}.obj")
    hung, hung_triangles = read_mesh("result/drape.obj")
    assert hung_triangles == triangles

    edges = defaultdict(list)
    for corners in triangles:
        for ends in sides(corners):
            edges[ends].append(corners)
    pinned = {int(row[0]) - 1 for row in read_table("result/pins.csv")}
    tilt_shares.cache_clear()
    unit_curvature.cache_clear()
    return open("result/summary.txt").read()


def check_results(places):
    assert all(hung[pin] == place for pin, place in places.items())

    totals = [row[1] for row in read_table("result/energy.csv")]
    assert totals == sorted(totals, reverse=True), "the energy rose"
    assert len(totals) < 600, "so many steps would take more than a few seconds"
    assert math.isclose(totals[-1], energy_of(triangles), rel_tol=1e-9)

    pulls = {int(row[0]) - 1: row[1:4] for row in read_table("result/pins.csv")}
    assert list(pulls) == list(places)
    for point in range(len(flat)):
        around = [corners for corners in triangles if point in corners]
        weight = LOAD * sum(area(flat, corners) for corners in around) / 3
        error = math.dist(force_on(point, around), pulls.get(point, [0, 0, 0]))

        # That's the program's tolerance, and as much again for the error of nudging.
        assert error <= 2e-4 * weight, f"point {point + 1} is out by {error / weight} of its weight"


shutil.copytree(os.path.join(TOP, "examples"), "examples")

drape("tablecloth", "--pins 1-127")
check_results({pin: flat[pin] for pin in range(127)})
assert all(point[2] <= -0.17 for point in hung[-72:]), "the hem should hang down all around"

summary = drape("curtain", "--places examples/curtain.csv")
check_results({int(row[0]) - 1: row[1:] for row in read_table("examples/curtain.csv")})
most = [strains(corners)[0] for corners in triangles]
greatest = f"greatest stretch: {100 * max(most):#.4g}% in triangle {most.index(max(most)) + 1}\n"
assert summary.endswith(greatest), greatest
