#!/usr/bin/env python3
"""Drapes README.md's examples, and checks the saved files against the formulas given there.

This shares no code with the program. It works from positions and angles, and finds each force by
nudging a point and seeing how the energy changes.
"""
import csv
import math
import os
import shutil
import subprocess
from collections import defaultdict

TOP = os.path.join(os.path.dirname(os.path.abspath(__file__)), "..")
FABRIC = "--weight 150 --stretch 2000 --bending 10"
LOAD, STRETCH, BENDING = 0.15 * 9.80665, 2000, 10e-6


def read_mesh(path):
    lines = [line.split() for line in open(path)]
    points = [[float(x) for x in line[1:]] for line in lines if line[0] == "v"]
    return points, [[int(n) - 1 for n in line[1:]] for line in lines if line[0] == "f"]


def read_table(path):
    return [[float(cell) for cell in row] for row in list(csv.reader(open(path)))[1:]]


def face(points, corners):
    a, b, c = (points[corner] for corner in corners)
    u, v = [b[k] - a[k] for k in range(3)], [c[k] - a[k] for k in range(3)]
    return [(u[k - 2] * v[k - 1] - u[k - 1] * v[k - 2]) / 2 for k in range(3)]


def area(points, corners):
    return math.hypot(*face(points, corners))


def squared_sides(points, corners):
    return [math.dist(points[corners[k - 1]], points[corners[k]]) ** 2 for k in range(3)]


def strains(corners):
    """Finds the most and the least strain from how the squares of the sides have grown."""
    before = squared_sides(flat, corners)
    grown = [new - old for new, old in zip(squared_sides(hung, corners), before)]

    def mixed(a, b):  # If a and b are the same, this is Heron's formula for 16 times area squared.
        return sum(a) * sum(b) - 2 * sum(x * y for x, y in zip(a, b))

    mean, product = (mixed(sides, grown) / mixed(before, before) for sides in (before, grown))
    spread = math.sqrt(max(mean**2 - product, 0))
    return [math.sqrt(1 + growth) - 1 for growth in (mean + spread, mean - spread)]


def triangle_energy(corners):
    flat_area = area(flat, corners)
    rise = sum(hung[corner][2] - flat[corner][2] for corner in corners) / 3
    kept = area(hung, corners) / flat_area
    slack = min(STRETCH, 50 * math.pi**2 * BENDING / max(squared_sides(flat, corners)))
    stretch = sum((STRETCH if e >= 0 else slack) * e**2 / 2 for e in strains(corners))
    return flat_area * (LOAD * rise + stretch + STRETCH * max(0.5 - kept, 0) ** 4 / kept)


def edge_energy(ends, beside):
    if len(beside) == 1:
        return 0
    length = math.dist(*(flat[end] for end in ends))
    flat_area = sum(area(flat, corners) for corners in beside)
    normals = [[x / area(hung, corners) for x in face(hung, corners)] for corners in beside]
    angle = 2 * math.asin(math.dist(*normals) / 2)
    return BENDING * length**2 / flat_area * (2 * math.tan(angle / 2)) ** 2 / 2


def energy_of(some_triangles):
    its_edges = {frozenset((c[k - 1], c[k])) for c in some_triangles for k in range(3)}
    return math.fsum(
        [triangle_energy(corners) for corners in some_triangles]
        + [edge_energy(ends, edges[ends]) for ends in its_edges]
    )


def force_on(point, around, nudge=1e-10):
    force = []
    for axis, start in enumerate(list(hung[point])):
        energies = []
        for moved in (start - nudge, start + nudge):
            hung[point][axis] = moved
            energies.append(energy_of(around))
        hung[point][axis] = start
        force.append((energies[0] - energies[1]) / (2 * nudge))
    return force


def drape(name, pinning):
    """Runs an example, loads its shapes, and returns its summary."""
    global flat, triangles, hung, edges
    command = f"examples/{name}.obj {pinning} {FABRIC}".split()
    subprocess.run([os.environ["PROGRAM"], *command, "--out", "result"], check=True)
    flat, triangles = read_mesh(f"examples/{name}.obj")
    hung, hung_triangles = read_mesh("result/drape.obj")
    assert hung_triangles == triangles

    edges = defaultdict(list)
    for corners in triangles:
        for k in range(3):
            edges[frozenset((corners[k - 1], corners[k]))].append(corners)
    return open("result/summary.txt").read()


def check_results(places):
    assert all(hung[pin] == place for pin, place in places.items())

    totals = [row[1] for row in read_table("result/energy.csv")]
    assert totals == sorted(totals, reverse=True), "the energy rose"
    assert len(totals) < 600, "so many steps would take more than a few seconds"
    assert math.isclose(totals[-1], energy_of(triangles), rel_tol=1e-9)

    pulls = {int(row[0]) - 1: row[1:4] for row in read_table("result/pins.csv")}
    assert list(pulls) == list(places)
    for point in range(len(flat)):
        around = [corners for corners in triangles if point in corners]
        weight = LOAD * sum(area(flat, corners) for corners in around) / 3
        error = math.dist(force_on(point, around), pulls.get(point, [0, 0, 0]))

        # That's the program's tolerance, and as much again for the error of nudging.
        assert error <= 2e-4 * weight, f"point {point + 1} is out by {error / weight} of its weight"


shutil.copytree(os.path.join(TOP, "examples"), "examples")

drape("tablecloth", "--pins 1-127")
check_results({pin: flat[pin] for pin in range(127)})
assert all(point[2] <= -0.17 for point in hung[-72:]), "the hem should hang down all around"

summary = drape("curtain", "--places examples/curtain.csv")
check_results({int(row[0]) - 1: row[1:] for row in read_table("examples/curtain.csv")})
most = [strains(corners)[0] for corners in triangles]
greatest = f"greatest stretch: {100 * max(most):#.4g}% in triangle {most.index(max(most)) + 1}\n"
assert summary.endswith(greatest), greatest
