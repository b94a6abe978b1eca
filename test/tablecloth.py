#!/usr/bin/env python3
"""Drapes README.md's example, and checks the saved files against the formulas given there.

This shares no code with the program. It works from positions and angles, and finds each force by
nudging a point and seeing how the energy changes.
"""
import csv
import math
import os
import subprocess
from collections import defaultdict

MESH = os.path.join(os.path.dirname(os.path.abspath(__file__)), "../examples/tablecloth.obj")
PINS = range(127)
LOAD, STRETCH, BENDING = 0.15 * 9.80665, 2000, 10e-6


def read_mesh(path):
    lines = [line.split() for line in open(path)]
    points = [[float(x) for x in line[1:]] for line in lines if line[0] == "v"]
    return points, [[int(n) - 1 for n in line[1:]] for line in lines if line[0] == "f"]


def read_table(path):
    return [[float(cell) for cell in row] for row in list(csv.reader(open(path)))[1:]]


def face(points, corners):
    a, b, c = (points[corner] for corner in corners)
    u, v = [b[k] - a[k] for k in range(3)], [c[k] - a[k] for k in range(3)]
    return [(u[k - 2] * v[k - 1] - u[k - 1] * v[k - 2]) / 2 for k in range(3)]


def area(points, corners):
    return math.hypot(*face(points, corners))


def triangle_energy(corners):
    flat_area = area(flat, corners)
    rise = sum(hung[corner][2] - flat[corner][2] for corner in corners) / 3
    kept = area(hung, corners) / flat_area
    return flat_area * (LOAD * rise + STRETCH * max(0.5 - kept, 0) ** 4 / kept)


def edge_energy(ends, beside):
    length = math.dist(*(flat[end] for end in ends))
    strain = math.dist(*(hung[end] for end in ends)) / length - 1
    flat_area = sum(area(flat, corners) for corners in beside)
    if strain >= 0:
        energy = flat_area * STRETCH * strain**2 / 2
    else:
        slack = min(STRETCH, 50 * math.pi**2 * BENDING / length**2)
        energy = flat_area * (slack * strain**2 / 2 + STRETCH * strain**4 / 4)
    if len(beside) == 2:
        normals = [[x / area(hung, corners) for x in face(hung, corners)] for corners in beside]
        angle = 2 * math.asin(math.dist(*normals) / 2)
        energy += BENDING * length**2 / flat_area * (2 * math.tan(angle / 2)) ** 2 / 2
    return energy


def energy_of(some_triangles):
    its_edges = {frozenset((c[k - 1], c[k])) for c in some_triangles for k in range(3)}
    return math.fsum(
        [triangle_energy(corners) for corners in some_triangles]
        + [edge_energy(ends, edges[ends]) for ends in its_edges]
    )


def force_on(point, around, nudge=1e-10):
    force = []
    for axis, start in enumerate(list(hung[point])):
        energies = []
        for moved in (start - nudge, start + nudge):
            hung[point][axis] = moved
            energies.append(energy_of(around))
        hung[point][axis] = start
        force.append((energies[0] - energies[1]) / (2 * nudge))
    return force


options = "--pins 1-127 --weight 150 --stretch 2000 --bending 10 --out result"
subprocess.run([os.environ["PROGRAM"], MESH, *options.split()], check=True)
flat, triangles = read_mesh(MESH)
hung, hung_triangles = read_mesh("result/drape.obj")
assert hung_triangles == triangles and all(hung[pin] == flat[pin] for pin in PINS)

edges = defaultdict(list)
for corners in triangles:
    for k in range(3):
        edges[frozenset((corners[k - 1], corners[k]))].append(corners)

totals = [row[1] for row in read_table("result/energy.csv")]
assert totals == sorted(totals, reverse=True), "the energy rose"
assert math.isclose(totals[-1], energy_of(triangles), rel_tol=1e-9)

pulls = {int(row[0]) - 1: row[1:4] for row in read_table("result/pins.csv")}
assert list(pulls) == list(PINS)
for point in range(len(flat)):
    around = [corners for corners in triangles if point in corners]
    weight = LOAD * sum(area(flat, corners) for corners in around) / 3
    error = math.dist(force_on(point, around), pulls.get(point, [0, 0, 0]))

    # That's the program's tolerance, and as much again for the error of nudging.
    assert error <= 2e-4 * weight, f"point {point + 1} is out by {error / weight} of its weight"

assert all(point[2] <= -0.17 for point in hung[-72:]), "the hem should hang down all around"
