"""What examples.py and decimals.py both need. Like them, it shares no code with the program."""
import csv
import os
import shutil
import subprocess

FABRIC = "--weight 150 --stretch 2000 --bending 10"


def copy_examples():
    top = os.path.join(os.path.dirname(os.path.abspath(__file__)), "..")
    shutil.copytree(os.path.join(top, "examples"), "examples")


def run_example(name, options):
    """Drapes one of README.md's examples into result/, and returns its output and its errors."""
    command = f"examples/{name}.obj {options} {FABRIC} --out result"
    ended = subprocess.run([os.environ["PROGRAM"], *command.split()], capture_output=True)
    assert ended.returncode == 0, ended
    return ended.stdout, ended.stderr


def read_mesh(path, coordinate=float):
    lines = [line.split() for line in open(path)]
    points = [[coordinate(word) for word in line[1:]] for line in lines if line[0] == "v"]
    return points, [tuple(int(n) - 1 for n in line[1:]) for line in lines if line[0] == "f"]


def read_table(path):
    return [[float(cell) for cell in row] for row in list(csv.reader(open(path)))[1:]]


def read_by_point(path):
    """Returns the vector in each row of a table of pulls or places, by its point's index."""
    return {int(row[0]) - 1: row[1:4] for row in read_table(path)}


def face(points, corners):
    a, b, c = (points[corner] for corner in corners)
    u, v = [b[k] - a[k] for k in range(3)], [c[k] - a[k] for k in range(3)]
    return [(u[k - 2] * v[k - 1] - u[k - 1] * v[k - 2]) / 2 for k in range(3)]


def dot(a, b):
    return sum(x * y for x, y in zip(a, b))
