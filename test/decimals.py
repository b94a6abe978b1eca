#!/usr/bin/env python3
"""Checks `--decimals` on README.md's examples against the runs without it, in exact arithmetic."""
import math
import os
import re
import shutil
import subprocess
from fractions import Fraction

TOP = os.path.join(os.path.dirname(os.path.abspath(__file__)), "..")
FABRIC = "--weight 150 --stretch 2000 --bending 10"
PLAIN_NUMBER = re.compile(r"0|-?[1-9]\d*|-?(0|[1-9]\d*)\.\d*[1-9]")


def run(command):
    """Returns the words of each point, and everything else that the run gave."""
    ended = subprocess.run([os.environ["PROGRAM"], *command.split()], capture_output=True)
    assert ended.returncode == 0, ended
    lines = open("result/drape.obj").readlines()
    reports = [open(f"result/{name}").read() for name in ("summary.txt", "pins.csv", "energy.csv")]
    rest = [ended.stdout, ended.stderr, reports, [line for line in lines if line[0] != "v"]]
    return [line.split()[1:] for line in lines if line[0] == "v"], rest


def rounded(value, decimals):
    units = math.floor(abs(value) * 10**decimals + Fraction(1, 2))
    return Fraction(units if value > 0 else -units, 10**decimals)


def face(points, corners):
    a, b, c = (points[corner] for corner in corners)
    u, v = [b[k] - a[k] for k in range(3)], [c[k] - a[k] for k in range(3)]
    return [(u[k - 2] * v[k - 1] - u[k - 1] * v[k - 2]) / 2 for k in range(3)]


def dot(a, b):
    return sum(x * y for x, y in zip(a, b))


def check(name, pinning):
    lines = [line.split() for line in open(f"examples/{name}.obj")]
    flat = [[float(x) for x in line[1:]] for line in lines if line[0] == "v"]
    triangles = [[int(n) - 1 for n in line[1:]] for line in lines if line[0] == "f"]

    command = f"examples/{name}.obj {pinning} {FABRIC} --out result"
    plain, plain_rest = run(command)
    computed = [[Fraction(float(word)) for word in words] for words in plain]
    pins = {int(row.split(",")[0]) - 1 for row in open("result/pins.csv").readlines()[1:]}

    for decimals in (1, 2, 4, 12):
        written, rest = run(f"{command} --decimals {decimals}")
        assert rest == plain_rest and len(written) == len(plain)
        assert all(PLAIN_NUMBER.fullmatch(word) for words in written for word in words)

        saved = [[Fraction(word) for word in words] for words in written]
        for point, place in enumerate(saved):
            is_rounded = place == [rounded(value, decimals) for value in computed[point]]
            is_kept = place == [Fraction(word) for word in plain[point]]
            if point in pins:
                assert is_kept, f"pin {point + 1} has moved"
            else:
                # Only a tenth of a meter is coarse enough to harm the examples' triangles.
                assert is_rounded or (is_kept and decimals == 1), f"point {point + 1} is {place}"

        for corners in triangles:
            before = face(computed, corners)
            facing = dot(face(saved, corners), before) / math.hypot(*before)
            assert facing > 1e-3 * math.hypot(*face(flat, corners)), f"{corners} is inverted"


shutil.copytree(os.path.join(TOP, "examples"), "examples")
check("tablecloth", "--pins 1-127")
check("curtain", "--places examples/curtain.csv")
