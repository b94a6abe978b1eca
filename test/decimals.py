#!/usr/bin/env python3
"""Checks `--decimals` on README.md's examples against the runs without it, in exact arithmetic."""
import math
import re
from fractions import Fraction

from helpers import copy_examples, dot, face, read_by_point, read_mesh, run_example

PLAIN_NUMBER = re.compile(r"0|-?[1-9]\d*|-?(0|[1-9]\d*)\.\d*[1-9]")


def run(name, options):
    """Returns the words of each point, and everything else that the run gave."""
    printed = run_example(name, options)
    reports = [open(f"result/{file}").read() for file in ("summary.txt", "pins.csv", "energy.csv")]
    other_lines = [line for line in open("result/drape.obj") if line[0] != "v"]
    points, _ = read_mesh("result/drape.obj", coordinate=str)
    return points, [printed, reports, other_lines]


def rounded(value, decimals):
    units = math.floor(abs(value) * 10**decimals + Fraction(1, 2))
    return Fraction(units if value > 0 else -units, 10**decimals)


def check(name, pinning):
    flat, triangles = read_mesh(f"examples/{name}.obj")
    plain, plain_rest = run(name, pinning)
    computed = [[Fraction(float(word)) for word in words] for words in plain]
    pins = read_by_point("result/pins.csv")

    for decimals in (1, 2, 4, 12):
        written, rest = run(name, f"{pinning} --decimals {decimals}")
        assert rest == plain_rest and len(written) == len(plain)
        assert all(PLAIN_NUMBER.fullmatch(word) for words in written for word in words)

        saved = [[Fraction(word) for word in words] for words in written]
        for point, place in enumerate(saved):
            is_rounded = place == [rounded(value, decimals) for value in computed[point]]
            is_kept = place == [Fraction(word) for word in plain[point]]
            if point in pins:
                assert is_kept, f"pin {point + 1} has moved"
            else:
                # Only a tenth of a meter is coarse enough to harm the examples' triangles.
                assert is_rounded or (is_kept and decimals == 1), f"point {point + 1} is {place}"

        for corners in triangles:
            before = face(computed, corners)
            facing = dot(face(saved, corners), before) / math.hypot(*before)
            assert facing > 1e-3 * math.hypot(*face(flat, corners)), f"{corners} is inverted"


copy_examples()
check("tablecloth", "--pins 1-127")
check("curtain", "--places examples/curtain.csv")
