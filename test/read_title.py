#!/usr/bin/env python3
"""Measures titles in the built program's saved pictures, sharing none of its code."""
import os
import subprocess
from itertools import combinations
from pathlib import Path

from plotter import REAL_CALL, dots, near, plot

# Each character's strokes as they were first seen, measured from the left of its cell.
shapes = {}


def run(arguments):
    """Returns the picture's layers, and then the summary with the sound."""
    command = [os.environ["PROGRAM"], *arguments, "-o", "valley.svg", "--wav", "valley.wav"]
    done = subprocess.run(command, capture_output=True, check=True)
    return plot(Path("valley.svg").read_text()), (done.stderr, Path("valley.wav").read_bytes())


def points_of(strokes):
    return [point for stroke in strokes for point in dots(stroke, 0.5)]


def are_alike(a, b, reach):
    return all(map(near(a, reach), points_of(b))) and all(map(near(b, reach), points_of(a)))


def read_cells(strokes, capitals):
    seen = 0
    for cell, capital in enumerate(capitals):
        moved = [[(x - 20 - 7 * cell, y) for x, y in stroke] for stroke in strokes]
        shape = [stroke for stroke in moved if all(0.5 < x < 6.5 for x, _ in stroke)]
        seen += len(shape)
        assert bool(shape) == (capital != " ")
        assert are_alike(shape, shapes.setdefault(capital, shape), 0.03), capital
        if capital.isalnum():
            body = [stroke for stroke in shape if any(y > 23.5 for _, y in stroke)]
            heights = [y for stroke in body for _, y in stroke]
            assert (min(heights), max(heights)) == (24, 32), capital
            assert len(shape) - len(body) == (2 if capital in "ÄÖÜ" else 0)
    assert seen == len(strokes)


def check(arguments, title):
    plain, plain_rest = run(arguments.split())
    titled, titled_rest = run([*arguments.split(), "--title", title])
    assert titled_rest == plain_rest

    lettering = titled.pop("title")
    assert titled.keys() == plain.keys()
    read_cells(lettering, title.strip().upper())

    # The clear paper is between the edges of two lines, and goes around the whole title.
    right, bottom = map(max, zip(*(point for stroke in lettering for point in stroke)))
    for name, strokes in titled.items():
        assert all(p.real >= right + 3.25 or p.imag >= bottom + 3.25 for p in points_of(strokes)), name

    for layers in plain, titled:
        slopes = [stroke for name in layers if name.startswith("slope") for stroke in layers[name]]
        assert not any(map(near(layers["village"], 1), points_of(slopes)))


for arguments, title in [
    (f"{REAL_CALL} --tempo 72", "Ranz des vaches"),
    ("--seed 1", "Über d'Höchi, spät"),
    ("g4 r:6 c5 e5:2 --ridges 3", "  ABCDEFGHIJKLMNOPQRSTUVWXYZ0123456789.,'- "),
    ("g4 r:6 c5 e5:2 --ridges 3", "äöüÄÖÜäöüÄÖÜäöüÄÖÜäöüÄÖÜ"),
    (REAL_CALL, "abcdefghijklmnopqrstuvwxyz0123456789.,'-"),
    ("c6 c3:3 --ridges 3", "A" + " " * 38 + "Z"),
    ("c3 c6 " * 24, "Ü," * 20),
]:
    print(arguments, ascii(title))
    check(arguments, title)

assert len(shapes) == 44
for a, b in combinations(shapes, 2):
    assert not are_alike(shapes[a], shapes[b], 1), (a, b)
