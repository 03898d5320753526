#!/usr/bin/env python3
"""Measures titles in the built program's saved pictures, sharing none of its code."""
from itertools import combinations

from plotter import dots, near, plot, slopes_of
from program import run
from tunes import LONG_REST, SLOW_CALL, WIDEST_LEAPS

# Each character's strokes as they were first seen, measured from the left of its cell.
shapes = {}


def points_of(strokes):
    return [point for stroke in strokes for point in dots(stroke, 0.5)]


def are_alike(a, b, reach):
    return all(map(near(a, reach), points_of(b))) and all(map(near(b, reach), points_of(a)))


def read_cells(strokes, capitals):
    seen = 0
    for cell, capital in enumerate(capitals):
        moved = [[(x - 20 - 7 * cell, y) for x, y in stroke] for stroke in strokes]
        shape = [stroke for stroke in moved if all(0.5 < x < 6.5 for x, _ in stroke)]
        seen += len(shape)
        assert bool(shape) == (capital != " ")
        assert are_alike(shape, shapes.setdefault(capital, shape), 0.03), capital
        if capital.isalnum():
            body = [stroke for stroke in shape if any(y > 23.5 for _, y in stroke)]
            heights = [y for stroke in body for _, y in stroke]
            assert (min(heights), max(heights)) == (24, 32), capital
            assert len(shape) - len(body) == (2 if capital in "ÄÖÜ" else 0)
    assert seen == len(strokes)


def check(arguments, title):
    without_title, with_title = run(arguments), run(arguments, title)
    assert (with_title.summary, with_title.wav) == (without_title.summary, without_title.wav)

    plain, titled = plot(without_title.svg), plot(with_title.svg)
    lettering = titled.pop("title")
    assert titled.keys() == plain.keys()
    read_cells(lettering, title.strip().upper())

    # The clear paper is between the edges of two lines, and goes around the whole title.
    right, bottom = map(max, zip(*(point for stroke in lettering for point in stroke)))
    for name, strokes in titled.items():
        assert all(p.real >= right + 3.25 or p.imag >= bottom + 3.25 for p in points_of(strokes)), name

    for layers in plain, titled:
        assert not any(map(near(layers["village"], 1), points_of(slopes_of(layers))))


for arguments, title in [
    (f"{SLOW_CALL} --tempo 72", "Ranz des vaches"),
    ("--seed 1", "Über d'Höchi, spät"),
    (f"{LONG_REST} --ridges 3", "  ABCDEFGHIJKLMNOPQRSTUVWXYZ0123456789.,'- "),
    (f"{LONG_REST} --ridges 3", "äöüÄÖÜäöüÄÖÜäöüÄÖÜäöüÄÖÜ"),
    (SLOW_CALL, "abcdefghijklmnopqrstuvwxyz0123456789.,'-"),
    ("c6 c3:3 --ridges 3", "A" + " " * 38 + "Z"),
    (WIDEST_LEAPS, "Ü," * 20),
]:
    print(arguments, ascii(title))
    check(arguments, title)

assert len(shapes) == 44
for a, b in combinations(shapes, 2):
    assert not are_alike(shapes[a], shapes[b], 1), (a, b)
