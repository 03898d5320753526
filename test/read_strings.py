#!/usr/bin/env python3
"""Measures how clear the strings are in the built program's pictures, sharing none of its code."""
import math
from collections import Counter

from plotter import dots, gap, melodies_of, near, plot, pole_of
from program import run
from tunes import CROWDED, NARROWEST_ROW, SLOW_CALL, SPARSE


def draw(arguments):
    valley = run(arguments)

    # Any tune should take about two seconds at most. This leaves room for a slow machine.
    assert valley.seconds < 4
    return plot(valley.svg)


def gap_to(line, point):
    return min(gap(complex(*point), complex(*a), complex(*b)) for a, b in zip(line, line[1:]))


def check_distances(arguments, from_summit=1.5, share_seen=0.5):
    """Strings, knots, poles and pennants keep README.md's four distances."""
    print(arguments)
    layers = draw(arguments)
    melodies = melodies_of(layers)
    summits = {
        b for line in melodies for a, b, c in zip(line, line[1:], line[2:]) if a[1] > b[1] < c[1]
    }
    pennants = [stroke for stroke in layers["pennants"] if len(stroke) == 3]
    in_melody, by_melody = near(melodies, 1), near(melodies, 0.75)

    for string in layers["strings"]:
        knot = string[-1]
        foot, tip = pole_of(layers, string)
        assert foot[1] - knot[1] >= 2
        for melody in (melody for melody in melodies if foot not in melody):
            assert gap_to(melody, knot) >= 1.5 and gap_to(melody, tip) >= 1.5

        assert all(gap_to(string, summit) >= from_summit for summit in summits - {string[0], foot})

        points = list(dots(string, 0.08))
        seen = sum(abs(b - a) for a, b in zip(points, points[1:]) if not in_melody((a + b) / 2))
        assert seen >= share_seen * sum(map(math.dist, string, string[1:]))

        sewn = near([string], 0.015)
        assert any(sewn(complex(*start)) and sewn(complex(*end)) for start, _, end in pennants)

    for pennant in pennants:
        assert not any(map(by_melody, dots(pennant + pennant[:1], 0.2)))


def check_parted(arguments):
    """No string is within 0.5 mm of another for more than 15 mm in all."""
    print(arguments)
    strings = draw(arguments)["strings"]
    by_string = near(strings, 0.5)
    for number, string in enumerate(strings):
        beside, points = Counter(), list(dots(string, 0.25))
        for a, b in zip(points, points[1:]):
            beside.update(dict.fromkeys(by_string(a) - {number}, abs(b - a)))
        assert max(beside.values(), default=0) <= 15


for arguments in [
    "e5 c4 bb4:2 bb5:2 b5 --ridges 3",
    "c4:2 c4 r:8 c4:4 c6:6",
    "c6:8 r c4 c4:4 c6:4",
    "g5 r:3 c6",
    "c6:6 c3:4 r:12 c6:7 r:2 c6:8",
    *(f"--seed {seed}" for seed in (108, 236, 324, 951, 1972)),
    "c4:24 " + "c4 " * 24,
    *CROWDED,
    *SPARSE,
]:
    check_distances(arguments)

# Each of these is too crowded for one of the distances. The second is the slowest known tune.
check_distances(NARROWEST_ROW, from_summit=1)
check_distances("g5:8.5 " + "c3:0.5 " * 47, from_summit=1)
check_distances("c6 " + "c3:0.5 c3:0.5 c3:0.5 c3:0.5 c6:0.5 " * 9 + "c3:0.5 c3", share_seen=0.45)

for arguments in [SLOW_CALL, *(f"--seed {seed}" for seed in range(1, 21))]:
    check_parted(arguments)
