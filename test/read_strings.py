#!/usr/bin/env python3
"""Measures how clear the strings are in the built program's pictures, sharing none of its code."""
import math
import os
import subprocess

from plotter import QUICK_CALL, REAL_CALL, dots, gap, near, plot


def draw(arguments):
    before = os.times().children_user
    command = [os.environ["PROGRAM"], *arguments.split()]
    done = subprocess.run(command, capture_output=True, text=True, check=True)

    # Any tune should take about two seconds at most. This leaves room for a slow machine.
    assert os.times().children_user - before < 4
    return plot(done.stdout)


def gap_to(line, point):
    return min(gap(complex(*point), complex(*a), complex(*b)) for a, b in zip(line, line[1:]))


def check(arguments, from_summit=1.5, share_seen=0.5):
    print(arguments)
    layers = draw(arguments)
    crests = [strokes[0] for name, strokes in layers.items() if name.startswith("melody")]
    summits = {
        b for crest in crests for a, b, c in zip(crest, crest[1:], crest[2:]) if a[1] > b[1] < c[1]
    }
    pennants = [stroke for stroke in layers["pennants"] if len(stroke) == 3]
    in_melody, by_melody = near(crests, 1), near(crests, 0.75)

    for string in layers["strings"]:
        knot = string[-1]
        [(foot, tip)] = [(a, b) for a, b in layers["poles"] if a[0] == knot[0] and b < knot < a]
        assert foot[1] - knot[1] >= 2
        for crest in (crest for crest in crests if foot not in crest):
            assert gap_to(crest, knot) >= 1.5 and gap_to(crest, tip) >= 1.5

        assert all(gap_to(string, summit) >= from_summit for summit in summits - {string[0], foot})

        points = list(dots(string, 0.08))
        seen = sum(abs(b - a) for a, b in zip(points, points[1:]) if not in_melody((a + b) / 2))
        assert seen >= share_seen * sum(map(math.dist, string, string[1:]))

        sewn = near([string], 0.015)
        assert any(sewn(complex(*start)) and sewn(complex(*end)) for start, _, end in pennants)

    for pennant in pennants:
        assert not any(map(by_melody, dots(pennant + pennant[:1], 0.2)))


for arguments in [
    "e5 c4 bb4:2 bb5:2 b5 --ridges 3",
    "c4:2 c4 r:8 c4:4 c6:6",
    "c6:8 r c4 c4:4 c6:4",
    "g5 r:3 c6",
    "c6:6 c3:4 r:12 c6:7 r:2 c6:8",
    *(f"--seed {seed}" for seed in (1, 108, 236, 324, 951, 1972)),
    "c4 e4 g4 c5 e5 g5 " * 8,
    "c3 c6 " * 24,
    "g4 c5 e5:2 d5 c5 g4:2 e4 g4 c5:2 d5 e5 d5:2 g4 c5 e5:2 g5 e5 c5:2 g4 e4 g4:2 c5:4",
    "g4 c5 e5",
    "c3 g3:8 e5 g3",
    "c4:2",
    "g4 r:6 c5 e5:2 --ridges 3",
    "g4 r c5:2",
    "g4:1.5 c5:0.5 e5:2",
    "c4:24 " + "c4 " * 24,
    REAL_CALL,
    QUICK_CALL,
]:
    check(arguments)

# Each of these is too crowded for one of the distances. The second is the slowest known tune.
check("c4:0.5 " * 47 + "c4:8.5", from_summit=1)
check("g5:8.5 " + "c3:0.5 " * 47, from_summit=1)
check("c6 " + "c3:0.5 c3:0.5 c3:0.5 c3:0.5 c6:0.5 " * 9 + "c3:0.5 c3", share_seen=0.45)
