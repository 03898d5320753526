#!/usr/bin/env python3
"""Reads the tune and its strings from the built program's pictures, sharing none of its code."""
import cmath
from fractions import Fraction

from plotter import dots, melodies_of, near, plot, pole_of, slopes_of
from program import run
from tunes import CROWDED, EVERY_KIND, SPARSE

CONSONANCES = {Fraction(ratio) for ratio in "1 6/5 5/4 4/3 3/2 8/5 5/3".split()}


def check_widths_and_clear_paper(layers):
    """The widths and distances survive the rounding of the saved points."""
    for strokes in (layers[name] for name in layers if name.startswith("melody")):
        inked = near(strokes, 0.125)
        for point in dots(strokes[0], 5):
            assert all(inked(point + cmath.rect(0.3, turn)) for turn in range(6))

    melodies = melodies_of(layers)
    pennants = [stroke + stroke[:1] for stroke in layers["pennants"] if len(stroke) == 3]
    strings = layers["strings"]
    by_melody, on_string, on_pennant = near(melodies, 2), near(strings, 0.25), near(pennants, 0.25)
    for number, pennant in enumerate(pennants):
        points = list(dots(pennant, 0.2))
        assert all(on_pennant(point) == {number} for point in points)
        if any(map(by_melody, points)) or len(set().union(*map(on_string, points))) > 1:
            # It's excused, so on its string no other pennant has both ends of its hem.
            sewn = near(strings, 0.015)
            hems = [sewn(complex(*other[0])) & sewn(complex(*other[2])) for other in pennants]
            assert any(hems.count({string}) <= 1 for string in hems[number])

    by_melody, by_string, by_pennant = near(melodies, 1.5), near(strings, 1), near(pennants, 1)
    for stroke in slopes_of(layers):
        for point in dots(stroke, 1):
            assert not by_pennant(point) and (not by_string(point) or by_melody(point))


def agree(a, b):
    ratio = Fraction(max(a, b), min(a, b))
    while ratio >= 2:
        ratio /= 2
    return ratio in CONSONANCES


def check_notes_and_strings(arguments):
    """Every ridge shows the tune, and a string joins just those notes that overlap and agree."""
    valley = run(arguments)
    assert run(arguments, is_printed=True) == valley
    layers = plot(valley.svg)

    # Each note that's heard, with the highest point of its ridge while it lasts.
    sounds = []
    for ridge, delay in enumerate(valley.delays()):
        [melody, _border] = layers[f"melody-{ridge + 1}"]
        slope = [point for stroke in layers[f"slope-{ridge + 1}"] for point in dots(stroke, 1)]
        passes = set()
        for pitch, start, end in valley.notes_after(delay):
            left, right = (42 + beat * 342 / valley.beats() for beat in (start, end))
            if pitch:
                summit = min(melody, key=lambda point: abs(point[0] - (left + right) / 2))
                assert summit[1] == min(y for x, y in melody if left < x < right)
                sounds.append((ridge, pitch, range(int(2 * start), int(2 * end)), summit))
            else:
                [a, b] = [(x, y) for x, y in melody if left - 0.0051 < x < right + 0.0051]
                assert abs(a[0] - left) < 0.0051 and abs(b[0] - right) < 0.0051
                assert not any(a[0] <= point.real <= b[0] for point in slope)
                passes |= {a[1], b[1]}
        lowest = max(summit[1] for on, _, _, summit in sounds if on == ridge)
        assert len(passes) <= 1 and all(y >= lowest + 2 for y in passes)

    expected = []
    for near_ridge, near_pitch, near_halves, foot in sounds:
        for far_ridge, far_pitch, far_halves, top in sounds:
            if near_ridge == far_ridge:
                assert (near_pitch > far_pitch) == (foot[1] < top[1])
            overlap = set(near_halves) & set(far_halves)
            if near_ridge < far_ridge and overlap and agree(near_pitch, far_pitch):
                expected.append((top, foot))

    tied = [(string[0], pole_of(layers, string)[0]) for string in layers["strings"]]
    assert sorted(tied) == sorted(expected)


for arguments in EVERY_KIND:
    print(arguments)
    check_notes_and_strings(arguments)

for arguments in CROWDED + SPARSE:
    print(arguments)
    check_widths_and_clear_paper(plot(run(arguments).svg))
