#!/usr/bin/env python3
"""Reads the built program's files as a plotter and a musician would, sharing none of its code."""
import cmath
import math
import os
import struct
import subprocess
import wave
import xml.etree.ElementTree as xml
from collections import defaultdict
from fractions import Fraction

SVG = "{http://www.w3.org/2000/svg}"
HARMONICS = dict(zip("c3 g3 c4 e4 g4 bb4 c5 d5 e5 f5 g5 a5 bb5 b5 c6".split(), range(2, 17)))
CONSONANCES = {Fraction(ratio) for ratio in "1 6/5 5/4 4/3 3/2 8/5 5/3".split()}


def run(arguments):
    command = [os.environ["PROGRAM"], *arguments.split(), "--wav", "valley.wav"]
    done = subprocess.run(command, capture_output=True, text=True, check=True)
    summary = dict(line.split(": ") for line in done.stderr.splitlines())
    words = [word.partition(":") for word in summary["tune"].split()]
    notes = [(HARMONICS[name], int(beats or 1)) for name, _, beats in words]
    delays = [0] + [int(word.strip(",")) for word in summary["echoes"].split()[:-2]]
    return done.stdout, notes, delays


def plot(text):
    """Returns each layer's strokes, having checked that one black pen can draw them."""
    root = xml.fromstring(text)
    assert (root.get("fill"), root.get("stroke")) == ("none", "black")
    assert (root.get("width"), root.get("height")) == ("420mm", "297mm")
    assert (root.get("viewBox"), root.get("stroke-width")) == ("0 0 420 297", "0.25")
    layers, ink = {}, 0
    for group in root:
        assert group.tag == SVG + "g" and group.keys() == ["id"]
        assert group.get("id") not in layers
        strokes = layers[group.get("id")] = []
        for line in group:
            assert line.tag == SVG + "polyline" and line.keys() == ["points"]
            points = [tuple(map(float, pair.split(","))) for pair in line.get("points").split()]
            assert len(points) >= 2 and all(12 <= x <= 408 and 12 <= y <= 285 for x, y in points)
            ink += sum(map(math.dist, points, points[1:])) * float(root.get("stroke-width"))
            strokes.append(points)
    assert ink < 0.1 * 420 * 297, "the paper should stay nine tenths white"
    return layers


def dots(line, step):
    """Points along a line, as complex numbers."""
    for a, b in zip(line, line[1:]):
        count = math.ceil(math.dist(a, b) / step) or 1
        yield from (complex(*a) + (complex(*b) - complex(*a)) * i / count for i in range(count + 1))


def gap(point, a, b):
    along = ((point - a) / (b - a)).real if a != b else 0
    return abs(point - a - (b - a) * min(max(along, 0), 1))


def near(lines, reach):
    """Returns a function that gives the numbers of the lines within reach of a point."""
    squares = defaultdict(list)
    for number, line in enumerate(lines):
        for a, b in zip(line, line[1:]):
            columns, rows = (
                range(int(min(ends) - reach), int(max(ends) + reach) + 1) for ends in zip(a, b)
            )
            for square in ((x, y) for x in columns for y in rows):
                squares[square].append((number, complex(*a), complex(*b)))
    return lambda p: {n for n, a, b in squares[int(p.real), int(p.imag)] if gap(p, a, b) < reach}


def measure(layers):
    """Checks that the widths and distances survive the rounding of the saved points."""
    melodies = [strokes for name, strokes in layers.items() if name.startswith("melody")]
    for melody in melodies:
        inked = near(melody, 0.125)
        for point in dots(melody[0], 5):
            assert all(inked(point + cmath.rect(0.3, turn)) for turn in range(6))

    crests = [melody[0] for melody in melodies]
    pennants = [stroke + stroke[:1] for stroke in layers["pennants"] if len(stroke) == 3]
    strings = layers["strings"]
    by_crest, on_string, on_pennant = near(crests, 2), near(strings, 0.25), near(pennants, 0.25)
    for number, pennant in enumerate(pennants):
        points = list(dots(pennant, 0.2))
        assert all(on_pennant(point) == {number} for point in points)
        if any(map(by_crest, points)) or len(set().union(*map(on_string, points))) > 1:
            # It's excused, so on its string no other pennant has both ends of its hem.
            sewn = near(strings, 0.015)
            hems = [sewn(complex(*other[0])) & sewn(complex(*other[2])) for other in pennants]
            assert any(hems.count({string}) <= 1 for string in hems[number])

    by_crest, by_string, by_pennant = near(crests, 1.5), near(strings, 1), near(pennants, 1)
    for stroke in (stroke for name in layers if name.startswith("slope") for stroke in layers[name]):
        for point in dots(stroke, 1):
            assert not by_pennant(point) and (not by_string(point) or by_crest(point))


def agree(a, b):
    ratio = Fraction(max(a, b), min(a, b))
    while ratio >= 2:
        ratio /= 2
    return ratio in CONSONANCES


def strength(samples, hertz):
    turn = -1j * math.tau * hertz / 22050
    return abs(sum(level * cmath.exp(turn * i) for i, level in enumerate(samples))) / len(samples)


def listen(arguments):
    """Hears each note of each ridge in the saved sound, on a horn in F, at 0.3 seconds a beat."""
    _, notes, delays = run(arguments)
    pitches = [pitch for pitch, length in notes for _ in range(length)]
    with wave.open("valley.wav") as sound:
        assert (sound.getnchannels(), sound.getsampwidth(), sound.getframerate()) == (1, 2, 22050)
        samples = struct.unpack(f"<{sound.getnframes()}h", sound.readframes(sound.getnframes()))

    for beat in range(delays[-1] + len(pitches) + 1):
        playing = {pitches[beat - delay] for delay in delays if 0 <= beat - delay < len(pitches)}
        middle = samples[beat * 6615 + 1500 : beat * 6615 + 5300]
        for pitch in HARMONICS.values():
            heard = strength(middle, 43.654 * pitch)
            if pitch in playing:
                assert heard > 800, (beat, pitch, heard)
            elif all(pitch % lower for lower in playing):  # It isn't an overtone either.
                assert heard < 300, (beat, pitch, heard)


def check(arguments):
    text, notes, delays = run(arguments)
    assert run(arguments)[0] == text
    layers = plot(text)
    beats = delays[-1] + sum(length for _, length in notes)

    # Each note that's heard, with the highest point of its ridge while it lasts.
    sounds = []
    for ridge, start in enumerate(delays):
        [crest, _border] = layers[f"melody-{ridge + 1}"]
        for pitch, length in notes:
            middle = 42 + (start + length / 2) * 342 / beats
            summit = min(crest, key=lambda point: abs(point[0] - middle))
            assert summit[1] == min(y for x, y in crest if abs(x - middle) < length * 171 / beats)
            sounds.append((ridge, pitch, range(start, start + length), summit))
            start += length

    expected = []
    for near, near_pitch, near_beats, foot in sounds:
        for far, far_pitch, far_beats, top in sounds:
            if near == far:
                assert (near_pitch > far_pitch) == (foot[1] < top[1])
            if near < far and set(near_beats) & set(far_beats) and agree(near_pitch, far_pitch):
                expected.append((top, foot))

    def pole_foot(knot):
        [foot] = [foot for foot, tip in layers["poles"] if foot[0] == knot[0] and tip < knot < foot]
        return foot

    tied = [(cord[0], pole_foot(cord[-1])) for cord in layers["strings"]]
    assert sorted(tied) == sorted(expected)

    with wave.open("valley.wav") as sound:
        assert sound.getnframes() == (beats + 1) * sound.getframerate() * 3 // 10


for arguments in [
    "g4:2 c5:2 e5:4 d5:2 g4:3 e4:3 c5:6",
    "c4",
    "c6:48",
    "g4:22 c3 d5 bb5 g3:17",
    "c4 " * 48,
    "c3 c6 " * 24,
    " ".join(list(HARMONICS) * 3) + " c3:3",
    *(f"--seed {seed}" for seed in range(6)),
]:
    for ridges in (3, 4):
        print(arguments, ridges)
        check(f"{arguments} --ridges {ridges}")

for arguments in [
    "c4 e4 g4 c5 e5 g5 " * 8,
    "c3 c6 " * 24,
    "g4 c5 e5:2 d5 c5 g4:2 e4 g4 c5:2 d5 e5 d5:2 g4 c5 e5:2 g5 e5 c5:2 g4 e4 g4:2 c5:4",
    "g4 c5 e5",
    "c3 g3:8 e5 g3",
    "c5 c5 d5 f5 --ridges 3",
    "c4:2",
]:
    print(arguments)
    measure(plot(run(arguments)[0]))

listen("g4:2 c5:2 e5:4 d5:2 g4:3 e4:3 c5:6")
listen(" ".join(HARMONICS) + " --ridges 3")
