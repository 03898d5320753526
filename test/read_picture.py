#!/usr/bin/env python3
"""Reads the built program's files as a plotter and a musician would, sharing none of its code."""
import cmath
import math
import os
import struct
import subprocess
import wave
from collections import Counter
from fractions import Fraction

from plotter import QUICK_CALL, REAL_CALL, dots, near, plot

HARMONICS = dict(zip("c3 g3 c4 e4 g4 bb4 c5 d5 e5 f5 g5 a5 bb5 b5 c6".split(), range(2, 17)))
CONSONANCES = {Fraction(ratio) for ratio in "1 6/5 5/4 4/3 3/2 8/5 5/3".split()}


def run(arguments):
    """Returns the picture, the notes and the delays, in beats. A rest has no pitch."""
    command = [os.environ["PROGRAM"], *arguments.split(), "--wav", "valley.wav"]
    done = subprocess.run(command, capture_output=True, text=True, check=True)
    summary = dict(line.split(": ") for line in done.stderr.splitlines())
    words = [word.partition(":") for word in summary["tune"].split()]
    notes = [(None if name == "r" else HARMONICS[name], float(beats or 1)) for name, _, beats in words]
    delays = [0] + [float(word.strip(",")) for word in summary["echoes"].split()[:-2]]
    return done.stdout, notes, delays


def measure(layers):
    """Checks that the widths and distances survive the rounding of the saved points."""
    melodies = [strokes for name, strokes in layers.items() if name.startswith("melody")]
    for melody in melodies:
        inked = near(melody, 0.125)
        for point in dots(melody[0], 5):
            assert all(inked(point + cmath.rect(0.3, turn)) for turn in range(6))

    crests = [melody[0] for melody in melodies]
    pennants = [stroke + stroke[:1] for stroke in layers["pennants"] if len(stroke) == 3]
    strings = layers["strings"]
    by_crest, on_string, on_pennant = near(crests, 2), near(strings, 0.25), near(pennants, 0.25)
    for number, pennant in enumerate(pennants):
        points = list(dots(pennant, 0.2))
        assert all(on_pennant(point) == {number} for point in points)
        if any(map(by_crest, points)) or len(set().union(*map(on_string, points))) > 1:
            # It's excused, so on its string no other pennant has both ends of its hem.
            sewn = near(strings, 0.015)
            hems = [sewn(complex(*other[0])) & sewn(complex(*other[2])) for other in pennants]
            assert any(hems.count({string}) <= 1 for string in hems[number])

    by_crest, by_string, by_pennant = near(crests, 1.5), near(strings, 1), near(pennants, 1)
    for stroke in (stroke for name in layers if name.startswith("slope") for stroke in layers[name]):
        for point in dots(stroke, 1):
            assert not by_pennant(point) and (not by_string(point) or by_crest(point))


def expect_parted(strings):
    """Checks that no string is within 0.5 mm of another for more than 15 mm in all."""
    by_string = near(strings, 0.5)
    for number, string in enumerate(strings):
        beside, points = Counter(), list(dots(string, 0.25))
        for a, b in zip(points, points[1:]):
            beside.update(dict.fromkeys(by_string(a) - {number}, abs(b - a)))
        assert max(beside.values(), default=0) <= 15


def agree(a, b):
    ratio = Fraction(max(a, b), min(a, b))
    while ratio >= 2:
        ratio /= 2
    return ratio in CONSONANCES


def strength(samples, hertz):
    turn = -1j * math.tau * hertz / 22050
    return abs(sum(level * cmath.exp(turn * i) for i, level in enumerate(samples))) / len(samples)


def beat_seconds(arguments):
    return 60 / int((arguments.partition("--tempo")[2].split() or [200])[0])


def read_sound():
    with wave.open("valley.wav") as sound:
        assert (sound.getnchannels(), sound.getsampwidth(), sound.getframerate()) == (1, 2, 22050)
        return struct.unpack(f"<{sound.getnframes()}h", sound.readframes(sound.getnframes()))


def timed(notes, start):
    """Each note or rest of one ridge, with the beats on which it starts and ends."""
    for pitch, length in notes:
        yield pitch, start, start + length
        start += length


def keep_time(arguments):
    """Checks that the saved sound starts with each note, and is otherwise wholly silent."""
    _, notes, delays = run(arguments)
    samples, beat = read_sound(), 22050 * beat_seconds(arguments)
    assert max(map(abs, samples)) < 32000
    left = list(samples)
    for pitch, start, end in (note for delay in delays for note in timed(notes, delay)):
        if pitch:
            first, gone = int(start * beat), int(end * beat + 0.06 * 22050)
            assert any(samples[first : first + 22])
            left[first:gone] = [0] * (gone - first)
    assert not any(left)


def listen(arguments, step=1):
    """Hears each note of each ridge in the saved sound, on a horn in F, every `step` beats."""
    _, notes, delays = run(arguments)
    heard_notes = [note for delay in delays for note in timed(notes, delay) if note[0]]
    samples = read_sound()
    for beat in (i * step for i in range(int(heard_notes[-1][2] / step) + 1)):
        playing = {pitch for pitch, start, end in heard_notes if start <= beat < end}
        first = int(beat * 22050 * beat_seconds(arguments))
        middle = samples[first + 1500 : first + 5300]
        for pitch in HARMONICS.values():
            heard = strength(middle, 43.654 * pitch)
            if pitch in playing:
                assert heard > 800, (beat, pitch, heard)
            elif all(pitch % lower for lower in playing):  # It isn't an overtone either.
                assert heard < 300, (beat, pitch, heard)


def check(arguments):
    text, notes, delays = run(arguments)
    assert run(arguments)[0] == text
    layers = plot(text)
    beats = delays[-1] + sum(length for _, length in notes)

    # Each note that's heard, with the highest point of its ridge while it lasts.
    sounds = []
    for ridge, delay in enumerate(delays):
        [crest, _border] = layers[f"melody-{ridge + 1}"]
        slope = [point for stroke in layers[f"slope-{ridge + 1}"] for point in dots(stroke, 1)]
        passes = set()
        for pitch, start, end in timed(notes, delay):
            left, right = (42 + beat * 342 / beats for beat in (start, end))
            if pitch:
                summit = min(crest, key=lambda point: abs(point[0] - (left + right) / 2))
                assert summit[1] == min(y for x, y in crest if left < x < right)
                sounds.append((ridge, pitch, range(int(2 * start), int(2 * end)), summit))
            else:
                [a, b] = [(x, y) for x, y in crest if left - 0.0051 < x < right + 0.0051]
                assert abs(a[0] - left) < 0.0051 and abs(b[0] - right) < 0.0051
                assert not any(a[0] <= point.real <= b[0] for point in slope)
                passes |= {a[1], b[1]}
        lowest = max(summit[1] for on, _, _, summit in sounds if on == ridge)
        assert len(passes) <= 1 and all(y >= lowest + 2 for y in passes)

    expected = []
    for near, near_pitch, near_halves, foot in sounds:
        for far, far_pitch, far_halves, top in sounds:
            if near == far:
                assert (near_pitch > far_pitch) == (foot[1] < top[1])
            if near < far and set(near_halves) & set(far_halves) and agree(near_pitch, far_pitch):
                expected.append((top, foot))

    def pole_foot(knot):
        [foot] = [foot for foot, tip in layers["poles"] if foot[0] == knot[0] and tip < knot < foot]
        return foot

    tied = [(cord[0], pole_foot(cord[-1])) for cord in layers["strings"]]
    assert sorted(tied) == sorted(expected)

    assert abs(len(read_sound()) - (beats + 1) * 22050 * beat_seconds(arguments)) < 0.501


for arguments in [
    "g4:2 c5:2 e5:4 d5:2 g4:3 e4:3 c5:6",
    "c4",
    "c6:48",
    "g4:22 c3 d5 bb5 g3:17",
    "c4 " * 48,
    "c3 c6 " * 24,
    " ".join(list(HARMONICS) * 3) + " c3:3",
    "c4:0.5",
    "g4 r:6 c5 e5:2",
    "r:2.5 G4 R:0.5 r:0.5 c5:2 r",
    "g4:1.5 c5:0.5 e5:2",
    f"{REAL_CALL} --tempo 72",
    f"{QUICK_CALL} --tempo 240",
    "c4:0.5 " * 47 + "c4:8.5",
    *(f"--seed {seed}" for seed in range(6)),
]:
    for ridges in (3, 4):
        print(arguments, ridges)
        check(f"{arguments} --ridges {ridges}")

for arguments in [
    "c4 e4 g4 c5 e5 g5 " * 8,
    "c3 c6 " * 24,
    "g4 c5 e5:2 d5 c5 g4:2 e4 g4 c5:2 d5 e5 d5:2 g4 c5 e5:2 g5 e5 c5:2 g4 e4 g4:2 c5:4",
    "g4 c5 e5",
    "c3 g3:8 e5 g3",
    "c5 c5 d5 f5 --ridges 3",
    "c4:2",
    REAL_CALL,
    QUICK_CALL,
    "g4 r:6 c5 e5:2 --ridges 3",
    "g4 r c5:2",
    "g4:1.5 c5:0.5 e5:2",
    "--seed 1",
]:
    print(arguments)
    measure(plot(run(arguments)[0]))

for arguments in [REAL_CALL, *(f"--seed {seed}" for seed in range(1, 21))]:
    print(arguments)
    expect_parted(plot(run(arguments)[0])["strings"])

for arguments in [
    f"{REAL_CALL} --tempo 72",
    f"{QUICK_CALL} --tempo 240",
    "g4 r:6 c5 e5:2 --ridges 3",
    "c6 r:45 c3 c3 --tempo 40",
]:
    print(arguments)
    keep_time(arguments)

listen("g4:1.5 c5:0.5 r e5:2 d5:0.5 --tempo 72", step=0.5)
listen("g4:2 c5:2 e5:4 d5:2 g4:3 e4:3 c5:6")
listen(" ".join(HARMONICS) + " --ridges 3")
