#!/usr/bin/env python3
"""Listens to the built program's sound as a musician would, sharing none of its code."""
import cmath
import io
import math
import struct
import wave

from program import HARMONICS, run
from tunes import EVERY_KIND, LONG_REST, PLAIN_CALL, QUICK_CALL, SLOW_CALL


def samples_of(valley):
    with wave.open(io.BytesIO(valley.wav)) as sound:
        assert (sound.getnchannels(), sound.getsampwidth(), sound.getframerate()) == (1, 2, 22050)
        return struct.unpack(f"<{sound.getnframes()}h", sound.readframes(sound.getnframes()))


def samples_per_beat(arguments):
    return 22050 * 60 / int((arguments.partition("--tempo")[2].split() or [200])[0])


def heard_notes(valley):
    """The notes of every ridge, without their rests."""
    return [note for delay in valley.delays() for note in valley.notes_after(delay) if note[0]]


def strength(samples, hertz):
    turn = -1j * math.tau * hertz / 22050
    return abs(sum(level * cmath.exp(turn * i) for i, level in enumerate(samples))) / len(samples)


def check_length(arguments):
    """The sound ends one beat after the last echo."""
    valley = run(arguments)
    assert abs(len(samples_of(valley)) - (valley.beats() + 1) * samples_per_beat(arguments)) < 0.501


def check_timing(arguments):
    """The sound starts with each note, and is otherwise wholly silent."""
    valley = run(arguments)
    samples, beat = samples_of(valley), samples_per_beat(arguments)
    assert max(map(abs, samples)) < 32000
    left = list(samples)
    for _, start, end in heard_notes(valley):
        first, gone = int(start * beat), int(end * beat + 0.06 * 22050)
        assert any(samples[first : first + 22])
        left[first:gone] = [0] * (gone - first)
    assert not any(left)


def check_pitches(arguments, step=1):
    """Every `step` beats, just the notes that are playing are heard, on a horn in F."""
    valley = run(arguments)
    samples, notes = samples_of(valley), heard_notes(valley)
    for beat in (i * step for i in range(int(valley.beats() / step) + 1)):
        playing = {pitch for pitch, start, end in notes if start <= beat < end}
        first = int(beat * samples_per_beat(arguments))
        middle = samples[first + 1500 : first + 5300]
        for pitch in HARMONICS.values():
            heard = strength(middle, 43.654 * pitch)
            if pitch in playing:
                assert heard > 800, (beat, pitch, heard)
            elif all(pitch % lower for lower in playing):  # It isn't an overtone either.
                assert heard < 300, (beat, pitch, heard)


for arguments in EVERY_KIND:
    print(arguments)
    check_length(arguments)

for arguments in [
    f"{SLOW_CALL} --tempo 72",
    f"{QUICK_CALL} --tempo 240",
    f"{LONG_REST} --ridges 3",
    "c6 r:45 c3 c3 --tempo 40",
]:
    print(arguments)
    check_timing(arguments)

check_pitches("g4:1.5 c5:0.5 r e5:2 d5:0.5 --tempo 72", step=0.5)
check_pitches(PLAIN_CALL)
check_pitches(" ".join(HARMONICS) + " --ridges 3")
