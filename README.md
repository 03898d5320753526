# A Valley for Your Tune

Give it a short alphorn melody and it draws, for a pen plotter, the valley whose late echoes would
harmonize with it best.

    stet build -o tmp/valley
    tmp/valley g4:2 c5:2 e5:4 d5:2 g4:3 e4:3 c5:6 -o tmp/mine.svg
    tmp/valley --seed 1 --ridges 3 --wav tmp/seed.wav > tmp/seed.svg

The notes are the horn's harmonics: `c3 g3 c4 e4 g4 bb4 c5 d5 e5 f5 g5 a5 bb5 b5 c6`. Each lasts one
beat, or as many as follow a colon, up to 48 in all. With no notes, `--seed` picks them, and with
neither you get a surprise. The tune, its delays and the number of strings go to standard error.
It exits with 2 for a wrong note or option, and with 1 if it can't save.

The SVG is an A3 sheet of polylines for one black 0.25 mm pen. `--wav` lets you hear the valley.

## Reading the picture
- **Each summit is a note,** as high as its pitch and as wide as its length. Time runs to the right.
- **Each ridge is an echo.** The nearest answers at once, and the others are shifted by their delays.
- **A string of pennants joins two notes that overlap and agree.** Every second pennant is black for
  a third or a sixth, every fourth for a fourth or a fifth, and none for a unison or an octave.
- **The more strings, the more dancers.** The cow hears the last note of the last echo.

Each echo follows the one before by two fifths to two thirds of the tune, rounded down to whole
beats, and by at least one. All such delays are tried. On each beat, each two ridges score 3 for a
third or a sixth, 2 for a fourth or a fifth, 1 for a unison or an octave, and -4 for anything else.

## What's proved, and what's tested
Proved:
- Two notes agree exactly when their interval is a consonance of just intonation, give or take
  octaves, and only those intervals add to the score.
- Of all the gaps between echoes in the range that's searched, none scores higher than those chosen.
  The range, the adding up of the score and the turning of gaps into delays are only tested, against
  a model that listens beat by beat.
- Among the notes that are heard, two meet exactly when they're from different ridges, overlap and
  agree. Timing those notes, and drawing one string for each meeting, are only tested.

Tested, on generated and extreme tunes: the tune can be read back from every ridge, no line of a
ridge shows through a nearer one, and the cow is under the last note. Tested on chosen tunes: the
brush swells and dries, the SVG has only strokes and stays nine tenths white, a tune always gives
the same picture, and the sound has the right pitches at the right times.

Checked at run time: the sound never clips.
