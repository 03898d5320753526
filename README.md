# A Valley for Your Tune

Give it a short alphorn melody and it draws, for a pen plotter, the valley whose late echoes would
harmonize with it best.

    stet build -o tmp/valley
    tmp/valley g4:2 c5:2 e5:4 d5:2 g4:3 e4:3 c5:6 -o tmp/mine.svg
    tmp/valley --seed 1 --ridges 3 --wav tmp/seed.wav > tmp/seed.svg

The notes are the horn's harmonics: `c3 g3 c4 e4 g4 bb4 c5 d5 e5 f5 g5 a5 bb5 b5 c6`. Each lasts one
beat, or as many as follow a colon, up to 48 in all. With no notes, `--seed` picks them, and with
neither you get a surprise. The tune, its delays and the number of strings go to standard error.
It exits with 2 for a wrong note or option, and with 1 if it can't save.

The SVG is an A3 sheet of polylines for one black 0.25 mm pen. `--wav` lets you hear the valley.

## Reading the picture
- **Each summit is a note,** as high as its pitch and as wide as its length. Time runs to the right,
  along the heavy line.
- **Each ridge is an echo.** The nearest answers at once, and the others are shifted by their delays.
- **A string of pennants joins two notes that overlap and agree.** Every second pennant is black for
  a third or a sixth, every fourth for a fourth or a fifth, and none for a unison or an octave.
  Pennants are left out where they'd crowd a melody, another string or each other, but every string
  shows at least one.
- **The more strings, the more dancers.** The cow hears the last note of the last echo.

Each echo follows the one before by two fifths to two thirds of the tune, rounded down to whole
beats, and by at least one. All such delays are tried. On each beat, each two ridges score 3 for a
third or a sixth, 2 for a fourth or a fifth, 1 for a unison or an octave, and -4 for anything else.

## What's proved, and what's tested
Proved, for every tune, of the runs that finish:
- **Harmony.** Two notes agree exactly when their interval is a consonance of just intonation, give
  or take octaves, and each interval scores as above.
- **Delays.** The delays are allowed, and no others that are allowed score more, counted beat by
  beat from the tune's notes. Of those that tie, the earliest win.
- **The command** hands just that valley, with the ridges that were asked for, to the drawing, the
  sound and the summary. Reading the notes, picking them from a seed and writing out the results are
  only tested.
- **Meetings.** Each ridge gives back each note once, after its delay and the notes before it. Two
  notes have one meeting if they're from different ridges, overlap and agree, and otherwise none.
- **Pennants.** The code that sews pennants is run once for each meeting, on that meeting's cord, and
  on no other.
- **The cow** is drawn once, and the last echo's rings once, at the same spot.

The proofs stop there: none is about where ink lands on the paper. That's tested, on generated and
extreme tunes:
- The tune can be read back from every ridge, and each ridge is shifted by its delay.
- Each melody is solid ink, at least 0.6 mm wide, from its first note to its last.
- Each meeting has one string between its notes' summits. Each string shows a whole pennant, and no
  pennant is off a string.
- Strings and their pennants stay above the ridge that has their pole, and above nearer ones.
- Pennants are whole, start 4 mm apart, keep 2 mm from every melody, touch no other string or
  pennant, and fill the room that there is. A string with no room has just one, which may be closer
  to a melody or a string. The right ones are black.
- The slopes' ink stops 1 mm short of every pennant, and of every string but within 1.5 mm of a
  melody.
- No slope and nothing in the sky shows through a nearer ridge, the meadow, the cow or a pennant.
- A flank that goes into the mist around the cow doesn't come out again.
- The cow and the rings are under the last note, and there are as many dancers as the strings call for.
- All ink is inside the margins, and nine tenths of the paper stay white.

Tested on chosen tunes: the brush swells and dries, the player is tiny and
the horn long, a tune always gives the same picture, and a seed the same tune. A script reads the
saved files with none of the program's code. It finds only strokes for one black pen, the tune and
the strings in the SVG, and each note at its time in the WAV. In some crowded valleys it also measures
the melodies' width and the clear paper around strings and pennants. Another checks that the sound
never replaces or joins the picture, through names, links, redirections and pipes.

Checked at run time: a tune has 1 to 48 beats, and the sound never clips.
