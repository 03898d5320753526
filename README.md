# A Valley for Your Tune

Give it a short alphorn melody and it draws, for a pen plotter, the valley whose late echoes would
harmonize with it best.

    stet build -o tmp/valley
    tmp/valley g4:2 c5:2 e5:4 d5:2 g4:3 e4:3 c5:6 -o tmp/mine.svg
    tmp/valley --seed 1 --ridges 3 --wav tmp/seed.wav > tmp/seed.svg
    tmp/valley g4:1.5 c5:0.5 e5:3 r d5:0.5 c5:0.5 d5:1.5 g4:0.5 g4:2 r e4:1.5 g4:0.5 c5 e5 d5:1.5 \
      g4:0.5 c5:4 --tempo 72 --title "Ranz des vaches" -o tmp/slow.svg --wav tmp/slow.wav

The notes are the horn's harmonics: `c3 g3 c4 e4 g4 bb4 c5 d5 e5 f5 g5 a5 bb5 b5 c6`. Each lasts one
beat, or as many as follow a colon. With no notes, `--seed` picks them, and with
neither you get a surprise. The tune, its delays and the number of strings go to standard error.
It exits with 2 for a wrong note, title or option, and with 1 if it can't save.

The SVG is an A3 sheet of polylines for one black 0.25 mm pen. `--wav` lets you hear the valley.

- **Half beats.** A length is 0.5 to 48, in digits with or without `.5`, as in `g4:1.5 c5:0.5`.
- **Rests.** `r` is a rest, with a length like a note's, as in `r:2`. Neighboring rests are joined, and
  those before the first note or after the last are dropped. Everything goes by the tune that's left.
- **Limits.** A tune has at most 48 beats, or 32 if it has any half length, and at most 48 notes and
  rests together.
- **Tempo.** `--tempo N` plays 40 to 240 beats a minute instead of 200, and changes no pitch, no delay
  and nothing in the picture. It adds a line to the summary, such as `cliffs: 1204, 2408, 3613 m away`,
  which says how far off real cliffs would have to be: each delay times 10,200, divided by the tempo.
- **Title.** `--title TEXT` letters a name at the top left, in capitals 8 mm tall, in the SVG's group
  `title`. Spaces at its ends are dropped. What's left must be 1 to 40 characters: A to Z, Ä, Ö and Ü in
  either case, digits, spaces and the marks `.` `,` `'` `-`. It goes with notes or a seed, and changes
  neither the summary nor the sound. To leave 3 mm of clear paper around it, the sun and its clouds move
  down if they're in the way. So do all the ridges together, if a long title reaches the farthest.

## Reading the picture
- **Each summit is a note,** as high as its pitch and as wide as its length. Time runs to the right,
  along the heavy line.
- **Each level pass is a rest,** as wide as its length, with no brushwork under it.
- **Each ridge is an echo.** The nearest answers at once, and the others are shifted by their delays.
- **A string of pennants joins two notes that overlap and agree.** Every second pennant is black for
  a third or a sixth, every fourth for a fourth or a fifth, and none for a unison or an octave.
  Pennants are left out where they'd crowd a melody, another string or each other, but every string
  shows at least one.
- **Strings sway apart** so that you can follow them. They still meet where they cross, or share a
  summit or a pole. They may lie together, within 0.5 mm for more than 15 mm, in a crowded valley: where
  many fan out from one long note, as with `c4:24` and then 24 of `c4`, or where dozens of half beats
  all agree.
- **The more strings, the more dancers.** The cow hears the last note of the last echo. The tune
  also lays out the village.

Each echo follows the one before by two fifths to two thirds of the tune, rounded down to whole
beats, and by at least one. If the tune has a half length, that all goes by half beats instead. All
such delays are tried. On each half beat, each two ridges score 3 for a third or a sixth, 2 for a
fourth or a fifth, 1 for a unison or an octave, 0 if either rests, and -4 for any other two notes.

## What's proved, and what's tested
Proved, for every tune, of the runs that finish:
- **Harmony.** Two notes agree exactly when their interval is a consonance of just intonation, give
  or take octaves, and each interval scores as above.
- **Delays.** The delays are allowed, and no others that are allowed score more, counted half beat
  by half beat from the tune's notes. Of those that tie, the earliest win. The tempo has no part in it.
- **The command** hands just that valley, with the ridges that were asked for, to the drawing, the
  sound and the summary, and the tempo that was asked for to the last two. Reading the notes, tidying
  their rests, picking them from a seed and writing out the results are only tested.
- **Titles.** A title has no part in choosing the tune or its delays, and isn't handed to the sound or
  the summary. Nothing is saved until it has been accepted, and the drawing gets it as it was accepted.
  Which titles are accepted, and how they're lettered, is only tested.
- **Meetings.** Each ridge gives back each note once, after its delay and all that's before it.
  Two notes have one meeting if they're from different ridges, overlap and agree, and otherwise none.
- **Rests.** A rest scores nothing, and its ridge gives back no note while it lasts. Only the notes that
  are given back have meetings, or are handed to the code that makes the sound.
- **Tempo.** The formula for a cliff gives the nearest meter, with halves rounded up, and the one for
  a time in the sound gives the nearest sample. Their use is only tested.
- **Pennants.** The code that sews pennants is run once for each meeting, on that meeting's cord,
  however it's swayed, and on no other.
- **The cow** is drawn once, and the last echo's rings once, at the same spot.

The proofs stop there: none is about where ink lands on the paper. That's tested, on generated and
extreme tunes:
- The tune can be read back from every ridge, and each ridge is shifted by its delay.
- A ridge's passes are level, at one height 2 mm or more below its summits, and free of its brushwork.
- Each melody is solid ink, at least 0.6 mm wide, from its first note to its last.
- Each meeting has one string between its notes' summits. Each string shows a whole pennant, and no
  pennant is off a string.
- Strings and their pennants stay above the ridge that has their pole, and above nearer ones.
- Pennants are whole, start 4 mm apart, keep 2 mm from every melody, touch no other string or
  pennant, and fill the room that there is. A string with no room has just one, which may be closer
  to a melody or a string. The right ones are black.
- The slopes' ink stops 1 mm short of every pennant, fir and building, and of every string but within
  1.5 mm of a melody.
- No slope and nothing in the sky shows through a nearer ridge, the meadow, the cow or a pennant.
- A flank that goes into the mist around the cow doesn't come out again.
- The cow and the rings are under the last note, and there are as many dancers as the strings call for.
- The village stays 2 mm clear of the player, the dancers and the cow.
- A title can be read back whole, with each character in its own 7 mm cell and 3 mm of clear paper
  around it. Any two characters differ somewhere by more than 1 mm.
- Under a title, the melodies, strings, pennants, sun and clouds keep their shapes, and the meadow and
  all that stands on it are the same.
- At any tempo, each note is heard within a millisecond of its time, and the sound is wholly silent
  from 0.06 seconds after a note until the next.
- All ink is inside the margins, and nine tenths of the paper stay white.

Tested on chosen tunes: the brush swells and dries, the player is tiny and the horn long, the
village varies, a tune always gives the same picture at any tempo, and a seed the same tune. For
seeds 1 to 20, the slow call above and some crowded tunes, no two strings run within 0.5 mm of each
other for more than 15 mm.

A script reads the saved files with none of the program's code. It finds only strokes for one black
pen, the tune and the strings in the SVG, and each note at its time in the WAV. In some crowded
valleys it also measures the melodies' width and the clear paper around strings and pennants.
A second measures titles, and the clear paper around them and the village.
A third checks that the sound never replaces or joins the picture, through names, links,
redirections and pipes.

Checked at run time: a tune keeps to its limits, with each rest between two notes, a title has 1 to 40
characters that the pen can letter, and the sound never clips.
