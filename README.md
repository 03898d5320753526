# A Valley for Your Tune

Give this program a short alphorn tune, and it draws the valley whose late echoes would harmonize with
it best. The picture is an SVG for a pen plotter, on an A3 sheet for one black 0.25 mm pen.

Build the program, and draw a tune of seven notes:

    stet build -o tmp/valley
    tmp/valley g4:2 c5:2 e5:4 d5:2 g4:3 e4:3 c5:6 -o tmp/mine.svg

That saves the picture in tmp/mine.svg, and prints this summary:

    tune: g4:2 c5:2 e5:4 d5:2 g4:3 e4:3 c5:6
    echoes: 8, 16, 24 beats late
    pennants: 24 strings

The tune sounds best with echoes that come 8, 16 and 24 beats late. With those, its notes meet in
harmony 24 times, and the picture has a string of pennants for each.

## Typing a tune
The notes are the horn's harmonics: `c3 g3 c4 e4 g4 bb4 c5 d5 e5 f5 g5 a5 bb5 b5 c6`. Each lasts one
beat, or as many as follow a colon. A length is 0.5 to 48, in digits with or without `.5`, as in
`g4:1.5 c5:0.5`.

A rest is `r`, with a length like a note's, as in `r:2`. Neighboring rests are joined, and those before
the first note or after the last are dropped. Every other rule goes by the tune that's left.

A tune has at most 48 beats, or 32 if it has any half length, and at most 48 notes and rests together.

If you type no notes, `--seed N` picks them, and with neither you get a surprise.

## Options
- `-o FILE` saves the picture. Without it, the picture is printed.
- `--wav FILE` also saves the sound of the horn and its echoes.
- `--ridges 3` draws three ridges instead of four.
- `--tempo N` plays 40 to 240 beats a minute instead of 200, and changes no pitch, no delay and nothing
  in the picture. Whenever it's given, the summary gains a line such as
  `cliffs: 1204, 2408, 3613 m away`. That says how far off real cliffs would have to be, which is each
  delay times 10,200, divided by the tempo.
- `--title TEXT` letters a name at the top left, in capitals 8 mm tall, in the SVG's group `title`.
  Spaces at its ends are dropped. What's left must be 1 to 40 characters: A to Z, Ä, Ö and Ü in either
  case, digits, spaces and the marks `.` `,` `'` `-`. A title goes with notes or a seed, and changes
  neither the summary nor the sound. To leave 3 mm of clear paper around it, the sun and its clouds move
  down if they're in the way. So do all the ridges together, if a long title reaches the farthest.

The first of these commands lets a seed pick the tune. The second plays the slow call, which the tests
use too.

    tmp/valley --seed 1 --ridges 3 --wav tmp/seed.wav > tmp/seed.svg
    tmp/valley g4:1.5 c5:0.5 e5:3 r d5:0.5 c5:0.5 d5:1.5 g4:0.5 g4:2 r e4:1.5 g4:0.5 c5 e5 d5:1.5 \
      g4:0.5 c5:4 --tempo 72 --title "Ranz des vaches" -o tmp/slow.svg --wav tmp/slow.wav

The summary goes to standard error as soon as the picture has been saved or printed, so it comes before
any error about the sound. The program exits with 2 for a wrong note, title or option, and with 1 if it
can't save.

## How the echoes are chosen
The nearest ridge stands for the horn, and answers at once. Each echo follows the one before by two
fifths to two thirds of the tune, rounded down to whole beats, and by at least one. If the tune has a
half length, that all goes by half beats instead.

The program tries all such delays, and keeps those that score most. On each half beat, every two ridges
score by the notes that they're sounding. Two notes agree if they score more than 0.

| The two ridges sound | They score |
|-|-|
| a third or a sixth | 3 |
| a fourth or a fifth | 2 |
| a unison or an octave | 1 |
| a rest, or nothing, on either ridge | 0 |
| any other two notes | -4 |

## Reading the picture
- **Each ridge is an echo,** shifted to the right by its delay. The heavy line along its top is its
  melody, and time runs to the right along that.
- **Each summit is a note,** as high as its pitch and as wide as its length.
- **Each level pass is a rest,** as wide as its length, with no brushwork under it.
- **A string of pennants joins two notes that overlap and agree.** It runs from the farther note's
  summit to a knot on a pole, which stands on the nearer note's. Every second pennant is black for a
  third or a sixth, every fourth for a fourth or a fifth, and none for a unison or an octave.
- **The more strings there are, the more dancers come.** The cow hears the last note of the last echo.
  The tune also lays out the village.

## How strings stay readable
Strings keep four distances, so that you can see each one and tell which two notes it joins. Distances
are between the centers of pen lines, and those from a melody are from the middle of its heavy line.
1. A string keeps 1.5 mm from the summit of every other note.
2. At least half of its length is 1 mm or more from every melody.
3. Its knot and its pole's tip keep 1.5 mm from every other ridge's melody.
4. Every pennant keeps 0.75 mm from every melody, and is made smaller if it has to be.

Pennants are left out where they'd crowd a melody, another string or each other, but every string shows
at least one. Strings also sway apart so that you can follow them, though they still meet where they
cross, or share a summit or a pole.

### Valleys that are too crowded
Dozens of half beats can be too crowded for the first two distances. In a long row on one pitch, the
summits are under 3 mm apart, and a string that crosses it goes only some 24 mm out of its way. With 47
of `c4:0.5` and then `c4:8.5`, some strings come within 1.2 mm of a summit. Rarely, tall half beats
between short rows like that hide a little over half of a string. Every string is still drawn, with a
pennant, on the clearest of some 600 routes.

Two strings may also lie together, within 0.5 mm for more than 15 mm. That happens where many fan out
from one long note, as with `c4:12` and then 36 of `c4`, or where dozens of half beats all agree.

## What is proved
`stet prove` shows that these hold for every tune, provided that the run finishes.
- **Harmony.** Two notes agree exactly when their interval is a consonance of just intonation, give
  or take octaves. Each interval scores as above.
- **Delays.** They keep to the limits above, and no others within those limits score more. Of those
  that tie, the earliest win. Neither the tempo nor the title has a part in choosing them.
- **One valley.** The picture, the sound and the summary all start from those delays, with as many
  ridges as you asked for. The sound and the summary get the tempo that you asked for.
- **Echoes.** Each ridge repeats every note once, late by exactly its delay.
- **Rests.** A rest scores nothing, and no note of its ridge sounds or agrees with another during it.
- **Strings.** The list of strings to hang has one for each two notes that are on different ridges,
  overlap and agree, and no others. The step that draws pennants runs once for each string on that
  list. That it leaves any on the paper is only tested.
- **The cow.** The steps that draw her and the last echo's rings each run once, for the same spot.
  That the spot is under the last note is only tested.
- **Titles.** Nothing is saved if the title is refused. An accepted title is handed to the drawing, and
  not to the sound or the summary.
- **The summary.** The step that prints it runs once if anything was saved or printed, even if a later
  save fails, and otherwise not at all.
- **Rounding.** The formula for a cliff's distance gives the nearest meter, with halves rounded up.
  The one for a time in the sound gives the nearest sample.

## What is only tested
The proofs don't cover what goes in or what comes out. Reading your notes, tidying their rests, picking
a tune from a seed and deciding which titles to accept are only tested. So is all that ends up in the
SVG, the WAV and the summary, even that every string is drawn and every note is played.

`stet test` checks these on generated and extreme tunes.
- The tune can be read back from every ridge, and each ridge is shifted by its delay.
- A ridge's passes are level, at one height 2 mm or more below its summits, and free of its brushwork.
- Each melody is solid ink, at least 0.6 mm wide, from its first note to its last.
- Each string is drawn once, between its notes' summits. Each shows a whole pennant, and
  no pennant is off a string.
- Strings and their pennants stay above the ridge that has their pole, and above nearer ones.
- Pennants are whole, start 4 mm apart, keep 2 mm from every melody, touch no other string or
  pennant, and fill the room that there is. A string with no room has just one, which may be closer
  to a string, and as close as 0.75 mm to a melody. The right ones are black.
- Strings, knots and poles keep the distances above. Where two summits are under 3.2 mm apart, strings
  are only tested to keep two fifths of that gap from them.
- The slopes' ink stops 1 mm short of every pennant, fir and building, and of every string but within
  1.5 mm of a melody.
- No slope and nothing in the sky shows through a nearer ridge, the meadow, the cow or a pennant.
- A flank that goes into the mist around the cow doesn't come out again.
- The cow and the rings are under the last note, and there are as many dancers as the strings call for.
- The village stays 2 mm clear of the player, the dancers and the cow.
- A title can be read back whole, with each character in its own 7 mm cell and 3 mm of clear paper
  around it. Any two characters differ somewhere by more than 1 mm.
- Under a title, the melodies, strings, pennants, sun and clouds keep their shapes, and the meadow and
  all that stands on it are the same.
- At any tempo, each note is heard within a millisecond of its time, and the sound is wholly silent
  from 0.06 seconds after a note until the next.
- All ink is inside the margins, and nine tenths of the paper stay white.

On chosen tunes, it checks that the brush swells and dries, that the player is tiny and the horn long,
and that the village varies. A tune gives the same picture at any tempo, and a seed the same tune. For
seeds 1 to 20, the slow call and some crowded tunes, no two strings run within 0.5 mm of each other for
more than 15 mm. All four distances hold in full for seeds 1 to 200 and the slow call.

`stet test --scripts` also runs the built program, and reads its files with none of the program's code.
- test/read_picture.py finds only strokes for one black pen, and reads back the tune and its strings. In
  some valleys it also measures the melodies' width, and the clear paper around strings and pennants.
- test/read_strings.py measures the four distances, how long strings lie together, and the time that the
  most crowded valleys take.
- test/read_title.py measures titles, and the clear paper around them and the village.
- test/read_sound.py hears each note at its pitch and its time.
- test/two_outputs.py checks that the sound never replaces or joins the picture, through names, links,
  redirections and pipes, and that the whole summary comes before any error.
- test/run.sh checks the exit codes of a good tune, a wrong note and a clash of outputs.

## What is checked on every run
The program checks that a tune keeps to its limits, with each rest between two notes, that a title has
1 to 40 characters that the pen can letter, and that the sound never clips.
