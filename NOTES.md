# Notes

## Open questions
- Where a fan of strings crosses a row of half beats on one pitch, keeping 1.5 mm from the summits can
  send two through the same gap. With `c4:7`, 47 of `c4:0.5` and `--ridges 3`, they lie together for
  100 mm. I put the summits first, since fans may lie together. Would you rather have them parted?

## Rules that must always hold
1. I can read my tune from every ridge: one summit for each note, as high as its pitch and as wide
   as its length, half beats included, and a level pass as wide as each rest. No nearer slope covers
   them. However many strings there are, the melody is an unbroken line of ink at least 0.6 mm wide.
2. No other delays that the valley allows would sound better, at any tempo, and each ridge is shifted
   sideways by exactly its delay.
3. A string of pennants hangs wherever two overlapping notes agree, and nowhere else. Each has at
   least one whole pennant.
4. One black pen can draw it all: only strokes, all on the paper, which stays mostly white.
5. No line shows through a nearer slope.
6. There is one cow, and the last echo arrives above her.
7. The same tune always gives the same valley, and the same seed the same tune.
8. No pennant is lost in another pennant or in a slope's ink.
9. A rest is silence on every ridge: it has no summit, no string, no score and no sound.
10. I can read my whole title on the sheet, and no two characters look the same, not even O and 0.
11. A title never changes the echoes or the sound.
12. Whenever I get a picture, I'm told its tune.
13. I can see each string on the paper, and tell which two notes it joins. README.md says which
    valleys are too crowded for that.

## Other rules
- The nearest ridge stands for the horn. It answers at once, and the two or three behind it are the
  late echoes.
- A long note gets pennants with its own echo, and unisons count as agreeing.
- A string flies over a ridge that it skips, and is drawn whole.
- The score alone picks among the allowed delays, even if the winner has no pennants, as with
  `c5 c5 d5 f5 --ridges 3`. The allowed gaps are two fifths to two thirds of the tune.
- A length is 0.5 to 48, as digits with or without `.5`. Any other is refused, even on a rest that
  would be dropped.
- Neighboring rests are joined, and those at either end are dropped. Every other rule goes by the tune
  that's left, so `c4 r:0.5 r:0.5 e4` has only whole lengths. Rests alone are refused.
- A tune has at most 48 beats, or 32 if it has a half length, and at most 48 notes and rests. One
  that passes both limits is refused for its beats.
- Delays are whole if every length is, and otherwise go by half beats.
- A ridge's passes are all at one height, at least 2 mm below its lowest summit, and none of that
  ridge's brushwork is under them.
- Of delays that score the same, the earliest win: the first echo decides, then the second, and so on.
- Every two ridges count alike in the score, however faint they sound.
- Apart from a melody's width and the clear paper around a title, distances are between the centers
  of pen lines, and those from a melody are from its skyline.
- A string's pennants start at least 4 mm apart, measured along it. Each keeps 2 mm from every melody,
  and touches no other pennant, no other string and no pole. They hang wherever there's such room,
  and none is drawn in part. Which are black is counted over those that are drawn, from the top.
- A string with no such place shows just one pennant, which is excused from those distances but stays
  above the ridge that has its pole. It keeps off other pennants first, then 0.75 mm from every melody,
  then off strings.
- A pennant that would touch another, or come within 0.75 mm of a melody, is made smaller until it
  doesn't, but its hem is never under 0.75 mm.
- A string is tied 4 mm up its pole, or as much higher as lifts it clear of that ridge's other peaks.
  It's tied lower, but at least 2 mm up, where that keeps the pole's tip and its knots 1.5 mm from every
  other ridge's melody.
- A string takes a detour only to keep README.md's distances or to part from another string. It never
  rises above its summit or sags below its knot.
- Where no path keeps every rule, a string keeps off summits first, then melodies, then other strings.
  If it can't keep one distance, it still keeps the others, and comes as near to that one as it can.
- Strings are moved apart where they can be, and keep their summits. For seeds 1 to 20 and README.md's
  slow call, no two run within 0.5 mm of each other for more than 15 mm.
- The slopes' ink stops 1 mm short of every string and every pennant. Within 1.5 mm of its ridge's
  melody it runs on across a string, but not across a pennant. Nothing hides a melody or a string.
- The slopes' ink stops 1 mm short of the firs and buildings. The meadow's edge still runs up to them.
- A flank that goes into the mist around the cow doesn't come out again.
- A seed only picks the notes, so it can't be given along with them. The brushwork comes from the tune.
- Note names, and the `r` of a rest, can be in either case.
- There is one dancer for every two strings, rounded up, and at most 13.
- The tune picks the number of chalets, two to seven, and where they and the church stand, clear of the player, the
  dancers and the cow.
- The horn is in F. The tempo is 40 to 240 beats a minute, or 200 if none is given, and changes no
  pitch, no delay and nothing in the picture.
- Each note starts within a millisecond of its time, and dies away within 0.06 seconds of its end,
  even into a rest. Otherwise the sound is wholly silent, and it never clips.
- Only with `--tempo`, even `--tempo 200`, the summary gives each cliff's distance: its delay times
  10,200, divided by the tempo, to the nearest meter, with halves rounded up.
- Only plain spaces are dropped from a title's ends, so a tab is refused. An umlaut may be typed as a
  vowel and a combining diaeresis, and is still one character.
- The argument after `--title` is the title, even if it starts with a dash.
- A zero has a slash, and only a comma goes below the baseline.
- The 3 mm of clear paper go around the whole line of lettering, so nothing pokes up between its words.
- The sun with its clouds, and the ridges with their strings and pennants, move straight down, only as
  far as that clear paper needs, and keep their shapes. The ridges move by 14 mm at most. A title
  moves nothing else.
- Every refusal exits with 2 and saves nothing.
- If `--wav` names the file or stream that the picture is saved or printed to, the picture is kept
  and the command fails.
- The SVG's groups are named (`melody-1`, `slope-1`, `strings`, `pennants`, `cow` and so on), so that a
  plotter can draw them one at a time.
- A melody's width lies evenly on both sides of its skyline, which is the first stroke of its group.
