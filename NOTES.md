# Notes

## Rules that must always hold
1. I can read my tune from every ridge: one summit for each note, as high as its pitch and as wide
   as its length, half beats included, and a level pass as wide as each rest. No nearer slope covers
   them. However many strings there are, the melody is an unbroken line of ink at least 0.6 mm wide.
2. No other delays that the valley allows would sound better, at any tempo, and each ridge is shifted
   sideways by exactly its delay.
3. A string of pennants hangs wherever two overlapping notes agree, and nowhere else. Each has at
   least one whole pennant.
4. One black pen can draw it all: only strokes, all on the paper, which stays mostly white.
5. No line shows through a nearer slope.
6. There is one cow, and the last echo arrives above her.
7. The same tune always gives the same valley, and the same seed the same tune.
8. No pennant is lost in another pennant or in a slope's ink.
9. A rest is silence on every ridge: it has no summit, no string, no score and no sound.
10. I can read my whole title on the sheet, and no two characters look the same, not even O and 0.
11. A title never changes the echoes or the sound.
12. Whenever I get a picture, I'm told its tune.
13. I can see each string on the paper, and tell which two notes it joins. README.md says which
    valleys are too crowded for that.

## Other rules
These are the ones that neither SPEC.md nor README.md gives.

- **Typing a tune.** Note names, and the `r` of a rest, can be in either case. A wrong length is
  refused even on a rest that would be dropped. So are rests alone, and notes along with a seed. A tune
  with both too many beats and too many notes is refused for its beats.
- **Typing a title.** The argument after `--title` is the title, even if it starts with a dash. Only
  plain spaces are dropped from its ends, so a tab is refused. An umlaut may be typed as a vowel and a
  combining diaeresis, and is still one character.
- **Delays.** The score alone picks them, even if the winner has no pennants, as with
  `c5 c5 d5 f5 --ridges 3`. Every two ridges count alike, however faint they sound. In a tie, the first
  echo decides which are earliest, then the second, and so on.
- **Which notes get a string.** A long note gets one with its own echo. A string flies over a ridge that
  it skips, and nothing hides a string or a melody.
- **A string's route.** A string keeps its two summits, and never rises above the far one or sags below
  its knot. It takes a detour only to keep README.md's distances or to part from another string. Where no
  route does all that, it keeps off summits first, even if two strings of a fan then share a gap, then off
  melodies, and then off other strings. If it can't keep one distance, it still keeps the others, and
  comes as near to that one as it can.
- **A string's knot.** It's tied 4 mm up its pole, or as much higher as lifts the string clear of that
  ridge's other peaks. It's tied lower, but at least 2 mm up, to keep its distance from the next melody.
- **A string's pennants.** Their spacing is measured along the string, and which are black is counted over
  those that are drawn, from the top. Only the one pennant of a string with no room may touch a pole.
  That one keeps off other pennants first, then off melodies, and then off strings. It's made smaller
  until it touches no other pennant and keeps its distance from the melodies, but its hem is never under
  0.75 mm.
- **The village.** It has two to seven chalets and a chapel, which the tune places, as it does the
  brushwork. The meadow's edge runs right up to the firs and buildings. There is one dancer for every two
  strings, rounded up, and at most 13.
- **Lettering.** A zero has a slash, and only a comma goes below the baseline. The clear paper is between
  the edges of pen lines, and goes around the whole title, so nothing pokes up between its words. What
  makes way for it moves straight down, and only as far as it has to, which is 14 mm at most for the
  ridges.
- **The sound.** The horn is in F.
- **Saving.** A refusal saves nothing. If `--wav` names the file or stream that the picture is saved or
  printed to, the picture is kept and the command fails.
- **The SVG's groups** are named (`melody-1`, `slope-1`, `strings`, `pennants`, `cow` and so on), so that a
  plotter can draw them one at a time. A melody's first stroke is its skyline, and its width lies evenly
  on both sides of that.
