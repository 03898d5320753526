# Notes

## Open questions
- **May strings be moved apart?** Those that fan out from a long note to several short ones can lie
  side by side and look as heavy as a melody, as with `g3:20 c6 g3 c3 g3 c3 g5 g3 c6:20`. Here they
  keep their paths, so most of them have just one pennant.

## Rules that must always hold
1. I can read my tune from every ridge: one summit for each note, as high as its pitch and as wide
   as its length, and no nearer slope covers it. However many strings there are, the melody is an
   unbroken line of ink at least 0.6 mm wide.
2. No other delays that the valley allows would sound better, and each ridge is shifted sideways by
   exactly its delay.
3. A string of pennants hangs wherever two overlapping notes agree, and nowhere else. Each has at
   least one whole pennant.
4. One black pen can draw it all: only strokes, all on the paper, which stays mostly white.
5. No line shows through a nearer slope.
6. There is one cow, and the last echo arrives above her.
7. The same tune always gives the same valley, and the same seed the same tune.
8. No pennant is lost in another pennant or in a slope's ink.

## Other rules
- The nearest ridge stands for the horn. It answers at once, and the two or three behind it are the
  late echoes.
- A long note gets pennants with its own echo, and unisons count as agreeing.
- A string flies over a ridge that it skips, and is drawn whole.
- The score alone picks among the allowed delays, even if the winner has no pennants, as with
  `c5 c5 d5 f5 --ridges 3`. The allowed gaps are two fifths to two thirds of the tune.
- A tune has 48 beats at most, and there's no other limit on its notes.
- Of delays that score the same, the earliest win: the first echo decides, then the second, and so on.
- Every two ridges count alike in the score, however faint they sound.
- Apart from a melody's width, distances are between the centers of pen lines, and those from a
  melody are from its skyline.
- A string's pennants start at least 4 mm apart, measured along it. Each keeps 2 mm from every melody,
  and touches no other pennant, no other string and no pole. They hang wherever there's such room,
  and none is drawn in part. Which are black is counted over those that are drawn, from the top.
- A string with no such place shows just one pennant, which is excused from those distances but stays
  above the ridge that has its pole. It keeps off other pennants first, then melodies, then strings.
- Where a few short strings from one summit can't each hold a pennant clear of the others, theirs are
  made smaller until they can.
- A string is tied 4 mm up its pole, or as much higher as lifts it clear of that ridge's other peaks.
- The slopes' ink stops 1 mm short of every string and every pennant. Within 1.5 mm of its ridge's
  melody it runs on across a string, but not across a pennant. Nothing hides a melody or a string.
- A flank that goes into the mist around the cow doesn't come out again.
- A seed only picks the notes, so it can't be given along with them. The brushwork comes from the tune.
- Note names can be in either case. There are no rests.
- There is one dancer for every two strings, rounded up, and at most 13.
- The horn is in F, and a beat lasts 0.3 seconds.
- If `--wav` names the file or stream that the picture is saved or printed to, the picture is kept
  and the command fails.
- The SVG's groups are named (`melody-1`, `slope-1`, `strings`, `pennants`, `cow` and so on), so that a
  plotter can draw them one at a time.
- A melody's width lies evenly on both sides of its skyline, which is the first stroke of its group.
