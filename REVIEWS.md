# Reviews

## 2027-01-07, at 3463cc5

### What I tried
- 1,500 random tunes, each with and without a random title, measuring the saved pictures: the title's
  clear paper, the sun and clouds staying whole, ink around the village, strings and pennants, and
  lines behind ridges. Without a title, each matched d77f392 but for the ink by the village.
- About 4,100 more: 1,000 seeds, and many crowded fans from one long note, looking for pennants that
  overlap. On 200 others I read back the tune, the strings and the sound's timing, at tempos 40 to 240.
- Odd titles (empty, `--help`, control characters, combining marks, bytes that aren't UTF-8), odd
  lengths and extreme seeds.
- Saving through links, pipes and a terminal, to a full device, a closed output and a missing folder,
  and from four runs at once. The longest sound took a second.

Nothing panicked, and I found no fault in titles, the sound or saving. There's one bug, a minor one.

### Bug: a string can be lost in a melody's heavy line
**Input:** `c4:2 c4 r:8 c4:4 c6:6`. Places are in millimeters from the sheet's top left.

**Right answer:** a string that can be seen, from the second ridge's `c4:4` at (201.6, 151) to the pole
on the nearest ridge's `c6:6` at (178.8, 162.3). SPEC.md says that a string hangs between notes that
agree, NOTES.md that nothing hides a string, and README.md that you can follow them.

**What it did:** the stroke is in the SVG, but for 21.5 of its 26 mm it runs in or against the ink of
the second ridge's melody, so on paper it's just part of the skyline. All that shows is a stub with one
pennant, under the level pass. So the rest seems to have the pennant (against rule 9), and the note none.

It also happens with `c6:8 r c4 c4:4 c6:4`, where 11.7 of the 12.1 mm from (309.5, 55.5) are lost, and
the pennant seems to grow out of the mountain. In 3 of 1,000 seeds (108, 324 and 951), over three fifths
of some string is lost like this.

### Known gaps, for the owner to decide
- **Strings that lie together.** With `c4:24` and then 24 of `c4`, as README.md warns, two run within
  0.5 mm for 24 mm. Seven notes can do it too: `g5:0.5 e4:0.5 g5:0.5 e4:0.5 e4:0.5 g5:0.5 g5:14.5` gives
  16 mm. None of the 1,000 seeds passed 15 mm.
- **An excused pennant can touch a melody,** even in a valley with only ten strings. With
  `c6:6 c3:4 r:12 c6:7 r:2 c6:8`, two do, at (197, 106) and (313, 63).
- **A long title moves the ridges down,** which is NOTES.md's open question. The most that I saw was
  13.9 mm, and no melody or string then came near the village or the cow.

## 2027-01-07, at b25a80b
The code is the same as above, so that bug is still open. I looked where that review didn't.

### What I tried
- About 12,000 tunes and seeds against a model written from README.md: the delays, each string's two
  ends, the summits' heights and the cow's place. I also measured what else a string or a pole touches,
  and looked at a dozen pictures, among them the narrowest notes in front of the heaviest brushwork.
- The pitches in 216 sounds, and whether echoes in unison cancel. They can weaken, but none went silent.
- Options that are repeated, joined, empty or left without a value, 50,000 rests, and a surprise tune
  typed back in from its summary, which gave the same picture and sound.
- A save that's cut short by a size limit or a signal, which left the old file whole, and closed streams.

Nothing panicked, and none of the 12,000 pictures took over 0.2 seconds. There's one new bug, a minor one.

### Bug: a string can seem tied to a note that clashes
**Input:** `e5 c4 bb4:2 bb5:2 b5 --ridges 3`. Places are in millimeters from the sheet's top left.

**Right answer:** a string that plainly joins the farthest ridge's `e5` at (213, 43.3) to the pole on the
nearest ridge's `b5` at (213, 146.3). The middle ridge's `bb5:2` sounds with both and clashes with both, so
it should show no string. SPEC.md says that pennants appear exactly where overlapping notes agree, and
rule 3 "nowhere else". NOTES.md lets a string fly over a ridge that it skips, but not seem tied to it.

**What it did:** the stroke's ends are right, but it runs through the ink of the `bb5`'s very summit, at
(226.2, 90.7). From there down it looks just like any string that's tied to a summit, and has 13 of the
15 pennants. So a sheet with only two strings says that `bb5` and `b5` make a fourth or a fifth.

With `--seed 1972`, the second ridge's `f5` at (194.4, 118.5) seems tied to the nearest ridge's last `c5`
in the same way. In 8 of seeds 1 to 2,000, a string touches the summit of a note that clashes with the
one under its pole. It can also be a neighbor on the string's own ridge: see the `bb4` at (111, 139.4) in
`b5:0.5 bb4:0.5 c5:0.5 c6:0.5 g5:0.5 g3:0.5 c6:0.5 g5:10 g4:0.5 c3:0.5`.

### For the owner to decide
- **A pole can touch the next ridge's melody.** With `g5 r:3 c6`, the pole at (181.9, 161.5) runs into
  the second ridge's pass, and its string crosses the pass just beside it. At a glance, the string ends
  on a rest. No rule gives a pole any clear paper.
- **If the sound can't be saved, there's no summary,** though the picture has been saved. So a surprise
  tune with `--wav` in a missing folder leaves a picture whose notes were never printed.
