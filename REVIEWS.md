# Reviews

## 2027-01-07, at 3463cc5

### What I tried
- 1,500 random tunes, each with and without a random title, measuring the saved pictures: the title's
  clear paper, the sun and clouds staying whole, ink around the village, strings and pennants, and
  lines behind ridges. Without a title, each matched d77f392 but for the ink by the village.
- About 4,100 more: 1,000 seeds, and many crowded fans from one long note, looking for pennants that
  overlap. On 200 others I read back the tune, the strings and the sound's timing, at tempos 40 to 240.
- Odd titles (empty, `--help`, control characters, combining marks, bytes that aren't UTF-8), odd
  lengths and extreme seeds.
- Saving through links, pipes and a terminal, to a full device, a closed output and a missing folder,
  and from four runs at once. The longest sound took a second.

Nothing panicked, and I found no fault in titles, the sound or saving. There's one bug, a minor one.

### Bug: a string can be lost in a melody's heavy line
**Input:** `c4:2 c4 r:8 c4:4 c6:6`. Places are in millimeters from the sheet's top left.

**Right answer:** a string that can be seen, from the second ridge's `c4:4` at (201.6, 151) to the pole
on the nearest ridge's `c6:6` at (178.8, 162.3). SPEC.md says that a string hangs between notes that
agree, NOTES.md that nothing hides a string, and README.md that you can follow them.

**What it did:** the stroke is in the SVG, but for 21.5 of its 26 mm it runs in or against the ink of
the second ridge's melody, so on paper it's just part of the skyline. All that shows is a stub with one
pennant, under the level pass. So the rest seems to have the pennant (against rule 9), and the note none.

It also happens with `c6:8 r c4 c4:4 c6:4`, where 11.7 of the 12.1 mm from (309.5, 55.5) are lost, and
the pennant seems to grow out of the mountain. In 3 of 1,000 seeds (108, 324 and 951), over three fifths
of some string is lost like this.

### Known gaps, for the owner to decide
- **Strings that lie together.** With `c4:24` and then 24 of `c4`, as README.md warns, two run within
  0.5 mm for 24 mm. Seven notes can do it too: `g5:0.5 e4:0.5 g5:0.5 e4:0.5 e4:0.5 g5:0.5 g5:14.5` gives
  16 mm. None of the 1,000 seeds passed 15 mm.
- **An excused pennant can touch a melody,** even in a valley with only ten strings. With
  `c6:6 c3:4 r:12 c6:7 r:2 c6:8`, two do, at (197, 106) and (313, 63).
- **A long title moves the ridges down,** which is NOTES.md's open question. The most that I saw was
  13.9 mm, and no melody or string then came near the village or the cow.
