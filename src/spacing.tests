import ./compose
import ./echoes { RidgeCount }
import ./ink { Tracing, distance_along, is_whole_pennant, melodies_of, strokes_of }
import ./picture { expect_every_rule }
import ./sheet { Sheet }
import ./tune { Note, Tune }
import ./tunes
import ./valley { Valley }

pub fn expect_none_bare(page: Sheet) {
  strokes = strokes_of(page, "pennants")
  for line in strokes_of(page, "strings") {
    expect strokes.any(stroke => is_whole_pennant(stroke, [line]))
  }
}

// Every pennant keeps 0.75 mm from every melody, even if it's excused from the 2 mm.
pub fn expect_off_melodies(page: Sheet, reach: F64 = 0.75) {
  melodies = Tracing(melodies_of(page))
  for stroke in strokes_of(page, "pennants") {
    expect not melodies.nears([stroke[0], stroke[1], stroke[stroke.size - 1]], reach)
  }
}

// What a pennant has to keep away from.
data Neighbors { melodies: Tracing, strings: Tracing, pennants: Tracing }

// Whether a pennant on a string is 2 mm from every melody, and touches no other string and no
// pennant but `itself`, all with some millimeters to `spare`.
fn Neighbors.allow(self, pennant: [Point], string: Size, itself: Size?, spare: F64) -> Bool {
  not @melodies.nears(pennant, 2.0 + spare)
    and not @strings.nears(pennant, sheet.pen_width + spare, string)
    and not @pennants.nears(pennant, sheet.pen_width + spare, itself)
}

// Pennants start 4 mm apart, keep clear of their neighbors, and fill the room that there is. One
// that doesn't keep clear is excused, and is alone on its string.
pub fn expect_spaced_out(page: Sheet) {
  strings = strokes_of(page, "strings")
  pennants = strokes_of(page, "pennants").filter(stroke => is_whole_pennant(stroke, strings))
  poles = Tracing(strokes_of(page, "poles"))
  neighbors = Neighbors {
    melodies: Tracing(melodies_of(page)),
    strings: Tracing(strings),
    pennants: Tracing(pennants.map(pennant => pennant + [pennant[0]])),
  }

  // Not even an excused pennant is lost in another.
  for index, pennant in pennants {
    expect not neighbors.pennants.nears(pennant, sheet.pen_width, index)
  }

  for string, line in strings {
    sewn = List.filled_by(pennants.size, i => i).filter(i => is_whole_pennant(pennants[i], [line]))
    starts = sewn.map(i => distance_along(line, pennants[i][0])).sorted_by(at => at)
    for i in 1..starts.size { expect starts[i] - starts[i - 1] >= 4.0 }

    is_excused = sewn.any(i => not neighbors.allow(pennants[i], string, i, 0.0))
    expect not is_excused or sewn.size == 1

    // No roomy place was passed over, either for the excused pennant or for one more.
    first = pennants[sewn[0]]
    size = distance_along(line, first[2]) - distance_along(line, first[0])
    var at = 0.0
    while at + size < geometry.length_of(line) - 0.3 {
      other = pennant_at(line, at, size)
      if is_excused {
        expect not neighbors.allow(other, string, sewn[0], 0.4)
      } else if starts.all(start => (start - at).abs() > 4.4) {
        expect not neighbors.allow(other, string, none, 0.4) or poles.nears(other, 0.65)
      }

      at += 0.7
    }
  }
}

type Lead = Int where 25 <= it <= 33
type HighPitch = Int where 12 <= it <= 16

// A long, low note's summit is just above the nearer ridge's high ones, so its strings are short.
test "pennants fit on the short strings of a few high notes between long, low ones" (
  lead: Lead,
  high: [HighPitch; 5],
) {
  quick = high.map(pitch => Note { pitch, halves: 2 })
  notes =
    [Note { pitch: 2, halves: 2 * lead }] + quick + [Note { pitch: 2, halves: 2 * (43 - lead) }]
  expect_every_rule(Tune { notes }, 4)
}

type HalfLead = Int where 20 <= it <= 44
type Flourish = List<HighPitch> where 1 <= it.size <= 12

// Half beats are the narrowest notes, so their strings are the closest together.
test "pennants fit in a flourish of half beats between long, low notes" (
  lead: HalfLead,
  high: Flourish,
) {
  quick = high.map(pitch => Note { pitch, halves: 1 })
  last = Note { pitch: 2, halves: 64 - lead - high.size }
  expect_every_rule(Tune { notes: [Note { pitch: 2, halves: lead }] + quick + [last] }, 4)
}

test "a string that runs close behind another still shows a whole pennant" {
  tune = tune.parse(each("c3 e5:2 c5:14 c6:14", "e5:6 g4 g5:6", "c6:9 g4 g3 c5:10 c5:2 c4:2"))
  expect_every_rule(tune, 4)
}

test "in a fan of strings with no room, each excused pennant finds a place of its own" {
  (notes, ridges): (Str, RidgeCount) = each(
    ("c3:14 c6 c3:27 c6 c3 c6 e5 c3 c6", 4),
    ("c4 c3:30 g3 c6 c6 g5 c3:13", 4),
    ("g3:28 g5 c6 c6 g5 b5 e4 g3:14", 4),
    ("c3:32 c6 c6 c6 c6 c6 c3 c3:10", 4),
    ("c3:30 g5 g5 g5 g5 g5 c3:13", 4),
    ("c6 c3 c3:27 c3 c3 c3 c6 c3:11", 4),
    ("c3:21 c6:20 c6 c6 c6 c3 c6 c6 c6", 4),
    ("c3:21 c3 c3 c3 c3 c6:5 c6 c3 c3:16", 3),
    ("c6 c3:29 c3 c3 c3 c6 c3 c6 c3 c3 c3 c6 c6 c3 c3 c3 c6 c6 c6 c3", 4),
  )
  expect_every_rule(tune.parse(notes), ridges)
}

test "no pennant lies across the steep side of a short, high note" {
  expect_every_rule(compose.from_seed(494), 3)
}

test "an excused pennant keeps 0.75 mm from the melodies, in a valley with few strings" {
  tune = tune.parse(each("c6:6 c3:4 r:12 c6:7 r:2 c6:8", compose.from_seed(236).text()))
  expect_every_rule(tune, 4)
}

test "the first seeds' valleys are roomy enough to keep even an excused pennant 1 mm from a melody" {
  expect_off_melodies(picture.draw(Valley.best_for(tunes.from_first_seeds(), 4)), 1.0)
}

test "a string between a low note and a high one just below it still has a pennant" {
  tune = tune.parse("g4:3 c5 bb4:2 e4:3 g3 e4:2 g4 d5 g5:4 c5:6")
  valley = Valley { tune, delays: [0, 12, 24, 40] }
  page = picture.draw(valley)
  string.expect_tied(valley, page)
  expect_none_bare(page)
}
