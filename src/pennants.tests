import random
import ./compose
import ./echoes { RidgeCount }
import ./geometry { Stroke }
import ./ink { Tracing, comes_within, dots, encloses, melodies_of, strokes_among, strokes_of }
import ./picture
import ./title { Title }
import ./tune { Note, Pitch, Tune }
import ./tunes

// A pennant that nothing hides is one stroke, from its string out to a tip and back.
fn is_whole_pennant(stroke: Stroke, strings: [Stroke]) -> Bool {
  stroke.size == 3
    and strings.any(
      line => comes_within(line, stroke[0], 1e-6) and comes_within(line, stroke[2], 1e-6)
    )
}

// Reads a pennant as # if it's black, as . if it's white, and otherwise as ?.
fn color_of(pennant: Stroke, strokes: [Stroke]) -> Text {
  area = (pennant[1] - pennant[0]).cross(pennant[2] - pennant[0]).abs() / 2.0
  filling =
    strokes.filter(stroke => stroke != pennant and encloses(pennant, stroke[0].mix(stroke[1], 0.5)))
  inked = filling.sum(stroke => geometry.length_of(stroke)) * sheet.pen_width
  if inked >= area { "#" } else if inked == 0.0 { "." } else { "?" }
}

// Every second pennant is black for a third or a sixth, and every fourth for a fourth or a fifth.
// They're counted from the top over those that are drawn, whatever was left out between them.
fn expect_colors(valley: Valley, page: Sheet) {
  strings = strokes_of(page, "strings")
  strokes = strokes_of(page, "pennants")
  for i, meeting in valley.meetings() {
    row = strokes
      .filter(stroke => is_whole_pennant(stroke, strings[i..=i]))
      .sorted_by(pennant => distance_along(strings[i], pennant[0]))
      .map(pennant => color_of(pennant, strokes))
      .join("")
    pattern = match harmony.chord(meeting.near.pitch, meeting.far.pitch) {
      :third_or_sixth => "#."
      :fourth_or_fifth => "#..."
      :unison_or_octave => "."
      :clash => panic("notes that clash don't meet")
    }

    expect row == pattern.repeat(row.size)[..row.size]
  }
}

// A valley in which only these two notes could meet. With a note between them that agrees with
// neither, their string skips a ridge.
fn valley_of_two(first: Pitch, second: Pitch, skips_ridge: Bool) -> Valley {
  pitches: List<Pitch> = if skips_ridge { [first, 11, second] } else { [first, second] }
  tune = Tune { notes: pitches.map(pitch => Note { pitch, halves: 2 }) }
  Valley { tune, delays: if skips_ridge { [0, 2, 4] } else { [0, 2, 6] } }
}

test "any two notes get a string in their chord's colors, or nothing if they clash" {
  skips_ridge = each(false, true)
  pitches: List<Pitch> = [2, 3, 4, 5, 6, 7, 8, 9, 10, 12, 13, 14, 15, 16]
  for first in pitches {
    for second in pitches {
      valley = valley_of_two(first, second, skips_ridge)
      var rng = random.new(0), page = Sheet.new()
      _ = draw(edit page, valley, List.filled_by(3, ridge => Skyline.of(edit rng, valley, ridge)))
      if harmony.chord(first, second) is :clash {
        expect strokes_among(page, ["strings", "poles", "pennants"]).is_empty()
        continue
      }

      strings = strokes_of(page, "strings")
      expect strings.size == 1 and valley.meetings().size == 1
      expect_colors(valley, page)

      // A string is short only when it runs from a low note down to a high one.
      count = strokes_of(page, "pennants").count(stroke => is_whole_pennant(stroke, strings))
      expect count >= if first < second { 1 } else { 8 }
    }
  }
}

// Each stroke stays within a pennant's length of a string. `expect_spaced_out` says where it
// starts.
fn expect_only_on_strings(page: Sheet) {
  strings = strokes_of(page, "strings")
  for stroke in strokes_of(page, "pennants") {
    expect strings.any(line => stroke.all(point => comes_within(line, point, 4.5)))
  }
}

// Neither a slope nor a later pennant shows through a pennant.
fn expect_opaque(page: Sheet) {
  strings = strokes_of(page, "strings")
  var behind = dots(strokes_among(page, ["slope", "sky"]))
  for stroke in reverse strokes_of(page, "pennants") {
    if is_whole_pennant(stroke, strings) {
      expect behind.first_where(
        point => (point.x - stroke[1].x).abs() < 5.0 and encloses(stroke, point)
      ) is none
    }

    behind.append(dots([stroke]))
  }
}

fn expect_none_bare(page: Sheet) {
  strokes = strokes_of(page, "pennants")
  for line in strokes_of(page, "strings") {
    expect strokes.any(stroke => is_whole_pennant(stroke, [line]))
  }
}

// Every pennant keeps 0.75 mm from every melody, even if it's excused from the 2 mm.
fn expect_off_melodies(page: Sheet, reach: F64 = 0.75) {
  melodies = Tracing(melodies_of(page))
  for stroke in strokes_of(page, "pennants") {
    expect not melodies.nears([stroke[0], stroke[1], stroke[stroke.size - 1]], reach)
  }
}

// A string comes from behind the ridge that has its pole. So neither it nor a pennant that's sewn
// to it may be drawn on that ridge, or on a nearer one.
fn expect_above_nearer_ridges(valley: Valley, page: Sheet) {
  strings = strokes_of(page, "strings")
  strokes = strokes_of(page, "pennants")
  melodies = melodies_of(page)
  for i, meeting in valley.meetings() {
    sewn = strokes.filter(stroke => comes_within(strings[i], stroke[0], 1e-6))
    points = dots(sewn + [strings[i]])
    for melody in melodies[..meeting.near.ridge + 1] {
      expect points.first_where(
        point => melody[0].x <= point.x <= melody[melody.size - 1].x
          and point.y <= geometry.height_at(melody, point.x)
      ) is none
    }
  }
}

// How far along a line a point of it lies.
fn distance_along(line: [Point], point: Point) -> F64 {
  for i in 1..line.size {
    if comes_within(line[i - 1..=i], point, 1e-6) { return geometry.length_of(line[..i] + [point]) }
  }

  panic("the point is off the line")
}

// What a pennant has to keep away from.
data Neighbors { melodies: Tracing, strings: Tracing, pennants: Tracing }

// Whether a pennant on a string is 2 mm from every melody, and touches no other string and no
// pennant but `itself`, all with some millimeters to `spare`.
fn Neighbors.allow(self, pennant: [Point], string: Size, itself: Size?, spare: F64) -> Bool {
  not @melodies.nears(pennant, 2.0 + spare)
    and not @strings.nears(pennant, sheet.pen_width + spare, string)
    and not @pennants.nears(pennant, sheet.pen_width + spare, itself)
}

fn expect_spaced_out(page: Sheet) {
  strings = strokes_of(page, "strings")
  strokes = strokes_of(page, "pennants")
  pennants = strokes.filter(stroke => is_whole_pennant(stroke, strings))
  poles = Tracing(strokes_of(page, "poles"))
  neighbors = Neighbors {
    melodies: Tracing(melodies_of(page)),
    strings: Tracing(strings),
    pennants: Tracing(pennants.map(pennant => pennant + [pennant[0]])),
  }

  // None is drawn in part: any other stroke fills a whole pennant, from its hem to its tip.
  for stroke in strokes {
    expect pennants.any(
      pennant => pennant[1] == stroke[1]
        and (pennant == stroke or comes_within([pennant[0], pennant[2]], stroke[0], 1e-6))
    )
  }

  // Not even an excused pennant is lost in another.
  for index, pennant in pennants {
    expect not neighbors.pennants.nears(pennant, sheet.pen_width, index)
  }

  for string, line in strings {
    sewn = List.filled_by(pennants.size, i => i).filter(i => is_whole_pennant(pennants[i], [line]))
    starts = sewn.map(i => distance_along(line, pennants[i][0])).sorted_by(at => at)
    for i in 1..starts.size { expect starts[i] - starts[i - 1] >= 4.0 }

    is_excused = sewn.any(i => not neighbors.allow(pennants[i], string, i, 0.0))
    expect not is_excused or sewn.size == 1

    // No roomy place was passed over, either for the excused pennant or for one more.
    first = pennants[sewn[0]]
    size = distance_along(line, first[2]) - distance_along(line, first[0])
    var at = 0.0
    while at + size < geometry.length_of(line) - 0.3 {
      other = spacing.pennant_at(line, at, size)
      if is_excused {
        expect not neighbors.allow(other, string, sewn[0], 0.4)
      } else if starts.all(start => (start - at).abs() > 4.4) {
        expect not neighbors.allow(other, string, none, 0.4) or poles.nears(other, 0.65)
      }

      at += 0.7
    }
  }
}

// The slopes' ink stops 1 mm short of every string, unless it's within 1.5 mm of a melody. It
// stops short of a pennant even there, or an excused one could be lost in it.
fn expect_clear_of_slopes(page: Sheet) {
  strings = Tracing(strokes_of(page, "strings"))
  pennants = Tracing(strokes_of(page, "pennants").map(stroke => stroke + [stroke[0]]))
  melodies = Tracing(melodies_of(page))
  for point in dots(strokes_among(page, ["slope"])) {
    expect not pennants.comes_within(point, 1.0)
    expect not strings.comes_within(point, 1.0) or melodies.comes_within(point, 1.5)
  }
}

// A pole's tip and its knots keep 1.5 mm from every melody but the one that it stands on.
fn expect_poles_clear(page: Sheet) {
  knots = strokes_of(page, "strings").map(line => line[line.size - 1])
  for pole in strokes_of(page, "poles") {
    others = melodies_of(page).filter(melody => not melody.has(pole[0]))
    for point in knots.filter(knot => comes_within(pole, knot, 1e-6)) + [pole[1]] {
      expect not others.any(melody => comes_within(melody, point, 1.5))
    }
  }
}

fn summits_of(melody: [Point]) -> List<Point> {
  List
    .filled_by(melody.size - 2, i => i + 1)
    .filter(i => melody[i].y > max(melody[i - 1].y, melody[i + 1].y))
    .map(i => melody[i])
}

// The least distance from one note's summit to the next.
fn narrowest_gap(page: Sheet) -> F64 {
  summits = summits_of(melodies_of(page)[0])
  var gap = F64.infinity()
  for i in 1..summits.size { gap = min(gap, (summits[i] - summits[i - 1]).length()) }
  gap
}

// A string keeps `reach` from every summit but the one where it starts and the one under its pole.
fn expect_off_summits(page: Sheet, reach: F64) {
  summits = melodies_of(page).flat_map(melody => summits_of(melody))
  poles = strokes_of(page, "poles")
  for line in strokes_of(page, "strings") {
    [pole] =
      poles.filter(pole => comes_within(pole, line[line.size - 1], 1e-6)) else panic("not one pole")
    expect summits.first_where(
      summit => summit != line[0] and summit != pole[0] and comes_within(line, summit, reach)
    ) is none
  }
}

// At least half of each string is 1 mm or more from every melody. It's measured in pieces of 0.1 mm
// or less.
fn expect_seen(page: Sheet) {
  melodies = Tracing(melodies_of(page))
  for line in strokes_of(page, "strings") {
    points = dots([line])
    var seen = 0.0
    for i in 1..points.size {
      middles = [0.1, 0.3, 0.5, 0.7, 0.9].map(along => points[i - 1].mix(points[i], along))
      clear = middles.count(middle => not melodies.comes_within(middle, 1.0))
      seen += (points[i] - points[i - 1]).length() * F64(clear) / 5.0
    }

    expect seen >= 0.5 * geometry.length_of(line)
  }
}

fn expect_rules(tune: Tune, ridges: RidgeCount, name: Title? = none) {
  valley = Valley.best_for(tune, ridges)
  page = picture.draw(valley, name)
  expect_above_nearer_ridges(valley, page)
  expect_only_on_strings(page)
  expect_none_bare(page)
  expect_opaque(page)
  expect_off_melodies(page)
  expect_spaced_out(page)
  expect_colors(valley, page)
  expect_clear_of_slopes(page)
  expect_poles_clear(page)
  expect_seen(page)

  // Where summits leave no room for a string between them, it still passes near the middle.
  gap = narrowest_gap(page)
  expect_off_summits(page, if gap >= 3.2 { 1.5 } else { 0.4 * gap })
}

test "pennants hang on every string and nowhere else, off the skylines, and hide what's behind them" (
  tune: Tune,
  ridges: RidgeCount,
) {
  expect_rules(tune, ridges)
}

test "they do so for any whole tune" (notes: tunes.WholeNotes, ridges: RidgeCount) {
  expect_rules(tunes.in_whole_beats(notes), ridges)
}

test "strings and pennants keep their rules for the first seeds" {
  expect_rules(tunes.from_first_seeds(), each(3, 4))
}

test "strings and pennants keep their rules for a slow call and a quick one" {
  expect_rules(tunes.slow_or_quick_call(), each(3, 4))
}

test "strings and pennants keep their rules for tunes that are crowded with strings" {
  expect_rules(tunes.crowded_with_strings(), each(3, 4))
}

test "strings and pennants keep their rules for extreme tunes in whole beats" {
  expect_rules(tunes.extreme_in_whole_beats(), each(3, 4))
}

test "strings and pennants keep their rules for extreme tunes in half beats" {
  expect_rules(tunes.extreme_in_half_beats(), each(3, 4))
}

test "strings and pennants keep their rules for tunes with rests" {
  expect_rules(tunes.with_rests(), each(3, 4))
}

test "and on ridges that a title has moved down" {
  expect_rules(tunes.reaching_a_long_title(), each(3, 4), tunes.widest_title())
}

type LongNote = Int where 1 <= it <= 22

// A long note's summit is far to one side of the short notes that meet it, so its strings slant
// across their neighbors.
test "and for tunes with short notes between long ones" (
  pitches: (Pitch, Pitch, Pitch, Pitch, Pitch),
  lengths: (LongNote, LongNote),
  ridges: RidgeCount,
) {
  notes: List<Note> = [
    Note { pitch: pitches.0, halves: 2 * lengths.0 },
    Note { pitch: pitches.1, halves: 2 },
    Note { pitch: pitches.2, halves: 2 },
    Note { pitch: pitches.3, halves: 2 },
    Note { pitch: pitches.4, halves: 2 * lengths.1 },
  ]
  expect_rules(Tune { notes }, ridges)
}

type Lead = Int where 25 <= it <= 33
type HighPitch = Int where 12 <= it <= 16

// A long, low note's summit is just above the nearer ridge's high ones, so its strings are short.
test "and for a few high notes between long, low ones" (lead: Lead, high: [HighPitch; 5]) {
  quick = high.map(pitch => Note { pitch, halves: 2 })
  notes =
    [Note { pitch: 2, halves: 2 * lead }] + quick + [Note { pitch: 2, halves: 2 * (43 - lead) }]
  expect_rules(Tune { notes }, 4)
}

type HalfLead = Int where 20 <= it <= 44
type Flourish = List<HighPitch> where 1 <= it.size <= 12

// Half beats are the narrowest notes, so their strings are the closest together.
test "and for a flourish of half beats between long, low notes" (lead: HalfLead, high: Flourish) {
  quick = high.map(pitch => Note { pitch, halves: 1 })
  last = Note { pitch: 2, halves: 64 - lead - high.size }
  expect_rules(Tune { notes: [Note { pitch: 2, halves: lead }] + quick + [last] }, 4)
}

type Rest = Int where 1 <= it <= 16
type Few = Int where 1 <= it <= 8

// With so wide a range, one ridge's passes are only just above the summits of the ridge before it.
test "and for tunes whose highest note lies under an echo's rest" (
  lengths: (Few, Few, Few, Few),
  rest: Rest,
  middle: Pitch,
  ridges: RidgeCount,
) {
  notes: List<Note> = [
    Note { pitch: 16, halves: 2 * lengths.0 },
    Note { pitch: none, halves: 2 * rest },
    Note { pitch: 2, halves: 2 * lengths.1 },
    Note { pitch: middle, halves: 2 * lengths.2 },
    Note { pitch: 16, halves: 2 * lengths.3 },
  ]
  expect_rules(Tune { notes }, ridges)
}

test "a string that runs close behind another still shows a whole pennant" {
  tune = tune.parse(each("c3 e5:2 c5:14 c6:14", "e5:6 g4 g5:6", "c6:9 g4 g3 c5:10 c5:2 c4:2"))
  expect_rules(tune, 4)
}

test "the first seeds' valleys are roomy enough to keep even an excused pennant 1 mm from a melody" {
  expect_off_melodies(picture.draw(Valley.best_for(tunes.from_first_seeds(), 4)), 1.0)
}

test "no pennant lies across the steep side of a short, high note" {
  expect_rules(compose.from_seed(494), 3)
}

test "a string to a low summit doesn't show through the high peak beside it" {
  expect_rules(tune.parse("c3 g3:8 e5 g3"), 4)
}

test "strings and pennants don't run through the hatching of a few wide notes" {
  expect_rules(tune.parse("g4 c5 e5"), 4)
}

test "in a fan of strings with no room, each excused pennant finds a place of its own" {
  (notes, ridges): (Str, RidgeCount) = each(
    ("c3:14 c6 c3:27 c6 c3 c6 e5 c3 c6", 4),
    ("c4 c3:30 g3 c6 c6 g5 c3:13", 4),
    ("g3:28 g5 c6 c6 g5 b5 e4 g3:14", 4),
    ("c3:32 c6 c6 c6 c6 c6 c3 c3:10", 4),
    ("c3:30 g5 g5 g5 g5 g5 c3:13", 4),
    ("c6 c3 c3:27 c3 c3 c3 c6 c3:11", 4),
    ("c3:21 c6:20 c6 c6 c6 c3 c6 c6 c6", 4),
    ("c3:21 c3 c3 c3 c3 c6:5 c6 c3 c3:16", 3),
    ("c6 c3:29 c3 c3 c3 c6 c3 c6 c3 c3 c3 c6 c6 c3 c3 c3 c6 c6 c6 c3", 4),
  )
  expect_rules(tune.parse(notes), ridges)
}

// No string is within 0.5 mm of another for more than 15 mm, even in several stretches.
fn expect_parted(tune: Tune, ridges: RidgeCount) {
  strings = strokes_of(picture.draw(Valley.best_for(tune, ridges)), "strings")
  traced = strings.map(line => Tracing([line]))
  for i, line in strings {
    points = dots([line])
    for j, other in traced {
      var beside = 0.0
      for k in 1..points.size {
        if other.comes_within(points[k], 0.5) { beside += (points[k] - points[k - 1]).length() }
      }

      expect i == j or beside <= 15.0
    }
  }
}

test "no two strings of the first 20 seeds run together" {
  expect_parted(compose.from_seed(each(1..=20)), each(3, 4))
}

test "nor do those of a real call, or of a fan from a long note" {
  expect_parted(tune.parse(each(tunes.slow_call, "g3:20 c6 g3 c3 g3 c3 g5 g3 c6:20")), each(3, 4))
}

test "nor those of the crowded tunes" { expect_parted(tunes.crowded_with_strings(), 4) }

test "an excused pennant keeps 0.75 mm from the melodies, in a valley with few strings" {
  tune = tune.parse(each("c6:6 c3:4 r:12 c6:7 r:2 c6:8", compose.from_seed(236).text()))
  expect_rules(tune, 4)
}

test "a pole stops short of the pass above it" { expect_rules(tune.parse("g5 r:3 c6"), 4) }

test "a string doesn't run through the summit of a note that clashes" {
  expect_distances(tune.parse("e5 c4 bb4:2 bb5:2 b5"), 3)
  expect_distances(compose.from_seed(1972), 4)
}

// All the distances are kept in full, however narrow the notes are.
fn expect_distances(tune: Tune, ridges: RidgeCount) {
  page = picture.draw(Valley.best_for(tune, ridges))
  expect_off_summits(page, 1.5)
  expect_poles_clear(page)
  expect_seen(page)
  expect_off_melodies(page)
}

test "strings, poles and pennants keep their distances for the first 200 seeds" {
  set_time_limit(240s)
  expect_distances(compose.from_seed(each(1..=200)), each(3, 4))
}

test "and for any other seed" (seed: Int, ridges: RidgeCount) {
  expect_distances(compose.from_seed(seed), ridges)
}

test "and for a slow call, a quick one, and a string beside its own ridge's summits" {
  notes = each(
    tunes.slow_call,
    tunes.quick_call,
    "b5:0.5 bb4:0.5 c5:0.5 c6:0.5 g5:0.5 g3:0.5 c6:0.5 g5:10 g4:0.5 c3:0.5",
  )
  expect_distances(tune.parse(notes), each(3, 4))
}

test "a string isn't lost in the line of a melody" {
  notes = each(
    "c4:2 c4 r:8 c4:4 c6:6",
    "c6:8 r c4 c4:4 c6:4",
    compose.from_seed(each(108, 324, 951)).text(),
  )
  expect_distances(tune.parse(notes), 4)
}
