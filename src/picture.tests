import vectors { vec2 }
import ./compose
import ./echoes { RidgeCount }
import ./geometry { Point }
import ./ink { Tracing, dots, highest_point, strokes_of }
import ./ridge
import ./routing
import ./skyline { Peak, Skyline }
import ./spacing
import ./string
import ./tunes

// Reads a melody as a person would, by its summits, the cols between them and its level passes.
fn expect_readable(valley: Valley, page: Sheet, index: Size) {
  [melody, _border] =
    strokes_of(page, "melody-{index + 1}") else panic("the melody isn't one unbroken line")
  var summits = List<Point>(), cols = [melody[0]] + List<Point>()
  for i in 1..melody.size - 1 {
    if melody[i - 1].y <= melody[i].y and melody[i].y >= melody[i + 1].y { summits.push(melody[i]) }
    if melody[i - 1].y >= melody[i].y and melody[i].y <= melody[i + 1].y { cols.push(melody[i]) }
  }

  cols.push(melody[melody.size - 1])

  notes = valley.tune.notes
  pitches = notes.filter_map(note => note.pitch)
  expect summits.size == pitches.size and cols.size == notes.size + 1
  half = 342.0 / F64(valley.halves())
  expect cols[0].x.is_near(42.0 + half * F64(valley.delays[index]), 1e-6)

  var pass_heights = List<F64>()
  for i, note in notes {
    expect (cols[i + 1].x - cols[i].x).is_near(half * F64(note.halves), 1e-6)
    above = summits.filter(summit => cols[i].x <= summit.x <= cols[i + 1].x)
    if note.is_rest() {
      expect above.is_empty() and summits.all(summit => summit.y >= cols[i].y + 2.0)
      pass_heights.append(
        melody.filter(point => cols[i].x <= point.x <= cols[i + 1].x).map(point => point.y)
      )
      expect dots(strokes_of(page, "slope-{index + 1}"))
        .all(point => not (cols[i].x + 1e-6 < point.x < cols[i + 1].x - 1e-6))
    } else {
      expect above.size == 1 and above[0].y - max(cols[i].y, cols[i + 1].y) > 1.5
    }
  }

  expect pass_heights.all(y => y == pass_heights[0])
  for i, pitch in pitches {
    for j, other in pitches {
      if pitch == other { expect summits[i].y == summits[j].y }
      if pitch > other { expect summits[i].y > summits[j].y + 2.0 }
    }
  }

  // Each harmonic is the same step higher than the last, so that a leap can be told from a step.
  if pitches.find_where(pitch => pitch != pitches[0]) is some(j) {
    step = (summits[j].y - summits[0].y) / F64(pitches[j] - pitches[0])
    for i, pitch in pitches {
      expect (summits[i].y - summits[0].y).is_near(step * F64(pitch - pitches[0]), 1e-6)
    }
  }
}

// A disk 0.6 mm wide can slide along the whole skyline, over every summit and through every col,
// and stay on the melody's ink. None of that ink strays far enough to blur a note.
fn expect_heavy(page: Sheet, index: Size) {
  strokes = strokes_of(page, "melody-{index + 1}")
  inked = Tracing(strokes)
  rim = List.filled_by(10, i => vec2((0.63 * F64(i)).cos(), (0.63 * F64(i)).sin()) * 0.3)
  for center in dots(strokes[..1]) {
    expect rim.all(
      aside => inked.comes_within(center + aside, sheet.pen_width / 2.0)
        and inked.comes_within(center + aside * 0.5, sheet.pen_width / 2.0)
    )
  }

  melody = Tracing(strokes[..1])
  expect dots(strokes).all(point => melody.comes_within(point, sheet.pen_width))
}

// The ridges' whole skylines, at the height where the nearest one's melody was drawn.
fn skylines_on(valley: Valley, page: Sheet) -> List<Skyline> {
  var rng = random.new(seed_of(valley.tune))
  usual = List.filled_by(valley.delays.size, index => Skyline.of(edit rng, valley, index))
  down = vec2(0.0, usual[0].melody()[0].y - strokes_of(page, "melody-1")[0][0].y)
  usual.map(skyline => Skyline {
    left_flank: skyline.left_flank.map(point => point - down),
    peaks: skyline.peaks.map(peak => Peak {
      profile: peak.profile.map(point => point - down),
      summit: peak.summit - down,
      sound: peak.sound,
    }),
    right_flank: skyline.right_flank.map(point => point - down),
  })
}

// Nothing of a ridge is above its own skyline, and nothing of a farther one or of the sky is below
// it, flanks included. The melody's width lies on both sides, and `expect_heavy` bounds that.
fn expect_hidden(valley: Valley, page: Sheet) {
  ridges = valley.delays.size
  lines = skylines_on(valley, page).map(skyline => skyline.line())
  for index in 0..=ridges {
    points = dots(
      if index == ridges {
        strokes_of(page, "sky")
      } else {
        strokes_of(page, "slope-{index + 1}") + strokes_of(page, "melody-{index + 1}")[..1]
      }
    )
    expect not points.is_empty()
    for nearer, line in lines.first_items(index + 1) {
      for point in points {
        if not (line[0].x <= point.x <= line[line.size - 1].x) { continue }
        above = point.y - geometry.height_at(line, point.x)
        expect if nearer == index { above < 1e-6 } else { above > -1e-6 }
      }
    }
  }
}

// There's one cow's worth of ink, and its middle is under the last note that's heard.
fn expect_cow(valley: Valley, page: Sheet) {
  expect page.layers.count(layer => layer.name == "cow") == 1
  last = valley.sounds().max_by(sound => sound.end) else panic("the valley is silent")
  summit = highest_point(valley, page, last)
  cow = strokes_of(page, "cow").flat_map(stroke => copy stroke)
  middle = max(summit.x, 340.0)
  expect cow.all(point => point.y < summit.y and (point.x - middle).abs() < 16.0)
  expect cow.any(point => point.x < middle) and cow.any(point => point.x > middle)
  expect F64(last.start) < (middle - 42.0) / 342.0 * F64(valley.halves()) < F64(last.end)

  rings = dots(strokes_of(page, "last-echo"))
  top = cow.map(point => point.y).max_by(y => y) else panic("there's no cow")
  expect not rings.is_empty()
  expect rings.all(point => top < point.y < summit.y and (point.x - middle).abs() < 10.0)
}

// Each flank is followed down from its melody. Once it's in the mist, its ridge has no more ink.
fn expect_ends_in_mist(valley: Valley, page: Sheet) {
  last = valley.sounds().max_by(sound => sound.end) else panic("the valley is silent")
  mist = meadow.mist(max(highest_point(valley, page, last).x, 340.0))
  for index, skyline in skylines_on(valley, page) {
    expect not dots([skyline.left_flank, skyline.melody()]).any(point => ink.encloses(mist, point))
    if dots([skyline.right_flank]).first_where(point => ink.encloses(mist, point)) is some(lost) {
      expect dots(strokes_of(page, "slope-{index + 1}")).all(point => point.x <= lost.x)
    }
  }
}

// A head is the only round stroke that a dancer has.
fn dancers_in(page: Sheet) -> Int {
  strokes_of(page, "dancers").count(stroke => {
    across = stroke.map(point => (point - stroke[0]).length()).max_by(length => length) else 0.0
    stroke.size > 10 and geometry.length_of(stroke).is_near(3.1 * across, 0.1)
  })
}

// The pen stays inside the margins, and leaves nine tenths of the paper white.
fn expect_plottable(page: Sheet) {
  strokes = page.layers.flat_map(layer => layer.strokes)
  for stroke in strokes {
    expect stroke.size >= 2
    expect stroke.all(point => 11.999 < point.x < 408.001 and 11.999 < point.y < 285.001)
  }

  expect strokes.sum(stroke => geometry.length_of(stroke)) * 0.25 < 0.1 * 420.0 * 297.0
}

// Draws a valley once, and checks it against every rule that holds for all tunes. A rule about one
// part of the picture is in the tests of the module that draws it.
pub fn expect_every_rule(tune: Tune, ridges: RidgeCount, name: Title? = none) {
  valley = Valley.best_for(tune, ridges)
  page = draw(valley, name)
  expect_plottable(page)
  expect_hidden(valley, page)
  expect_cow(valley, page)
  expect_ends_in_mist(valley, page)
  expect dancers_in(page) == min((strokes_of(page, "strings").size + 1) / 2, 13)
  for index in 0..ridges {
    expect_readable(valley, page, index)
    expect_heavy(page, index)
  }

  meadow.expect_in_front(page)
  ridge.expect_clear_of_strings(page)
  string.expect_tied(valley, page)
  string.expect_poles_clear(page)
  string.expect_above_nearer_ridges(valley, page)
  routing.expect_off_summits_as_room_allows(page)
  routing.expect_seen(page)
  spacing.expect_none_bare(page)
  spacing.expect_off_melodies(page)
  spacing.expect_spaced_out(page)
  pennants.expect_whole_and_on_strings(page)
  pennants.expect_opaque(page)
  pennants.expect_colors(valley, page)
}

test "the picture keeps every rule for any tune" (tune: Tune, ridges: RidgeCount) {
  expect_every_rule(tune, ridges)
}

test "the picture keeps every rule for any tune in whole beats" (
  notes: tunes.WholeNotes,
  ridges: RidgeCount,
) {
  expect_every_rule(tunes.in_whole_beats(notes), ridges)
}

test "the picture keeps every rule for any tune under a long title" (
  tune: Tune,
  ridges: RidgeCount,
) {
  expect_every_rule(tune, ridges, tunes.widest_title())
}

test "the picture keeps every rule where a title moves the ridges furthest" {
  expect_every_rule(tunes.reaching_a_long_title(), each(3, 4), tunes.widest_title())
}

test "the picture keeps every rule for the first seeds" {
  expect_every_rule(tunes.from_first_seeds(), each(3, 4))
}

test "the picture keeps every rule for a slow call and a quick one" {
  expect_every_rule(tunes.slow_or_quick_call(), each(3, 4))
}

test "the picture keeps every rule for tunes that are crowded with strings" {
  expect_every_rule(tunes.crowded_with_strings(), each(3, 4))
}

test "the picture keeps every rule for extreme tunes in whole beats" {
  expect_every_rule(tunes.extreme_in_whole_beats(), each(3, 4))
}

test "the picture keeps every rule for extreme tunes in half beats" {
  expect_every_rule(tunes.extreme_in_half_beats(), each(3, 4))
}

test "the picture keeps every rule for tunes with rests" {
  expect_every_rule(tunes.with_rests(), each(3, 4))
}

test "a dancer comes for every two strings, until there are 13" {
  for (notes, strings, dancers) in [("c4", 0, 0), ("c4:2", 3, 2), ("c4 ".repeat(48), 107, 13)] {
    page = draw(Valley.best_for(tune.parse(notes), 4))
    expect (strokes_of(page, "strings").size, dancers_in(page)) == (strings, dancers)
  }
}

test "a tiny player stands at the bottom, with a very long horn" {
  ink = dots(strokes_of(draw(Valley.best_for(compose.from_seed(0), 4)), "player"))
  xs = ink.map(point => point.x).sorted_by(x => x)
  ys = ink.map(point => point.y).sorted_by(y => y)
  height = ys[ys.size - 1] - ys[0]
  expect 10.0 < height < 20.0 and ys[ys.size - 1] < 45.0
  expect xs[xs.size - 1] - xs[0] > 4.0 * height
  for i in 1..xs.size { expect xs[i] - xs[i - 1] < 1.0 }
}

fn Sheet.ink_of(self, name: Str) -> F64 {
  strokes_of(self, name).sum(stroke => geometry.length_of(stroke))
}

test "the brush runs dry with distance" {
  page = draw(Valley.best_for(tunes.from_first_seeds(), 4))
  ink = List.filled_by(4, index => page.ink_of("slope-{index + 1}"))
  expect ink.reversed().is_sorted() and ink[0] > 2.0 * ink[3]
}

test "a tune that never agrees with its echoes gets no festival" {
  page = draw(Valley.best_for(tune.parse("bb4 d5 e5 f5 a5"), 3))
  expect strokes_of(page, each("strings", "poles", "pennants", "dancers")).is_empty()
}

test "the sky is behind the ridges of one long, high note" {
  expect_every_rule(tune.parse("c6:3"), each(3, 4))
}

test "the cow stays clear of the nearest ridge when one note spans most of the paper" {
  expect_every_rule(tune.parse(each("c4:4", "c3 c6:3", "c6 c3:3")), 3)
}

test "the brush swells on a long note" {
  page = draw(Valley { tune: tune.parse("c5:2 c5:8"), delays: [0, 12, 24] })
  melody = strokes_of(page, "melody-1")[0]
  ink = strokes_of(page, "slope-1").flat_map(stroke => copy stroke)

  // How deep the ink goes, a third of the way through each note, where there's no rib.
  depths = [0.7, 4.7].map(beats => {
    near = ink.filter(point => (point.x - 42.0 - beats * 342.0 / 22.0).abs() < 1.0)
    near.map(point => geometry.height_at(melody, point.x) - point.y).max_by(depth => depth)
      else panic("no ink")
  })

  expect depths[1] > 1.8 * depths[0]
}
