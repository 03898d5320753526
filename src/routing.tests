import ./compose
import ./echoes { RidgeCount }
import ./geometry { Point }
import ./ink { Tracing, comes_within, dots, melodies_of, strokes_of }
import ./picture
import ./sheet { Sheet }
import ./spacing
import ./tune { Tune }
import ./tunes
import ./valley { Valley }

fn summits_of(melody: [Point]) -> List<Point> {
  List
    .filled_by(melody.size - 2, i => i + 1)
    .filter(i => melody[i].y > max(melody[i - 1].y, melody[i + 1].y))
    .map(i => melody[i])
}

// The least distance from one note's summit to the next.
fn narrowest_gap(page: Sheet) -> F64 {
  summits = summits_of(melodies_of(page)[0])
  var gap = F64.infinity()
  for i in 1..summits.size { gap = min(gap, (summits[i] - summits[i - 1]).length()) }
  gap
}

// A string keeps `reach` from every summit but the one where it starts and the one under its pole.
fn expect_off_summits(page: Sheet, reach: F64) {
  summits = melodies_of(page).flat_map(melody => summits_of(melody))
  poles = strokes_of(page, "poles")
  for line in strokes_of(page, "strings") {
    [pole] =
      poles.filter(pole => comes_within(pole, line[line.size - 1], 1e-6)) else panic("not one pole")
    expect summits.first_where(
      summit => summit != line[0] and summit != pole[0] and comes_within(line, summit, reach)
    ) is none
  }
}

// That's 1.5 mm, unless the summits leave no room for a string between them. Then it still goes
// near the middle of the gap.
pub fn expect_off_summits_as_room_allows(page: Sheet) {
  gap = narrowest_gap(page)
  expect_off_summits(page, if gap >= 3.2 { 1.5 } else { 0.4 * gap })
}

// At least half of each string is 1 mm or more from every melody. It's measured in pieces of 0.1 mm
// or less.
pub fn expect_seen(page: Sheet) {
  melodies = Tracing(melodies_of(page))
  for line in strokes_of(page, "strings") {
    points = dots([line])
    var seen = 0.0
    for i in 1..points.size {
      middles = [0.1, 0.3, 0.5, 0.7, 0.9].map(along => points[i - 1].mix(points[i], along))
      clear = middles.count(middle => not melodies.comes_within(middle, 1.0))
      seen += (points[i] - points[i - 1]).length() * F64(clear) / 5.0
    }

    expect seen >= 0.5 * geometry.length_of(line)
  }
}

// All the distances are kept in full, however narrow the notes are.
fn expect_distances(tune: Tune, ridges: RidgeCount) {
  page = picture.draw(Valley.best_for(tune, ridges))
  expect_off_summits(page, 1.5)
  string.expect_poles_clear(page)
  expect_seen(page)
  spacing.expect_off_melodies(page)
}

test "strings, poles and pennants keep their distances for the first 200 seeds" {
  set_time_limit(240s)
  expect_distances(compose.from_seed(each(1..=200)), each(3, 4))
}

test "strings, poles and pennants keep their distances for any seed" (
  seed: Int,
  ridges: RidgeCount,
) {
  expect_distances(compose.from_seed(seed), ridges)
}

test "strings, poles and pennants keep their distances for a slow call and a quick one" {
  expect_distances(tunes.slow_or_quick_call(), each(3, 4))
}

test "a string keeps off the other summits of its own ridge" {
  notes = "b5:0.5 bb4:0.5 c5:0.5 c6:0.5 g5:0.5 g3:0.5 c6:0.5 g5:10 g4:0.5 c3:0.5"
  expect_distances(tune.parse(notes), each(3, 4))
}

test "a string isn't lost in the line of a melody" {
  notes = each(
    "c4:2 c4 r:8 c4:4 c6:6",
    "c6:8 r c4 c4:4 c6:4",
    compose.from_seed(each(108, 324, 951)).text(),
  )
  expect_distances(tune.parse(notes), 4)
}

test "a string doesn't run through the summit of a note that clashes" {
  expect_distances(tune.parse("e5 c4 bb4:2 bb5:2 b5"), 3)
  expect_distances(compose.from_seed(1972), 4)
}

// No string is within 0.5 mm of another for more than 15 mm, even in several stretches.
fn expect_parted(tune: Tune, ridges: RidgeCount) {
  strings = strokes_of(picture.draw(Valley.best_for(tune, ridges)), "strings")
  traced = strings.map(line => Tracing([line]))
  for i, line in strings {
    points = dots([line])
    for j, other in traced {
      var beside = 0.0
      for k in 1..points.size {
        if other.comes_within(points[k], 0.5) { beside += (points[k] - points[k - 1]).length() }
      }

      expect i == j or beside <= 15.0
    }
  }
}

test "no two strings of the first 20 seeds run together" {
  expect_parted(compose.from_seed(each(1..=20)), each(3, 4))
}

test "no two strings run together in the slow call, or in a fan from a long note" {
  expect_parted(tune.parse(each(tunes.slow_call, "g3:20 c6 g3 c3 g3 c3 g5 g3 c6:20")), each(3, 4))
}

test "no two strings run together in the tunes that are crowded with them" {
  expect_parted(tunes.crowded_with_strings(), 4)
}
