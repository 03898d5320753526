import ./echoes { RidgeCount }
import ./ink { comes_within, dots, highest_point, melodies_of, strokes_of }
import ./picture { expect_every_rule }
import ./sheet { Sheet }
import ./tune { Note, Pitch, Tune }

// Each meeting has one string between the summits of its notes, and each summit at most one pole.
pub fn expect_tied(valley: Valley, page: Sheet) {
  strings = strokes_of(page, "strings")
  poles = strokes_of(page, "poles")
  meetings = valley.meetings()
  expect strings.size == meetings.size
  for i, meeting in meetings {
    expect strings[i][0] == highest_point(valley, page, meeting.far)
    summit = highest_point(valley, page, meeting.near)
    pole = strings[i][strings[i].size - 1] - summit
    expect pole.x.abs() < 1e-6 and pole.y >= 2.0

    // It's tied less than 4 mm up only where the usual pole would come too near the next melody.
    above = strokes_of(page, "melody-{meeting.near.ridge + 2}")[0]
    expect pole.y > 4.0 - 1e-6 or comes_within(above, summit + vec2(0.0, 4.8), 1.6)

    // It's tied more than 4 mm up only to clear higher ground, and then no more than 4 mm over
    // that.
    melody = strokes_of(page, "melody-{meeting.near.ridge + 1}")[0]
    passed = melody.filter(
      point => strings[i].any(bend => bend.x > point.x - 3.0)
        and strings[i].any(bend => bend.x < point.x + 3.0)
    )
    expect passed.any(point => summit.y + pole.y < point.y + 4.0 + 1e-6)

    expect poles.any(stroke => comes_within(stroke, strings[i][strings[i].size - 1], 1e-6))
  }

  expect poles.size == Set.of(meetings.map(meeting => (meeting.near.ridge, meeting.near.note))).size
}

// A pole's tip and its knots keep 1.5 mm from every melody but the one that it stands on.
pub fn expect_poles_clear(page: Sheet) {
  knots = strokes_of(page, "strings").map(line => line[line.size - 1])
  for pole in strokes_of(page, "poles") {
    others = melodies_of(page).filter(melody => not melody.has(pole[0]))
    for point in knots.filter(knot => comes_within(pole, knot, 1e-6)) + [pole[1]] {
      expect not others.any(melody => comes_within(melody, point, 1.5))
    }
  }
}

// A string comes from behind the ridge that has its pole. So neither it nor a pennant that's sewn
// to it may be drawn on that ridge, or on a nearer one.
pub fn expect_above_nearer_ridges(valley: Valley, page: Sheet) {
  strings = strokes_of(page, "strings")
  strokes = strokes_of(page, "pennants")
  melodies = melodies_of(page)
  for i, meeting in valley.meetings() {
    sewn = strokes.filter(stroke => comes_within(strings[i], stroke[0], 1e-6))
    points = dots(sewn + [strings[i]])
    for melody in melodies[..meeting.near.ridge + 1] {
      expect points.first_where(
        point => melody[0].x <= point.x <= melody[melody.size - 1].x
          and point.y <= geometry.height_at(melody, point.x)
      ) is none
    }
  }
}

test "a string to a low summit doesn't show through the high peak beside it" {
  expect_every_rule(tune.parse("c3 g3:8 e5 g3"), 4)
}

type LongNote = Int where 1 <= it <= 22

// A long note's summit is far to one side of the short notes that meet it, so its strings slant
// across their neighbors.
test "strings clear the peaks of short notes between long ones" (
  pitches: (Pitch, Pitch, Pitch, Pitch, Pitch),
  lengths: (LongNote, LongNote),
  ridges: RidgeCount,
) {
  notes: List<Note> = [
    Note { pitch: pitches.0, halves: 2 * lengths.0 },
    Note { pitch: pitches.1, halves: 2 },
    Note { pitch: pitches.2, halves: 2 },
    Note { pitch: pitches.3, halves: 2 },
    Note { pitch: pitches.4, halves: 2 * lengths.1 },
  ]
  expect_every_rule(Tune { notes }, ridges)
}

test "a pole stops short of the pass above it" { expect_every_rule(tune.parse("g5 r:3 c6"), 4) }

type Rest = Int where 1 <= it <= 16
type Few = Int where 1 <= it <= 8

// With so wide a range, one ridge's passes are only just above the summits of the ridge before it.
test "poles and pennants fit where the highest note lies under an echo's rest" (
  lengths: (Few, Few, Few, Few),
  rest: Rest,
  middle: Pitch,
  ridges: RidgeCount,
) {
  notes: List<Note> = [
    Note { pitch: 16, halves: 2 * lengths.0 },
    Note { pitch: none, halves: 2 * rest },
    Note { pitch: 2, halves: 2 * lengths.1 },
    Note { pitch: middle, halves: 2 * lengths.2 },
    Note { pitch: 16, halves: 2 * lengths.3 },
  ]
  expect_every_rule(Tune { notes }, ridges)
}
