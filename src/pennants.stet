// Hangs a string of pennants for each meeting, between the summits of its two notes.
import vectors { vec2 }
import ./harmony
import ./sheet { Point, Sheet, Stroke }
import ./skyline { Skyline }
import ./valley { Meeting, Sound, Valley }

// The near end is tied to a pole, to keep the strings off the skyline.
const shortest_pole = 4.0

// A string that passed closer over a peak would look tied to it.
const headroom = 2.0

fn summit_of(skylines: [Skyline], sound: Sound) -> Point {
  skylines[sound.ridge].peaks[sound.note].summit
}

fn passes_a_ridge(meeting: Meeting) -> Bool { meeting.far.ridge > meeting.near.ridge + 1 }

// A string sags under its weight, and the wind bellies out one that would hang straight down. A
// long string swings the other way, so that it doesn't lie on a short one from the same summit.
fn hang(skylines: [Skyline], meeting: Meeting, pole_height: F64) -> Stroke {
  top = summit_of(skylines, meeting.far)
  foot = summit_of(skylines, meeting.near) + vec2(0.0, pole_height)
  span = foot - top
  room = 0.4 * skylines[0].mean_peak_width() * F64(meeting.far.ridge - meeting.near.ridge)
  belly = max(min(0.4 * -span.y, room) - 0.45 * span.x.abs(), 0.0)
  wind = vec2(if passes_a_ridge(meeting) { belly } else { -belly }, 0.0)
  sheet.curve(top, top + span * vec2(0.3, 0.82) + wind, foot)
}

fn clears(line: [Point], crest: [Point]) -> Bool {
  for i in 1..line.size {
    if skyline.comes_near(crest, [line[i - 1], line[i], line[i] - vec2(0.0, headroom)]) {
      return false
    }
  }

  true
}

// A string comes from behind the near ridge, so it's tied high enough to clear that ridge's peaks.
// It never sags below its knot, so a pole a little higher than all of them will do.
fn cord(skylines: [Skyline], meeting: Meeting) -> Stroke {
  crest = skylines[meeting.near.ridge].crest()
  var pole_height = shortest_pole
  while not clears(hang(skylines, meeting, pole_height), crest) { pole_height += 1.0 }
  hang(skylines, meeting, pole_height)
}

// The point that lies `distance` along a line.
fn point_along(line: [Point], distance: F64) -> Point {
  var left = distance
  for i in 1..line.size {
    length = (line[i] - line[i - 1]).length()
    if left < length { return line[i - 1].mix(line[i], left / length) }
    left -= length
  }

  line[line.size - 1]
}

// A pennant is sewn to the cord `at` some way along it, and flies from its lower side.
fn pennant_at(line: [Point], at: F64, size: F64) -> Stroke {
  sags_right = (line[line.size - 1] - line[0]).cross(line[line.size / 2] - line[0]) > 0.0
  side = if sags_right { -1.0 } else { 1.0 }
  from = point_along(line, at)
  to = point_along(line, at + size)
  hem = to - from
  tip = from.mix(to, 0.5) + vec2(hem.y, -hem.x) * side * 1.1 + vec2(0.0, -0.4 * hem.length())
  [from, tip, to]
}

fn draw_pennant(edit page: Sheet, outline: [Point], is_inked: Bool) {
  [from, tip, to] = outline else panic("a pennant has three corners")
  if is_inked {
    for i in 1..9 { page.draw([from.mix(to, F64(i) / 9.0), tip]) }
  }

  page.draw(outline)
  page.cover(outline)
}

// The sweeter the chord, the more of its pennants are inked in.
fn is_inked(chord: harmony.Chord, position: Int) -> Bool {
  match chord {
    :third_or_sixth => position % 2 == 0
    :fourth_or_fifth => position % 4 == 0
    :unison_or_octave | :clash => false
  }
}

fn touches_any(crests: [Stroke], pennant: [Point]) -> Bool {
  crests.any(crest => skyline.comes_near(crest, pennant))
}

// Whether a pennant would touch a skyline, or hang just over or under one, and make the tune hard
// to read.
fn is_crowding(crests: [Stroke], pennant: [Point]) -> Bool {
  corner = pennant[0]
  touches_any(crests, pennant)
    or crests.any(
      crest => crest[0].x <= corner.x <= crest[crest.size - 1].x
        and -5.0 < corner.y - skyline.height_at(crest, corner.x) < 4.5
    )
}

// How far along the cord each pennant starts.
fn places(line: [Point], crests: [Stroke], size: F64, spacing: F64) -> List<F64> {
  length = sheet.length_of(line)
  var free = List<F64>(), at = min(7.0, 0.25 * length)
  while at + size < length - 1.5 {
    if not is_crowding(crests, pennant_at(line, at, size)) { free.push(at) }
    at += spacing
  }

  free
}

// Where a pennant would be seen whole: well away from the skylines if there's such a place, or else
// at least off them. It's never on the near ridge, which is in front of it.
fn open_place(page: Sheet, line: [Point], crests: [Stroke], near_ridge: Size, size: F64) -> F64? {
  var open = List<F64>(), at = 0.0
  while at + size < sheet.length_of(line) {
    pennant = pennant_at(line, at, size)
    if page.shows_whole(pennant) and not skyline.comes_near(crests[near_ridge], pennant) {
      open.push(at)
    }

    at += sheet.pen_width
  }

  clear = open.filter(place => not touches_any(crests, pennant_at(line, place, size)))
  clear.first_where(place => not is_crowding(crests, pennant_at(line, place, size)))
    else clear.get(clear.size / 2)
    else open.get(open.size / 2)
}

fn dress(edit page: Sheet, line: [Point], meeting: Meeting, crests: [Stroke], size: F64) {
  chord = harmony.chord(meeting.near.pitch, meeting.far.pitch)
  spacing = size * if passes_a_ridge(meeting) { 2.0 } else { 1.35 }
  var starts = places(line, crests, size, spacing)

  // A string could look bare if it's short, follows a skyline or runs close behind another.
  if not starts.any(at => page.shows_whole(pennant_at(line, at, size)))
      and open_place(page, line, crests, meeting.near.ridge, size) is some(open) {
    starts.retain(at => (at - open).abs() >= spacing)
    starts.insert(starts.count(at => at < open), open)
  }

  for position, at in starts {
    draw_pennant(edit page, pennant_at(line, at, size), is_inked(chord, position))
  }
}

pub fn draw(edit page: Sheet, valley: Valley, skylines: [Skyline]) {
  // Pennants are sewn to the cord of every meeting, and to nothing else.
  claim before dress(_, line, meeting, _, _) {
    valley.meetings().has(meeting) and identical(line, cord(skylines, meeting))
  }

  claim every met in valley.meetings() { dress(meeting: met) called }
  claim dress.calls.size == valley.meetings().size
  claim never uses draw_pennant except [dress]

  strings = valley.meetings().map(meeting => (meeting, cord(skylines, meeting)))
  page.begin_layer("strings")
  for (_, line) in strings { page.draw(line) }

  page.begin_layer("poles")
  for sound in valley.sounds() {
    tied = strings.filter(((meeting, _)) => meeting.near == sound)
    knots = tied.map(((_, line)) => line[line.size - 1])
    if knots.max_by(knot => knot.y) is some(highest) {
      page.draw([summit_of(skylines, sound), highest + vec2(0.0, 0.8)])
    }
  }

  // Short strings go in front, since they have no pennants to spare.
  page.begin_layer("pennants")
  crests = skylines.map(outline => outline.crest())
  for (meeting, line) in strings.sorted_by(((_, line)) => sheet.length_of(line)) {
    size = min(2.9 - 0.2 * F64(meeting.near.ridge), 0.7 + 0.11 * skylines[0].mean_peak_width())
    dress(edit page, line, meeting, crests, size)
  }
}
