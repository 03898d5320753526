// Finds the way of each string, from its far summit to a pole on its near one.
import vectors { vec2 }
import ./sheet { Point, Stroke }
import ./skyline { Skyline }
import ./valley { Meeting, Sound, Valley }
import ./zone { Zone }

// The near end is tied to a pole, to keep the strings off the skyline.
const usual_knot = 4.0
const tip_past_knot = 0.8

// A pole that ended closer to another ridge's melody would seem to be part of it.
const tip_from_melody = 1.5 + sheet.slack

// A string that passed closer over a peak would look tied to it.
const headroom = 2.0

fn summit_of(skylines: [Skyline], sound: Sound) -> Point {
  peak = skylines[sound.ridge].peaks.first_where(peak => peak.sound == sound)
    else panic("every sound has a peak")
  peak.summit
}

fn passes_a_ridge(meeting: Meeting) -> Bool { meeting.far.ridge > meeting.near.ridge + 1 }

// A string sags under its weight, and the wind bellies out one that would hang straight down. A
// long string swings the other way, so that it doesn't lie on a short one from the same summit.
// `sway` pulls it that many millimeters further to one side, but never past the height of an end.
fn hang(skylines: [Skyline], meeting: Meeting, sway: F64, pole_height: F64) -> Stroke {
  top = summit_of(skylines, meeting.far)
  foot = summit_of(skylines, meeting.near) + vec2(0.0, pole_height)
  span = foot - top
  room = 0.4 * skylines[0].mean_peak_width() * F64(meeting.far.ridge - meeting.near.ridge)
  belly = max(min(0.4 * -span.y, room) - 0.45 * span.x.abs(), 0.0)
  wind = vec2(if passes_a_ridge(meeting) { belly } else { -belly }, 0.0)
  pull = top + span * vec2(0.3, 0.82) + wind + vec2(-span.y, span.x).normalize_or_zero() * sway
  sheet.curve(top, vec2(pull.x, pull.y.clamp(foot.y, top.y)), foot)
}

fn clears(line: [Point], crest: [Point]) -> Bool {
  for i in 1..line.size {
    if skyline.comes_near(crest, [line[i - 1], line[i], line[i] - vec2(0.0, headroom)]) {
      return false
    }
  }

  true
}

// A string comes from behind the near ridge, so it's tied high enough to clear that ridge's peaks.
// It never sags below its knot, so a pole a little higher than all of them will do.
pub fn cord(skylines: [Skyline], meeting: Meeting, sway: F64) -> Stroke {
  crest = skylines[meeting.near.ridge].crest()
  var pole_height = usual_knot
  while not clears(hang(skylines, meeting, sway, pole_height), crest) { pole_height += 1.0 }

  // The next melody is at least 5 mm above all those peaks, so this leaves the string its headroom.
  above = skylines[meeting.near.ridge + 1].crest()
  summit = summit_of(skylines, meeting.near)
  while zone.gap_between(above, summit + vec2(0.0, pole_height + tip_past_knot)) < tip_from_melody {
    pole_height -= 0.1
  }

  hang(skylines, meeting, sway, pole_height)
}

// Two strings can't be told apart within this distance. They have to come that close where they
// cross or share a summit, but should soon part.
const too_close = 0.5 + sheet.slack
const soon = 8.0

// The sways, in the order that they're tried. The first ones leave room for a pennant between two
// strings.
const sways: List<F64> = [0.0, 6.0, -6.0, 10.0, -10.0, 3.0, -3.0, 14.0, -14.0, 19.0, -19.0]

// The first sway that soon parts a string from those that are hung, or else the one that does best.
fn best_sway(skylines: [Skyline], meeting: Meeting, hung: Zone) -> F64 {
  var best = 0.0, shortest = F64.infinity()
  for sway in sways {
    beside = hung.longest_beside(cord(skylines, meeting, sway))
    if beside <= soon { return sway }
    if beside < shortest {
      best = sway
      shortest = beside
    }
  }

  best
}

// Each meeting's sway. Short strings are hung first, since long ones have more room to give way.
pub fn part_strings(skylines: [Skyline], meetings: [Meeting]) -> List<F64> {
  var chosen = List.filled(meetings.size, 0.0), hung = Zone.around([], too_close)
  spans = meetings.map(
    meeting => (summit_of(skylines, meeting.far) - summit_of(skylines, meeting.near)).length()
  )
  for i in List.filled_by(meetings.size, i => i).sorted_by(i => spans[i]) {
    chosen[i] = best_sway(skylines, meetings[i], hung)
    hung.add(cord(skylines, meetings[i], chosen[i]))
  }

  chosen
}

// Each summit has one pole, which reaches just past its highest knot.
pub fn poles_for(
  valley: Valley,
  skylines: [Skyline],
  strings: [(Meeting, Stroke)],
) -> List<Stroke> {
  var poles = List<Stroke>()
  for sound in valley.sounds() {
    tied = strings.filter(((meeting, _)) => meeting.near == sound)
    knots = tied.map(((_, line)) => line[line.size - 1])
    if knots.max_by(knot => knot.y) is some(highest) {
      poles.push([summit_of(skylines, sound), highest + vec2(0.0, tip_past_knot)])
    }
  }

  poles
}
