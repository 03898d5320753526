// The shape of a string, as it hangs from its far summit to a pole on its near one.
import vectors { vec2 }
import ./geometry { Point, Stroke }
import ./sheet
import ./skyline { Skyline }
import ./valley { Meeting, Sound, Valley }

// One meeting's string. Its path runs from the far summit down to its knot, and its pennants are
// in that order too, each with three corners.
pub data String { meeting: Meeting, path: Stroke, pennants: List<Stroke> = [] }

pub fn String.knot(self) -> Point { @path[@path.size - 1] }

// The near end is tied to a pole, to keep the strings off the skyline.
const usual_knot = 4.0
const tip_past_knot = 0.8

// A pole that ended closer to another ridge's melody would seem to be part of it.
const tip_from_melody = 1.5 + sheet.slack

// A string that passed closer over a peak would look tied to it.
const headroom = 2.0

pub fn summit_of(skylines: [Skyline], sound: Sound) -> Point {
  peak = skylines[sound.ridge].peaks.first_where(peak => peak.sound == sound)
    else panic("every sound has a peak")
  peak.summit
}

fn skips_a_ridge(meeting: Meeting) -> Bool { meeting.far.ridge > meeting.near.ridge + 1 }

// How a string departs from the way that it would hang by itself. `sway` pulls all of it that many
// millimeters to one side. `upper` and `lower` each pull one half, by -1 to 1 on each axis, where 1
// is `widest_pull` across and the string's whole fall upward.
pub data Route { sway: F64 = 0.0, upper: Point = vec2(0.0, 0.0), lower: Point = vec2(0.0, 0.0) }

// This moves a string by 24 mm at most. Further afield it would be hard to follow, and could leave
// the paper.
const widest_pull = 48.0

// A string sags under its weight, and the wind bellies out one that would hang straight down. A
// long string swings the other way, so that it doesn't lie on a short one from the same summit.
// No route pulls it past the height of an end.
fn path_to_knot(skylines: [Skyline], meeting: Meeting, route: Route, pole_height: F64) -> Stroke {
  top = summit_of(skylines, meeting.far)
  foot = summit_of(skylines, meeting.near) + vec2(0.0, pole_height)
  span = foot - top
  room = 0.4 * skylines[0].mean_peak_width() * F64(meeting.far.ridge - meeting.near.ridge)
  belly = max(min(0.4 * -span.y, room) - 0.45 * span.x.abs(), 0.0)
  wind = vec2(if skips_a_ridge(meeting) { belly } else { -belly }, 0.0)
  pull =
    top + span * vec2(0.3, 0.82) + wind + vec2(-span.y, span.x).normalize_or_zero() * route.sway
  pulls = [route.upper, route.lower].map(shift => {
    shifted = pull + shift * vec2(widest_pull, -span.y)
    vec2(shifted.x, shifted.y.clamp(foot.y, top.y))
  })

  geometry.winding_curve(top, pulls[0], pulls[1], foot)
}

// It starts from the knot, where a pole that's too short is soonest found out.
fn clears(path: [Point], melody: [Point]) -> Bool {
  for i in reverse 1..path.size {
    if skyline.comes_near(melody, [path[i - 1], path[i], path[i] - vec2(0.0, headroom)]) {
      return false
    }
  }

  true
}

// A string comes from behind the near ridge, so it's tied high enough to clear that ridge's peaks.
// It never sags below its knot, so a pole a little higher than all of them will do.
pub fn String.hang(skylines: [Skyline], meeting: Meeting, route: Route) -> String {
  melody = skylines[meeting.near.ridge].melody()
  var pole_height = usual_knot
  while not clears(path_to_knot(skylines, meeting, route, pole_height), melody) {
    pole_height += 1.0
  }

  // The next melody is at least 5 mm above all those peaks, so this leaves the string its headroom.
  above = skylines[meeting.near.ridge + 1].melody()
  summit = summit_of(skylines, meeting.near)
  while geometry.gap_between(above, summit + vec2(0.0, pole_height + tip_past_knot))
      < tip_from_melody {
    pole_height -= 0.1
  }

  String { meeting, path: path_to_knot(skylines, meeting, route, pole_height) }
}

// The string hangs between the summits of its own meeting, by one route or another.
pub spec fn String.joins_its_notes(self, skylines: [Skyline]) -> Bool {
  any route: Route {
    identical(@path, String.hang(skylines, @meeting, route).path)
  }
}

// Each summit has one pole, which reaches just past its highest knot.
pub fn poles_for(valley: Valley, skylines: [Skyline], strings: [String]) -> List<Stroke> {
  var poles = List<Stroke>()
  for sound in valley.sounds() {
    knots =
      strings.filter_map(string => if string.meeting.near == sound { string.knot() } else { none })
    if knots.max_by(knot => knot.y) is some(highest) {
      poles.push([summit_of(skylines, sound), highest + vec2(0.0, tip_past_knot)])
    }
  }

  poles
}
