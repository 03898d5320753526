// Finds the way of each string, from its far summit to a pole on its near one.
import random
import vectors { vec2 }
import ./geometry { Point, Stroke }
import ./sheet
import ./skyline { Peak, Skyline }
import ./valley { Meeting, Sound, Valley }
import ./zone { Zone }

// The near end is tied to a pole, to keep the strings off the skyline.
const usual_knot = 4.0
const tip_past_knot = 0.8

// A pole that ended closer to another ridge's melody would seem to be part of it.
const tip_from_melody = 1.5 + sheet.slack

// A string that passed closer over a peak would look tied to it.
const headroom = 2.0

fn summit_of(skylines: [Skyline], sound: Sound) -> Point {
  peak = skylines[sound.ridge].peaks.first_where(peak => peak.sound == sound)
    else panic("every sound has a peak")
  peak.summit
}

fn skips_a_ridge(meeting: Meeting) -> Bool { meeting.far.ridge > meeting.near.ridge + 1 }

// How a string departs from the way that it would hang by itself. `sway` pulls all of it that many
// millimeters to one side. `upper` and `lower` each pull one half, by -1 to 1 on each axis, where 1
// is `widest_pull` across and the string's whole fall upward.
pub data Route { sway: F64 = 0.0, upper: Point = vec2(0.0, 0.0), lower: Point = vec2(0.0, 0.0) }

// This moves a string by 24 mm at most. Further afield it would be hard to follow, and could leave
// the paper.
const widest_pull = 48.0

// A string sags under its weight, and the wind bellies out one that would hang straight down. A
// long string swings the other way, so that it doesn't lie on a short one from the same summit.
// No route pulls it past the height of an end.
fn hang(skylines: [Skyline], meeting: Meeting, route: Route, pole_height: F64) -> Stroke {
  top = summit_of(skylines, meeting.far)
  foot = summit_of(skylines, meeting.near) + vec2(0.0, pole_height)
  span = foot - top
  room = 0.4 * skylines[0].mean_peak_width() * F64(meeting.far.ridge - meeting.near.ridge)
  belly = max(min(0.4 * -span.y, room) - 0.45 * span.x.abs(), 0.0)
  wind = vec2(if skips_a_ridge(meeting) { belly } else { -belly }, 0.0)
  pull =
    top + span * vec2(0.3, 0.82) + wind + vec2(-span.y, span.x).normalize_or_zero() * route.sway
  pulls = [route.upper, route.lower].map(shift => {
    shifted = pull + shift * vec2(widest_pull, -span.y)
    vec2(shifted.x, shifted.y.clamp(foot.y, top.y))
  })

  geometry.winding_curve(top, pulls[0], pulls[1], foot)
}

// It starts from the knot, where a pole that's too short is soonest found out.
fn clears(line: [Point], melody: [Point]) -> Bool {
  for i in reverse 1..line.size {
    if skyline.comes_near(melody, [line[i - 1], line[i], line[i] - vec2(0.0, headroom)]) {
      return false
    }
  }

  true
}

// A string comes from behind the near ridge, so it's tied high enough to clear that ridge's peaks.
// It never sags below its knot, so a pole a little higher than all of them will do.
pub fn cord(skylines: [Skyline], meeting: Meeting, route: Route) -> Stroke {
  melody = skylines[meeting.near.ridge].melody()
  var pole_height = usual_knot
  while not clears(hang(skylines, meeting, route, pole_height), melody) { pole_height += 1.0 }

  // The next melody is at least 5 mm above all those peaks, so this leaves the string its headroom.
  above = skylines[meeting.near.ridge + 1].melody()
  summit = summit_of(skylines, meeting.near)
  while geometry.gap_between(above, summit + vec2(0.0, pole_height + tip_past_knot))
      < tip_from_melody {
    pole_height -= 0.1
  }

  hang(skylines, meeting, route, pole_height)
}

// A string that passed closer to another note's summit would seem tied to it.
const from_summit = 1.5 + sheet.slack

// Closer than this, a string is lost in a melody's heavy line. No more than half of it may be.
const from_melody = 1.0 + sheet.slack

// Two strings can't be told apart within this distance. They have to come that close where they
// cross or share a summit, but should soon part, and are hard to follow if it takes `too_long`.
const too_close = 0.5 + sheet.slack
const soon = 8.0
const too_long = 14.0

// How a string could mislead the eye.
data Faults {
  near_summit: F64 = 0.0,  // how far it comes within `from_summit`
  lost: F64 = 0.0,         // the share of it, beyond half, that's within `from_melody`
  beside: F64 = 0.0,       // how long it lies beside another string
}

// The lower the better. Where one rule can't be kept, that's no reason to break the others.
fn Faults.rank(self) -> (Bool, Bool, Bool, F64, F64) {
  (@near_summit > 0.0, @lost > 0.0, @beside > too_long, @near_summit + @lost, @beside)
}

fn Faults.are_slight(self, longest_beside: F64) -> Bool {
  @near_summit == 0.0 and @lost == 0.0 and @beside <= longest_beside
}

// `hung` has the strings whose routes are settled.
data Obstacles { peaks: List<Peak>, melodies: Zone, hung: Zone }

// A string's faults, if they're less than `to_beat`. The measures that take longest come last.
fn Obstacles.lesser_faults(self, line: [Point], meeting: Meeting, to_beat: Faults) -> Faults? {
  var faults = Faults {}
  box = geometry.bounds_of(line)
  for peak in @peaks {
    is_close = (peak.summit.max(box.low).min(box.high) - peak.summit).length() < from_summit
    if is_close and peak.sound != meeting.near and peak.sound != meeting.far {
      faults.near_summit =
        max(faults.near_summit, from_summit - geometry.gap_between(line, peak.summit))
    }
  }

  if faults.rank() >= to_beat.rank() { return none }

  faults.lost = max(0.5 - @melodies.length_outside(line) / geometry.length_of(line), 0.0)
  if faults.rank() >= to_beat.rank() { return none }

  faults.beside = @hung.longest_beside(line)
  if faults.rank() < to_beat.rank() { faults } else { none }
}

// The sways, in the order that they're tried. The first ones leave room for a pennant between two
// strings.
const sways: List<F64> = [0.0, 6.0, -6.0, 10.0, -10.0, 3.0, -3.0, 14.0, -14.0, 19.0, -19.0]

// In the most crowded valleys, dozens of strings try them all, so these set the longest run.
const detours = 400
const touch_ups = 200

fn Route.nudged(self, edit rng: random.Rng, reach: F64) -> Route {
  shifts = [@upper, @lower].map(shift => {
    step = vec2(2.0 * rng.float() - 1.0, 2.0 * rng.float() - 1.0) * reach
    (shift + step).map(part => part.clamp(-1.0, 1.0))
  })

  Route { sway: @sway, upper: shifts[0], lower: shifts[1] }
}

// First come the sways, then ever wider detours, and last ever finer touches to the best so far.
fn route_to_try(edit rng: random.Rng, turn: Size, best: Route) -> Route {
  if turn < sways.size { return Route { sway: sways[turn] } }

  detour = turn - sways.size
  if detour < detours {
    return Route {}.nudged(edit rng, 0.1 + 0.9 * F64(detour) / F64(detours))
  }

  best.nudged(edit rng, 0.2 * (1.0 - F64(detour - detours) / F64(touch_ups)))
}

// The first route that misleads no one, or else the one that does best. A sway hangs more naturally
// than a detour, so no detour is taken just to part two strings a little sooner.
fn best_route(skylines: [Skyline], meeting: Meeting, obstacles: Obstacles) -> Route {
  var rng = random.new(0), best = Route {}
  var least = Faults { near_summit: F64.infinity(), lost: 0.5, beside: F64.infinity() }
  for turn in 0..sways.size + detours + touch_ups {
    if least.are_slight(if turn < sways.size { soon } else { too_long }) { break }

    route = route_to_try(edit rng, turn, best)
    if obstacles.lesser_faults(cord(skylines, meeting, route), meeting, least) is some(faults) {
      best = route
      least = faults
    }
  }

  best
}

// Each meeting's route. Short strings are hung first, since long ones have more room to give way.
pub fn routes_for(skylines: [Skyline], meetings: [Meeting]) -> List<Route> {
  var chosen = List.filled(meetings.size, Route {})
  var obstacles = Obstacles {
    peaks: skylines.flat_map(skyline => skyline.peaks),
    melodies: Zone.around(skylines.map(skyline => skyline.melody()), from_melody),
    hung: Zone.around([], too_close),
  }

  spans = meetings.map(
    meeting => (summit_of(skylines, meeting.far) - summit_of(skylines, meeting.near)).length()
  )
  for i in List.filled_by(meetings.size, i => i).sorted_by(i => spans[i]) {
    chosen[i] = best_route(skylines, meetings[i], obstacles)
    obstacles.hung.add(cord(skylines, meetings[i], chosen[i]))
  }

  chosen
}

// Each summit has one pole, which reaches just past its highest knot.
pub fn poles_for(
  valley: Valley,
  skylines: [Skyline],
  strings: [(Meeting, Stroke)],
) -> List<Stroke> {
  var poles = List<Stroke>()
  for sound in valley.sounds() {
    tied = strings.filter(((meeting, _)) => meeting.near == sound)
    knots = tied.map(((_, line)) => line[line.size - 1])
    if knots.max_by(knot => knot.y) is some(highest) {
      poles.push([summit_of(skylines, sound), highest + vec2(0.0, tip_past_knot)])
    }
  }

  poles
}
