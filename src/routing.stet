// Finds a route for each string, on which it can be seen and seems tied to no other note.
import random
import vectors { vec2 }
import ./geometry
import ./sheet
import ./skyline { Peak, Skyline }
import ./string { Route, String, summit_of }
import ./valley { Meeting }
import ./zone { Zone }

// A string that passed closer to another note's summit would seem tied to it.
const from_summit = 1.5 + sheet.slack

// Closer than this, a string is lost in a melody's heavy line. No more than half of it may be.
const lost_within = 1.0 + sheet.slack

// Two strings can't be told apart within this distance. They have to come that close where they
// cross or share a summit, but should soon part, and are hard to follow if it takes `too_long`.
const too_close = 0.5 + sheet.slack
const soon = 8.0
const too_long = 14.0

// How a string could mislead the eye.
data Faults {
  near_summit: F64 = 0.0,  // how far it comes within `from_summit`
  lost: F64 = 0.0,         // the share of it, beyond half, that's within `lost_within`
  beside: F64 = 0.0,       // how long it lies beside another string
}

// What two routes are compared by, from first to last, and the lower the better. Which rules they
// break comes before how badly, since one that can't be kept is no reason to break the others.
data Rank {
  is_near_a_summit: Bool,
  is_lost: Bool,
  is_hard_to_follow: Bool,
  shortfall: F64,  // how far it misses the first two rules, added together
  beside: F64,
}

Rank is Ordered

fn Faults.rank(self) -> Rank {
  Rank {
    is_near_a_summit: @near_summit > 0.0,
    is_lost: @lost > 0.0,
    is_hard_to_follow: @beside > too_long,
    shortfall: @near_summit + @lost,
    beside: @beside,
  }
}

fn Faults.are_slight(self, longest_beside: F64) -> Bool {
  @near_summit == 0.0 and @lost == 0.0 and @beside <= longest_beside
}

// What a string has to find its way between. Only the strings that already have a route count.
data Surroundings { peaks: List<Peak>, melodies: Zone, strings: Zone }

// A string's faults, if they're less than `to_beat`. The measures that take longest come last.
fn Surroundings.lesser_faults(self, string: String, to_beat: Faults) -> Faults? {
  String { meeting, path, .. } = string
  var faults = Faults {}
  box = geometry.bounds_of(path)
  for peak in @peaks {
    is_close = (peak.summit.max(box.low).min(box.high) - peak.summit).length() < from_summit
    if is_close and peak.sound != meeting.near and peak.sound != meeting.far {
      faults.near_summit =
        max(faults.near_summit, from_summit - geometry.gap_between(path, peak.summit))
    }
  }

  if faults.rank() >= to_beat.rank() { return none }

  faults.lost = max(0.5 - @melodies.length_outside(path) / geometry.length_of(path), 0.0)
  if faults.rank() >= to_beat.rank() { return none }

  faults.beside = @strings.longest_beside(path)
  if faults.rank() < to_beat.rank() { faults } else { none }
}

// The sways, in the order that they're tried. The first ones leave room for a pennant between two
// strings.
const sways: List<F64> = [0.0, 6.0, -6.0, 10.0, -10.0, 3.0, -3.0, 14.0, -14.0, 19.0, -19.0]

// In the most crowded valleys, dozens of strings try them all, so these set the longest run.
const detours = 400
const touch_ups = 200

fn nudged(edit rng: random.Rng, route: Route, reach: F64) -> Route {
  shifts = [route.upper, route.lower].map(shift => {
    step = vec2(2.0 * rng.float() - 1.0, 2.0 * rng.float() - 1.0) * reach
    (shift + step).map(part => part.clamp(-1.0, 1.0))
  })

  Route { sway: route.sway, upper: shifts[0], lower: shifts[1] }
}

// First come the sways, then ever wider detours, and last ever finer touches to the best so far.
fn route_to_try(edit rng: random.Rng, turn: Size, best: Route) -> Route {
  if turn < sways.size { return Route { sway: sways[turn] } }

  detour = turn - sways.size
  if detour < detours {
    return nudged(edit rng, Route {}, 0.1 + 0.9 * F64(detour) / F64(detours))
  }

  nudged(edit rng, best, 0.2 * (1.0 - F64(detour - detours) / F64(touch_ups)))
}

// The first route that misleads no one, or else the one that does best. A sway hangs more naturally
// than a detour, so no detour is taken just to part two strings a little sooner.
fn best_route(skylines: [Skyline], meeting: Meeting, surroundings: Surroundings) -> Route {
  var rng = random.new(0), best = Route {}
  var least = Faults { near_summit: F64.infinity(), lost: 0.5, beside: F64.infinity() }
  for turn in 0..sways.size + detours + touch_ups {
    if least.are_slight(if turn < sways.size { soon } else { too_long }) { break }

    route = route_to_try(edit rng, turn, best)
    if surroundings.lesser_faults(String.hang(skylines, meeting, route), least) is some(faults) {
      best = route
      least = faults
    }
  }

  best
}

fn span_of(skylines: [Skyline], meeting: Meeting) -> F64 {
  (summit_of(skylines, meeting.far) - summit_of(skylines, meeting.near)).length()
}

// Each meeting's string, still without its pennants.
pub fn hang_all(skylines: [Skyline], meetings: [Meeting]) -> List<String> {
  claim result.size == meetings.size
  claim every i, string in result {
    string.meeting == meetings[i] and string.joins_its_notes(skylines)
  }

  var strings = meetings.map(meeting => String.hang(skylines, meeting, Route {}))
  var surroundings = Surroundings {
    peaks: skylines.flat_map(skyline => skyline.peaks),
    melodies: Zone.around(skylines.map(skyline => skyline.melody()), lost_within),
    strings: Zone.around([], too_close),
  }

  // Short strings choose their routes first, since long ones have more room to give way.
  for i in List.filled_by(meetings.size, i => i).sorted_by(i => span_of(skylines, meetings[i])) {
    strings[i] = String.hang(skylines, meetings[i], best_route(skylines, meetings[i], surroundings))
    surroundings.strings.add(strings[i].path)
  }

  strings
}
