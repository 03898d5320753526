// Finds the places on the strings where there's room for a pennant.
import vectors { vec2 }
import ./geometry { Point, Stroke }
import ./sheet { pen_width, slack }
import ./skyline { Skyline, comes_near }
import ./string { String }
import ./valley { Meeting }
import ./zone { Zone }

// The least distances: between the starts of a string's pennants, from a pennant to a melody, and
// between two lines whose ink doesn't touch.
const from_last_pennant = 4.0 + slack
const from_melody = 2.0 + slack
const apart = pen_width + slack

// A string with no room still gets one pennant, which is excused from those distances. Even that
// one keeps this far from a melody.
const excused_from_melody = 0.75 + slack

// A pennant with a shorter hem would only be a blot.
const shortest_hem = 3.0 * pen_width
const shrink = 0.9

// Pennants are smaller on farther ridges, and among narrow peaks.
fn usual_hem(skylines: [Skyline], meeting: Meeting) -> F64 {
  min(2.9 - 0.2 * F64(meeting.near.ridge), 0.7 + 0.11 * skylines[0].mean_peak_width())
}

// A pennant is sewn to a path `at` some way along it, and flies from its lower side.
pub fn pennant_at(path: [Point], at: F64, hem_length: F64) -> Stroke {
  sags_right = (path[path.size - 1] - path[0]).cross(path[path.size / 2] - path[0]) > 0.0
  side = if sags_right { -1.0 } else { 1.0 }
  from = geometry.point_along(path, at)
  to = geometry.point_along(path, at + hem_length)
  hem = to - from
  tip = from.mix(to, 0.5) + vec2(hem.y, -hem.x) * side * 1.1 + vec2(0.0, -0.4 * hem.length())
  [from, tip, to]
}

// A string while its pennants are being placed. A place is a distance along it, from its top.
data Draft {
  string: String,
  number: Size,  // the string's position among all of them
  hem_length: F64,
  open: List<F64> = [],       // the places that nothing but another pennant could spoil
  chosen: List<F64> = [],     // the places where its pennants start
  is_squeezed: Bool = false,  // its first pennant is too close to something, even if it's excused
}

fn Draft.pennant(self, at: F64) -> Stroke { pennant_at(@string.path, at, @hem_length) }
fn Draft.length(self) -> F64 { geometry.length_of(@string.path) }
fn Draft.can_shrink(self) -> Bool { shrink * @hem_length >= shortest_hem }

// Each place at which a pennant could start, from the top.
fn Draft.places(self) -> List<F64> {
  last = @length() - @hem_length
  var places = List<F64>(), at = 0.0
  while at < last {
    places.push(at)
    at += pen_width
  }

  places
}

// The paper that a pennant should keep out of.
data Occupied { melodies: Zone, strings: Zone, poles: Zone, pennants: Zone }

fn Occupied.add(edit self, pennant: Stroke) { @pennants.add(geometry.closed(pennant)) }

fn Occupied.has_room(self, draft: Draft, at: F64) -> Bool {
  pennant = draft.pennant(at)
  @pennants.gap_to(pennant) >= apart
    and @poles.gap_to(pennant) >= apart
    and @strings.gap_to(pennant, except: draft.number) >= apart
    and @melodies.gap_to(pennant) >= from_melody
}

fn Occupied.open_places(self, draft: Draft) -> List<F64> {
  draft.places().filter(at => @has_room(draft, at))
}

// Whether a pennant is closer to another, or to a melody, than even an excused one may be.
fn Occupied.squeezes(self, pennant: [Point]) -> Bool {
  @pennants.gap_to(pennant) < apart or @melodies.gap_to(pennant) < excused_from_melody
}

// The gaps around an excused pennant, in the order of how much it would hurt to lose them.
data Leeway {
  to_pennant: F64,
  needed_to_melody: F64,  // as much of `excused_from_melody` as it keeps
  to_string: F64,
  to_melody: F64,
  to_pole: F64,
}

Leeway is Ordered

// Where a string with no room has its one pennant. That's never on the near ridge, which is in
// front of it.
fn Occupied.least_crowded(self, draft: Draft, melodies: [Stroke]) -> F64 {
  near_melody = melodies[draft.string.meeting.near.ridge]
  above = draft.places().filter(at => not comes_near(near_melody, draft.pennant(at)))
  above.max_by(at => {
    pennant = draft.pennant(at)
    to_melody = @melodies.gap_to(pennant)
    Leeway {
      to_pennant: @pennants.gap_to(pennant),
      needed_to_melody: min(to_melody, excused_from_melody),
      to_string: @strings.gap_to(pennant, except: draft.number),
      to_melody,
      to_pole: @poles.gap_to(pennant),
    }
  }) else panic("a string's top is well above its near ridge")
}

fn Occupied.choose_first(edit self, edit draft: Draft, melodies: [Stroke]) {
  at = draft.open.first_where(at => @has_room(draft, at)) else @least_crowded(draft, melodies)
  pennant = draft.pennant(at)
  draft.chosen = [at]
  draft.is_squeezed = @squeezes(pennant)
  @add(pennant)
}

// Gives each string one pennant. A few short strings from one summit may not hold one each, and a
// string between two melodies may hold none, so this can take several rounds. Each round that
// fails shrinks a hem, and they can only shrink so far.
fn Occupied.choose_one_each(edit self, edit queue: List<Draft>, melodies: [Stroke]) {
  // The strings with the fewest places choose first. Those with none go last, so that an excused
  // pennant takes no other string's only place.
  queue.sort_by(draft => (draft.open.is_empty(), draft.open.size, draft.length()))
  loop {
    for edit draft in queue { @choose_first(edit draft, melodies) }
    last = queue.find_last_where(draft => draft.is_squeezed and draft.can_shrink()) else return

    // All the pennants come down, and the last to be squeezed goes first, with a shorter hem.
    @pennants = Zone.around([], apart)
    var squeezed = queue.remove(last)
    squeezed.hem_length *= shrink
    squeezed.open = @open_places(squeezed)
    queue.insert(0, squeezed)
  }
}

fn Occupied.fill_up(edit self, edit draft: Draft) {
  for at in draft.open {
    if draft.chosen.all(start => (start - at).abs() >= from_last_pennant) and @has_room(draft, at) {
      draft.chosen.push(at)
      @add(draft.pennant(at))
    }
  }

  draft.chosen.sort_by(at => at)
}

// Every string gets one pennant before any gets a second. Then each gets all that it has room for.
pub fn add_pennants(edit strings: [String], poles: [Stroke], skylines: [Skyline]) {
  // Nothing else about a string changes.
  claim every i, string in strings {
    string.meeting == (old strings)[i].meeting and identical(string.path, (old strings)[i].path)
  }

  melodies = skylines.map(skyline => skyline.melody())
  var occupied = Occupied {
    melodies: Zone.around(melodies, from_melody),
    strings: Zone.around(strings.map(string => string.path), apart),
    poles: Zone.around(poles, apart),
    pennants: Zone.around([], apart),
  }

  var drafts = List<Draft>()
  for number, string in strings {
    var draft = Draft { string, number, hem_length: usual_hem(skylines, string.meeting) }
    draft.open = occupied.open_places(draft)
    drafts.push(draft)
  }

  occupied.choose_one_each(edit drafts, melodies)

  // Short strings fill up first, since they have no pennants to spare.
  drafts.sort_by(draft => (draft.length(), draft.number))
  for edit draft in drafts {
    occupied.fill_up(edit draft)
    strings[draft.number].pennants = draft.chosen.map(at => draft.pennant(at))
  }
}
