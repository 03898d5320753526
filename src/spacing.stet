// Finds the places on the strings where there's room for a pennant.
import vectors { vec2 }
import ./geometry { Point, Stroke }
import ./sheet { pen_width, slack }
import ./skyline
import ./zone { Zone }

// The least distances: between the starts of a string's pennants, from a pennant to a melody, and
// between two lines whose ink doesn't touch.
const from_last_pennant = 4.0 + slack
const from_melody = 2.0 + slack
const apart = pen_width + slack

// Even a pennant that's excused from those keeps this far from a melody.
const excused_from_melody = 0.75 + slack

// A pennant with a shorter hem would only be a blot.
const smallest_size = 3.0 * pen_width
const shrink = 0.9

// A string with its pennants.
pub data Bunting {
  line: Stroke,
  near_ridge: Size,        // the ridge that has its pole
  size: F64,               // the length of each pennant's hem
  starts: List<F64> = [],  // how far along the string each one starts
}

// A pennant is sewn to the cord `at` some way along it, and flies from its lower side.
pub fn pennant_at(line: [Point], at: F64, size: F64) -> Stroke {
  sags_right = (line[line.size - 1] - line[0]).cross(line[line.size / 2] - line[0]) > 0.0
  side = if sags_right { -1.0 } else { 1.0 }
  from = geometry.point_along(line, at)
  to = geometry.point_along(line, at + size)
  hem = to - from
  tip = from.mix(to, 0.5) + vec2(hem.y, -hem.x) * side * 1.1 + vec2(0.0, -0.4 * hem.length())
  [from, tip, to]
}

fn Bunting.pennant(self, at: F64) -> Stroke { pennant_at(@line, at, @size) }

// Each distance along the string at which a pennant could start, from the top.
fn Bunting.places(self) -> List<F64> {
  last = geometry.length_of(@line) - @size
  var places = List<F64>(), at = 0.0
  while at < last {
    places.push(at)
    at += pen_width
  }

  places
}

data Obstacles { melodies: Zone, strings: Zone, poles: Zone, pennants: Zone }

// Whether there's room for a pennant on string number `string`.
fn Obstacles.allow(self, pennant: [Point], string: Size) -> Bool {
  @pennants.gap_to(pennant) >= apart
    and @poles.gap_to(pennant) >= apart
    and @strings.gap_to(pennant, except: string) >= apart
    and @melodies.gap_to(pennant) >= from_melody
}

// Where a string with no room has its one pennant. That's never on the near ridge, which is in
// front of it. The gaps are listed by how much it would hurt to lose them.
fn Obstacles.least_crowded(self, bunting: Bunting, string: Size, near_melody: [Point]) -> F64 {
  above = bunting.places().filter(at => not skyline.comes_near(near_melody, bunting.pennant(at)))
  above.max_by(at => {
    pennant = bunting.pennant(at)
    to_melody = @melodies.gap_to(pennant)
    (
      @pennants.gap_to(pennant),
      min(to_melody, excused_from_melody),
      @strings.gap_to(pennant, except: string),
      to_melody,
      @poles.gap_to(pennant),
    )
  }) else panic("a string's top is well above its near ridge")
}

fn Obstacles.add(edit self, pennant: Stroke) { @pennants.add(geometry.closed(pennant)) }

fn Obstacles.open_places(self, bunting: Bunting, string: Size) -> List<F64> {
  bunting.places().filter(at => @allow(bunting.pennant(at), string))
}

// Whether a pennant is closer to another, or to a melody, than even an excused one may be.
fn Obstacles.squeeze(self, pennant: [Point]) -> Bool {
  @pennants.gap_to(pennant) < apart or @melodies.gap_to(pennant) < excused_from_melody
}

// Gives each string one pennant, in the given order. `open` has the places that only another
// pennant could take. Returns the turn of a string whose pennant is squeezed, and could be smaller.
fn Obstacles.hang_one_each(
  edit self,
  edit strings: [Bunting],
  order: [Int],
  open: [List<F64>],
  melodies: [Stroke],
) -> Int? {
  var squeezed: Int? = none
  for turn, i in order {
    edit bunting = strings[i]
    first = open[i].first_where(at => @allow(bunting.pennant(at), i))
      else @least_crowded(bunting, i, melodies[bunting.near_ridge])
    if @squeeze(bunting.pennant(first)) and shrink * bunting.size >= smallest_size {
      squeezed = turn
    }

    bunting.starts = [first]
    @add(bunting.pennant(first))
  }

  squeezed
}

// Says where each string's pennants start, from its top. In a tight spot, it makes them smaller.
pub fn arrange(take strings: List<Bunting>, poles: [Stroke], melodies: [Stroke]) -> List<Bunting> {
  var obstacles = Obstacles {
    melodies: Zone.around(melodies, from_melody),
    strings: Zone.around(strings.map(bunting => bunting.line), apart),
    poles: Zone.around(poles, apart),
    pennants: Zone.around([], apart),
  }

  numbers = List.filled_by(strings.size, i => i)
  shortest_first = numbers.sorted_by(i => geometry.length_of(strings[i].line))
  var open = numbers.map(i => obstacles.open_places(strings[i], i))

  // The strings with the fewest places choose first. Those with none go last, so that an excused
  // pennant takes no other string's only place.
  var order = shortest_first.sorted_by(i => (open[i].is_empty(), open[i].size))

  // A few short strings from one summit may not hold a pennant each, and one between two melodies
  // may hold none. Then one that was squeezed goes first on the next try, with a smaller pennant.
  while obstacles.hang_one_each(edit strings, order, open, melodies) is some(turn) {
    i = order.remove(turn)
    order.insert(0, i)
    strings[i].size *= shrink
    obstacles.pennants = Zone.around([], apart)
    open[i] = obstacles.open_places(strings[i], i)
  }

  // Short strings fill up first, since they have no pennants to spare.
  for i in shortest_first {
    edit bunting = strings[i]
    for at in open[i] {
      if bunting.starts.all(start => (start - at).abs() >= from_last_pennant)
          and obstacles.allow(bunting.pennant(at), i) {
        bunting.starts.push(at)
        obstacles.add(bunting.pennant(at))
      }
    }

    bunting.starts.sort_by(at => at)
  }

  strings
}
