// Finds the places on the strings where there's room for a pennant.
import vectors { vec2 }
import ./brush
import ./sheet { Point, Stroke, pen_width, slack }
import ./skyline
import ./zone { Zone }

// The least distances: between the starts of a string's pennants, from a pennant to a melody, and
// between two lines whose ink doesn't touch.
const from_last_pennant = 4.0 + slack
const from_melody = 2.0 + slack
const apart = pen_width + slack

// A string to be dressed, with the length of its pennants' hems and the ridge that has its pole.
pub data Bunting { line: Stroke, size: F64, near_ridge: Size }

// The point that lies `distance` along a line.
fn point_along(line: [Point], distance: F64) -> Point {
  var left = distance
  for i in 1..line.size {
    length = (line[i] - line[i - 1]).length()
    if left < length { return line[i - 1].mix(line[i], left / length) }
    left -= length
  }

  line[line.size - 1]
}

// A pennant is sewn to the cord `at` some way along it, and flies from its lower side.
pub fn pennant_at(line: [Point], at: F64, size: F64) -> Stroke {
  sags_right = (line[line.size - 1] - line[0]).cross(line[line.size / 2] - line[0]) > 0.0
  side = if sags_right { -1.0 } else { 1.0 }
  from = point_along(line, at)
  to = point_along(line, at + size)
  hem = to - from
  tip = from.mix(to, 0.5) + vec2(hem.y, -hem.x) * side * 1.1 + vec2(0.0, -0.4 * hem.length())
  [from, tip, to]
}

fn Bunting.pennant(self, at: F64) -> Stroke { pennant_at(@line, at, @size) }

// Each distance along the string at which a pennant could start, from the top.
fn Bunting.places(self) -> List<F64> {
  last = sheet.length_of(@line) - @size
  var places = List<F64>(), at = 0.0
  while at < last {
    places.push(at)
    at += pen_width
  }

  places
}

data Obstacles { melodies: Zone, strings: Zone, poles: Zone, pennants: Zone }

// Whether there's room for a pennant on string number `string`.
fn Obstacles.allow(self, pennant: [Point], string: Size) -> Bool {
  @pennants.gap_to(pennant) >= apart
    and @poles.gap_to(pennant) >= apart
    and @strings.gap_to(pennant, except: string) >= apart
    and @melodies.gap_to(pennant) >= from_melody
}

// Where a string with no room has its one pennant. That's never on the near ridge, which is in
// front of it. The gaps are listed by how much it would hurt to lose them.
fn Obstacles.least_crowded(self, bunting: Bunting, string: Size, near_crest: [Point]) -> F64 {
  above = bunting.places().filter(at => not skyline.comes_near(near_crest, bunting.pennant(at)))
  above.max_by(at => {
    pennant = bunting.pennant(at)
    to_melody = @melodies.gap_to(pennant)
    (
      @pennants.gap_to(pennant),
      min(to_melody, brush.border_offset + apart),
      @strings.gap_to(pennant, except: string),
      to_melody,
      @poles.gap_to(pennant),
    )
  }) else panic("a string's top is well above its near ridge")
}

fn Obstacles.add(edit self, pennant: Stroke) { @pennants.add(pennant + [pennant[0]]) }

// How far along each string its pennants start, from its top.
pub fn arrange(strings: [Bunting], poles: [Stroke], crests: [Stroke]) -> List<List<F64>> {
  var obstacles = Obstacles {
    melodies: Zone.around(crests, from_melody),
    strings: Zone.around(strings.map(bunting => bunting.line), apart),
    poles: Zone.around(poles, apart),
    pennants: Zone.around([], apart),
  }

  numbers = List.filled_by(strings.size, i => i)
  open =
    numbers.map(i => strings[i].places().filter(at => obstacles.allow(strings[i].pennant(at), i)))

  // Each string gets one pennant before any gets two, and those with the fewest places choose
  // first. Those with none go last, so that an excused pennant takes no other string's only place.
  var starts = List.filled(strings.size, List<F64>())
  for i in numbers.sorted_by(i => (open[i].is_empty(), open[i].size)) {
    bunting = strings[i]
    first = open[i].first_where(at => obstacles.allow(bunting.pennant(at), i))
      else obstacles.least_crowded(bunting, i, crests[bunting.near_ridge])
    starts[i].push(first)
    obstacles.add(bunting.pennant(first))
  }

  // Short strings fill up first, since they have no pennants to spare.
  for i in numbers.sorted_by(i => sheet.length_of(strings[i].line)) {
    for at in open[i] {
      if starts[i].all(start => (start - at).abs() >= from_last_pennant)
          and obstacles.allow(strings[i].pennant(at), i) {
        starts[i].push(at)
        obstacles.add(strings[i].pennant(at))
      }
    }
  }

  starts.map(places => places.sorted_by(at => at))
}
