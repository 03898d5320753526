// Ways for tests to read a sheet from its ink alone. They share only the types of points and lines
// with the drawing, and none of its geometry.
import vectors { vec2 }
import ./geometry { Point, Stroke }
import ./sheet { Sheet }
import ./valley { Sound, Valley }

pub fn strokes_of(page: Sheet, name: Str) -> List<Stroke> {
  page.layers.filter(layer => layer.name == name).flat_map(layer => layer.strokes)
}

// The strokes of every layer whose name starts with one of these, such as "slope" for all the
// slopes.
pub fn strokes_among(page: Sheet, names: [Str]) -> List<Stroke> {
  page.layers
    .filter(layer => names.any(name => layer.name.starts_with(name)))
    .flat_map(layer => layer.strokes)
}

// Each melody's skyline, from the nearest. It's the first stroke, and the other only thickens it.
pub fn melodies_of(page: Sheet) -> List<Stroke> {
  page.layers.filter(layer => layer.name.starts_with("melody")).map(layer => layer.strokes[0])
}

// Points all along the strokes, at most half a millimeter apart. A line can cross a shape and have
// no corner in it.
pub fn dots(strokes: [Stroke]) -> List<Point> {
  var found = List<Point>()
  for stroke in strokes {
    found.push(stroke[0])
    for i in 1..stroke.size {
      steps = 1 + (2.0 * (stroke[i] - stroke[i - 1]).length()).to_int_clamped(0, 10_000)
      for step in 1..=steps {
        found.push(stroke[i - 1].mix(stroke[i], F64(step) / F64(steps)))
      }
    }
  }

  found
}

// Whether the line comes within `reach` of the point.
pub fn comes_within(line: [Point], point: Point, reach: F64) -> Bool {
  for i in 1..line.size {
    from = line[i - 1]
    to = line[i]
    if point.y < min(from.y, to.y) - reach or point.y > max(from.y, to.y) + reach { continue }

    along = (point - from).dot(to - from) / max((to - from).dot(to - from), 1e-18)
    if (point - from.mix(to, along.clamp(0.0, 1.0))).length() <= reach { return true }
  }

  false
}

// A pennant that nothing hides is one stroke, from its string out to a tip and back.
pub fn is_whole_pennant(stroke: Stroke, strings: [Stroke]) -> Bool {
  stroke.size == 3
    and strings.any(
      line => comes_within(line, stroke[0], 1e-6) and comes_within(line, stroke[2], 1e-6)
    )
}

// How far along a line a point of it lies.
pub fn distance_along(line: [Point], point: Point) -> F64 {
  var behind = 0.0
  for i in 1..line.size {
    if comes_within(line[i - 1..=i], point, 1e-6) { return behind + (point - line[i - 1]).length() }
    behind += (line[i] - line[i - 1]).length()
  }

  panic("the point is off the line")
}

// The highest point of a ridge's melody while a sound lasts.
pub fn highest_point(valley: Valley, page: Sheet, sound: Sound) -> Point {
  half = 342.0 / F64(valley.halves())
  strokes_of(page, "melody-{sound.ridge + 1}")[0]
      .filter(point => F64(sound.start) < (point.x - 42.0) / half < F64(sound.end))
      .max_by(point => point.y)
    else panic("the note has no skyline")
}

// Whether the point is inside a convex polygon, and not just on its outline.
pub fn encloses(polygon: [Point], point: Point) -> Bool {
  var left = 0, right = 0
  for i, from in polygon {
    side = polygon[(i + 1) % polygon.size] - from
    turn = side.cross(point - from)
    if turn > 1e-6 { left += 1 } else if turn < -1e-6 { right += 1 }
  }

  max(left, right) == polygon.size
}

// Whether a short line that's drawn now, at this point, leaves no ink.
pub fn is_hidden(take page: Sheet, point: Point) -> Bool {
  page.begin_layer("probe")
  page.draw([point, point + vec2(0.3, 0.0)])
  strokes_of(page, "probe").is_empty()
}

data Piece { stroke: Size, ends: [Point; 2] }

// Strokes in short pieces, filed by the square millimeter in which each piece starts.
pub type Tracing { squares: Map<(Int, Int), List<Piece>> }

fn square_of(point: Point) -> (Int, Int) {
  (point.x.to_int_clamped(0, 1000), point.y.to_int_clamped(0, 1000))
}

pub fn Tracing.new(strokes: [Stroke]) -> Tracing {
  var squares = Map<(Int, Int), List<Piece>>()
  for index, stroke in strokes {
    points = dots([stroke])
    for i in 1..points.size {
      piece = Piece { stroke: index, ends: [points[i - 1], points[i]] }
      squares.get_or_insert(square_of(points[i - 1]), []).push(piece)
    }
  }

  Tracing { squares }
}

fn Tracing.any_near(self, low: Point, high: Point, reach: F64, fits: fn(Piece) -> Bool) -> Bool {
  (left, bottom) = square_of(low - vec2(1.0, 1.0) * (reach + 0.5))
  (right, top) = square_of(high + vec2(1.0, 1.0) * (reach + 0.5))
  for x in left..=right {
    for y in bottom..=top {
      if @squares.get((x, y)) is some(pieces) and pieces.any(fits) { return true }
    }
  }

  false
}

// Whether any of the strokes comes within `reach` of the point.
pub fn Tracing.comes_within(self, point: Point, reach: F64) -> Bool {
  @any_near(point, point, reach, piece => comes_within(piece.ends, point, reach))
}

// Whether a stroke, other than number `except`, comes within `reach` of a triangle's outline.
pub fn Tracing.nears(self, triangle: [Point], reach: F64, except: Size? = none) -> Bool {
  require reach >= 0.25  // Then a piece that crosses the outline has an end within reach.

  [a, b, c] = triangle else panic("not a triangle")
  @any_near(a.min(b).min(c), a.max(b).max(c), reach, piece => {
    piece.stroke != except
      and (piece.ends.any(end => comes_within([a, b, c, a], end, reach))
        or triangle.any(corner => comes_within(piece.ends, corner, reach)))
  })
}
