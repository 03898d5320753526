// Ways for tests to read a sheet from its ink alone. They share no geometry with the drawing.
import vectors { vec2 }
import ./compose
import ./sheet { Point, Sheet, Stroke }
import ./title { Title }
import ./tune { Note, Pitch, Tune }

// Some seeds' tunes, and the shortest, longest, flattest, steepest and one very festive.
pub fn sample_tune() -> Tune {
  tune.parse(
    each(
      compose.from_seed(0).text(),
      compose.from_seed(1).text(),
      "c4",
      "c6:48",
      "c4 ".repeat(48),
      "c3 c6 ".repeat(24),
      "c3 c6:46 g3",
      "c4 e4 g4 ".repeat(16),
    )
  )
}

pub const real_call =
  "g4:1.5 c5:0.5 e5:3 r d5:0.5 c5:0.5 d5:1.5 g4:0.5 g4:2 r e4:1.5 g4:0.5 c5 e5 d5:1.5 g4:0.5 c5:4"

// Tunes with half beats or rests: the shortest, and those with the narrowest notes, the most
// strings, and the narrowest, widest or most passes.
pub fn lively_tune() -> Tune {
  tune.parse(
    each(
      "c4:0.5",
      "c3:31.5 c6:0.5",
      "c3:0.5 c6:0.5 ".repeat(24),
      "c4:0.5 e4:0.5 g4 ".repeat(16),
      "c4:0.5 ".repeat(47) + "c4:8.5",
      "g4 r:6 c5 e5:2",
      "c6 r:46 c3",
      "c3:15.5 r:0.5 c3:16",
      "c6:0.5 r:0.5 ".repeat(23) + "c3:9",
      "c4:0.5 e4:0.5 g4 c5:0.5 g5:0.5 r ".repeat(7) + "c4:0.5 e4:0.5 g4 c5:0.5 g5:0.5 c5",
      real_call,
    )
  )
}

// A generated Tune nearly always has a half length, so whole ones are generated from these. A note
// that's marked is a rest instead, if it's between two others.
pub type WholeNotes = List<(Pitch, Beats, Bool)> where 1 <= it.sum(((_, beats, _)) => beats) <= 48
pub type Beats = Int where 1 <= it <= 48

pub fn whole_tune(drafts: [(Pitch, Beats, Bool)]) -> Tune {
  var notes = List<Note>()
  for i, (pitch, beats, is_marked) in drafts {
    is_rest = is_marked and 0 < i < drafts.size - 1 and not notes[i - 1].is_rest()
    notes.push(Note { pitch: if is_rest { none } else { pitch }, halves: 2 * beats })
  }

  Tune { notes }
}

// The tunes whose strings once buried their middle ridges.
pub fn crowded_tune() -> Tune {
  tune.parse(
    each(
      "c4 e4 g4 c5 e5 g5 ".repeat(8),
      "c3 c6 ".repeat(24),
      "g4 c5 e5:2 d5 c5 g4:2 e4 g4 c5:2 d5 e5 d5:2 g4 c5 e5:2 g5 e5 c5:2 g4 e4 g4:2 c5:4",
    )
  )
}

// All that a title can show.
pub const every_character = "ABCDEFGHIJKLMNOPQRSTUVWXYZÄÖÜ 0123456789.,'-"

// No title reaches further to the right or lower, so this one moves the ridges most.
pub fn widest_title() -> Title { title.parse("," + "W".repeat(39)) }

// Tunes whose farthest ridge rises into a long title.
pub fn lofty_tune() -> Tune {
  tune.parse(each(real_call, "c6 c3:3", "c3 c6 ".repeat(24), "c6:0.5 r:0.5 ".repeat(23) + "c3:9"))
}

pub fn strokes_of(page: Sheet, name: Str) -> List<Stroke> {
  page.layers.filter(layer => layer.name == name).flat_map(layer => layer.strokes)
}

// The strokes of every layer whose name starts with one of these, such as "slope" for all the
// slopes.
pub fn strokes_among(page: Sheet, names: [Str]) -> List<Stroke> {
  page.layers
    .filter(layer => names.any(name => layer.name.starts_with(name)))
    .flat_map(layer => layer.strokes)
}

// Each melody's skyline, from the nearest. It's the first stroke, and the other only thickens it.
pub fn crests_of(page: Sheet) -> List<Stroke> {
  page.layers.filter(layer => layer.name.starts_with("melody")).map(layer => layer.strokes[0])
}

// Points all along the strokes, at most half a millimeter apart. A line can cross a shape and have
// no corner in it.
pub fn dots(strokes: [Stroke]) -> List<Point> {
  var found = List<Point>()
  for stroke in strokes {
    found.push(stroke[0])
    for i in 1..stroke.size {
      steps = 1 + (2.0 * (stroke[i] - stroke[i - 1]).length()).to_int_clamped(0, 10_000)
      for step in 1..=steps {
        found.push(stroke[i - 1].mix(stroke[i], F64(step) / F64(steps)))
      }
    }
  }

  found
}

// Whether the line passes within `reach` of the point.
pub fn passes(line: [Point], point: Point, reach: F64) -> Bool {
  for i in 1..line.size {
    from = line[i - 1]
    to = line[i]
    if point.y < min(from.y, to.y) - reach or point.y > max(from.y, to.y) + reach { continue }

    along = (point - from).dot(to - from) / max((to - from).dot(to - from), 1e-18)
    if (point - from.mix(to, along.clamp(0.0, 1.0))).length() <= reach { return true }
  }

  false
}

// Whether the point is inside a convex polygon, and not just on its outline.
pub fn encloses(polygon: [Point], point: Point) -> Bool {
  var left = 0, right = 0
  for i, from in polygon {
    side = polygon[(i + 1) % polygon.size] - from
    turn = side.cross(point - from)
    if turn > 1e-6 { left += 1 } else if turn < -1e-6 { right += 1 }
  }

  max(left, right) == polygon.size
}

// Whether a short line that's drawn now, at this point, leaves no ink.
pub fn is_hidden(take page: Sheet, point: Point) -> Bool {
  page.begin_layer("probe")
  page.draw([point, point + vec2(0.3, 0.0)])
  strokes_of(page, "probe").is_empty()
}

data Piece { stroke: Size, ends: [Point; 2] }

// Strokes in short pieces, filed by the square millimeter in which each piece starts.
pub type Tracing { squares: Map<(Int, Int), List<Piece>> }

fn square_of(point: Point) -> (Int, Int) {
  (point.x.to_int_clamped(0, 1000), point.y.to_int_clamped(0, 1000))
}

pub fn Tracing.new(strokes: [Stroke]) -> Tracing {
  var squares = Map<(Int, Int), List<Piece>>()
  for index, stroke in strokes {
    points = dots([stroke])
    for i in 1..points.size {
      piece = Piece { stroke: index, ends: [points[i - 1], points[i]] }
      squares.get_or_insert(square_of(points[i - 1]), []).push(piece)
    }
  }

  Tracing { squares }
}

fn Tracing.any_near(self, low: Point, high: Point, reach: F64, fits: fn(Piece) -> Bool) -> Bool {
  (left, bottom) = square_of(low - vec2(1.0, 1.0) * (reach + 0.5))
  (right, top) = square_of(high + vec2(1.0, 1.0) * (reach + 0.5))
  for x in left..=right {
    for y in bottom..=top {
      if @squares.get((x, y)) is some(pieces) and pieces.any(fits) { return true }
    }
  }

  false
}

// Whether any of the strokes passes within `reach` of the point.
pub fn Tracing.passes(self, point: Point, reach: F64) -> Bool {
  @any_near(point, point, reach, piece => passes(piece.ends, point, reach))
}

// Whether a stroke, other than number `except`, comes within `reach` of a triangle's outline.
pub fn Tracing.nears(self, triangle: [Point], reach: F64, except: Size? = none) -> Bool {
  require reach >= 0.25  // Then a piece that crosses the outline has an end within reach.

  [a, b, c] = triangle else panic("not a triangle")
  @any_near(a.min(b).min(c), a.max(b).max(c), reach, piece => {
    piece.stroke != except
      and (piece.ends.any(end => passes([a, b, c, a], end, reach))
        or triangle.any(corner => passes(piece.ends, corner, reach)))
  })
}
