// A sheet of paper for one pen. It's drawn from front to back, and whatever has been drawn as
// solid hides the lines that come after it, since a plotter can't paint over anything.
import vectors { Vec2, vec2 }

// The paper is A3. Points are in millimeters from its bottom left corner.
pub const paper_width = 420.0
pub const paper_height = 297.0
pub const margin = 12.0
pub const pen_width = 0.25

// What's added to a least distance, so that it still holds when the points are rounded and saved.
pub const slack = 0.05

pub type Point = Vec2<F64>

// What the pen draws between touching the paper and leaving it.
pub type Stroke = List<Point>
pub data Layer { name: Text, strokes: List<Stroke> }

pub data Bounds { low: Point, high: Point }
pub data Edge { from: Point, to: Point }
data Cover { edges: List<Edge>, bounds: Bounds }

pub type Sheet { pub readonly layers: List<Layer>, covers: List<Cover> }

// The margins start out covered, so that no stroke can leave the paper.
pub fn Sheet.new() -> Sheet {
  var sheet = Sheet { layers: [], covers: [] }
  far = 10_000.0
  sheet.cover(rectangle(-far, -far, margin, far))
  sheet.cover(rectangle(paper_width - margin, -far, far, far))
  sheet.cover(rectangle(-far, -far, far, margin))
  sheet.cover(rectangle(-far, paper_height - margin, far, far))
  sheet
}

pub fn rectangle(left: F64, bottom: F64, right: F64, top: F64) -> Stroke {
  [vec2(left, bottom), vec2(right, bottom), vec2(right, top), vec2(left, top)]
}

// A smooth line from one point to another, which is pulled toward a third.
pub fn curve(from: Point, pull: Point, to: Point) -> Stroke { winding_curve(from, pull, pull, to) }

// The same, but the point that pulls it moves on the way.
pub fn winding_curve(from: Point, first_pull: Point, last_pull: Point, to: Point) -> Stroke {
  List.filled_by(25, i => {
    along = F64(i) / 24.0
    pull = first_pull.mix(last_pull, along)
    from.mix(pull, along).mix(pull.mix(to, along), along)
  })
}

// Names the strokes that follow.
pub fn Sheet.begin_layer(edit self, name: Str) { @layers.push(Layer { name, strokes: [] }) }

// Draws the parts of a line that nothing hides.
pub fn Sheet.draw(edit self, line: [Point]) {
  require not @layers.is_empty()

  if line.size < 2 { return }

  var pieces = @visible_parts(line)

  // A shorter piece would only leave a blot.
  pieces.retain(piece => length_of(piece) >= pen_width / 2.0)
  @layers[@layers.size - 1].strokes.append(pieces)
}

fn Sheet.visible_parts(self, line: [Point]) -> List<Stroke> {
  bounds = bounds_of(line)
  var pieces: List<Stroke> = [copy line]
  for cover in @covers {
    if not cover.bounds.touch(bounds) { continue }

    // Only the edges straight above or below the line can cross it or enclose it.
    edges = cover.edges.filter(
      edge => max(edge.from.x, edge.to.x) >= bounds.low.x
        and min(edge.from.x, edge.to.x) <= bounds.high.x
    )
    pieces = pieces.flat_map(piece => parts_outside(piece, edges))
  }

  pieces
}

// Draws lines, but keeps them out of a polygon.
pub fn Sheet.draw_outside(edit self, lines: [Stroke], polygon: [Point]) {
  @cover(polygon)
  for line in lines { @draw(line) }
  _ = @covers.pop()
}

// Hides whatever is drawn later inside this polygon.
pub fn Sheet.cover(edit self, polygon: [Point]) {
  @covers.push(Cover { edges: edges_of(polygon), bounds: bounds_of(polygon) })
}

// Outlines a polygon, and hides what's behind it.
pub fn Sheet.draw_solid(edit self, polygon: [Point]) {
  @draw(polygon + [polygon[0]])
  @cover(polygon)
}

// Adds another sheet's layers, and what they hide, `drop` further down. Nothing here hides them, so
// they have to stay inside the margins.
pub fn Sheet.add_lowered(edit self, other: Sheet, drop: F64) {
  for layer in other.layers {
    @layers.push(Layer {
      name: layer.name,
      strokes: layer.strokes.map(line => lowered(line, drop)),
    })
  }

  // The other sheet's margins don't move with it.
  for cover in other.covers[Sheet.new().covers.size..] {
    @cover(lowered(cover.edges.map(edge => edge.from), drop))
  }
}

pub fn lowered(line: [Point], drop: F64) -> Stroke { line.map(point => point - vec2(0.0, drop)) }

pub fn length_of(line: [Point]) -> F64 {
  var length = 0.0
  for i in 1..line.size { length += (line[i] - line[i - 1]).length() }
  length
}

pub fn bounds_of(points: [Point]) -> Bounds {
  var low = points[0], high = points[0]
  for point in points {
    low = low.min(point)
    high = high.max(point)
  }

  Bounds { low, high }
}

pub fn Bounds.touch(self, other: Bounds) -> Bool {
  @low.x <= other.high.x
    and other.low.x <= @high.x
    and @low.y <= other.high.y
    and other.low.y <= @high.y
}

pub fn edges_of(polygon: [Point]) -> List<Edge> {
  List.filled_by(polygon.size, i => Edge { from: polygon[i], to: polygon[(i + 1) % polygon.size] })
}

// A point is inside a polygon if an odd number of its edges pass above it.
fn is_inside(point: Point, edges: [Edge]) -> Bool {
  above = edges.count(
    Edge { from, to } => (from.x <= point.x) != (to.x <= point.x)
      and from.y + (to.y - from.y) * (point.x - from.x) / (to.x - from.x) > point.y
  )
  above % 2 == 1
}

// How far along the segment the edge crosses it, between 0 and 1. A crossing at the edge's very end
// must not be lost to rounding, and one too many does no harm.
pub fn crossing(from: Point, to: Point, edge: Edge) -> F64? {
  along = to - from
  across = edge.to - edge.from
  turn = along.cross(across)
  if turn == 0.0 { return none }

  on_segment = (edge.from - from).cross(across) / turn
  on_edge = (edge.from - from).cross(along) / turn
  if 0.0 < on_segment < 1.0 and -1e-9 <= on_edge <= 1.0 + 1e-9 { on_segment } else { none }
}

pub fn parts_outside(line: [Point], edges: [Edge]) -> List<Stroke> {
  parts_where(
    line,
    point => not is_inside(point, edges),
    (from, to) => edges.filter_map(edge => crossing(from, to, edge)),
  )
}

// The parts of a line whose points pass a test. `cuts_of` says how far along a segment the test's
// answer may change.
pub fn parts_where(
  line: [Point],
  keep: fn(Point) -> Bool,
  cuts_of: fn(Point, Point) -> List<F64>,
) -> List<Stroke> {
  var parts = List<Stroke>(), part = List<Point>()
  for i in 1..line.size {
    var from = line[i - 1]
    cuts = cuts_of(line[i - 1], line[i]).sorted_by(cut => cut)
    for piece, to in cuts.map(cut => line[i - 1].mix(line[i], cut)) + [line[i]] {
      if keep(from.mix(to, 0.5)) {
        // A cut that changes nothing needs no corner.
        if part.is_empty() { part.push(from) } else if piece > 0 { _ = part.pop() }
        part.push(to)
      } else if not part.is_empty() {
        parts.push(replace(edit part, []))
      }

      from = to
    }
  }

  if not part.is_empty() { parts.push(part) }
  parts
}
