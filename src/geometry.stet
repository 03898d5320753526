// Points, lines and polygons, with nothing about paper, pens or valleys.
import vectors { Vec2, vec2 }

pub type Point = Vec2<F64>

// A line through these points, or a polygon with these corners.
pub type Stroke = List<Point>

pub data Bounds { low: Point, high: Point }
pub data Edge { from: Point, to: Point }

pub fn rectangle(left: F64, bottom: F64, right: F64, top: F64) -> Stroke {
  [vec2(left, bottom), vec2(right, bottom), vec2(right, top), vec2(left, top)]
}

// The line that goes all the way around a polygon, and back to its first corner.
pub fn closed(polygon: [Point]) -> Stroke { polygon + [polygon[0]] }

pub const curve_segments = 24

// A smooth line from one point to another, which is pulled toward a third.
pub fn curve(from: Point, pull: Point, to: Point) -> Stroke { winding_curve(from, pull, pull, to) }

// The same, but the point that pulls it moves on the way.
pub fn winding_curve(from: Point, first_pull: Point, last_pull: Point, to: Point) -> Stroke {
  List.filled_by(curve_segments + 1, i => {
    along = F64(i) / F64(curve_segments)
    pull = first_pull.mix(last_pull, along)
    from.mix(pull, along).mix(pull.mix(to, along), along)
  })
}

// Angles are in degrees, counterclockwise from the right.
pub fn arc(center: Point, radius: F64, from: F64, to: F64) -> Stroke {
  steps = 10 + radius.to_int_clamped(0, 100) * 2
  List.filled_by(steps + 1, i => {
    angle = (from + (to - from) * F64(i) / F64(steps)).to_radians()
    center + vec2(angle.cos(), angle.sin()) * radius
  })
}

pub fn cut_corners(polygon: [Point]) -> Stroke {
  var cut = List<Point>()
  for i, point in polygon {
    next = polygon[(i + 1) % polygon.size]
    cut.extend([point.mix(next, 0.25), point.mix(next, 0.75)])
  }

  cut
}

// Splits a line's segments so that none is longer than `step`.
pub fn subdivide(line: [Point], step: F64) -> Stroke {
  var points: Stroke = [line[0]]
  for i in 1..line.size {
    count = ((line[i] - line[i - 1]).length() / step).ceil().to_int() else panic("not a length")
    for k in 1..=count { points.push(line[i - 1].mix(line[i], F64(k) / F64(count))) }
  }

  points
}

pub fn lower(edit line: [Point], drop: F64) {
  for edit point in line { point.y -= drop }
}

pub fn length_of(line: [Point]) -> F64 {
  var length = 0.0
  for i in 1..line.size { length += (line[i] - line[i - 1]).length() }
  length
}

// The point that lies `distance` along a line.
pub fn point_along(line: [Point], distance: F64) -> Point {
  var left = distance
  for i in 1..line.size {
    length = (line[i] - line[i - 1]).length()
    if left < length { return line[i - 1].mix(line[i], left / length) }
    left -= length
  }

  line[line.size - 1]
}

// The height at x of a line that runs from left to right, and stays level beyond its ends.
pub fn height_at(line: [Point], x: F64) -> F64 {
  next = line.partition_point(point => point.x <= x)
  if next == 0 { return line[0].y }
  if next == line.size { return line[next - 1].y }

  from = line[next - 1]
  from.mix(line[next], (x - from.x) / (line[next].x - from.x)).y
}

// How close a segment comes to a point.
pub fn distance(point: Point, from: Point, to: Point) -> F64 {
  along = to - from
  foot = (point - from).dot(along)
  if foot <= 0.0 { return (point - from).length() }
  if foot >= along.length_squared() { return (point - to).length() }
  along.cross(point - from).abs() / along.length()
}

// How close a line comes to a point.
pub fn gap_between(line: [Point], point: Point) -> F64 {
  var gap = F64.infinity()
  for i in 1..line.size { gap = min(gap, distance(point, line[i - 1], line[i])) }
  gap
}

// How close the edge comes to a segment, which is 0 if they cross.
pub fn Edge.gap_to(self, from: Point, to: Point) -> F64 {
  if (@to - @from).cross(from - @from) * (@to - @from).cross(to - @from) < 0.0
      and (to - from).cross(@from - from) * (to - from).cross(@to - from) < 0.0 {
    return 0.0
  }

  min(
    min(distance(from, @from, @to), distance(to, @from, @to)),
    min(distance(@from, from, to), distance(@to, from, to)),
  )
}

pub fn bounds_of(points: [Point]) -> Bounds {
  var low = points[0], high = points[0]
  for point in points {
    low = low.min(point)
    high = high.max(point)
  }

  Bounds { low, high }
}

pub fn Bounds.touch(self, other: Bounds) -> Bool {
  @low.x <= other.high.x
    and other.low.x <= @high.x
    and @low.y <= other.high.y
    and other.low.y <= @high.y
}

pub fn edges_of(polygon: [Point]) -> List<Edge> {
  List.filled_by(polygon.size, i => Edge { from: polygon[i], to: polygon[(i + 1) % polygon.size] })
}

// A point is inside a polygon if an odd number of its edges pass above it.
fn is_inside(point: Point, edges: [Edge]) -> Bool {
  above = edges.count(
    Edge { from, to } => (from.x <= point.x) != (to.x <= point.x)
      and from.y + (to.y - from.y) * (point.x - from.x) / (to.x - from.x) > point.y
  )
  above % 2 == 1
}

// How far along the segment the edge crosses it, between 0 and 1. A crossing at the edge's very end
// must not be lost to rounding, and one too many does no harm.
pub fn crossing(from: Point, to: Point, edge: Edge) -> F64? {
  along = to - from
  across = edge.to - edge.from
  turn = along.cross(across)
  if turn == 0.0 { return none }

  on_segment = (edge.from - from).cross(across) / turn
  on_edge = (edge.from - from).cross(along) / turn
  if 0.0 < on_segment < 1.0 and -1e-9 <= on_edge <= 1.0 + 1e-9 { on_segment } else { none }
}

pub fn parts_outside(line: [Point], edges: [Edge]) -> List<Stroke> {
  parts_where(
    line,
    point => not is_inside(point, edges),
    (from, to) => edges.filter_map(edge => crossing(from, to, edge)),
  )
}

// The parts of a line whose points pass a test. `cuts_of` says how far along a segment the test's
// answer may change.
pub fn parts_where(
  line: [Point],
  keep: fn(Point) -> Bool,
  cuts_of: fn(Point, Point) -> List<F64>,
) -> List<Stroke> {
  var parts = List<Stroke>(), part = List<Point>()
  for i in 1..line.size {
    var from = line[i - 1]
    cuts = cuts_of(line[i - 1], line[i]).sorted_by(cut => cut)
    for piece, to in cuts.map(cut => line[i - 1].mix(line[i], cut)) + [line[i]] {
      if keep(from.mix(to, 0.5)) {
        // A cut that changes nothing needs no corner.
        if part.is_empty() { part.push(from) } else if piece > 0 { _ = part.pop() }
        part.push(to)
      } else if not part.is_empty() {
        parts.push(replace(edit part, []))
      }

      from = to
    }
  }

  if not part.is_empty() { parts.push(part) }
  parts
}
