// The paper that lies within some reach of a set of lines, measured from their centers.
import vectors { vec2 }
import ./geometry { Bounds, Edge, Point, Stroke }

// `line` is the position of the segment's line among those that were added.
data Segment { from: Point, to: Point, line: Size }

// A crowded valley has thousands of segments, so each square of a grid lists those that reach it.
const square_size = 4.0
const columns = 105
const rows = 75

pub type Zone { reach: F64, squares: List<List<Segment>>, lines: Size }

pub fn Zone.around(lines: [Stroke], reach: F64) -> Zone {
  var zone = Zone { reach, squares: List.filled(columns * rows, List<Segment>()), lines: 0 }
  for line in lines { zone.add(line) }
  zone
}

// The squares along the paper's edges also stand for what's beyond them.
fn square_of(point: Point) -> (Int, Int) {
  at = point / square_size
  (at.x.to_int_clamped(0, columns - 1), at.y.to_int_clamped(0, rows - 1))
}

fn each_square(shape: [Point], reach: F64, visit: fn(Int)) {
  box = geometry.bounds_of(shape)
  (left, bottom) = square_of(box.low - vec2(reach, reach))
  (right, top) = square_of(box.high + vec2(reach, reach))
  for row in bottom..=top {
    for column in left..=right { visit(row * columns + column) }
  }
}

pub fn Zone.add(edit self, line: [Point]) {
  for i in 1..line.size {
    segment = Segment { from: line[i - 1], to: line[i], line: @lines }
    each_square(line[i - 1..=i], @reach, square => @squares[square].push(segment))
  }

  @lines += 1
}

// How close a polygon's outline comes to the lines, or the reach if it stays out of the zone. The
// line that was added in position `except` doesn't count.
pub fn Zone.gap_to(self, polygon: [Point], except: Size? = none) -> F64 {
  box = geometry.bounds_of(polygon)
  near = Bounds { low: box.low - vec2(@reach, @reach), high: box.high + vec2(@reach, @reach) }

  var gap = @reach
  each_square(polygon, 0.0, square => {
    for segment in @squares[square] {
      if segment.line == except or not near.touch(geometry.bounds_of([segment.from, segment.to])) {
        continue
      }

      edge = Edge { from: segment.from, to: segment.to }
      for i, corner in polygon {
        gap = min(gap, edge.gap_to(corner, polygon[(i + 1) % polygon.size]))
      }
    }
  })

  gap
}

pub fn Zone.has(self, point: Point) -> Bool {
  (column, row) = square_of(point)
  @squares[row * columns + column].any(
    segment => geometry.distance(point, segment.from, segment.to) < @reach
  )
}

// The greatest length of a line that's within reach of any one of the zone's lines.
pub fn Zone.longest_beside(self, line: [Point]) -> F64 {
  var beside = List.filled(@lines, 0.0), counted_at = List.filled(@lines, 0), longest = 0.0
  points = geometry.subdivide(line, @reach)
  for i in 1..points.size {
    middle = points[i - 1].mix(points[i], 0.5)
    (column, row) = square_of(middle)
    for segment in @squares[row * columns + column] {
      if counted_at[segment.line] < i
          and geometry.distance(middle, segment.from, segment.to) < @reach {
        counted_at[segment.line] = i
        beside[segment.line] += (points[i] - points[i - 1]).length()
        longest = max(longest, beside[segment.line])
      }
    }
  }

  longest
}

// Each place where the way from one point to another may go in or out of the zone, as a
// fraction of that way. Around a segment, the zone has two round ends and two straight sides.
pub fn Zone.crossings(self, from: Point, to: Point) -> List<F64> {
  var cuts = List<F64>()
  way = to - from
  each_square([from, to], 0.0, square => {
    for segment in @squares[square] {
      for end in [segment.from, segment.to] {
        nearest = (end - from).dot(way) / way.length_squared()
        half_chord_squared = @reach * @reach - (from.mix(to, nearest) - end).length_squared()
        if half_chord_squared > 0.0 {
          half = (half_chord_squared / way.length_squared()).sqrt()
          for cut in [nearest - half, nearest + half] {
            if 0.0 < cut < 1.0 { cuts.push(cut) }
          }
        }
      }

      along = (segment.to - segment.from).normalize_or_zero()
      for aside in [vec2(-along.y, along.x) * @reach, vec2(along.y, -along.x) * @reach] {
        side = Edge { from: segment.from + aside, to: segment.to + aside }
        if geometry.crossing(from, to, side) is some(cut) { cuts.push(cut) }
      }
    }
  })

  cuts
}

pub fn Zone.parts_outside(self, line: [Point]) -> List<Stroke> {
  geometry.parts_where(line, point => not @has(point), (from, to) => @crossings(from, to))
}

pub fn Zone.length_outside(self, line: [Point]) -> F64 {
  @parts_outside(line).sum(part => geometry.length_of(part))
}
