// Draws small figures from outlines that are written as points, such as "0,0 1,2 3,0".
import vectors { vec2 }
import ./sheet { Point, Sheet, Stroke }

// Where a figure's feet are, and how many millimeters each of its units is.
pub data Spot { at: Point, scale: F64 }

pub fn Spot.point(self, x: F64, y: F64) -> Point { @at + vec2(x, y) * @scale }

pub fn Spot.path(self, points: Str) -> Stroke {
  points.words().map(word => {
    (x, some(y)) = word.cut(',') else panic("a point has a comma")
    @point(x.to_float() else panic("x is a number"), y.to_float() else panic("y is a number"))
  })
}

// The polygon with its corners rounded off.
pub fn Spot.blob(self, points: Str) -> Stroke { cut_corners(cut_corners(@path(points))) }

fn cut_corners(polygon: [Point]) -> Stroke {
  var cut = List<Point>()
  for i, point in polygon {
    next = polygon[(i + 1) % polygon.size]
    cut.extend([point.mix(next, 0.25), point.mix(next, 0.75)])
  }

  cut
}

// Angles are in degrees, counterclockwise from the right.
pub fn arc(center: Point, radius: F64, from: F64, to: F64) -> Stroke {
  steps = 10 + radius.to_int_clamped(0, 100) * 2
  List.filled_by(steps + 1, i => {
    angle = (from + (to - from) * F64(i) / F64(steps)).to_radians()
    center + vec2(angle.cos(), angle.sin()) * radius
  })
}

pub fn Spot.circle(self, x: F64, y: F64, radius: F64) -> Stroke {
  arc(@point(x, y), radius * @scale, 0.0, 360.0)
}

// Blackens a polygon with strokes that lie side by side, and hides what's behind it.
pub fn ink_in(edit page: Sheet, polygon: [Point]) {
  heights = polygon.map(point => point.y).sorted_by(y => y)
  var y = heights[0] + sheet.pen_width / 2.0
  while y < heights[heights.size - 1] {
    var crossings = List<Point>()
    for i, from in polygon {
      to = polygon[(i + 1) % polygon.size]
      if (from.y <= y) != (to.y <= y) {
        crossings.push(from.mix(to, (y - from.y) / (to.y - from.y)))
      }
    }

    crossings.sort_by(point => point.x)
    for pair in crossings.chunks(2) { page.draw(pair) }
    y += 0.9 * sheet.pen_width
  }

  page.draw_solid(polygon)
}
