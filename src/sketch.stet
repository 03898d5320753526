// Draws small figures from outlines that are written as points, such as "0,0 1,2 3,0".
import vectors { vec2 }
import ./geometry { Point, Stroke }
import ./sheet { Sheet }

// Where a figure's feet are, and how many millimeters each of its units is.
pub data Spot { at: Point, scale: F64 }

pub fn Spot.point(self, x: F64, y: F64) -> Point { @at + vec2(x, y) * @scale }

pub fn Spot.path(self, points: Str) -> Stroke {
  points.words().map(word => {
    (x, some(y)) = word.cut(',') else panic("a point has a comma")
    @point(x.to_float() else panic("x is a number"), y.to_float() else panic("y is a number"))
  })
}

// The polygon with its corners rounded off.
pub fn Spot.blob(self, points: Str) -> Stroke {
  geometry.cut_corners(geometry.cut_corners(@path(points)))
}

pub fn Spot.circle(self, x: F64, y: F64, radius: F64) -> Stroke {
  geometry.arc(@point(x, y), radius * @scale, 0.0, 360.0)
}

// Blackens a polygon with strokes that lie side by side, and hides what's behind it.
pub fn ink_in(edit page: Sheet, polygon: [Point]) {
  heights = polygon.map(point => point.y).sorted_by(y => y)
  var y = heights[0] + sheet.pen_width / 2.0
  while y < heights[heights.size - 1] {
    var crossings = List<Point>()
    for i, from in polygon {
      to = polygon[(i + 1) % polygon.size]
      if (from.y <= y) != (to.y <= y) {
        crossings.push(from.mix(to, (y - from.y) / (to.y - from.y)))
      }
    }

    crossings.sort_by(point => point.x)
    for pair in crossings.chunks(2) { page.draw(pair) }
    y += 0.9 * sheet.pen_width
  }

  page.draw_solid(polygon)
}
