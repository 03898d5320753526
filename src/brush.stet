// Imitates an ink brush with a bundle of fine pen lines, one for each bristle.
import math { pi, tau }
import random
import vectors { vec2 }
import ./geometry { Point, Stroke }
import ./sheet

// The unbroken runs of a line's points that pass a test.
pub fn runs_where(line: [Point], keep: fn(Int, Point) -> Bool) -> List<Stroke> {
  var runs = List<Stroke>(), start = 0
  for i in 0..=line.size {
    if i < line.size and keep(i, line[i]) { continue }
    if i - start >= 2 { runs.push(copy line[start..i]) }
    start = i + 1
  }

  runs
}

// How the paper takes ink along a stroke, from 0 to 1.
data Grain { slow: F64, fast: F64 }

fn Grain.new(edit rng: random.Rng) -> Grain {
  Grain { slow: rng.float() * tau, fast: rng.float() * tau }
}

fn Grain.at(self, millimeters: F64) -> F64 {
  0.5 + 0.3 * (@slow + millimeters * 0.31).sin() + 0.2 * (@fast + millimeters * 0.83).sin()
}

// One sweep of the brush. It touches down on the spine, swells out to `spread` beside it and lifts
// off again. With a `dryness` of 0 it's nearly solid, and by 1 only a few scratches are left. The
// outer bristles and the end of the sweep run dry first.
pub fn sweep(edit rng: random.Rng, spine: [Point], spread: Point, dryness: F64) -> List<Stroke> {
  points = geometry.subdivide(spine, 0.7)
  length = geometry.length_of(spine)
  bristles = (spread.length() / (0.36 + 0.4 * dryness)).ceil().to_int() else panic("not a width")
  paper = Grain.new(edit rng)

  var strokes = List<Stroke>()
  for bristle in 1..=bristles {
    outward = (F64(bristle) - 0.5 * rng.float()) / F64(bristles)
    grain = Grain.new(edit rng)
    load = rng.float()
    last = F64(points.size - 1)
    track = List.filled_by(points.size, i => {
      along = F64(i) / last
      pressure =
        (pi * along.pow(0.9)).sin().abs().pow(1.15) * (0.8 + 0.2 * paper.at(along * length))
      points[i] + spread * outward * pressure
    })

    strokes.append(runs_where(track, (i, _) => {
      along = F64(i) / last
      ink = 0.5 * grain.at(along * length) + 0.25 * paper.at(along * length * 1.7) + 0.25 * load

      // Where the bundle is thin, most bristles lift, so that the pen doesn't wear through.
      is_down = min(along, 1.0 - along) > 0.16 * load * outward.sqrt()
      is_down
        and ink > 0.12 + 0.3 * dryness + 0.34 * outward * outward + 0.2 * along * along * outward
    }))
  }

  strokes
}

// A border is less than a pen's width from its line, so that no paper shows between the two.
pub const border_offset = 0.8 * sheet.pen_width

// Runs along the left of a line, and around its end.
fn left_edge(line: [Point]) -> Stroke {
  var edge = List<Point>()
  for i in 1..line.size {
    along = line[i] - line[i - 1]
    turn = if line.get(i + 1) is some(next) {
      along.cross(next - line[i]).atan2(along.dot(next - line[i]))
    } else {
      -pi
    }

    // The outside of a bend is rounded, so that a sharp summit gets no thinner and grows no spike.
    steps = max((-turn / (pi / 6.0)).ceil().to_int() else panic("not an angle"), 1)
    edge.push(line[i - 1] + to_left(along, 0.0))
    for step in 0..steps {
      edge.push(line[i] + to_left(along, turn * F64(step) / F64(steps)))
    }
  }

  edge
}

fn to_left(along: Point, turn: F64) -> Point {
  angle = along.y.atan2(along.x) + turn
  vec2(-angle.sin(), angle.cos()) * border_offset
}

// A loop around a line, which thickens it to 0.65 mm of solid ink. It goes on both sides, since
// there's no room for it inside the tip of a narrow peak.
pub fn border(line: [Point]) -> Stroke {
  geometry.closed(left_edge(line) + left_edge(line.reversed()))
}
