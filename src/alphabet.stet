// Plain capitals for a pen, with digits and a few marks.
import ./geometry { Point, Stroke }
import ./sketch { Spot }

pub const width = 5.0

// Each character is at most `width` units wide, and a letter or a digit is 8 tall. Semicolons part
// its strokes. A stroke curves toward a point that's marked ~, and a point by itself is a dot.
table shape_of(character: Char) -> Str? {
  'A' or 'Ä' => "0,0 2.5,8 5,0; 0.75,2.4 4.25,2.4"
  'B'        => "0,4.3 2.7,4.3 ~5,4.3 5,2.15 ~5,0 2.7,0 0,0 0,8 2.5,8 ~4.5,8 4.5,6.15 ~4.5,4.3 2.5,4.3"
  'C'        => "5,6.3 ~4.5,8 2.7,8 ~0,8 0,4 ~0,0 2.7,0 ~4.5,0 5,1.7"
  'D'        => "0,0 0,8 1.6,8 ~5,8 5,4 ~5,0 1.6,0 0,0"
  'E'        => "4.8,8 0.2,8 0.2,0 4.8,0; 0.2,4.2 3.8,4.2"
  'F'        => "4.8,8 0.2,8 0.2,0; 0.2,4.2 3.8,4.2"
  'G'        => "4.9,6.4 ~4.4,8 2.7,8 ~0,8 0,4 ~0,0 2.7,0 ~4.2,0 5,0.9 5,3.6 2.7,3.6"
  'H'        => "0,8 0,0; 0,4.2 5,4.2; 5,8 5,0"
  'I'        => "1.2,8 3.8,8; 2.5,8 2.5,0; 1.2,0 3.8,0"
  'J'        => "4.4,8 4.4,2.4 ~4.4,0 2.3,0 ~0.2,0 0.2,2.2"
  'K'        => "0.2,8 0.2,0; 4.8,8 0.2,2.8; 1.81,4.62 5,0"
  'L'        => "0.4,8 0.4,0 4.9,0"
  'M'        => "0,0 0,8 2.5,2.4 5,8 5,0"
  'N'        => "0,0 0,8 5,0 5,8"
  'O' or 'Ö' => "2.5,8 ~0,8 0,4 ~0,0 2.5,0 ~5,0 5,4 ~5,8 2.5,8"
  'P'        => "0.2,0 0.2,8 2.6,8 ~4.9,8 4.9,5.75 ~4.9,3.5 2.6,3.5 0.2,3.5"
  'Q'        => "2.5,8 ~0,8 0,4 ~0,0 2.5,0 ~5,0 5,4 ~5,8 2.5,8; 2.7,2.5 5,0"
  'R'        => "0.2,0 0.2,8 2.6,8 ~4.8,8 4.8,5.9 ~4.8,3.8 2.6,3.8 0.2,3.8; 2.6,3.8 5,0"
  'S'        => "4.7,6.6 ~4.3,8 2.5,8 ~0.3,8 0.3,6.1 ~0.3,4.7 2.5,4.15 ~4.9,3.55 4.9,2 ~4.9,0 2.5,0 ~0.5,0 0.1,1.6"
  'T'        => "0,8 5,8; 2.5,8 2.5,0"
  'U' or 'Ü' => "0,8 0,2.7 ~0,0 2.5,0 ~5,0 5,2.7 5,8"
  'V'        => "0,8 2.5,0 5,8"
  'W'        => "0,8 1.1,0 2.5,5.6 3.9,0 5,8"
  'X'        => "0,8 5,0; 5,8 0,0"
  'Y'        => "0,8 2.5,3.8 5,8; 2.5,3.8 2.5,0"
  'Z'        => "0.2,8 5,8 0,0 5,0"
  '0'        => "2.5,8 ~0.4,8 0.4,4 ~0.4,0 2.5,0 ~4.6,0 4.6,4 ~4.6,8 2.5,8; 4.07,7 0.93,1"
  '1'        => "0.7,5.9 3.1,8 3.1,0"
  '2'        => "0.3,6.2 ~0.5,8 2.5,8 ~4.6,8 4.6,5.9 ~4.6,4.7 3.2,3.2 0.2,0 4.8,0"
  '3'        => "0.5,8 4.5,8 2,4.8 ~4.8,4.8 4.8,2.4 ~4.8,0 2.4,0 ~0.7,0 0.2,1.4"
  '4'        => "3.8,0 3.8,8 0,2.3 5,2.3"
  '5'        => "4.4,8 0.8,8 0.5,4.4 ~1.3,5 2.4,5 ~4.8,5 4.8,2.5 ~4.8,0 2.4,0 ~0.7,0 0.2,1.4"
  '6'        => "3.7,8 ~0.2,7.3 0.2,2.5 ~0.2,0 2.5,0 ~4.8,0 4.8,2.4 ~4.8,4.8 2.6,4.8 ~0.5,4.8 0.2,2.5"
  '7'        => "0.2,8 4.8,8 1.7,0"
  '8'        => "2.5,4.4 ~0.6,4.4 0.6,6.2 ~0.6,8 2.5,8 ~4.4,8 4.4,6.2 ~4.4,4.4 2.5,4.4 ~0.2,4.4 0.2,2.2 ~0.2,0 2.5,0 ~4.8,0 4.8,2.2 ~4.8,4.4 2.5,4.4"
  '9'        => "1.3,0 ~4.8,0.7 4.8,5.5 ~4.8,8 2.5,8 ~0.2,8 0.2,5.6 ~0.2,3.2 2.4,3.2 ~4.5,3.2 4.8,5.5"
  '.'        => "2.5,0.35"
  ','        => "2.5,0.35; 2.85,0.35 ~2.85,-0.8 1.9,-1.4"
  '\''       => "2.5,8 2.5,5.6"
  '-'        => "0.8,3.6 4.2,3.6"
  ' '        => ""
  else       => none
}

pub fn has(character: Char) -> Bool { shape_of(character) is not none }

// Two rings make a solid dot.
fn dot(spot: Spot, x: F64, y: F64) -> Stroke { spot.circle(x, y, 0.35) + spot.circle(x, y, 0.12) }

fn trace_stroke(spot: Spot, written: Str) -> Stroke {
  points = spot.path(written.replace("~", ""))
  if points is [center] { return dot(Spot { ..spot, at: center }, 0.0, 0.0) }

  var stroke = List<Point>()
  for i, word in written.words().list() {
    if word.starts_with("~") {
      bend = geometry.curve(points[i - 1], points[i], points[i + 1])
      stroke.extend(bend[1..bend.size - 1])
    } else {
      stroke.push(points[i])
    }
  }

  stroke
}

// The spot is at the character's left, on the baseline.
pub fn strokes(character: Char, spot: Spot) -> List<Stroke> {
  written = shape_of(character) else panic("the alphabet has no such character")
  if written.is_empty() { return [] }

  var drawn = written.split(';').map(part => trace_stroke(spot, part))
  if character is 'Ä' | 'Ö' | 'Ü' { drawn.extend([dot(spot, 1.3, 9.4), dot(spot, 3.7, 9.4)]) }
  drawn
}
