// Sets a title on one line at the top left of the sheet, and keeps the paper around it clear.
import vectors { vec2 }
import ./alphabet
import ./geometry { Stroke }
import ./sheet { Sheet, paper_height, paper_width, pen_width, slack }
import ./sketch { Spot }
import ./title { Title }

const first_cell_x = 20.0
const cell_width = 7.0
const baseline_y = paper_height - 32.0

// This leaves 3 mm of paper between the edges of two lines.
const clearance = 3.0 + pen_width + slack

pub type Lettering { strokes: List<Stroke> }

pub fn Lettering.of(name: Title) -> Lettering {
  var strokes = List<Stroke>()
  for i, capital in name.capitals {
    left = first_cell_x + cell_width * F64(i) + (cell_width - alphabet.width) / 2.0
    strokes.append(alphabet.strokes(capital, Spot { at: vec2(left, baseline_y), scale: 1.0 }))
  }

  Lettering { strokes }
}

pub fn Lettering.draw(self, edit page: Sheet) {
  page.begin_layer("title")
  for stroke in @strokes { page.draw(stroke) }
}

// How far these lines have to move down to clear the box around the lettering. Only what's to its
// right may stay as high as it is.
pub fn Lettering.drop_for(self, lines: [Stroke]) -> F64 {
  box = geometry.bounds_of(@strokes.flat_map(stroke => copy stroke))
  ceiling = box.low.y - clearance
  beyond = geometry.edges_of(
    geometry.rectangle(box.high.x + clearance, 0.0, 2.0 * paper_width, paper_height)
  )
  var drop = 0.0
  for line in lines {
    for part in geometry.parts_outside(line, beyond) {
      drop = max(drop, geometry.bounds_of(part).high.y - ceiling)
    }
  }

  drop
}
