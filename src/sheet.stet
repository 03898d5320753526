// A sheet of paper for one pen. It's drawn from front to back, and whatever has been drawn as
// solid hides the lines that come after it, since a plotter can't paint over anything.
import vectors { vec2 }
import ./geometry { Bounds, Edge, Point, Stroke }

// The paper is A3. Points are in millimeters from its bottom left corner.
pub const paper_width = 420.0
pub const paper_height = 297.0
pub const margin = 12.0
pub const pen_width = 0.25

// What's added to a least distance, so that it still holds when the points are rounded and saved.
pub const slack = 0.05

pub data Layer { name: Text, strokes: List<Stroke> }

data Cover { edges: List<Edge>, bounds: Bounds }

pub type Sheet { pub readonly layers: List<Layer>, covers: List<Cover> }

// The margins start out covered, so that no stroke can leave the paper.
pub fn Sheet.new() -> Sheet {
  var sheet = Sheet { layers: [], covers: [] }
  far = 10_000.0
  sheet.cover(geometry.rectangle(-far, -far, margin, far))
  sheet.cover(geometry.rectangle(paper_width - margin, -far, far, far))
  sheet.cover(geometry.rectangle(-far, -far, far, margin))
  sheet.cover(geometry.rectangle(-far, paper_height - margin, far, far))
  sheet
}

// Names the strokes that follow.
pub fn Sheet.begin_layer(edit self, name: Str) { @layers.push(Layer { name, strokes: [] }) }

// Draws the parts of a line that nothing hides.
pub fn Sheet.draw(edit self, line: [Point]) {
  require not @layers.is_empty()

  if line.size < 2 { return }

  var pieces = @visible_parts(line)

  // A shorter piece would only leave a blot.
  pieces.retain(piece => geometry.length_of(piece) >= pen_width / 2.0)
  @layers[@layers.size - 1].strokes.append(pieces)
}

fn Sheet.visible_parts(self, line: [Point]) -> List<Stroke> {
  bounds = geometry.bounds_of(line)
  var pieces: List<Stroke> = [copy line]
  for cover in @covers {
    if not cover.bounds.touch(bounds) { continue }

    // Only the edges straight above or below the line can cross it or enclose it.
    edges = cover.edges.filter(
      edge => max(edge.from.x, edge.to.x) >= bounds.low.x
        and min(edge.from.x, edge.to.x) <= bounds.high.x
    )
    pieces = pieces.flat_map(piece => geometry.parts_outside(piece, edges))
  }

  pieces
}

// Draws lines, but keeps them out of a polygon.
pub fn Sheet.draw_outside(edit self, lines: [Stroke], polygon: [Point]) {
  @cover(polygon)
  for line in lines { @draw(line) }
  _ = @covers.pop()
}

// Hides whatever is drawn later inside this polygon.
pub fn Sheet.cover(edit self, polygon: [Point]) {
  @covers.push(Cover { edges: geometry.edges_of(polygon), bounds: geometry.bounds_of(polygon) })
}

// Outlines a polygon, and hides what's behind it.
pub fn Sheet.draw_solid(edit self, polygon: [Point]) {
  @draw(geometry.closed(polygon))
  @cover(polygon)
}

// Adds layers that were drawn on another sheet. Nothing here hides them, so they have to be inside
// the margins.
pub fn Sheet.add_layers(edit self, layers: [Layer]) { @layers.extend(layers) }

// What reached the paper in the layer with this name.
pub fn Sheet.ink_in_layer(self, name: Str) -> List<Stroke> {
  layer = @layers.first_where(layer => layer.name == name) else panic("there's no such layer")
  layer.strokes
}

// The polygon between a line that runs from left to right and the top of the paper.
pub fn sky_above(line: [Point]) -> Stroke {
  line + [vec2(line[line.size - 1].x, paper_height), vec2(line[0].x, paper_height)]
}

// The polygon between a line that runs from left to right and the bottom of the paper.
pub fn ground_below(line: [Point]) -> Stroke {
  line + [vec2(line[line.size - 1].x, 0.0), vec2(line[0].x, 0.0)]
}
