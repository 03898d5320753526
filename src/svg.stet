// Writes a sheet as SVG that a plotter can follow: groups of unfilled polylines, in millimeters.
import markup
import ./geometry { Point }
import ./sheet { Layer, Sheet, paper_height, paper_width, pen_width }

// SVG measures down from the top.
fn coordinates(point: Point) -> Text {
  "{point.x.to_fixed(2)},{(paper_height - point.y).to_fixed(2)}"
}

fn group(layer: Layer) -> Html {
  var lines = List<Html>()
  for stroke in layer.strokes {
    points = stroke.map(point => coordinates(point)).join(" ")
    lines.push("<polyline points=\"{points}\"/>\n")
  }

  "<g id=\"{layer.name}\">\n{lines}</g>\n"
}

pub fn encode(page: Sheet) -> Text {
  groups = page.layers.map(layer => group(layer))
  document: Html = """
    <svg xmlns="http://www.w3.org/2000/svg" width="{paper_width}mm" height="{paper_height}mm"
      viewBox="0 0 {paper_width} {paper_height}" fill="none" stroke="black" stroke-width="{pen_width}"
      stroke-linecap="round" stroke-linejoin="round">
    {groups}</svg>

    """
  document.text()
}
