fn blank() -> Sheet {
  var sheet = Sheet.new()
  sheet.begin_layer("test")
  sheet
}

fn Sheet.ends(self) -> List<(F64, F64)> {
  @layers[0].strokes.map(stroke => (stroke[0].x.round_to(6), stroke[stroke.size - 1].x.round_to(6)))
}

test "a cover hides what's drawn after it, and not before" {
  var sheet = blank()
  sheet.draw([vec2(20.0, 50.0), vec2(90.0, 50.0)])
  sheet.cover(geometry.rectangle(40.0, 40.0, 60.0, 60.0))
  sheet.draw([vec2(20.0, 55.0), vec2(90.0, 55.0)])
  sheet.draw([vec2(45.0, 45.0), vec2(55.0, 55.0)])
  expect sheet.ends() == [(20.0, 90.0), (20.0, 40.0), (60.0, 90.0)]
}

test "a solid is outlined and hides what's drawn after it" {
  var sheet = blank()
  sheet.draw_solid(geometry.rectangle(40.0, 40.0, 60.0, 60.0))
  sheet.draw([vec2(20.0, 50.0), vec2(90.0, 50.0)])
  expect geometry.length_of(sheet.layers[0].strokes[0]) == 80.0
  expect sheet.ends()[1..] == [(20.0, 40.0), (60.0, 90.0)]
}

test "a line shows in the gap between two peaks, and is cut where it runs through corners" {
  var sheet = blank()
  sheet.cover([
    vec2(20.0, 20.0),
    vec2(40.0, 60.0),
    vec2(50.0, 40.0),
    vec2(60.0, 60.0),
    vec2(80.0, 20.0),
  ])
  sheet.draw([vec2(20.0, 50.0), vec2(80.0, 50.0)])
  sheet.draw([vec2(50.0, 90.0), vec2(50.0, 20.0)])
  expect sheet.ends() == [(20.0, 35.0), (45.0, 55.0), (65.0, 80.0), (50.0, 50.0)]
  expect sheet.layers[0].strokes[3].last() == vec2(50.0, 40.0)
}

test "nothing is drawn in the margins" (points: List<(i8, i8)>) {
  var sheet = blank()
  sheet.draw(points.map(((x, y)) => vec2(F64(x) * 4.0 + 12.0, F64(y) * 4.0 + 12.0)))
  for stroke in sheet.layers[0].strokes {
    expect stroke.all(point => 11.999 < point.x < 408.001 and 11.999 < point.y < 285.001)
  }
}

type Near = Int where 20 <= it <= 40

test "as much of a line is drawn as lies outside a diamond" (a: (Near, Near), b: (Near, Near)) {
  var sheet = blank()
  sheet.cover([vec2(30.0, 23.5), vec2(36.5, 30.0), vec2(30.0, 36.5), vec2(23.5, 30.0)])
  line = [vec2(F64(a.0), F64(a.1)), vec2(F64(b.0), F64(b.1))]
  sheet.draw(line)

  samples = List.filled_by(1000, i => line[0].mix(line[1], (F64(i) + 0.5) / 1000.0))
  outside = samples.count(point => (point.x - 30.0).abs() + (point.y - 30.0).abs() > 6.5)
  drawn = sheet.layers[0].strokes.sum(stroke => geometry.length_of(stroke))
  expect drawn.is_near(geometry.length_of(line) * F64(outside) / 1000.0, 0.06)
}

test "another sheet's layers are added whole, and each layer's ink can be found by its name" {
  var sheet = blank(), other = Sheet.new()
  box = geometry.rectangle(40.0, 40.0, 60.0, 60.0)
  other.begin_layer("box")
  other.draw_solid(box)
  sheet.cover(geometry.rectangle(30.0, 30.0, 50.0, 50.0))
  sheet.add_layers(other.layers)
  sheet.begin_layer("behind")
  sheet.draw([vec2(45.0, 20.0), vec2(45.0, 280.0)])
  expect sheet.ink_in_layer("box") == [box + [vec2(40.0, 40.0)]]
  expect sheet.ink_in_layer("behind").flat_map(line => line.map(point => point.y.round()))
    == [20.0, 30.0, 50.0, 280.0]
}
