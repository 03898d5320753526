test "a path is placed and scaled" {
  spot = Spot { at: vec2(10.0, 20.0), scale: 2.0 }
  expect spot.path("0,0 -1,2.5") == [vec2(10.0, 20.0), vec2(8.0, 25.0)]
}

test "inking fills both arms of a U, and not the gap" {
  var page = Sheet.new()
  page.begin_layer("u")
  spot = Spot { at: vec2(50.0, 50.0), scale: 10.0 }
  ink_in(edit page, spot.path("0,0 3,0 3,2 2,2 2,1 1,1 1,2 0,2"))

  area = 500.0
  outline = 120.0
  drawn = page.layers[0].strokes.sum(stroke => geometry.length_of(stroke))
  expect area < (drawn - outline) * sheet.pen_width < 1.15 * area
}
