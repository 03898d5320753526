import ./echoes { RidgeCount }
import ./ink { dots, passes, strokes_among, strokes_of }
import ./picture
import ./tune { Tune }
import ./valley { Valley }

// The rings of the last echo are centered on the cow's place.
fn echo_x(page: Sheet) -> F64 {
  ring = strokes_of(page, "last-echo")[0]
  (ring[0].x + ring[ring.size - 1].x) / 2.0
}

// Nothing of the mountains or the sky shows through the meadow, or tangles with the cow.
fn expect_in_front(page: Sheet) {
  line = edge(max(echo_x(page), first_cow_x))
  drawn = strokes_of(page, "meadow")
  for x in [60.0, 100.0, 300.0, 405.0] {
    expect drawn.any(stroke => passes(stroke, vec2(x, skyline.height_at(line, x)), 1e-6))
  }

  for point in dots(strokes_among(page, [
    "melody", "strings", "poles", "pennants", "slope", "sky",
  ])) {
    expect point.y > skyline.height_at(line, point.x) - 1e-6
    expect (point.x - echo_x(page)).abs() > 16.0 or point.y > 94.0
  }
}

test "the meadow and the cow hide what's behind them" (melody: Tune, ridges: RidgeCount) {
  expect_in_front(picture.draw(Valley.best_for(melody, ridges)))
}

test "they do so for any whole tune" (notes: ink.WholeNotes, ridges: RidgeCount) {
  expect_in_front(picture.draw(Valley.best_for(ink.whole_tune(notes), ridges)))
}

test "they do so for the sample tunes too" {
  expect_in_front(picture.draw(Valley.best_for(ink.sample_tune(), each(3, 4))))
}

test "no scrap of mountain floats to the right of the cow" {
  page = picture.draw(Valley.best_for(tune.parse("g4 c5 e5"), 4))
  for point in dots(strokes_among(page, ["slope"])) {
    expect point.x < echo_x(page) or point.y > 110.0
  }
}

test "one flank runs up to the mist, and the next passes over it to the margin" {
  page = picture.draw(Valley.best_for(tune.parse("g4 c5 e5"), 4))
  expect dots(strokes_of(page, "slope-2")).any(point => point.x > echo_x(page) - 15.0)
  expect dots(strokes_of(page, "slope-3")).any(point => point.x > 405.0)
}
