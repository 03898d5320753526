import ./compose
import ./ink { Tracing, comes_within, dots, strokes_among, strokes_of }
import ./picture
import ./tune
import ./tunes
import ./valley { Valley }

// The rings of the last echo are centered on the cow's place.
fn echo_x(page: Sheet) -> F64 {
  ring = strokes_of(page, "last-echo")[0]
  (ring[0].x + ring[ring.size - 1].x) / 2.0
}

// Nothing of the mountains or the sky shows through the meadow, or tangles with the cow. The slopes
// stop 1 mm short of the firs and buildings.
pub fn expect_in_front(page: Sheet) {
  line = edge(max(echo_x(page), first_cow_x))
  drawn = strokes_of(page, "meadow")
  houses = Tracing(strokes_of(page, "village"))
  for x in [13.0, 60.0, 100.0, 300.0, 405.0] {
    // The village may stand in front of the edge, at the two places that are within its reach.
    point = vec2(x, geometry.height_at(line, x))
    expect drawn.any(stroke => comes_within(stroke, point, 1e-6))
      or (60.0 <= x <= 100.0 and houses.comes_within(point, 3.0))
  }

  for point in dots(strokes_among(page, [
    "melody", "strings", "poles", "pennants", "slope", "sky",
  ])) {
    expect point.y > geometry.height_at(line, point.x) - 1e-6
    expect (point.x - echo_x(page)).abs() > 16.0 or point.y > 94.0
    expect not houses.comes_within(point, 1.0)
  }
}

test "no scrap of mountain floats to the right of the cow" {
  page = picture.draw(Valley.best_for(tune.parse("g4 c5 e5"), 4))
  for point in dots(strokes_among(page, ["slope"])) {
    expect point.x < echo_x(page) or point.y > 110.0
  }
}

test "one flank runs up to the mist, and the next goes over it to the margin" {
  page = picture.draw(Valley.best_for(tune.parse("g4 c5 e5"), 4))
  expect dots(strokes_of(page, "slope-2")).any(point => point.x > echo_x(page) - 15.0)
  expect dots(strokes_of(page, "slope-3")).any(point => point.x > 405.0)
}

type CowX = Int where 340 <= it <= 384

test "the village stays 2 mm clear of the player, the dancers and the cow" (
  seed: Int,
  cow_x: CowX,
) {
  var rng = random.new(seed), page = Sheet.new()
  _ = draw(edit rng, edit page, F64(cow_x), strings: 26)  // That brings all 13 dancers.
  others = Tracing(strokes_among(page, ["player", "dancers", "cow", "last-echo"]))
  expect not dots(strokes_of(page, "village")).any(point => others.comes_within(point, 2.0))
}

test "the tune picks the number of chalets, and where they and the chapel stand" {
  var counts = Set<Int>(), first_chalets = Set<Int>(), chapels = Set<Int>()
  for seed in 1..=20 {
    strokes = strokes_of(picture.draw(Valley.best_for(compose.from_seed(seed), 4)), "village")

    // Only a chalet has a door of three sides, and only the chapel has a round stroke, its clock.
    doors = strokes.filter(
      stroke => stroke.size == 4
        and stroke[0].x == stroke[1].x
        and stroke[2].x == stroke[3].x
        and stroke[0].y == stroke[3].y < stroke[1].y
    )
    [clock] = strokes.filter(stroke => stroke.size > 10) else panic("there isn't one chapel")
    counts.add(doors.size)
    first_chalets.add((doors[0][0].x / 10.0).to_int_clamped(0, 42))
    chapels.add((clock[0].x / 10.0).to_int_clamped(0, 42))
  }

  expect counts.keys().sorted() == [2, 3, 4, 5, 6, 7]
  expect first_chalets.size >= 8 and chapels.size >= 8
}

test "the slow call's last fir isn't lost in the hatching, which still comes close to it" {
  page = picture.draw(Valley.best_for(tune.parse(tunes.slow_call), 4))
  fir = dots(strokes_of(page, "village")).filter(point => 263.0 < point.x < 270.0)
  hatching = Tracing(strokes_of(page, "slope-1"))
  expect not fir.any(point => hatching.comes_within(point, 1.0))
  expect fir.any(point => hatching.comes_within(point, 1.1))
}
