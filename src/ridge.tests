import ./ink { Tracing, dots, is_hidden, melodies_of, strokes_among, strokes_of }
import ./picture
import ./tune
import ./valley { Valley }

// The slopes' ink stops 1 mm short of every string, unless it's within 1.5 mm of a melody. It
// stops short of a pennant even there, or an excused one could be lost in it.
pub fn expect_clear_of_strings(page: Sheet) {
  strings = Tracing(strokes_of(page, "strings"))
  pennants = Tracing(strokes_of(page, "pennants").map(stroke => stroke + [stroke[0]]))
  melodies = Tracing(melodies_of(page))
  for point in dots(strokes_among(page, ["slope"])) {
    expect not pennants.comes_within(point, 1.0)
    expect not strings.comes_within(point, 1.0) or melodies.comes_within(point, 1.5)
  }
}

test "strings and pennants don't run through the hatching of a few wide notes" {
  picture.expect_every_rule(tune.parse("g4 c5 e5"), 4)
}

const no_village = Foreground { village_ink: [], mist: meadow.mist(380.0) }

test "a ridge hides what's below its skyline and nothing above, however dry its brush" {
  var rng = random.new(0), page = Sheet.new()
  skyline = Skyline.of(edit rng, Valley.best_for(tune.parse("g4:2 c5 e5:3"), 3), 1)
  page.begin_layer("slope")
  draw(edit rng, edit page, skyline, each(0.0, 1.0), [], no_village)
  for point in skyline.melody() {
    expect is_hidden(page, point - vec2(0.0, 2.0)) and is_hidden(page, vec2(point.x, 20.0))
    expect not is_hidden(page, point + vec2(0.0, 2.0))
  }
}

fn slope_ink(skyline: Skyline, strings: [String]) -> List<Stroke> {
  var rng = random.new(0), page = Sheet.new()
  page.begin_layer("slope")
  draw(edit rng, edit page, skyline, 0.0, strings, no_village)
  strokes_of(page, "slope")
}

test "a string takes only the ink beside it, and none that's close under the melody" {
  var rng = random.new(0)
  valley = Valley.best_for(tune.parse("g4:2 c5 e5:3"), 3)
  skyline = Skyline.of(edit rng, valley, 1)
  summit = skyline.peaks[2].summit
  path: Stroke = [summit + vec2(-8.0, 20.0), summit + vec2(12.0, -40.0)]
  left = Tracing(slope_ink(skyline, [String { meeting: valley.meetings()[0], path }]))
  taken = dots(slope_ink(skyline, [])).filter(point => not left.comes_within(point, 0.13))
  expect not taken.is_empty()
  for point in taken {
    expect ink.comes_within(path, point, 1.1) and not ink.comes_within(skyline.melody(), point, 1.3)
  }
}

test "a note's brushwork ends at a pass, and leaves no scrap beyond it" {
  var rng = random.new(0)
  skyline = Skyline.of(edit rng, Valley.best_for(tune.parse("g4:8 r:0.5 c5:2"), 3), 0)
  passes = skyline.passes()
  strokes = peak_ink(edit rng, skyline.peaks[0], 0.0)
  expect dots(strokes).any(point => point.x > passes[0].to.x)
  kept = dots(until_passes(strokes, skyline.peaks[0].summit.x, passes))
  expect not kept.is_empty() and kept.all(point => point.x < passes[0].from.x)
}
