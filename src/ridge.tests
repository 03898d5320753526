import ./ink { is_hidden }
import ./tune
import ./valley { Valley }

test "a ridge hides what's below its skyline and nothing above, however dry its brush" {
  var rng = random.new(0), page = Sheet.new()
  outline = Skyline.of(edit rng, Valley.best_for(tune.parse("g4:2 c5 e5:3"), 3), 1)
  page.begin_layer("slope")
  draw(edit rng, edit page, outline, each(0.0, 1.0))
  for point in outline.crest() {
    expect is_hidden(page, point - vec2(0.0, 2.0)) and is_hidden(page, vec2(point.x, 20.0))
    expect not is_hidden(page, point + vec2(0.0, 2.0))
  }
}
