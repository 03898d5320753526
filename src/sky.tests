import ./ink { is_hidden }

test "a cloud hides what's behind it" {
  var rng = random.new(0), page = Sheet.new()
  page.begin_layer("sky")
  cloud(edit rng, edit page, Spot { at: vec2(100.0, 200.0), scale: 1.0 })
  expect is_hidden(page, vec2(100.0, 199.0)) and not is_hidden(page, vec2(100.0, 204.0))
}
