import ./ink { is_hidden }

expect dancer_count(0) == 0
expect dancer_count(1) == 1
expect dancer_count(9) == 5
expect dancer_count(100) == 13

test "a fir, a chalet and the chapel hide what's behind them" {
  var rng = random.new(0), page = Sheet.new()
  page.begin_layer("village")
  fir(edit rng, edit page, Spot { at: vec2(50.0, 50.0), scale: 1.0 })
  chalet(edit page, Spot { at: vec2(100.0, 50.0), scale: 1.0 })
  chapel(edit page, Spot { at: vec2(150.0, 50.0), scale: 1.0 })
  for x in [50.0, 100.0, 150.0] {
    expect is_hidden(page, vec2(x, 55.0)) and not is_hidden(page, vec2(x - 10.0, 55.0))
  }
}
