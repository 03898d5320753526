import ./ink { is_hidden }

expect dancer_count(0) == 0
expect dancer_count(1) == 1
expect dancer_count(9) == 5
expect dancer_count(100) == 13

test "a fir, a chalet and the chapel hide what's behind them" {
  var rng = random.new(0), page = Sheet.new()
  page.begin_layer("village")
  fir(edit rng, edit page, Spot { at: vec2(50.0, 50.0), scale: 1.0 })
  chalet(edit page, Spot { at: vec2(100.0, 50.0), scale: 1.0 })
  chapel(edit page, Spot { at: vec2(150.0, 50.0), scale: 1.0 })
  for x in [50.0, 100.0, 150.0] {
    expect is_hidden(page, vec2(x, 55.0)) and not is_hidden(page, vec2(x - 10.0, 55.0))
  }
}

test "there's one chapel and two to seven chalets, each on its own plot" (seed: Int) {
  var rng = random.new(seed)
  row = plots(edit rng)
  expect row.count(plot => plot.is_chapel) == 1 and 2 <= row.size - 1 <= 7
  expect row[0].left >= 72.0 and row[row.size - 1].right <= 262.0
  for i in 1..row.size { expect row[i].left >= row[i - 1].right + 0.99 }
}
