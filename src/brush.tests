import vectors { vec2 }

fn ink(seed: Int, width: F64, dryness: F64) -> F64 {
  var rng = random.new(seed)
  strokes = sweep(edit rng, [vec2(0.0, 0.0), vec2(60.0, 0.0)], vec2(0.0, width), dryness)
  for stroke in strokes { expect stroke.all(point => 0.0 <= point.y <= width) }
  strokes.sum(stroke => geometry.length_of(stroke))
}

test "a wider sweep leaves more ink, and a drier one less" (seed: Int) {
  expect ink(seed, 8.0, 0.0) > 2.0 * ink(seed, 2.0, 0.0)
  expect ink(seed, 8.0, 0.0) > 2.0 * ink(seed, 8.0, 1.0)
}

test "runs break where the test fails, and a lone point is dropped" {
  line = geometry.subdivide([vec2(0.0, 0.0), vec2(8.0, 0.0)], 1.0)
  runs = runs_where(line, (i, _) => i != 2 and i != 4)
  expect runs.map(run => run.map(point => point.x)) == [[0.0, 1.0], [5.0, 6.0, 7.0, 8.0]]
}
