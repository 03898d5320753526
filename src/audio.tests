import ./tune

// The strength of one frequency in the middle of a beat.
fn strength(mix: [F64], beat: Int, hertz: F64) -> F64 {
  var sine = 0.0, cosine = 0.0
  for i in 1500..5300 {
    phase = tau * hertz * F64(i) / 22_050.0
    sine += mix[beat * 6615 + i] * phase.sin()
    cosine += mix[beat * 6615 + i] * phase.cos()
  }

  sine.hypot(cosine) / 1900.0
}

test "each note is heard at its pitch after each delay, fainter every time" {
  mix = samples(Valley { melody: tune.parse("c5 g5"), delays: [0, 6, 12] })
  for (beat, hertz) in [(0, 349.2), (1, 523.8)] {
    heard = List.filled_by(3, ridge => strength(mix, beat + 3 * ridge, hertz))
    expect heard[0] > heard[1] > heard[2] > 0.05
    expect strength(mix, beat, hertz * 1.12) < 0.02
    expect strength(mix, 2, hertz) < 0.001
  }
}

test "a rest is silent, once the note before it has died away" {
  mix = samples(Valley { melody: tune.parse("c5 r:4 g5"), delays: [0, 2, 4] })
  expect mix[3 * 6615 + 1323..5 * 6615].all(sample => sample == 0.0)
  expect strength(mix, 5, 523.8) > 0.05
}

test "four ridges in unison don't clip" {
  mix = samples(Valley { melody: tune.parse("c3:4 c3 c3"), delays: [0, 2, 4, 6] })
  expect mix.all(sample => sample.abs() < 1.0)
}

test "the header gives the sizes" {
  file = wav(Valley { melody: tune.parse("c5"), delays: [0, 2, 4] })
  expect file.size == 44 + 2 * 4 * 6615
  expect file.le32(4) == u32(file.size - 8) and file.le32(40) == u32(file.size - 44)
}
