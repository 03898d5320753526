import ./tune { Tune }

// The strength of one frequency in the middle of a beat, at 200 beats a minute.
fn strength(mix: [F64], beat: Int, hertz: F64) -> F64 {
  var sine = 0.0, cosine = 0.0
  for i in 1500..5300 {
    phase = tau * hertz * F64(i) / 22_050.0
    sine += mix[beat * 6615 + i] * phase.sin()
    cosine += mix[beat * 6615 + i] * phase.cos()
  }

  sine.hypot(cosine) / 1900.0
}

test "each note is heard at its pitch after each delay, fainter every time" {
  mix = samples(Valley { tune: tune.parse("c5 g5"), delays: [0, 6, 12] }, 200)
  for (beat, hertz) in [(0, 349.2), (1, 523.8)] {
    heard = List.filled_by(3, ridge => strength(mix, beat + 3 * ridge, hertz))
    expect heard[0] > heard[1] > heard[2] > 0.05
    expect strength(mix, beat, hertz * 1.12) < 0.02
    expect strength(mix, 2, hertz) < 0.001
  }
}

test "a rest is silent, once the note before it has died away" {
  mix = samples(Valley { tune: tune.parse("c5 r:4 g5"), delays: [0, 2, 4] }, 200)
  expect mix[3 * 6615 + 1323..5 * 6615].all(sample => sample == 0.0)
  expect strength(mix, 5, 523.8) > 0.05
}

test "four ridges in unison don't clip" {
  mix = samples(Valley { tune: tune.parse("c3:4 c3 c3"), delays: [0, 2, 4, 6] }, 200)
  expect mix.all(sample => sample.abs() < 1.0)
}

// The times in seconds at which each note starts and ends, on every ridge.
fn times(valley: Valley, tempo: Tempo) -> List<(F64, F64)> {
  var spans = List<(F64, F64)>()
  for delay in valley.delays {
    var start: Int = delay
    for note in valley.tune.notes {
      end = start + note.halves
      if not note.is_rest() {
        spans.push((30.0 * F64(start) / F64(tempo), 30.0 * F64(end) / F64(tempo)))
      }

      start = end
    }
  }

  spans
}

// The saved sound is silent but for its notes, and each of them is heard from its first millisecond
// to its last. A note whose start is covered by another can't show that it's late.
fn expect_in_time(valley: Valley, tempo: Tempo) {
  file = wav(valley, tempo)
  var levels = file[44..].chunks(2).map(pair => i16.wrap(pair.le16(0) else panic("half a sample")))
  expect levels.all(level => -32_000 < level < 32_000)

  spans = times(valley, tempo).map(((start, end)) => (start * 22_050.0, end * 22_050.0))
  for (start, end) in spans {
    first = start.to_int_clamped(0, levels.size)
    last = end.to_int_clamped(0, levels.size)
    expect levels[first..first + 22].any(level => level != 0)
      and levels[last - 22..last].any(level => level != 0)
  }

  for (start, end) in spans {
    for i in start.to_int_clamped(0, levels.size)..(end + 0.06 * 22_050.0).to_int_clamped(
      0,
      levels.size,
    ) {
      levels[i] = 0
    }
  }

  expect levels.all(level => level == 0)
}

type Pitches = [tune.Pitch; 3]
type FewHalves = Int where 1 <= it <= 3

test "at any tempo, notes keep their times, and there's silence between them" (
  pitches: Pitches,
  lengths: [FewHalves; 4],
  tempo: Tempo,
) {
  tune = Tune {
    notes: [
      tune.Note { pitch: pitches[0], halves: lengths[0] },
      tune.Note { pitch: pitches[1], halves: lengths[1] },
      tune.Note { pitch: none, halves: lengths[2] },
      tune.Note { pitch: pitches[2], halves: lengths[3] },
    ],
  }

  expect_in_time(Valley.best_for(tune, 4), tempo)
}

test "notes don't drift in a long tune, or clip in a quick one" {
  tune = tune.parse(each("c3:0.5 r:0.5 ".repeat(23) + "c3:9", "c3:0.5 ".repeat(48)))
  expect_in_time(Valley { tune, delays: [0, 26, 52, 78] }, each(97, 239, 240))
}

test "the tempo changes no pitch" {
  mix = samples(Valley { tune: tune.parse("c5 g5"), delays: [0, 6, 12] }, 50)
  expect strength(mix, 3, 349.2) > 0.15 and strength(mix, 4, 523.8) > 0.15
}

test "the WAV's header gives the sizes" {
  file = wav(Valley { tune: tune.parse("c5"), delays: [0, 2, 4] }, 200)
  expect file.size == 44 + 2 * 4 * 6615
  expect file.le32(4) == u32(file.size - 8) and file.le32(40) == u32(file.size - 44)
}
