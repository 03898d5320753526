import ./compose

// The pitch that's heard from a ridge on a half beat, if any.
fn heard(tune: Tune, delay: Int, half: Int) -> Pitch? {
  var start = delay
  for note in tune.notes {
    if start <= half < start + note.halves { return note.pitch }
    start += note.halves
  }

  none
}

// README.md's scores, by the ratio of two pitches once it's been brought within an octave.
fn points(a: Pitch, b: Pitch) -> Int {
  high: Int = max(a, b)
  var low: Int = min(a, b)
  while 2 * low <= high { low *= 2 }

  common = high.gcd(low)
  match (high / common, low / common) {
    (6, 5) | (5, 4) | (8, 5) | (5, 3) => 3
    (4, 3) | (3, 2) => 2
    (1, 1) => 1
    else => -4
  }
}

test "a half beat of any two notes scores what README.md says" {
  for a in 2..=16 {
    for b in 2..=16 { expect duet_score([a, b], 1) == points(a, b) }
  }
}

// A plain model of the score, which listens to the whole valley one half beat at a time.
fn listen(tune: Tune, delays: [Int]) -> Int {
  var total = 0
  for half in 0..3 * tune.halves() + 6 {
    sounding = delays.filter_map(delay => heard(tune, delay, half))
    for index, pitch in sounding {
      total += sounding[..index].sum(other => points(pitch, other))
    }
  }

  total
}

// No allowed delays sound better than those that are found, or as good and sooner.
fn expect_best(tune: Tune, ridges: RidgeCount) {
  step = if tune.text().contains(".5") { 1 } else { 2 }
  steps = tune.halves() / step
  allowed = List
    .filled_by(steps, gap => gap + 1)
    .filter(gap => 5 * (gap + 1) > 2 * steps and (3 * gap <= 2 * steps or gap == 1))
    .map(gap => gap * step)
  found: List<Int> = best_delays(tune, ridges).map(delay => Int(delay))
  for ridge in 1..ridges { expect allowed.has(found[ridge] - found[ridge - 1]) }

  best = listen(tune, found)
  for a in allowed {
    for b in allowed {
      for c in allowed {
        other: List<Int> = [0, a, a + b, a + b + c][..ridges]
        total = listen(tune, other)
        expect total < best or (total == best and found <= other)
      }
    }
  }
}

type FewNotes = List<(Pitch, FewBeats)> where 1 <= it.size <= 5
type FewBeats = Int where 1 <= it <= 3

test "the best delays are found for any tune in whole beats" (notes: FewNotes, ridges: RidgeCount) {
  expect_best(
    Tune { notes: notes.map(((pitch, beats)) => Note { pitch, halves: 2 * beats }) },
    ridges,
  )
}

type ShortNotes = List<(Pitch, FewHalves)> where 1 <= it.size <= 6
type FewHalves = Int where 1 <= it <= 4

test "the best delays are found for any tune with half beats" (
  notes: ShortNotes,
  ridges: RidgeCount,
) {
  expect_best(Tune { notes: notes.map(((pitch, halves)) => Note { pitch, halves }) }, ridges)
}

type Phrases = List<(Pitch, FewHalves, FewHalves)> where 1 <= it.size <= 3

test "the best delays are found for any tune with rests" (
  phrases: Phrases,
  last: Pitch,
  is_whole: Bool,
  ridges: RidgeCount,
) {
  scale = if is_whole { 2 } else { 1 }
  var notes = List<Note>()
  for (pitch, sung, rest) in phrases {
    notes.push(Note { pitch, halves: scale * sung })
    notes.push(Note { pitch: none, halves: scale * rest })
  }

  expect_best(Tune { notes: notes + [Note { pitch: last, halves: scale }] }, ridges)
}

test "a rest scores nothing, against a note or a rest" {
  expect duet_score([4, none, none, 9], each(1, 2)) == 0
}

test "delays are whole if every length is, and otherwise go by half beats" {
  expect best_delays(tune.parse("c4:4"), 3) == [0, 2, 4]
  expect best_delays(tune.parse("c4:3.5 c4:0.5"), 3) == [0, 3, 6]
  expect best_delays(tune.parse("c4:0.5"), 4) == [0, 1, 2, 3]
}

test "the best delays are found for a seed's tune" {
  expect_best(compose.from_seed(each(1, 2)), each(3, 4))
}

test "a tune that rocks between two clashing notes is echoed in step" {
  expect best_delays(tune.parse("c5 d5 c5 d5 c5 d5 c5 d5 c5 d5 c5 d5"), 4) == [0, 8, 16, 24]
}

test "even a single beat has echoes" { expect best_delays(tune.parse("c4"), 3) == [0, 2, 4] }

test "of delays that tie, the earliest win" {
  tune = tune.parse("c5 d5 e5 f5 g5 a5")
  expect listen(tune, [0, 4, 12, 16]) == listen(tune, [0, 8, 16, 24])
  expect best_delays(tune, 4) == [0, 4, 12, 16]
}
