// Lets a seed pick a tune, in the manner of an alphorn call.
import random
import ./tune { Note, Pitch, Tune }

// The notes that most calls use, from g3 to g5, and how often each is wanted.
const favorites: List<(Pitch, F64)> = [
  (3, 1.0),
  (4, 2.0),
  (5, 3.0),
  (6, 4.0),
  (7, 1.2),
  (8, 4.0),
  (9, 3.5),
  (10, 3.5),
  (11, 1.5),
  (12, 2.0),
]

// Each is one bar of eight beats.
const rhythms: List<List<Int>> = [
  [2, 2, 4],
  [4, 2, 2],
  [2, 4, 2],
  [3, 3, 2],
  [2, 3, 3],
  [3, 1, 4],
  [2, 2, 1, 3],
]

// Lips move most easily to a neighboring harmonic.
table ease(leap: Int) -> F64 {
  0    => 0.1
  1    => 1.0
  2    => 0.9
  3    => 0.3
  4    => 0.15
  else => 0.0
}

fn next_pitch(edit rng: random.Rng, from: Pitch) -> Pitch {
  weights = favorites.map(((pitch, weight)) => weight * ease((pitch - from).abs()))
  favorites[rng.weighted(weights) else panic("every pitch has a neighbor")].0
}

// Two bars wander over the harmonics, and a long note comes home to the nearest c.
pub fn from_seed(seed: Int) -> Tune {
  var rng = random.new(seed), notes = List<Note>(), pitch: Pitch = 5
  for _ in 0..2 {
    for beats in rhythms[rng.below(rhythms.size)] {
      pitch = next_pitch(edit rng, pitch)
      notes.push(Note { pitch, halves: 2 * beats })
    }
  }

  notes.push(Note { pitch: if pitch <= 5 { 4 } else { 8 }, halves: 12 })
  Tune { notes }
}
