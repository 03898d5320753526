test "any seed gives two bars and a long c" (seed: Int) {
  melody = from_seed(seed)
  expect melody.halves() == 2 * 22
  expect melody.notes.all(note => note.pitch is some(3..=12))
  expect melody.notes.last() is some(Note { pitch: 4 | 8, halves: 12 })
}

test "different seeds give different tunes" {
  expect Set.of(List.filled_by(100, seed => from_seed(seed).text())).size == 100
}
