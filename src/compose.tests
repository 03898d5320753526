test "any seed gives two bars and a long c" (seed: Int) {
  tune = from_seed(seed)
  expect tune.halves() == 2 * 22
  expect tune.notes.all(note => note.pitch is some(3..=12))
  expect tune.notes.last() is some(Note { pitch: 4 | 8, halves: 12 })
}

test "different seeds give different tunes" {
  expect Set.of(List.filled_by(100, seed => from_seed(seed).text())).size == 100
}
