test "names stand for harmonics, and a note lasts one beat unless it says otherwise" {
  expect parse(" c3 G4:3\nBb4 c6:12 ").notes == [
    Note { pitch: 2, beats: 1 },
    Note { pitch: 6, beats: 3 },
    Note { pitch: 7, beats: 1 },
    Note { pitch: 16, beats: 12 },
  ]
}

test "a note that an alphorn can't play is refused" {
  word = each("d4", "c", "8", ":2", "é")
  expect parse("c4 {word}") fails Problem.unknown_pitch(_)
}

test "a length is a whole number of beats" {
  length = each("", "0", "-1", "1.5", "49", "2:2", "99999999999999999999999")
  expect parse("c4:{length}") fails Problem.bad_length(_)
}

test "a tune has 1 to 48 beats" {
  expect parse(" ") fails Problem.empty
  expect parse("c4:47 e4").beats() == 48
  expect parse("c4:47 e4:2") fails Problem.too_long
}

test "a tune reads back as it was written" (tune: Tune) { expect parse(tune.text()) == tune }
