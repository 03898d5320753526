test "names stand for harmonics, and a note lasts one beat unless it says otherwise" {
  expect parse(" c3 G4:3\nBb4 c6:12 ").notes == [
    Note { pitch: 2, halves: 2 },
    Note { pitch: 6, halves: 6 },
    Note { pitch: 7, halves: 2 },
    Note { pitch: 16, halves: 24 },
  ]
}

test "a note that an alphorn can't play is refused" {
  word = each("d4", "c", "8", ":2", "é")
  expect parse("c4 {word}") fails Problem.unknown_pitch(_)
}

test "a length may end in a half beat" {
  expect parse("c4:0.5 e4:1.5 g4:02 c5:10.5").notes.map(note => note.halves) == [1, 3, 4, 21]
}

test "a length is 0.5 to 48, in digits with or without .5" {
  length = each(
    "",
    "0",
    "-1",
    "49",
    "2:2",
    "99999999999999999999999",
    ".5",
    "2.0",
    "1.25",
    "1.",
    "1.50",
    "48.5",
    "-0.5",
    "+1.5",
    "1.5.5",
    "1,5",
    "9223372036854775807.5",
  )
  expect parse("c4:{length}") fails Problem.bad_length(_)
}

test "a tune has 1 to 48 beats" {
  expect parse(" ") fails Problem.empty
  expect parse("c4:47 e4").halves() == 96
  expect parse("c4:47 e4:2") fails Problem.too_long
}

test "with a half length, a tune has 32 beats at most" {
  expect parse("c4:31.5 e4:0.5").halves() == 64
  expect parse(each("c4:32.5", "c4:31.5 e4:1.5", "c4:48 e4:0.5")) fails Problem.too_long_with_halves
}

test "a tune has 48 notes at most" {
  expect parse("c4:0.5 ".repeat(48)).notes.size == 48
  expect parse("c4:0.5 ".repeat(49)) fails Problem.too_many_notes
}

expect [0, 1, 17, 34].map(halves => in_beats(halves)) == ["0", "0.5", "8.5", "17"]

test "neighboring rests are joined, and those at either end are dropped" {
  expect parse("c4 r:2 e4").notes[1] == Note { pitch: none, halves: 4 }
  expect parse("r:48 r:48 c4 R r:1.5 e4 r g4 r:48 r").text() == "c4 r:2.5 e4 r g4"
  expect parse(each("r", "r:48 r:48")) fails Problem.empty
  expect parse(each("r:0 c4", "c4 r:1.25", "c4 r:49 e4")) fails Problem.bad_length(_)
}

test "the limits count rests, in the tune that's left" {
  expect parse("r:0.5 c4:23 r:0.5 r:0.5 e4:24 r:0.5").halves() == 96
  expect parse(each("c4 r:47 e4", "c4 r:48 r:48 e4")) fails Problem.too_long
  expect parse("c4:16 r:0.5 g4:16") fails Problem.too_long_with_halves
  expect parse("c4:0.5 r:0.5 r:0.5 c4:0.5 ".repeat(16) + "r").notes.size == 48
  expect parse("c4:0.5 r:0.5 ".repeat(24) + "c4") fails Problem.too_many_notes
}

test "a tune reads back as it was written" (tune: Tune) { expect parse(tune.text()) == tune }
