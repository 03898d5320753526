fn spans(notes: Str, delays: List<Size>) -> List<(Int, Int, Int, Int)> {
  Valley { tune: tune.parse(notes), delays }.meetings().map(
    meeting => (Int(meeting.near.ridge), Int(meeting.far.ridge), meeting.start(), meeting.end())
  )
}

// The g meets the c's echo. The d clashes with that, but agrees with the g's echo.
expect spans("c5:3 g4 d5:2", [0, 4]) == [(0, 1, 4, 6), (0, 1, 6, 8), (0, 1, 10, 12)]

// Notes that only touch don't meet, and ridges needn't be neighbors to meet.
expect spans("c4:2", [0, 4]) == []
expect spans("c4 d5 e4", [0, 2, 4]) == [(0, 2, 4, 6)]

// Half a beat is long enough to meet.
expect spans("c4:1.5 d5:0.5", [0, 2]) == [(0, 1, 2, 3)]

// A rest meets nothing, but delays the notes after it.
expect spans("c4 r:2 e4", [0, 2]) == []
expect spans("c4 r:2 e4", [0, 6]) == [(0, 1, 6, 8)]

test "on every half beat, two ridges have one meeting if they agree and else none" (
  tune: Tune,
  ridges: echoes.RidgeCount,
) {
  valley = Valley.best_for(tune, ridges)
  meetings = valley.meetings()
  pitches = tune.notes.flat_map(note => List.filled(note.halves, note.pitch))
  for half in 0..=valley.halves() {
    for near in 0..ridges {
      for far in 0..ridges {
        agrees = near < far
          and pitches.get(half - valley.delays[near]) is some(some(a))
          and pitches.get(half - valley.delays[far]) is some(some(b))
          and harmony.agree(a, b)
        found = meetings.count(
          meeting => meeting.near.ridge == near
            and meeting.far.ridge == far
            and meeting.start() <= half < meeting.end()
        )
        expect found == if agrees { 1 } else { 0 }
      }
    }
  }
}
