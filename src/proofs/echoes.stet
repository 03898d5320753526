// Why the search's shortcuts give the score that a listener would count.
part of echoes

// The pitches are those of the notes, one for each half beat.
spec fn spells(pitches: [Pitch?], notes: [Note]) -> Bool {
  pitches.size == notes.sum(note => note.halves)
    and every half, pitch in pitches { pitch_on(notes, half) == pitch }
}

proof fn halves_spell(notes: [Note]) {
  claim spells(notes.flat_map(note => List.filled(note.halves, note.pitch)), notes)

  if notes.size > 0 { halves_spell(notes[..notes.size - 1]) }
}

proof fn is_silent_outside(notes: [Note], half: Int) {
  require half < 0 or half >= notes.sum(note => note.halves)
  claim pitch_on(notes, half) is none

  if notes.size > 0 { is_silent_outside(notes[..notes.size - 1], half) }
}

// What the half beats before `end` score against those `lag` earlier.
spec fn lag_points(pitches: [Pitch?], lag: Int, end: Int) -> Int {
  decreases end

  if not (0 <= lag < end <= pitches.size) { return 0 }
  before = lag_points(pitches, lag, end - 1)
  a = pitches[end - 1] else return before
  b = pitches[end - 1 - lag] else return before
  before + harmony.points(a, b)
}

// A duet's score depends only on how far one ridge lags behind the other.
proof fn duet_until(tune: Tune, pitches: [Pitch?], near: Int, far: Int, end: Int) {
  require spells(pitches, tune.notes), 0 <= near <= far, end >= 0
  decreases end
  claim range_list(0, end).sum(half => points_on(tune, near, far, half))
    == lag_points(pitches, far - near, min(end - near, pitches.size))

  if end > 0 {
    duet_until(tune, pitches, near, far, end - 1)
    if end - 1 < far { is_silent_outside(tune.notes, end - 1 - far) }
  }
}

proof fn duet_is_heard(tune: Tune, pitches: [Pitch?], near: Int, far: Int) {
  require spells(pitches, tune.notes), 0 <= near <= far
  claim duet_points(tune, near, far) == lag_points(pitches, far - near, pitches.size)

  duet_until(tune, pitches, near, far, far + pitches.size)
}

// With three ridges, the third gap doesn't count, so any that's allowed will do.
spec fn gaps_of(delays: [Size]) -> Gaps {
  require 3 <= delays.size <= 4
  require every i in 1..delays.size { 1 <= delays[i] - delays[i - 1] <= max_gap }

  Gaps {
    first: delays[1] - delays[0],
    second: delays[2] - delays[1],
    third: delays[delays.size - 1] - delays[delays.size - 2],
  }
}

// The search's score for some gaps is what a listener counts for their delays.
proof fn score_is_heard(
  tune: Tune,
  pitches: [Pitch?],
  ridges: RidgeCount,
  gaps: Gaps,
  delays: [Size],
) {
  require spells(pitches, tune.notes), pitches.size <= 2 * max_beats
  require delays.size == ridges, delays[0] == 0, delays[1] == gaps.first
  require delays[2] == delays[1] + gaps.second, ridges == 3 or delays[3] == delays[2] + gaps.third
  claim score(pitches, ridges, gaps) == valley_points(tune, delays)

  prove every far in 0..ridges {
    every near in 0..far {
      duet_points(tune, delays[near], delays[far])
        == lag_points(pitches, delays[far] - delays[near], pitches.size)
    }
  } by {
    duet_is_heard(tune, pitches, delays[near], delays[far])
  }

  // Each ridge adds its duets with those nearer.
  prove valley_points(tune, delays[..1]) == 0
  prove valley_points(tune, delays[..3])
    == valley_points(tune, delays[..2])
      + duet_points(tune, delays[0], delays[2])
      + duet_points(tune, delays[1], delays[2])
}
