fn chord_of(names: Str) -> Chord {
  pitches = tune.parse(names).notes.filter_map(note => note.pitch)
  chord(pitches[0], pitches[1])
}

expect chord_of(each("c4 c4", "c3 c6", "bb5 bb4")) == :unison_or_octave
expect chord_of(each("c4 g4", "g4 c5", "g4 d5", "e5 b5")) == :fourth_or_fifth
expect chord_of(each("c4 e4", "e4 g4", "e4 c5", "g3 e5", "d5 b5")) == :third_or_sixth
expect chord_of(each("c5 d5", "d5 e5", "c4 bb4", "c5 f5", "b5 c6")) == :clash
