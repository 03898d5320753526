// How two alphorn notes sound together.
import ./tune { Pitch }

// A chord's sweetness is what each half beat of it adds to a score.
pub table Chord    | sweetness: Int {
  third_or_sixth   | 3
  fourth_or_fifth  | 2
  unison_or_octave | 1
  clash            | -4
}

// Drops a pitch by octaves as far as it goes, so that every c is 1, every g is 3 and every e is 5.
table without_octaves(pitch: Pitch) -> Int {
  2 or 4 or 8 or 16 => 1
  3 or 6 or 12      => 3
  5 or 10           => 5
  7 or 14           => 7
  else              => pitch
}

pub fn chord(a: Pitch, b: Pitch) -> Chord {
  claim (result == :third_or_sixth) == is_third_or_sixth(a, b)
  claim (result == :fourth_or_fifth) == is_fourth_or_fifth(a, b)
  claim (result == :unison_or_octave) == is_interval(a, b, 1, 1)
  claim result.sweetness == points(a, b)

  low = min(without_octaves(a), without_octaves(b))
  high = max(without_octaves(a), without_octaves(b))
  if high == low { return :unison_or_octave }
  if high == 3 * low { return :fourth_or_fifth }
  if high == 5 * low or 3 * high == 5 * low { return :third_or_sixth }
  :clash
}

// Whether the higher pitch is above the lower by the ratio, give or take whole octaves.
spec fn is_interval(a: Pitch, b: Pitch, above: Int, below: Int) -> Bool {
  low = min(a, b) * above
  high = max(a, b) * below
  high == low or high == 2 * low or high == 4 * low or high == 8 * low
}

spec fn is_third_or_sixth(a: Pitch, b: Pitch) -> Bool {
  is_interval(a, b, 6, 5)
    or is_interval(a, b, 5, 4)
    or is_interval(a, b, 8, 5)
    or is_interval(a, b, 5, 3)
}

spec fn is_fourth_or_fifth(a: Pitch, b: Pitch) -> Bool {
  is_interval(a, b, 4, 3) or is_interval(a, b, 3, 2)
}

// What README.md says that a half beat of two notes scores. It mustn't read Chord's table, which
// it checks.
pub spec fn points(a: Pitch, b: Pitch) -> Int {
  if is_third_or_sixth(a, b) { return 3 }
  if is_fourth_or_fifth(a, b) { return 2 }
  if is_interval(a, b, 1, 1) { 1 } else { -4 }
}

// The consonances of just intonation, as a textbook lists them.
pub spec fn is_consonant(a: Pitch, b: Pitch) -> Bool {
  is_interval(a, b, 1, 1)
    or is_interval(a, b, 6, 5)
    or is_interval(a, b, 5, 4)
    or is_interval(a, b, 4, 3)
    or is_interval(a, b, 3, 2)
    or is_interval(a, b, 8, 5)
    or is_interval(a, b, 5, 3)
}

pub fn agree(a: Pitch, b: Pitch) -> Bool {
  claim result == is_consonant(a, b)

  chord(a, b) != :clash
}

// The search for delays never counts a clash in a valley's favor, or a consonance against it.
claim every a: Pitch, b: Pitch { (chord(a, b).sweetness > 0) == is_consonant(a, b) }
