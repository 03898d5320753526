// Hangs a string of pennants for each meeting, between the summits of its two notes.
import ./geometry { Point }
import ./harmony
import ./routing
import ./sheet { Sheet }
import ./skyline { Skyline }
import ./spacing
import ./string { String, poles_for }
import ./valley { Valley }

fn draw_pennant(edit page: Sheet, pennant: [Point], is_inked: Bool) {
  [from, tip, to] = pennant else panic("a pennant has three corners")
  if is_inked {
    for i in 1..9 { page.draw([from.mix(to, F64(i) / 9.0), tip]) }
  }

  page.draw(pennant)
}

// The sweeter the chord, the more of its pennants are inked in.
fn is_inked(chord: harmony.Chord, position: Int) -> Bool {
  match chord {
    :third_or_sixth => position % 2 == 0
    :fourth_or_fifth => position % 4 == 0
    :unison_or_octave | :clash => false
  }
}

fn dress(edit page: Sheet, string: String) {
  chord = harmony.chord(string.meeting.near.pitch, string.meeting.far.pitch)
  for position, pennant in string.pennants {
    draw_pennant(edit page, pennant, is_inked(chord, position))
  }
}

// Returns the strings. Their pennants hide nothing yet, so that none can cut another.
pub fn draw(edit page: Sheet, valley: Valley, skylines: [Skyline]) -> List<String> {
  // Pennants are sewn to the string of every meeting, and to nothing else.
  claim before dress(_, string) {
    valley.meetings().has(string.meeting) and string.joins_its_notes(skylines)
  }

  claim every met in valley.meetings() {
    any dress(_, string) returned _ { string.meeting == met }
  }

  claim dress.calls.size == valley.meetings().size
  claim never uses draw_pennant except [dress]

  var strings = routing.hang_all(skylines, valley.meetings())
  poles = poles_for(valley, skylines, strings)
  spacing.add_pennants(edit strings, poles, skylines)

  page.begin_layer("strings")
  for string in strings { page.draw(string.path) }

  page.begin_layer("poles")
  for pole in poles { page.draw(pole) }

  page.begin_layer("pennants")
  for string in strings { dress(edit page, string) }
  strings
}
