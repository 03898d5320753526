// Hangs a string of pennants for each meeting, between the summits of its two notes.
import ./cords
import ./geometry { Point, Stroke }
import ./harmony
import ./sheet { Sheet }
import ./skyline { Skyline }
import ./spacing { Bunting, pennant_at }
import ./valley { Meeting, Valley }

fn draw_pennant(edit page: Sheet, pennant: [Point], is_inked: Bool) {
  [from, tip, to] = pennant else panic("a pennant has three corners")
  if is_inked {
    for i in 1..9 { page.draw([from.mix(to, F64(i) / 9.0), tip]) }
  }

  page.draw(pennant)
}

// The sweeter the chord, the more of its pennants are inked in.
fn is_inked(chord: harmony.Chord, position: Int) -> Bool {
  match chord {
    :third_or_sixth => position % 2 == 0
    :fourth_or_fifth => position % 4 == 0
    :unison_or_octave | :clash => false
  }
}

// Returns the pennants.
fn dress(
  edit page: Sheet,
  line: [Point],
  meeting: Meeting,
  starts: [F64],
  size: F64,
) -> List<Stroke> {
  chord = harmony.chord(meeting.near.pitch, meeting.far.pitch)
  pennants = starts.map(at => pennant_at(line, at, size))
  for position, pennant in pennants { draw_pennant(edit page, pennant, is_inked(chord, position)) }
  pennants
}

fn pennant_size(skylines: [Skyline], meeting: Meeting) -> F64 {
  min(2.9 - 0.2 * F64(meeting.near.ridge), 0.7 + 0.11 * skylines[0].mean_peak_width())
}

// What was hung, for the slopes to keep clear of. Each pennant is a closed line.
pub data Hung { strings: List<Stroke>, pennants: List<Stroke> }

pub fn Hung.lowered(self, drop: F64) -> Hung {
  Hung {
    strings: @strings.map(line => geometry.lowered(line, drop)),
    pennants: @pennants.map(pennant => geometry.lowered(pennant, drop)),
  }
}

pub fn draw(edit page: Sheet, valley: Valley, skylines: [Skyline]) -> Hung {
  // Pennants are sewn to the cord of every meeting, and to nothing else.
  claim before dress(_, line, meeting, _, _) {
    valley.meetings().has(meeting)
      and any route: cords.Route { identical(line, cords.cord(skylines, meeting, route)) }
  }

  claim every met in valley.meetings() { dress(meeting: met) called }
  claim dress.calls.size == valley.meetings().size
  claim never uses draw_pennant except [dress]

  meetings = valley.meetings()
  chosen = cords.routes_for(skylines, meetings)
  strings =
    List.filled_by(meetings.size, i => (meetings[i], cords.cord(skylines, meetings[i], chosen[i])))
  page.begin_layer("strings")
  for (_, line) in strings { page.draw(line) }

  poles = cords.poles_for(valley, skylines, strings)
  page.begin_layer("poles")
  for pole in poles { page.draw(pole) }

  bare = strings.map(((meeting, line)) => Bunting {
    line,
    size: pennant_size(skylines, meeting),
    near_ridge: meeting.near.ridge,
  })

  bunting = spacing.arrange(bare, poles, skylines.map(skyline => skyline.melody()))
  page.begin_layer("pennants")
  var pennants = List<Stroke>()
  for i, (meeting, line) in strings {
    pennants.append(dress(edit page, line, meeting, bunting[i].starts, bunting[i].size))
  }

  // They hide what's behind them only now, so that none can cut another.
  for pennant in pennants { page.cover(pennant) }
  Hung {
    strings: strings.map(((_, line)) => line),
    pennants: pennants.map(pennant => geometry.closed(pennant)),
  }
}
