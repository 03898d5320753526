// The tunes and titles that several modules' tests share. Each set tries all of its tunes in turn.
import ./compose
import ./title { Title }
import ./tune { Note, Pitch, Tune }

// This is the call that README.md plays at a tempo of 72.
pub const slow_call =
  "g4:1.5 c5:0.5 e5:3 r d5:0.5 c5:0.5 d5:1.5 g4:0.5 g4:2 r e4:1.5 g4:0.5 c5 e5 d5:1.5 g4:0.5 c5:4"

// It has as many beats, and as many notes and rests, as a tune with half beats may.
pub const quick_call =
  "c4:0.5 e4:0.5 g4 c5:0.5 g5:0.5 r ".repeat(7) + "c4:0.5 e4:0.5 g4 c5:0.5 g5:0.5 c5"

pub const long_call =
  "g4 c5 e5:2 d5 c5 g4:2 e4 g4 c5:2 d5 e5 d5:2 g4 c5 e5:2 g5 e5 c5:2 g4 e4 g4:2 c5:4"

pub const arpeggios = "c4 e4 g4 c5 e5 g5 ".repeat(8)
pub const widest_leaps = "c3 c6 ".repeat(24)
const most_rests = "c6:0.5 r:0.5 ".repeat(23) + "c3:9"

pub fn from_first_seeds() -> Tune { compose.from_seed(each(0..3)) }

pub fn slow_or_quick_call() -> Tune { tune.parse(each(slow_call, quick_call)) }

// Their middle ridges lie behind dozens of strings.
pub fn crowded_with_strings() -> Tune { tune.parse(each(arpeggios, widest_leaps, long_call)) }

// The shortest, the longest, the flattest, the most uneven, one whose two notes clash and one whose
// notes all agree.
pub fn extreme_in_whole_beats() -> Tune {
  tune.parse(
    each(
      "c4",
      "c6:48",
      "c4 ".repeat(48),
      "c3 c6:46 g3",
      "c5 d5 ".repeat(24),
      "c4 e4 g4 ".repeat(16),
    )
  )
}

// The shortest, and those with the narrowest notes or the most strings.
pub fn extreme_in_half_beats() -> Tune {
  tune.parse(
    each(
      "c4:0.5",
      "c3:31.5 c6:0.5",
      "c3:0.5 c6:0.5 ".repeat(24),
      "c4:0.5 e4:0.5 g4 ".repeat(16),
      "c4:0.5 ".repeat(47) + "c4:8.5",
    )
  )
}

// One ordinary pass, and then the widest, the narrowest and the most.
pub fn with_rests() -> Tune {
  tune.parse(each("g4 r:6 c5 e5:2", "c6 r:46 c3", "c3:15.5 r:0.5 c3:16", most_rests))
}

// Their farthest ridge rises into a long title, so these are for drawing with one.
pub fn reaching_a_long_title() -> Tune {
  tune.parse(each(slow_call, "c6 c3:3", widest_leaps, most_rests))
}

// No title reaches further to the right or lower, so this one moves the ridges most.
pub fn widest_title() -> Title { title.parse("," + "W".repeat(39)) }

// All that a title can show.
pub const every_character = "ABCDEFGHIJKLMNOPQRSTUVWXYZÄÖÜ 0123456789.,'-"

// A generated Tune nearly always has a half length, so whole ones are generated from these. A note
// that's marked is a rest instead, if it's between two others.
pub type WholeNotes = List<(Pitch, Beats, Bool)> where 1 <= it.sum(((_, beats, _)) => beats) <= 48
pub type Beats = Int where 1 <= it <= 48

pub fn in_whole_beats(drafts: [(Pitch, Beats, Bool)]) -> Tune {
  var notes = List<Note>()
  for i, (pitch, beats, is_marked) in drafts {
    is_rest = is_marked and 0 < i < drafts.size - 1 and not notes[i - 1].is_rest()
    notes.push(Note { pitch: if is_rest { none } else { pitch }, halves: 2 * beats })
  }

  Tune { notes }
}
