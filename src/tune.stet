// Alphorn tunes, and the way that they're typed.

// An alphorn has no valves, so its notes are the harmonics of one tube. A pitch is a harmonic's
// number, which is proportional to its frequency.
pub type Pitch = Int where 2 <= it <= 16

// The written name of each harmonic from the second up. The 7th, 11th, 13th and 14th fall between
// a piano's keys.
const pitch_names: List<Text> = [
  "c3", "g3", "c4", "e4", "g4", "bb4", "c5", "d5", "e5", "f5", "g5", "a5", "bb5", "b5", "c6",
]

// With its echoes, a longer tune would have notes too narrow to read on one sheet.
pub const max_beats = 48

pub type Beats = Int where 1 <= it <= max_beats
pub data Note { pitch: Pitch, beats: Beats }
pub data Tune { notes: List<Note> } where 1 <= notes.sum(note => note.beats) <= max_beats

pub type Problem = unknown_pitch(Text) | bad_length(Text) | empty | too_long

pub fn Problem.message(self) -> Text {
  match self {
    :unknown_pitch(word) => "\"{word}\" isn't an alphorn note. It can play {pitch_names.join(" ")}"
    :bad_length(word) => "the length in \"{word}\" should be 1 to {max_beats} whole beats"
    :empty => "the tune has no notes"
    :too_long => "a tune of more than {max_beats} beats couldn't be read from the ridges"
  }
}

// Reads a note such as "e5", which lasts one beat, or "e5:3".
fn parse_note(word: Str) -> Note {
  (name, length) = word.cut(':')
  index = pitch_names.find(name.lower_ascii()) else fail Problem.unknown_pitch(word)
  digits = length else "1"
  number = digits.parse_digits(10) else fail Problem.bad_length(word)
  beats = Beats.of(number) else fail Problem.bad_length(word)
  Note { pitch: index + 2, beats }
}

pub fn parse(text: Str) -> Tune {
  var notes = List<Note>()
  for word in text.words() { notes.push(parse_note(word)) }

  if notes.is_empty() { fail Problem.empty }
  if notes.sum(note => note.beats) > max_beats { fail Problem.too_long }
  Tune { notes }
}

fn Note.text(self) -> Text {
  name = pitch_names[@pitch - 2]
  if @beats == 1 { name } else { "{name}:{@beats}" }
}

// Writes the tune as `parse` reads it.
pub fn Tune.text(self) -> Text { @notes.map(note => note.text()).join(" ") }

pub fn Tune.beats(self) -> Beats { @notes.sum(note => note.beats) }

// The pitch that the horn plays on a beat, if it has started and hasn't finished.
pub spec fn pitch_on(notes: [Note], beat: Int) -> Pitch? {
  last = notes.last() else return none
  before = notes[..notes.size - 1]
  start = before.sum(note => note.beats)
  if start <= beat < start + last.beats { last.pitch } else { pitch_on(before, beat) }
}

pub proof fn note_is_played(notes: [Note], index: Int, beat: Int) {
  require 0 <= index < notes.size
  require 0 <= beat - notes[..index].sum(note => note.beats) < notes[index].beats
  claim pitch_on(notes, beat) == notes[index].pitch

  if index < notes.size - 1 { note_is_played(notes[..notes.size - 1], index, beat) }
}
