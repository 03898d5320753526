// Alphorn tunes, and the way that they're typed.

// An alphorn has no valves, so its notes are the harmonics of one tube. A pitch is a harmonic's
// number, which is proportional to its frequency.
pub type Pitch = Int where 2 <= it <= 16

// The written name of each harmonic from the second up. The 7th, 11th, 13th and 14th fall between
// a piano's keys.
const pitch_names: List<Text> = [
  "c3", "g3", "c4", "e4", "g4", "bb4", "c5", "d5", "e5", "f5", "g5", "a5", "bb5", "b5", "c6",
]

// With its echoes, a longer tune would have notes too narrow to read on one sheet.
pub const max_beats = 48
const max_beats_with_halves = 32
const max_notes = 48

// Lengths, delays and times are all counted in half beats.
pub type Halves = Int where 1 <= it <= 2 * max_beats

// A note with no pitch is a rest.
pub data Note { pitch: Pitch?, halves: Halves }

pub fn Note.is_rest(self) -> Bool { @pitch is none }

pub data Tune { notes: List<Note> }
  where 1 <= notes.sum(note => note.halves) <= 2 * beat_limit(notes),
    notes.size <= max_notes,
    are_rests_between_notes(notes)

fn are_rests_between_notes(notes: [Note]) -> Bool {
  every i, note in notes {
    not note.is_rest() or (0 < i < notes.size - 1 and not notes[i - 1].is_rest())
  }
}

fn are_whole(notes: [Note]) -> Bool { notes.all(note => note.halves % 2 == 0) }

fn beat_limit(notes: [Note]) -> Int {
  if are_whole(notes) { max_beats } else { max_beats_with_halves }
}

pub type Problem =
  | unknown_pitch(Text)
  | bad_length(Text)
  | empty
  | too_long
  | too_long_with_halves
  | too_many_notes

pub fn Problem.message(self) -> Text {
  match self {
    :unknown_pitch(word) => "\"{word}\" isn't an alphorn note. It can play {pitch_names.join(" ")}"
    :bad_length(word) =>
      "the length in \"{word}\" should be 0.5 to {max_beats} beats, as in 2 or 1.5"
    :empty => "the tune has no notes"
    :too_long => "a tune of more than {max_beats} beats couldn't be read from the ridges"
    :too_long_with_halves => "with half beats, a tune of more than {max_beats_with_halves} beats "
      + "couldn't be read from the ridges"
    :too_many_notes =>
      "a tune of more than {max_notes} notes and rests couldn't be read from the ridges"
  }
}

// Reads a number of beats, such as "3" or "1.5".
fn parse_length(text: Str) -> Halves? {
  beats = try text.trim_suffix(".5").parse_digits(10)
  if beats > max_beats { return none }
  Halves.of(2 * beats + Int(text.ends_with(".5")))
}

// Writes half beats as a number of beats, such as "17" or "8.5".
pub fn in_beats(halves: Size) -> Text {
  if halves % 2 == 0 { "{halves / 2}" } else { "{halves / 2}.5" }
}

// Reads a note such as "e5", which lasts one beat, or "e5:3", or a rest such as "r:2".
fn parse_note(word: Str) -> Note {
  (name, length) = word.cut(':')
  pitch: Pitch? = if name.lower_ascii() == "r" {
    none
  } else {
    2 + (pitch_names.find(name.lower_ascii()) else fail Problem.unknown_pitch(word))
  }

  halves = parse_length(length else "1") else fail Problem.bad_length(word)
  Note { pitch, halves }
}

// Joins neighboring rests, and drops those before the first note or after the last. Joined, a rest
// may be too long for a Note.
fn tidy(typed: [Note]) -> List<(Pitch?, Int)> {
  var left = List<(Pitch?, Int)>(), silence = 0
  for note in typed {
    if note.is_rest() {
      silence += note.halves
      continue
    }

    if silence > 0 and not left.is_empty() { left.push((none, silence)) }
    left.push((note.pitch, note.halves))
    silence = 0
  }

  left
}

pub fn parse(text: Str) -> Tune {
  var typed = List<Note>()
  for word in text.words() { typed.push(parse_note(word)) }

  left = tidy(typed)
  if left.is_empty() { fail Problem.empty }

  total = left.sum(((_, halves)) => halves)
  if total > 2 * max_beats_with_halves and left.any(((_, halves)) => halves % 2 == 1) {
    fail Problem.too_long_with_halves
  }

  if total > 2 * max_beats { fail Problem.too_long }
  if left.size > max_notes { fail Problem.too_many_notes }
  Tune { notes: left.map(((pitch, halves)) => Note { pitch, halves }) }
}

fn Note.text(self) -> Text {
  name = if @pitch is some(pitch) { pitch_names[pitch - 2][..] } else { "r" }
  if @halves == 2 { name } else { "{name}:{in_beats(@halves)}" }
}

// Writes the tune as `parse` reads it.
pub fn Tune.text(self) -> Text { @notes.map(note => note.text()).join(" ") }

pub fn Tune.halves(self) -> Halves { @notes.sum(note => note.halves) }
pub fn Tune.is_whole(self) -> Bool { are_whole(@notes) }

// The pitch that the horn plays on a half beat, if it has started, hasn't finished and isn't
// resting.
pub spec fn pitch_on(notes: [Note], half: Int) -> Pitch? {
  last = notes.last() else return none
  before = notes[..notes.size - 1]
  start = before.sum(note => note.halves)
  if start <= half < start + last.halves { last.pitch } else { pitch_on(before, half) }
}

pub proof fn note_is_played(notes: [Note], index: Int, half: Int) {
  require 0 <= index < notes.size
  require 0 <= half - notes[..index].sum(note => note.halves) < notes[index].halves
  claim pitch_on(notes, half) == notes[index].pitch

  if index < notes.size - 1 { note_is_played(notes[..notes.size - 1], index, half) }
}

// The half beat falls within the rest that has this index.
pub spec fn is_in_rest(notes: [Note], index: Size, half: Int) -> Bool {
  notes.get(index) is some(rest)
    and rest.pitch is none
    and 0 <= half - notes[..index].sum(note => note.halves) < rest.halves
}
