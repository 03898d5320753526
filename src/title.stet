// The tune's name, and the way that it's typed.
import unicode
import ./alphabet

const max_characters = 40

pub data Title { capitals: List<Char> }
  where 1 <= capitals.size <= max_characters, capitals.all(capital => alphabet.has(capital))

pub type Problem = not_allowed(Text) | bad_length

pub fn Problem.message(self) -> Text {
  match self {
    :not_allowed(character) => "\"{character}\" can't be in a title, which may have the letters "
      + "A to Z, Ä, Ö and Ü, digits, spaces and the marks . , ' -"
    :bad_length => "a title should have 1 to {max_characters} characters"
  }
}

// The capital for what a reader sees as one character. Unicode's own rules for case would also let
// in such letters as ı and ſ.
fn capital_of(typed: Str) -> Char? {
  match typed.upper_ascii().char_list() {
    ['ä'] | ['A', '\u{308}'] => 'Ä'
    ['ö'] | ['O', '\u{308}'] => 'Ö'
    ['ü'] | ['U', '\u{308}'] => 'Ü'
    [character] if alphabet.has(character) => character
    else => none
  }
}

pub fn parse(text: Str) -> Title {
  var capitals = List<Char>()
  for typed in unicode.graphemes(text.trim_chars(" ")) {
    capitals.push(capital_of(typed) else fail Problem.not_allowed(typed))
  }

  if not (1 <= capitals.size <= max_characters) { fail Problem.bad_length }
  Title { capitals }
}
