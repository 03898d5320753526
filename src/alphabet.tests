import vectors { vec2 }
import ./ink { Tracing, dots }
import ./tunes { every_character }

fn at_origin(character: Char) -> List<Stroke> {
  strokes(character, Spot { at: vec2(0.0, 0.0), scale: 1.0 })
}

test "the alphabet has the capitals, the digits, the space and four marks, and nothing else" {
  for code in 0..=0x10ffff {
    if Char.of(u32(code)) is some(character) and has(character) {
      expect every_character.char_list().has(character)
    }
  }

  expect every_character.char_list().all(character => has(character))
}

test "letters and digits stand on the baseline, and are 8 units tall" {
  for character in "ABCDEFGHIJKLMNOPQRSTUVWXYZ0123456789".chars {
    heights = dots(at_origin(character)).map(point => point.y).sorted_by(y => y)
    expect heights[0].is_near(0.0, 1e-9) and heights[heights.size - 1].is_near(8.0, 1e-9)
  }
}

test "no character is over 5 units wide, and only a comma goes below the baseline" {
  for character in every_character.chars {
    points = dots(at_origin(character))
    expect points.all(point => -1e-9 < point.x < 5.0 + 1e-9)
    expect points.any(point => point.y < -1e-9) == (character == ',')
    expect points.is_empty() == (character == ' ')
  }
}

test "an umlaut is its vowel, with two dots well above it" {
  (umlaut, vowel) = each(('Ä', Char('A')), ('Ö', Char('O')), ('Ü', Char('U')))
  drawn = at_origin(umlaut)
  expect drawn[..drawn.size - 2] == at_origin(vowel)
  expect drawn[drawn.size - 2].all(point => point.x < 2.0 and 9.0 < point.y < 10.0)
  expect drawn[drawn.size - 1].all(point => point.x > 3.0 and 9.0 < point.y < 10.0)
}

// Whether some of one character's ink is more than a millimeter from all of the other's.
fn stands_out(character: Char, other: Char) -> Bool {
  inked = Tracing(at_origin(other))
  dots(at_origin(character)).any(point => not inked.comes_within(point, 1.0))
}

test "no two characters look the same" {
  characters = every_character.char_list()
  for i, character in characters {
    alike = characters[..i].filter(
      other => not stands_out(character, other) and not stands_out(other, character)
    )
    expect (character, alike) == (character, [])
  }
}

test "a zero has a slash through its middle, where an O is empty" {
  expect Tracing(at_origin('0')).comes_within(vec2(2.5, 4.0), 0.1)
  expect not Tracing(at_origin('O')).comes_within(vec2(2.5, 4.0), 2.0)
}
