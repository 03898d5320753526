import ./compose
import ./echoes { RidgeCount }
import ./geometry { Point }
import ./ink { Tracing, dots, strokes_of }
import ./picture
import ./tune { Tune }
import ./tunes
import ./valley { Valley }

// Whether these are the same strokes, moved as a whole.
fn are_moved(moved: [Stroke], strokes: [Stroke], shift: Point) -> Bool {
  moved.size == strokes.size and every i, stroke in strokes {
    moved[i].size == stroke.size
      and every j, point in stroke { (moved[i][j] - point - shift).length() < 1e-6 }
  }
}

// Reads the 40 cells as a person would, by the shape of the ink in each.
fn read_back(strokes: [Stroke]) -> Text {
  var text = "", seen = 0
  for cell in 0..40 {
    left = 20.0 + 7.0 * F64(cell)
    inside = strokes.filter(stroke => stroke.all(point => left + 0.5 < point.x < left + 6.5))
    [character] = tunes.every_character.char_list().filter(character => {
      shape = alphabet.strokes(character, Spot { at: vec2(0.0, 0.0), scale: 1.0 })
      are_moved(inside, shape, vec2(left + 1.0, 297.0 - 32.0))
    }) else panic("a cell doesn't show one character")

    text.push_char(character)
    seen += inside.size
  }

  expect seen == strokes.size
  text.trim_end()
}

test "each character is whole, and alone in its cell" {
  text = each("ABCDEFGHIJKLMNOPQRSTUVWXYZ0123456789.,'-", "ÜBER D'HÖCHI,  SPÄT", "W")
  page = picture.draw(Valley.best_for(compose.from_seed(1), 4), title.parse(text))
  expect read_back(strokes_of(page, "title")) == text
}

test "only the part of a line that's under the lettering has to clear it" {
  letters = Lettering.of(title.parse("HH"))
  expect letters.drop_for([[vec2(20.0, 261.0), vec2(90.0, 261.0)]]) == 0.0
  expect letters.drop_for([[vec2(37.0, 270.0), vec2(90.0, 270.0)]]) == 0.0
  expect letters.drop_for([[vec2(26.3, 256.7), vec2(46.3, 276.7)]]).is_near(5.0, 1e-9)
}

test "the sun and its clouds move down whole, and only where they're in the way" {
  var moved_suns = 0
  for seed in 1..=12 {
    valley = Valley.best_for(compose.from_seed(seed), 4)
    plain = strokes_of(picture.draw(valley), "sky")
    expect strokes_of(picture.draw(valley, title.parse("Alp")), "sky") == plain

    // The last 12 strokes are the birds.
    sky = strokes_of(picture.draw(valley, title.parse("Ranz des vaches")), "sky")
    top = dots(plain).max_by(point => point.y) else panic("there's no sun")
    drop = max(top.y - (265.0 - 3.3), 0.0)
    expect are_moved(sky[..sky.size - 12], plain[..plain.size - 12], vec2(0.0, -drop))
    expect sky.last_items(12) == plain.last_items(12)
    moved_suns += Int(drop > 0.0)
  }

  expect 0 < moved_suns < 12
}

test "a sheet with no title has no group for one" {
  page = picture.draw(Valley.best_for(compose.from_seed(1), 4))
  expect not page.layers.any(layer => layer.name == "title")
}

// The title is whole and has its clear paper, and the valley is the same but for the height of its
// ridges and its sun. Returns how far the ridges have moved down.
fn expect_titled(valley: Valley, text: Str) -> F64 {
  plain = picture.draw(valley)
  page = picture.draw(valley, title.parse(text))
  expect read_back(strokes_of(page, "title")) == text
  expect page.layers.size == plain.layers.size + 1

  lettered = Tracing(strokes_of(page, "title"))
  drop = ink.melodies_of(plain)[0][0].y - ink.melodies_of(page)[0][0].y
  expect 0.0 <= drop <= 14.0
  for layer in plain.layers {
    strokes = strokes_of(page, layer.name)
    expect not dots(strokes).any(point => point.y > 255.0 and lettered.comes_within(point, 3.25))
    if layer.name.starts_with("melody") or layer.name is "strings" | "poles" | "pennants" {
      expect are_moved(strokes, layer.strokes, vec2(0.0, -drop))
    } else if layer.name.starts_with("slope") {
      expect drop > 0.0 or strokes == layer.strokes
    } else if layer.name == "sky" {
      // The last 12 strokes are the birds.
      sun = layer.strokes.size - 12
      shift = vec2(0.0, -(strokes[0][0] - layer.strokes[0][0]).length())
      expect are_moved(strokes[..sun], layer.strokes[..sun], shift)
      expect strokes[sun..] == layer.strokes[sun..]
    } else {
      expect strokes == layer.strokes
    }
  }

  drop
}

type Character = Int where 0 <= it < 44
type Length = Int where 1 <= it <= 40

test "any title can be read over any valley, and leaves its echoes as they were" (
  tune: Tune,
  ridges: RidgeCount,
  characters: [Character; 40],
  length: Length,
) {
  text = characters[..length].map(i => "{tunes.every_character.char_list()[i]}").join("")
  if not text.is_blank() {
    _ = expect_titled(Valley.best_for(tune, ridges), text.trim())
  }
}

test "the ridges make way for a title that reaches them, and not for a shorter one" {
  valley = Valley.best_for(tunes.reaching_a_long_title(), each(3, 4))
  expect expect_titled(valley, "RANZ DES VACHES, AS PLAYED IN THE VALAIS") > 10.0
  expect expect_titled(valley, "RANZ DES VACHES") == 0.0
}

test "the ridges make way as a title's end comes up to a flank, a string or a summit" {
  valley = Valley.best_for(tune.parse(each("c6:0.5 c3:8", "c6 c5:9 c3")), 3)
  drops = List.filled_by(10, i => expect_titled(valley, "H".repeat(19 + 2 * i)))
  expect drops[0] == 0.0 and drops.is_sorted() and drops[9] > 10.0
}
