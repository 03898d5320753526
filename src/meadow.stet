// The floor of the valley, where the player stands, and the alp that rises from it for the cow.
import random
import vectors { vec2 }
import ./brush
import ./figures
import ./geometry { Stroke }
import ./sheet { Sheet }
import ./sketch { Spot }
import ./village

const alp_y = 76.0

// The alp needs room to rise between the village and the cow.
pub const first_cow_x = 340.0

// The meadow's far edge. It's level where the cow stands.
fn edge(cow_x: F64) -> Stroke {
  require cow_x >= first_cow_x

  rest = [
    geometry.curve(vec2(130.0, 46.0), vec2(185.0, 44.0), vec2(215.0, 42.0)),
    geometry.curve(vec2(215.0, 42.0), vec2(cow_x - 82.0, 40.0), vec2(cow_x - 54.0, 58.0)),
    geometry.curve(vec2(cow_x - 54.0, 58.0), vec2(cow_x - 30.0, alp_y), vec2(cow_x - 10.0, alp_y)),
    geometry.curve(
      vec2(cow_x + 10.0, alp_y),
      vec2(cow_x + 30.0, alp_y),
      vec2(sheet.paper_width, 92.0),
    ),
  ]
  var line = geometry.curve(vec2(0.0, 66.0), vec2(50.0, 48.0), vec2(130.0, 46.0))
  for part in rest { line.extend(part[1..]) }
  line
}

fn tuft(edit rng: random.Rng, edit page: Sheet, x: F64, y: F64) {
  for blade in 0..rng.between(3, 5) {
    root = vec2(x + 0.5 * F64(blade), y)
    page.draw([root, root + vec2(0.5 * F64(blade - 1), 1.0 + 1.3 * rng.float())])
  }
}

// The edge is laid down in a few long sweeps.
fn draw_ground(edit rng: random.Rng, edit page: Sheet, line: Stroke) {
  page.draw(line)
  for (from, to, width) in [(0, 22, 3.2), (24, 50, 1.6), (54, 97, 4.6), (97, 121, 2.6)] {
    for stroke in brush.sweep(edit rng, line[from..to], vec2(0.0, -width), 0.3) {
      page.draw(stroke)
    }
  }

  for _ in 0..16 {
    // The grass is trodden flat where the player and the dancers stand.
    x = 245.0 + 115.0 * rng.float()
    tuft(edit rng, edit page, x, 16.0 + (geometry.height_at(line, x) - 24.0) * rng.float())
  }
}

fn pasture(cow_x: F64) -> Spot { Spot { at: vec2(cow_x, alp_y - 0.6), scale: 1.1 } }

// Mist keeps the slopes behind the cow from tangling with her.
pub fn mist(cow_x: F64) -> Stroke {
  pasture(cow_x).blob("-24,-14 24,-14 22,16 13,38 -13,38 -24,16")
}

// Returns the ink of the firs and buildings, for the slopes to keep clear of.
pub fn draw(edit rng: random.Rng, edit page: Sheet, cow_x: F64, dancers: Size) -> List<Stroke> {
  line = edge(cow_x)
  page.begin_layer("player")
  figures.player(edit page, Spot { at: vec2(38.0, 24.0), scale: 1.15 })

  page.begin_layer("cow")
  figures.cow(edit page, pasture(cow_x))
  page.begin_layer("last-echo")
  figures.arriving_echo(edit page, pasture(cow_x))

  page.begin_layer("dancers")
  village.draw_dancers(edit rng, edit page, dancers)
  page.begin_layer("village")
  village.draw(edit rng, edit page, line)
  village_ink = page.layers[page.layers.size - 1].strokes

  page.begin_layer("meadow")
  draw_ground(edit rng, edit page, line)
  page.cover(sheet.ground_below(line))
  page.cover(mist(cow_x))
  village_ink
}
