// The floor of the valley, where the player stands, and the alp that rises from it for the cow.
import random
import vectors { vec2 }
import ./brush
import ./figures
import ./geometry { Stroke, curve_segments }
import ./sheet { Sheet }
import ./sketch { Spot }
import ./village

const alp_y = 76.0

// The alp needs room to rise between the village and the cow.
const first_cow_x = 340.0

// The meadow's far edge, as five curves from left to right. They come down behind the player, run
// along the village, reach the foot of the alp, climb it, and go on from the cow to the margin. One
// level segment joins the last two, where the cow stands.
fn edge(cow_x: F64) -> Stroke {
  require cow_x >= first_cow_x

  rest = [
    geometry.curve(vec2(130.0, 46.0), vec2(185.0, 44.0), vec2(215.0, 42.0)),
    geometry.curve(vec2(215.0, 42.0), vec2(cow_x - 82.0, 40.0), vec2(cow_x - 54.0, 58.0)),
    geometry.curve(vec2(cow_x - 54.0, 58.0), vec2(cow_x - 30.0, alp_y), vec2(cow_x - 10.0, alp_y)),
    geometry.curve(
      vec2(cow_x + 10.0, alp_y),
      vec2(cow_x + 30.0, alp_y),
      vec2(sheet.paper_width, 92.0),
    ),
  ]
  var line = geometry.curve(vec2(0.0, 66.0), vec2(50.0, 48.0), vec2(130.0, 46.0))
  for part in rest { line.extend(part[1..]) }
  line
}

fn tuft(edit rng: random.Rng, edit page: Sheet, x: F64, y: F64) {
  for blade in 0..rng.between(3, 5) {
    root = vec2(x + 0.5 * F64(blade), y)
    page.draw([root, root + vec2(0.5 * F64(blade - 1), 1.0 + 1.3 * rng.float())])
  }
}

// One sweep of the brush along the edge, from the point with index `start` to the one before `end`.
data Sweep { start: Int, end: Int, width: F64 }

// The edge is laid down in four long sweeps. The brush lifts briefly between the first three.
const sweeps = [
  Sweep { start: 0, end: curve_segments - 2, width: 3.2 },  // behind the player
  Sweep { start: curve_segments, end: 2 * curve_segments + 2, width: 1.6 },  // along the village
  Sweep { start: 2 * curve_segments + 6, end: 4 * curve_segments + 1, width: 4.6 },  // up the alp
  Sweep { start: 4 * curve_segments + 1, end: 5 * curve_segments + 1, width: 2.6 },  // past the cow
]

fn draw_ground(edit rng: random.Rng, edit page: Sheet, line: Stroke) {
  page.draw(line)
  for Sweep { start, end, width } in sweeps {
    for stroke in brush.sweep(edit rng, line[start..end], vec2(0.0, -width), 0.3) {
      page.draw(stroke)
    }
  }

  for _ in 0..16 {
    // The grass is trodden flat where the player and the dancers stand.
    x = 245.0 + 115.0 * rng.float()
    tuft(edit rng, edit page, x, 16.0 + (geometry.height_at(line, x) - 24.0) * rng.float())
  }
}

fn pasture(cow_x: F64) -> Spot { Spot { at: vec2(cow_x, alp_y - 0.6), scale: 1.1 } }

// Mist keeps the slopes behind the cow from tangling with her.
pub fn mist(cow_x: F64) -> Stroke {
  pasture(cow_x).blob("-24,-14 24,-14 22,16 13,38 -13,38 -24,16")
}

// What the slopes have to keep clear of: the ink of the firs and buildings, and the cow's mist.
pub data Foreground { village_ink: List<Stroke>, mist: Stroke }

// The cow stands under the last note's summit, and the dancers come for the strings.
pub fn draw(
  edit rng: random.Rng,
  edit page: Sheet,
  last_summit_x: F64,
  strings: Size,
) -> Foreground {
  // Under a very wide last note, she moves over toward its end, away from the nearest ridge.
  cow_x = max(last_summit_x, first_cow_x)
  line = edge(cow_x)
  page.begin_layer("player")
  figures.player(edit page, Spot { at: vec2(38.0, 24.0), scale: 1.15 })

  page.begin_layer("cow")
  figures.cow(edit page, pasture(cow_x))
  page.begin_layer("last-echo")
  figures.arriving_echo(edit page, pasture(cow_x))

  page.begin_layer("dancers")
  village.draw_dancers(edit rng, edit page, strings)
  village_ink = village.draw(edit rng, edit page, line)

  page.begin_layer("meadow")
  draw_ground(edit rng, edit page, line)
  page.cover(sheet.ground_below(line))
  page.cover(mist(cow_x))
  Foreground { village_ink, mist: mist(cow_x) }
}
