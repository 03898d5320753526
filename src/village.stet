// The village on the valley's floor, and the people who come out when it's dressed for a festival.
import random
import vectors { vec2 }
import ./geometry { Stroke }
import ./sheet { Sheet }
import ./sketch { Spot, ink_in }

// One dancer comes for every two strings of pennants, until the green is full.
fn dancer_count(strings: Size) -> Size { min(strings.ceil_div(2), 13) }

// Raised hands are 3 units to each side, where a neighbor's meet them.
fn dancer(edit rng: random.Rng, edit page: Sheet, spot: Spot, wears_skirt: Bool) {
  page.draw_solid(spot.circle(0.0, 8.6, 0.9))
  if wears_skirt {
    ink_in(edit page, spot.path("-0.8,7.6 0.8,7.6 0.5,5.4 -0.5,5.4"))
    page.draw(spot.path("-1.7,3.1 0,2.8 2,3.4"))
    page.draw_solid(spot.path("-0.5,5.4 0.5,5.4 2.4,2.8 1.2,2.2 -0.6,2.1 -2.1,2.5"))
  } else {
    ink_in(edit page, spot.path("-1.5,9.2 1.5,9.4 0.6,9.5 0.4,10.3 -0.5,10.2 -0.7,9.4"))
    page.draw_solid(spot.path("-0.9,7.6 0.9,7.6 0.8,4.8 -0.8,4.8"))
    ink_in(edit page, spot.path("-0.8,4.8 0.8,4.8 1.4,2.9 0.5,2.6 0,3.7 -0.2,2.6 -1,2.6"))
  }

  page.draw(spot.path("-0.8,7.3 -2.1,6.9 -3,8"))
  page.draw(spot.path("0.8,7.3 2.1,6.9 3,8"))
  page.draw(spot.path("-0.6,2.8 -0.6,0 0.1,0"))
  page.draw(
    spot.path(
      if rng.chance(0.5) { "0.8,2.9 2.6,1.3 3,1.8" } else { "0.8,2.9 1.8,1.9 0.7,0.9 1.1,0.5" }
    )
  )
}

// They dance hand in hand, in a line that winds across the green.
pub fn draw_dancers(edit rng: random.Rng, edit page: Sheet, strings: Size) {
  count = dancer_count(strings)
  for i in 0..count {
    x = 190.0 + 6.6 * (F64(i) - F64(count) / 2.0)
    spot = Spot { at: vec2(x, 21.0 + 1.1 * (x / 15.0).sin()), scale: 1.1 }
    dancer(edit rng, edit page, spot, i % 2 == 0)
  }
}

fn chalet(edit page: Sheet, spot: Spot) {
  ink_in(edit page, spot.path("-7,5.4 0,9.2 7,5.4 7,4.7 0,8.4 -7,4.7"))
  for x in [-3.4, 2.2] {
    ink_in(edit page, Spot { ..spot, at: spot.point(x, 1.3) }.path("0,0 1.2,0 1.2,1.2 0,1.2"))
  }

  ink_in(edit page, spot.path("-0.6,5.6 0.6,5.6 0.6,6.8 -0.6,6.8"))
  page.draw(spot.path("-0.8,0 -0.8,2.5 0.8,2.5 0.8,0"))
  for rail in -5..=5 {
    page.draw([spot.point(F64(rail), 3.4), spot.point(F64(rail), 4.6)])
  }

  page.draw_solid(spot.path("-5.8,3.4 5.8,3.4 5.8,4.6 -5.8,4.6"))
  page.draw_solid(spot.path("-5,0 5,0 5,5.8 0,8.5 -5,5.8"))
  page.draw_solid(spot.path("2.6,7 3.7,7 3.7,9.2 2.6,9.2"))
}

fn chapel(edit page: Sheet, spot: Spot) {
  ink_in(edit page, spot.path("-2.3,11.5 -1,13.5 0,19.5 1,13.5 2.3,11.5"))
  page.draw(spot.circle(0.0, 9.4, 0.9))
  ink_in(edit page, spot.path("-0.7,0 -0.7,2.2 0,2.9 0.7,2.2 0.7,0"))
  page.draw_solid(spot.path("-1.8,0 1.8,0 1.8,11.5 -1.8,11.5"))
  ink_in(edit page, spot.path("1.8,4.6 10.6,4.6 8.6,7.6 1.8,7.6"))
  for window in ["4.2,1.5 4.2,3.3", "7.2,1.5 7.2,3.3"] { page.draw(spot.path(window)) }
  page.draw_solid(spot.path("1.8,0 9.8,0 9.8,4.6 1.8,4.6"))
}

// A fir is 10 units tall, and is only flicks of the pen down from its trunk.
fn fir(edit rng: random.Rng, edit page: Sheet, spot: Spot) {
  page.draw(spot.path("0,0 0,10"))
  boughs = 6 + (7.0 * spot.scale).to_int_clamped(0, 30)
  for bough in 0..boughs {
    down = F64(bough) / F64(boughs)
    for side in [-1.0, 1.0] {
      y = 9.6 - 7.4 * down + 0.3 * rng.float()
      reach = (0.3 + 2.3 * down) * (0.65 + 0.5 * rng.float())
      page.draw([
        spot.point(0.0, y),
        spot.point(0.5 * side * reach, y - 0.55 * reach),
        spot.point(side * reach, y - 0.75 * reach),
      ])
    }
  }

  page.cover(spot.path("0,10 2,1 -2,1"))
}

fn on_ground(ground: Stroke, x: F64, below: F64, scale: F64) -> Spot {
  Spot { at: vec2(x, geometry.height_at(ground, x) - below), scale }
}

// The village keeps to the level part of the meadow's edge, behind the player and the dancers and
// well short of the cow's alp.
const first_plot_x = 72.0
const last_plot_x = 262.0

// Where a building stands: between `left` and `right`, and `below` the meadow's edge.
data Plot { is_chapel: Bool, left: F64, right: F64, below: F64, scale: F64 }

// A row of two to seven chalets, with the chapel somewhere among them.
fn plots(edit rng: random.Rng) -> List<Plot> {
  buildings = 1 + rng.between(2, 7)
  chapel_at = rng.below(buildings)
  var row = List<Plot>(), left = 0.0
  for i in 0..buildings {
    is_chapel = i == chapel_at

    // The nearer a chalet is, the bigger. No building is over 14 units wide.
    nearness = if is_chapel { 0.0 } else { rng.float() }
    scale = if is_chapel { 1.05 } else { 0.75 + 0.4 * nearness }
    row.push(Plot {
      is_chapel,
      left,
      right: left + 14.0 * scale,
      below: 1.5 + 3.0 * nearness,
      scale,
    })

    left = row[i].right + 1.0 + 7.0 * rng.float()
  }

  shift = first_plot_x + (last_plot_x - first_plot_x - row[buildings - 1].right) * rng.float()
  row.map(plot => Plot { ..plot, left: plot.left + shift, right: plot.right + shift })
}

const layer_name = "village"

// Houses and woods stand along the meadow's far edge, and a few big firs below the cow's alp.
// Returns their ink.
pub fn draw(edit rng: random.Rng, edit page: Sheet, ground: Stroke) -> List<Stroke> {
  page.begin_layer(layer_name)
  for (x, y, scale) in [(396.0, 16.0, 3.6), (383.0, 20.0, 2.6), (369.0, 17.0, 1.7)] {
    fir(edit rng, edit page, Spot { at: vec2(x + 2.0 * rng.float(), y), scale })
  }

  row = plots(edit rng)
  for plot in row {
    // A chalet is drawn around its middle, and the chapel around its tower.
    if plot.is_chapel {
      chapel(edit page, on_ground(ground, plot.left + 3.0 * plot.scale, plot.below, plot.scale))
    } else {
      chalet(edit page, on_ground(ground, plot.left + 7.0 * plot.scale, plot.below, plot.scale))
    }
  }

  left = row[0].left
  right = row[row.size - 1].right
  for (from, to) in [(17.0, 46.0), (left - 24.0, left - 5.0), (right + 5.0, right + 32.0)] {
    var x = from
    while x < to {
      fir(edit rng, edit page, on_ground(ground, x, 0.5, 0.6 + 0.75 * rng.float()))
      x += 2.6 + 4.0 * rng.float()
    }
  }

  page.ink_in_layer(layer_name)
}
