// The little that's drawn in the sky, to the left of the ridges, which stays mostly white.
import random
import vectors { vec2 }
import ./brush
import ./geometry
import ./lettering { Lettering }
import ./sheet { Sheet }
import ./sketch { Spot }

const sun_radius = 13.0

fn cloud(edit rng: random.Rng, edit page: Sheet, spot: Spot) {
  spine = geometry.curve(spot.point(-30.0, 0.0), spot.point(-4.0, 2.6), spot.point(30.0, 0.4))
  for stroke in brush.sweep(edit rng, spine, vec2(0.0, -3.6), 0.75) { page.draw(stroke) }
  page.cover(spine + spot.path("30,-3.4 -30,-3.4"))
}

fn bird(edit page: Sheet, spot: Spot, lift: F64) {
  for side in [-1.0, 1.0] {
    for bow in [1.3, 1.05] {
      page.draw(
        geometry.curve(
          spot.at,
          spot.point(0.9 * side, bow),
          spot.point(2.6 * side, lift + 0.3 * side),
        )
      )
    }
  }
}

pub fn draw(edit rng: random.Rng, edit page: Sheet, lettering: Lettering?) {
  page.begin_layer("sky")
  usual = vec2(58.0 + 22.0 * rng.float(), 244.0 + 10.0 * rng.float())
  drop = lettering?.drop_for([geometry.arc(usual, sun_radius, 0.0, 360.0)]) else 0.0
  sun = Spot { at: usual - vec2(0.0, drop), scale: 1.0 }
  cloud(edit rng, edit page, Spot { at: sun.point(16.0, -7.0), scale: 1.1 })
  cloud(edit rng, edit page, Spot { at: sun.point(-8.0, -16.0), scale: 0.8 })
  for ring in 0..3 {
    start = 80.0 + 50.0 * F64(ring) * rng.float()
    page.draw(
      geometry.arc(sun.at, sun_radius - 0.35 * F64(ring), start, start + 360.0 - 110.0 * F64(ring))
    )
  }

  for i in 0..3 {
    at = vec2(44.0 + 11.0 * F64(i), 188.0 + 5.0 * F64(i) + 9.0 * rng.float())
    bird(edit page, Spot { at, scale: 1.3 - 0.2 * F64(i) }, 0.3 + rng.float())
  }
}
