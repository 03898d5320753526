// Those who live in the valley. Each figure's parts are drawn from front to back.
import vectors { vec2 }
import ./geometry { Point }
import ./sheet { Sheet }
import ./sketch { Spot, ink_in }

// The horn runs from the player's lips down to the grass, and turns up into its bell.
fn horn(edit page: Sheet, spot: Spot) {
  tube = geometry.curve(spot.point(1.0, 10.3), spot.point(30.0, 5.5), spot.point(58.0, 1.0))
  bell = geometry.curve(spot.point(58.0, 1.0), spot.point(63.5, 0.2), spot.point(65.5, 5.0))
  spine = tube + bell[1..]
  var upper = List<Point>(), lower = List<Point>()
  for i, point in spine {
    heading = (spine[min(i + 1, spine.size - 1)] - spine[max(i - 1, 0)]).normalize_or_zero()
    along = F64(i) / F64(geometry.curve_segments)  // This is 1 where the bell starts.
    flare = max(along - 1.0, 0.0).powi(3)
    radius = (0.14 + 0.7 * min(along, 1.25) + 1.5 * flare) * spot.scale
    upper.push(point + vec2(-heading.y, heading.x) * radius)
    lower.push(point - vec2(-heading.y, heading.x) * radius)
  }

  for band in [8, 14, 20, 27, 40, 45] {
    page.draw([upper[band], lower[band]])
    page.draw([upper[band].mix(upper[band + 1], 0.2), lower[band].mix(lower[band + 1], 0.2)])
  }

  page.draw_solid(upper + lower.reversed())
  page.draw(spot.path("57.5,-0.7 58.6,0.4 59.7,-0.7"))
}

// About 14 units tall, with the horn to the right.
pub fn player(edit page: Sheet, spot: Spot) {
  page.draw_solid(spot.path("-0.3,8.9 1.6,7.5 3.7,9.4 3.4,10 1.6,8.5 0.3,9.3"))
  horn(edit page, spot)
  ink_in(edit page, spot.path("-2,11 1.7,11.7 0.6,11.8 0.2,12.9 -1.1,12.7 -1.2,11.5"))
  page.draw(spot.path("-1,12.4 -1.7,13.6 -2.6,14"))
  page.draw_solid(spot.circle(0.0, 10.5, 1.05))
  ink_in(edit page, spot.path("-1.1,9.3 0.7,9.4 1.3,7.4 1.2,5.1 -1.3,5.1 -1.5,7.6"))
  page.draw_solid(spot.path("-1.3,5.1 1.2,5.1 2,2.9 0.8,2.6 0,4.2 -0.6,2.6 -1.8,2.8"))
  ink_in(edit page, spot.path("1.1,2.7 1.7,2.8 1.8,0.5 2.9,0 1.2,0"))
  ink_in(edit page, spot.path("-1.5,2.7 -0.9,2.6 -1.5,0.5 -0.5,0 -2.1,0"))
  for radius in [4.0, 6.5, 9.0] {
    page.draw(geometry.arc(spot.point(65.0, 4.0), radius * spot.scale, 42.0, 92.0))
  }
}

fn cow_head(edit page: Sheet, spot: Spot) {
  for x in [-10.1, -8.5] { page.draw(spot.circle(x, 12.0, 0.16)) }
  for x in [-9.9, -8.7] { page.draw(spot.circle(x, 9.6, 0.1)) }
  page.draw_solid(spot.blob("-11.1,10.6 -7.5,10.6 -7.6,8.4 -11,8.4"))
  page.draw_solid(spot.blob("-11.3,13.9 -7.3,13.9 -7.4,11.5 -8,9 -10.6,9 -11.2,11.5"))
  ink_in(edit page, spot.blob("-10.8,13.1 -12.6,13.7 -13.7,12.9 -12.3,12"))
  ink_in(edit page, spot.blob("-7.8,13.1 -6,13.9 -4.9,13.3 -6.2,12.2"))
  page.draw_solid(spot.path("-10.8,13.4 -11.5,14.3 -11.2,15.5 -10.9,14.5 -10.1,13.8"))
  page.draw_solid(spot.path("-7.8,13.4 -7.1,14.3 -7.4,15.5 -7.7,14.5 -8.5,13.8"))
}

// About 15 units tall. She has stopped grazing to listen.
pub fn cow(edit page: Sheet, spot: Spot) {
  cow_head(edit page, spot)
  page.draw_solid(spot.path("-8.9,7.5 -8,7.5 -7.6,6.8 -7.4,5.4 -9.5,5.4 -9.3,6.8"))
  page.draw(spot.circle(-8.45, 5.1, 0.2))
  ink_in(edit page, spot.path("-6.5,11.2 -5.8,11.2 -6.7,8.7 -8.2,7.4 -8.6,7.7 -7.3,9"))
  ink_in(edit page, spot.blob("-3.6,11.4 1.2,11.1 0.6,8.8 -0.6,8.9 -1,6.6 -3,7 -2.6,9"))
  ink_in(edit page, spot.blob("4,11.2 7.8,11.3 7.9,8 6.2,7.3 5.6,9.2 3.6,9.2"))
  ink_in(edit page, spot.blob("1,7.4 3.2,7.6 3.6,5.6 0.6,5.2"))
  page.draw_solid(
    spot.path(
      "-8,11.6 -6.4,11.1 -4.5,11.4 -2.5,11.1 1,10.9 4,11 6,11.4 7.6,11 8.2,9.8 8.2,7.5 7.7,5.2 "
        + "8.2,3.4 7.9,0 6.6,0 6.9,0.9 6.8,3.2 5.6,5.3 3,4.6 -0.5,4.2 -3.5,4.8 -3.8,2.6 -3.8,0 "
        + "-5.2,0 -4.9,0.9 -5.1,2.8 -5.5,5.2 -6.7,6.2 -8.6,8.6"
    )
  )
  page.draw_solid(spot.blob("2.6,5.4 6,5.8 5.6,3.4 3.2,3.4"))
  for teat in ["3.8,3.6 3.7,2.8", "4.8,3.6 4.8,2.8"] { page.draw(spot.path(teat)) }
  ink_in(edit page, spot.path("-3.2,5 -2,5 -2.3,2.6 -2.2,0.2 -3.2,0.2 -3,2.6"))
  ink_in(edit page, spot.path("5.4,5 6.8,5 6.4,3 6,0.2 5.1,0.2 5.6,3"))
  page.draw(geometry.curve(spot.point(7.7, 10.9), spot.point(9.6, 10.4), spot.point(9.6, 5.6)))
  ink_in(edit page, spot.blob("9.6,6.2 10.3,4.4 9.9,3 9.1,4.4"))
}

// The last echo, coming down in rings on whoever stands at the spot.
pub fn arriving_echo(edit page: Sheet, spot: Spot) {
  for ring in 0..4 {
    radius = 7.0 + 4.0 * F64(ring)
    page.draw(geometry.arc(spot.point(0.0, 38.0), radius * spot.scale, 246.0, 294.0))
  }
}
