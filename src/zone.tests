import ./ink { comes_within }

type Near = Int where 0 <= it <= 24

// Points on a small patch that spans several squares, so that lines often cross, touch or coincide.
fn points_of(corners: [(Near, Near)]) -> Stroke {
  corners.map(((x, y)) => vec2(30.0 + 0.5 * F64(x), 30.0 + 0.5 * F64(y)))
}

fn samples(from: Point, to: Point) -> List<Point> {
  List.filled_by(1000, i => from.mix(to, (F64(i) + 0.5) / 1000.0))
}

test "as much of a line is kept as lies outside the zone" (
  bends: [(Near, Near); 3],
  ends: [(Near, Near); 2],
) {
  other = points_of(bends)
  line = points_of(ends)
  zone = Zone.around([other], 1.05)
  parts = zone.parts_outside(line)
  outside = samples(line[0], line[1]).count(point => not comes_within(other, point, 1.05))
  kept = parts.sum(part => geometry.length_of(part))
  expect kept.is_near(geometry.length_of(line) * F64(outside) / 1000.0, 0.06)
  expect parts.all(part => part.size == 2)
  expect zone.length_outside(line) == kept
}

test "the gap to a triangle is that of its nearest point, up to the reach" (
  bends: [(Near, Near); 3],
  corners: [(Near, Near); 3],
) {
  line = points_of(bends)
  [a, b, c] = points_of(corners) else panic("three corners")
  outline = samples(a, b) + samples(b, c) + samples(c, a)
  gap = Zone.around([line], 2.0).gap_to([a, b, c])
  expect 0.0 <= gap <= 2.0
  expect not outline.any(point => comes_within(line, point, gap - 1e-9))
  expect gap == 2.0 or outline.any(point => comes_within(line, point, gap + 0.01))
}

test "one line can be left out of the gap" {
  zone = Zone.around([points_of([(0, 0), (0, 9)]), points_of([(3, 0), (3, 9)])], 2.0)
  triangle = points_of([(0, 1), (1, 2), (0, 3)])
  expect (zone.gap_to(triangle), zone.gap_to(triangle, except: 0)) == (0.0, 1.0)
}

test "a line's length beside each of the others is added up separately" {
  // The first comes close twice, for 4 mm each time, and the second once, for 6 mm.
  twice = points_of([(0, 1), (8, 1), (8, 9), (16, 9), (16, 1), (24, 1)])
  once = points_of([(6, 1), (18, 1)])
  line = points_of([(0, 0), (24, 0)])
  expect Zone.around([twice, once], 0.55).longest_beside(line).is_near(8.5, 0.6)
  expect Zone.around([once], 0.55).longest_beside(line).is_near(6.5, 0.6)
  expect Zone.around([twice, once], 0.45).longest_beside(line) == 0.0
}
