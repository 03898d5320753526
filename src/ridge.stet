// Inks a ridge below its skyline. The light comes from the left.
import random
import vectors { vec2 }
import ./brush
import ./geometry { Edge, Point, Stroke }
import ./meadow { Foreground }
import ./sheet { Sheet, slack }
import ./skyline { Peak, Skyline, slope }
import ./string { String }
import ./zone { Zone }

// The brush swells with a note's length.
fn swell(peak: Peak) -> F64 { 0.62 * peak.width().pow(0.66) }

// A rib of rock that wanders down from a point.
fn rib(edit rng: random.Rng, top: Point, drop: F64, lean: F64) -> Stroke {
  var line: Stroke = [top], side = -1.0
  while line[line.size - 1].y > top.y - drop {
    fall = 1.8 + 3.0 * rng.float()
    line.push(line[line.size - 1] + vec2(lean + side * (0.15 + 0.5 * rng.float()), -1.0) * fall)
    if rng.chance(0.75) { side = -side }
  }

  line
}

// The shadow to the right of a rib: hatching that follows the slope, and thins out into the mist.
fn shadow(edit rng: random.Rng, edge: [Point], reach: F64, dryness: F64) -> List<Stroke> {
  starts = geometry.subdivide(edge, 0.75 + 0.8 * dryness)
  var strokes = List<Stroke>()
  for i, start in starts {
    down = F64(i) / F64(starts.size)
    if rng.chance(0.55 * down * down + 0.25 * dryness) { continue }

    length = reach * (1.0 - 0.8 * down) * (0.35 + 0.65 * rng.float())
    bend = start + vec2(0.36, -0.36) * length
    strokes.push([start, bend, bend + vec2(0.4, -0.3) * length])
  }

  strokes
}

// A shaded rib runs down from the summit, and the right face carries on below its col as a spur.
fn peak_ink(edit rng: random.Rng, peak: Peak, dryness: F64) -> List<Stroke> {
  width = swell(peak)
  drop = (8.0 + 2.8 * width) * (1.15 - 0.3 * dryness) * (0.8 + 0.4 * rng.float())
  edge = rib(edit rng, peak.summit, drop, 0.3 * rng.float() - 0.05)
  var strokes = brush.sweep(edit rng, peak.profile, vec2(0.0, -width), dryness)
  strokes.append(brush.sweep(edit rng, edge, vec2(0.3 + 0.14 * width, 0.0), dryness))
  strokes.append(shadow(edit rng, edge, 1.0 + 2.4 * width, dryness))

  if peak.sound.halves() > 2 {
    col = peak.end()
    spur = slope(edit rng, col, col + vec2(0.55, -0.6) * drop, 1.3)
    strokes.append(brush.sweep(edit rng, spur, vec2(-0.2, -0.3) * width, 0.3 + 0.7 * dryness))
  }

  strokes
}

// A flank has no notes, so it gets only light touches, and breaks up on its way down.
fn flank_ink(edit rng: random.Rng, from_top: [Point], dryness: F64) -> List<Stroke> {
  var strokes = List<Stroke>(), start = 0
  while start + 2 < from_top.size {
    end = min(start + rng.between(8, 16), from_top.size)
    part = copy from_top[start..end]
    strokes.append(brush.sweep(edit rng, part, vec2(0.0, -3.2), 0.5 + 0.5 * dryness))
    strokes.push(part)
    start = if rng.chance(dryness) { end } else { end - 1 }
  }

  strokes
}

// Folds in the long slope below the last note, which give the mountain its body.
fn folds(edit rng: random.Rng, flank: [Point], dryness: F64) -> List<Stroke> {
  var strokes = List<Stroke>(), at = rng.between(4, 8)
  while at < flank.size * 2 / 3 {
    edge = rib(edit rng, flank[at], 8.0 + 13.0 * rng.float(), 0.3)
    strokes.append(brush.sweep(edit rng, edge, vec2(0.9, 0.0), 0.3 + 0.7 * dryness))
    strokes.append(shadow(edit rng, edge, 10.0, 0.4 + 0.8 * dryness))
    at += rng.between(7, 16)
  }

  strokes
}

// Leaves out the ink in an upright strip of the paper.
fn without_strip(strokes: [Stroke], left: F64, right: F64) -> List<Stroke> {
  strip = geometry.edges_of(geometry.rectangle(left, 0.0, right, sheet.paper_height))
  strokes.flat_map(stroke => geometry.parts_outside(stroke, strip))
}

// A ridge's ink ends where its right flank goes into the mist, and doesn't come out on the far
// side. It ends at the bend before, or a gap in a dry flank could leave just a speck.
fn until_mist(take strokes: List<Stroke>, flank: [Point], mist: [Point]) -> List<Stroke> {
  seen = geometry.parts_outside(flank, geometry.edges_of(mist))[0]
  if seen == flank { return strokes }

  without_strip(strokes, seen[seen.size - 2].x, 2.0 * sheet.paper_width)
}

// A rest is silent, so the paper under its pass stays white. Ink that comes from `x` ends at the
// nearest pass on each side, and leaves no scraps beyond it.
fn until_passes(take strokes: List<Stroke>, x: F64, passes: [Edge]) -> List<Stroke> {
  if passes.last_where(pass => pass.to.x < x) is some(pass) {
    strokes = without_strip(strokes, -sheet.paper_width, pass.to.x + slack)
  }

  if passes.first_where(pass => pass.from.x > x) is some(pass) {
    strokes = without_strip(strokes, pass.from.x - slack, 2.0 * sheet.paper_width)
  }

  strokes
}

// The brush stops 1 mm short of strings, pennants and the village. For 1.5 mm below the melody it
// runs on across strings, so that they don't cut the tune, but never across a pennant, which would
// be lost there. It also skips the melody's own line, where it would only wear the paper.
fn clear_away(
  strokes: [Stroke],
  melody: Stroke,
  strings: [String],
  village: [Stroke],
) -> List<Stroke> {
  pennants = strings.flat_map(string => string.pennants.map(pennant => geometry.closed(pennant)))
  zones = [
    Zone.around([melody], brush.border_offset),
    Zone.around([melody], 1.5 - slack),
    Zone.around(strings.map(string => string.path), 1.0 + slack),
    Zone.around(pennants + village, 1.0 + slack),
  ]
  [on_melody, by_melody, by_string, by_pennant_or_village] = zones
  strokes.flat_map(
    stroke => geometry.parts_where(
      stroke,
      point => not on_melody.has(point)
        and not by_pennant_or_village.has(point)
        and (not by_string.has(point) or by_melody.has(point)),
      (from, to) => zones.flat_map(zone => zone.crossings(from, to)),
    )
  )
}

// Draws all but the line of the melody itself, and hides what lies behind the ridge. `dryness` is
// 0 for the nearest ridge and 1 for the farthest.
pub fn draw(
  edit rng: random.Rng,
  edit page: Sheet,
  skyline: Skyline,
  dryness: F64,
  strings: [String],
  foreground: Foreground,
) {
  line = skyline.line()
  var strokes = flank_ink(edit rng, skyline.left_flank.reversed(), dryness)
  strokes.append(flank_ink(edit rng, skyline.right_flank, dryness))
  passes = skyline.passes()
  strokes.append(
    until_passes(folds(edit rng, skyline.right_flank, dryness), skyline.right_flank[0].x, passes)
  )
  for peak in skyline.peaks {
    strokes.append(until_passes(peak_ink(edit rng, peak, dryness), peak.summit.x, passes))
  }

  strokes = until_mist(strokes, skyline.right_flank, foreground.mist)
  strokes = clear_away(strokes, skyline.melody(), strings, foreground.village_ink)

  // No ink may stray above the skyline, where it would blur the tune. A flank's own line lies just
  // on it.
  page.draw_outside(strokes, sheet.sky_above(line.map(point => point + vec2(0.0, 1e-7))))
  page.cover(sheet.ground_below(line))
}
