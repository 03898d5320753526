// Where the ridges stand. Time runs to the right and pitch upward, at one scale for all of them,
// and each ridge's melody has a band of the paper to itself, so that no other can cover it.
import random
import vectors { vec2 }
import ./geometry { Edge, Point, Stroke }
import ./sheet
import ./tune { Pitch }
import ./valley { Sound, Valley }

const first_beat_x = 42.0
const last_beat_x = 384.0
const lowest_band_y = 88.0
const highest_band_y = 274.0
const gap_between_bands = 5.0

// The least depth of a pass below the lowest summit. It leaves 2 mm between their heavy lines.
const shallowest_pass = 3.0

// The height at which the slopes meet the valley's floor.
const floor_y = 40.0

// The mountain that stands for one note. Its profile rises from the col where the note starts to
// one summit, and falls to the col where it ends.
pub data Peak { profile: Stroke, summit: Point, sound: Sound }

pub fn Peak.start(self) -> Point { @profile[0] }
pub fn Peak.end(self) -> Point { @profile[@profile.size - 1] }
pub fn Peak.width(self) -> F64 { @end().x - @start().x }

// A rest has no peak. It's the level pass from the end of one peak to the start of the next.
pub data Skyline { left_flank: Stroke, peaks: List<Peak>, right_flank: Stroke }

fn half_width(valley: Valley) -> F64 { (last_beat_x - first_beat_x) / F64(valley.halves()) }
fn x_of(valley: Valley, half: Int) -> F64 { first_beat_x + F64(half) * half_width(valley) }

// The heights of the melody on one ridge.
data Band { lowest_pitch: Pitch, lowest_summit_y: F64, step: F64, deepest_col: F64 }

fn Band.of(valley: Valley, ridge: Size) -> Band {
  pitches = valley.tune.notes.filter_map(note => note.pitch).sorted()
  steps = F64(pitches[pitches.size - 1] - pitches[0])
  spacing = (highest_band_y + gap_between_bands - lowest_band_y) / F64(valley.delays.size)
  height = spacing - gap_between_bands

  // Narrow beats get small steps, or the peaks would be needles.
  step = min(0.76 * height / max(steps, 1.0), min(1.2 + half_width(valley), 9.0))
  deepest_col = min(height - step * steps, 0.6 * height)
  lowest_summit_y =
    lowest_band_y + spacing * F64(ridge) + (height - step * steps + deepest_col) / 2.0
  Band { lowest_pitch: pitches[0], lowest_summit_y, step, deepest_col }
}

fn Band.summit_y(self, sound: Sound) -> F64 {
  @lowest_summit_y + @step * F64(sound.pitch - @lowest_pitch)
}

// A col lies below both of its neighbors, so that even a repeated note has a summit of its own.
fn Band.col_y(self, before: Sound, after: Sound, half_width: F64) -> F64 {
  lower = if before.pitch < after.pitch
      or (before.pitch == after.pitch and before.halves() < after.halves()) {
    before
  } else {
    after
  }

  @summit_y(lower) - @col_depth(half_width * F64(lower.halves()))
}

// Even the narrowest note's summit stands out from the heavy line.
fn Band.col_depth(self, note_width: F64) -> F64 {
  (0.8 + 0.36 * note_width).clamp(1.6, @deepest_col)
}

// A rough slope with ledges and cliffs. It never turns back up, which would add a false note.
// With a `sag` above 1, it's steepest at the top.
pub fn slope(edit rng: random.Rng, top: Point, foot: Point, sag: F64) -> Stroke {
  count = 2 + ((foot - top).length() / 2.6).to_int_clamped(0, 200)
  var sums: List<Point> = [vec2(0.0, 0.0)], ledge = rng.float()
  for i in 0..count {
    if rng.chance(0.55) { ledge = rng.float() }
    steepness = (1.0 - F64(i) / F64(count + 1)).pow(sag - 1.0)
    run = vec2(0.45 + ledge, steepness * (1.3 - ledge)) * (0.5 + rng.float())
    sums.push(sums[i] + run)
  }

  sums[..count].map(sum => top + (foot - top) * (sum / sums[count])) + [foot]
}

// Every pass is as deep as a col could be, so that it can't be taken for the top of a low note.
fn Band.pass_y(self, sounds: [Sound], half_width: F64) -> F64 {
  longest = sounds.map(sound => sound.halves()).max() else panic("a tune has a note")
  @lowest_summit_y - max(@col_depth(half_width * F64(longest)), shallowest_pass)
}

pub fn Skyline.of(edit rng: random.Rng, valley: Valley, ridge: Size) -> Skyline {
  band = Band.of(valley, ridge)
  sounds = valley.sounds_from(ridge)
  pass_y = band.pass_y(sounds, half_width(valley))
  var peaks = List<Peak>()
  for i, sound in sounds {
    // At an end of the tune, a note is its own neighbor.
    before = sounds[max(i - 1, 0)]
    after = sounds[min(i + 1, sounds.size - 1)]
    start_y = if before.end < sound.start {
      pass_y
    } else {
      band.col_y(before, sound, half_width(valley))
    }

    end_y = if sound.end < after.start {
      pass_y
    } else {
      band.col_y(sound, after, half_width(valley))
    }

    start = vec2(x_of(valley, sound.start), start_y)
    end = vec2(x_of(valley, sound.end), end_y)
    summit = vec2(start.mix(end, 0.5).x, band.summit_y(sound))
    rise = slope(edit rng, summit, start, 1.15).reversed()
    fall = slope(edit rng, summit, end, 1.15)
    peaks.push(Peak { profile: rise + fall[1..], summit, sound })
  }

  first = peaks[0].start()
  last = peaks[peaks.size - 1].end()
  left_foot = vec2(first.x - 25.0 - 0.55 * (first.y - floor_y), floor_y)
  right_foot = vec2(last.x + 30.0 + 1.2 * (last.y - floor_y), floor_y)
  Skyline {
    left_flank: slope(edit rng, first, left_foot, 1.3).reversed(),
    peaks,
    right_flank: slope(edit rng, last, right_foot, 1.5),
  }
}

pub fn Skyline.mean_peak_width(self) -> F64 { @peaks.sum(peak => peak.width()) / F64(@peaks.size) }

// The part of the skyline that is the melody.
pub fn Skyline.melody(self) -> Stroke {
  var melody = @peaks.flat_map(peak => copy peak.profile)
  melody.dedup()
  melody
}

pub fn Skyline.passes(self) -> List<Edge> {
  List
    .filled_by(@peaks.size - 1, i => Edge { from: @peaks[i].end(), to: @peaks[i + 1].start() })
    .filter(pass => pass.from != pass.to)
}

pub fn Skyline.line(self) -> Stroke {
  @left_flank[..@left_flank.size - 1] + @melody() + @right_flank[1..]
}

// Whether a line that runs from left to right enters the box around a shape, or passes so close
// that their ink would run together.
pub fn comes_near(line: [Point], shape: [Point]) -> Bool {
  reach = 2.0 * sheet.pen_width
  box = geometry.bounds_of(shape)
  left = max(box.low.x - reach, line[0].x)
  right = min(box.high.x + reach, line[line.size - 1].x)
  if left > right { return false }

  first = line.partition_point(point => point.x < left)
  end = line.partition_point(point => point.x <= right)
  heights = line[first..end].map(point => point.y)
    + [geometry.height_at(line, left), geometry.height_at(line, right)]
  heights.any(y => y >= box.low.y - reach) and heights.any(y => y <= box.high.y + reach)
}
