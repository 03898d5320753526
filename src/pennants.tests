import random
import ./geometry { Stroke }
import ./ink {
  comes_within, distance_along, dots, encloses, is_whole_pennant, strokes_among, strokes_of,
}
import ./tune { Note, Pitch, Tune }

// Reads a pennant as # if it's black, as . if it's white, and otherwise as ?.
fn color_of(pennant: Stroke, strokes: [Stroke]) -> Text {
  area = (pennant[1] - pennant[0]).cross(pennant[2] - pennant[0]).abs() / 2.0
  filling =
    strokes.filter(stroke => stroke != pennant and encloses(pennant, stroke[0].mix(stroke[1], 0.5)))
  inked = filling.sum(stroke => geometry.length_of(stroke)) * sheet.pen_width
  if inked >= area { "#" } else if inked == 0.0 { "." } else { "?" }
}

// Every second pennant is black for a third or a sixth, and every fourth for a fourth or a fifth.
// They're counted from the top over those that are drawn, whatever was left out between them.
pub fn expect_colors(valley: Valley, page: Sheet) {
  strings = strokes_of(page, "strings")
  strokes = strokes_of(page, "pennants")
  for i, meeting in valley.meetings() {
    row = strokes
      .filter(stroke => is_whole_pennant(stroke, strings[i..=i]))
      .sorted_by(pennant => distance_along(strings[i], pennant[0]))
      .map(pennant => color_of(pennant, strokes))
      .join("")
    pattern = match harmony.chord(meeting.near.pitch, meeting.far.pitch) {
      :third_or_sixth => "#."
      :fourth_or_fifth => "#..."
      :unison_or_octave => "."
      :clash => panic("notes that clash don't meet")
    }

    expect row == pattern.repeat(row.size)[..row.size]
  }
}

// No pennant is drawn in part, or strays more than its own length from a string.
pub fn expect_whole_and_on_strings(page: Sheet) {
  strings = strokes_of(page, "strings")
  strokes = strokes_of(page, "pennants")
  pennants = strokes.filter(stroke => is_whole_pennant(stroke, strings))
  for stroke in strokes {
    expect strings.any(line => stroke.all(point => comes_within(line, point, 4.5)))

    // A stroke is a whole pennant, or it fills one from its hem to its tip.
    expect pennants.any(
      pennant => pennant[1] == stroke[1]
        and (pennant == stroke or comes_within([pennant[0], pennant[2]], stroke[0], 1e-6))
    )
  }
}

// Neither a slope nor a later pennant shows through a pennant.
pub fn expect_opaque(page: Sheet) {
  strings = strokes_of(page, "strings")
  var behind = dots(strokes_among(page, ["slope", "sky"]))
  for stroke in reverse strokes_of(page, "pennants") {
    if is_whole_pennant(stroke, strings) {
      expect behind.first_where(
        point => (point.x - stroke[1].x).abs() < 5.0 and encloses(stroke, point)
      ) is none
    }

    behind.append(dots([stroke]))
  }
}

// A valley in which only these two notes could meet. With a note between them that agrees with
// neither, their string skips a ridge.
fn valley_of_two(first: Pitch, second: Pitch, skips_ridge: Bool) -> Valley {
  pitches: List<Pitch> = if skips_ridge { [first, 11, second] } else { [first, second] }
  tune = Tune { notes: pitches.map(pitch => Note { pitch, halves: 2 }) }
  Valley { tune, delays: if skips_ridge { [0, 2, 4] } else { [0, 2, 6] } }
}

test "any two notes get a string in their chord's colors, or nothing if they clash" {
  skips_ridge = each(false, true)
  pitches: List<Pitch> = [2, 3, 4, 5, 6, 7, 8, 9, 10, 12, 13, 14, 15, 16]
  for first in pitches {
    for second in pitches {
      valley = valley_of_two(first, second, skips_ridge)
      var rng = random.new(0), page = Sheet.new()
      _ = draw(edit page, valley, List.filled_by(3, ridge => Skyline.of(edit rng, valley, ridge)))
      if harmony.chord(first, second) is :clash {
        expect strokes_among(page, ["strings", "poles", "pennants"]).is_empty()
        continue
      }

      strings = strokes_of(page, "strings")
      expect strings.size == 1 and valley.meetings().size == 1
      expect_colors(valley, page)

      // A string is short only when it runs from a low note down to a high one.
      count = strokes_of(page, "pennants").count(stroke => is_whole_pennant(stroke, strings))
      expect count >= if first < second { 1 } else { 8 }
    }
  }
}
