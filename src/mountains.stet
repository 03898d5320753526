// All the ridges together, with the strings that hang between them.
import random
import ./brush
import ./geometry { Point, Stroke }
import ./meadow { Foreground }
import ./pennants
import ./ridge
import ./sheet { Layer, Sheet }
import ./skyline { Skyline }
import ./string { String }
import ./valley { Valley }

// The melodies, strings and pennants are inked before the mountains have their place on the page,
// so that moving them changes none of their shapes. The slopes are only brushed in afterward, since
// they have to keep clear of a village that doesn't move.
pub type Mountains { skylines: List<Skyline>, strings: List<String>, ink: List<Layer> }

pub fn Mountains.of(edit rng: random.Rng, valley: Valley) -> Mountains {
  skylines = List.filled_by(valley.delays.size, index => Skyline.of(edit rng, valley, index))
  var scratch = Sheet.new()
  for index, skyline in skylines {
    scratch.begin_layer("melody-{index + 1}")
    scratch.draw(skyline.melody())
    scratch.draw(brush.border(skyline.melody()))
  }

  strings = pennants.draw(edit scratch, valley, skylines)
  Mountains { skylines, strings, ink: scratch.layers }
}

// The summit of the last note of the last echo.
pub fn Mountains.last_summit(self) -> Point {
  peaks = @skylines[@skylines.size - 1].peaks
  peaks[peaks.size - 1].summit
}

// The rest of the mountains' ink will be below these.
pub fn Mountains.highest_lines(self) -> List<Stroke> {
  @ink.flat_map(layer => layer.strokes) + @skylines.map(skyline => skyline.line())
}

// Moves them all straight down.
pub fn Mountains.lower(edit self, drop: F64) {
  for edit skyline in @skylines {
    geometry.lower(edit skyline.left_flank, drop)
    geometry.lower(edit skyline.right_flank, drop)
    for edit peak in skyline.peaks {
      geometry.lower(edit peak.profile, drop)
      peak.summit.y -= drop
    }
  }

  for edit string in @strings {
    geometry.lower(edit string.path, drop)
    for edit pennant in string.pennants { geometry.lower(edit pennant, drop) }
  }

  for edit layer in @ink {
    for edit stroke in layer.strokes { geometry.lower(edit stroke, drop) }
  }
}

pub fn Mountains.draw(self, edit rng: random.Rng, edit page: Sheet, foreground: Foreground) {
  page.add_layers(@ink)
  for string in @strings {
    for pennant in string.pennants { page.cover(pennant) }
  }

  for index, skyline in @skylines {
    page.begin_layer("slope-{index + 1}")
    dryness = F64(index) / F64(@skylines.size - 1)
    ridge.draw(edit rng, edit page, skyline, dryness, @strings, foreground)
  }
}
