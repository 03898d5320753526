// Puts the picture together, from the front of the valley to the back.
import random
import ./brush
import ./figures
import ./lettering { Lettering }
import ./meadow
import ./pennants
import ./ridge
import ./sheet { Sheet }
import ./sky
import ./skyline { Skyline }
import ./title { Title }
import ./tune { Tune }
import ./valley { Valley }
import ./village

// Every accident of the drawing comes from the tune, so a tune always gets the same picture.
fn seed_of(tune: Tune) -> u64 {
  var seed: u64 = 0
  for byte in tune.text().bytes { seed = seed *% 1_000_003 +% u64(byte) }
  seed
}

pub fn draw(valley: Valley, name: Title? = none) -> Sheet {
  // The pennants are hung once, for this valley's meetings.
  claim pennants.draw.calls.size == 1
  claim before pennants.draw(_, dressed, _) { dressed == valley }

  // One cow is drawn, and the last echo comes down on the spot where she stands.
  claim figures.cow.calls.size == 1 and figures.arriving_echo.calls.size == 1
  claim before figures.arriving_echo(_, under) {
    any figures.cow(_, spot) returned _ { identical(spot, under) }
  }

  var rng = random.new(seed_of(valley.tune)), page = Sheet.new()
  letters = name.map(given => Lettering.of(given)) else Lettering {}
  if name is not none {
    page.begin_layer("title")
    for stroke in letters.strokes { page.draw(stroke) }
  }

  skylines = List.filled_by(valley.delays.size, index => Skyline.of(edit rng, valley, index))

  // Under a very wide last note, the cow moves over toward its end, away from the nearest ridge.
  last_echo = skylines[skylines.size - 1].peaks
  cow_x = max(last_echo[last_echo.size - 1].summit.x, meadow.first_cow_x)
  village_ink =
    meadow.draw(edit rng, edit page, cow_x, village.dancer_count(valley.meetings().size))

  // The melodies come before the pennants, so that an excused one doesn't break them.
  var heights = Sheet.new()
  for index, skyline in skylines {
    heights.begin_layer("melody-{index + 1}")
    heights.draw(skyline.melody())
    heights.draw(brush.border(skyline.melody()))
  }

  strings = pennants.draw(edit heights, valley, skylines)

  // A long title can reach the farthest ridge. The ridges then move down together, already dressed,
  // so that no melody, string or pennant changes.
  drop = letters.drop_for(
    heights.layers.flat_map(layer => layer.strokes) + skylines.map(skyline => skyline.line())
  )
  page.add_lowered(heights, drop)
  for index, skyline in skylines {
    page.begin_layer("slope-{index + 1}")
    ridge.draw(
      edit rng,
      edit page,
      skyline.lowered(drop),
      F64(index) / F64(skylines.size - 1),
      strings.map(string => string.lowered(drop)),
      village_ink,
      meadow.mist(cow_x),
    )
  }

  page.begin_layer("sky")
  sky.draw(edit rng, edit page, letters)
  page
}
