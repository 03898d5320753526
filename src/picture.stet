// Puts the picture together, from the front of the valley to the back.
import random
import ./figures
import ./lettering { Lettering }
import ./meadow
import ./mountains { Mountains }
import ./pennants
import ./sheet { Sheet }
import ./sky
import ./title { Title }
import ./tune { Tune }
import ./valley { Valley }

// Every accident of the drawing comes from the tune, so a tune always gets the same picture.
fn seed_of(tune: Tune) -> u64 {
  var seed: u64 = 0
  for byte in tune.text().bytes { seed = seed *% 1_000_003 +% u64(byte) }
  seed
}

pub fn draw(valley: Valley, name: Title? = none) -> Sheet {
  // The pennants are hung once, for this valley's meetings.
  claim pennants.draw.calls.size == 1
  claim before pennants.draw(_, dressed, _) { dressed == valley }

  // One cow is drawn, and the last echo comes down on the spot where she stands.
  claim figures.cow.calls.size == 1 and figures.arriving_echo.calls.size == 1
  claim before figures.arriving_echo(_, under) {
    any figures.cow(_, spot) returned _ { identical(spot, under) }
  }

  var rng = random.new(seed_of(valley.tune)), page = Sheet.new()
  var mountains = Mountains.of(edit rng, valley)
  lettering = name.map(title => Lettering.of(title))
  if lettering is some(letters) {
    letters.draw(edit page)
    mountains.lower(letters.drop_for(mountains.highest_lines()))
  }

  foreground = meadow.draw(edit rng, edit page, mountains.last_summit().x, valley.meetings().size)
  mountains.draw(edit rng, edit page, foreground)
  sky.draw(edit rng, edit page, lettering)
  page
}
