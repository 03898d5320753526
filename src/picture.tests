import ./compose
import ./echoes { RidgeCount }
import ./sheet { Point, Stroke }
import ./tune

fn Sheet.strokes_of(self, name: Str) -> List<Stroke> {
  @layers.filter(layer => layer.name == name).flat_map(layer => layer.strokes)
}

// Reads a crest as a person would, by its summits and the cols between them.
fn expect_readable(valley: Valley, page: Sheet, ridge: Size) {
  [crest] = page.strokes_of("melody-{ridge + 1}") else panic("the melody isn't one unbroken line")
  var summits = List<Point>(), cols = [crest[0]] + List<Point>()
  for i in 1..crest.size - 1 {
    if crest[i - 1].y <= crest[i].y and crest[i].y >= crest[i + 1].y { summits.push(crest[i]) }
    if crest[i - 1].y >= crest[i].y and crest[i].y <= crest[i + 1].y { cols.push(crest[i]) }
  }

  cols.push(crest[crest.size - 1])

  notes = valley.melody.notes
  expect summits.size == notes.size and cols.size == notes.size + 1
  beat = 342.0 / F64(valley.beats())
  expect cols[0].x.is_near(42.0 + beat * F64(valley.delays[ridge]), 1e-6)
  for i, note in notes {
    expect (cols[i + 1].x - cols[i].x).is_near(beat * F64(note.beats), 1e-6)
    expect summits[i].y - max(cols[i].y, cols[i + 1].y) > 1.5
    for j, other in notes {
      if note.pitch == other.pitch { expect summits[i].y == summits[j].y }
      if note.pitch > other.pitch { expect summits[i].y > summits[j].y + 2.0 }
    }
  }
}

fn expect_rules(melody: Tune, ridges: RidgeCount) {
  valley = Valley.best_for(melody, ridges)
  page = draw(valley)
  for ridge in 0..ridges { expect_readable(valley, page, ridge) }
}

test "any tune's picture keeps the rules" (melody: Tune, ridges: RidgeCount) {
  expect_rules(melody, ridges)
}

test "so does a seed's" { expect_rules(compose.from_seed(each(0..3)), each(3, 4)) }

test "so do the shortest, longest, flattest and steepest tunes'" {
  notes =
    each("c4", "c6:48", "c4 ".repeat(48), "c3 c6 ".repeat(24), "c3 c6:46 g3", "c5 d5 ".repeat(24))
  expect_rules(tune.parse(notes), each(3, 4))
}
