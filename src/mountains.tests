import vectors { vec2 }
import ./ink { is_hidden }
import ./tune

fn drawn_lower(drop: F64) -> Sheet {
  var rng = random.new(0), page = Sheet.new()
  var mountains = Mountains.of(edit rng, Valley.best_for(tune.parse("g4 c5 e5"), 4))
  mountains.lower(drop)
  mountains.draw(edit rng, edit page, Foreground { village_ink: [], mist: meadow.mist(380.0) })
  page
}

test "lowered mountains take along their ink and what it hides, but not the margins" {
  usual = drawn_lower(0.0)
  lowered = drawn_lower(10.0)
  for name in ["melody-1", "melody-4", "strings", "poles", "pennants"] {
    expect ink.strokes_of(lowered, name)
      == ink.strokes_of(usual, name).map(stroke => stroke.map(point => point - vec2(0.0, 10.0)))
  }

  summit = ink.melodies_of(lowered)[3].max_by(point => point.y) else panic("there's no melody")
  expect is_hidden(lowered, summit - vec2(0.0, 2.0))
  expect not is_hidden(lowered, summit + vec2(0.0, 2.0))
  for pennant in ink.strokes_of(lowered, "pennants").filter(stroke => stroke.size == 3) {
    expect is_hidden(lowered, (pennant[0] + pennant[1] + pennant[2]) / 3.0)
  }

  expect not is_hidden(lowered, vec2(50.0, 280.0))
}
