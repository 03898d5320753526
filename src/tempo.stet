// How fast the horn is played. That stretches the sound and the real valley, and nothing else.

// In beats a minute.
pub type Tempo = Int where 40 <= it <= 240

pub const usual_tempo: Tempo = 200

// Sound goes 340 meters in a second, and an echo has to go there and back.
const meters_per_minute_of_delay = 340 * 60 / 2

// How far away a cliff is, if its echo is this many half beats late.
pub fn cliff_meters(delay: Size, tempo: Tempo) -> Int {
  // It's the nearest meter to the delay in beats times 10,200 over the tempo. Halves round up.
  claim (2 * result - 1) * tempo <= delay * 10_200 < (2 * result + 1) * tempo

  (delay * meters_per_minute_of_delay + tempo) / (2 * tempo)
}
