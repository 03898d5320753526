// Plays a valley: the horn and its echoes, each fainter and duller than the one before.
import math { tau }
import ./tempo { Tempo }
import ./valley { Sound, Valley }

const samples_per_second = 22_050

// The sample on which a half beat starts. Each is rounded by itself, so that errors don't add up.
fn sample_at(half: Int, tempo: Tempo) -> Int {
  // A half beat lasts 30 seconds over the tempo, and this is within half a sample of that.
  claim if half >= 0 { 2 * (result * tempo - half * 30 * 22_050).abs() <= tempo }

  (half * 60 * samples_per_second + tempo) / (2 * tempo)
}

// The horn is in F, so a written c sounds as an f.
const fundamental_hertz = 43.654

// A note dies away under the start of the next, and is gone 0.059 seconds after its end.
const attack_samples = 1_300
const release_samples = 2_600

// No two notes of a ridge are together louder than one, and the ridges add up to less than 1, so
// nothing clips.
fn loudness(ridge: Size) -> F64 { 0.39 * 0.64.powi(ridge) }

// A wave between -1 and 1, whose overtones each have `brightness` times the strength of the last.
fn wave(phase: F64, brightness: F64) -> F64 {
  var sum = 0.0, strength = 1.0 - brightness
  for overtone in 1..=6 {
    sum += strength * (F64(overtone) * phase).sin()
    strength *= brightness
  }

  sum
}

fn add_sound(edit mix: [F64], sound: Sound, tempo: Tempo) {
  start = sample_at(sound.start, tempo)
  length = sample_at(sound.end, tempo) - start
  cycles_per_sample = fundamental_hertz * F64(sound.pitch) / F64(samples_per_second)
  brightness = 0.55 - 0.11 * F64(sound.ridge)
  gain = loudness(sound.ridge)
  for i in 0..length + release_samples / 2 {
    rise = F64(i) / F64(attack_samples)
    fall = F64(length + release_samples / 2 - i) / F64(release_samples)
    envelope = min(1.0, min(rise, fall))
    phase = tau * (F64(i) * cycles_per_sample).floor_mod(1.0)
    mix[start + i] += gain * envelope * wave(phase, brightness * envelope)
  }
}

fn samples(valley: Valley, tempo: Tempo) -> List<F64> {
  // Only the valley's sounds are mixed in, and they leave its rests empty.
  claim before add_sound(_, sound, played) { valley.has_sound(sound) and played == tempo }

  var mix = List.filled(sample_at(valley.halves() + 2, tempo), 0.0)
  for sound in valley.sounds() { add_sound(edit mix, sound, tempo) }
  mix
}

// One channel of 16-bit PCM.
pub fn wav(valley: Valley, tempo: Tempo) -> List<u8> {
  mix = samples(valley, tempo)
  var file = copy "RIFF".bytes
  file.put_le32(u32(36 + 2 * mix.size))
  file.extend("WAVEfmt ")
  file.put_le32(16)  // The size of this chunk.
  file.put_le16(1)   // PCM.
  file.put_le16(1)   // Channels.
  file.put_le32(samples_per_second)
  file.put_le32(2 * samples_per_second)  // Bytes in a second.
  file.put_le16(2)                       // Bytes in a sample.
  file.put_le16(16)                      // Bits in a sample.
  file.extend("data")
  file.put_le32(u32(2 * mix.size))
  for sample in mix {
    level = (sample * 32767.0).round().to_int(-32767, 32767) else panic("the mix never clips")
    file.put_le16(u16.wrap(level))
  }

  file
}
