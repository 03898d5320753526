// A tune with its echoes, and the places where they meet in harmony.
import ./echoes
import ./harmony
import ./tune { Pitch, Tune }

// A note as it's heard from one ridge. Ridge 0 is the nearest, `note` counts the notes and rests
// before it, and times are in half beats. A rest is never a Sound.
pub data Sound { ridge: Size, note: Size, pitch: Pitch, start: Int, end: Int }

pub fn Sound.halves(self) -> Int { @end - @start }

// Two sounds that overlap and agree. Each meeting gets one string of pennants.
pub data Meeting { near: Sound, far: Sound }

pub fn Meeting.start(self) -> Int { max(@near.start, @far.start) }
pub fn Meeting.end(self) -> Int { min(@near.end, @far.end) }

pub data Valley { tune: Tune, delays: List<Size> }

pub fn Valley.best_for(tune: Tune, ridges: echoes.RidgeCount) -> Valley {
  claim result.tune == tune and echoes.are_best(tune, ridges, result.delays)

  Valley { tune, delays: echoes.best_delays(tune, ridges) }
}

// The half beat on which the last echo ends.
pub fn Valley.halves(self) -> Int { @delays[@delays.size - 1] + @tune.halves() }

// The sound is one of the tune's notes, which a ridge gives back after its delay and all the notes
// and rests before it.
pub spec fn Valley.has_sound(self, sound: Sound) -> Bool {
  sound.ridge < @delays.size
    and @tune.notes.get(sound.note) is some(note)
    and note.pitch == sound.pitch
    and sound.start == @delays[sound.ridge] + @tune.notes[..sound.note].sum(before => before.halves)
    and sound.end == sound.start + note.halves
}

pub fn Valley.sounds_from(self, ridge: Size) -> List<Sound> {
  // The ridge gives back each note once, and nothing else.
  claim every sound: Sound {
    result.count_of(sound) == Int(sound.ridge == ridge and @has_sound(sound))
  }

  // They come in the tune's order, which a skyline needs to tell each peak's neighbors.
  claim every index in 1..result.size { result[index - 1].note < result[index].note }

  var sounds = List<Sound>(), start: Int = @delays[ridge]
  for index, note in @tune.notes {
    invariant start == @delays[ridge] + @tune.notes[..index].sum(before => before.halves)
    invariant every sound: Sound {
      sounds.count_of(sound)
        == Int(sound.ridge == ridge and sound.note < index and @has_sound(sound))
    }

    if note.pitch is some(pitch) {
      sounds.push(Sound { ridge, note: index, pitch, start, end: start + note.halves })
    }

    start += note.halves
  }

  sounds
}

pub fn Valley.sounds(self) -> List<Sound> {
  // Each note is heard once from each ridge, and nothing else is heard.
  claim every sound: Sound { result.count_of(sound) == Int(@has_sound(sound)) }

  var sounds = List<Sound>()
  for ridge in 0..@delays.size {
    invariant every sound: Sound {
      sounds.count_of(sound) == Int(sound.ridge < ridge and @has_sound(sound))
    }

    sounds.append(@sounds_from(ridge))
  }

  sounds
}

pub fn Valley.meetings(self) -> List<Meeting> {
  // Two notes have one meeting if they're heard from different ridges, overlap and are consonant.
  // Any others have none.
  claim every near: Sound, far: Sound {
    result.count_of(Meeting { near, far })
      == Int(@has_sound(near) and @has_sound(far) and in_harmony(near, far))
  }

  meetings_among(@sounds())
}

spec fn Sound.is_heard_on(self, half: Int) -> Bool { @start <= half < @end }

// The pennants go by the same timing as the search for delays: while a sound lasts, its pitch is
// the one that the search scores.
pub proof fn sounds_are_scored(valley: Valley, sound: Sound, half: Int) {
  require valley.has_sound(sound), sound.is_heard_on(half)
  claim tune.pitch_on(valley.tune.notes, half - valley.delays[sound.ridge]) == sound.pitch

  tune.note_is_played(valley.tune.notes, sound.note, half - valley.delays[sound.ridge])
}

// While a ridge gives back a rest, none of its sounds is heard. So none is played or meets another.
pub proof fn rests_are_silent(valley: Valley, sound: Sound, rest: Size, half: Int) {
  require valley.has_sound(sound)
  require tune.is_in_rest(valley.tune.notes, rest, half - valley.delays[sound.ridge])
  claim not sound.is_heard_on(half)
}

fn overlap(a: Sound, b: Sound) -> Bool {
  claim result == any half: Int { a.is_heard_on(half) and b.is_heard_on(half) }

  later_start = max(a.start, b.start)
  prove if later_start < min(a.end, b.end) {
    a.is_heard_on(later_start) and b.is_heard_on(later_start)
  }

  later_start < min(a.end, b.end)
}

spec fn in_harmony(near: Sound, far: Sound) -> Bool {
  near.ridge < far.ridge and overlap(near, far) and harmony.is_consonant(near.pitch, far.pitch)
}

fn meetings_among(sounds: [Sound]) -> List<Meeting> {
  proved require every sound: Sound { sounds.count_of(sound) <= 1 }

  // Two sounds meet once if they're from different ridges, overlap and are consonant, or else
  // never.
  claim every near: Sound, far: Sound {
    result.count_of(Meeting { near, far })
      == Int(sounds.has(near) and sounds.has(far) and in_harmony(near, far))
  }

  // No string is left with no time to span.
  claim every meeting in result { meeting.start() < meeting.end() }

  var meetings = List<Meeting>()
  for near_index, near in sounds {
    invariant every a: Sound, b: Sound {
      meetings.count_of(Meeting { near: a, far: b })
        == if sounds.has(b) and in_harmony(a, b) { sounds[..near_index].count_of(a) } else { 0 }
    }

    spec earlier = meetings
    for far_index, far in sounds {
      invariant every a: Sound, b: Sound {
        meetings.count_of(Meeting { near: a, far: b })
          == earlier.count_of(Meeting { near: a, far: b })
            + if a == near and in_harmony(a, b) { sounds[..far_index].count_of(b) } else { 0 }
      }

      if near.ridge < far.ridge and overlap(near, far) and harmony.agree(near.pitch, far.pitch) {
        meetings.push(Meeting { near, far })
      }
    }
  }

  meetings
}
