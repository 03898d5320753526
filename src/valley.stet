// A tune with its echoes, and the places where they meet in harmony.
import ./echoes
import ./harmony
import ./tune { Pitch, Tune }

// A note as it's heard from one ridge. Ridge 0 is the nearest, note 0 is the tune's first, and
// times are in beats.
pub data Sound { ridge: Size, note: Size, pitch: Pitch, start: Int, end: Int }

pub fn Sound.beats(self) -> Int { @end - @start }

// Two sounds that overlap and agree. Each meeting gets one string of pennants.
pub data Meeting { near: Sound, far: Sound }

pub fn Meeting.start(self) -> Int { max(@near.start, @far.start) }
pub fn Meeting.end(self) -> Int { min(@near.end, @far.end) }

pub data Valley { melody: Tune, delays: List<Size> }

pub fn Valley.best_for(melody: Tune, ridges: echoes.RidgeCount) -> Valley {
  Valley { melody, delays: echoes.best_delays(melody, ridges) }
}

// The beat on which the last echo ends.
pub fn Valley.beats(self) -> Int { @delays[@delays.size - 1] + @melody.beats() }

pub fn Valley.sounds_from(self, ridge: Size) -> List<Sound> {
  var sounds = List<Sound>(), start: Int = @delays[ridge]
  for index, note in @melody.notes {
    sounds.push(Sound { ridge, note: index, pitch: note.pitch, start, end: start + note.beats })
    start += note.beats
  }

  sounds
}

pub fn Valley.sounds(self) -> List<Sound> {
  var sounds = List<Sound>()
  for ridge in 0..@delays.size { sounds.append(@sounds_from(ridge)) }
  sounds
}

pub fn Valley.meetings(self) -> List<Meeting> { meetings_among(@sounds()) }

spec fn Sound.is_heard_on(self, beat: Int) -> Bool { @start <= beat < @end }

fn overlap(a: Sound, b: Sound) -> Bool {
  claim result == any beat: Int { a.is_heard_on(beat) and b.is_heard_on(beat) }

  later_start = max(a.start, b.start)
  prove if later_start < min(a.end, b.end) {
    a.is_heard_on(later_start) and b.is_heard_on(later_start)
  }

  later_start < min(a.end, b.end)
}

spec fn in_harmony(near: Sound, far: Sound) -> Bool {
  near.ridge < far.ridge and overlap(near, far) and harmony.is_consonant(near.pitch, far.pitch)
}

fn meetings_among(sounds: [Sound]) -> List<Meeting> {
  // Two sounds meet exactly when they're from different ridges, overlap and are consonant.
  claim every near: Sound, far: Sound {
    result.has(Meeting { near, far })
      == (sounds.has(near) and sounds.has(far) and in_harmony(near, far))
  }

  // No string is left with no time to span.
  claim every meeting in result { meeting.start() < meeting.end() }

  var meetings = List<Meeting>()
  for near_index, near in sounds {
    invariant every a: Sound, b: Sound {
      meetings.has(Meeting { near: a, far: b })
        == (sounds[..near_index].has(a) and sounds.has(b) and in_harmony(a, b))
    }

    spec earlier = meetings
    for far_index, far in sounds {
      invariant every a: Sound, b: Sound {
        meetings.has(Meeting { near: a, far: b })
          == (earlier.has(Meeting { near: a, far: b })
            or (a == near and sounds[..far_index].has(b) and in_harmony(a, b)))
      }

      if near.ridge < far.ridge and overlap(near, far) and harmony.agree(near.pitch, far.pitch) {
        meetings.push(Meeting { near, far })
      }
    }
  }

  meetings
}
