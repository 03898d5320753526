// Finds the delays at which a tune sounds best against itself.
import ./harmony
import ./tune { Beats, Pitch, Tune }

pub type RidgeCount = Int where 3 <= it <= 4

// The beats by which each echo follows the one before it.
type Gap = Int where 1 <= it <= 32
data Gaps { first: Gap, second: Gap, third: Gap }

// An echo is late: it waits for two fifths of the tune, or the strings between the ridges would
// bury them. But it comes while a third is still to play, or the safest valley would be one in
// which no notes ever met.
fn shortest_gap(beats: Beats) -> Gap { max(2 * beats / 5, 1) }
fn longest_gap(beats: Beats) -> Gap { max(2 * beats / 3, 1) }

// The pitch that sounds on each beat.
fn pitches_by_beat(melody: Tune) -> List<Pitch> {
  melody.notes.flat_map(note => List.filled(note.beats, note.pitch))
}

// How sweet the tune sounds against one copy of itself that's `lag` beats behind.
fn duet_score(pitches: [Pitch], lag: Size) -> Int {
  var total = 0
  for beat in lag..pitches.size {
    total += harmony.chord(pitches[beat], pitches[beat - lag]).sweetness
  }

  total
}

// Adds up the duets of every two ridges. With three ridges, the third gap doesn't count.
fn score(pitches: [Pitch], ridges: RidgeCount, gaps: Gaps) -> Int {
  Gaps { first, second, third } = gaps
  of_three =
    duet_score(pitches, first) + duet_score(pitches, second) + duet_score(pitches, first + second)
  if ridges == 3 { return of_three }

  of_three
    + duet_score(pitches, third)
    + duet_score(pitches, second + third)
    + duet_score(pitches, first + second + third)
}

fn all_gaps(shortest: Gap, longest: Gap) -> List<Gaps> {
  claim every gaps: Gaps { result.has(gaps) == gaps.are_within(shortest, longest) }

  var all = List<Gaps>()
  for first in shortest..longest + 1 {
    for second in shortest..longest + 1 {
      for third in shortest..longest + 1 {
        invariant every gaps: Gaps {
          all.has(gaps)
            == (gaps.are_within(shortest, longest) and gaps.precede(first, second, third))
        }

        all.push(Gaps { first, second, third })
      }
    }
  }

  all
}

spec fn Gaps.are_within(self, shortest: Gap, longest: Gap) -> Bool {
  shortest <= @first <= longest and shortest <= @second <= longest and shortest <= @third <= longest
}

spec fn Gaps.precede(self, first: Int, second: Int, third: Int) -> Bool {
  @first < first
    or (@first == first and (@second < second or (@second == second and @third < third)))
}

// Of gaps that tie, this takes the shortest, from the first on.
fn best_gaps(pitches: [Pitch], ridges: RidgeCount, shortest: Gap, longest: Gap) -> Gaps {
  require shortest <= longest
  claim result.are_within(shortest, longest)
  claim every other: Gaps {
    if other.are_within(shortest, longest) {
      score(pitches, ridges, other) <= score(pitches, ridges, result)
    }
  }

  all_gaps(shortest, longest).max_by(gaps => score(pitches, ridges, gaps))
    else panic("the range of gaps isn't empty")
}

// Returns each ridge's delay in beats, from the nearest, which answers the horn at once.
pub fn best_delays(melody: Tune, ridges: RidgeCount) -> List<Size> {
  claim result.size == ridges and result[0] == 0
  claim every ridge in 1..ridges { result[ridge - 1] < result[ridge] }

  beats = melody.beats()
  gaps = best_gaps(pitches_by_beat(melody), ridges, shortest_gap(beats), longest_gap(beats))
  var delays: List<Size> = [0, gaps.first, gaps.first + gaps.second]
  if ridges == 4 { delays.push(gaps.first + gaps.second + gaps.third) }
  delays
}
