// Finds the delays at which a tune sounds best against itself.
part proofs/echoes

import ./harmony
import ./tune { Note, Pitch, Tune, is_in_rest, max_beats, note_is_played, pitch_on }

pub type RidgeCount = Int where 3 <= it <= 4

// The rules for delays, as README.md gives them, in half beats. They share nothing with the search
// below.

spec fn is_allowed_gap(tune: Tune, gap: Int) -> Bool {
  halves = tune.notes.sum(note => note.halves)
  if every note in tune.notes { note.halves % 2 == 0 } {
    gap % 2 == 0 and is_late_and_in_time(halves / 2, gap / 2)
  } else {
    is_late_and_in_time(halves, gap)
  }
}

spec fn is_late_and_in_time(length: Int, gap: Int) -> Bool {
  max(2 * length / 5, 1) <= gap <= max(2 * length / 3, 1)
}

spec fn are_allowed(tune: Tune, ridges: Int, delays: [Size]) -> Bool {
  delays.size == ridges > 0
    and delays[0] == 0
    and every ridge in 1..ridges { is_allowed_gap(tune, delays[ridge] - delays[ridge - 1]) }
}

// What two ridges with these delays score on one half beat. A rest scores nothing.
spec fn points_on(tune: Tune, near: Int, far: Int, half: Int) -> Int {
  a = pitch_on(tune.notes, half - near) else return 0
  b = pitch_on(tune.notes, half - far) else return 0
  harmony.points(a, b)
}

pub proof fn rests_score_nothing(tune: Tune, rest: Size, delay: Int, other: Int, half: Int) {
  require is_in_rest(tune.notes, rest, half - delay)
  claim points_on(tune, delay, other, half) == 0 and points_on(tune, other, delay, half) == 0

  note_is_played(tune.notes, rest, half - delay)
}

// What they score on all the half beats until the later echo ends.
spec fn duet_points(tune: Tune, near: Int, far: Int) -> Int {
  range_list(0, far + tune.notes.sum(note => note.halves))
    .sum(half => points_on(tune, near, far, half))
}

// What every two ridges score together.
spec fn valley_points(tune: Tune, delays: [Size]) -> Int {
  farthest = delays.last() else return 0
  nearer = delays[..delays.size - 1]
  valley_points(tune, nearer) + nearer.sum(near => duet_points(tune, near, farthest))
}

// The first echo at which they differ, if any, comes sooner in `delays`.
spec fn are_no_later(delays: [Size], other: [Size]) -> Bool {
  every ridge in 0..min(delays.size, other.size) {
    delays[ridge] <= other[ridge] or any nearer in 0..ridge { delays[nearer] < other[nearer] }
  }
}

// They score more than the others, or the same and come no later.
spec fn win_over(tune: Tune, delays: [Size], other: [Size]) -> Bool {
  lead = valley_points(tune, delays) - valley_points(tune, other)
  lead > 0 or (lead == 0 and are_no_later(delays, other))
}

pub spec fn are_best(tune: Tune, ridges: Int, delays: [Size]) -> Bool {
  are_allowed(tune, ridges, delays) and every other: List<Size> {
    if are_allowed(tune, ridges, other) { win_over(tune, delays, other) }
  }
}

// The half beats by which each echo follows the one before it. That's at most two thirds of the
// longest tune.
const max_gap = 2 * (2 * max_beats) / 3
type Gap = Int where 1 <= it <= max_gap
data Gaps { first: Gap, second: Gap, third: Gap }

// The gaps that a tune allows: the multiples of `step` from the shortest to the longest.
data GapRange { shortest: Gap, longest: Gap, step: Step }
type Step = Int where 1 <= it <= 2

fn GapRange.has(self, gap: Int) -> Bool { @shortest <= gap <= @longest and gap % @step == 0 }

// An echo is late: it waits for two fifths of the tune, or the strings between the ridges would
// bury them. But it comes while a third is still to play, or the safest valley would be one in
// which no notes ever met.
fn GapRange.of(tune: Tune) -> GapRange {
  claim every gap: Int { result.has(gap) == is_allowed_gap(tune, gap) }
  claim result.has(result.shortest)

  step: Step = if tune.is_whole() { 2 } else { 1 }
  steps = tune.halves() / step
  GapRange { shortest: step * max(2 * steps / 5, 1), longest: step * max(2 * steps / 3, 1), step }
}

// The pitch that sounds on each half beat, or none in a rest.
fn pitches_by_half(tune: Tune) -> List<Pitch?> {
  claim spells(result, tune.notes)

  proof halves_spell(tune.notes)
  tune.notes.flat_map(note => List.filled(note.halves, note.pitch))
}

// How sweet the tune sounds against one copy of itself that's `lag` half beats behind.
fn duet_score(pitches: [Pitch?], lag: Size) -> Int {
  claim result == lag_points(pitches, lag, pitches.size)

  var total = 0
  for half in lag..pitches.size {
    if pitches[half] is some(a) and pitches[half - lag] is some(b) {
      total += harmony.chord(a, b).sweetness
    }
  }

  total
}

// Adds up the duets of every two ridges. With three ridges, the third gap doesn't count.
fn score(pitches: [Pitch?], ridges: RidgeCount, gaps: Gaps) -> Int {
  claim never panics

  Gaps { first, second, third } = gaps
  of_three =
    duet_score(pitches, first) + duet_score(pitches, second) + duet_score(pitches, first + second)
  if ridges == 3 { return of_three }

  of_three
    + duet_score(pitches, third)
    + duet_score(pitches, second + third)
    + duet_score(pitches, first + second + third)
}

fn all_gaps(range: GapRange) -> List<Gaps> {
  claim every gaps: Gaps { result.has(gaps) == gaps.are_within(range) }
  claim are_in_order(result)

  var all = List<Gaps>()
  for first in range.shortest..range.longest + 1 {
    for second in range.shortest..range.longest + 1 {
      for third in range.shortest..range.longest + 1 {
        invariant every gaps: Gaps {
          all.has(gaps) == (gaps.are_within(range) and gaps.precede(first, second, third))
        }

        if range.has(first) and range.has(second) and range.has(third) {
          all.push(Gaps { first, second, third })
        }
      }
    }
  }

  all
}

spec fn Gaps.are_within(self, range: GapRange) -> Bool {
  range.has(@first) and range.has(@second) and range.has(@third)
}

spec fn Gaps.precede(self, first: Int, second: Int, third: Int) -> Bool {
  @first < first
    or (@first == first and (@second < second or (@second == second and @third < third)))
}

spec fn are_in_order(all: [Gaps]) -> Bool {
  every i in 0..all.size {
    every j in 0..i { all[j].precede(all[i].first, all[i].second, all[i].third) }
  }
}

// Of gaps that tie, this takes the shortest, from the first on.
fn best_gaps(pitches: [Pitch?], ridges: RidgeCount, range: GapRange) -> Gaps {
  require range.has(range.shortest)
  claim result.are_within(range)
  claim every other: Gaps {
    if other.are_within(range) {
      score(pitches, ridges, other) <= score(pitches, ridges, result)
    }
  }

  claim every other: Gaps {
    if other.are_within(range) and other.precede(result.first, result.second, result.third) {
      score(pitches, ridges, other) < score(pitches, ridges, result)
    }
  }

  all_gaps(range).max_by(gaps => score(pitches, ridges, gaps))
    else panic("the range of gaps isn't empty")
}

// Returns each ridge's delay in half beats, from the nearest, which answers the horn at once.
pub fn best_delays(tune: Tune, ridges: RidgeCount) -> List<Size> {
  claim are_best(tune, ridges, result)

  range = GapRange.of(tune)
  pitches = pitches_by_half(tune)
  gaps = best_gaps(pitches, ridges, range)
  var delays: List<Size> = [0, gaps.first, gaps.first + gaps.second]
  if ridges == 4 { delays.push(gaps.first + gaps.second + gaps.third) }

  proof score_is_heard(tune, pitches, ridges, gaps, delays)
  prove every other: List<Size> {
    if are_allowed(tune, ridges, other) { win_over(tune, delays, other) }
  } by {
    spec other_gaps = gaps_of(other)
    prove other_gaps.are_within(range)
    score_is_heard(tune, pitches, ridges, other_gaps, other)
  }

  delays
}
