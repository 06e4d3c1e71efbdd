// A beat is split into counts, and a dancer takes at most one step in a count. On some counts the
// whole section marches one cell down the avenue. The others are left for changing formation, so
// the march is part of the pace and not on top of it.

import json { Json }
import ./change { max_beats }

// The most steps that a dancer may take in a beat, which is also how many counts a beat has.
pub type Pace = Int where 1 <= it <= 3

// How many beats pass from one marching step to the next.
pub type MarchGap = Int where it == 2 or it == 4 or it == 8

pub data Rhythm is Json { pace: Pace = 1, march_gap: MarchGap = 4 }

// How far the section has come after this many counts of a change. It marches on the first one.
pub fn Rhythm.marched(self, counts: Size) -> Size { counts.ceil_div(@pace * @march_gap) }

// How many of those counts were left for the dancers' own steps.
pub fn Rhythm.free_counts(self, counts: Size) -> Size { counts - @marched(counts) }

// Counts are numbered from 0.
pub fn Rhythm.marches_on(self, count: Size) -> Bool { count % (@pace * @march_gap) == 0 }

pub proof fn marches_steadily(rhythm: Rhythm, count: Size) {
  require count < 1_000_000
  claim rhythm.marched(0) == 0
  claim rhythm.marched(count + 1)
    == rhythm.marched(count) + (if rhythm.marches_on(count) { 1 } else { 0 })
  claim rhythm.marched(count + rhythm.march_gap * rhythm.pace) == rhythm.marched(count) + 1
}

// No plan that's made afresh is longer than this, so a late change can always be given enough
// beats.
pub const max_steps = 60

// A way round handed-out routes may take all the counts that a change can have.
pub type Steps = Int where 0 <= it <= max_beats * 3

// The fewest beats that have room for this many steps.
pub fn Rhythm.beats_for(self, steps: Steps) -> Int {
  claim 0 <= result <= 2 * steps
  claim every beats in 0..=10_000 { (@free_counts(beats * @pace) >= steps) == (beats >= result) }

  // Each stretch from one marching step to the next has this many free counts.
  per_stretch = @pace * @march_gap - 1
  (steps + steps.ceil_div(per_stretch)).ceil_div(@pace)
}

expect Rhythm { pace: 1, march_gap: 4 }.beats_for(3) == 4
expect Rhythm { pace: 1, march_gap: 4 }.beats_for(4) == 6
expect Rhythm { pace: 2, march_gap: 4 }.beats_for(14) == 8
expect Rhythm { pace: 3, march_gap: 2 }.beats_for(0) == 0
