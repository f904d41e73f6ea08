// Keeps a round in step with the real clock. A timer skips the beats that it's too busy for, so
// counting those would slow the round whenever drawing is slow.
import ./tide

pub const tick = 1s / tide.ticks_per_second

// After a longer wait than this, the game is taken to have been suspended, as it is by Ctrl-Z.
const longest_frame = 1s

pub type Pace { played_until: Duration }

pub fn Pace.new(now: Duration) -> Pace { Pace { played_until: now } }

// Returns how many ticks have fallen due since it was made, or last asked.
pub fn Pace.ticks_due(edit self, now: Duration) -> Int {
  due = (now - @played_until) / tick
  @played_until += tick * due
  if tick * due > longest_frame { 1 } else { due }
}
