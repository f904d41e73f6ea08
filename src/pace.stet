// Keeps a round in step with the real clock. A timer skips the beats that it's too busy for, so
// counting those would slow the round whenever drawing is slow.
import extra/term_ui as ui
import ./tide

pub const tick_duration = 1s / tide.ticks_per_second

// After a longer wait than this, the game is taken to have been suspended, as it is by Ctrl-Z.
const longest_frame = 1s

// `played_until` is the time that the round has caught up to, and is none while it isn't running.
pub type Pace { played_until: Duration? = none }

pub fn Pace.new() -> Pace { Pace {} }

// Returns how many ticks to play now. The view asks on every pass, which keeps the timer going.
pub fn Pace.ticks_due(edit self, is_playing: Bool) -> Int {
  // Time that's spent behind a panel isn't owed, so the count starts afresh when play does.
  if not is_playing {
    @played_until = none
    return 0
  }

  since = @played_until else ui.elapsed()
  due = if ui.every("tick", tick_duration) { (ui.elapsed() - since) / tick_duration } else { 0 }
  @played_until = since + tick_duration * due
  if tick_duration * due > longest_frame { 1 } else { due }
}
