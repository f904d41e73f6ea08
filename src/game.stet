// One round. It uses no ports, so the same seed and the same orders always play out the same way.
import math { tau }
import random
import ./drift
import ./flock { Flock }
import ./helm { Command }
import ./rig { Hand, Rig }
import ./tide { Strength, Tide }

pub type Game {
  pub readonly tide: Tide,
  pub readonly rig: Rig,
  pub readonly flock: Flock,
  rng: random.Rng,
}

pub fn Game.new(strength: Strength, seed: Int) -> Game {
  var rng = random.new(seed)
  Game {
    tide: Tide { strength, eddy_phase: rng.float() * tau },
    rig: Rig.new(),
    flock: Flock.new(),
    rng,
  }
}

pub fn Game.is_over(self) -> Bool {
  @tide.is_out() or (@flock.in_container == 0 and @flock.tally().afloat == 0)
}

pub fn Game.steer(edit self, hand: Hand, command: Command) { @rig.steer(hand, command) }

// Plays one tick.
pub fn Game.step(edit self) {
  if @is_over() { return }
  if @flock.in_container > 0 and drift.leak(@tide, edit @rng) is some(motion) {
    @flock.spill(motion)
  }

  @tide.tick += 1
  @rig = @rig.advanced(@tide)
  @flock.move_to(drift.drifted(@flock.ducks, @tide, edit @rng))
}
