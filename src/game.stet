// One round. It uses no ports, so the same seed and the same orders always play out the same way.
import math { tau }
import random
import ./helm { Command }
import ./rig { Hand, Rig }
import ./tide { Strength, Tide }

pub type Game { pub readonly tide: Tide, pub readonly rig: Rig, rng: random.Rng }

pub fn Game.new(strength: Strength, seed: Int) -> Game {
  var rng = random.new(seed)
  Game { tide: Tide { strength, eddy_phase: rng.float() * tau }, rig: Rig.new(), rng }
}

pub fn Game.is_over(self) -> Bool { @tide.is_out() }

pub fn Game.steer(edit self, hand: Hand, command: Command) { @rig.steer(hand, command) }

// Plays one tick.
pub fn Game.step(edit self) {
  if @is_over() { return }
  @tide.tick += 1
  @rig = @rig.advanced(@tide)
}
