// One round. It uses no ports, so the same seed and the same orders always play out the same way.
import math { tau }
import random
import ./contact
import ./drift
import ./flock { Flock, Motion }
import ./geometry { Vec }
import ./helm { Command }
import ./rig { Hand, Rig, link_count }
import ./sweep { Sweep }
import ./tide { Strength, Tide }

pub const splash_ticks = 14

// Where and when a duck went under the boom.
pub data Splash { position: Vec, tick: Size }

pub type Game {
  pub readonly tide: Tide,
  pub readonly rig: Rig,
  pub readonly flock: Flock,
  pub readonly sweep: Sweep,  // how the boom moved in the last tick
  pub readonly splashes: List<Splash> = [],
  rng: random.Rng,
}

pub fn Game.new(strength: Strength, seed: Int) -> Game {
  var rng = random.new(seed)
  (water, rig) = (Tide { strength, eddy_phase: rng.float() * tau }, Rig.new())
  Game { tide: water, rig, flock: Flock.new(), sweep: Sweep.between(rig, rig, water), rng }
}

pub fn Game.is_over(self) -> Bool {
  @tide.is_out() or (@flock.in_container == 0 and @flock.tally().afloat == 0)
}

pub fn Game.steer(edit self, hand: Hand, command: Command) { @rig.steer(hand, command) }

// Plays one tick.
pub fn Game.step(edit self) {
  if @is_over() { return }
  if @flock.in_container > 0 and drift.leak(@tide, edit @rng) is some(motion) {
    @flock.spill(motion)
  }

  @tide.tick += 1
  outcome = contact.settle(@rig, @tide, @flock.ducks, drift.drifted(@flock.ducks, @tide, edit @rng))
  (@rig, @sweep) = (outcome.rig, outcome.sweep)
  @splashes.retain(splash => @tide.tick - splash.tick < splash_ticks)
  for position in slips(@sweep, @flock, outcome.motions) {
    @splashes.push(Splash { position, tick: @tide.tick })
  }

  @flock.move_to(outcome.motions)
}

// Returns where ducks went under the boom.
fn slips(sweep: Sweep, flock: Flock, motions: [Motion]) -> List<Vec> {
  var positions = List<Vec>()
  for index, duck in flock.ducks {
    (from, to) = (duck.motion.position, motions[index].position)
    if duck.fate is :afloat and link_count.any_below(link => sweep.crosses(link, from, to)) {
      positions.push(to)
    }
  }

  positions
}
