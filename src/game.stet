// One round. It uses no ports, so the same seed and the same orders always play out the same way.
import math { tau }
import random
import ./bay
import ./bests { Score }
import ./contact
import ./drift
import ./flock { Flock, Motion, is_timed }
import ./geometry { Vec }
import ./helm { Command }
import ./job { Job }
import ./raft
import ./rig { Hand, Rig, has_same_orders, link_count, only_one_obeyed }
import ./safe_towing
import ./sweep { Sweep }
import ./tide { Strength, Tide }

pub const splash_ticks = 14

// Where and when a duck went under the boom.
pub data Splash { position: Vec, tick: Size }

pub type Game {
  pub readonly job: Job,
  pub readonly tide: Tide,
  pub readonly rig: Rig,
  pub readonly flock: Flock,
  pub readonly sweep: Sweep,  // how the boom moved in the last tick
  pub readonly splashes: List<Splash> = [],
  pub readonly slipped: Set<Int> = Set(),  // the ducks that have gone under, by place in the flock
  is_rushed: Bool = false,  // whether unsafe towing put the boom over the limit, and it still is
  duck_width: F64 = raft.squeezed_width,
  rng: random.Rng,
}
  // The limit that holds the ducks, and that's shown, is 1.5 knots on Worn boom and otherwise 2.0.
  claim @sweep.limit == if @job is :worn_boom { 15 } else { 20 }

  claim if @is_rushed { @sweep.top_speed() > @sweep.limit }

pub fn Game.new(strength: Strength, seed: Int, job: Job = :first_spill) -> Game {
  var rng = random.new(seed)
  (water, rig) = (Tide { strength, eddy_phase: rng.float() * tau }, Rig.new())
  sweep = Sweep.between(rig, rig, water, job.boom.speed_limit)
  Game { job, tide: water, rig, flock: Flock.new(), sweep, rng }
}

pub fn Game.is_over(self) -> Bool {
  claim result
    == (@tide.tick >= 3600
      or (@flock.in_container == 0 and @flock.ducks.count(duck => duck.fate is :afloat) == 0))

  @tide.is_out() or (@flock.in_container == 0 and @flock.tally().afloat == 0)
}

pub fn Game.score(self) -> Score {
  claim result == @flock.ducks.count(duck => duck.fate is :penned)

  Score(@flock.tally().penned)
}

pub fn Game.steer(edit self, hand: Hand, command: Command) {
  // An order moves nothing by itself, so every crossing of the boom happens in `step`.
  claim identical(@rig.joints, old @rig.joints) and identical(self, Game { ..old self, rig: @rig })
  claim only_one_obeyed(old @rig, @rig, hand, command)

  @rig.steer(hand, command)
}

// Plays one tick.
pub fn Game.step(edit self) {
  // A duck crosses the boom only where it's over the limit, by the speeds that are then shown.
  claim if not (old self).is_over() {
    identical(@sweep, Sweep.between(old @rig, @rig, @tide, @job.boom.speed_limit))
      and every index, duck in old @flock.ducks {
        if duck.fate is :afloat {
          @sweep.allows(duck.motion.position, @flock.ducks[index].motion.position)
        }
      }
  }

  // So does one that has only just spilled.
  claim every index in (old @flock.ducks).size..@flock.ducks.size {
    @sweep.allows(bay.crack, @flock.ducks[index].motion.position)
  }

  // One notch is safe however the boom is tangled, except on Worn boom.
  claim if @job is not :worn_boom and @rig.left.notches() <= 1 and @rig.right.notches() <= 1 {
    was_safe(old self, self)
  }

  // So is a straight tow at two notches, or at one on Worn boom.
  claim if (old @rig).is_towing_straight()
      and @rig.left.notches() <= if @job is :worn_boom { 1 } else { 2 } {
    was_safe(old self, self)
  }

  // At two notches or less, a boom that moves never reads over 10 knots.
  claim if not (old self).is_over() { contact.never_whips(old @rig, @rig, @sweep) }

  // A duck that's penned or gone to sea stays so.
  claim @flock.ducks.size >= (old @flock.ducks).size
  claim every index, duck in old @flock.ducks {
    if duck.fate is not :afloat { @flock.ducks[index].fate == duck.fate }
  }

  // Each tick of play counts toward a duck's being held.
  claim if not (old self).is_over() {
    every index, duck in old @flock.ducks { is_timed(duck, @flock.ducks[index]) }
  }

  // Both tugs' orders stand.
  claim has_same_orders(@rig, old @rig)

  // It's still the same job, tide and currents.
  claim @job == old @job and identical(@tide, Tide { ..old @tide, tick: @tide.tick })

  // The tide waits for nobody, so every round ends.
  claim if (old self).is_over() {
    identical(self, old self)
  } else {
    @tide.tick == old @tide.tick + 1
  }

  if @is_over() { return }
  if @flock.in_container > 0 and drift.leak(@tide, edit @rng) is some(motion) {
    @flock.spill(motion)
  }

  @tide.tick += 1
  @move_all(is_safe: safe_towing.covers(@job.boom, @rig, @is_rushed))
}

// Moves the rig and the ducks on by a tick, and notes which ducks went under the boom.
fn Game.move_all(edit self, is_safe: Bool) {
  @duck_width = raft.width_after(@duck_width, @rig.joints)
  wishes = drift.drifted(@flock.ducks, @tide, @job, edit @rng)
  scene = contact.Scene {
    rig: @rig,
    water: @tide,
    limit: @job.boom.speed_limit,
    ducks: @flock.ducks,
    wishes,
    duck_width: @duck_width,
  }

  outcome = contact.settle(scene, is_safe)
  (@rig, @sweep) = (outcome.rig, outcome.sweep)
  @is_rushed = safe_towing.is_rushed(is_safe, @sweep)
  @splashes.retain(splash => @tide.tick - splash.tick < splash_ticks)
  for duck in slips(@sweep, @flock, outcome.motions) {
    @splashes.push(Splash { position: outcome.motions[duck].position, tick: @tide.tick })
    _ = @slipped.add(duck)
  }

  @flock.move_to(outcome.motions)
}

// Whether a tick did no harm in open water: no duck went under, and the boom stayed within the
// limit or stood still. A boom that was rushed has to slow down first.
spec fn was_safe(before: Game, after: Game) -> Bool {
  if before.is_over() or before.is_rushed { return true }
  not after.is_rushed
    and if before.rig.is_in_open_water() and after.rig.is_in_open_water() {
      (after.sweep.top_speed() <= after.sweep.limit or identical(after.rig, before.rig.halted()))
        and every index, duck in before.flock.ducks {
          if duck.fate is :afloat {
            after.sweep.holds(duck.motion.position, after.flock.ducks[index].motion.position)
          }
        }
    }
}

// Returns which ducks went under the boom.
fn slips(sweep: Sweep, flock: Flock, motions: [Motion]) -> List<Int> {
  var slipped = List<Int>()
  for index, duck in flock.ducks {
    (from, to) = (duck.motion.position, motions[index].position)
    if duck.fate is :afloat and link_count.any_below(link => sweep.crosses(link, from, to)) {
      slipped.push(index)
    }
  }

  slipped
}
