// How ducks leave the container, and where they'd go if there were no boom.
import math { tau }
import random
import ./bay
import ./flock { Duck, Motion }
import ./geometry { Vec, vec }
import ./job { Job }
import ./tide { Tide, tick_seconds, ticks_per_second }

// The container leaks in gushes, which makes rafts of ducks that are worth chasing.
const gush_period = 15 * ticks_per_second
const gush_ducks = 25
const ticks_between_ducks = 4

const water_grip = 1.5  // how quickly a duck takes up the water's speed, in 1/s
const jostle = 7.0      // the most that waves push a duck, in m/s²
const elbow_room = 1.1
const crowding = 22.0       // the push for each meter that two ducks overlap, in m/s²
const backwash_reach = 2.5  // Waves keep ducks this far off the land, where a boom can get at them.
const backwash = 3.0

// Returns the duck that comes out of the crack on this tick, if one is due.
pub fn leak(water: Tide, edit rng: random.Rng) -> Motion? {
  phase = water.tick % gush_period
  if phase % ticks_between_ducks != 0 or phase / ticks_between_ducks >= gush_ducks { return none }
  aim = (F64(water.tick / gush_period) * 2.4 + water.eddy_phase).sin() * 0.6
  angle = tau / 4.0 + 0.15 + aim + (rng.float() - 0.5) * 0.6
  Motion {
    position: bay.crack,
    velocity: vec(angle.cos(), angle.sin()) * (6.0 + rng.float() * 18.0),
  }
}

// Returns each duck's motion after a tick.
pub fn drifted(ducks: [Duck], water: Tide, job: Job, edit rng: random.Rng) -> List<Motion> {
  afloat = ducks.filter_map(duck => if duck.fate is :afloat { duck.motion.position } else { none })
  List.filled_by(ducks.size, index => match ducks[index].fate {
    :afloat => floated(ducks[index].motion, afloat, water, job, edit rng)
    :penned => berthed(ducks[index].motion, index)
    :at_sea => ducks[index].motion
  })
}

fn floated(motion: Motion, others: [Vec], water: Tide, job: Job, edit rng: random.Rng) -> Motion {
  position = motion.position
  var push = (water.current(position) + job.wind(position) - motion.velocity) * water_grip
  push += vec(rng.float() - 0.5, rng.float() - 0.5) * 2.0 * jostle
  push += (bay.keep_off_land(position, backwash_reach) - position) * backwash
  for other in others {
    offset = position - other
    if offset.length_squared() < elbow_room * elbow_room {
      push += (offset.normalize_or_zero() * elbow_room - offset) * crowding
    }
  }

  velocity = motion.velocity + push * tick_seconds
  Motion { position: off_land(position + velocity * tick_seconds), velocity }
}

// Ducks float closer in than the boom does, so it can't crush one against the land.
pub fn off_land(point: Vec) -> Vec { bay.keep_off_land(point, 0.2) }

// A penned duck glides to a spot of its own. The two irrational steps spread those spots evenly.
fn berthed(motion: Motion, index: Int) -> Motion {
  across = (F64(index) * 0.754878).floor_mod(1.0)
  down = (F64(index) * 0.569840).floor_mod(1.0)
  berth = vec(
    1.2 + across * (bay.net_x - 1.4),
    bay.harbor_north + 1.0 + down * (bay.harbor_south - bay.harbor_north - 2.0),
  )
  Motion { ..motion, position: motion.position.mix(berth, 0.4 * tick_seconds) }
}
