import random
import ./rig { resting_at }
import ./tide { Strength }

// A tick in which a straight boom moves east or west. It runs south from y = `north`, with its
// joints `spacing` apart.
pub fn moving(
  from_x: F64,
  to_x: F64,
  speed: Tenths = 0,
  limit: Tenths = 20,
  north: F64 = 0.0,
  spacing: F64 = 1.0,
) -> Sweep {
  (before, after) = (straight(from_x, north, spacing), straight(to_x, north, spacing))
  Sweep { before, after, speeds: [speed; link_count], limit }
}

fn straight(x: F64, north: F64, spacing: F64) -> Line {
  var line = [vec(x, 0.0); link_count + 1]
  for index, edit point in line { point.y = north + F64(index) * spacing }
  line
}

test "a duck can't swim through a slow boom, even exactly at a joint" {
  (y, side) = (each(0.5, 7.0, 7.3, 19.0), each(-1.0, 1.0))
  expect not moving(0.0, 0.0).allows(vec(side, y), vec(-side, y))
  expect moving(0.0, 0.0).allows(vec(side, y), vec(side * 0.001, y + 0.5))
}

test "a slow boom can't jump over a duck, but can push it along" {
  expect not moving(0.0, 9.0).allows(vec(4.0, 5.5), vec(4.0, 5.5))
  expect moving(0.0, 9.0).allows(vec(4.0, 5.5), vec(9.1, 5.5))
}

test "a duck can't get through by stopping exactly on the boom" {
  (sweep, y) = (moving(0.0, 0.0), each(7.0, 7.5))
  expect not (sweep.allows(vec(-1.0, y), vec(0.0, y)) and sweep.allows(vec(0.0, y), vec(1.0, y)))
}

test "a duck can go around either end" {
  y = each(-0.1, 20.1)
  expect moving(0.0, 0.0).allows(vec(-1.0, y), vec(1.0, y))
}

test "a duck gets under only above the limit, and only where it's exceeded" {
  limit = each(15, 20)
  var sweep = moving(0.0, 0.0, speed: limit, limit: limit)
  sweep.speeds[5] = limit + 1
  expect sweep.allows(vec(-1.0, 5.5), vec(1.0, 5.5))
  expect not sweep.allows(vec(-1.0, 6.5), vec(1.0, 6.5))
}

test "a boom that's held still against the ebb has the ebb's speed" {
  ebb = Tide { strength: :spring, eddy_phase: 0.0, tick: 3600 }
  (rig, middle) = (Rig.new(), link_count / 2)
  speeds = Sweep.between(rig, rig, ebb, 20).speeds
  expect (F64(speeds[middle]) / 10.0).is_near(
    ebb.current(rig.joints[middle].position).x / knot,
    0.1,
  )
  expect speeds[middle] > 20
}

// A tick in which link 10 of a straight boom has its two ends move at these velocities.
fn swinging(
  start: Vec,
  along: Vec,
  near_end: Vec,
  far_end: Vec,
  water: Tide,
  limit: Tenths = 20,
) -> Sweep {
  before = List.filled_by(link_count + 1, joint => start + along * F64(joint - 10) * 1.3)
  after = List.filled_by(
    link_count + 1,
    joint => before[joint] + (if joint <= 10 { near_end } else { far_end }) * tick_seconds,
  )
  Sweep.between(
    resting_at(before.map(at => (at.x, at.y))),
    resting_at(after.map(at => (at.x, at.y))),
    water,
    limit,
  )
}

test "a duck can't get under the still end of a link whose other end is racing" {
  slack = Tide { strength: :neap, eddy_phase: 0.0, tick: 1100 }
  sweep = swinging(vec(40.0, 22.0), vec(0.0, 1.0), vec(0.0, 0.0), vec(5.0 * knot, 0.0), slack)
  expect not sweep.allows(vec(40.1, 22.05), vec(39.9, 22.05))
}

// The water's speed changes fastest along a link at the harbor's mouth, so half of the links are
// there.
test "a duck gets under at a spot only if that spot is over the limit, and can if the whole link is" (
  seed: Int,
) {
  (limit, limit_knots) = each((15, 1.5), (20, 2.0))
  var rng = random.new(seed)
  for _ in 0..50 {
    water = Tide {
      strength: Strength.all[rng.below(3)],
      eddy_phase: rng.float() * 6.0,
      tick: Size(rng.below(3601)),
    }

    start = vec(14.0 + rng.float() * if rng.chance(0.5) { 11.0 } else { 60.0 }, 22.0)
    along = vec(rng.float() - 0.5, rng.float() - 0.5).normalize_or_zero()
    velocities =
      [0, 1].map(_ => water.current(start) + vec(rng.float() - 0.5, rng.float() - 0.5) * 8.0 * knot)
    sweep = swinging(start, along, velocities[0], velocities[1], water, limit)
    spots = List.filled_by(50, step => {
      fraction = (F64(step) + 0.5) / 50.0
      from = start + along * 1.3 * fraction
      velocity = velocities[0].mix(velocities[1], fraction)
      to = from + velocity / 20.0
      aside = vec(along.y, -along.x) * 0.001
      (sweep.allows(from + aside, to - aside), (velocity - water.current(to)).length() / 2.0)
    })

    expect spots.all(((gets_under, knots)) => knots > limit_knots or not gets_under)
    if spots.all(((_, knots)) => knots > limit_knots + 0.2) {
      expect spots.all(((gets_under, _)) => gets_under)
    }
  }
}
