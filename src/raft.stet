// The ducks in and around the boom, as bodies that take up room. They move in the rig's own short
// steps and push back on it, so a loop or a fold that closes on them is held open.
import ./bay
import ./drift
import ./flock { Duck, Motion }
import ./geometry { Vec, distance, nearest_fraction, segments_cross }
import ./rig { Chain, joint_mass, link_count }
import ./tide { tick_seconds }

pub const standoff = 0.65  // A duck rests this far from the middle of the boom.
pub const reach = 2.0      // A link that's farther than this from a duck doesn't push it.

// How close together ducks can be pressed, in an open pocket and in a loop.
pub const squeezed_width = 0.5
const full_width = 1.1

const duck_reach = 1.5  // Two that are farther apart than this don't push each other.

// In joints. It's so little that a load hardly slows a tow.
pub const duck_mass = 0.02

// Each pass carries a push a little farther through the raft, which makes it firmer.
const passes = 3

// Returns how wide the ducks are a tick later. They give until the boom has crossed itself, since a
// firm raft would push it away from a tug that's about to cross it, and dribble out through the
// gap. Then they swell, slowly enough not to throw it over the limit.
pub fn width_after(width: F64, joints: Chain) -> F64 {
  if is_looped(joints) { min(width + 0.004, full_width) } else { max(width - 0.01, squeezed_width) }
}

fn is_looped(joints: Chain) -> Bool {
  for a in 0..link_count {
    for b in a + 2..link_count {
      if segments_cross(
        joints[a].position,
        joints[a + 1].position,
        joints[b].position,
        joints[b + 1].position,
      ) {
        return true
      }
    }
  }

  false
}

// The least room between two things at the start and the end of a tick, measured along `outward`.
data Gap { outward: Vec, start: F64, end: F64 }

// Things that are too close already are eased apart, since a jump would fling them. The closer they
// are, the harder they push.
fn Gap.new(offset: Vec, room: F64) -> Gap {
  start = min(offset.length(), room)
  end = min(start + 0.03 + (room - start) * 0.1, room)
  Gap { outward: offset.normalize_or_zero(), start, end }
}

// What has to be added to `offset` to make that room. `progress` runs from 0 to 1 over the tick.
fn Gap.shortfall(self, offset: Vec, progress: F64) -> Vec {
  @outward * max(@start + (@end - @start) * progress - offset.dot(@outward), 0.0)
}

// `duck` is its place in the flock.
data Body { duck: Int, mass: F64, position: Vec, velocity: Vec, is_inshore: Bool }

// A body and a spot on a link, or two bodies, that may meet during the tick.
data Touch { body: Int, link: Int, fraction: F64, gap: Gap }
data Pair { a: Int, b: Int, gap: Gap }

pub type Raft {
  duck_width: F64,
  bodies: List<Body> = [],
  touches: List<Touch> = [],
  pairs: List<Pair> = [],
}

// Gathers the ducks that the boom could press on in this tick. `wishes` has the motion that each
// would have if there were no boom. `masses` has the mass of each, which is `duck_mass` unless it's
// been made heavier, to hold open a fold that pinched it. `holds` says whether a link holds a duck
// or lets it under.
pub fn Raft.new(
  joints: Chain,
  ducks: [Duck],
  wishes: [Motion],
  masses: [F64],
  duck_width: F64,
  holds: fn(Int, Int) -> Bool,
) -> Raft {
  var low = joints[0].position, high = joints[0].position
  for joint in joints {
    (low, high) = (low.min(joint.position), high.max(joint.position))
  }

  var raft = Raft { duck_width }
  for index, duck in ducks {
    position = duck.motion.position
    if duck.fate is :afloat and distance(position, position.max(low).min(high)) < reach {
      body = Body {
        duck: index,
        mass: masses[index],
        position,
        velocity: (wishes[index].position - position) / tick_seconds,
        is_inshore: bay.clearance(position) < reach,
      }

      raft.add(body, joints, link => holds(link, index))
    }
  }

  raft
}

fn Raft.add(edit self, body: Body, joints: Chain, is_held_by: fn(Int) -> Bool) {
  for link in 0..link_count {
    (from, to) = (joints[link].position, joints[link + 1].position)
    fraction = nearest_fraction(body.position, from, to)
    offset = body.position - from.mix(to, fraction)
    if offset.length_squared() < reach * reach and is_held_by(link) {
      @touches.push(Touch { body: @bodies.size, link, fraction, gap: Gap(offset, standoff) })
    }
  }

  for index, other in @bodies {
    offset = body.position - other.position
    if offset.length_squared() < duck_reach * duck_reach {
      @pairs.push(Pair { a: @bodies.size, b: index, gap: Gap(offset, @duck_width) })
    }
  }

  @bodies.push(body)
}

// Moves the ducks on by one of the rig's steps, and has them and the boom make room for each other.
pub fn Raft.substep(edit self, edit joints: Chain, seconds: F64, progress: F64) {
  before = @bodies.map(body => body.position)
  for edit body in @bodies { body.position += body.velocity * seconds }

  for _ in 0..passes {
    for pair in @pairs { separate(edit @bodies, pair, progress) }
    for touch in @touches {
      press(edit @bodies[touch.body], edit joints, touch, progress)
    }

    for edit body in @bodies {
      if body.is_inshore { body.position = drift.off_land(body.position) }
    }
  }

  for index, edit body in @bodies { body.velocity = (body.position - before[index]) / seconds }
}

// Moves two ducks apart. The lighter one moves more.
fn separate(edit bodies: [Body], pair: Pair, progress: F64) {
  (a, b) = (pair.a, pair.b)
  push = pair.gap.shortfall(bodies[a].position - bodies[b].position, progress)
    / (bodies[a].mass + bodies[b].mass)
  bodies[a].position += push * bodies[b].mass
  bodies[b].position -= push * bodies[a].mass
}

// Moves a duck and a link apart. The lighter one moves more, and so does the link's nearer end.
fn press(edit body: Body, edit joints: Chain, touch: Touch, progress: F64) {
  (a, b) = (touch.link, touch.link + 1)
  spot = joints[a].position.mix(joints[b].position, touch.fraction)
  (share_a, share_b) = (1.0 - touch.fraction, touch.fraction)
  (give_a, give_b) = (share_a / joint_mass(a), share_b / joint_mass(b))
  push = touch.gap.shortfall(body.position - spot, progress)
    / (1.0 / body.mass + give_a * share_a + give_b * share_b)
  body.position += push / body.mass
  joints[a].position -= push * give_a
  joints[b].position -= push * give_b
}

// Returns `wishes`, with the raft's ducks where they've been pushed to.
pub fn Raft.amend(self, wishes: [Motion]) -> List<Motion> {
  claim result.size == wishes.size

  var motions = copy wishes
  for body in @bodies {
    motions[body.duck] = Motion { position: body.position, velocity: body.velocity }
  }

  motions
}
