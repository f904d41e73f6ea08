// The two tugs and the boom between them: a chain of stiff links, with a tug as each end joint.
import ./bay
import ./geometry { Vec, vec, distance }
import ./helm { Command, Helm, has_obeyed }
import ./raft { Raft }
import ./safe_towing { Brake }
import ./tide { Tide, tick_seconds }

pub const boom_length = 26.0
pub const link_count = 20
const longest_boom = 28.0  // Its links give a little under a strain.
const link_length = boom_length / F64(link_count)

// Many short steps keep the chain from stretching.
const substeps = 16
const substep_seconds = tick_seconds / F64(substeps)

// The boom's skirt resists water that meets it face on far more than water that runs along it.
// That alone makes it belly, and makes a wide mouth drag harder. These are in 1/s.
const face_drag = 3.0
const skin_drag = 0.4
const stiffness = 30.0

// It also resists bending, by the square of the speed. So it still bellies and folds freely, but a
// kink that's pulled out doesn't flick. Much more than `most_flex_drag` would overshoot in a step.
const flex_drag = 150.0       // in 1/m
const most_flex_drag = 150.0  // in 1/s

const tug_mass = 32.0  // in joints
const tug_radius = 1.5
const boom_radius = 0.8

pub type Hand = left | right

pub data Joint { position: Vec, velocity: Vec = vec(0.0, 0.0) }

pub type Chain = [Joint; link_count + 1]

pub type Rig { pub readonly joints: Chain, pub readonly left: Helm, pub readonly right: Helm }
  // The tugs are never farther apart than the boom is long.
  claim distance(@joints[0].position, @joints[link_count].position) <= boom_length

  // Neither is ever on land.
  claim bay.is_water(@joints[0].position) and bay.is_water(@joints[link_count].position)

  // However it's pulled, the boom measures at most 28 m along its links.
  claim length_of(@joints) <= 28.0

fn length_of(joints: Chain) -> F64 {
  var length = 0.0
  for link in 0..link_count {
    length += distance(joints[link].position, joints[link + 1].position)
  }

  length
}

// Half the angle of the arc whose links have their own length, and whose ends are 16 m apart. Any
// strain in a link would jerk the boom in the first tick.
const half_arc = 1.62444735
const arc_radius = link_length / 2.0 / (half_arc / F64(link_count)).sin()

// Lays the boom out in that arc outside the harbor, with its mouth to the east.
pub fn Rig.new() -> Rig {
  var joints = [Joint { position: vec(32.0, 14.0) }; link_count + 1]
  for index in 1..link_count {
    angle = half_arc * (F64(index * 2) / F64(link_count) - 1.0)
    joints[index].position =
      vec(32.0, 22.0) + vec(half_arc.cos() - angle.cos(), angle.sin()) * arc_radius
  }

  joints[link_count].position = vec(32.0, 30.0)
  Rig { joints, left: Helm {}, right: Helm {} }
}

pub fn Rig.tug(self, hand: Hand) -> Joint {
  match hand {
    :left => @joints[0]
    :right => @joints[link_count]
  }
}

pub fn Rig.helm(self, hand: Hand) -> Helm {
  match hand {
    :left => @left
    :right => @right
  }
}

pub fn Rig.mouth(self) -> F64 { distance(@tug(:left).position, @tug(:right).position) }

// The larger of the two tugs' speeds, as ordered.
pub fn Rig.notches(self) -> Int { max(@left.notches(), @right.notches()) }

// Whether both tugs are under way on the same orders, with the boom trailing behind them.
pub fn Rig.is_towing_straight(self) -> Bool {
  mouth = @tug(:left).position.mix(@tug(:right).position, 0.5)
  (@left.east, @left.south) == (@right.east, @right.south)
    and not @left.is_stopped()
    and @joints.sum(joint => (joint.position - mouth).dot(@left.heading)) < 0.0
}

// Whether it's clear of the land and the edge of the sea, and beyond the harbor's shelter.
pub fn Rig.is_in_open_water(self) -> Bool {
  @joints.size.all_below(index => {
    (point, room) = (@joints[index].position, joint_radius(index) + 0.1)
    bay.clearance(point) > room and bay.shelter_x < point.x < bay.width - room
  })
}

// Whether one tug has taken an order, and the other's orders are as they were.
pub spec fn only_one_obeyed(before: Rig, after: Rig, hand: Hand, command: Command) -> Bool {
  match hand {
    :left => has_obeyed(before.left, after.left, command) and identical(after.right, before.right)
    :right => has_obeyed(before.right, after.right, command) and identical(after.left, before.left)
  }
}

pub spec fn has_same_orders(a: Rig, b: Rig) -> Bool {
  identical(a.left, b.left) and identical(a.right, b.right)
}

pub fn Rig.steer(edit self, hand: Hand, command: Command) {
  claim only_one_obeyed(old self, self, hand, command)

  match hand {
    :left => @left.obey(command)
    :right => @right.obey(command)
  }
}

// Returns where the rig will be in a tick, and moves the raft on with it.
pub fn Rig.advanced(self, water: Tide, edit raft: Raft, brake: Brake? = none) -> Rig {
  var joints = @joints
  currents = @joints.map(joint => water.current(joint.position))
  for step in 1..=substeps {
    substep(edit joints, edit raft, @left, @right, currents, brake, F64(step) / F64(substeps))
  }

  // The solver only approximates the boom's pull and the land's push, so this has the last word.
  (left, right) = (joints[0].position, joints[link_count].position)
  is_in_one_piece = distance(left, right) <= boom_length and length_of(joints) <= longest_boom
  if not (is_in_one_piece and bay.is_water(left) and bay.is_water(right)) { return @halted() }

  Rig { ..self, joints }
}

// Returns the rig where it is, at rest.
pub fn Rig.halted(self) -> Rig {
  var joints = @joints
  for edit joint in joints { joint.velocity = vec(0.0, 0.0) }
  Rig { ..self, joints }
}

// Moves each joint freely, corrects the positions, and takes the velocities from what's left.
fn substep(
  edit joints: Chain,
  edit raft: Raft,
  left: Helm,
  right: Helm,
  currents: [Vec],
  brake: Brake?,
  progress: F64,
) {
  before = joints
  for index, edit joint in joints {
    through_water = joint.velocity - currents[index]
    acceleration = match index {
      0 => left.acceleration(through_water)
      rig.link_count => right.acceleration(through_water)
      else => boom_acceleration(before[index - 1], joint, before[index + 1], through_water)
    }

    joint.position += (joint.velocity + acceleration * substep_seconds) * substep_seconds
  }

  raft.substep(edit joints, substep_seconds, progress)
  for link in 0..link_count { space(edit joints, link, link + 1, link_length, link_length) }
  for link in reverse 0..link_count { space(edit joints, link, link + 1, link_length, link_length) }
  space(edit joints, 0, link_count, tug_radius * 2.0, boom_length - 0.05)
  if brake is some(applied) {
    applied.hold_back(edit joints, before, currents, substep_seconds)
  }

  for index, edit joint in joints {
    joint.position = keep_in_bounds(joint.position, joint_radius(index))
    joint.velocity = (joint.position - before[index].position) / substep_seconds
  }
}

fn is_tug(index: Int) -> Bool { index == 0 or index == link_count }

fn boom_acceleration(previous: Joint, joint: Joint, next: Joint, through_water: Vec) -> Vec {
  tangent = (next.position - previous.position).normalize_or_zero()
  along = tangent * through_water.dot(tangent)
  straightening = previous.position.mix(next.position, 0.5) - joint.position
  flexing = joint.velocity - previous.velocity.mix(next.velocity, 0.5)
  damping = flexing * min(flexing.length() * flex_drag, most_flex_drag)
  straightening * stiffness - damping - along * skin_drag - (through_water - along) * face_drag
}

// Moves two joints until the gap between them is in range. The lighter one moves more.
fn space(edit joints: Chain, a: Int, b: Int, least: F64, most: F64) {
  offset = joints[b].position - joints[a].position
  gap = offset.length()
  if gap == 0.0 { return }
  correction = offset * ((gap - gap.clamp(least, most)) / gap / (joint_mass(a) + joint_mass(b)))
  joints[a].position += correction * joint_mass(b)
  joints[b].position -= correction * joint_mass(a)
}

pub fn joint_mass(index: Int) -> F64 {
  if is_tug(index) { tug_mass } else { 1.0 }
}

fn joint_radius(index: Int) -> F64 {
  if is_tug(index) { tug_radius } else { boom_radius }
}

// The rig can't enter the pen or put out to sea.
fn keep_in_bounds(point: Vec, radius: F64) -> Vec {
  bay.keep_off_land(vec(point.x.clamp(bay.net_x + radius, bay.width - radius), point.y), radius)
}
