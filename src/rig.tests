import math

const high_water = Tide { strength: :mean, eddy_phase: 0.0, tick: 1100 }

type Ticks = Int where 0 <= it <= 60

// Returns where the rig will be in a tick, if there are no ducks.
pub fn unloaded(rig: Rig, water: Tide) -> Rig {
  var empty = Raft(rig.joints, [], [], [], 0.0, (_, _) => true)
  rig.advanced(water, edit empty)
}

fn Rig.order(edit self, hand: Hand, command: Command, presses: Int) {
  for _ in 0..presses { @steer(hand, command) }
}

fn Rig.run(edit self, seconds: F64) {
  for _ in 0..(seconds / tick_seconds).to_int_clamped() { self = unloaded(self, high_water) }
}

// Opens or closes the mouth to about this width, and tows east at two notches.
fn towing_with_mouth(mouth: F64) -> Rig {
  var rig = Rig.new()
  is_opening = mouth > rig.mouth()
  rig.steer(:left, if is_opening { :north } else { :south })
  rig.steer(:right, if is_opening { :south } else { :north })
  while (mouth > rig.mouth()) == is_opening { rig.run(0.1) }
  for hand in Hand.all {
    rig.steer(hand, :stop)
    rig.order(hand, :east, 2)
  }

  rig.run(7.0)
  rig
}

test "the boom is laid out with no strain in any link" {
  (joints, link) = (Rig.new().joints, each(0..link_count))
  expect distance(joints[link].position, joints[link + 1].position).is_near(1.3, 1e-6)
}

test "a towed boom bellies into a pocket behind the tugs" {
  rig = towing_with_mouth(14.0)
  expect rig.joints[link_count / 2].position.x < rig.tug(each(Hand.all)).position.x - 8.0
}

test "a wide mouth drags harder than a narrow one" {
  (wide, narrow) = (towing_with_mouth(23.0), towing_with_mouth(6.0))
  expect wide.tug(:left).velocity.x < narrow.tug(:left).velocity.x * 0.9
}

test "tugs that pull apart at full power are held by the boom, and can come together again" {
  var rig = Rig.new()
  rig.order(:left, :north, 3)
  rig.order(:right, :south, 3)
  rig.run(8.0)
  expect 25.5 < rig.mouth() <= 26.0
  rig.order(:left, :south, 5)
  rig.run(1.0)
  rig.steer(:right, :stop)
  rig.run(3.0)
  expect rig.mouth() < 20.0
}

test "whatever the orders, the rig stays afloat and in one piece" (
  orders: List<(Hand, Command, Ticks)>,
) {
  var rig = Rig.new()
  for (hand, command, ticks) in orders {
    rig.order(hand, command, 3)
    for _ in 0..ticks {
      rig = unloaded(rig, high_water)
      expect 2.5 <= rig.mouth() <= 26.0
      expect rig.joints.all(
        joint => bay.clearance(joint.position) > 0.5 and 8.0 < joint.position.x < 80.0
      )
      for link in 0..link_count {
        expect distance(rig.joints[link].position, rig.joints[link + 1].position)
          < link_length * 1.1
      }
    }
  }
}

// Returns a rig that's adrift, with its boom in an arc behind the middle of its mouth. If `mouth`
// is negative, the tugs have crossed by that much and the boom is a loop.
pub fn laid_out(middle: Vec, facing: Vec, mouth: F64, water: Tide) -> Rig {
  var half_angle = math.pi
  while half_angle.sin() / half_angle * boom_length > mouth { half_angle += 0.001 }
  while half_angle.sin() / half_angle * boom_length < mouth { half_angle -= 0.001 }
  radius = boom_length / 2.0 / half_angle
  var joints = Rig.new().joints
  for index, edit joint in joints {
    angle = half_angle * (F64(index * 2) / F64(link_count) - 1.0)
    position = middle + facing.rotate(vec(half_angle.cos() - angle.cos(), angle.sin()) * radius)
    joint = Joint { position, velocity: water.current(position) }
  }

  Rig { joints, left: Helm {}, right: Helm {} }
}

// Returns a rig that's adrift, with its boom doubled up behind the tugs. Its two sides are 10 cm
// apart, and each is closing on the other at `closing` meters a second.
pub fn folded(middle: Vec, facing: Vec, closing: F64, water: Tide) -> Rig {
  var joints = Rig.new().joints, astern = 0.0, abeam = 1.5
  for index in 0..=link_count / 2 {
    for (joint, side) in [(index, -1.0), (link_count - index, 1.0)] {
      position = middle + facing.rotate(vec(-astern, abeam * side))
      inward = facing.rotate(vec(0.0, if 1 < index < link_count / 2 { -side } else { 0.0 }))
      joints[joint] = Joint { position, velocity: water.current(position) + inward * closing }
    }

    next = if index + 1 == link_count / 2 { 0.0 } else { max(abeam - 0.75, 0.05) }
    astern += (link_length.powi(2) - (abeam - next).powi(2)).sqrt()
    abeam = next
  }

  Rig { joints, left: Helm {}, right: Helm {} }
}

// Returns a rig that's at rest, with its joints at these points.
pub fn resting_at(points: [(F64, F64)]) -> Rig {
  var joints = Rig.new().joints
  for index, edit joint in joints { joint.position = vec(points[index].0, points[index].1) }
  Rig { joints, left: Helm {}, right: Helm {} }
}
