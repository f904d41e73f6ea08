// The promise that the briefing and README.md make: in open water, safe towing doesn't put the boom
// over the limit, and so loses no duck.
//
// Slow orders aren't enough to keep it, since a packed load is a spring, which can throw the boom
// much faster than the tugs are going. So a tick that the promise `covers` is played as usual, and
// if it then `needs_brake`, it's played again with a `Brake` on the rig. If even that is too fast,
// the tick is refused. `contact.settle` takes those steps.
import ./geometry { Vec, distance }
import ./job { Boom }
import ./rig { Chain, Rig }
import ./sweep { Sweep, Tenths }
import ./tide { knot }

// Whether the next tick is one of safe towing. A boom that's been rushed slows down in its own
// time first, or a late tap would brake it at once, and save the ducks that haste was losing.
pub fn covers(boom: Boom, rig: Rig, is_rushed: Bool) -> Bool {
  if is_rushed { return false }
  (boom.tangle_notches is some(most) and rig.notches() <= most)
    or (rig.notches() <= boom.tow_notches and rig.is_towing_straight())
}

// Whether a tick that wasn't covered has left the boom over the limit.
pub fn is_rushed(was_covered: Bool, sweep: Sweep) -> Bool {
  not was_covered and sweep.top_speed() > sweep.limit
}

// Whether a covered tick would break the promise, if it moved the rig like this.
pub fn needs_brake(before: Rig, after: Rig, sweep: Sweep) -> Bool {
  sweep.top_speed() > sweep.limit and before.is_in_open_water() and after.is_in_open_water()
}

// Holds every joint of the rig to the limit, unless it runs into something.
pub type Brake { meters_per_second: F64 }

pub fn Brake.new(limit: Tenths) -> Brake { Brake { meters_per_second: F64(limit) / 10.0 * knot } }

// Shortens each joint's move through the water, in one of the rig's steps, until the fastest is at
// the limit. They're all shortened in proportion, so the links keep their length.
pub fn Brake.hold_back(self, edit joints: Chain, before: Chain, currents: [Vec], seconds: F64) {
  adrift = List.filled_by(joints.size, index => before[index].position + currents[index] * seconds)
  var fastest = @meters_per_second
  for index, joint in joints {
    fastest = max(fastest, distance(adrift[index], joint.position) / seconds)
  }

  for index, edit joint in joints {
    joint.position = adrift[index].mix(joint.position, @meters_per_second / fastest)
  }
}
