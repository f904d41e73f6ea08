// A tug's orders, and the push that its engine gives it.
//
// A terminal doesn't report a key's release, and repeats only one held key, so two tugs can't be
// steered by holding keys. Instead each press moves the order one notch, and the order stands.
import ./geometry { Vec, vec }

pub const top_notch = 3

pub type Notch = Int where -top_notch <= it <= top_notch
pub type Command = north | south | west | east | stop

// The speed through the water at each notch, in meters a second, for a tug that's towing nothing.
// Two notches is 1.65 knots, and one is 0.8. Each is well under the limit of the boom that it's
// safe for in job.stet, since an eddy can add to the speed of a narrow pocket.
const notch_speeds = [0.0, 1.6, 3.3, 7.0]

// How quickly the hull settles to its ordered speed, and stops sliding sideways, in 1/s.
const engine_response = 1.6
const keel_response = 7.0

// `east` and `south` are negative for west and north. `heading` is where the bow points.
pub data Helm { east: Notch = 0, south: Notch = 0, heading: Vec = vec(1.0, 0.0) }

// Whether a command has moved an order one notch its own way, as far as there's room, or stopped
// it.
pub spec fn has_obeyed(before: Helm, after: Helm, command: Command) -> Bool {
  (east, south) = (after.east - before.east, after.south - before.south)
  match command {
    :north => east == 0 and south == if before.south == -3 { 0 } else { -1 }
    :south => east == 0 and south == if before.south == 3 { 0 } else { 1 }
    :west => south == 0 and east == if before.east == -3 { 0 } else { -1 }
    :east => south == 0 and east == if before.east == 3 { 0 } else { 1 }
    :stop => after.east == 0 and after.south == 0
  }
}

pub fn Helm.obey(edit self, command: Command) {
  claim has_obeyed(old self, self, command)

  match command {
    :north => @south = max(@south - 1, -top_notch)
    :south => @south = min(@south + 1, top_notch)
    :west => @east = max(@east - 1, -top_notch)
    :east => @east = min(@east + 1, top_notch)
    :stop => (@east, @south) = (0, 0)
  }

  if @ordered_velocity().normalize() is some(course) { @heading = course }
}

pub fn Helm.is_stopped(self) -> Bool { @east == 0 and @south == 0 }

fn notch_speed(notch: Notch) -> F64 { notch_speeds[notch.abs()] * F64(notch.sign()) }

// How many notches of speed are ordered, which is the number of arrows off the tug's bow.
pub fn Helm.notches(self) -> Int { max(@east.abs(), @south.abs()) }

// The two orders set the course between them, but only the larger sets the speed. Otherwise two
// notches would be too fast on a diagonal.
fn Helm.ordered_velocity(self) -> Vec {
  vec(notch_speed(@east), notch_speed(@south)).normalize_or_zero() * notch_speeds[@notches()]
}

// The acceleration of a tug that's moving through the water at this velocity.
pub fn Helm.acceleration(self, through_water: Vec) -> Vec {
  shortfall = @ordered_velocity() - through_water
  ahead = @heading * shortfall.dot(@heading)
  ahead * engine_response + (shortfall - ahead) * keel_response
}

test "each press moves the order one notch, up to full ahead" {
  var helm = Helm {}
  for _ in 0..5 { helm.obey(:west) }
  helm.obey(:east)
  helm.obey(:north)
  expect (helm.east, helm.south) == (-2, -1)
}

test "a tug that stops keeps its heading" {
  var helm = Helm {}
  helm.obey(:south)
  helm.obey(:stop)
  expect helm.is_stopped() and helm.heading == vec(0.0, 1.0)
}

test "a notch is the same speed on every heading" {
  helm = Helm { east: each(-3..=3), south: each(-3..=3) }
  arrows = max(helm.east.abs(), helm.south.abs())
  expect helm.ordered_velocity().length().is_near([0.0, 1.6, 3.3, 7.0][arrows], 1e-9)
}
