// The map: a bay with a harbor and its pen in the west, and the open sea to the east.
import ./geometry { Vec, vec, distance, nearest_on_segment }

pub const width = 80.0
pub const height = 42.0

// The pen is the back of the harbor, behind a net that lets ducks in and keeps boats out.
pub const net_x = 8.0
pub const harbor_mouth_x = 20.0
pub const harbor_north = 11.0
pub const harbor_south = 33.0

// The tide doesn't reach west of `calm_x`, and runs at its full strength from `shelter_x` east.
pub const calm_x = harbor_mouth_x - 2.0
pub const shelter_x = harbor_mouth_x + 4.0

// Where ducks come out of the container.
pub const crack = vec(50.0, 8.8)

pub type Ground = shore | quay | container

// A piece of land: everything within `radius` of a segment.
data Bank { ground: Ground, from: Vec, to: Vec, radius: F64 }

fn bank(ground: Ground, from: (F64, F64), to: (F64, F64), radius: F64) -> Bank {
  Bank { ground, from: vec(from.0, from.1), to: vec(to.0, to.1), radius }
}

// Every bank joins the mainland, so there's no island for the boom to wrap around. Where two
// overlap, the earlier one is on top.
const banks = [
  bank(:container, (47.0, 5.0), (52.0, 7.0), 2.0),
  bank(:quay, (-1.0, 0.0), (-1.0, height), 2.0),
  bank(:quay, (0.0, harbor_north - 2.0), (harbor_mouth_x - 2.0, harbor_north - 2.0), 2.0),
  bank(:quay, (0.0, harbor_south + 2.0), (harbor_mouth_x - 2.0, harbor_south + 2.0), 2.0),
  bank(:shore, (0.0, 0.0), (15.0, 1.0), 8.0),
  bank(:shore, (15.0, 1.0), (33.0, -6.0), 8.0),
  bank(:shore, (33.0, -6.0), (48.0, -3.0), 8.0),
  bank(:shore, (48.0, -3.0), (64.0, -6.0), 8.0),
  bank(:shore, (64.0, -6.0), (84.0, -3.0), 8.0),
  bank(:shore, (0.0, 44.0), (15.0, 43.0), 8.0),
  bank(:shore, (15.0, 43.0), (36.0, 48.5), 8.0),
  bank(:shore, (36.0, 48.5), (58.0, 48.0), 8.0),
  bank(:shore, (58.0, 48.0), (84.0, 44.0), 8.0),
]

fn Bank.clearance(self, point: Vec) -> F64 {
  distance(point, nearest_on_segment(point, @from, @to)) - @radius
}

// Returns the distance to the nearest land, which is negative on land.
pub fn clearance(point: Vec) -> F64 {
  var least = F64.infinity()
  for each in banks { least = min(least, each.clearance(point)) }
  least
}

pub fn is_water(point: Vec) -> Bool {
  banks.all(each => {
    offset = point - nearest_on_segment(point, each.from, each.to)
    offset.length_squared() > each.radius * each.radius
  })
}

// Pushes a point that's near the coast out to `margin` from each bank in turn. In a corner, one
// bank can push it a little way back toward another, or even onto it.
pub fn keep_off_land(point: Vec, margin: F64) -> Vec {
  var moved = point
  for each in banks {
    offset = moved - nearest_on_segment(moved, each.from, each.to)
    reach = each.radius + margin
    if offset.length_squared() < reach * reach {
      moved += offset.normalize_or_zero() * reach - offset
    }
  }

  moved
}

// Returns none on the water.
pub fn ground_at(point: Vec) -> Ground? {
  banks.first_where(each => each.clearance(point) < 0.0)?.ground
}

// The harbor is the water between the two piers, whose middles are 2 m from its sides.
pub fn is_in_harbor(point: Vec) -> Bool {
  point.x < harbor_mouth_x and harbor_north - 2.0 <= point.y <= harbor_south + 2.0
}

pub fn is_in_pen(point: Vec) -> Bool { point.x < net_x and harbor_north <= point.y <= harbor_south }

pub fn distance_to_net(point: Vec) -> F64 {
  distance(point, nearest_on_segment(point, vec(net_x, harbor_north), vec(net_x, harbor_south)))
}

test "there's open water from the pen to the sea" {
  point = vec(F64(each(2..80)), 22.0)
  expect clearance(point) > 0.0 and ground_at(point) is none
}

test "the bay is closed to the north and the south" {
  expect ground_at(vec(F64(each(0..=80)), each(0.0, height))) is not none
}

test "the only water behind the net is the pen" {
  point = vec(F64(each(0..8)), F64(each(0..=42)))
  expect is_in_pen(point) or clearance(point) <= 0.0
}

test "the water that the rules use is the water that's drawn" {
  for spot in 0..160 * 84 {
    point = vec(F64(spot % 160) + 0.3, F64(spot / 160) + 0.3) / 2.0
    expect is_water(point) == (ground_at(point) is none)
  }
}
