// The boom's movement over one tick, and the rule for when a duck may cross it.
import ./geometry { Vec, vec, nearest_on_segment }
import ./rig { Rig, link_count }
import ./tide { Tide, knot, tick_seconds }

// A speed in tenths of a knot. The rule and the gauge use this same number, so they can't disagree
// over a rounding.
pub type Tenths = Int

pub type Link = Int where 0 <= it < link_count
pub type Line = [Vec; link_count + 1]

// `speeds` says how fast the slowest spot on each link moves through the water. So if a link is
// over the limit, then so is whatever part of it a duck goes under. The rule, the gauge and
// the foam all read the limit from here.
pub data Sweep { before: Line, after: Line, speeds: [Tenths; link_count], limit: Tenths }

pub fn Sweep.between(before: Rig, after: Rig, water: Tide, limit: Tenths) -> Sweep {
  claim result.limit == limit
  claim every joint in 0..=link_count {
    identical(result.before[joint], before.joints[joint].position)
      and identical(result.after[joint], after.joints[joint].position)
  }

  var sweep = Sweep {
    before: line_of(before),
    after: line_of(after),
    speeds: [0; link_count],
    limit,
  }

  for link in 0..link_count {
    tenths = sweep.slowest_speed(link, water) / knot * 10.0
    sweep.speeds[link] = tenths.round().to_int() else panic("the boom's speed isn't finite")
  }

  sweep
}

// A link is measured in pieces, since the current changes along it. Within a piece it's taken to
// change steadily, which is out by less than the gauge's rounding, even at the harbor's mouth.
const pieces = 4

fn Sweep.slowest_speed(self, link: Link, water: Tide) -> F64 {
  var slowest = F64.infinity(), start = @through_water(link, 0.0, water)
  for piece in 1..=pieces {
    end = @through_water(link, F64(piece) / F64(pieces), water)
    slowest = min(slowest, nearest_on_segment(vec(0.0, 0.0), start, end).length())
    start = end
  }

  slowest
}

// The velocity through the water of one spot on a link.
fn Sweep.through_water(self, link: Link, fraction: F64, water: Tide) -> Vec {
  (from, to) = (point_on(@before, link, fraction), point_on(@after, link, fraction))
  (to - from) / tick_seconds - water.current(to)
}

fn line_of(rig: Rig) -> Line {
  var line = [vec(0.0, 0.0); link_count + 1]
  for index, joint in rig.joints { line[index] = joint.position }
  line
}

pub fn point_on(line: Line, link: Link, fraction: F64) -> Vec {
  line[link].mix(line[link + 1], fraction)
}

pub fn Sweep.is_too_fast(self, link: Link) -> Bool { @speeds[link] > @limit }

pub fn Sweep.top_speed(self) -> Tenths {
  claim @speeds.has(result) and every speed in @speeds { speed <= result }

  @speeds.max() else panic("the boom has links")
}

// Whether a duck may move from one point to another during this tick.
pub fn Sweep.allows(self, from: Vec, to: Vec) -> Bool {
  claim result == every link in 0..link_count {
    if @crosses(link, from, to) { @speeds[link] > @limit }
  }

  for link in 0..link_count {
    if not @is_too_fast(link) and @crosses(link, from, to) { return false }
  }

  true
}

// When nothing moves, nothing crosses.
pub proof fn allows_rest(sweep: Sweep, point: Vec) {
  require every joint in 0..=link_count { identical(sweep.before[joint], sweep.after[joint]) }
  claim sweep.allows(point, point)
}

pub fn Sweep.crosses(self, link: Link, from: Vec, to: Vec) -> Bool {
  @passes_between(link, link + 1, from, to)
}

// Whether a duck that makes this move stays on its own side of every link.
pub spec fn Sweep.holds(self, from: Vec, to: Vec) -> Bool {
  every link in 0..link_count { not @crosses(link, from, to) }
}

// Seen from the duck, the segment between two joints sweeps out a four-sided shape, and has passed
// the duck if the duck is inside that. Neighboring links share a side exactly, and so do successive
// ticks, so rounding leaves no crack for a duck to get through, however far either moves.
pub fn Sweep.passes_between(self, a: Int, b: Int, from: Vec, to: Vec) -> Bool {
  (old_a, old_b) = (@before[a] - from, @before[b] - from)
  (new_a, new_b) = (@after[a] - to, @after[b] - to)
  (cuts_ray(old_a, old_b) != cuts_ray(new_a, new_b))
    != (cuts_ray(old_a, new_a) != cuts_ray(old_b, new_b))
}

// Whether a segment cuts the ray that runs east from the origin. A point is inside a shape if an
// odd number of its sides cut such a ray.
pub fn cuts_ray(a: Vec, b: Vec) -> Bool {
  (a.y > 0.0) != (b.y > 0.0) and (a.cross(b) > 0.0) == (b.y > 0.0)
}
