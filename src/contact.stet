// Settles where the rig and the ducks end up when they meet. The physics here only proposes moves,
// and `Sweep.allows` and `bay.is_water` decide.
import ./bay
import ./drift
import ./flock { Duck, Motion }
import ./geometry { Vec, vec, distance, nearest_fraction }
import ./rig { Rig, has_same_orders, link_count }
import ./sweep { Link, Sweep, allows_rest, point_on, speed_limit }
import ./tide { Tide, tick_seconds }

const standoff = 0.65  // A duck rests this far from the middle of the boom.
const reach = 2.0      // A link that's farther than this from a duck doesn't push it.

// Ducks go under at one of this many speeds, a tenth of a knot apart from the limit up. So a little
// haste loses a few, and a lot loses them all.
const buoyancies = 7

// A spiral of short moves in every direction, shortest first.
const nudges = List.filled_by(64, index => {
  angle = F64(index) * 2.4
  vec(angle.cos(), angle.sin()) * (0.01 * F64(index + 1))
})

pub data Outcome { rig: Rig, sweep: Sweep, motions: List<Motion> }

// How far snags move in a tick. With `follows_tugs`, one at a tug's stern goes along with that tug
// instead, or else a single duck could stop a boat.
data Snags { shift: Vec, follows_tugs: Bool = false }

// The ways that snags can move, in the order that's tried. They go along with the rest of the boom
// if they can. But two snags on one link can't go different ways, so in a crushed pocket they may
// all have to go with one tug, or all stay still while the tugs pull free.
fn snag_choices(rig: Rig, proposed: Rig) -> List<Snags> {
  shifts = List.filled_by(
    link_count + 1,
    joint => proposed.joints[joint].position - rig.joints[joint].position,
  )
  var total = vec(0.0, 0.0)
  for shift in shifts { total += shift }
  [
    Snags { shift: total / F64(shifts.size), follows_tugs: true },
    Snags { shift: shifts[0] },
    Snags { shift: shifts[link_count] },
    Snags { shift: vec(0.0, 0.0) },
  ]
}

// `wishes` has the motion that each duck would have if there were no boom.
pub fn settle(rig: Rig, water: Tide, ducks: [Duck], wishes: [Motion]) -> Outcome {
  require wishes.size == ducks.size
  claim identical(result.sweep, Sweep.between(rig, result.rig, water))
  claim obeys(result.sweep, ducks, result.motions)
  claim has_same_orders(result.rig, rig)  // even if the boom snags, or the tick is refused
  claim never_whips(rig, result.rig, result.sweep)

  proposed = rig.advanced(water)
  for snags in snag_choices(rig, proposed) {
    if untangle(rig, proposed, water, ducks, wishes, snags) is some(outcome) { return outcome }
  }

  // If that isn't enough, everything waits for a tick.
  halted = rig.halted()
  sweep = Sweep.between(rig, halted, water)
  motions = ducks.map(duck => duck.motion)
  prove every duck in ducks { sweep.allows(duck.motion.position, duck.motion.position) } by {
    allows_rest(sweep, duck.motion.position)
  }

  Outcome { rig: halted, sweep, motions }
}

// A fold of the boom can close on a duck and leave it nowhere to go. The fold then snags on the
// duck, until it opens or the tugs snatch it away at more than the limit.
fn untangle(
  rig: Rig,
  proposed: Rig,
  water: Tide,
  ducks: [Duck],
  wishes: [Motion],
  snags: Snags,
) -> Outcome? {
  require wishes.size == ducks.size
  claim if result is some(outcome) {
    identical(outcome.sweep, Sweep.between(rig, outcome.rig, water))
      and obeys(outcome.sweep, ducks, outcome.motions)
      and has_same_orders(outcome.rig, proposed)
  }

  var next = proposed
  for _ in 0..link_count {
    sweep = Sweep.between(rig, next, water)
    motions = place_all(sweep, ducks, wishes, snags) catch Pinched { position } {
      shift = snag_shift(sweep, position, snags)
      for link in 0..link_count {
        if sweep.crosses(link, position, position + shift) { next.hold_link(link, rig, shift) }
      }

      continue
    }

    return Outcome { rig: next, sweep, motions }
  }

  none
}

// Whether the moves take no duck through a slow link, or onto the land.
pub spec fn obeys(sweep: Sweep, ducks: [Duck], motions: [Motion]) -> Bool {
  motions.size == ducks.size and every index, duck in ducks {
    (if duck.fate is :afloat { sweep.allows(duck.motion.position, motions[index].position) })
      and (if bay.is_water(duck.motion.position) { bay.is_water(motions[index].position) })
  }
}

// Whether the gauge reads at most 10 knots, if neither tug is above two notches. When a tick is
// refused the boom stands still, and the gauge reads only the current.
pub spec fn never_whips(before: Rig, after: Rig, sweep: Sweep) -> Bool {
  if before.left.notches() <= 2 and before.right.notches() <= 2 {
    sweep.top_speed() <= 100 or identical(after, before.halted())
  }
}

type Pinched { position: Vec }

fn place_all(sweep: Sweep, ducks: [Duck], wishes: [Motion], snags: Snags) -> List<Motion> {
  require wishes.size == ducks.size
  claim if succeeds { obeys(sweep, ducks, result) }

  var motions = copy wishes
  for index, duck in ducks {
    if duck.fate is not :afloat {
      if not bay.is_water(wishes[index].position) { motions[index] = duck.motion }
      continue
    }

    from = duck.motion.position
    to = place(sweep, from, wishes[index].position, speed_limit + index % buoyancies, snags)
      else fail Pinched { position: from }
    motions[index] = Motion { position: to, velocity: (to - from) / tick_seconds }
  }

  motions
}

// Tries the duck's own way, then riding along with a nearby link, then any way out of a closing
// fold, and then moving as a snag does.
fn place(sweep: Sweep, from: Vec, wish: Vec, holding_speed: Int, snags: Snags) -> Vec? {
  claim if result is some(to) { sweep.allows(from, to) and bay.is_water(to) }

  eased = drift.off_land(fended_off(sweep, from, wish, holding_speed))
  if may_move(sweep, from, eased) { return eased }
  for link in 0..link_count {
    (touched, moved) = nearest_spot(sweep, link, from)
    carried = drift.off_land(from + (moved - touched))
    if distance(from, touched) < reach and may_move(sweep, from, carried) { return carried }
  }

  for nudge in nudges {
    squeezed = drift.off_land(from + nudge)
    if may_move(sweep, from, squeezed) { return squeezed }
  }

  snagged = drift.off_land(from + snag_shift(sweep, from, snags))
  if may_move(sweep, from, snagged) { snagged } else { none }
}

fn may_move(sweep: Sweep, from: Vec, to: Vec) -> Bool {
  sweep.allows(from, to) and bay.is_water(to)
}

// How far a snag at this point moves in the tick.
fn snag_shift(sweep: Sweep, point: Vec, snags: Snags) -> Vec {
  (left, right) = (distance(point, sweep.before[0]), distance(point, sweep.before[link_count]))
  if not snags.follows_tugs or min(left, right) >= reach { return snags.shift }
  tug = if left < right { 0 } else { link_count }
  sweep.after[tug] - sweep.before[tug]
}

// Keeps a duck clear of each link that's slow enough to hold it, on the side that it started.
fn fended_off(sweep: Sweep, from: Vec, wish: Vec, holding_speed: Int) -> Vec {
  var to = wish
  for link in 0..link_count {
    (touched, moved) = nearest_spot(sweep, link, from)
    gap = distance(from, touched)
    if gap >= reach or sweep.speeds[link] > holding_speed { continue }

    // A duck that's too close is eased back out, since a jump would fling it.
    outward = (from - touched).normalize_or_zero()
    overlap = min(standoff, gap + 0.03) - (to - moved).dot(outward)
    if overlap > 0.0 { to += outward * overlap }
  }

  to
}

// Returns the spot on a link that's nearest to a point, before the tick and after it.
fn nearest_spot(sweep: Sweep, link: Link, point: Vec) -> (Vec, Vec) {
  fraction = nearest_fraction(point, sweep.before[link], sweep.before[link + 1])
  (point_on(sweep.before, link, fraction), point_on(sweep.after, link, fraction))
}
