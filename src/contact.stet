// Settles where the rig and the ducks end up when they meet. The physics here only proposes moves,
// and `Sweep.allows` and `bay.is_water` decide.
import ./bay
import ./drift
import ./flock { Duck, Motion }
import ./geometry { Vec, vec, distance, nearest_fraction }
import ./raft { Raft, duck_mass, reach, standoff }
import ./rig { Rig, has_same_orders, link_count }
import ./sweep { Link, Sweep, Tenths, allows_rest, point_on }
import ./tide { Tide, knot, tick_seconds }

// Ducks go under at one of this many speeds, a tenth of a knot apart from the limit up. So a little
// haste loses a few, and a lot loses them all.
const buoyancies = 7

// A spiral of short moves in every direction, shortest first.
const nudges = List.filled_by(64, index => {
  angle = F64(index) * 2.4
  vec(angle.cos(), angle.sin()) * (0.01 * F64(index + 1))
})

const whip_speed: Tenths = 100

pub data Outcome { rig: Rig, sweep: Sweep, motions: List<Motion> }

// How often a tick is tried before it's refused, and how much heavier each try makes a pinched
// duck.
const tries = 8
const pinch_weight = 30.0

// `wishes` has the motion that each duck would have if there were no boom. `is_safe` says that the
// towing is of a kind that mustn't go over the limit in open water.
pub fn settle(
  rig: Rig,
  water: Tide,
  limit: Tenths,
  ducks: [Duck],
  wishes: [Motion],
  duck_width: F64,
  is_safe: Bool,
) -> Outcome {
  require wishes.size == ducks.size
  claim identical(result.sweep, Sweep.between(rig, result.rig, water, limit))
  claim result.sweep.limit == limit
  claim obeys(result.sweep, ducks, result.motions)
  claim has_same_orders(result.rig, rig)  // even if the tick is refused
  claim never_whips(rig, result.rig, result.sweep)
  claim if is_safe and rig.is_in_open_water() and result.rig.is_in_open_water() {
    (result.sweep.top_speed() <= limit or identical(result.rig, rig.halted()))
      and every index, duck in ducks {
        if duck.fate is :afloat {
          result.sweep.holds(duck.motion.position, result.motions[index].position)
        }
      }
  }

  // A duck in a narrow crack of the boom can be too light to hold it open, and have nowhere to go.
  var masses = List.filled(ducks.size, duck_mass)
  var top_speed: F64? = none
  for _ in 0..tries {
    outcome = try_tick(
      rig, water, limit, ducks, wishes, masses, duck_width, top_speed,
    ) catch Pinched { duck } {
      masses[duck] *= pinch_weight
      continue
    }

    // A packed load is a spring, which can throw the boom much faster than the tugs are going.
    if is_safe and is_too_fast_in_open_water(rig, outcome) {
      top_speed = F64(limit) / 10.0 * knot
      continue
    }

    if is_whipping(rig, outcome.sweep) { break }
    return outcome
  }

  // Otherwise everything waits for a tick.
  halted = rig.halted()
  sweep = Sweep.between(rig, halted, water, limit)
  motions = ducks.map(duck => duck.motion)
  prove every duck in ducks { sweep.allows(duck.motion.position, duck.motion.position) } by {
    allows_rest(sweep, duck.motion.position)
  }

  Outcome { rig: halted, sweep, motions }
}

// How fast the boom goes depends on which ducks it holds. So it first holds them all, and lets some
// go only if it's over the limit even then.
fn try_tick(
  rig: Rig,
  water: Tide,
  limit: Tenths,
  ducks: [Duck],
  wishes: [Motion],
  masses: [F64],
  duck_width: F64,
  top_speed: F64?,
) -> Outcome {
  require wishes.size == ducks.size
  claim if succeeds {
    identical(result.sweep, Sweep.between(rig, result.rig, water, limit))
      and result.sweep.limit == limit
      and obeys(result.sweep, ducks, result.motions)
      and has_same_orders(result.rig, rig)
  }

  var load = Raft(rig.joints, ducks, wishes, masses, duck_width, (_, _) => true)
  var next = rig.advanced(water, edit load, top_speed)
  var sweep = Sweep.between(rig, next, water, limit)
  if sweep.top_speed() > limit {
    load = Raft(rig.joints, ducks, wishes, masses, duck_width, (link, duck) => {
      was_pinched = masses[duck] > duck_mass  // perhaps by a link that slowed when it let go
      was_pinched or sweep.speeds[link] <= holding_speed(limit, duck)
    })

    next = rig.advanced(water, edit load, top_speed)
    sweep = Sweep.between(rig, next, water, limit)
  }

  Outcome { rig: next, sweep, motions: place_all(sweep, ducks, load.amend(wishes)) }
}

fn is_too_fast_in_open_water(rig: Rig, outcome: Outcome) -> Bool {
  outcome.sweep.top_speed() > outcome.sweep.limit
    and rig.is_in_open_water()
    and outcome.rig.is_in_open_water()
}

// The boom's damping keeps it well short of this, but doesn't guarantee to.
fn is_whipping(rig: Rig, sweep: Sweep) -> Bool {
  rig.notches() <= 2 and sweep.top_speed() > whip_speed
}

// The fastest that a link can go and still hold this duck.
fn holding_speed(limit: Tenths, duck: Int) -> Tenths { limit + duck % buoyancies }

// Whether the moves take no duck through a slow link, or onto the land.
pub spec fn obeys(sweep: Sweep, ducks: [Duck], motions: [Motion]) -> Bool {
  motions.size == ducks.size and every index, duck in ducks {
    (if duck.fate is :afloat { sweep.allows(duck.motion.position, motions[index].position) })
      and (if bay.is_water(duck.motion.position) { bay.is_water(motions[index].position) })
  }
}

// Whether the gauge reads at most 10 knots, if neither tug is above two notches. When a tick is
// refused the boom stands still, and the gauge reads only the current.
pub spec fn never_whips(before: Rig, after: Rig, sweep: Sweep) -> Bool {
  if before.left.notches() <= 2 and before.right.notches() <= 2 {
    sweep.top_speed() <= 100 or identical(after, before.halted())
  }
}

type Pinched { duck: Int }

fn place_all(sweep: Sweep, ducks: [Duck], wishes: [Motion]) -> List<Motion> {
  require wishes.size == ducks.size
  claim if succeeds { obeys(sweep, ducks, result) }

  var motions = copy wishes
  for index, duck in ducks {
    if duck.fate is not :afloat {
      if not bay.is_water(wishes[index].position) { motions[index] = duck.motion }
      continue
    }

    from = duck.motion.position
    to = place(sweep, from, wishes[index].position, holding_speed(sweep.limit, index))
      else fail Pinched { duck: index }
    motions[index] = Motion { position: to, velocity: (to - from) / tick_seconds }
  }

  motions
}

// Tries the duck's own way, then riding along with a nearby link, and then any way out of a
// closing fold.
fn place(sweep: Sweep, from: Vec, wish: Vec, holds_up_to: Tenths) -> Vec? {
  claim if result is some(to) { sweep.allows(from, to) and bay.is_water(to) }

  eased = drift.off_land(fended_off(sweep, from, wish, holds_up_to))
  if may_move(sweep, from, eased) { return eased }
  for link in 0..link_count {
    (touched, moved) = nearest_spot(sweep, link, from)
    carried = drift.off_land(from + (moved - touched))
    if distance(from, touched) < reach and may_move(sweep, from, carried) { return carried }
  }

  for nudge in nudges {
    squeezed = drift.off_land(from + nudge)
    if may_move(sweep, from, squeezed) { return squeezed }
  }

  none
}

fn may_move(sweep: Sweep, from: Vec, to: Vec) -> Bool {
  sweep.allows(from, to) and bay.is_water(to)
}

// Keeps a duck clear of each link that's slow enough to hold it, on the side that it started.
fn fended_off(sweep: Sweep, from: Vec, wish: Vec, holds_up_to: Tenths) -> Vec {
  var to = wish
  for link in 0..link_count {
    (touched, moved) = nearest_spot(sweep, link, from)
    gap = distance(from, touched)
    if gap >= reach or sweep.speeds[link] > holds_up_to { continue }

    // A duck that's too close is eased back out, since a jump would fling it.
    outward = (from - touched).normalize_or_zero()
    overlap = min(standoff, gap + 0.03) - (to - moved).dot(outward)
    if overlap > 0.0 { to += outward * overlap }
  }

  to
}

// Returns the spot on a link that's nearest to a point, before the tick and after it.
fn nearest_spot(sweep: Sweep, link: Link, point: Vec) -> (Vec, Vec) {
  fraction = nearest_fraction(point, sweep.before[link], sweep.before[link + 1])
  (point_on(sweep.before, link, fraction), point_on(sweep.after, link, fraction))
}
