// Settles where the rig and the ducks end up when they meet. The physics here only proposes moves,
// and `Sweep.allows` and `bay.is_water` decide.
import ./bay
import ./drift
import ./flock { Duck, Motion }
import ./geometry { Vec, vec, distance, nearest_fraction }
import ./raft { Raft, duck_mass, reach, standoff }
import ./rig { Rig, has_same_orders, link_count }
import ./safe_towing { Brake, needs_brake }
import ./sweep { Link, Sweep, Tenths, allows_rest, point_on }
import ./tide { Tide, tick_seconds }

// Ducks go under at one of this many speeds, a tenth of a knot apart from the limit up. So a little
// haste loses a few, and a lot loses them all.
const buoyancies = 7

// A spiral of short moves in every direction, shortest first.
const nudges = List.filled_by(64, index => {
  angle = F64(index) * 2.4
  vec(angle.cos(), angle.sin()) * (0.01 * F64(index + 1))
})

const whip_speed: Tenths = 100

// What a tick starts from. `wishes` has the motion that each duck would have if there were no boom.
pub data Scene {
  rig: Rig,
  water: Tide,
  limit: Tenths,
  ducks: [Duck],
  wishes: [Motion],
  duck_width: F64,
}

pub data Outcome { rig: Rig, sweep: Sweep, motions: List<Motion> }

// `is_safe` says that safe_towing.stet's promise covers this tick.
pub fn settle(scene: Scene, is_safe: Bool) -> Outcome {
  require scene.wishes.size == scene.ducks.size
  claim is_lawful(scene, result)  // even if the tick is refused
  claim never_whips(scene.rig, result.rig, result.sweep)
  claim if is_safe and scene.rig.is_in_open_water() and result.rig.is_in_open_water() {
    (result.sweep.top_speed() <= scene.limit or identical(result.rig, scene.rig.halted()))
      and every index, duck in scene.ducks {
        if duck.fate is :afloat {
          result.sweep.holds(duck.motion.position, result.motions[index].position)
        }
      }
  }

  var attempts = Attempts { masses: List.filled(scene.ducks.size, duck_mass) }
  var outcome = attempts.play(scene, brake: none) else return refused(scene)
  if is_safe and needs_brake(scene.rig, outcome.rig, outcome.sweep) {
    outcome = attempts.play(scene, Brake(scene.limit)) else return refused(scene)
    if needs_brake(scene.rig, outcome.rig, outcome.sweep) { return refused(scene) }
  }

  if is_whipping(scene.rig, outcome.sweep) { refused(scene) } else { outcome }
}

// Everything waits for a tick.
fn refused(scene: Scene) -> Outcome {
  claim is_lawful(scene, result) and identical(result.rig, scene.rig.halted())
  claim every index, duck in scene.ducks {
    result.sweep.holds(duck.motion.position, result.motions[index].position)
  }

  halted = scene.rig.halted()
  sweep = Sweep.between(scene.rig, halted, scene.water, scene.limit)
  motions = scene.ducks.map(duck => duck.motion)
  prove every duck in scene.ducks { sweep.allows(duck.motion.position, duck.motion.position) } by {
    allows_rest(sweep, duck.motion.position)
  }

  Outcome { rig: halted, sweep, motions }
}

// How often a tick is tried before it's refused. Tries that pinch a duck, and tries that have to be
// played again with a brake, all count.
const tries = 8
const pinch_weight = 30.0  // how much heavier a duck gets each time that it's pinched

// What's left of a tick's tries, and how heavy they've made each duck.
type Attempts { masses: List<F64>, left: Int = tries }

// A duck in a narrow crack of the boom can be too light to hold it open, and have nowhere to go. So
// this makes such a duck heavier, and tries again. It returns none when the tries run out.
fn Attempts.play(edit self, scene: Scene, brake: Brake?) -> Outcome? {
  require scene.wishes.size == scene.ducks.size
  claim if result is some(outcome) { is_lawful(scene, outcome) }

  while @left > 0 {
    @left -= 1
    outcome = try_tick(scene, @masses, brake) catch Pinched { duck } {
      @masses[duck] *= pinch_weight
      continue
    }

    return outcome
  }

  none
}

// How fast the boom goes depends on which ducks it holds. So it first holds them all, and lets some
// go only if it's over the limit even then.
fn try_tick(scene: Scene, masses: [F64], brake: Brake?) -> Outcome {
  require scene.wishes.size == scene.ducks.size
  claim if succeeds { is_lawful(scene, result) }

  Scene { rig, water, limit, ducks, wishes, duck_width } = scene
  var load = Raft(rig.joints, ducks, wishes, masses, duck_width, (_, _) => true)
  var next = rig.advanced(water, edit load, brake)
  var sweep = Sweep.between(rig, next, water, limit)
  if sweep.top_speed() > limit {
    load = Raft(rig.joints, ducks, wishes, masses, duck_width, (link, duck) => {
      was_pinched = masses[duck] > duck_mass  // perhaps by a link that slowed when it let go
      was_pinched or sweep.speeds[link] <= holding_speed(limit, duck)
    })

    next = rig.advanced(water, edit load, brake)
    sweep = Sweep.between(rig, next, water, limit)
  }

  Outcome { rig: next, sweep, motions: place_all(sweep, ducks, load.amend(wishes)) }
}

// The boom's damping keeps it well short of this, but doesn't guarantee to.
fn is_whipping(rig: Rig, sweep: Sweep) -> Bool {
  rig.notches() <= 2 and sweep.top_speed() > whip_speed
}

// The fastest that a link can go and still hold this duck.
fn holding_speed(limit: Tenths, duck: Int) -> Tenths { limit + duck % buoyancies }

// Whether the sweep is the rig's true one, the ducks obey it, and both tugs' orders stand.
spec fn is_lawful(scene: Scene, outcome: Outcome) -> Bool {
  identical(outcome.sweep, Sweep.between(scene.rig, outcome.rig, scene.water, scene.limit))
    and outcome.sweep.limit == scene.limit
    and obeys(outcome.sweep, scene.ducks, outcome.motions)
    and has_same_orders(outcome.rig, scene.rig)
}

// Whether the moves take no duck through a slow link, or onto the land.
pub spec fn obeys(sweep: Sweep, ducks: [Duck], motions: [Motion]) -> Bool {
  motions.size == ducks.size and every index, duck in ducks {
    (if duck.fate is :afloat { sweep.allows(duck.motion.position, motions[index].position) })
      and (if bay.is_water(duck.motion.position) { bay.is_water(motions[index].position) })
  }
}

// Whether the gauge reads at most 10 knots, if neither tug is above two notches. When a tick is
// refused the boom stands still, and the gauge reads only the current.
pub spec fn never_whips(before: Rig, after: Rig, sweep: Sweep) -> Bool {
  if before.left.notches() <= 2 and before.right.notches() <= 2 {
    sweep.top_speed() <= 100 or identical(after, before.halted())
  }
}

type Pinched { duck: Int }

fn place_all(sweep: Sweep, ducks: [Duck], wishes: [Motion]) -> List<Motion> {
  require wishes.size == ducks.size
  claim if succeeds { obeys(sweep, ducks, result) }

  var motions = copy wishes
  for index, duck in ducks {
    if duck.fate is not :afloat {
      if not bay.is_water(wishes[index].position) { motions[index] = duck.motion }
      continue
    }

    from = duck.motion.position
    to = place(sweep, from, wishes[index].position, holding_speed(sweep.limit, index))
      else fail Pinched { duck: index }
    motions[index] = Motion { position: to, velocity: (to - from) / tick_seconds }
  }

  motions
}

// Tries the duck's own way, then riding along with a nearby link, and then any way out of a
// closing fold.
fn place(sweep: Sweep, from: Vec, wish: Vec, holds_up_to: Tenths) -> Vec? {
  claim if result is some(to) { sweep.allows(from, to) and bay.is_water(to) }

  eased = drift.off_land(fended_off(sweep, from, wish, holds_up_to))
  if may_move(sweep, from, eased) { return eased }
  for link in 0..link_count {
    (touched, moved) = nearest_spot(sweep, link, from)
    carried = drift.off_land(from + (moved - touched))
    if distance(from, touched) < reach and may_move(sweep, from, carried) { return carried }
  }

  for nudge in nudges {
    squeezed = drift.off_land(from + nudge)
    if may_move(sweep, from, squeezed) { return squeezed }
  }

  none
}

fn may_move(sweep: Sweep, from: Vec, to: Vec) -> Bool {
  sweep.allows(from, to) and bay.is_water(to)
}

// Keeps a duck clear of each link that's slow enough to hold it, on the side that it started.
fn fended_off(sweep: Sweep, from: Vec, wish: Vec, holds_up_to: Tenths) -> Vec {
  var to = wish
  for link in 0..link_count {
    (touched, moved) = nearest_spot(sweep, link, from)
    gap = distance(from, touched)
    if gap >= reach or sweep.speeds[link] > holds_up_to { continue }

    // A duck that's too close is eased back out, since a jump would fling it.
    outward = (from - touched).normalize_or_zero()
    overlap = min(standoff, gap + 0.03) - (to - moved).dot(outward)
    if overlap > 0.0 { to += outward * overlap }
  }

  to
}

// Returns the spot on a link that's nearest to a point, before the tick and after it.
fn nearest_spot(sweep: Sweep, link: Link, point: Vec) -> (Vec, Vec) {
  fraction = nearest_fraction(point, sweep.before[link], sweep.before[link + 1])
  (point_on(sweep.before, link, fraction), point_on(sweep.after, link, fraction))
}
