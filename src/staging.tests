// Helpers for tests that begin in the middle of a tow. Those that set private fields are beside
// their types: `staged` in game.tests, `laid_out` in rig.tests and `skip_to` in app.tests.
import math { pi, tau }
import random
import ./bay
import ./flock { Flock, Motion }
import ./game { Game, staged }
import ./geometry { Vec, vec }
import ./job { Job }
import ./rig { Hand, Rig, link_count }
import ./tide { Strength, Tide }

pub fn order_notches(edit game: Game, hand: Hand, east: Int, south: Int) {
  game.steer(hand, :stop)
  for _ in 0..east.abs() {
    game.steer(hand, if east < 0 { :west } else { :east })
  }

  for _ in 0..south.abs() {
    game.steer(hand, if south < 0 { :north } else { :south })
  }
}

pub fn any_tide(edit rng: random.Rng) -> Tide {
  Tide {
    strength: Strength.all[rng.below(3)],
    eddy_phase: rng.float() * tau,
    tick: Size(rng.below(3000)),
  }
}

// Returns a round whose first `load` ducks are packed in a spiral, in the middle of the pocket.
pub fn with_load(water: Tide, rig: Rig, load: Int, job: Job = :first_spill) -> Game {
  mouth = rig.tug(:left).position.mix(rig.tug(:right).position, 0.5)
  middle = mouth.mix(rig.joints[link_count / 2].position, 0.55)
  var flock = Flock.new()
  for index in 0..load {
    angle = F64(index) * 2.4
    position = middle + vec(angle.cos(), angle.sin()) * 3.0 * (F64(index) / F64(load)).sqrt()
    flock.spill(Motion { position, velocity: water.current(position) })
  }

  staged(water, rig, flock, job)
}

// Returns a round that has one duck.
pub fn with_duck(water: Tide, rig: Rig, motion: Motion, job: Job = :first_spill) -> Game {
  var flock = Flock.new()
  flock.spill(motion)
  staged(water, rig, flock, job)
}

// Whether nothing is touching the land, or has reached the harbor's shelter or the edge of the map.
pub fn is_in_open_water(game: Game) -> Bool {
  game.rig.joints.all(
    joint => bay.clearance(joint.position) > 1.6 and 24.0 < joint.position.x < 78.0
  )
}

// The boom's length along its links.
pub fn measured(rig: Rig) -> F64 {
  List
    .filled_by(20, link => (rig.joints[link + 1].position - rig.joints[link].position).length())
    .sum()
}

// How many ducks went under the boom in the last tick.
pub fn slips(game: Game) -> Int { game.splashes.count(splash => splash.tick == game.tide.tick) }

// Whether a tick left the rig where it was and at rest, as a refused one does.
pub fn stood_still(before: Rig, after: Rig) -> Bool { after.joints == before.halted().joints }

// The limit that README.md gives for a job, in tenths of a knot.
pub fn limit_on(job: Job) -> Int {
  if job is :worn_boom { 15 } else { 20 }
}

// Checks the tick of safe towing that moved the rig on from `before`.
pub fn expect_safe_tick(before: Rig, game: Game) {
  expect slips(game) == 0 and game.sweep.top_speed() <= limit_on(game.job)
  expect not stood_still(before, game.rig)  // Refusing the tick would keep the ducks too.
}

// Whether two rounds have the same tide, rig and ducks.
pub fn is_same(a: Game, b: Game) -> Bool { (a.tide, a.rig, a.flock) == (b.tide, b.rig, b.flock) }

// Whether the boom and its mouth go all the way around a point.
pub fn encloses(rig: Rig, point: Vec) -> Bool {
  var angle = 0.0
  for index, joint in rig.joints {
    (from, to) =
      (joint.position - point, rig.joints[(index + 1) % rig.joints.size].position - point)
    angle += from.cross(to).atan2(from.dot(to))
  }

  angle.abs() > pi
}

// The cells of an 80 by 24 screen that these points are in, counted from the bay's corner.
pub fn cells_of(points: [Vec]) -> Set<(Int, Int)> {
  Set.of(points.map(at => (at.x.floor().to_int_clamped(), (at.y / 2.0).floor().to_int_clamped())))
}

// Returns a flock with these ducks in the pen, out at sea and in the middle of the bay.
pub fn settled(penned: Size, at_sea: Size, afloat: Size) -> Flock {
  xs = List.filled(penned, 4.0) + List.filled(at_sea, 81.0) + List.filled(afloat, 50.0)
  motions = xs.map(x => Motion { position: vec(x, 22.0), velocity: vec(0.0, 0.0) })
  var flock = Flock.new()
  for motion in motions { flock.spill(motion) }
  flock.move_to(motions)
  flock
}
