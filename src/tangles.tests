// What happens when a fold of the boom closes on a duck.
import math { tau }
import random
import ./flock { Flock, Motion }
import ./game { Game, staged }
import ./geometry { Vec, distance, vec }
import ./rig { Hand, folded, resting_at }
import ./staging { order_notches, with_duck }
import ./tide { Strength, Tide }

// Returns a round with its tugs stopped, and a fold closing on a duck that's `astern` meters back.
fn pinching(water: Tide, facing: Vec, closing: F64, astern: F64) -> Game {
  middle = vec(50.0, 22.0) + facing * 6.0
  position = middle - facing * astern
  adrift = Motion { position, velocity: water.current(position) }
  with_duck(water, folded(middle, facing, closing, water), adrift)
}

fn expect_quiet_drift(take game: Game) {
  for _ in 0..10 {
    game.step()
    expect game.sweep.top_speed() <= 20 and game.splashes.is_empty()
  }
}

test "a tangle that drifts with a strong ebb keeps its duck" {
  ebb = Tide { strength: :spring, eddy_phase: 0.0, tick: 3500 }
  expect_quiet_drift(pinching(ebb, vec(-1.0, 0.0), closing: 1.0, astern: 7.0))
}

test "a boom that only drifts stays within the limit, whatever it closes on and at any tide" {
  set_time_limit(120s)
  (strength, tick) = (each(Strength.all), each(0, 1100, 2400, 3200, 3550))
  for turn in 0..8 {
    angle = F64(turn) / 8.0 * tau
    water = Tide { strength, eddy_phase: angle, tick: Size(tick) }
    for closing in [0.5, 1.0] {
      for astern in [4.5, 7.0, 9.5] {
        expect_quiet_drift(pinching(water, vec(angle.cos(), angle.sin()), closing, astern))
      }
    }
  }
}

// A boom that was crumpled flat against the net in a round of wild steering, with ducks in its
// folds. One of them is wedged against the right tug's own link.
const crumpled_boom = [
  (9.509, 28.801),
  (8.806, 27.707),
  (8.800, 26.407),
  (8.800, 27.707),
  (8.800, 26.407),
  (8.800, 25.107),
  (9.793, 25.955),
  (8.815, 25.099),
  (8.827, 23.799),
  (8.803, 22.500),
  (10.085, 22.288),
  (8.800, 22.091),
  (8.810, 23.390),
  (8.810, 24.690),
  (8.807, 23.408),
  (8.807, 24.708),
  (8.806, 23.408),
  (8.806, 24.708),
  (8.806, 23.408),
  (8.806, 24.708),
  (9.510, 25.800),
]

const wedged_ducks = [
  (9.374, 25.589),
  (8.807, 24.199),
  (8.806, 24.181),
  (8.813, 23.340),
  (8.808, 23.800),
  (8.813, 23.295),
]

// Whether a duck can get out of such a fold is a matter of millimeters, so `seed` moves each a
// little.
fn crumpled(seed: Int) -> Game {
  var flock = Flock.new(), rng = random.new(seed)
  for (x, y) in wedged_ducks {
    position = vec(x, y) + vec(rng.float() - 0.5, rng.float() - 0.5) * 0.004
    flock.spill(Motion { position, velocity: vec(0.0, 0.0) })
  }

  staged(Tide { strength: :mean, eddy_phase: 2.1, tick: 1966 }, resting_at(crumpled_boom), flock)
}

test "the tugs can pull a crumpled boom off the net" {
  var game = crumpled(1)
  for hand in Hand.all { order_notches(edit game, hand, 3, 0) }
  for _ in 0..60 { game.step() }
  expect Hand.all.all(hand => game.rig.tug(hand).position.x > 14.0)
}

test "a tug that's ordered away from the net gets under way, however the ducks are wedged" {
  set_time_limit(120s)
  (east, south) = (each(2..=3), each(-3..=3))  // One notch is slower than the harbor draws.
  for seed in 0..12 {
    for movers in [Hand.all[..1], Hand.all[1..], Hand.all[..]] {
      var game = crumpled(seed)
      start = game.rig
      for hand in movers { order_notches(edit game, hand, east, south) }
      for _ in 0..20 { game.step() }
      expect movers.all(
        hand => distance(game.rig.tug(hand).position, start.tug(hand).position) > 0.1
      )
    }
  }
}
