// What happens when a fold of the boom closes on a duck, and snags.
import math { tau }
import ./flock { Flock, Motion }
import ./game { Game, staged }
import ./geometry { Vec, vec }
import ./rig { folded }
import ./tide { Strength, Tide }

// Returns a round with its tugs stopped, and a fold closing on a duck that's `astern` meters back.
fn pinching(water: Tide, facing: Vec, closing: F64, astern: F64) -> Game {
  middle = vec(50.0, 22.0) + facing * 6.0
  position = middle - facing * astern
  var flock = Flock.new()
  flock.spill(Motion { position, velocity: water.current(position) })
  staged(water, folded(middle, facing, closing, water), flock)
}

fn expect_quiet_drift(take game: Game) {
  for _ in 0..10 {
    game.step()
    expect game.sweep.top_speed() <= 20 and game.splashes.is_empty()
  }
}

test "a tangle that drifts with a strong ebb keeps its duck" {
  ebb = Tide { strength: :spring, eddy_phase: 0.0, tick: 3500 }
  expect_quiet_drift(pinching(ebb, vec(-1.0, 0.0), closing: 1.0, astern: 7.0))
}

test "a boom that only drifts stays within the limit, whatever it snags and at any tide" {
  set_time_limit(120s)
  (strength, tick) = (each(Strength.all), each(0, 1100, 2400, 3200, 3550))
  for turn in 0..8 {
    angle = F64(turn) / 8.0 * tau
    water = Tide { strength, eddy_phase: angle, tick: Size(tick) }
    for closing in [0.5, 1.0] {
      for astern in [4.5, 7.0, 9.5] {
        expect_quiet_drift(pinching(water, vec(angle.cos(), angle.sin()), closing, astern))
      }
    }
  }
}
