import random
import ./helm { Command }

type Tow { rig: Rig, ducks: List<Duck>, rng: random.Rng }

const high_water = Tide { strength: :mean, eddy_phase: 0.0, tick: 1100 }

// Thirty ducks in the pocket, which opens to the east.
fn loaded() -> Tow {
  ducks = List.filled_by(30, index => {
    position = vec(26.0 + F64(index % 5), 19.5 + F64(index / 5))
    Duck { motion: Motion { position, velocity: vec(0.0, 0.0) }, fate: :afloat }
  })

  Tow { rig: Rig.new(), ducks, rng: random.new(1) }
}

fn Tow.run(edit self, left: [Command], right: [Command], seconds: Int) {
  for command in left { @rig.steer(:left, command) }
  for command in right { @rig.steer(:right, command) }
  for _ in 0..seconds * tide.ticks_per_second {
    outcome = settle(@rig, high_water, @ducks, drift.drifted(@ducks, high_water, edit @rng))
    @rig = outcome.rig
    for index, edit duck in @ducks { duck.motion = outcome.motions[index] }
  }
}

fn Tow.kept(self) -> Int {
  @ducks.count(duck => duck.motion.position.x > @rig.joints[link_count / 2].position.x)
}

test "a load that's towed at two notches is all kept" {
  var tow = loaded()
  tow.run([:east, :east], [:east, :east], 10)
  expect tow.rig.tug(:left).position.x > 55.0 and tow.kept() == 30
}

test "a load that's towed at full speed slips under" {
  var tow = loaded()
  tow.run([:east, :east, :east], [:east, :east, :east], 7)
  expect tow.kept() <= 5
}

test "a load that's wrung out by crossing the tugs doesn't stop them" {
  var tow = loaded()
  tow.run([:east], [:east, :east], 2)
  tow.run([:south], [:west, :north], 16)
  expect tow.rig.mouth() > 20.0
}
