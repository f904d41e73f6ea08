import ./flock { Motion }
import ./game { Game }
import ./rig { Hand, Rig }
import ./staging { with_duck }
import ./tide { Tide }

// Returns where a lone duck is after three seconds. No gush is due, so every job draws the same
// waves.
fn drifted_from(start: Vec, job: Job) -> Vec {
  water = Tide { strength: :neap, eddy_phase: 0.0, tick: 1010 }
  adrift = Motion { position: start, velocity: water.current(start) + job.wind(start) }
  var game = with_duck(water, Rig.new(), adrift, job)
  for _ in 0..60 { game.step() }
  game.flock.ducks[0].motion.position
}

test "the wind carries a duck south at 0.2 knots, or north at 0.3, on top of the current" {
  (job, south) = each((Job.north_wind, 0.2), (Job.worn_boom, 0.0), (Job.night_shift, -0.3))
  start = vec(each(40.0, 55.0, 70.0), each(16.0, 30.0))
  knots = (drifted_from(start, job) - drifted_from(start, :first_spill)) / 3.0 / 2.0
  expect knots.y.is_near(south, 0.02) and knots.x.is_near(0.0, 0.04)
}

test "no wind blows in the harbor or the pen" {
  start = vec(each(5.0, 12.0, 17.0), each(13.0, 22.0, 31.0))
  expect drifted_from(start, each(Job.all)) == drifted_from(start, :first_spill)
}

test "the wind stops at the harbor's mouth, and blows behind its piers" {
  y = each(11.0, 22.0, 33.0)
  expect Job.north_wind.wind(vec(19.9, y)) == vec(0.0, 0.0)
  expect Job.north_wind.wind(each(vec(20.0, y), vec(19.8, 7.9), vec(19.8, 36.2))) == vec(0.0, 0.4)
}

test "the wind doesn't blow on the tugs or the boom" {
  notches = each(0, 1)
  rigs = Job.all.map(job => {
    var game = Game.new(:neap, 1, job)
    for hand in Hand.all {
      for _ in 0..notches { game.steer(hand, :south) }
    }

    for _ in 0..60 { game.step() }
    game.rig
  })

  expect rigs.all(rig => rig == rigs[0])
}
