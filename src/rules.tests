// Plays rounds with wild orders, and checks every tick against the words of SPEC.md. It finds
// crossings by angles and measures speeds itself, so it shares none of that with the game.
import math { pi }
import random
import ./bay
import ./game { Game }
import ./geometry { Vec }
import ./helm { Command }
import ./rig { Hand }
import ./tide { Strength }

fn turn(from: Vec, to: Vec) -> F64 { from.cross(to).atan2(from.dot(to)) }

// The angle that a link takes up in a duck's view follows the bearings of its two ends, except that
// it jumps by a whole turn when the link passes over the duck.
fn has_crossed(before: Game, after: Game, duck: Int, link: Int) -> Bool {
  (from, to) = (before.flock.ducks[duck].motion.position, after.flock.ducks[duck].motion.position)
  (a, b) = (before.rig.joints[link].position - from, before.rig.joints[link + 1].position - from)
  if a.length_squared() > 25.0 { return false }
  (c, d) = (after.rig.joints[link].position - to, after.rig.joints[link + 1].position - to)
  (turn(c, d) - turn(a, b) - (turn(b, d) - turn(a, c))).abs() > pi
}

fn knots_through_water(before: Game, after: Game, link: Int) -> F64 {
  from = (before.rig.joints[link].position + before.rig.joints[link + 1].position) / 2.0
  to = (after.rig.joints[link].position + after.rig.joints[link + 1].position) / 2.0
  ((to - from) * 20.0 - after.tide.current(to)).length() / 2.0
}

data Record { slips: Int = 0, longest_stall: Int = 0, longest_boom: F64 = 0.0 }

fn check_tick(before: Game, after: Game, edit record: Record) {
  expect (after.rig.tug(:left).position - after.rig.tug(:right).position).length() <= 26.0
  expect Hand.all.all(hand => bay.clearance(after.rig.tug(hand).position) > 1.0)
  tally = after.flock.tally()
  expect tally.afloat + tally.penned + tally.at_sea + after.flock.in_container == 200

  for index, duck in before.flock.ducks {
    now = after.flock.ducks[index]
    expect bay.clearance(now.motion.position) > 0.0
    expect (now.fate is :penned) == bay.is_in_pen(now.motion.position)
    if duck.fate is not :afloat {
      expect now.fate == duck.fate
      continue
    }

    for link in 0..20 {
      if has_crossed(before, after, index, link) {
        expect knots_through_water(before, after, link) > 2.0
        record.slips += 1
      }
    }
  }

  length = List
    .filled_by(
      20,
      link => (after.rig.joints[link + 1].position - after.rig.joints[link].position).length(),
    )
    .sum()
  record.longest_boom = max(record.longest_boom, length)
}

// Every second or so, one tug gets a new order. Half of those head for a duck, to keep the boom
// busy.
fn play_wildly(strength: Strength, seed: Int) -> Record {
  var game = Game.new(strength, seed), rng = random.new(seed), record = Record {}, stall = 0
  while not game.is_over() {
    if rng.chance(0.15) {
      hand = Hand.all[rng.below(2)]
      if rng.chance(0.5) and rng.choice(game.flock.ducks) is some(duck) {
        toward = duck.motion.position - game.rig.tug(hand).position
        game.steer(hand, if toward.x < 0.0 { :west } else { :east })
        game.steer(hand, if toward.y < 0.0 { :north } else { :south })
      } else {
        game.steer(hand, Command.all[rng.below(5)])
      }
    }

    before = game
    game.step()
    check_tick(before, game, edit record)
    stall = if game.rig.joints == before.rig.halted().joints { stall + 1 } else { 0 }
    record.longest_stall = max(record.longest_stall, stall)
  }

  record
}

test "the rules hold on every tick of a wild round, and no tangle jams the tugs" {
  set_time_limit(240s)
  seed = each(0..9)
  record = play_wildly(Strength.all[seed % 3], seed)
  expect record.slips > 20  // Otherwise the round didn't try the rule.
  expect record.longest_stall <= 2
  expect record.longest_boom < 30.0  // A snag stretches it for a moment.
}
