// Loads are brought to the net in all sorts of ways, and the screen is checked against a plain
// reading of what it is for a duck to be held.
import random
import ./game { Game }
import ./geometry { vec }
import ./job { Job }
import ./rig { Hand, laid_out }
import ./screens { held_shown, screen_of }
import ./staging { any_tide, order_notches, with_load }

// The net runs right across the harbor, 8 m from the west edge of the map.
fn afloat_near_net(game: Game) -> Set<Int> {
  var near = Set<Int>()
  for index, duck in game.flock.ducks {
    if duck.fate is :afloat and duck.motion.position.x <= 13.0 { _ = near.add(index) }
  }

  near
}

// `history` has the ducks that were near the net after each tick so far.
fn held_by(history: [Set<Int>]) -> Int {
  if history.size < 5 * 20 { return 0 }
  last_five_seconds = history.last_items(5 * 20)
  last_five_seconds[0].count(duck => last_five_seconds.all(near => near.has(duck)))
}

fn expect_nothing_covered(game: Game) {
  screen = screen_of(game)
  expect screen[0].starts_with("Afloat {game.flock.tally().afloat} ")
  expect screen[1].starts_with("Boom ") and screen[1].contains("Mouth")
  expect screen[23].starts_with("L wasd ") and screen[23].contains("R ijkl ")

  // A tug can reach every row of the bay, so the words have to stay off it altogether.
  bay = screen[2..23].join("\n")
  expect bay.contains("PEN") and not bay.contains("held")
}

test "the screen has the true number of held ducks whenever there are any, and only then" {
  set_time_limit(120s)
  job = each(Job.all)
  var numbers = Set<Int>()
  for seed in 0..6 {
    var rng = random.stream(seed, Int(job)), history = List<Set<Int>>(), held = 0
    water = any_tide(edit rng)
    mouth = if rng.chance(0.5) { -3.0 } else { 3.0 + rng.float() * 10.0 }
    rig = laid_out(vec(10.0 + rng.float() * 6.0, 22.0), vec(-1.0, 0.0), mouth, water)
    var game = with_load(water, rig, 1 + rng.below(120), job)
    for tick in 0..500 {
      if tick > 200 and rng.chance(0.02) {
        order_notches(edit game, Hand.all[rng.below(2)], rng.below(7) - 3, rng.below(3) - 1)
      }

      game.step()
      history.push(afloat_near_net(game))
      before = replace(edit held, held_by(history))
      if held == before and tick % 20 != 0 { continue }  // Drawing every tick would be slow.
      expect held_shown(game) == if held == 0 { none } else { some(held) }
      expect_nothing_covered(game)
      _ = numbers.add(held)
    }
  }

  expect numbers.has(0) and numbers.size >= 10  // Otherwise too few were caught to try the rule.
}
