// What each key does. Tests of what the screen shows are beside the modules that draw it.
import ./pace { tick_duration }
import ./player { Player }
import ./staging { is_same }

// A round's screen, with no panel over it. screens.tests has helpers that read one.
pub fn frame_of(game: Game, size: (Int, Int)) -> Frame {
  var backdrop = Backdrop()
  frame_over(edit backdrop, game, size)
}

// Draws with a backdrop that earlier frames may have left.
pub fn frame_over(edit backdrop: Backdrop, game: Game, size: (Int, Int)) -> Frame {
  var session = ui.Session.new(size)
  session.render((edit provider) => with ui.View = edit provider {
    show_round(game, edit backdrop)
  })
}

test "a terminal of any size can be drawn on" {
  size = (each(0, 1, 7, 300), each(0, 1, 5, 90))
  var player = Player.arriving(size)
  for keys in ["", "\rddl", "p"] { expect player.press(keys).lines().size <= size.1 }
}

// The notches east and south of the left tug, and then of the right.
fn orders_after(keys: Str) -> [Int; 4] {
  var player = Player.new()
  _ = player.press(keys)
  (left, right) = (player.app.game.rig.left, player.app.game.rig.right)
  [left.east, left.south, right.east, right.south]
}

test "each hand's keys steer only its own tug" {
  expect orders_after("ddw") == [2, -1, 0, 0] and orders_after("ass") == [-1, 2, 0, 0]
  expect orders_after("lli") == [0, 0, 2, -1] and orders_after("jkk") == [0, 0, -1, 2]
  expect orders_after("\x1b[C\x1b[C\x1b[A") == [0, 0, 2, -1]
  expect orders_after("\x1b[D\x1b[B\x1b[B") == [0, 0, -1, 2]
  expect orders_after("DLWK") == [1, -1, 1, 1]
}

test "e and u stop one tug each, and Space stops both" {
  expect orders_after("dsjie") == [0, 0, -1, -1] and orders_after("dsjiu") == [1, 1, 0, 0]
  expect orders_after("dsji ") == [0, 0, 0, 0]
}

test "whatever one hand types, and however long it goes on, the other tug's orders stand" (
  choices: List<u8>,
) {
  (hand, keys, other) = each(
    (Hand.left, ["w", "a", "s", "d", "e", "W", "A", "S", "D", "E"], Hand.right),
    (Hand.right, ["i", "j", "k", "l", "u", "U", "\x1b[A", "\x1b[B", "\x1b[C", "\x1b[D"], Hand.left),
  )
  var player = Player.new((20, 8))  // A small screen is quicker to draw.
  _ = player.press("ddwllk")
  standing = player.app.game.rig.helm(other)
  for choice in choices.first_items(30) {
    _ = player.press(keys[choice % keys.size])
    given = player.app.game.rig.helm(hand)
    _ = player.wait(tick_duration)
    expect player.app.game.rig.helm(hand) == given and player.app.game.rig.helm(other) == standing
  }
}

test "an order stands after its key, and is shown" {
  var player = Player.new()
  start = player.app.game.rig.tug(:left).position
  expect player.press("ddw").contains("L wasd →→↑")
  expect player.wait(2s).contains("R ijkl stopped")
  moved = player.app.game.rig.tug(:left).position - start
  expect moved.x > 3.0 and moved.y < -1.0
}

test "nothing moves during a pause, and the round then carries on" {
  var player = Player.new()
  _ = player.press("dl")
  _ = player.wait(1s)
  before = player.app.game
  expect player.press(each("p", "q", "\x1b")).contains("Paused")
  _ = player.press("wi 2")
  _ = player.wait(1s)
  expect is_same(player.app.game, before)
  _ = player.press(each("p", "\r", "\x1b"))
  _ = player.wait(1s)
  expect player.app.game.tide.tick == before.tide.tick + 20
}

test "one stray key can't quit or restart a round" {
  var player = Player.new()
  _ = player.wait(1s)
  _ = player.press("rq")
  expect not player.session.has_quit() and player.app.game.tide.tick == 20
  expect player.press("r").contains("cast off") and player.app.game.tide.tick == 0
  _ = player.press("q")
  expect player.session.has_quit()
}

test "Esc pauses even while the other hand is steering" {
  var player = Player.new()
  expect player.press("\x1bj").contains("Paused")
}

const steering_keys = [
  "w", "a", "s", "d", "e", "i", "j", "k", "l", "u", "D", "K", " ", "\x1b[A", "\x1b[B", "\x1b[C",
  "\x1b[D",
]

test "a key that pauses or carries on, and one that steers, do the same together as apart" {
  (opening, pause_key) = (each("ddll", "ddllp"), each("p", "\x1b", "\r"))
  for key in steering_keys {
    for (first, second) in [(pause_key, key), (key, pause_key)] {
      var together = Player.new((20, 8)), apart = Player.new((20, 8))
      _ = together.press(opening + first + second)
      for keys in [opening, first, second] { _ = apart.press(keys) }
      expect together.app.phase == apart.app.phase and is_same(together.app.game, apart.app.game)
    }
  }
}

test "Alt and a key can't quit or restart a round" {
  var player = Player.new()
  _ = player.wait(1s)
  _ = player.press(each("", "p") + each("\x1bq", "\x1br", "\x1bQ", "\x1bR"))
  expect not player.session.has_quit() and player.app.game.tide.tick == 20
}
