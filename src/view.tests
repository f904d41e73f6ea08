import ./app { skip_to, take_over }
import ./flock { Flock, Motion }
import ./game { run_over, staged, with_speeds }
import ./geometry { vec }
import ./player { Player }
import ./rig { Rig, laid_out, link_count }
import ./screens { foam_cells, held_shown, screen_of, unwrapped }
import ./staging { order_notches, settled }

// A round's screen, with no panel over it. screens.tests has helpers that read one.
pub fn frame_of(game: Game, size: (Int, Int)) -> Frame {
  var backdrop = Backdrop()
  frame_over(edit backdrop, game, size)
}

// Draws with a backdrop that earlier frames may have left.
pub fn frame_over(edit backdrop: Backdrop, game: Game, size: (Int, Int)) -> Frame {
  var session = ui.Session.new(size)
  session.render((edit provider) => with ui.View = edit provider {
    show_round(game, edit backdrop)
  })
}

// The notches east and south of the left tug, and then of the right.
fn orders_after(keys: Str) -> [Int; 4] {
  var player = Player.new()
  _ = player.press(keys)
  (left, right) = (player.app.game.rig.left, player.app.game.rig.right)
  [left.east, left.south, right.east, right.south]
}

test "each hand's keys steer only its own tug" {
  expect orders_after("ddw") == [2, -1, 0, 0] and orders_after("ass") == [-1, 2, 0, 0]
  expect orders_after("lli") == [0, 0, 2, -1] and orders_after("jkk") == [0, 0, -1, 2]
  expect orders_after("\x1b[C\x1b[C\x1b[A") == [0, 0, 2, -1]
  expect orders_after("\x1b[D\x1b[B\x1b[B") == [0, 0, -1, 2]
  expect orders_after("DLWK") == [1, -1, 1, 1]
}

test "e and u stop one tug each, and Space stops both" {
  expect orders_after("dsjie") == [0, 0, -1, -1] and orders_after("dsjiu") == [1, 1, 0, 0]
  expect orders_after("dsji ") == [0, 0, 0, 0]
}

test "whatever one hand types, and however long it goes on, the other tug's orders stand" (
  choices: List<u8>,
) {
  (hand, keys, other) = each(
    (Hand.left, ["w", "a", "s", "d", "e", "W", "A", "S", "D", "E"], Hand.right),
    (Hand.right, ["i", "j", "k", "l", "u", "U", "\x1b[A", "\x1b[B", "\x1b[C", "\x1b[D"], Hand.left),
  )
  var player = Player.new((20, 8))  // A small screen is quicker to draw.
  _ = player.press("ddwllk")
  standing = player.app.game.rig.helm(other)
  for choice in choices.first_items(30) {
    _ = player.press(keys[choice % keys.size])
    given = player.app.game.rig.helm(hand)
    _ = player.wait(tick)
    expect player.app.game.rig.helm(hand) == given and player.app.game.rig.helm(other) == standing
  }
}

test "an order stands after its key, and is shown" {
  var player = Player.new()
  start = player.app.game.rig.tug(:left).position
  expect player.press("ddw").contains("L wasd →→↑")
  expect player.wait(2s).contains("R ijkl stopped")
  moved = player.app.game.rig.tug(:left).position - start
  expect moved.x > 3.0 and moved.y < -1.0
}

type FrameMs = Int where 0 <= it <= 900

test "the round keeps time, however long each frame takes and whatever keys come between" (
  frames: List<(FrameMs, Bool)>,
) {
  var player = Player.new((20, 8)), played = 0s
  for (ms, has_key) in frames.first_items(12) {
    played += Duration.from_ms(ms)
    player.session.advance(Duration.from_ms(ms))
    _ = player.press(if has_key { "d" } else { "" })

    // A tick is never early, and is late by less than one beat.
    expect played / tick - 1 <= player.app.game.tide.tick <= played / tick
  }
}

test "a slow frame that runs past low water ends the round there" {
  var player = Player.new()
  skip_to(edit player.app, 3598, settled(60, 139, 1))
  player.session.advance(500ms)
  expect player.screen().contains("New best") and player.app.game.tide.tick == 3600
}

test "time that's spent paused, or suspended by Ctrl-Z, isn't played afterward" {
  var player = Player.new((20, 8))
  _ = player.wait(1s)
  _ = player.press("p")
  player.session.advance(each(500ms, 1h))
  _ = player.press("p")
  _ = player.wait(1s)
  expect player.app.game.tide.tick == 40

  player.session.advance(each(2s, 1h))
  _ = player.screen()
  _ = player.wait(1s)
  expect player.app.game.tide.tick == 61
}

test "a terminal of any size can be drawn on" {
  size = (each(0, 1, 7, 300), each(0, 1, 5, 90))
  var player = Player.arriving(size)
  for keys in ["", "\rddl", "p"] { expect player.press(keys).lines().size <= size.1 }
}

fn is_same(a: Game, b: Game) -> Bool { (a.tide, a.rig, a.flock) == (b.tide, b.rig, b.flock) }

test "the briefing explains the keys, and the round waits for Enter" {
  var player = Player.arriving()
  _ = player.press("dl3")
  screen = player.wait(1s)
  expect ["w a s d", "i j k l", "slip underneath", "[3 Spring tide]", "cast off", "3:00"].all(
    words => screen.contains(words)
  )
  expect unwrapped(screen).contains("open water, with the boom trailing behind.")
  expect screen.contains("Two is safe") and screen.contains("Ease off to turn")
  expect not player.press("\r1").contains("cast off")
  expect is_same(player.app.game, Game.new(:spring, 1))
}

test "nothing moves during a pause, and the round then carries on" {
  var player = Player.new()
  _ = player.press("dl")
  _ = player.wait(1s)
  before = player.app.game
  expect player.press(each("p", "q", "\x1b")).contains("Paused")
  _ = player.press("wi 2")
  _ = player.wait(1s)
  expect is_same(player.app.game, before)
  _ = player.press(each("p", "\r", "\x1b"))
  _ = player.wait(1s)
  expect player.app.game.tide.tick == before.tide.tick + 20
}

test "one stray key can't quit or restart a round" {
  var player = Player.new()
  _ = player.wait(1s)
  _ = player.press("rq")
  expect not player.session.has_quit() and player.app.game.tide.tick == 20
  expect player.press("r").contains("cast off") and player.app.game.tide.tick == 0
  _ = player.press("q")
  expect player.session.has_quit()
}

test "a round ends with its score, which steering keys don't dismiss" {
  set_time_limit(120s)
  var player = Player.new()
  for _ in 0..3600 { player.app.tick() }
  tally = player.app.game.flock.tally()
  screen = player.press("wasd ijkl")
  expect screen.contains("{tally.penned} of 200 penned")
    and screen.contains("neap tide: {tally.penned}")
  expect screen.contains("{tally.at_sea} gone to sea, {tally.afloat} still afloat")
  expect player.press("\r").contains("To spill 200")
    and player.app.bests.get(:first_spill, :neap) == tally.penned
}

test "60, 110 and 160 ducks earn one, two and three stars" {
  (penned, stars) = each(
    (0, "☆☆☆"),
    (59, "☆☆☆"),
    (60, "★☆☆"),
    (109, "★☆☆"),
    (110, "★★☆"),
    (159, "★★☆"),
    (160, "★★★"),
    (199, "★★★"),
  )
  var player = Player.arriving()
  screen = player.finish("1", Size(penned))
  expect screen.contains(stars) and screen.contains(" {penned} of 200 penned")
  expect screen.contains("Low water")
    and screen.contains(" {199 - penned} gone to sea, 1 still afloat")
}

test "the score says how many ducks slipped under, and the next round starts from none" {
  var player = Player.arriving()
  take_over(edit player.app, run_over(3))
  skip_to(edit player.app, 3599, settled(0, 199, 1))
  expect player.wait(tick).contains(" 1 slipped under")
  _ = player.press("\r")
  expect player.finish("1", 0).contains(" 0 slipped under")
}

test "each tide keeps its own best score, through worse rounds and abandoned ones" {
  var player = Player.arriving()
  for (key, penned, best) in [
    ("1", 90, "neap tide: 90 "),
    ("1", 40, "neap tide: 90 "),
    ("3", 12, "spring tide: 12 "),
    ("2", 150, "mean tide: 150 "),
    ("1", 91, "neap tide: 91 "),
    ("3", 0, "spring tide: 12 "),
    ("2", 149, "mean tide: 150 "),
  ] {
    expect player.finish(key, Size(penned)).contains("Your best on a {best}")

    // This starts First spill on the same tide again, which would have scored 199.
    _ = player.press("\rww\r")
    skip_to(edit player.app, 3000, settled(199, 0, 1))
    _ = player.wait(tick)
    _ = player.press("pr")
  }
}

test "a round ends early when its last duck is penned or lost, and that duck is counted" {
  (x, penned, stars) = each((8.2, 110, "★★☆"), (79.8, 109, "★☆☆"))
  var player = Player.new(), flock = settled(109, 90, 0)
  flock.spill(Motion { position: vec(x, 22.0), velocity: vec(0.0, 0.0) })
  skip_to(edit player.app, 3000, flock)
  screen = player.wait(2s)
  expect screen.contains("The bay is clear") and not screen.contains("Low water")
  expect screen.contains("{penned} of 200 penned") and screen.contains(stars)
  expect screen.contains("{200 - penned} gone to sea, 0 still afloat")
  expect screen.contains("Your best on a neap tide: {penned} ") and screen.contains("0:30")
  expect player.press("\r").contains("cast off")
}

test "Esc pauses even while the other hand is steering" {
  var player = Player.new()
  expect player.press("\x1bj").contains("Paused")
}

const steering_keys = [
  "w", "a", "s", "d", "e", "i", "j", "k", "l", "u", "D", "K", " ", "\x1b[A", "\x1b[B", "\x1b[C",
  "\x1b[D",
]

test "a key that pauses or carries on, and one that steers, do the same together as apart" {
  (opening, pause_key) = (each("ddll", "ddllp"), each("p", "\x1b", "\r"))
  for key in steering_keys {
    for (first, second) in [(pause_key, key), (key, pause_key)] {
      var together = Player.new((20, 8)), apart = Player.new((20, 8))
      _ = together.press(opening + first + second)
      for keys in [opening, first, second] { _ = apart.press(keys) }
      expect together.app.phase == apart.app.phase and is_same(together.app.game, apart.app.game)
    }
  }
}

test "Alt and a key can't quit or restart a round" {
  var player = Player.new()
  _ = player.wait(1s)
  _ = player.press(each("", "p") + each("\x1bq", "\x1br", "\x1bQ", "\x1bR"))
  expect not player.session.has_quit() and player.app.game.tide.tick == 20
}
