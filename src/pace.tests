import ./app { skip_to }
import ./player { Player }
import ./staging { settled }

type FrameMs = Int where 0 <= it <= 900

test "the round keeps time, however long each frame takes and whatever keys come between" (
  frames: List<(FrameMs, Bool)>,
) {
  var player = Player.new((20, 8)), played = 0s
  for (ms, has_key) in frames.first_items(12) {
    played += Duration.from_ms(ms)
    player.session.advance(Duration.from_ms(ms))
    _ = player.press(if has_key { "d" } else { "" })

    // A tick is never early, and is late by less than one beat.
    expect played / tick_duration - 1 <= player.app.game.tide.tick <= played / tick_duration
  }
}

test "a slow frame that runs past low water ends the round there" {
  var player = Player.new()
  skip_to(edit player.app, 3598, settled(60, 139, 1))
  player.session.advance(500ms)
  expect player.screen().contains("New best") and player.app.game.tide.tick == 3600
}

test "time that's spent paused, or suspended by Ctrl-Z, isn't played afterward" {
  var player = Player.new((20, 8))
  _ = player.wait(1s)
  _ = player.press("p")
  player.session.advance(each(500ms, 1h))
  _ = player.press("p")
  _ = player.wait(1s)
  expect player.app.game.tide.tick == 40

  player.session.advance(each(2s, 1h))
  _ = player.screen()
  _ = player.wait(1s)
  expect player.app.game.tide.tick == 61
}
