// A Session runs the view with no terminal.

type Player { app: App, session: ui.Session }

fn Player.new(size: (Int, Int) = (80, 24)) -> Player {
  Player { app: App.new(1), session: ui.Session.new(size) }
}

fn Player.screen(edit self) -> Text {
  @session.render((edit provider) => with ui.View = edit provider { show(edit @app) }).text()
}

// Lets time pass a tick at a time, and returns the last screen.
fn Player.wait(edit self, time: Duration) -> Text {
  var screen = @screen()
  for _ in 0..time.ms() / tick.ms() {
    @session.advance(tick)
    screen = @screen()
  }

  screen
}

test "the tide and its clock are shown" {
  var player = Player.new()
  expect player.screen().contains("Flood ← 0.3 kn  3:00")
  expect player.wait(2s).contains("2:58")
}

test "the whole bay is shown, from the pen to the sea" {
  var player = Player.new(each((80, 24), (60, 40), (200, 30)))
  screen = player.screen()
  expect screen.contains("PEN") and screen.contains("SEA")
}

test "a terminal of any size can be drawn on" {
  size = (each(0, 1, 7, 300), each(0, 1, 5, 90))
  var player = Player.new(size)
  expect player.screen().lines().size <= size.1
}
