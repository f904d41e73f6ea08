// A Session runs the view with no terminal.

type Player { app: App, session: ui.Session }

fn Player.new(size: (Int, Int) = (80, 24)) -> Player {
  Player { app: App.new(), session: ui.Session.new(size) }
}

fn Player.screen(edit self) -> Text {
  @session.render((edit provider) => with ui.View = edit provider { show(edit @app) }).text()
}

test "the whole bay is shown, from the pen to the sea" {
  var player = Player.new(each((80, 24), (60, 40), (200, 30)))
  screen = player.screen()
  expect screen.contains("PEN") and screen.contains("SEA")
}

test "a terminal of any size can be drawn on" {
  size = (each(0, 1, 7, 300), each(0, 1, 5, 90))
  var player = Player.new(size)
  expect player.screen().lines().size <= size.1
}
