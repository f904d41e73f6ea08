// A player for tests, who types keys, lets time pass and sees the screen, with no terminal.
import extra/term_ui as ui
import ./app { App, skip_to }
import ./logbook
import ./pace { Pace, tick_duration }
import ./scenery { Backdrop }
import ./staging { settled }
import ./view

pub type Player {
  pub app: App,
  pub session: ui.Session,
  pace: Pace = Pace(),
  backdrop: Backdrop = Backdrop(),
  logbook_path: Path? = none,
}

// A new player at the first briefing, with nowhere to keep a logbook.
pub fn Player.arriving(size: (Int, Int) = (80, 24)) -> Player {
  Player { app: App.new(1), session: ui.Session.new(size) }
}

// A player who starts the game with this logbook.
pub fn Player.opening(logbook_path: Path?) -> Player {
  var player = Player { ..Player.arriving(), logbook_path }
  player.app.catch_up(logbook.load(logbook_path))
  player
}

// A player whose round has just begun.
pub fn Player.new(size: (Int, Int) = (80, 24)) -> Player {
  var player = Player.arriving(size)
  _ = player.press("\r")
  player
}

pub fn Player.screen(edit self) -> Text {
  @session
    .render((edit provider) => with ui.View = edit provider {
      view.show(edit @app, edit @pace, edit @backdrop, @logbook_path)
    })
    .text()
}

// Lets time pass a tick at a time, and returns the last screen.
pub fn Player.wait(edit self, time: Duration) -> Text {
  var screen = @screen()
  for _ in 0..time.ms() / tick_duration.ms() {
    @session.advance(tick_duration)
    screen = @screen()
  }

  screen
}

pub fn Player.press(edit self, keys: Str) -> Text {
  @session.send_keys(keys)
  @screen()
}

// From the briefing, plays a round that reaches low water with this score and one duck afloat.
pub fn Player.finish(edit self, tide_key: Str, penned: Size) -> Text {
  _ = @press("{tide_key}\r")
  skip_to(edit @app, 3599, settled(penned, 199 - penned, 1))
  @wait(tick_duration)
}

// For tests that tick the app themselves, and draw it only when they type.
pub fn type_keys(edit app: App, keys: Str) {
  var player = Player { app, session: ui.Session.new((80, 24)) }
  _ = player.press(keys)
  app = player.app
}
