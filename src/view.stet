// What the screen shows, and what each key does.
import extra/term_ui as ui
import extra/tui { Frame }
import ./app { App }
import ./game { Game }
import ./gauges
import ./picture { Picture }
import ./scenery
import ./tide

const tick = 1s / tide.ticks_per_second

// This runs again after every key or timer, so change the state only inside a handler.
pub fn show(edit app: App) {
  if ui.every("tick", tick) { app.game.step() }
  ui.styled_text(gauges.tide_gauge(app.game.tide))
  ui.canvas((edit frame) => draw_scene(edit frame, app.game))
  if ui.is_pressed(:char('q'), help: "quit") { ui.quit() }
  ui.key_help()
}

fn draw_scene(edit frame: Frame, game: Game) {
  var picture = Picture.fitting(frame)
  scenery.draw_bay(edit picture)
  scenery.draw_ripples(edit picture, game.tide)
  picture.show(edit frame)
}
