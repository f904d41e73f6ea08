// What the screen shows, and what each key does.
import extra/term_ui as ui
import extra/tui { Frame }
import ./app { App }
import ./picture { Picture }
import ./scenery

// This runs again after every key or timer, so change the state only inside a handler.
pub fn show(edit _app: App) {
  ui.canvas((edit frame) => draw_scene(edit frame))
  if ui.is_pressed(:char('q'), help: "quit") { ui.quit() }
  ui.key_help()
}

fn draw_scene(edit frame: Frame) {
  var picture = Picture.fitting(frame)
  scenery.draw_bay(edit picture)
  picture.show(edit frame)
}
