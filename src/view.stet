// What the screen shows, and what each key does.
import extra/term_ui as ui
import ./app { App }
import ./picture

pub fn show(edit state: App) {
  if ui.every("tick", 1s / app.ticks_per_second) { state.tick() }
  if ui.is_pressed(:char('q')) { ui.quit() }
  ui.canvas((edit frame) => frame.put_frame(0, 1, picture.draw(state)))
}
