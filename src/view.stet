// What the screen shows, and what each key does.
import extra/term_ui as ui
import extra/tui { Key }
import ./app { App, Command }
import ./picture

const editing_keys: List<(Key, Command)> = [
  (:left, :move(-1, 0)),
  (:right, :move(1, 0)),
  (:up, :move(0, 1)),
  (:down, :move(0, -1)),
  (:char('h'), :move(-1, 0)),
  (:char('l'), :move(1, 0)),
  (:char('k'), :move(0, 1)),
  (:char('j'), :move(0, -1)),
  (:char('H'), :move(-8, 0)),
  (:char('L'), :move(8, 0)),
  (:char('K'), :move(0, 4)),
  (:char('J'), :move(0, -4)),
  (:char('p'), :add(:platform)),
  (:char('t'), :add(:trampoline(:level))),
  (:char('o'), :add(:hoop(0))),
  (:char('r'), :turn),
  (:char('x'), :remove),
  (:char('m'), :grab_or_release),
]

pub fn show(edit state: App) {
  if ui.every("tick", 1s / app.ticks_per_second) { state.tick() }
  for (key, command) in editing_keys {
    if ui.is_pressed(key) { state.obey(command) }
  }

  if ui.is_pressed(:char('q')) { ui.quit() }
  ui.canvas((edit frame) => frame.put_frame(0, 1, picture.draw(state)))
}
