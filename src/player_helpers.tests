// Runs the view with no terminal and no file.
import extra/term_ui as ui
import ./app { App }
import ./dialogs { Dialog }
import ./helpers { names_in }
import ./view

pub data Player { state: App, dialog: Dialog? = none, session: ui.Session, screen: Text = "" }

pub fn Player.new(size: (Int, Int) = (80, 24)) -> Player {
  var player = Player { state: App.new(), session: ui.Session.new(size) }
  player.press("")
  player
}

// Paused on the opening scene, before the first tick.
pub fn Player.paused() -> Player {
  var player = Player.new()
  player.press(" ")
  player
}

pub fn Player.press(edit self, keys: Str) {
  @session.send_keys(keys)
  frame = @session.render((edit provider) => with ui.View = edit provider {
    view.show(edit @state, edit @dialog, (edit _) => {})
  })

  @screen = frame.text()
}

pub fn Player.watch(edit self, frames: Int) {
  for _ in 0..frames {
    @session.advance(40ms)
    @press("")
  }
}

pub fn Player.step(edit self, ticks: Int) {
  for _ in 1..ticks { @state.single_step() }
  @press(".")
}

pub fn Player.step_back(edit self, ticks: Int) {
  for _ in 1..ticks { @state.step_back() }
  @press(",")
}

// Steps until the tick on which the verdict is due.
pub fn Player.expect_endless(edit self, ticks: Int, rating: Int) {
  @step(ticks - 1)
  expect @screen.contains("No repeat yet")
  @step(1)
  expect @screen.contains("★ ENDLESS") and @screen.contains(" {rating} applause/s")
}

pub fn Player.names(self) -> List<Text> { names_in(@state.book) }
