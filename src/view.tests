import ./helpers { hoop, platform, trampoline }

// Runs the view with no terminal.
type Player { state: App, session: ui.Session, screen: Text = "" }

fn Player.new(size: (Int, Int) = (80, 24)) -> Player {
  var player = Player { state: App.new(), session: ui.Session.new(size) }
  player.press("")
  player
}

fn Player.press(edit self, keys: Str) {
  @session.send_keys(keys)
  frame = @session.render((edit provider) => with ui.View = edit provider { show(edit @state) })
  @screen = frame.text()
}

fn Player.watch(edit self, frames: Int) {
  for _ in 0..frames {
    @session.advance(40ms)
    @press("")
  }
}

test "the ring opens with a ladder, a seesaw and four tumblers" {
  expect Player.new().screen.contains(each("╟─╢", "▟█▙", "<•>", "╳o╳", "╟O╢", `\@/`))
}

test "the act runs by itself, and a miss leaves a mark on the net" {
  var player = Player.new()
  expect not player.screen.contains("●")
  player.watch(160)
  expect player.screen.contains("╳●╳")
}

test "keys move the cursor and place props" {
  var player = Player.new()
  player.press("pKtr\x1b[A\x1b[DKomlm")
  expect player.state.routine.rig.props
    == [platform(57, 3), trampoline(57, 7, :rightward), hoop(57, 12)]
  expect player.screen.contains("╞═»»»═╡")
}
