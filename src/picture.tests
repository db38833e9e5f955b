import ./rigging { hoop_period }
import ./seesaw { End }

// The cells of the hoop that `with_hoop` hangs, which are far from any flight.
fn hoop_on_screen(state: App) -> List<List<Char>> {
  draw(state).text().lines()[3..6].map(line => copy line.pad_end(80).char_list()[70..77])
}

fn with_hoop(lead: rigging.Phase, ticks: Int) -> App {
  var state = App.new()
  for command in [app.Command.move(16, 11), :add(:hoop(lead)), :move(-16, -11)] {
    state.obey(command)
  }

  for _ in 0..ticks { state.single_step() }
  state
}

test "a hoop is drawn at the angle that it judges by, which is its lead plus the shaft's" {
  ticks = each(6, 12, 24)
  turned = hoop_on_screen(with_hoop(0, ticks))
  expect turned == hoop_on_screen(with_hoop(ticks, 0))
  expect turned != hoop_on_screen(with_hoop(0, 0))
  expect hoop_on_screen(with_hoop(hoop_period - ticks, ticks)) == hoop_on_screen(with_hoop(0, 0))
}

fn glyph_at(picture: Frame, column: Int, row: Int) -> Char {
  picture.text().lines()[ring.rows - 1 - row].pad_end(80).char_list()[column]
}

test "a flier is drawn where they are, and the board tips toward them when they land" {
  var state = App.new(), ticks_aloft = 0
  while state.routine.scene.activity(:greta) != :riding(:left) {
    expect ends_drawn_low(state) == [:right]
    state.single_step()
    :flying(body, _) = state.routine.scene.activity(:greta) else continue
    (picture, column, row) = (draw(state), body.at.x / 16, (body.at.y + 16) / 32)
    expect [(0, 1), (-1, 0), (0, 0), (1, 0)].any(
      ((right, up)) => glyph_at(picture, column + right, row + up) == '@'
    )
    ticks_aloft += 1
  }

  expect ticks_aloft > 20 and ends_drawn_low(state) == [:left]
}

fn ends_drawn_low(state: App) -> List<End> {
  picture = draw(state)
  End.all.filter(end => glyph_at(picture, end.seat().x / 16, ring.seesaw_pivot.row - 1) != ' ')
}

test "a miss's mark stays for ten seconds, across an edit" {
  var state = App.new()
  while state.routine.scene.activity(:pip) is not :in_net(_, _) { state.single_step() }
  :in_net(x, _) = state.routine.scene.activity(:pip) else panic("the loop waited for this")
  while state.routine.scene.activity(:pip) is :in_net(_, _) { state.single_step() }

  // These catch every later throw.
  for command in [app.Command.add(:platform), :move(-34, 0), :add(:platform)] {
    state.obey(command)
  }

  for _ in 1..249 { state.single_step() }
  expect glyph_at(draw(state), x / 16, ring.net_row) == '●'
  state.single_step()
  expect glyph_at(draw(state), x / 16, ring.net_row) == '╳'
}
