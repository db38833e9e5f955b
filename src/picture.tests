import ./rigging { hoop_period }

// The cells of the hoop that `with_hoop` hangs, which are far from any flight.
fn hoop_on_screen(state: App) -> List<List<Char>> {
  draw(state).text().lines()[3..6].map(line => copy line.pad_end(80).char_list()[70..77])
}

fn with_hoop(lead: rigging.Phase, ticks: Int) -> App {
  var state = App.new()
  for command in [app.Command.move(16, 11), :add(:hoop(lead)), :move(-16, -11)] {
    state.obey(command)
  }

  for _ in 0..ticks { state.single_step() }
  state
}

test "a hoop is drawn at the angle that it judges by, which is its lead plus the shaft's" {
  ticks = each(6, 12, 24)
  turned = hoop_on_screen(with_hoop(0, ticks))
  expect turned == hoop_on_screen(with_hoop(ticks, 0))
  expect turned != hoop_on_screen(with_hoop(0, 0))
  expect hoop_on_screen(with_hoop(hoop_period - ticks, ticks)) == hoop_on_screen(with_hoop(0, 0))
}
