import ./helpers { first_act, hint_on, hoop, platform, trampoline, two_platforms }
import ./hoops
import ./player_helpers { Player }

// What the page shows

test "the ring opens with a ladder, a seesaw and four tumblers" {
  expect Player.new().screen.contains(each("╟─╢", "▟█▙", "<•>", "╳o╳", "╟O╢", `\@/`))
}

test "the act runs by itself, and a miss leaves a mark on the net" {
  var player = Player.new()
  expect not player.screen.contains("●")
  player.watch(160)
  expect player.screen.contains("╳●╳")
}

test "the scoreboard counts applause and falls, and the crowd reacts" {
  var player = Player.new()
  expect player.screen.contains("Applause 0 ▯▯▯▯▯▯▯▯▯▯") and player.screen.contains(".o. .o.")
  player.watch(24)
  expect player.screen.contains("Applause 20 ▮▯▯▯▯▯▯▯▯▯")
  player.watch(96)
  expect player.screen.contains("No repeat yet: 1 fall in 4.8s")
    and player.screen.contains("<o> <o>")
}

test "the applause on the screen is what the bodies and the hoop earned, across edits" {
  var player = Player.new(), earned = 0, hoops_cleared = 0
  player.press(" {first_act}")
  for tick in 0..600 {
    if tick == 400 { player.press("r") }
    before = player.state.routine.scene
    player.press(".")
    var aloft = 0, cleared = 0
    for index, activity in before.activities {
      :flying(body, _) = activity else continue
      aloft += 1
      :flying(moved, _) = player.state.routine.scene.activities[index] else continue
      cleared += player.state.routine.rig.props.count(
        prop => hoops.passage(prop, before.phase, body, moved) is :cleared
      )
    }

    hoops_cleared += cleared
    earned += aloft * (aloft + 100 * cleared)
    expect player.screen.lines()[0].contains(" Applause {earned.with_commas()} ")
  }

  expect hoops_cleared > 0 and earned > 1000
}

test "an endless routine is announced until the next edit, and its rating is kept" {
  var player = Player.new()
  player.press(two_platforms)
  player.watch(527)
  expect not player.screen.contains("ENDLESS")
  player.watch(1)
  expect player.screen.contains("ENDLESS ★  13.4s a lap, 0 hoops, 147 applause/s, never touches")
  player.press("x")
  expect not player.screen.contains("ENDLESS") and player.screen.contains("Best 147/s")
}

test "a refusal is explained" {
  var player = Player.new()
  player.press("pp")
  expect player.screen.contains("There's no room for it there.")
}

test "the hint is the latest refusal, or else is about the carry or the prop under the cursor" {
  hints = [
    ("pr", "A platform doesn't turn."),
    ("m", "The arrows carry this prop, and m lets go of it."),
    ("J", "A prop has to fit inside the tent, above the net."),
    ("mKt", "A trampoline bounces tumblers on. Press r to aim it."),
  ]

  var player = Player.paused()
  for (keys, hint) in hints {
    player.press(keys)
    expect hint_on(player.screen) == hint
  }

  expect player.screen.lines()[23].trim()
    == "p/t/o add  m move  x remove  u undo  s keep  b book  f fast  ? help  q quit"
}

// README.md gives this as a known limit.
test "a tumbler who has passed up a safe leap is shown on a rope to the floor" {
  var player = Player.paused()
  player.press("HhhhhhhkkkplllllKkkorrr")
  player.step(330)
  expect player.state.routine.scene.activity(:otto) is :sliding(_)
  rope = player.screen.lines()[12..20].map(line => line.char_list()[43])
  expect rope == ['O', 'Γ', '┊', '┊', '┊', '┊', '┊', '┊']
  expect player.screen.contains("Applause 138 ")
  expect player.screen.lines()[21].trim() == "No repeat yet: 1 fall in 13.2s on these props."
}

test "the cursor stays in sight on a terminal of any size" {
  var player = Player.new(each((1, 1), (30, 8), (80, 24), (200, 60)))
  player.press(each("", "HHHHHHHHHKKKKK", "LLLLJJ"))
  expect player.screen.contains("╋")
}

// The ring's keys

test "keys move the cursor and place props" {
  var player = Player.new()
  player.press("pKtr\x1b[A\x1b[DKomlm")
  expect player.state.routine.rig.props
    == [platform(57, 3), trampoline(57, 7, :rightward), hoop(57, 12)]
  expect player.screen.contains("╞═»»»═╡")
}

test "each direction has an arrow, a letter and a capital that goes further" {
  (keys, right, up) = each(
    (["\x1b[D", "h", "H"], -1, 0),
    (["\x1b[C", "l", "L"], 1, 0),
    (["\x1b[A", "k", "K"], 0, 1),
    (["\x1b[B", "j", "J"], 0, -1),
  )

  (key, columns, rows) = each((keys[0], 1, 1), (keys[1], 1, 1), (keys[2], 8, 4))
  var player = Player.new()
  player.state.obey(:move(0, 6))
  player.press(key)
  expect player.state.cursor == Cell { column: 57 + right * columns, row: 9 + up * rows }
}

test "the act can be paused, stepped and sped up" {
  (keys, ticks) = each(("", 2), (" ", 0), ("  ", 2), ("...", 3), ("f", 24), ("ff", 2), ("f ", 0))
  var player = Player.new()
  player.press(keys)
  player.watch(2)
  expect player.state.routine.tally.ticks == ticks
  expect player.screen.contains("FAST") == (keys == "f")
}

test "the act in README.md is endless, however slowly it's typed" {
  frames_per_key = each(0, 5, 19)
  var player = Player.new()
  for key in "{first_act}f".chars {
    player.watch(frames_per_key)
    player.press("{key}")
  }

  player.watch(200)
  expect player.screen.contains("ENDLESS")
  expect player.state.routine.lap is some(lap) and lap.hoops > 0
}

test "no sequence of keys breaks the screen" (choices: List<u8>) {
  var player = Player.new()
  for choice in choices.first_items(40) {
    events = player.session.active_events()
    player.session.send_event(events[choice % events.size])
    player.watch(1)
    if player.session.has_quit() { return }
    expect player.screen.contains("Applause") and player.screen.contains("q quit")
  }
}
