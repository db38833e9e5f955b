// Taking edits back, as the player sees it. app.tests has the commands by themselves.
import ./helpers { first_act, lesser_act, platform, trampoline }
import ./player_helpers { Player }
import ./ring { Cell }

test "taking a move back restores the loop, where moving back by hand finds another" {
  var player = Player.paused()
  player.press(lesser_act)
  player.expect_endless(576, rating: 311)
  expect player.screen.contains("11.5s a lap, 9 hoops")
  player.press("mllm")
  player.step(100)
  (keys, ticks, rating) = each(("mhhm", 860, 289), ("u", 288, 311))
  player.press(keys)
  expect player.screen.contains("No repeat yet")
  player.expect_endless(ticks, rating)
}

test "taking back a removal undoes its falls, and keeps the applause, the cursor and the pace" {
  var player = Player.paused()
  player.press(first_act)
  player.expect_endless(768, rating: 406)
  expect player.screen.contains("Applause 11,583 ")
  player.press("Jjx")
  player.step(100)
  expect player.screen.contains("2 falls") and player.screen.contains("Applause 11,827 ")
  expect player.screen.contains("●")

  player.press("u")
  expect player.state.routine.scene.activity(:greta) is :heading(_, stance) | :waiting(stance)
    and stance.perch == platform(25, 3).cell
  expect not player.screen.contains("●") and player.state.routine.past.is_empty()
  expect player.screen.contains("Applause 11,827 ") and player.screen.contains("PAUSED")
  expect player.state.cursor == Cell { column: 26, row: 3 }
  player.expect_endless(288, rating: 406)
  expect player.screen.contains("Applause 16,510 ")
}

test "u and U say when they have nothing to do" {
  var player = Player.paused()
  player.press("u")
  expect player.screen.contains("Nothing to take back.")
  player.press("ppmmu")
  expect player.state.routine.rig.props.is_empty()
  player.press("U")
  expect player.state.routine.rig.props == [platform(57, 3)]
  player.press("utU")
  expect player.screen.contains("Nothing to redo.")
  expect player.state.routine.rig.props == [trampoline(57, 3)]
}
