import ./helpers { hoop, platform, trampoline }

fn after(commands: [Command]) -> App {
  var state = App.new()
  for command in commands { state.obey(command) }
  state
}

test "a prop is added at the cursor, turned and removed" {
  expect after([:add(:hoop(0)), :turn]).routine.rig.props == [hoop(57, 3, lead: 6)]
  expect after([:add(:trampoline(:level)), :turn, :turn]).selected() == trampoline(57, 3, :leftward)
  expect after([:add(:platform), :move(4, 0), :remove]).routine.rig.props.is_empty()
}

test "a refusal says why, until the next command" {
  expect after([each(:turn, :remove, :grab_or_release)]).refusal == :nothing_there
  expect after([:add(:platform), :turn]).refusal == :cannot_turn
  expect after([:turn, :move(1, 0)]).refusal is none
}

test "a carried prop follows the cursor, and stops at an obstacle" {
  var state = after([:add(:platform), :move(2, 1), :grab_or_release, :move(-6, 0), :move(-1, 0)])
  expect state.refusal == :no_room and state.routine.rig.props == [platform(51, 3)]
  state.obey(:grab_or_release)
  state.obey(:move(8, 0))
  expect state.routine.rig.props == [platform(51, 3)]
}

test "carrying a prop keeps its setting, and leaves the other props alone" {
  prop = each(platform(60, 9), trampoline(60, 9, each(rigging.Tilt.all)), hoop(60, 9, lead: 18))
  state = after([:add(:platform), :move(0, 4), :add(prop.kind), :grab_or_release, :move(3, 2)])
  expect state.routine.rig.props == [platform(57, 3), prop]
}

test "turning goes through all of a prop's settings, and back to the first" {
  (kind, settings) = each((Kind.trampoline(:level), 3), (Kind.hoop(0), 8))
  var state = after([:add(kind)])
  for turns in 1..=settings {
    state.obey(:turn)
    expect (state.selected()?.kind == kind) == (turns == settings)
  }
}

test "taking a platform away drops whoever is on it into the net" {
  var state = after([:add(:platform)])
  while state.routine.scene.activity(:pip) is not :waiting(_) { state.tick() }
  state.obey(:remove)
  for _ in 0..20 { state.tick() }
  expect state.routine.scene.activity(:pip) is :in_net(920, _)
}

test "carrying a platform drops whoever is on it, and bringing it back doesn't catch them" {
  var state = after([:add(:platform), :grab_or_release])
  while state.routine.scene.activity(:pip) is not :waiting(_) { state.tick() }
  for tick in 0..20 {
    state.obey(:move(0, if tick % 2 == 0 { -1 } else { 1 }))
    state.tick()
  }

  expect state.routine.scene.activity(:pip) is :in_net(920, _)
}

test "an edit withdraws the verdict, but a refusal or a move of the cursor doesn't" {
  var state = after([:add(:platform), :move(-34, 0), :add(:platform)])
  for _ in 0..1000 { state.tick() }
  state.obey(each(:add(:platform), :move(1, 0), :grab_or_release))
  expect state.routine.lap?.verdict() == :endless
  state.obey(:remove)
  expect state.routine.lap is none
}

test "nobody stands on thin air, whatever is edited during the act" (steps: List<(Command, u8)>) {
  var state = after([:add(:platform)])
  for (command, ticks) in steps {
    for _ in 0..ticks { state.tick() }
    state.obey(command)
    for activity in state.routine.scene.activities {
      if activity is :heading(_, stance) | :waiting(stance) {
        expect state.routine.rig.has_platform(stance.perch)
      }
    }
  }
}
