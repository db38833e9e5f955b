import ./helpers { as_filed, hoop, kept, platform, trampoline }

fn after(commands: [Command]) -> App {
  var state = App.new()
  for command in commands { state.obey(command) }
  state
}

test "a prop is added at the cursor, turned and removed" {
  expect after([:add(:hoop(0)), :turn]).routine.rig.props == [hoop(57, 3, lead: 6)]
  expect after([:add(:trampoline(:level)), :turn, :turn]).selected() == trampoline(57, 3, :leftward)
  expect after([:add(:platform), :move(4, 0), :remove]).routine.rig.props.is_empty()
}

test "a refusal says why, until the next command" {
  expect after([each(:turn, :remove, :grab_or_release)]).refusal == :prop(:nothing_there)
  expect after([:add(:platform), :turn]).refusal == :prop(:cannot_turn)
  expect after([:turn, :move(1, 0)]).refusal is none
}

test "a carried prop follows the cursor, and stops at an obstacle" {
  var state = after([:add(:platform), :move(2, 1), :grab_or_release, :move(-6, 0), :move(-1, 0)])
  expect state.refusal == :prop(:no_room) and state.routine.rig.props == [platform(51, 3)]
  state.obey(:grab_or_release)
  state.obey(:move(8, 0))
  expect state.routine.rig.props == [platform(51, 3)]
}

test "carrying a prop keeps its setting, and leaves the other props alone" {
  prop = each(platform(60, 9), trampoline(60, 9, each(rigging.Tilt.all)), hoop(60, 9, lead: 18))
  state = after([:add(:platform), :move(0, 4), :add(prop.kind), :grab_or_release, :move(3, 2)])
  expect state.routine.rig.props == [platform(57, 3), prop]
}

test "turning goes through all of a prop's settings, and back to the first" {
  (kind, settings) = each((Kind.trampoline(:level), 3), (Kind.hoop(0), 8))
  var state = after([:add(kind)])
  for turns in 1..=settings {
    state.obey(:turn)
    expect (state.selected()?.kind == kind) == (turns == settings)
  }
}

test "taking a platform away drops whoever is on it into the net" {
  var state = after([:add(:platform)])
  while state.routine.scene.activity(:pip) is not :waiting(_) { state.tick() }
  state.obey(:remove)
  for _ in 0..20 { state.tick() }
  expect state.routine.scene.activity(:pip) is :in_net(920, _)
}

test "carrying a platform drops whoever is on it, and bringing it back doesn't catch them" {
  var state = after([:add(:platform), :grab_or_release])
  while state.routine.scene.activity(:pip) is not :waiting(_) { state.tick() }
  for tick in 0..20 {
    state.obey(:move(0, if tick % 2 == 0 { -1 } else { 1 }))
    state.tick()
  }

  expect state.routine.scene.activity(:pip) is :in_net(920, _)
}

test "an edit withdraws the verdict, but a refusal or a move of the cursor doesn't" {
  var state = after([:add(:platform), :move(-34, 0), :add(:platform)])
  for _ in 0..1000 { state.tick() }
  state.obey(each(:add(:platform), :move(1, 0), :grab_or_release))
  expect state.routine.lap?.verdict() == :endless
  state.obey(:remove)
  expect state.routine.lap is none
}

test "nobody stands on thin air, whatever is edited during the act" (steps: List<(Command, u8)>) {
  var state = after([:add(:platform)])
  for (command, ticks) in steps {
    for _ in 0..ticks { state.tick() }
    state.obey(command)
    for activity in state.routine.scene.activities {
      if activity is :heading(_, stance) | :waiting(stance) {
        expect state.routine.rig.has_platform(stance.perch)
      }
    }
  }
}

fn App.run(edit self, ticks: Int) {
  for _ in 0..ticks { @tick() }
}

test "a whole carry is taken back at once, to the moment when the prop was picked up" {
  var state = after([:add(:hoop(0)), :grab_or_release])
  picked_up = state.routine.act()
  changes: List<Command> = each([:move(1, 0), :move(-1, 0)], [:turn, :move(0, 1), :turn])
  ending: List<Command> = each([], [:grab_or_release], [:remove])
  for command in changes + ending {
    state.run(7)
    state.obey(command)
  }

  state.obey(:take_back)
  expect state.routine.act() == picked_up and not state.is_carrying
  state.obey(:take_back)
  expect state.routine.act() == App.new().routine.act()
}

test "refused edits and idle carries aren't edits, and leave what there is to redo" {
  var state = after([:add(:platform), :move(0, 4), :add(:platform), :take_back, :move(0, -4)])
  idle: List<Command> = each(
    [:add(:platform)],
    [:turn],
    [:grab_or_release],
    [:grab_or_release, :move(0, -3), :grab_or_release],
  )

  for command in idle { state.obey(command) }
  state.obey(:redo)
  expect state.routine.rig.props.size == 2 and not state.is_carrying
  for _ in 0..2 { state.obey(:take_back) }
  expect state.routine.rig.props.is_empty()
}

test "an edit that was redone is taken back to the same moment as the first time" {
  var state = App.new()
  state.run(30)
  before_edit = state.routine.act()
  state.obey(:add(:platform))
  for _ in 0..2 {
    state.run(50)
    before_key = state.routine.act()
    state.obey(:take_back)
    expect state.routine.act() == before_edit
    state.run(20)
    state.obey(:redo)
    expect state.routine.act() == before_key
  }
}

test "the last 100 edits can be taken back and redone, and no more" {
  var state = after([:add(:hoop(0))]), acts = List<Act>()
  for _ in 0..120 {
    state.run(1)
    acts.push(state.routine.act())
    state.obey(:turn)
  }

  acts.push(state.routine.act())
  for index in reverse 20..120 {
    state.obey(:take_back)
    expect state.routine.act() == acts[index]
  }

  state.obey(:take_back)
  expect state.refusal == :nothing_to_take_back and state.routine.act() == acts[20]
  for index in 21..=120 {
    state.obey(:redo)
    expect state.routine.act() == acts[index]
  }

  state.obey(:redo)
  expect state.refusal == :nothing_to_redo
}

// Its verdict, which is 147 applause a second, comes on tick 528.
fn with_two_platforms(book: WorkingBook) -> App {
  var state = App.new(as_filed(book))
  for command in [Command.add(:platform), :move(-34, 0), :add(:platform)] { state.obey(command) }
  state
}

test "Best is the act on the tick of its verdict, unless an older one is at least as good" {
  older = each(0, 146, 147, 148)
  var book = WorkingBook.new()
  book.keep_as_best(kept([]).act, older)
  var state = with_two_platforms(book), fast = with_two_platforms(book)
  state.run(527)
  expect as_filed(state.book) == as_filed(book) and state.book.status is :written
  state.run(1)
  expect state.book.base.best
    == if older < 147 { Kept { act: state.routine.act(), rating: 147 } } else { kept([], older) }

  // Here the verdict comes in the middle of a frame.
  fast.run(5)
  fast.toggle_pace(:fast)
  for _ in 0..50 { fast.run_frame() }
  expect fast.book == state.book
}
