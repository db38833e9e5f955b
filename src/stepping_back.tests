// Stepping back, as the player sees it. routine.tests has what it does to the judge.
import ./app { App, Command }
import ./helpers { as_filed, first_act, platform }
import ./player_helpers { Player }
import ./ring
import ./view { draw_page }

const at_limit = "Can't step back any further."

// What a step back does

test "stepping back shows the moment before a miss, and stepping on shows the miss again" {
  var player = Player.paused()
  player.step(110)
  before_miss = copy player.screen
  player.step(25)
  after_miss = copy player.screen
  expect after_miss.contains("Applause 376 ") and after_miss.contains("●")

  player.step_back(25)
  expect player.screen.contains("Applause 271 ") and not player.screen.contains("●")
  expect player.state.routine.scene.activity(:pip) is :flying(body, _)
    and ring.net_height < body.at.y < ring.net_height + 2 * ring.cell_height
  expect player.screen == before_miss
  player.step(25)
  expect player.screen == after_miss
}

test "a platform that's added after stepping back catches whoever had missed" {
  var player = Player.paused()
  player.step(135)
  player.step_back(35)
  expect player.screen.contains("Applause 181 ")
  player.press("p")
  player.step(12)
  expect player.state.routine.scene.activity(:pip) is :heading(_, stance) | :waiting(stance)
    and stance.perch == platform(57, 3).cell
  expect player.screen.contains("Applause 264 ") and player.screen.contains("0 falls")
}

test "a comma pauses at any pace, one tick earlier, and the act goes on from there" {
  (pace_key, ticks) = each(("", 3), ("f", 36))
  var player = Player.new()
  player.press(pace_key)
  player.watch(3)
  player.press(",")
  player.watch(3)
  expect player.screen.contains("PAUSED") and player.state.routine.tally.ticks == ticks - 1
  (key, more) = each((".", 1), (" ", 2), ("f", 24))
  player.press(key)
  player.watch(2)
  expect player.state.routine.tally.ticks == ticks - 1 + more
}

test "stepping back past a verdict withdraws it until its tick, and leaves Best alone" {
  var player = Player.paused()
  player.press(first_act)
  player.expect_endless(768, rating: 406)
  player.state.note_write(as_filed(player.state.book))
  book = copy player.state.book
  player.step(10)
  player.step_back(10)
  expect player.screen.contains("★ ENDLESS")
  player.step_back(100)
  expect player.screen.contains("No repeat yet") and player.screen.contains("Best 406/s")
  player.expect_endless(100, rating: 406)
  expect player.state.book == book and book.status is :written
  player.press(",searly\r")
  expect as_filed(player.state.book).named[0].kept.rating is none
}

test "stepping back leaves U its work" {
  var player = Player.paused()
  player.press("pu.....,,U")
  expect player.state.routine.rig.props == [platform(57, 3)]
}

test "stepping back goes past a pickup, and leaves the cursor and the carry as they are" {
  var player = Player.paused()
  player.press("p.....lpm")
  picked_up = player.state.routine.act()
  player.press(",,,")
  expect player.state.routine.tally.ticks == 2 and player.state.is_carrying
  expect player.state.cursor == platform(57, 3).cell
  player.press("l")
  expect player.state.routine.rig.props == [platform(58, 3)]
    and player.state.routine.scene.phase == 2
  player.press("u")
  expect player.state.routine.act() == picked_up
}

test "another refusal outlasts a tick, but not a step back" {
  var player = Player.paused()
  player.press("x.")
  expect player.screen.contains("None of your props")
  player.press(",")
  expect not player.screen.contains("None of your props")
}

// How far it goes

test "stepping back reaches 250 ticks behind the furthest tick played" {
  var player = Player.paused()
  player.press(first_act)
  player.step(400)
  expect player.screen.contains("Applause 5,217 ")
  player.press(each("", ",,,..."))
  player.step_back(250)
  expect player.screen.contains("Applause 1,713 ") and not player.screen.contains(at_limit)
  player.press(each(",", "..,,,"))
  expect player.screen.contains("Applause 1,713 ") and player.screen.contains(at_limit)
}

test "stepping back stops at the start of the run, and at the latest edit" {
  var player = Player.paused()
  player.press(",")
  expect player.screen.contains(at_limit)
  player.step(1)
  expect not player.screen.contains(at_limit)
  player.step(29)
  expect player.screen.contains("Applause 26 ")
  player.press("p")
  player.step(10)
  expect player.screen.contains("Applause 36 ")
  player.step_back(10)
  expect player.screen.contains("Applause 26 ") and not player.screen.contains(at_limit)
  player.press(",")
  expect player.screen.contains("Applause 26 ") and player.screen.contains(at_limit)
  expect player.state.routine.rig.props == [platform(57, 3)]
  player.press("u")
  expect player.state.routine.rig.props.is_empty()
}

test "a refused step back pauses, changes nothing else, and is said until something happens" {
  var player = Player.new()
  player.press("...{each("p", "pu", "puU", "pmlm", "or", "px", "sone\rb\r")}")
  paused = player.screen.lines().map(line => copy line)
  player.press(" ,")
  for row, line in player.screen.lines() {
    expect if row == 22 { line.contains(at_limit) } else { line == paused[row] }
  }

  player.watch(2)
  expect player.screen.contains(at_limit)
  player.press(each("l", " ", "f"))
  player.watch(1)
  expect not player.screen.contains(at_limit)
}

// Whole pages, compared with those of a run that never stepped back

// With its colors. The hint's line is left out, since it has the messages and Best.
fn expect_same_page(state: App, other: App) {
  (shown, expected) = (draw_page(state).runs(), draw_page(other).runs())
  expect shown[..22] == expected[..22]
}

test "every page comes back on the way to the limit, with the arcs and marks that had faded" {
  var state = App.new(), earlier = List<App>()
  state.toggle_pace(:paused)
  for tick in 0..600 {
    if tick == 300 { state.obey(:add(:platform)) }
    if tick >= 350 { earlier.push(state) }
    state.single_step()
  }

  for then in reverse earlier {
    state.step_back()
    expect_same_page(state, then)
  }
}

type Move = forward(u8) | back(u8) | turn_hoop | take_back
type Moves = List<Move> where it.size <= 8

// Plays the act in README.md, and then a tick for each none, without ever stepping back.
fn played_straight(script: [Command?]) -> App {
  var player = Player.paused()
  player.press(first_act)
  for entry in script {
    if entry is some(command) { player.state.obey(command) } else { player.state.single_step() }
  }

  player.state
}

test "the page is that of a run that never played the ticks that were stepped back" (moves: Moves) {
  // These come first, so that arcs have faded and the verdict is within reach.
  var script = List<Command?>.filled(700, none), state = played_straight(script)
  var furthest = 700, latest_edit = 0
  for move in moves {
    match move {
      :forward(ticks) => for _ in 0..ticks {
        state.single_step()
        script.push(none)
        furthest = max(furthest, script.size)
      }
      :back(ticks) => for _ in 0..ticks {
        state.step_back()
        is_refused = script.size == max(furthest - 250, latest_edit)
        expect (state.refusal == :cannot_step_back) == is_refused
        if not is_refused { script.pop() }
      }
      :turn_hoop | :take_back => {
        command: Command = if move is :turn_hoop { :turn } else { :take_back }
        state.obey(command)
        if state.refusal is none {
          script.push(command)
          (furthest, latest_edit) = (script.size, script.size)
        }
      }
    }
  }

  straight = played_straight(script)
  expect_same_page(state, straight)
  expect state.routine.act() == straight.routine.act() and state.edits == straight.edits
}
