import ./helpers {
  as_filed, book_rows, first_act, hoop, lesser_act, names_in, platform, trampoline, two_platforms,
}
import ./hoops

// Runs the view with no terminal.
type Player { state: App, session: ui.Session, screen: Text = "" }

fn Player.new(size: (Int, Int) = (80, 24)) -> Player {
  var player = Player { state: App.new(), session: ui.Session.new(size) }
  player.press("")
  player
}

fn Player.press(edit self, keys: Str) {
  @session.send_keys(keys)
  frame = @session.render((edit provider) => with ui.View = edit provider { show(edit @state) })
  @screen = frame.text()
}

fn Player.watch(edit self, frames: Int) {
  for _ in 0..frames {
    @session.advance(40ms)
    @press("")
  }
}

test "the ring opens with a ladder, a seesaw and four tumblers" {
  expect Player.new().screen.contains(each("╟─╢", "▟█▙", "<•>", "╳o╳", "╟O╢", `\@/`))
}

test "the act runs by itself, and a miss leaves a mark on the net" {
  var player = Player.new()
  expect not player.screen.contains("●")
  player.watch(160)
  expect player.screen.contains("╳●╳")
}

test "keys move the cursor and place props" {
  var player = Player.new()
  player.press("pKtr\x1b[A\x1b[DKomlm")
  expect player.state.routine.rig.props
    == [platform(57, 3), trampoline(57, 7, :rightward), hoop(57, 12)]
  expect player.screen.contains("╞═»»»═╡")
}

test "each direction has an arrow, a letter and a capital that goes further" {
  (keys, right, up) = each(
    (["\x1b[D", "h", "H"], -1, 0),
    (["\x1b[C", "l", "L"], 1, 0),
    (["\x1b[A", "k", "K"], 0, 1),
    (["\x1b[B", "j", "J"], 0, -1),
  )

  (key, columns, rows) = each((keys[0], 1, 1), (keys[1], 1, 1), (keys[2], 8, 4))
  var player = Player.new()
  player.state.obey(:move(0, 6))
  player.press(key)
  expect player.state.cursor == Cell { column: 57 + right * columns, row: 9 + up * rows }
}

test "the scoreboard counts applause and falls, and the crowd reacts" {
  var player = Player.new()
  expect player.screen.contains("Applause 0 ▯▯▯▯▯▯▯▯▯▯") and player.screen.contains(".o. .o.")
  player.watch(24)
  expect player.screen.contains("Applause 20 ▮▯▯▯▯▯▯▯▯▯")
  player.watch(96)
  expect player.screen.contains("No repeat yet: 1 fall in 4.8s")
    and player.screen.contains("<o> <o>")
}

test "the applause on the screen is what the bodies and the hoop earned, across edits" {
  var player = Player.new(), earned = 0, hoops_cleared = 0
  player.press(" {first_act}")
  for tick in 0..600 {
    if tick == 400 { player.press("r") }
    before = player.state.routine.scene
    player.press(".")
    var aloft = 0, cleared = 0
    for index, activity in before.activities {
      :flying(body, _) = activity else continue
      aloft += 1
      :flying(moved, _) = player.state.routine.scene.activities[index] else continue
      cleared += player.state.routine.rig.props.count(
        prop => hoops.passage(prop, before.phase, body, moved) is :cleared
      )
    }

    hoops_cleared += cleared
    earned += aloft * (aloft + 100 * cleared)
    expect player.screen.lines()[0].contains(" Applause {earned.with_commas()} ")
  }

  expect hoops_cleared > 0 and earned > 1000
}

test "an endless routine is announced until the next edit, and its rating is kept" {
  var player = Player.new()
  player.press(two_platforms)
  player.watch(527)
  expect not player.screen.contains("ENDLESS")
  player.watch(1)
  expect player.screen.contains("ENDLESS ★  13.4s a lap, 0 hoops, 147 applause/s, never touches")
  player.press("x")
  expect not player.screen.contains("ENDLESS") and player.screen.contains("Best 147/s")
}

test "a refusal is explained" {
  var player = Player.new()
  player.press("pp")
  expect player.screen.contains("There's no room for it there.")
}

test "the cursor stays in sight on a terminal of any size" {
  var player = Player.new(each((1, 1), (30, 8), (80, 24), (200, 60)))
  player.press(each("", "HHHHHHHHHKKKKK", "LLLLJJ"))
  expect player.screen.contains("╋")
}

test "the act can be paused, stepped and sped up" {
  (keys, ticks) = each(("", 2), (" ", 0), ("  ", 2), ("...", 3), ("f", 24), ("ff", 2), ("f ", 0))
  var player = Player.new()
  player.press(keys)
  player.watch(2)
  expect player.state.routine.tally.ticks == ticks
  expect player.screen.contains("FAST") == (keys == "f")
}

test "help opens and closes, and no prop is placed behind it" {
  var player = Player.new()
  player.press("?p")
  expect player.screen.contains("aim or retime a prop")
    and player.state.routine.rig.props.is_empty()
  player.press(each("?", "\x1b"))
  expect not player.screen.contains("aim or retime a prop")
}

test "the act in README.md is endless, however slowly it's typed" {
  frames_per_key = each(0, 5, 19)
  var player = Player.new()
  for key in "{first_act}f".chars {
    player.watch(frames_per_key)
    player.press("{key}")
  }

  player.watch(200)
  expect player.screen.contains("ENDLESS")
  expect player.state.routine.lap is some(lap) and lap.hoops > 0
}

test "no sequence of keys breaks the screen" (choices: List<u8>) {
  var player = Player.new()
  for choice in choices.first_items(40) {
    events = player.session.active_events()
    player.session.send_event(events[choice % events.size])
    player.watch(1)
    if player.session.has_quit() { return }
    expect player.screen.contains("Applause") and player.screen.contains("q quit")
  }
}

// Paused on the opening scene, which is where the ticket's cases start.
fn Player.paused() -> Player {
  var player = Player.new()
  player.press(" ")
  player
}

fn Player.step(edit self, ticks: Int) {
  for _ in 1..ticks { @state.single_step() }
  @press(".")
}

// Steps until the tick on which the verdict is due.
fn Player.expect_endless(edit self, ticks: Int, rating: Int) {
  @step(ticks - 1)
  expect @screen.contains("No repeat yet")
  @step(1)
  expect @screen.contains("★ ENDLESS") and @screen.contains(" {rating} applause/s")
}

test "taking a move back restores the loop, where moving back by hand finds another" {
  var player = Player.paused()
  player.press(lesser_act)
  player.expect_endless(576, rating: 311)
  expect player.screen.contains("11.5s a lap, 9 hoops")
  player.press("mllm")
  player.step(100)
  (keys, ticks, rating) = each(("mhhm", 860, 289), ("u", 288, 311))
  player.press(keys)
  expect player.screen.contains("No repeat yet")
  player.expect_endless(ticks, rating)
}

test "taking back a removal undoes its falls, and keeps the applause, the cursor and the pace" {
  var player = Player.paused()
  player.press(first_act)
  player.expect_endless(768, rating: 406)
  expect player.screen.contains("Applause 11,583 ")
  player.press("Jjx")
  player.step(100)
  expect player.screen.contains("2 falls") and player.screen.contains("Applause 11,827 ")
  expect player.screen.contains("●")

  player.press("u")
  expect player.state.routine.scene.activity(:greta) is :heading(_, stance) | :waiting(stance)
    and stance.perch == platform(25, 3).cell
  expect not player.screen.contains("●") and player.state.history.is_empty()
  expect player.screen.contains("Applause 11,827 ") and player.screen.contains("PAUSED")
  expect player.state.cursor == Cell { column: 26, row: 3 }
  player.expect_endless(288, rating: 406)
  expect player.screen.contains("Applause 16,510 ")
}

test "u and U say when they have nothing to do" {
  var player = Player.paused()
  player.press("u")
  expect player.screen.contains("Nothing to take back.")
  player.press("ppmmu")
  expect player.state.routine.rig.props.is_empty()
  player.press("U")
  expect player.state.routine.rig.props == [platform(57, 3)]
  player.press("utU")
  expect player.screen.contains("Nothing to redo.")
  expect player.state.routine.rig.props == [trampoline(57, 3)]
}

fn Player.names(self) -> List<Text> { names_in(@state.book) }

test "an act is kept under a name, whose letters aren't commands" {
  var player = Player.paused()
  player.press(first_act)
  player.step(100)
  act = player.state.routine.act()
  player.press("s  quick fix. Us?b \r")
  expect player.names() == ["quick fix. Us?b"] and player.state.book.named[0].kept.act == act
  expect player.state.routine.act() == act and player.state.pace == :paused
  expect player.state.prompt is none and not player.session.has_quit()
}

test "a name that's refused is explained, and the prompt stays open" {
  (name, message) = each(
    ("", "can't be blank"),
    ("   ", "can't be blank"),
    ("Best", "reserved"),
    (" Last time ", "reserved"),
    ("123456789012345678901", "more than 20"),
    ("★ star", "printable ASCII"),
  )

  var player = Player.paused()
  player.press("s{name}\r")
  expect player.screen.contains(message) and player.names().is_empty()
  player.press("\x15 12345678901234567890 \r")
  expect player.names() == ["12345678901234567890"] and player.state.prompt is none
}

test "replacing a name needs a y" {
  var player = Player.paused()
  player.press("sone\rpsone \r")
  expect player.screen.contains(`Replace "one"?`)
  answer = each("y", "n", "\r", "q", "\x1b")
  player.press(answer)
  expect player.names() == ["one"] and not player.session.has_quit()
  expect player.state.book.named[0].kept.act.rig.props.is_empty() == (answer != "y")
  expect player.screen.contains("Name: one") == (answer != "y" and answer != "\x1b")
}

test "the act waits while the prompt or the book is open, and goes on after Esc" {
  var player = Player.new()
  player.press(each("sone", "b", "b.fp\rxy"))
  player.watch(10)
  expect player.state.routine.tally.ticks == 0
  player.press("\x1b")
  player.watch(2)
  expect player.state.routine.tally.ticks == 2 and player.names().is_empty()
}

test "the act waits while the help is open, and then goes on at its pace" {
  (pace_key, ticks) = each((" ", 2), ("f", 24))
  var player = Player.paused()
  player.step(135)
  player.press("{pace_key}?")
  player.watch(12 * 25)
  expect player.screen.contains("Applause 376 ") and player.screen.contains(" in 5.4s")
  player.press("\x1b")
  player.watch(2)
  expect player.state.routine.tally.ticks == 135 + ticks
}

test "after any key, the act moves just when it isn't paused and no dialog covers it" {
  key = Char(u8(each(32..127)))
  var player = Player.new()
  player.press("{key}")
  if player.session.has_quit() { return }
  is_held = player.state.pace == :paused or player.screen.contains("╭")  // a dialog's corner
  ticks = player.state.routine.tally.ticks
  player.watch(1)
  expect (player.state.routine.tally.ticks == ticks) == is_held
}

// The words on the screen's line for the book's selected entry.
fn Player.selected_entry(self) -> Text {
  book_rows(@screen).first_where(row => row.is_selected)?.words else panic("nothing is selected")
}

test "the book shows each act's name, its props, and its rating if it was endless when kept" {
  var player = Player.paused()
  player.press("sbare\rpsfirst\rHHHHpKklo")
  player.step(767)
  player.press("stoo soon\r.sjudged\rb")
  lines = [
    "Best 3 props 406 applause/s",
    "judged 3 props 406 applause/s",
    "too soon 3 props",
    "first 1 prop",
    "bare 0 props",
  ]

  for line in lines {
    expect player.selected_entry() == line
    player.press("\x1b[B")
  }

  player.press("\x1b[A")
  expect player.selected_entry() == "first 1 prop"
}

test "Enter brings an act back, which ends a carry and can be taken back" {
  var player = Player.paused()
  player.press(first_act)
  player.step(100)
  kept = player.state.routine.act()
  player.press("sone\rml")
  player.step(50)
  (given_up, applause) = (player.state.routine.act(), player.state.applause)
  player.press("b\r")
  expect player.state.routine.act() == kept and player.state.applause == applause
  expect player.state.listing is none and not player.state.is_carrying
  expect player.state.history.is_empty() and player.state.pace == :paused
  player.press("u")
  expect player.state.routine.act() == given_up
  player.press("b\rU")
  expect player.screen.contains("Nothing to redo.")
}

test "x and then y deletes a named act, and nothing else does" {
  var player = Player.paused()
  player.press("sone\rstwo\rb\x1b[B")
  keys = each("xy", "y", "xny", "x,y", "x\ry", "x\x1b[Ay", "x\x1b by", "xxy")
  for burst in keys.split(' ') { player.press(burst) }
  expect player.names().join(" ") == if keys == "xy" { "two" } else { "two one" }
  expect player.selected_entry()
    == if keys is "xy" | "x\x1b by" { "two 0 props" } else { "one 0 props" }
}

test "Best can't be deleted" {
  var player = Player.paused()
  player.press(two_platforms)
  player.step(528)
  player.press("bxy")
  expect player.names() == ["Best"]
}

test "a full book refuses a new name but replaces an old one, and its last entry can be read" {
  var player = Player.paused()
  player.press(two_platforms)
  player.step(528)
  for number in 1..=31 { player.press("sa very long name {number.zero_pad(3)}\r") }
  expect player.screen.contains("The book is full.") and player.state.book.named.size == 30
  player.press("\x1b")
  player.press("sa very long name 007\ry")
  expect player.names()[1] == "a very long name 007" and player.state.book.named.size == 30
  player.press("b" + "\x1b[B".repeat(30))
  expect player.selected_entry() == "a very long name 001 2 props 147 applause/s"
  expect player.screen.contains("Best 147/s") and player.screen.contains("q quit")
}

test "the help and the key line give the keys for taking back and for the book" {
  var player = Player.new()
  expect player.screen.lines()[23].contains(each("u undo", "s keep", "b book", "q quit"))
  player.press("?")
  for line in help.lines() { expect player.screen.contains(line) }
}

const at_limit = "Can't step back any further."

fn Player.step_back(edit self, ticks: Int) {
  for _ in 1..ticks { @state.step_back() }
  @press(",")
}

test "stepping back shows the moment before a miss, and stepping on shows the miss again" {
  var player = Player.paused()
  player.step(110)
  before_miss = copy player.screen
  player.step(25)
  after_miss = copy player.screen
  expect after_miss.contains("Applause 376 ") and after_miss.contains("●")

  player.step_back(25)
  expect player.screen.contains("Applause 271 ") and not player.screen.contains("●")
  expect player.state.routine.scene.activity(:pip) is :flying(body, _)
    and ring.net_height < body.at.y < ring.net_height + 2 * ring.cell_height
  expect player.screen == before_miss
  player.step(25)
  expect player.screen == after_miss
}

test "a platform that's added after stepping back catches whoever had missed" {
  var player = Player.paused()
  player.step(135)
  player.step_back(35)
  expect player.screen.contains("Applause 181 ")
  player.press("p")
  player.step(12)
  expect player.state.routine.scene.activity(:pip) is :heading(_, stance) | :waiting(stance)
    and stance.perch == platform(57, 3).cell
  expect player.screen.contains("Applause 264 ") and player.screen.contains("0 falls")
}

test "stepping back reaches 250 ticks behind the furthest tick played" {
  var player = Player.paused()
  player.press(first_act)
  player.step(400)
  expect player.screen.contains("Applause 5,217 ")
  player.press(each("", ",,,..."))
  player.step_back(250)
  expect player.screen.contains("Applause 1,713 ") and not player.screen.contains(at_limit)
  player.press(each(",", "..,,,"))
  expect player.screen.contains("Applause 1,713 ") and player.screen.contains(at_limit)
}

test "stepping back stops at the start of the run, and at the latest edit" {
  var player = Player.paused()
  player.press(",")
  expect player.screen.contains(at_limit)
  player.step(1)
  expect not player.screen.contains(at_limit)
  player.step(29)
  expect player.screen.contains("Applause 26 ")
  player.press("p")
  player.step(10)
  expect player.screen.contains("Applause 36 ")
  player.step_back(10)
  expect player.screen.contains("Applause 26 ") and not player.screen.contains(at_limit)
  player.press(",")
  expect player.screen.contains("Applause 26 ") and player.screen.contains(at_limit)
  expect player.state.routine.rig.props == [platform(57, 3)]
  player.press("u")
  expect player.state.routine.rig.props.is_empty()
}

test "stepping back leaves U its work" {
  var player = Player.paused()
  player.press("pu.....,,U")
  expect player.state.routine.rig.props == [platform(57, 3)]
}

test "a comma pauses at any pace, one tick earlier, and the act goes on from there" {
  (pace_key, ticks) = each(("", 3), ("f", 36))
  var player = Player.new()
  player.press(pace_key)
  player.watch(3)
  player.press(",")
  player.watch(3)
  expect player.screen.contains("PAUSED") and player.state.routine.tally.ticks == ticks - 1
  (key, more) = each((".", 1), (" ", 2), ("f", 24))
  player.press(key)
  player.watch(2)
  expect player.state.routine.tally.ticks == ticks - 1 + more
}

test "a comma is part of a name, and does nothing in the book or the help" {
  var player = Player.paused()
  player.press("...sup, up\r")
  expect player.names() == ["up, up"] and player.state.routine.tally.ticks == 3
  player.press(each(" ?", " b"))
  shown = copy player.screen
  player.press(",")
  expect player.screen == shown and player.state.routine.tally.ticks == 3
  expect player.state.pace == :normal
}

test "the help gives the comma, and fits the screen" {
  var player = Player.new()
  player.press("?")
  expect player.screen.contains(",      step back by one tick")
  expect player.screen.lines()[0].contains("Applause")
    and player.screen.lines()[23].contains("q quit")
}

test "stepping back past a verdict withdraws it until its tick, and leaves Best alone" {
  var player = Player.paused()
  player.press(first_act)
  player.expect_endless(768, rating: 406)
  player.state.note_write(as_filed(player.state.book))
  book = copy player.state.book
  player.step(10)
  player.step_back(10)
  expect player.screen.contains("★ ENDLESS")
  player.step_back(100)
  expect player.screen.contains("No repeat yet") and player.screen.contains("Best 406/s")
  player.expect_endless(100, rating: 406)
  expect player.state.book == book and not player.state.is_write_due
  player.press(",searly\r")
  expect player.state.book.named[0].kept.rating is none
}

test "a refused step back pauses, changes nothing else, and is said until something happens" {
  var player = Player.new()
  player.press("...{each("p", "pu", "puU", "pmlm", "or", "px", "sone\rb\r")}")
  paused = player.screen.lines().map(line => copy line)
  player.press(" ,")
  for row, line in player.screen.lines() {
    expect if row == 22 { line.contains(at_limit) } else { line == paused[row] }
  }

  player.watch(2)
  expect player.screen.contains(at_limit)
  player.press(each("l", " ", "f"))
  player.watch(1)
  expect not player.screen.contains(at_limit)
}

test "another refusal outlasts a tick, but not a step back" {
  var player = Player.paused()
  player.press("x.")
  expect player.screen.contains("None of your props")
  player.press(",")
  expect not player.screen.contains("None of your props")
}

test "stepping back goes past a pickup, and leaves the cursor and the carry as they are" {
  var player = Player.paused()
  player.press("p.....lpm")
  picked_up = player.state.routine.act()
  player.press(",,,")
  expect player.state.routine.tally.ticks == 2 and player.state.is_carrying
  expect player.state.cursor == platform(57, 3).cell
  player.press("l")
  expect player.state.routine.rig.props == [platform(58, 3)]
    and player.state.routine.scene.phase == 2
  player.press("u")
  expect player.state.routine.act() == picked_up
}

type Move = forward(u8) | back(u8) | turn_hoop | take_back
type Moves = List<Move> where it.size <= 8

// Plays the act in README.md, and then a tick for each none, without ever stepping back.
fn played_straight(script: [Command?]) -> App {
  var player = Player.paused()
  player.press(first_act)
  for entry in script {
    if entry is some(command) { player.state.obey(command) } else { player.state.single_step() }
  }

  player.state
}

// With its colors. The hint's line is left out, since it has the messages and Best.
fn expect_same_page(state: App, other: App) {
  (shown, expected) = (draw_page(state).runs(), draw_page(other).runs())
  expect shown[..22] == expected[..22]
}

test "the page is that of a run that never played the ticks that were stepped back" (moves: Moves) {
  // These come first, so that arcs have faded and the verdict is within reach.
  var script = List<Command?>.filled(700, none), state = played_straight(script)
  var furthest = 700, latest_edit = 0
  for move in moves {
    match move {
      :forward(ticks) => for _ in 0..ticks {
        state.single_step()
        script.push(none)
        furthest = max(furthest, script.size)
      }
      :back(ticks) => for _ in 0..ticks {
        state.step_back()
        is_refused = script.size == max(furthest - 250, latest_edit)
        expect (state.refusal == :cannot_step_back) == is_refused
        if not is_refused { script.pop() }
      }
      :turn_hoop | :take_back => {
        command: Command = if move is :turn_hoop { :turn } else { :take_back }
        state.obey(command)
        if state.refusal is none {
          script.push(command)
          (furthest, latest_edit) = (script.size, script.size)
        }
      }
    }
  }

  straight = played_straight(script)
  expect_same_page(state, straight)
  expect state.routine.act() == straight.routine.act() and state.edits == straight.edits
}

test "every page comes back on the way to the limit, with the arcs and marks that had faded" {
  var state = App.new(), earlier = List<App>()
  state.toggle_pace(:paused)
  for tick in 0..600 {
    if tick == 300 { state.obey(:add(:platform)) }
    if tick >= 350 { earlier.push(state) }
    state.single_step()
  }

  for then in reverse earlier {
    state.step_back()
    expect_same_page(state, then)
  }
}
