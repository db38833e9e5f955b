import ./book { WorkingBook }
import ./helpers { as_filed, book_rows, first_act, kept, platform, two_platforms }
import ./player_helpers { Player }

// What's inside the frame of the dialog that's open, if there is one.
fn Player.dialog_lines(self) -> List<Text> {
  @screen.lines().filter_map(line => {
    [_, inside, _] = line.split_text("│").list() else return none
    copy inside.trim()
  })
}

// Every dialog

test "after any key, the act moves just when it isn't paused and no dialog covers it" {
  key = Char(u8(each(32..127)))
  var player = Player.new()
  player.press("{key}")
  if player.session.has_quit() { return }
  is_held = player.state.pace == :paused or player.screen.contains("╭")  // a dialog's corner
  ticks = player.state.routine.tally.ticks
  player.watch(1)
  expect (player.state.routine.tally.ticks == ticks) == is_held
}

test "the act waits while the prompt or the book is open, and goes on after Esc" {
  var player = Player.new()
  player.press(each("sone", "b", "b.fp\rxy"))
  player.watch(10)
  expect player.state.routine.tally.ticks == 0
  player.press("\x1b")
  player.watch(2)
  expect player.state.routine.tally.ticks == 2 and player.names().is_empty()
}

test "a comma is part of a name, and does nothing in the book or the help" {
  var player = Player.paused()
  player.press("...sup, up\r")
  expect player.names() == ["up, up"] and player.state.routine.tally.ticks == 3
  player.press(each(" ?", " b"))
  shown = copy player.screen
  player.press(",")
  expect player.screen == shown and player.state.routine.tally.ticks == 3
  expect player.state.pace == :normal
}

test "no key in one dialog opens another, and Last time can't be deleted" {
  var book = WorkingBook.new(), player = Player.paused()
  book.keep_as_last_time(kept([platform(57, 3)]))
  player.state.take_in(as_filed(book))
  player.press("sone\rb")
  expect player.selected_entry() == "Last time 1 prop"
  expect player.dialog_lines().last() == "↑↓ choose  Enter bring back  Esc close"
  listing = copy player.screen
  player.press("xy?s")
  expect player.screen == listing and player.names() == ["Last time", "one"]
  player.press("\x1b[B")
  expect player.dialog_lines().last() == "↑↓ choose  Enter bring back  Esc close  x delete"
  player.press("\x1b")
  expect player.dialog_lines().is_empty()

  player.press("?sb")
  expect player.dialog_lines() == help.lines().map(line => copy line)
  player.press("\x1b")
  expect player.dialog_lines().is_empty()
}

// The name prompt

test "an act is kept under a name, whose letters aren't commands" {
  var player = Player.paused()
  player.press(first_act)
  player.step(100)
  act = player.state.routine.act()
  player.press("s  quick fix. Us?b \r")
  expect player.names() == ["quick fix. Us?b"]
    and as_filed(player.state.book).named[0].kept.act == act
  expect player.state.routine.act() == act and player.state.pace == :paused
  expect player.dialog is none and not player.session.has_quit()
}

test "a name that's refused is explained, and the prompt stays open" {
  (name, message) = each(
    ("", "can't be blank"),
    ("   ", "can't be blank"),
    ("Best", "reserved"),
    (" Last time ", "reserved"),
    ("123456789012345678901", "more than 20"),
    ("★ star", "printable ASCII"),
  )

  var player = Player.paused()
  player.press("s{name}\r")
  expect player.screen.contains(message) and player.names().is_empty()
  player.press("\x15 12345678901234567890 \r")
  expect player.names() == ["12345678901234567890"] and player.dialog is none
}

test "replacing a name needs a y" {
  var player = Player.paused()
  player.press("sone\rpsone \r")
  expect player.screen.contains(`Replace "one"?`)
  answer = each("y", "n", "\r", "q", "\x1b")
  player.press(answer)
  expect player.names() == ["one"] and not player.session.has_quit()
  expect as_filed(player.state.book).named[0].kept.act.rig.props.is_empty() == (answer != "y")
  expect player.screen.contains("Name: one") == (answer != "y" and answer != "\x1b")
}

// The book

// The words on the screen's line for the book's selected entry.
fn Player.selected_entry(self) -> Text {
  book_rows(@screen).first_where(row => row.is_selected)?.words else panic("nothing is selected")
}

test "the book shows each act's name, its props, and its rating if it was endless when kept" {
  var player = Player.paused()
  player.press("sbare\rpsfirst\rHHHHpKklo")
  player.step(767)
  player.press("stoo soon\r.sjudged\rb")
  lines = [
    "Best 3 props 406 applause/s",
    "judged 3 props 406 applause/s",
    "too soon 3 props",
    "first 1 prop",
    "bare 0 props",
  ]

  for line in lines {
    expect player.selected_entry() == line
    player.press("\x1b[B")
  }

  player.press("\x1b[A")
  expect player.selected_entry() == "first 1 prop"
}

test "Enter brings an act back, which ends a carry and can be taken back" {
  var player = Player.paused()
  player.press(first_act)
  player.step(100)
  kept = player.state.routine.act()
  player.press("sone\rml")
  player.step(50)
  (given_up, applause) = (player.state.routine.act(), player.state.applause)
  player.press("b\r")
  expect player.state.routine.act() == kept and player.state.applause == applause
  expect player.dialog is none and not player.state.is_carrying
  expect player.state.routine.past.is_empty() and player.state.pace == :paused
  player.press("u")
  expect player.state.routine.act() == given_up
  player.press("b\rU")
  expect player.screen.contains("Nothing to redo.")
}

test "x and then y deletes a named act, and nothing else does" {
  var player = Player.paused()
  player.press("sone\rstwo\rb\x1b[B")
  keys = each("xy", "y", "xny", "x,y", "x\ry", "x\x1b[Ay", "x\x1b by", "xxy")
  for burst in keys.split(' ') { player.press(burst) }
  expect player.names().join(" ") == if keys == "xy" { "two" } else { "two one" }
  expect player.selected_entry()
    == if keys is "xy" | "x\x1b by" { "two 0 props" } else { "one 0 props" }
}

test "Best can't be deleted" {
  var player = Player.paused()
  player.press(two_platforms)
  player.step(528)
  player.press("bxy")
  expect player.names() == ["Best"]
}

test "a full book refuses a new name but replaces an old one, and its last entry can be read" {
  var player = Player.paused()
  player.press(two_platforms)
  player.step(528)
  for number in 1..=31 { player.press("sa very long name {number.zero_pad(3)}\r") }
  expect player.screen.contains("The book is full.")
    and as_filed(player.state.book).named.size == 30
  player.press("\x1b")
  player.press("sa very long name 007\ry")
  expect player.names()[1] == "a very long name 007"
    and as_filed(player.state.book).named.size == 30
  player.press("b" + "\x1b[B".repeat(30))
  expect player.selected_entry() == "a very long name 001 2 props 147 applause/s"
  expect player.screen.contains("Best 147/s") and player.screen.contains("q quit")
}

// The help

test "help opens and closes, and no prop is placed behind it" {
  var player = Player.new()
  player.press("?p")
  expect player.screen.contains("aim or retime a prop")
    and player.state.routine.rig.props.is_empty()
  player.press(each("?", "\x1b"))
  expect not player.screen.contains("aim or retime a prop")
}

test "the act waits while the help is open, and then goes on at its pace" {
  (pace_key, ticks) = each((" ", 2), ("f", 24))
  var player = Player.paused()
  player.step(135)
  player.press("{pace_key}?")
  player.watch(12 * 25)
  expect player.screen.contains("Applause 376 ") and player.screen.contains(" in 5.4s")
  player.press("\x1b")
  player.watch(2)
  expect player.state.routine.tally.ticks == 135 + ticks
}

test "the help gives the comma, and fits the screen" {
  var player = Player.new()
  player.press("?")
  expect player.screen.contains(",      step back by one tick")
  expect player.screen.lines()[0].contains("Applause")
    and player.screen.lines()[23].contains("q quit")
}

test "the help and the key line give the keys for taking back and for the book" {
  var player = Player.new()
  expect player.screen.lines()[23].contains(each("u undo", "s keep", "b book", "q quit"))
  player.press("?")
  for line in help.lines() { expect player.screen.contains(line) }
}
