// Types into the built program, PROGRAM, on a terminal of its own, and checks what it draws.
import error
import exec
import io
import net
import settings
import tasks
import extra/tui

// The keys for README.md's first act.
const first_act = "pHHHHpKklo"

// Plays the program's output on `screen`, which is a terminal emulator, until that shows `text`.
fn wait_for(terminal: net.Conn, edit screen: tui.Pane, text: Str) {
  // The act never stops drawing, so a limit on each read isn't enough.
  start = Clock.monotonic()
  while not screen.frame(0).text().contains(text) {
    if Clock.monotonic() - start > 45s { panic("it still hasn't shown {text}") }
    output = tasks.limit_waits(10s, () => terminal.next()) catch _ { none }
    _ = screen.push(output else panic("it didn't show {text}, but {screen.frame(0).text()}"))
  }
}

// Starts the program, and has `play` type into it.
fn start(
  play: fn(net.Conn, edit tui.Pane) fails error.Error | io.Error | exec.RunError,
) -> exec.Child {
  program = settings.program("PROGRAM") else panic("PROGRAM isn't set")
  options = exec.Start {
    input: :terminal,
    output: :terminal,
    rows: 24,
    columns: 80,
    input_permit: exec.any_input(),
  }

  :started(child) = exec.start(program, options) else panic("it didn't start")
  terminal = Exec.stream(child, :input) else panic("it has no terminal")
  var screen = tui.Pane.new(80, 24, 0)
  wait_for(terminal, edit screen, "╟─╢")

  play(terminal, edit screen)
  child
}

// Starts the program, has `play` type into it, and then quits.
fn run(play: fn(net.Conn, edit tui.Pane) fails error.Error | io.Error | exec.RunError) {
  child = start((terminal, edit screen) => {
    play(terminal, edit screen)
    terminal.add("q".bytes)

    // Read to the end, since it can't end while the terminal's buffer is full.
    while tasks.limit_waits(10s, () => terminal.next()) is not none {}
  })

  if not exec.wait_for_end(child) is :exited(0) { panic("it didn't end cleanly") }
}

fn fill_the_book(terminal: net.Conn, edit screen: tui.Pane) {
  terminal.add("{first_act}f".bytes)
  wait_for(terminal, edit screen, "ENDLESS")

  // The heaviest act: a hoop everywhere that one fits, still in fast forward.
  terminal.add("JJ".bytes)
  for _ in 0..17 {
    // Nothing is drawn while keys are waiting, so let it catch up after each row. The U only puts
    // up a refusal to wait for.
    terminal.add("{"H".repeat(10)}{"ol".repeat(80)}U".bytes)
    wait_for(terminal, edit screen, "Nothing to redo.")
    terminal.add("k?".bytes)
    wait_for(terminal, edit screen, "aim or retime")
    terminal.add("?".bytes)
  }

  terminal.add("x".bytes)
  wait_for(terminal, edit screen, "None of your props")
  terminal.add(" ".bytes)
  wait_for(terminal, edit screen, "PAUSED")

  // The furthest that it can be stepped back.
  terminal.add("{".".repeat(600)}{",".repeat(251)}".bytes)
  wait_for(terminal, edit screen, "Can't step back any further.")

  // The largest book, and the most edits to take back, all of that act.
  for number in 1..=30 { terminal.add("sheavy {number}\r".bytes) }
  terminal.add("b{"\x1b[B".repeat(30)}".bytes)
  wait_for(terminal, edit screen, "› heavy 1 ")
  terminal.add("\r{"b\r".repeat(100)}{"u".repeat(101)}".bytes)
  wait_for(terminal, edit screen, "Nothing to take back.")
}

fn bring_back_best(terminal: net.Conn, edit screen: tui.Pane) {
  terminal.add("b".bytes)
  wait_for(terminal, edit screen, "heavy 30")
  terminal.add("\rf".bytes)
  wait_for(terminal, edit screen, "ENDLESS")
}

fn expect_last_time(props: Str) {
  run((terminal, edit screen) => {
    terminal.add("b".bytes)
    wait_for(terminal, edit screen, "{"Last time".pad_end(22)}{props}")
  })
}

fn close_the_terminal() {
  child = start((terminal, edit screen) => {
    terminal.add("pshalf".bytes)
    wait_for(terminal, edit screen, "Name: half")
    Net.close(terminal)
  })

  if not exec.wait_for_end(child) is :killed(1) { panic("it didn't end by SIGHUP") }
  expect_last_time("1 prop")
}

// Nobody reads the terminal, as when a connection has stalled, so its buffer fills.
fn stop_on_a_frozen_terminal() {
  child = start((terminal, edit screen) => {
    terminal.add("pKof".bytes)
    wait_for(terminal, edit screen, "FAST")
  })

  _ = tasks.sleep(3s)
  if not exec.stop(child, :term, 30s) is :killed(15) { panic("it didn't end by SIGTERM") }
  expect_last_time("2 props")
}

fn put_a_pipe_in_place_of_the_book() {
  run((terminal, edit screen) => {
    io.remove("tumble.book")
    _ = exec.output("mkfifo tumble.book")
    terminal.add("sheavy 1\ry".bytes)
    wait_for(terminal, edit screen, "The book couldn't be written: it's a pipe")
    io.remove("tumble.book")
  })
}

fn main() {
  run(fill_the_book)
  run(bring_back_best)
  close_the_terminal()
  stop_on_a_frozen_terminal()
  put_a_pipe_in_place_of_the_book()
}
