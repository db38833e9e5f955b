// Ways to drive the real main on a simulated machine, inside `scenarios.run`.
import tasks
import extra/tui
import server/scenarios { HostProcess, becomes_true, read_file_bytes, start_command }
import ./helpers { book_in, book_rows, names_in }

pub fn screen(run: HostProcess) -> Text {
  var pane = tui.Pane.new(80, 24, 0)
  _ = pane.push(run.terminal_output().bytes)
  pane.frame(0).text()
}

// Types the keys, and waits for the screen to show the text.
pub fn press(run: HostProcess, keys: Str, expected: Str) {
  run.type_text(keys)
  _ = tasks.sleep(20ms)  // That's usually enough, and saves drawing the frames of a longer wait.
  expect becomes_true(1s, () => screen(run).contains(expected))
}

// Types the keys, and waits until the program has dealt with them, including any write. They may
// leave no mark on the screen, so they're followed by a U, which only puts up a refusal. The keys
// have to close any dialog, and leave nothing to redo.
pub fn press_and_wait(run: HostProcess, keys: Str) { press(run, "{keys}U", "Nothing to redo.") }

// Presses Esc by itself.
pub fn escape(run: HostProcess) {
  run.type_text("\x1b")
  _ = tasks.sleep(100ms)
}

// A new run, paused on the opening scene.
pub fn start(arguments: Str = "") -> HostProcess {
  run = start_command(arguments, has_terminal: true)
  press(run, " ", "PAUSED")
  expect screen(run).contains("0 falls in 0.0s")
  run
}

pub fn quit(run: HostProcess) {
  run.type_text("q")
  expect run.wait_for_exit(1s) == 0
}

pub fn steps(count: Size) -> Text { ".".repeat(count) }

// Opens the book, and returns the lines that it lists, with single spaces.
pub fn open_book(run: HostProcess) -> List<Text> {
  press(run, "b", "The book of acts")
  book_rows(screen(run)).map(row => copy row.words)
}

// What a new run's book lists.
pub fn listed(arguments: Str = "") -> List<Text> {
  run = start(arguments)
  lines = open_book(run)
  quit(run)
  lines
}

// The file has to hold a whole book. Reading it here is quicker than another run.
pub fn names_in_file() -> Text {
  names_in(book_in(read_file_bytes("tumble.book") else panic("there's no file"))).join(", ")
}
