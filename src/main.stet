// The Perpetual Tumbling Act
//
// Runs the act on the terminal until the player quits.
import cli
import io
import screen_io { ScreenIo }
import tasks
import terminal
import extra/term_ui as ui
import ./app { App }
import ./book { Book }
import ./book_file
import ./view

// Build a circus act that keeps itself going. Press ? in the ring for the keys.
data Options {
  book: cli.File?,  // keep the book of acts in FILE, and not in ./tumble.book
}

Options is cli.Cli { book as "--book FILE" }

claim never uses files except [book_file.load, book_file.save]

// How long the program has to finish after a signal such as SIGTERM.
const time_to_stop = 5s

// If the file has gone or can't be read, this copy goes on with its own book until it next writes.
fn take_in_file(path: Path, edit app: App) {
  // A panic here would undo the key that opened the prompt, and the name would run as commands.
  found = tasks.isolated(() => book_file.load(path)) catch _ { return }
  if found is some(filed) { app.take_in(filed) }
}

fn write_book_if_due(path: Path, edit app: App) {
  claim book_file.save.calls.size == if old app.is_write_due { 1 } else { 0 }
  claim before book_file.save(_, written) { written == old app.book }

  if not app.is_write_due { return }

  // A signal doesn't cut the write short.
  written = as_cleanup(() => book_file.save(path, app.book)) catch failure {
    return app.note_failed_write(failure)
  }

  app.note_write(written)
}

fn close_book(path: Path, edit app: App) {
  // Whatever is unwritten gets a last try, and a failure that's left is that try's.
  claim if old app.is_write_due or old app.write_failure is not none { book_file.save called }
  claim every book_file.save(_, _) failed failure { app.write_failure == failure }
  claim app.write_failure is none or book_file.save failed _

  take_in_file(path, edit app)  // Another copy may have changed Last time.
  app.keep_last_time()
  app.retry_failed_write()
  write_book_if_due(path, edit app)
}

// Takes over the terminal, runs the view until it ends, and then puts the terminal back.
fn run_on_screen(path: Path, edit app: App) -> ui.Ending {
  // However the run ends, the act is kept.
  claim after ui.run returned _ { App.keep_last_time called }

  (ending, received) = terminal.full_screen(time_to_stop, screen => with ScreenIo = screen.io() {
    outcome = ui.run(
      edit app,
      ui.Options { uses_mouse: false },
      (edit draft, edit provider) => with ui.View = edit provider {
        was_using_book = draft.is_using_book()
        view.show(edit draft)
        if draft.is_using_book() and not was_using_book { take_in_file(path, edit draft) }
        write_book_if_due(path, edit draft)
      },
    )

    // Signals are only caught in here, and putting a closed terminal back could fail.
    as_cleanup(() => close_book(path, edit app))
    outcome
  })

  // If a signal stopped the program, it exits by that signal once main has returned.
  if received is some(signal) { Signals.exit_with_signal(signal) }
  ending
}

pub fn main() -> u8 {
  options = cli.read<Options>("tumble") catch e { return cli.report(e) }
  path: Path = if options.book is some(file) { file.path() } else { "tumble.book" }
  filed = book_file.load(path) catch e {
    problem = match e {
      io.Error(failure) => "can't be read: {failure.reason}"
      book_file.Damaged(_) => "is damaged, or holds an act that the rules forbid"
    }

    io.print_error("tumble: {path.display()} {problem}")
    return 1
  }

  var app = App.new(filed else Book.new())
  ending = run_on_screen(path, edit app) catch e {
    return io.report(1, "tumble: can't use the terminal: {e}")
  }

  if app.write_failure is some(reason) {
    io.print_error("tumble: the book couldn't be written to {path.display()}: {reason}")
  }

  match ending {
    :quit => if app.write_failure is none { 0 } else { 1 }
    :interrupted => 130  // as a shell reports Ctrl-C
  }
}
