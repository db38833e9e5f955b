// The Perpetual Tumbling Act
//
// Runs the act on the terminal until the player quits.
import cli
import io
import screen_io { ScreenIo }
import tasks
import terminal
import extra/term_ui as ui
import ./app { App }
import ./book_file { WriteFailure }
import ./book_sync { Closing, LatestClosing, after_event, close_book, load_book, refresh_book }
import ./dialogs { Dialog }
import ./view

// Build a circus act that keeps itself going. Press ? in the ring for the keys.
data Options {
  book: cli.File?,  // keep the book of acts in FILE, and not in ./tumble.book
}

Options is cli.Cli { book as "--book FILE" }

claim never uses files except [book_file.load, book_file.load_again, book_file.save]
claim never uses files except [load_book, refresh_book, after_event, close_book]

// How long the program has to finish after a signal such as SIGTERM.
const time_to_stop = 5s

// What `ui.run` puts back as it was if the view panics.
data ViewState { app: App, dialog: Dialog? = none }

fn run_view(path: Path, app: App) -> ui.Ending {
  var state = ViewState { app }
  ui.run(edit state, ui.Options { uses_mouse: false }, (edit draft, edit provider) => {
    with ui.View = edit provider {
      view.show(edit draft.app, edit draft.dialog, (edit now) => refresh_book(path, edit now))
    }

    after_event(path, edit draft.app)
  })
}

// Takes over the terminal, runs the view, closes the book, and puts the terminal back.
fn run_on_screen(path: Path, app: App) -> (ui.Ending, WriteFailure?) {
  // However the run ends, the book is closed.
  claim not ui.run called or close_book called

  (outcome, received) = terminal.full_screen(time_to_stop, screen => {
    // The book is closed in here, where signals are still caught. That takes a second task, because
    // `ui.run` can't return while the terminal isn't taking output.
    with ScreenIo = screen.io(), LatestClosing = Closing.of(app) {
      tasks.race(
        () => run_view(path, app),
        () => {
          _ = tasks.sleep(forever)  // until the view ends or a signal arrives
          as_cleanup(() => close_book(path, LatestClosing.load()))
        },
      )
    }
  })

  // If a signal stopped the program, it exits by that signal once main has returned.
  if received is some(signal) { Signals.exit_with_signal(signal) }
  outcome
}

pub fn main() -> u8 {
  options = cli.read<Options>("tumble") catch e { return cli.report(e) }
  path: Path = if options.book is some(file) { file.path() } else { "tumble.book" }
  filed = load_book(path) catch e {
    problem = match e {
      io.Error(failure) => "can't be read: {failure.reason}"
      book_file.Damaged(_) => "is damaged, or holds an act that the rules forbid"
    }

    io.print_error("tumble: {path.display()} {problem}")
    return 1
  }

  app = App.new(filed)
  (ending, failure) = run_on_screen(path, app) catch e {
    return io.report(1, "tumble: can't use the terminal: {e}")
  }

  if failure is some(reason) {
    io.print_error("tumble: the book couldn't be written to {path.display()}: {reason}")
  }

  match ending {
    :quit => if failure is none { 0 } else { 1 }
    :interrupted => 130  // as a shell reports Ctrl-C
  }
}
