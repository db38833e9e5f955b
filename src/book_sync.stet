// When the book is read and written, which is only ever here.
//
// - As a run starts, `load_book` reads the file, and any trouble stops the program.
// - At s and b, `refresh_book` takes in what other copies have written.
// - After each event, `after_event` writes the book if this copy has changed it.
// - However the run ends, `close_book` keeps Last time, and writes whatever is still unwritten.
//
// working_book.stet keeps track of what's unwritten, and book_file.stet merges it into the file.
import ./app { App }
import ./book { Book, Kept, WorkingBook }
import ./book_file { WriteFailure }

pub fn load_book(path: Path) -> Book { book_file.load(path) else Book.new() }

pub fn refresh_book(path: Path, edit app: App) {
  if book_file.load_again(path) is some(filed) { app.take_in(filed) }
}

pub fn after_event(path: Path, edit app: App) {
  LatestClosing.store(Closing.of(app))  // This comes first, since a signal can arrive in a write.
  write_book_if_due(path, edit app)
}

fn write_book_if_due(path: Path, edit app: App) {
  claim book_file.save.calls.size == if old app.book.status is :due { 1 } else { 0 }
  claim before book_file.save(_, written) { written == old app.book }

  if app.book.status is not :due { return }

  // A signal doesn't cut the write short.
  written = as_cleanup(() => book_file.save(path, app.book)) catch failure {
    return app.note_failed_write(failure)
  }

  app.note_write(written)
}

// All that it takes to close the book. A bare ring has no `last_time`.
pub data Closing { book: WorkingBook, last_time: Kept? }

// What would be kept if the run ended now.
pub fn Closing.of(app: App) -> Closing {
  claim result.last_time
    == if app.routine.rig.props.is_empty() { none } else { some(app.as_kept()) }
  claim result.book == app.book

  Closing {
    book: app.book,
    last_time: if app.routine.rig.props.is_empty() { none } else { app.as_kept() },
  }
}

// `after_event` keeps this up to date, so that another task can close the book.
pub shared port LatestClosing = Closing { store, load }

pub fn Closing.store(edit self, take newer: Closing) { self = newer }
pub fn Closing.load(self) -> Closing { self }

// Keeps Last time, and writes whatever is unwritten. Returns why that failed, if it did.
pub fn close_book(path: Path, closing: Closing) -> WriteFailure? {
  claim if closing.book.status is not :written { book_file.save called }
  claim every book_file.save(_, _) failed failure { result == failure }
  claim result is none or book_file.save failed _

  // The act is written as Last time, unless it's that already, and no more names are changed.
  claim before book_file.save(_, written) {
    (closing.last_time is none or written.base.last_time == closing.last_time)
      and written.unwritten_names == closing.book.unwritten_names
  }

  claim last book_file.load_again returned found and {
    known = if found is some(filed) and not closing.book.is_last_time_unwritten {
      filed.last_time
    } else {
      closing.book.base.last_time
    }

    is_new = closing.last_time is not none and closing.last_time != known
    book_file.save.calls.size == if is_new or closing.book.status is not :written { 1 } else { 0 }
  }

  var working = copy closing.book
  if book_file.load_again(path) is some(filed) { working.take_in(filed) }
  if closing.last_time is some(kept) and working.base.last_time != kept {
    working.keep_as_last_time(kept)
  }

  if working.status is :written { return none }
  _ = book_file.save(path, working) catch failure { return failure }
  none
}
