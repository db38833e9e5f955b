// Keeping the act in the book, and bringing one back. book_sync.stet does the reading and writing.
part of app

pub fn App.keep_act(edit self, name: Str) {
  claim if succeeds {
    @book.named().first() is some(entry)
      and entry.name == name
      and entry.kept.act == @routine.act()
      and (entry.kept.rating is not none) == (@routine.lap?.verdict() == :endless)
  }

  claim identical(@routine, old @routine)

  @book.keep(Entry { name, kept: @as_kept() })
}

pub fn App.delete_act(edit self, name: Str) { @book.delete(name) }

pub fn App.bring_back_from_book(edit self, act: Act) {
  claim never panics
  claim @has_brought_back(old self, act) and @book == old @book
  claim @edits.follows(old @edits, (old @routine).act())

  @refusal = none
  @edits.record(@routine.act())
  @bring_back(act)
}

pub fn App.as_kept(self) -> Kept {
  Kept { act: @routine.act(), rating: endless_rating(@routine) }
}

fn endless_rating(routine: Routine) -> Rating? {
  lap = try routine.lap
  if lap.verdict() == :endless { rating(lap) } else { none }
}

// A lap's applause, in points a second.
pub fn rating(lap: Tally) -> Rating { lap.applause * ticks_per_second / lap.ticks }

// book_sync.stet passes on what came of each read and write through these three.
pub fn App.take_in(edit self, filed: Book) {
  claim identical(self, App { ..old self, book: @book })

  @book.take_in(filed)
}

pub fn App.note_write(edit self, written: Book) {
  require not @book.base.has_better_best_than(written)
  claim @book.shows(written)

  @book = WorkingBook.new(written)
}

pub fn App.note_failed_write(edit self, failure: WriteFailure) {
  @book.note_failed_write(failure)
  @refusal = none  // It would hide the warning.
}
