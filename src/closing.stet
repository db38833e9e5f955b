// What happens to the book when a run ends.
import ./book { Kept, WorkingBook }
import ./book_file { WriteFailure }

// All that it takes to close the book. A bare ring has no `last_time`.
pub data Closing { book: WorkingBook, last_time: Kept? }

// The view keeps this up to date, so that another task can close the book.
pub shared port LatestClosing = Closing { store, load }

pub fn Closing.store(edit self, take newer: Closing) { self = newer }
pub fn Closing.load(self) -> Closing { self }

// Keeps Last time, and writes whatever is unwritten. Returns why that failed, if it did.
pub fn close_book(path: Path, closing: Closing) -> WriteFailure? {
  claim if closing.book.status is not :written { book_file.save called }
  claim every book_file.save(_, _) failed failure { result == failure }
  claim result is none or book_file.save failed _

  // The act is written as Last time, unless it's that already, and no more names are changed.
  claim before book_file.save(_, written) {
    (closing.last_time is none or written.base.last_time == closing.last_time)
      and written.unwritten_names == closing.book.unwritten_names
  }

  claim last book_file.load_again returned found and {
    known = if found is some(filed) and not closing.book.is_last_time_unwritten {
      filed.last_time
    } else {
      closing.book.base.last_time
    }

    is_new = closing.last_time is not none and closing.last_time != known
    book_file.save.calls.size == if is_new or closing.book.status is not :written { 1 } else { 0 }
  }

  var working = copy closing.book
  if book_file.load_again(path) is some(filed) { working.take_in(filed) }
  if closing.last_time is some(kept) and working.base.last_time != kept {
    working.keep_as_last_time(kept)
  }

  if working.status is :written { return none }
  _ = book_file.save(path, working) catch failure { return failure }
  none
}
