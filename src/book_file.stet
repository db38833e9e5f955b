// The book's file, which is the book in Stet's binary format and then a checksum.
import bytes
import crc
import io
import system { FsError }
import tasks
import ./book { Book, WorkingBook, rank }

const checksum_size = 4

// This is far more than the fullest book takes. Reading any file whole could use up the memory.
const max_file_size = 4 << 20

pub data Damaged {}

pub type WriteFailure = disk(FsError) | damaged | too_many_acts

pub WriteFailure is Shown {
  fn text(self) -> LogLine {
    match self {
      :disk(reason) => "{reason}"
      :damaged => "the file is damaged"
      :too_many_acts => "it would have over {book.max_named} named acts"
    }
  }
}

// Returns none if there's no file.
pub fn load(path: Path) -> Book? {
  claim never uses files except [files.read]

  contents = io.read(path, max_bytes: max_file_size) catch io.Error { reason: :missing, .. } {
    return none
  }

  decode(contents) else fail Damaged {}
}

// Returns none if the file has gone or can't be read, which the next write deals with.
pub fn load_again(path: Path) -> Book? {
  claim never uses files except [files.read]

  // A panic here would undo the key that opened the prompt, and the name would run as commands.
  tasks.isolated(() => {
    // Reading a pipe could wait forever.
    if io.stat(path)?.kind == :file { load(path) } else { none }
  }) catch _ {
    none
  }
}

// Applies this copy's unwritten changes to the file, and returns the book that it then holds.
// `io.update` makes copies take turns, and leaves the whole old file or the whole new one.
pub fn save(path: Path, working: WorkingBook) -> Book fails WriteFailure {
  claim never uses files except [io.update]
  claim io.update.calls.size == 1

  var written = Book.new()
  io.update(path, max_file_size, contents => {
    claim if succeeds {
      decode(result) == written and is_update(contents, working, written)
    }

    written = updated(contents, working)
    encode(written)
  }) catch io.Error(e) {
    fail WriteFailure.disk(e.reason)
  }

  written
}

fn updated(contents: [u8]?, take working: WorkingBook) -> Book {
  // Best never gets worse, and an act only leaves the file if this copy replaced or deleted it.
  claim if succeeds and contents is some(found) {
    decode(found) is some(filed)
      and rank(result.best) >= rank(filed.best)
      and every entry in filed.named {
        result.named.has(entry) or (old working.unwritten_names).has(entry.name)
      }
  }

  if contents is some(found) {
    working.take_in(decode(found) else fail WriteFailure.damaged)
  }

  working.to_file() else fail WriteFailure.too_many_acts
}

// A damaged file is never replaced, and one that has gone gets this copy's whole book.
spec fn is_update(contents: [u8]?, working: WorkingBook, written: Book) -> Bool {
  found = contents else return working.shows(written)
  decode(found) is some(filed) and working.is_merge(filed, WorkingBook.new(written))
}

pub fn encode(book: Book) -> List<u8> { with_checksum(bytes.encode(book)) }

fn with_checksum(take body: List<u8>) -> List<u8> {
  body.put_be32(crc.crc32(0, body))
  body
}

// The reader tests the claims of `Book`, `Act` and `Rig`, so it refuses what the rules forbid.
pub fn decode(contents: [u8]) -> Book? {
  claim never panics

  end = try Size.of(contents.size - checksum_size)
  if contents.be32(end) != crc.crc32(0, contents[..end]) { return none }
  bytes.try_decode<Book>(contents[..end])
}

pub proof fn a_book_reads_back_exactly(book: Book) { claim decode(encode(book)) == book }
