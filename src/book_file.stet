// The book's file, which is the book in Stet's binary format and then a checksum.
import bytes
import crc
import io
import ./book { Book }

const checksum_size = 4

// This is far more than the fullest book takes. Reading any file whole could use up the memory.
const max_file_size = 4 << 20

pub data Damaged {}

// A missing file is an empty book.
pub fn load(path: Path) -> Book {
  claim never uses files except [files.read]

  contents = io.read(path, max_bytes: max_file_size) catch io.Error { reason: :missing, .. } {
    return Book.new()
  }

  decode(contents) else fail Damaged {}
}

// `io.save` leaves the whole old file or the whole new one, however it ends.
pub fn save(path: Path, book: Book) {
  claim never uses files except [io.save]
  claim io.save.calls.size == 1
  claim before io.save(_, contents, _) { decode(contents) == book }

  io.save(path, encode(book))
}

fn encode(book: Book) -> List<u8> { with_checksum(bytes.encode(book)) }

fn with_checksum(take body: List<u8>) -> List<u8> {
  body.put_be32(crc.crc32(0, body))
  body
}

// The reader tests the claims of `Book`, `Act` and `Rig`, so it refuses what the rules forbid.
fn decode(contents: [u8]) -> Book? {
  claim never panics

  end = try Size.of(contents.size - checksum_size)
  if contents.be32(end) != crc.crc32(0, contents[..end]) { return none }
  bytes.try_decode<Book>(contents[..end])
}

pub proof fn a_book_reads_back_exactly(book: Book) { claim decode(encode(book)) == book }
