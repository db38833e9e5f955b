import ./helpers { as_filed, book_of, kept, names_in, platform }

test "the book lists Best, Last time, and then the others, newest first" {
  var book = book_of(["one", "two", "three", "two"])
  expect names_in(book) == ["two", "three", "one"]
  book.keep_as_last_time(kept([platform(57, 3)]))
  book.keep_as_best(kept([]).act, 0)
  book.delete(each("Best", "Last time", "four"))
  book.delete("three")
  expect names_in(book) == ["Best", "Last time", "two", "one"]
}

test "a name is 1 to 20 printable ASCII characters, and not one of the book's own" {
  expect book_of(["a", "~ !", "best", "Best 2", "x".repeat(20)]).entries().size == 5
  expect book_of([""]) fails :blank_name
  expect book_of(["x".repeat(21)]) fails :long_name
  expect book_of([
    each("★ ENDLESS", "é", "a\tb", "\x1b[2J", "\x7f", " a", "a "),
  ]) fails :odd_character
  expect book_of([each("Best", "Last time")]) fails :reserved_name
}

test "a book of 30 named acts refuses another, but can replace one" {
  var book = book_of(List.filled_by(30, number => "act {number}"))
  expect book.keep(Entry { name: "act 30", kept: kept([]) }) fails :full
  replacement = Entry { name: "act 7", kept: kept([platform(57, 3)]) }
  book.keep(replacement)
  expect as_filed(book).named.size == 30 and as_filed(book).named[0] == replacement
}

test "taking in the file keeps the higher Best, and the file's at a tie" {
  rating = each(0, 146, 147, 148)
  (ours, theirs) = (kept([], 147), kept([platform(57, 3)], rating))
  var book = WorkingBook.new(), other = WorkingBook.new()
  book.keep_as_best(ours.act, 147)
  other.keep_as_best(theirs.act, rating)
  book.take_in(Book.new())
  book.take_in(as_filed(other))
  expect book.base.best == if rating < 147 { ours } else { theirs }
}
