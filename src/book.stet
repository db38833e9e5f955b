// The acts that the player has kept, and the two that keep themselves.
import bytes { Bytes }
import ./act { Act }

pub const max_named = 30
pub const max_name_size = 20

const best_name = "Best"
const last_time_name = "Last time"

// In points a second.
pub type Rating = Int where it >= 0

// An act has a rating if it had been judged endless when it was kept.
pub data Kept { act: Act, rating: Rating? }

pub data Entry { name: Text, kept: Kept }

// The book as its file holds it.
pub type Book {
  pub readonly best: Kept? = none,
  pub readonly last_time: Kept? = none,
  // Newest first.
  pub readonly named: List<Entry> = [],
}
  claim if @best is some(best) { best.rating is not none }
  claim @named.size <= max_named
  claim every entry in @named { name_problem(entry.name) is none }
  // allow(slow-guard): a reader has already refused a list of more than 30.
  claim every i in 0..@named.size {
    every j in 0..i { @named[i].name != @named[j].name }
  }

pub Book is Bytes { is_saved = true }

// The book as one copy of the program shows it, which is the file as that copy last saw it, with
// its own unwritten changes. Those can take it past `max_named`, and then it can't be written.
pub type WorkingBook {
  pub readonly best: Kept?,
  pub readonly last_time: Kept?,
  pub readonly named: List<Entry>,
  // The names that have been kept or deleted since the last write.
  pub readonly unwritten_names: List<Text> = [],
  pub readonly is_last_time_unwritten: Bool = false,
}
  claim if @best is some(best) { best.rating is not none }
  claim every entry in @named { name_problem(entry.name) is none }
  claim every i in 0..@named.size {
    every j in 0..i { @named[i].name != @named[j].name }
  }

pub type Problem = blank_name | long_name | odd_character | reserved_name | full

pub fn Book.new() -> Book { Book {} }

pub fn WorkingBook.new(filed: Book = Book.new()) -> WorkingBook {
  claim result.shows(filed) and result.unwritten_names.is_empty()

  WorkingBook { best: filed.best, last_time: filed.last_time, named: filed.named }
}

pub spec fn WorkingBook.shows(self, book: Book) -> Bool {
  @best == book.best and @last_time == book.last_time and @named == book.named
}

pub fn WorkingBook.to_file(self) -> Book? {
  claim if result is some(book) { @shows(book) } else { @named.size > 30 }

  if @named.size > max_named { return none }
  Book { best: @best, last_time: @last_time, named: @named }
}

// Takes in what the file holds now, and puts this copy's unwritten changes on top.
pub fn WorkingBook.take_in(edit self, filed: Book) {
  claim (old self).is_merge(filed, self)
  claim @unwritten_names == old @unwritten_names
  claim @is_last_time_unwritten == old @is_last_time_unwritten

  // A tie keeps the file's.
  if filed.best?.rating is some(theirs) and (@best_rating() is not some(ours) or ours <= theirs) {
    @best = filed.best
  }

  if not @is_last_time_unwritten { @last_time = filed.last_time }
  @named = @named.filter(entry => @unwritten_names.has(entry.name))
    + filed.named.filter(entry => not @unwritten_names.has(entry.name))
}

// Whether `merged` differs from `filed` by just this copy's unwritten changes, and a better Best.
pub spec fn WorkingBook.is_merge(self, filed: Book, merged: WorkingBook) -> Bool {
  is_better = (@best?.rating else -1) > (filed.best?.rating else -1)
  merged.best == (if is_better { @best } else { filed.best })
    and merged.last_time == (if @is_last_time_unwritten { @last_time } else { filed.last_time })
    and every entry: Entry {
      merged.named.has(entry)
        == if @unwritten_names.has(entry.name) { @named.has(entry) } else { filed.named.has(entry) }
    }
}

// In the order that the book lists them.
pub fn WorkingBook.entries(self) -> List<Entry> {
  var entries = List<Entry>()
  if @best is some(kept) { entries.push(Entry { name: best_name, kept }) }
  if @last_time is some(kept) { entries.push(Entry { name: last_time_name, kept }) }
  entries + @named
}

pub fn WorkingBook.has_named(self, name: Str) -> Bool { @named.any(entry => entry.name == name) }

fn name_problem(name: Str) -> Problem? {
  if name.is_empty() {
    :blank_name
  } else if name.bytes.any(byte => byte is not ' '..='~')
      or name.starts_with(" ")
      or name.ends_with(" ") {
    :odd_character
  } else if name.size > max_name_size {
    :long_name
  } else if name == best_name or name == last_time_name {
    :reserved_name
  } else {
    none
  }
}

// Keeps an act as the newest, in place of any that has its name.
pub fn WorkingBook.keep(edit self, take entry: Entry) {
  claim fails
    == (name_problem(old entry.name) is not none
      or (old @named.size >= 30 and not (old self).has_named(old entry.name)))
  claim if fails {
    self == old self
  } else {
    @named == [old entry] + (old @named).filter(other => other.name != old entry.name)
      and @unwritten_names == old @unwritten_names + [old entry.name]
  }

  claim @best == old @best and @last_time == old @last_time

  if name_problem(entry.name) is some(problem) { fail problem }
  if @named.size >= max_named and not @has_named(entry.name) { fail Problem.full }
  others = @named.filter(other => other.name != entry.name)
  @unwritten_names.push(entry.name)
  @named = [entry] + others
}

pub fn WorkingBook.delete(edit self, name: Str) {
  claim @named == (old @named).filter(entry => entry.name != name)
  claim @unwritten_names == old @unwritten_names + [name]
  claim @best == old @best and @last_time == old @last_time

  @named.retain(entry => entry.name != name)
  @unwritten_names.push(name)
}

pub fn WorkingBook.best_rating(self) -> Rating? { @best?.rating }

// A tie keeps the older act.
pub fn WorkingBook.is_beaten_by(self, rating: Rating) -> Bool {
  @best_rating() is not some(best) or rating > best
}

pub fn WorkingBook.keep_as_best(edit self, take act: Act, rating: Rating) {
  proved require @is_beaten_by(rating)

  @best = Kept { act, rating }
}

pub fn WorkingBook.keep_as_last_time(edit self, take kept: Kept) {
  @last_time = kept
  @is_last_time_unwritten = true
}
