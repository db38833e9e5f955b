// The book as one copy of the program shows it, and all that the copy has yet to write.
part of book

// After a failure, the next try waits for the next change or the end of the run.
pub type WriteStatus = written | due | failed(WriteFailure)

pub type WorkingBook {
  // The file as this copy last saw it, with all of its own changes but `unwritten_acts`.
  pub readonly base: Book,
  // The named acts that have been kept since the last write, newest first. With another copy's they
  // can be more than a Book holds, and then they can't be written.
  unwritten_acts: List<Entry> = [],
  // The names that have been kept or deleted since the last write.
  pub readonly unwritten_names: List<Text> = [],
  pub readonly is_last_time_unwritten: Bool = false,
  pub readonly status: WriteStatus = :written,
}
  claim has_good_names(@unwritten_acts + @base.named)
  claim every entry in @unwritten_acts { @unwritten_names.has(entry.name) }
  claim every entry in @base.named { not @unwritten_names.has(entry.name) }
  claim if @status is :written { @unwritten_names.is_empty() and not @is_last_time_unwritten }

pub fn WorkingBook.new(filed: Book = Book.new()) -> WorkingBook {
  claim result.shows(filed) and result.unwritten_names.is_empty()

  WorkingBook { base: filed }
}

// Newest first.
pub spec fn WorkingBook.named(self) -> [Entry] { @unwritten_acts + @base.named }

pub spec fn WorkingBook.shows(self, book: Book) -> Bool {
  @base.best == book.best and @base.last_time == book.last_time and @named() == book.named
}

// In the order that the book lists them.
pub fn WorkingBook.entries(self) -> List<Entry> {
  var entries = List<Entry>()
  if @base.best is some(kept) { entries.push(Entry { name: best_name, kept }) }
  if @base.last_time is some(kept) { entries.push(Entry { name: last_time_name, kept }) }
  entries + @unwritten_acts + @base.named
}

pub fn WorkingBook.has_named(self, name: Str) -> Bool {
  claim result == @named().any(entry => entry.name == name)

  @unwritten_acts.any(entry => entry.name == name) or @base.named.any(entry => entry.name == name)
}

fn WorkingBook.named_count(self) -> Int { @unwritten_acts.size + @base.named.size }

// Keeps an act as the newest, in place of any that has its name.
pub fn WorkingBook.keep(edit self, take entry: Entry) {
  // The 30 is spelled out, here and in `to_file`, so that a slip in `max_named` fails the proof.
  claim fails
    == (name_problem(old entry.name) is not none
      or ((old self).named().size >= 30 and not (old self).has_named(old entry.name)))
  claim if fails {
    self == old self
  } else {
    @named() == [old entry] + (old self).named().filter(other => other.name != old entry.name)
      and @unwritten_names == old @unwritten_names + [old entry.name]
  }

  claim @base.best == old @base.best and @base.last_time == old @base.last_time

  if name_problem(entry.name) is some(problem) { fail problem }
  if @named_count() >= max_named and not @has_named(entry.name) { fail Problem.full }
  @delete(entry.name)
  @unwritten_acts.insert(0, entry)
}

pub fn WorkingBook.delete(edit self, name: Str) {
  claim @named() == (old self).named().filter(entry => entry.name != name)
  claim @unwritten_names == old @unwritten_names + [name]
  claim @base.best == old @base.best and @base.last_time == old @base.last_time

  @unwritten_acts.retain(entry => entry.name != name)
  @base.named.retain(entry => entry.name != name)
  @unwritten_names.push(name)
  @status = :due
}

pub fn WorkingBook.keep_as_best(edit self, take act: Act, rating: Rating) {
  proved require @base.is_beaten_by(rating)

  @base.best = Kept { act, rating }
  @status = :due
}

pub fn WorkingBook.keep_as_last_time(edit self, take kept: Kept) {
  @base.last_time = kept
  @is_last_time_unwritten = true
  @status = :due
}

// Takes in what the file holds now, and puts this copy's unwritten changes on top.
pub fn WorkingBook.take_in(edit self, filed: Book) {
  claim (old self).is_merge(filed, self)
  claim @unwritten_names == old @unwritten_names
  claim @is_last_time_unwritten == old @is_last_time_unwritten and @status == old @status

  if not @base.has_better_best_than(filed) { @base.best = filed.best }
  if not @is_last_time_unwritten { @base.last_time = filed.last_time }
  @base.named = filed.named.filter(entry => not @unwritten_names.has(entry.name))
}

// Whether `merged` differs from `filed` by just this copy's unwritten changes, and a better Best.
pub spec fn WorkingBook.is_merge(self, filed: Book, merged: WorkingBook) -> Bool {
  merged.base.best == (if rank(@base.best) > rank(filed.best) { @base.best } else { filed.best })
    and merged.base.last_time
      == (if @is_last_time_unwritten { @base.last_time } else { filed.last_time })
    and every entry: Entry {
      merged.named().has(entry)
        == if @unwritten_names.has(entry.name) {
          @named().has(entry)
        } else {
          filed.named.has(entry)
        }
    }
}

pub fn WorkingBook.to_file(self) -> Book? {
  claim if result is some(book) { @shows(book) } else { @named().size > 30 }

  if @named_count() > max_named { return none }
  Book { best: @base.best, last_time: @base.last_time, named: @unwritten_acts + @base.named }
}

pub fn WorkingBook.note_failed_write(edit self, failure: WriteFailure) {
  @status = :failed(failure)
}
