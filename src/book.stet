// The acts that the player has kept, and the two that keep themselves.
import bytes { Bytes }
import ./act { Act }
import ./book_file { WriteFailure }

part working_book

pub const max_named = 30
pub const max_name_size = 20

const best_name = "Best"
const last_time_name = "Last time"

// In points a second.
pub type Rating = Int where it >= 0

// An act has a rating if it had been judged endless when it was kept.
pub data Kept { act: Act, rating: Rating? }

pub data Entry { name: Text, kept: Kept }

// The book as its file holds it.
pub type Book {
  pub readonly best: Kept? = none,
  pub readonly last_time: Kept? = none,
  // Newest first.
  pub readonly named: List<Entry> = [],
}
  claim if @best is some(best) { best.rating is not none }
  claim @named.size <= max_named
  // allow(slow-guard): a reader has already refused a list of more than 30.
  claim has_good_names(@named)

pub Book is Bytes { is_saved = true }

pub type Problem = blank_name | long_name | odd_character | reserved_name | full

pub fn Book.new() -> Book { Book {} }

pub fn Book.best_rating(self) -> Rating? { @best?.rating }

// A tie keeps the older act.
pub fn Book.is_beaten_by(self, rating: Rating) -> Bool {
  @best_rating() is not some(best) or rating > best
}

pub fn Book.has_better_best_than(self, other: Book) -> Bool {
  claim result == (rank(@best) > rank(other.best))

  @best_rating() is some(rating) and other.is_beaten_by(rating)
}

// How the claims compare one Best with another. No rating is negative, so -1 puts having no Best
// below having any, even one that's rated 0.
pub spec fn rank(best: Kept?) -> Int { best?.rating else -1 }

// Every name is allowed, and no two are the same.
spec fn has_good_names(entries: [Entry]) -> Bool {
  (every entry in entries { name_problem(entry.name) is none }) and every i in 0..entries.size {
    every j in 0..i { entries[i].name != entries[j].name }
  }
}

fn name_problem(name: Str) -> Problem? {
  if name.is_empty() {
    :blank_name
  } else if name.bytes.any(byte => byte is not ' '..='~')
      or name.starts_with(" ")
      or name.ends_with(" ") {
    :odd_character
  } else if name.size > max_name_size {
    :long_name
  } else if name == best_name or name == last_time_name {
    :reserved_name
  } else {
    none
  }
}
