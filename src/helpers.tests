// Short ways to set up a ring or a book in a test, and to read one back.
import random
import ./act { Act, Scene }
import ./book { Book, Entry, Kept, Rating, WorkingBook }
import ./book_file
import ./rigging { Phase, Prop, Rig, Tilt }
import ./ring { Cell, Column, Row }
import ./routine { Routine }

// The keys for README.md's first act, which is a platform under each throw and a hoop. Typed on the
// opening scene, it's judged endless on tick 768, at 406 applause a second.
pub const first_act = "pHHHHpKklo"

// With the hoop one column to the left, it's judged on tick 576, at 311.
pub const lesser_act = "pHHHHpKko"

// With just two platforms, it's judged on tick 528, at 147.
pub const two_platforms = "pHHHHhhp"

pub fn platform(column: Column, row: Row) -> Prop {
  Prop { kind: :platform, cell: Cell { column, row } }
}

pub fn trampoline(column: Column, row: Row, tilt: Tilt = :level) -> Prop {
  Prop { kind: :trampoline(tilt), cell: Cell { column, row } }
}

pub fn hoop(column: Column, row: Row, lead: Phase = 0) -> Prop {
  Prop { kind: :hoop(lead), cell: Cell { column, row } }
}

// A rig with all of these props, which have to fit.
pub fn rig_of(props: [Prop]) -> Rig {
  built = rig_of_those_that_fit(props)
  if built.props != props { panic("a prop doesn't fit") }
  built
}

pub fn rig_of_those_that_fit(props: [Prop]) -> Rig {
  var built = Rig.new()
  for prop in props {
    built = built.adding(prop) catch _ { continue }
  }

  built
}

// Up to 15 props, spread evenly. Generated props would crowd into the corners.
pub fn random_rig(seed: u64) -> Rig {
  var rng = random.new(seed), props = List<Prop>()
  for _ in 0..rng.below(16) {
    (column, row) = (5 + rng.below(70), 2 + rng.below(14))
    props.push(match rng.below(4) {
      0 => hoop(column, row, rng.below(rigging.hoop_period))
      1 => trampoline(column, row, Tilt.all[rng.below(3)])
      else => platform(column, row)
    })
  }

  rig_of_those_that_fit(props)
}

// Runs the act from its opening until it repeats, or for `limit` ticks.
pub fn run_to_verdict(take rig: Rig, limit: Int = 20_000) -> Routine {
  var routine = Routine.new(rig, Scene.opening())
  while routine.lap is none and routine.tally.ticks < limit { _ = routine.tick() }
  routine
}

// These props at the opening scene, as the book would keep them.
pub fn kept(props: [Prop], rating: Rating? = none) -> Kept {
  Kept { act: Act.new(rig_of(props), Scene.opening()), rating }
}

pub fn as_filed(book: WorkingBook) -> Book { book.to_file() else panic("it has too many acts") }

// A bare ring is kept under each name in turn, so the last is the newest.
pub fn book_of(names: [Text]) -> WorkingBook {
  var book = WorkingBook.new()
  for name in names { book.keep(Entry { name, kept: kept([]) }) }
  book
}

pub fn names_in(book: WorkingBook) -> List<Text> { book.entries().map(entry => copy entry.name) }

pub fn file_of(book: WorkingBook) -> List<u8> { book_file.encode(as_filed(book)) }

pub fn file_with(names: [Text]) -> List<u8> { file_of(book_of(names)) }

pub fn book_in(contents: [u8]) -> WorkingBook {
  WorkingBook.new(book_file.decode(contents) else panic("the book is damaged"))
}

// The line above the last, without the spaces around it.
pub fn hint_on(screen: Str) -> Text { copy screen.lines()[22].trim() }

// A line of the open book, with single spaces between its words.
pub data BookRow { words: Text, is_selected: Bool }

pub fn book_rows(screen: Str) -> List<BookRow> {
  screen.lines().filter_map(line => {
    inside = try line.split_text("│").get(1)
    if not inside.contains(" prop") { return none }
    words = inside.words().filter(word => word is not "›" | "┃")  // the mark and the scrollbar
    BookRow { words: words.join(" "), is_selected: inside.contains("›") }
  })
}
