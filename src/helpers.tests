// Short ways to set up a ring in a test.
import random
import ./act { Act, Scene }
import ./book { Book, Kept, Rating, WorkingBook }
import ./rigging { Phase, Prop, Rig, Tilt }
import ./ring { Cell, Column, Row }

pub fn platform(column: Column, row: Row) -> Prop {
  Prop { kind: :platform, cell: Cell { column, row } }
}

pub fn trampoline(column: Column, row: Row, tilt: Tilt = :level) -> Prop {
  Prop { kind: :trampoline(tilt), cell: Cell { column, row } }
}

pub fn hoop(column: Column, row: Row, lead: Phase = 0) -> Prop {
  Prop { kind: :hoop(lead), cell: Cell { column, row } }
}

// A rig with all of these props, which have to fit.
pub fn rig_of(props: [Prop]) -> Rig {
  built = rig_of_those_that_fit(props)
  if built.props != props { panic("a prop doesn't fit") }
  built
}

pub fn rig_of_those_that_fit(props: [Prop]) -> Rig {
  var built = Rig.new()
  for prop in props {
    built = built.adding(prop) catch _ { continue }
  }

  built
}

// Up to 15 props, spread evenly. Generated props would crowd into the corners.
pub fn random_rig(seed: u64) -> Rig {
  var rng = random.new(seed), props = List<Prop>()
  for _ in 0..rng.below(16) {
    (column, row) = (5 + rng.below(70), 2 + rng.below(14))
    props.push(match rng.below(4) {
      0 => hoop(column, row, rng.below(rigging.hoop_period))
      1 => trampoline(column, row, Tilt.all[rng.below(3)])
      else => platform(column, row)
    })
  }

  rig_of_those_that_fit(props)
}

// These props at the opening scene, as the book would keep them.
pub fn kept(props: [Prop], rating: Rating? = none) -> Kept {
  Kept { act: Act.new(rig_of(props), Scene.opening()), rating }
}

pub fn as_filed(book: WorkingBook) -> Book { book.to_file() else panic("it has too many acts") }
