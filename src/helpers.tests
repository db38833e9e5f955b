// Short ways to set up a ring in a test.
import ./rigging { Phase, Prop, Rig, Tilt }
import ./ring { Cell, Column, Row }

pub fn platform(column: Column, row: Row) -> Prop {
  Prop { kind: :platform, cell: Cell { column, row } }
}

pub fn trampoline(column: Column, row: Row, tilt: Tilt = :level) -> Prop {
  Prop { kind: :trampoline(tilt), cell: Cell { column, row } }
}

pub fn hoop(column: Column, row: Row, lead: Phase = 0) -> Prop {
  Prop { kind: :hoop(lead), cell: Cell { column, row } }
}

// A rig with all of these props, which have to fit.
pub fn rig_of(props: [Prop]) -> Rig {
  built = rig_of_those_that_fit(props)
  if built.props != props { panic("a prop doesn't fit") }
  built
}

pub fn rig_of_those_that_fit(props: [Prop]) -> Rig {
  var built = Rig.new()
  for prop in props {
    built = built.adding(prop) catch _ { continue }
  }

  built
}
