// The props that the player has put in the ring, and where they may go.
import bytes { Bytes }
import ./ring { Area, Cell }

// A hoop looks the same after half a turn, which takes this many ticks.
pub const hoop_period = 48

// How far the hoops have turned, in ticks. They all run off one shaft.
pub type Phase = Int where 0 <= it < hoop_period

// Which way a trampoline sends whoever bounces on it.
pub type Tilt = level | rightward | leftward

pub type Kind =
  | platform
  | trampoline(Tilt)
  | hoop(lead: Phase)  // How far this hoop is ahead of the shaft.

pub data Prop { kind: Kind, cell: Cell }

pub type PropRefusal = outside_ring | no_room | nothing_there | cannot_turn

// The next way to set a prop. A hoop goes through eight settings in its half turn.
pub fn Kind.turned(self) -> Kind {
  match self {
    :platform => fail PropRefusal.cannot_turn
    :trampoline(:level) => :trampoline(:rightward)
    :trampoline(:rightward) => :trampoline(:leftward)
    :trampoline(:leftward) => :trampoline(:level)
    :hoop(lead) => :hoop((lead + hoop_period / 8) % hoop_period)
  }
}

// The top of the ladder is a platform like any other, but it can't be moved.
pub const ladder_perch = Prop { kind: :platform, cell: ring.ladder_top }

const airspace = Area {
  left: 1,
  right: ring.columns - 2,
  bottom: ring.net_row + 1,
  top: ring.rows - 2,
}

const fixtures = [
  ladder_perch.area(),
  ring.ladder_top.surroundings(1, below: u8(ring.ladder_top.row), above: 0),
  ring.seesaw_pivot.surroundings(ring.seesaw_reach, below: 1, above: 2),
]

// How many columns a prop reaches to each side of its cell.
pub table reach(kind: Kind) -> u8 {
  :platform      => 4
  :trampoline(_) => 3
  :hoop(_)       => 3
}

// The cells that a prop needs, including headroom for whoever lands on it.
pub fn Prop.area(self) -> Area {
  match @kind {
    :platform | :trampoline(_) => @cell.surroundings(reach(@kind), below: 0, above: 2)
    :hoop(_) => @cell.surroundings(reach(@kind), below: 1, above: 1)
  }
}

// No two props share a cell.
pub const max_props = ring.columns * ring.rows

pub type Rig { pub readonly props: List<Prop> = [] }
  // Every prop hangs above the net, clear of the ladder, the seesaw and every other prop.
  claim every prop in @props { airspace.encloses(prop.area()) and not hits_fixture(prop) }
  // allow(slow-guard): a reader stops at the first overlap, and few props fit without one.
  claim every i in 0..@props.size {
    every j in 0..i { not @props[i].area().overlaps(@props[j].area()) }
  }
  claim @props.size <= max_props

pub Rig is Bytes

pub fn Rig.new() -> Rig { Rig {} }

fn hits_fixture(prop: Prop) -> Bool { fixtures.any(fixture => prop.area().overlaps(fixture)) }

pub fn Rig.prop_at(self, cell: Cell) -> Prop? { @props.first_where(prop => prop.area().has(cell)) }

pub fn Rig.has_platform(self, cell: Cell) -> Bool {
  cell == ring.ladder_top or @props.has(Prop { kind: :platform, cell })
}

pub spec fn Rig.has_room_for(self, prop: Prop) -> Bool {
  airspace.encloses(prop.area())
    and not hits_fixture(prop)
    and every other in @props { not prop.area().overlaps(other.area()) }
}

// Edits return a new rig, so one that's refused partway leaves the old rig as it was.
pub fn Rig.adding(self, prop: Prop) -> Rig {
  claim succeeds == @has_room_for(prop)
  claim if succeeds { result.props == @props + [prop] }

  if not airspace.encloses(prop.area()) { fail PropRefusal.outside_ring }
  if hits_fixture(prop) or @props.any(other => prop.area().overlaps(other.area())) {
    fail PropRefusal.no_room
  }

  proof one_prop_to_a_cell(@props + [prop])
  Rig { props: @props + [prop] }
}

pub fn Rig.without(self, prop: Prop) -> Rig {
  claim succeeds == @props.has(prop)
  claim if succeeds {
    every other: Prop {
      result.props.has(other) == (@props.has(other) and other != prop)
    }
  }

  index = @props.find(prop) else fail PropRefusal.nothing_there
  var props = @props
  _ = props.remove(index)
  Rig { props }
}

proof fn one_prop_to_a_cell(props: [Prop]) {
  require every i in 0..props.size {
    every j in 0..i { not props[i].area().overlaps(props[j].area()) }
  }

  claim props.size <= max_props

  pigeonhole_in_range(props, prop => prop.cell.row * ring.columns + prop.cell.column, 0, max_props)
}
