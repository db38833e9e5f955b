// The state of the program, and what the player can do to it. It knows nothing about the screen.
import ./act { Scene }
import ./applause { Feat }
import ./future
import ./rigging { Kind, Prop, Refusal, Rig }
import ./ring { Cell }
import ./routine { Routine }
import ./tally { Tally, count_up }

pub const ticks_per_second = 25

// How long arcs and misses stay on the screen, for the player to put props under them.
const history_ticks = 10 * ticks_per_second

// A scene, and what happened in the tick that led to it.
pub data Snapshot { scene: Scene, feat: Feat }

pub type Command = move(right: i8, up: i8) | add(Kind) | turn | remove | grab_or_release

pub table Pace | ticks_per_frame: Int {
  paused       | 0
  normal       | 1
  fast         | 12
}

pub type App {
  pub readonly routine: Routine,
  // Oldest first.
  pub readonly history: Deque<Snapshot> = Deque(),
  // Since the program started.
  pub readonly applause: Size = 0,
  // Of all the endless routines so far.
  pub readonly best_rating: Int? = none,
  pub readonly cursor: Cell = Cell { column: 57, row: 3 },
  // Whether the prop under the cursor moves with it.
  pub readonly is_carrying: Bool = false,
  // Why the last command did nothing.
  pub readonly refusal: Refusal? = none,
  pub readonly pace: Pace = :normal,
  pub is_showing_help: Bool = false,
}
  claim if @is_carrying { @routine.rig.props.any(prop => prop.cell == @cursor) }

pub fn App.new() -> App { App { routine: Routine.new(Rig.new(), Scene.opening()) } }

pub fn App.toggle_pace(edit self, pace: Pace) {
  @pace = if @pace == pace { :normal } else { pace }
}

pub fn App.run_frame(edit self) {
  claim never panics except [count_up]
  claim terminates
  claim @has_run(old self, old @pace.ticks_per_frame)

  for done in 0..@pace.ticks_per_frame {
    invariant @has_run(old self, done)

    @tick()
  }
}

pub fn App.single_step(edit self) {
  claim never panics except [count_up]
  claim terminates
  claim @has_run(old self, 1)

  @pace = :paused
  @tick()
}

// Whether the act has moved on by this many ticks, and the applause has grown by what they earned.
spec fn App.has_run(self, before: App, ticks: Int) -> Bool {
  (rig, scene) = (before.routine.rig, before.routine.scene)
  @routine.rig == rig
    and @routine.scene == future.later(rig, scene, ticks)
    and @applause == before.applause + tally.total(rig, scene, ticks, :applause)
}

fn App.tick(edit self) {
  // Only an endless routine sets a record, and only by beating the old one.
  claim @best_rating
    == if @routine.lap is some(lap) and lap.verdict() == :endless {
      some(max(rating(lap), old @best_rating else 0))
    } else {
      old @best_rating
    }

  feat = @routine.tick()
  @history.push_back(Snapshot { scene: @routine.scene, feat })
  if @history.size > history_ticks { @history.pop_front() }

  @applause = count_up(@applause, feat.points())
  if @routine.lap is some(lap) and lap.verdict() == :endless {
    @best_rating = max(rating(lap), @best_rating else 0)
  }
}

// A lap's applause, in points a second.
pub fn rating(lap: Tally) -> Int { lap.applause * ticks_per_second / lap.ticks }

// In points a second, over the last two seconds.
pub fn App.recent_applause(self) -> Int {
  var points = 0
  for index in max(@history.size - 2 * ticks_per_second, 0)..@history.size {
    points += @history[index].feat.points()
  }

  points / 2
}

pub fn App.selected(self) -> Prop? { @routine.rig.prop_at(@cursor) }

pub fn App.obey(edit self, command: Command) {
  claim never panics
  claim terminates
  claim if @refusal is not none { identical(self, App { ..old self, refusal: @refusal }) }
  claim @applause == old @applause and @best_rating == old @best_rating

  // Every edit withdraws the verdict, and no other command touches the act.
  claim if @refusal is none and is_edit(command, old @is_carrying) {
    @routine.is_restart_of(old @routine)
  } else {
    identical(@routine, old @routine)
  }

  // A prop is added just when there's room for it.
  claim if command is :add(kind) {
    prop = Prop { kind, cell: old @cursor }
    (@refusal is none) == (old @routine.rig).has_room_for(prop)
      and if @refusal is none { @routine.rig.props == old @routine.rig.props + [prop] }
  }

  // Removing takes away the prop under the cursor, and no other.
  claim if command is :remove {
    (@refusal is none) == ((old self).selected() is not none) and every prop: Prop {
      @routine.rig.props.has(prop)
        == ((old @routine.rig.props).has(prop) and not prop.area().has(old @cursor))
    }
  }

  @refusal = none
  @attempt(command) catch refusal { @refusal = refusal }
}

spec fn is_edit(command: Command, is_carrying: Bool) -> Bool {
  match command {
    :add(_) | :turn | :remove => true
    :move(_, _) => is_carrying
    :grab_or_release => false
  }
}

fn App.attempt(edit self, command: Command) {
  // An edit that's refused changes nothing.
  claim if fails { identical(self, old self) }

  match command {
    :move(right, up) => @move_cursor(right, up)
    :add(kind) => @routine.change_rig(@routine.rig.adding(Prop { kind, cell: @cursor }))
    :turn => {
      prop = @selected() else fail Refusal.nothing_there
      @routine.change_rig(@routine.rig.without(prop)
        .adding(Prop { ..prop, kind: prop.kind.turned() }))
    }
    :remove => {
      prop = @selected() else fail Refusal.nothing_there
      @routine.change_rig(@routine.rig.without(prop))
      @is_carrying = false
    }
    :grab_or_release => {
      prop = @selected() else fail Refusal.nothing_there
      @cursor = prop.cell
      @is_carrying = not @is_carrying
    }
  }
}

// The cursor stops at the edges of the ring.
fn App.move_cursor(edit self, right: i8, up: i8) {
  cell = Cell {
    column: (@cursor.column + right).clamp(0, ring.columns - 1),
    row: (@cursor.row + up).clamp(0, ring.rows - 1),
  }

  if @is_carrying {
    prop = @selected() else panic("a carried prop is under the cursor")
    @routine.change_rig(@routine.rig.without(prop).adding(Prop { ..prop, cell }))
  }

  @cursor = cell
}
