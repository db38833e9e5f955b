// The player's commands for the cursor and the props, and for taking edits back.
part of app

pub type Command =
  | move(right: i8, up: i8)
  | add(Kind)
  | turn
  | remove
  | grab_or_release
  | take_back
  | redo

pub fn App.selected(self) -> Prop? { @routine.rig.prop_at(@cursor) }

pub fn App.obey(edit self, command: Command) {
  claim never panics
  claim terminates
  claim if @refusal is not none { identical(self, App { ..old self, refusal: @refusal }) }
  claim @applause == old @applause and @book == old @book

  // Every edit withdraws the verdict. Only taking back and redoing also touch the act.
  claim if @refusal is none and is_edit(command, old @is_carrying) {
    @routine.is_restart_of(old @routine)
  } else if command is not :take_back | :redo {
    identical(@routine, old @routine) and @edits == old @edits
  }

  // Every edit can be taken back. A whole carry is one, which starts when the prop is picked up.
  claim if @refusal is none and is_edit(command, old @is_carrying) {
    @act_at_pickup is none
      and if not old @is_carrying {
        @edits.follows(old @edits, (old @routine).act())
      } else if old @act_at_pickup is some(act) {
        @edits.follows(old @edits, act)
      } else {
        @edits == old @edits
      }
  }

  claim if @is_carrying and not old @is_carrying { @act_at_pickup == @routine.act() }

  claim if command is :take_back {
    if (old @edits.done).last() is some(before) {
      @has_brought_back(old self, before)
        and @edits.done + [before] == old @edits.done
        and @edits.undone == old @edits.undone + [Undone { before, given_up: (old @routine).act() }]
    } else {
      @refusal == :nothing_to_take_back
    }
  }

  claim if command is :redo {
    if (old @edits.undone).last() is some(last) {
      @has_brought_back(old self, last.given_up)
        and @edits.done == old @edits.done + [last.before]
        and @edits.undone + [last] == old @edits.undone
    } else {
      @refusal == :nothing_to_redo
    }
  }

  // A prop is added just when there's room for it.
  claim if command is :add(kind) {
    prop = Prop { kind, cell: old @cursor }
    (@refusal is none) == (old @routine.rig).has_room_for(prop)
      and if @refusal is none { @routine.rig.props == old @routine.rig.props + [prop] }
  }

  // Removing takes away the prop under the cursor, and no other.
  claim if command is :remove {
    (@refusal is none) == ((old self).selected() is not none) and every prop: Prop {
      @routine.rig.props.has(prop)
        == ((old @routine.rig.props).has(prop) and not prop.area().has(old @cursor))
    }
  }

  @refusal = none
  @attempt(command) catch e {
    @refusal = match e {
      PropRefusal(reason) => :prop(reason)
      Refusal(reason) => reason
    }
  }
}

spec fn is_edit(command: Command, is_carrying: Bool) -> Bool {
  match command {
    :add(_) | :turn | :remove => true
    :move(_, _) => is_carrying
    :grab_or_release | :take_back | :redo => false
  }
}

fn App.attempt(edit self, command: Command) {
  // An edit that's refused changes nothing.
  claim if fails { identical(self, old self) }

  match command {
    :move(right, up) => @move_cursor(right, up)
    :add(kind) => @change_props(removed: none, added: Prop { kind, cell: @cursor })
    :turn => {
      prop = @selected() else fail PropRefusal.nothing_there
      @change_props(removed: prop, added: Prop { ..prop, kind: prop.kind.turned() })
    }
    :remove => {
      prop = @selected() else fail PropRefusal.nothing_there
      @change_props(removed: prop, added: none)
    }
    :grab_or_release => {
      prop = @selected() else fail PropRefusal.nothing_there
      @cursor = prop.cell
      @is_carrying = not @is_carrying
      @act_at_pickup = if @is_carrying { @routine.act() } else { none }
    }
    :take_back => {
      act = @edits.take_back(@routine.act()) else fail Refusal.nothing_to_take_back
      @bring_back(act)
    }
    :redo => {
      act = @edits.redo() else fail Refusal.nothing_to_redo
      @bring_back(act)
    }
  }
}

// The cursor stops at the edges of the ring.
fn App.move_cursor(edit self, right: i8, up: i8) {
  cell = Cell {
    column: (@cursor.column + right).clamp(0, ring.columns - 1),
    row: (@cursor.row + up).clamp(0, ring.rows - 1),
  }

  if @is_carrying {
    prop = @selected() else panic("a carried prop is under the cursor")
    @change_props(removed: prop, added: Prop { ..prop, cell })
  } else {
    @cursor = cell
  }
}

// Every change to the props comes through here. In a carry the cursor follows the prop, and the
// carry ends if the prop has gone.
fn App.change_props(edit self, removed: Prop?, added: Prop?) {
  others = if removed is some(prop) { @routine.rig.without(prop) } else { @routine.rig }
  rig = if added is some(prop) { others.adding(prop) } else { others }

  // Only a carry's first change is recorded as an edit.
  if not @is_carrying {
    @edits.record(@routine.act())
  } else if @act_at_pickup.take() is some(act) {
    @edits.record(act)
  }

  @routine.change_rig(rig)
  if @is_carrying {
    if added is some(prop) { @cursor = prop.cell } else { @is_carrying = false }
  }
}

fn App.bring_back(edit self, act: Act) {
  @routine = Routine.new(act.rig, act.scene)
  @is_carrying = false
  @act_at_pickup = none
}

// Whether exactly this act is back, with its verdict still to be earned.
spec fn App.has_brought_back(self, before: App, act: Act) -> Bool {
  @routine.rig == act.rig
    and @routine.scene == act.scene
    and @routine.lap is none
    and @routine.tally == Tally {}
    and @routine.past.is_empty()
    and not @is_carrying
    and @refusal is none
    and (@applause, @cursor, @pace) == (before.applause, before.cursor, before.pace)
}
