// The state of the program, and how it moves in time. Its parts have the rest of what the player
// can do to it. It knows nothing about the screen or the disk.
import ./act { Act, Scene }
import ./book { Book, Entry, Kept, Problem, Rating, WorkingBook, rank }
import ./book_file { WriteFailure }
import ./edits { Edits, Undone }
import ./future
import ./pace { Pace, ticks_per_second }
import ./rigging { Kind, Prop, PropRefusal, Rig }
import ./ring { Cell }
import ./routine { Routine }
import ./tally { Tally, count_up }

part commands, keeping

pub type Refusal = prop(PropRefusal) | nothing_to_take_back | nothing_to_redo | cannot_step_back

pub type App {
  pub readonly routine: Routine,
  // Since the program started.
  pub readonly applause: Size = 0,
  pub readonly book: WorkingBook,
  pub readonly cursor: Cell = Cell { column: 57, row: 3 },
  // Whether the prop under the cursor moves with it.
  pub readonly is_carrying: Bool = false,
  // The act when the carried prop was picked up, until the carry changes something.
  act_at_pickup: Act? = none,
  pub readonly edits: Edits = Edits.new(),
  // Why the last command did nothing.
  pub readonly refusal: Refusal? = none,
  pub readonly pace: Pace = :normal,
}
  claim if @is_carrying { @routine.rig.props.any(prop => prop.cell == @cursor) }
  claim if @act_at_pickup is not none { @is_carrying }
  claim @applause >= @routine.tally.applause
  // So a verdict that's reached again after stepping back can't change the book.
  claim not beats_best(@routine.lap, @book)
  // Every change of this copy's own makes a write due.
  claim every pub method except [take_in, note_write, note_failed_write] {
    if old @book.status is :due or @book != old @book { @book.status is :due }
  }
  // Only keeping and deleting give a write a name to change.
  claim every pub method except [keep_act, delete_act] {
    @book.unwritten_names == old @book.unwritten_names or @book.unwritten_names.is_empty()
  }

spec fn beats_best(judged: Tally?, book: WorkingBook) -> Bool {
  judged is some(lap)
    and lap.verdict() == :endless
    and lap.ticks > 0
    and lap.applause * ticks_per_second / lap.ticks > rank(book.base.best)
}

pub fn App.new(filed: Book = Book.new()) -> App {
  App { routine: Routine.new(Rig.new(), Scene.opening()), book: WorkingBook.new(filed) }
}

pub fn App.toggle_pace(edit self, pace: Pace) {
  @pace = if @pace == pace { :normal } else { pace }
}

pub fn App.run_frame(edit self) {
  claim never panics except [count_up]
  claim terminates
  claim @has_run(old self, old @pace.ticks_per_frame)

  for done in 0..@pace.ticks_per_frame {
    invariant @has_run(old self, done)
    invariant if old @book.status is :due or @book != old @book { @book.status is :due }

    @tick()
  }
}

pub fn App.single_step(edit self) {
  claim never panics except [count_up]
  claim terminates
  claim @has_run(old self, 1) and @routine.remembers_one_more_than(old @routine)
  claim @has_only_moved_in_time(old self) or beats_best(@routine.lap, old @book)

  @pace = :paused
  @tick()
}

pub fn App.step_back(edit self) {
  claim never panics
  claim terminates
  claim @routine.rig == old @routine.rig and @has_only_moved_in_time(old self)
  claim if old @routine.steps_back == 0 {
    identical(self, App { ..old self, pace: :paused, refusal: :cannot_step_back })
  } else {
    @routine.scene == (old @routine).scene_before(1)
      and @routine.tally.ticks == old @routine.tally.ticks - 1
      and @routine.steps_back == old @routine.steps_back - 1
      and (old @routine).remembers_one_more_than(@routine)
      and (old self).has_run(self, 1)
      and @pace == :paused
      and @refusal is none
  }

  @pace = :paused
  feat = @routine.step_back() else {
    @refusal = :cannot_step_back
    return
  }

  @refusal = none
  @applause -= feat.points()
}

// Whether the book, the edits, the cursor and the carry are all as they were.
spec fn App.has_only_moved_in_time(self, before: App) -> Bool {
  @book == before.book
    and (@edits, @act_at_pickup) == (before.edits, before.act_at_pickup)
    and (@cursor, @is_carrying) == (before.cursor, before.is_carrying)
}

// Nothing calls this. Its claim is that going back and then as far forward changes nothing but the
// pace and the refusal.
pub fn step_back_and_forward(edit state: App, ticks: Size) {
  proved require ticks <= state.routine.steps_back
  claim state.routine.is_at_same_tick(old state.routine) and state.has_only_moved_in_time(old state)
  claim state.applause == old state.applause
  claim state.routine.past == old state.routine.past

  if ticks == 0 { return }
  spec before = state
  state.step_back()
  step_back_and_forward(edit state, ticks - 1)
  prove state.has_only_moved_in_time(before)
  spec earlier = state.routine
  prove before.routine.remembers_one_more_than(earlier)
  state.single_step()
  prove state.routine.tally.ticks == before.routine.tally.ticks
  proof routine.the_way_to_a_tick_is_forgotten(state.routine, before.routine)
  prove state.routine.lap == before.routine.lap
  proof routine.a_replayed_tick_has_the_same_past(state.routine, before.routine, earlier)
}

// Whether the act has moved on by this many ticks, and the applause has grown by what they earned.
spec fn App.has_run(self, before: App, ticks: Int) -> Bool {
  (rig, scene) = (before.routine.rig, before.routine.scene)
  @routine.rig == rig
    and @routine.scene == future.later(rig, scene, ticks)
    and @applause == before.applause + tally.total(rig, scene, ticks, :applause)
}

fn App.tick(edit self) {
  // Only an endless routine sets a record, and only by beating the old one.
  claim @book.base.best
    == if @routine.lap is some(lap)
        and lap.verdict() == :endless
        and rating(lap) > rank(old @book.base.best) {
          some(Kept { act: @routine.act(), rating: rating(lap) })
        } else {
          old @book.base.best
        }

  claim @book.named() == (old @book).named() and @book.base.last_time == old @book.base.last_time
  claim @refusal != :cannot_step_back
  claim @routine.tally.ticks == old @routine.tally.ticks + 1
  claim @routine.steps_back == min(old @routine.steps_back + 1, 250)

  feat = @routine.tick()
  if @refusal == :cannot_step_back { @refusal = none }
  @applause = count_up(@applause, feat.points())
  if endless_rating(@routine) is some(earned) and @book.base.is_beaten_by(earned) {
    @book.keep_as_best(@routine.act(), earned)
  }
}
