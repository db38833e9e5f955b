// The state of the program, and what the player can do to it. It knows nothing about the screen.
import ./act { Scene }
import ./applause { Feat }
import ./rigging { Rig }
import ./routine { Routine }

pub const ticks_per_second = 25

// How long arcs and misses stay on the screen, for the player to put props under them.
const history_ticks = 10 * ticks_per_second

// A scene, and what happened in the tick that led to it.
pub data Snapshot { scene: Scene, feat: Feat }

pub type App {
  pub readonly routine: Routine,
  // Oldest first.
  pub readonly history: Deque<Snapshot> = Deque(),
}

pub fn App.new() -> App { App { routine: Routine.new(Rig.new(), Scene.opening()) } }

pub fn App.tick(edit self) {
  feat = @routine.tick()
  @history.push_back(Snapshot { scene: @routine.scene, feat })
  if @history.size > history_ticks { @history.pop_front() }
}
