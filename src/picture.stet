// Draws the whole ring, from back to front.
import extra/tui { Frame }
import ./app { App }
import ./drawing { Ink, Stage }
import ./figures
import ./ring
import ./routine { Routine }
import ./scenery
import ./troupe { Tumbler }

// For how many ticks a trail keeps its tumbler's color.
const fresh_trail = 14

pub fn draw(state: App) -> Frame {
  scene = state.routine.scene
  var stage = Stage.new()
  draw_trails(edit stage, state.routine)
  scenery.draw_tent(edit stage)
  draw_misses(edit stage, state.routine)
  scenery.draw_seesaw(edit stage, scene.low_end())
  for prop in state.routine.rig.props { scenery.draw_prop(edit stage, prop, scene.phase) }
  figures.draw_troupe(edit stage, scene)
  draw_cursor(edit stage, state)
  if state.pace is not :normal {
    stage.write_centered(
      ring.columns / 2,
      ring.rows - 1,
      " {state.pace.name.upper_ascii()} ",
      :gold,
    )
  }

  stage.frame
}

fn draw_trails(edit stage: Stage, routine: Routine) {
  for ago in reverse 0..routine.ticks_in_view() {
    scene = routine.scene_ago(ago)
    is_fresh = ago < fresh_trail
    if not is_fresh and scene.phase % 3 != 0 { continue }
    for tumbler in Tumbler.all {
      :flying(body, _) = scene.activity(tumbler) else continue
      stage.dot(body.at.x, body.waist_y(), if is_fresh { figures.ink(tumbler) } else { :shadow })
    }
  }
}

fn draw_misses(edit stage: Stage, routine: Routine) {
  for ago in 0..routine.ticks_in_view() {
    for activity in routine.scene_ago(ago).activities {
      if activity is :in_net(x, _) { stage.write(x / ring.cell_width, ring.net_row, "●", :red) }
    }
  }
}

fn draw_cursor(edit stage: Stage, state: App) {
  ink: Ink = if state.is_carrying { :gold } else { :white }
  if state.selected() is some(prop) {
    stage.write(prop.area().left - 1, prop.cell.row, "[", ink)
    stage.write(prop.area().right + 1, prop.cell.row, "]", ink)
  }

  stage.write(state.cursor.column, state.cursor.row, "╋", ink)
}
