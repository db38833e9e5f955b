// Draws the tent, its fixtures and the props.
import math { tau }
import ./hoops
import ./rigging { Phase, Prop, Tilt }
import ./ring { Cell, ladder_top, seesaw_pivot }
import ./seesaw { End }
import ./drawing { Stage, dot_size }

pub fn draw_tent(edit stage: Stage) {
  for column in 0..ring.columns {
    stage.write(column, ring.rows - 1, "▼", if column / 2 % 2 == 0 { :red } else { :white })
  }

  stage.write(0, ring.net_row, "╳".repeat(ring.columns), :shadow)
  for row in ring.net_row..ring.rows - 1 {
    for column in [0, ring.columns - 1] { stage.write(column, row, "╳", :shadow) }
  }

  for row in 0..ladder_top.row { stage.write_centered(ladder_top.column, row, "╟─╢", :rope) }
  draw_prop(edit stage, rigging.ladder_perch, 0)
}

pub fn draw_seesaw(edit stage: Stage, low_end: End) {
  half = ring.seesaw_reach * ring.cell_width + dot_size / 2
  for along in -half..=half by dot_size {
    x = seesaw_pivot.middle_x() + along
    y = seesaw_pivot.middle_y() - dot_size - along * low_end.direction / 4
    stage.dot(x, y, :red)
    stage.dot(x, y + dot_size, :red)
  }

  stage.write_centered(seesaw_pivot.column, seesaw_pivot.row - 1, "▟█▙", :white)
}

table trampoline_look(tilt: Tilt) -> Str {
  :level     => "╞═════╡"
  :rightward => "╞═»»»═╡"
  :leftward  => "╞═«««═╡"
}

pub fn draw_prop(edit stage: Stage, prop: Prop, phase: Phase) {
  Cell { column, row } = prop.cell
  match prop.kind {
    :platform => stage.write_centered(column, row, "▀▜▀▀▀▀▀▛▀", :wood)
    :trampoline(tilt) => stage.write_centered(column, row, trampoline_look(tilt), :teal)
    :hoop(lead) => draw_hoop(edit stage, prop.cell, hoops.spoke(lead, phase))
  }
}

// A narrow ellipse along the spoke, which is how a hoop looks from nearly side on.
fn draw_hoop(edit stage: Stage, cell: Cell, spoke: hoops.Spoke) {
  steps = 48
  for step in 0..steps {
    angle = tau * F64(step) / F64(steps)
    (along, across) = (angle.cos(), 0.35 * angle.sin())
    dx = (along * F64(spoke.x) - across * F64(spoke.y)).to_int_clamped(
      -hoops.radius,
      hoops.radius - 1,
    )
    dy = (along * F64(spoke.y) + across * F64(spoke.x)).to_int_clamped(
      -hoops.radius,
      hoops.radius - 1,
    )
    stage.dot(cell.middle_x() + dx, cell.middle_y() + dy, :orange)
  }
}
