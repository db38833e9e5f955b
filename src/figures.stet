// Draws the tumblers.
import ./act { Scene }
import ./drawing { Ink, Stage }
import ./motion { Body }
import ./ring
import ./troupe { Activity, Tumbler }

pub table ink(tumbler: Tumbler) -> Ink {
  :pip   => :lemon
  :mina  => :pink
  :otto  => :blue
  :greta => :green
}

// Heads grow with weight, and tell the tumblers apart without color.
pub table head(tumbler: Tumbler) -> Str {
  :pip   => "•"
  :mina  => "o"
  :otto  => "O"
  :greta => "@"
}

// An o stands for the head.
table Pose  | upper: Str | lower: Str {
  standing  | " o "      | `/Π\`
  ready     | `\o/`      | " Π "
  crouching | "<o>"      | " Λ "
  striding  | " o "      | `/Λ\`
  left_up   | `\o_`      | " Γ "
  right_up  | "_o/"      | " 7 "
  soaring   | `\o/`      | " Λ "
  rightward | "   "      | ">-o"
  inverted  | " V "      | `/o\`
  leftward  | "   "      | "o-<"
  flailing  | "~o~"      | `/ \`
  sprawled  | "* *"      | `\o/`
}

fn pose(activity: Activity) -> Pose {
  match activity {
    :heading(at, stance) if 0 < at.y < stance.perch.top() => {
      if at.y / ring.cell_height % 2 == 0 { :left_up } else { :right_up }
    }
    :heading(at, _) => if at.x / ring.cell_width / 2 % 2 == 0 { :standing } else { :striding }
    :waiting(_) => :ready
    :flying(body, _) => somersault(body)
    :riding(_) => :crouching
    :falling(_) => :flailing
    :in_net(_, _) => :sprawled
    :sliding(_) => :left_up
  }
}

// A tumbler turns over twice, around the top of an arc.
fn somersault(body: Body) -> Pose {
  if body.vy.abs() >= 16 { return :soaring }
  turn: [Pose; 4] = [:soaring, :rightward, :inverted, :leftward]
  quarters = (16 - body.vy) / 4
  turn[(if body.vx < 0 { -quarters } else { quarters }).floor_mod(4)]
}

pub fn draw_troupe(edit stage: Stage, scene: Scene) {
  for index, tumbler in Tumbler.all {
    activity = scene.activity(tumbler)
    at = activity.position()
    column = at.x / ring.cell_width
    var row = (at.y + ring.cell_height / 2) / ring.cell_height

    // Riders who share an end stand on each other's shoulders.
    if activity is :riding(_) {
      row += 2 * scene.activities[index + 1..].count(other => other == activity)
    }

    if activity is :sliding(_) {
      for below in 0..row { stage.write(column, below, "┊", :rope) }
    }

    figure = pose(activity)
    draw_part(edit stage, column, row + 1, figure.upper, tumbler)
    draw_part(edit stage, column, row, figure.lower, tumbler)
  }
}

fn draw_part(edit stage: Stage, column: Int, row: Int, part: Str, tumbler: Tumbler) {
  for offset, glyph in part.replace("o", head(tumbler)).char_list() {
    if glyph != ' ' {
      stage.write(column - 1 + offset, row, "{glyph}", ink(tumbler))
    }
  }
}

test "two riders on one end make a tower, with the heavier below" {
  var stage = Stage.new()
  activities: [Activity; 4] = [:riding(:left), :in_net(900, 0), :in_net(999, 0), :riding(:left)]
  draw_troupe(edit stage, Scene { phase: 0, activities })
  expect stage.frame.text().words().list()[..4] == ["<•>", "Λ", "<@>", "Λ"]
}

test "a tumbler who slides down has a rope to the floor" {
  var stage = Stage.new()
  activities: [Activity; 4] = [
    :sliding(ring.Point { x: 968, y: 160 }),
    :riding(:left),
    :riding(:left),
    :riding(:left),
  ]
  draw_troupe(edit stage, Scene { phase: 0, activities })
  expect stage.frame.text().count("┊") == 5 and stage.frame.text().contains(`\•_`)
}
