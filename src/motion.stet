// How a body moves through empty air. Gravity takes one from its upward speed each tick.
import ./ring { Point }

pub const top_speed = 32

// In units a tick.
pub type Speed = Int where 0 <= it <= top_speed
pub type Velocity = Int where -top_speed <= it <= top_speed

pub data Body { at: Point, vx: Velocity, vy: Velocity }

// The body a tick later. The roof and the net, which also runs up both sides, stop it.
pub fn Body.moved(self) -> Body {
  x = (@at.x + @vx).clamp(0, ring.width - 1)
  y = (@at.y + @vy).clamp(ring.net_height, ring.roof)
  vy = if y == ring.roof { min(@vy, 0) } else { @vy }
  Body { at: Point { x, y }, vx: @vx, vy: max(vy - 1, -top_speed) }
}

pub fn Body.waist_y(self) -> Int { @at.y + ring.cell_height }

pub fn Body.touches_net(self) -> Bool {
  @at.y <= ring.net_height or @at.x < ring.cell_width or @at.x >= ring.width - ring.cell_width
}

test "a body comes down as fast as it went up" {
  var body = Body { at: Point { x: 100, y: 100 }, vx: 3, vy: 10 }
  for _ in 0..10 { body = body.moved() }
  expect body == Body { at: Point { x: 130, y: 155 }, vx: 3, vy: 0 }
  for _ in 0..11 { body = body.moved() }
  expect body == Body { at: Point { x: 163, y: 100 }, vx: 3, vy: -11 }
}

test "the roof turns a body back" {
  body = Body { at: Point { x: 100, y: ring.roof - 1 }, vx: 0, vy: 20 }
  expect body.moved().at.y == ring.roof and body.moved().moved().at.y == ring.roof - 1
}
