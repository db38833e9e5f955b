// The seesaw's two ends, and how hard it throws.
import ./motion { Body, Speed }
import ./ring { Point, X, seesaw_pivot }

pub table End | direction: Int {
  left        | -1
  right       | 1
}

pub table End.other(self) -> End {
  :left  => :right
  :right => :left
}

// In kilograms.
pub type Weight = Int where 1 <= it <= heaviest

const heaviest = 200

pub type Energy = Int where 0 <= it <= heaviest * motion.top_speed * motion.top_speed

// A rider pushes off as well, so even the softest throw gets clear of the board. The hardest stops
// just short of the roof.
const softest_throw = 16
const hardest_throw = 29

// The board throws outward, away from its pivot.
const throw_drift = 4

// The very middle of the board belongs to the right end.
pub spec fn is_on_side(end: End, x: Int) -> Bool { (end is :left) == (x < seesaw_pivot.middle_x()) }

pub fn end_at(x: X) -> End {
  if x < seesaw_pivot.middle_x() { :left } else { :right }
}

// Where a rider stands, with this end down.
pub fn End.seat(self) -> Point {
  claim is_on_side(self, result.x)
  claim (result.x / ring.cell_width - seesaw_pivot.column).abs() <= ring.seesaw_reach

  x = seesaw_pivot.middle_x() + @direction * (ring.seesaw_reach - 1) * ring.cell_width
  Point { x, y: seesaw_pivot.row * ring.cell_height }
}

// The energy that a landing passes through the board, which soaks up a quarter of it.
pub fn impact(weight: Weight, speed: Speed) -> Energy { weight * speed * speed * 3 / 4 }

pub fn throw(end: End, weight: Weight, energy: Size) -> Body {
  claim result.at == end.seat() and result.vy > 0

  vy = (energy / weight).isqrt().clamp(softest_throw, hardest_throw)
  Body { at: end.seat(), vx: end.direction * throw_drift, vy }
}

test "a lighter rider, a heavier lander or a faster landing makes a higher throw" {
  expect throw(:left, 60, impact(60, 24)).vy == 20
  expect throw(:left, 40, impact(60, 24)).vy == 25
  expect throw(:left, 60, impact(80, 24)).vy == 24
  expect throw(:left, 60, impact(60, 30)).vy == 25
}

test "every throw comes down beyond its end of the board, and stays under the roof" {
  end = each(End.all)
  var body = throw(end, 60, each(0, 30_000, 1_000_000))
  while body.vy > 0 or body.at.y > seesaw_pivot.top() {
    body = body.moved()
    expect body.at.y < ring.roof
  }

  expect (body.at.x / ring.cell_width - seesaw_pivot.column) * end.direction > ring.seesaw_reach
}
