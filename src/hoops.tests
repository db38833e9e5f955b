import ./helpers { hoop, platform }
import ./motion { Velocity }
import ./ring { Point }

const flat = 0
const upright = hoop_period / 2

// Moves a body in a straight line past cell (60, 10), `above` units over its middle, and lists what
// the prop does to it.
fn fly_past(prop: Prop, phase: Phase, vx: Velocity, vy: Velocity, above: Int = 0) -> List<Passage> {
  path = List.filled_by(21, i => {
    Body { at: Point { x: 968 + vx * (i - 10), y: 304 + above + vy * (i - 10) }, vx, vy }
  })

  List.filled_by(20, i => passage(prop, phase, path[i], path[i + 1])).filter(met => met != :apart)
}

test "a body clears a hoop's opening and clips its rim, once for each pass" {
  speed = each(-20, -7, 1, 7, 20)
  expect fly_past(hoop(60, 10), upright, speed, 0) == [:cleared]
  expect fly_past(hoop(60, 10), flat, speed, 0) == [:clipped]
  expect fly_past(hoop(60, 10), flat, 0, speed) == [:cleared]
  expect fly_past(hoop(60, 10), upright, 0, speed) == [:clipped]
}

test "a hoop opens at 45 degrees" {
  expect fly_past(hoop(60, 10), each(11, 37), 5, 0) == [:clipped]
  expect fly_past(hoop(60, 10), each(12, 36), 5, 0) == [:cleared]
}

test "a hoop's lead turns it ahead of the others" {
  expect fly_past(hoop(60, 10, lead: upright), flat, 5, 0) == [:cleared]
}

test "only a hoop that's within reach counts" {
  expect fly_past(hoop(60, 10), upright, 5, 0, above: radius) == [:cleared]
  expect fly_past(hoop(60, 10), each(flat, upright), 5, 0, above: radius + 1).is_empty()
  expect fly_past(platform(60, 10), flat, 5, 0).is_empty()
}

test "a body that grazes the rim near the top of its arc is judged" {
  before = Body { at: Point { x: 968 - 16, y: 240 + 45 }, vx: 6, vy: 2 }
  expect is_inside(before) and not is_inside(before.moved())
  expect passage(hoop(60, 8), flat, before, before.moved()) == :clipped
}

test "no arc gets inside a hoop's rim and out again without being judged" {
  prop = hoop(60, 8)
  (vx, vy) = (each(0..=10), each(0..=29))
  for x in 840..970 by 3 {
    for y in 40..200 by 7 {
      var body = Body { at: Point { x, y }, vx, vy }, has_entered = false, is_judged = false
      if is_inside(body) { continue }
      while not body.touches_net() {
        next = body.moved()
        if is_inside(next) { has_entered = true }
        if passage(prop, flat, body, next) is not :apart { is_judged = true }
        body = next
      }

      expect (x, y, is_judged) == (x, y, has_entered)
    }
  }
}

// Whether a body's waist is inside the rim of a hoop in cell (60, 8).
fn is_inside(body: Body) -> Bool {
  (body.at.x - 968).pow(2) + (body.at.y - 240).pow(2) <= 48 * 48
}
