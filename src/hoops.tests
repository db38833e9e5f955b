import ./helpers { hoop, platform }
import ./motion { Velocity }
import ./ring { Point }

const flat = 0
const upright = hoop_period / 2

// Moves a body in a straight line past cell (60, 10), `above` units over its middle, and lists what
// the prop does to it.
fn fly_past(prop: Prop, phase: Phase, vx: Velocity, vy: Velocity, above: Int = 0) -> List<Passage> {
  path = List.filled_by(21, i => {
    Body { at: Point { x: 968 + vx * (i - 10), y: 304 + above + vy * (i - 10) }, vx, vy }
  })

  List.filled_by(20, i => passage(prop, phase, path[i], path[i + 1])).filter(met => met != :apart)
}

test "a body clears a hoop's opening and clips its rim, once for each pass" {
  speed = each(-20, -7, 1, 7, 20)
  expect fly_past(hoop(60, 10), upright, speed, 0) == [:cleared]
  expect fly_past(hoop(60, 10), flat, speed, 0) == [:clipped]
  expect fly_past(hoop(60, 10), flat, 0, speed) == [:cleared]
  expect fly_past(hoop(60, 10), upright, 0, speed) == [:clipped]
}

test "a hoop opens at 45 degrees" {
  expect fly_past(hoop(60, 10), each(11, 37), 5, 0) == [:clipped]
  expect fly_past(hoop(60, 10), each(12, 36), 5, 0) == [:cleared]
}

test "a hoop's lead turns it ahead of the others" {
  expect fly_past(hoop(60, 10, lead: upright), flat, 5, 0) == [:cleared]
}

test "only a hoop that's within reach counts" {
  expect fly_past(hoop(60, 10), upright, 5, 0, above: radius) == [:cleared]
  expect fly_past(hoop(60, 10), each(flat, upright), 5, 0, above: radius + 1).is_empty()
  expect fly_past(platform(60, 10), flat, 5, 0).is_empty()
}

test "a body that grazes the rim near the top of its arc is judged" {
  before = Body { at: Point { x: 968 - 16, y: 240 + 45 }, vx: 6, vy: 2 }
  expect is_inside(before) and not is_inside(before.moved())
  expect passage(hoop(60, 8), flat, before, before.moved()) == :clipped
}

test "no arc gets inside a hoop's rim and out again without being judged" {
  prop = hoop(60, 8)
  (vx, vy) = (each(0..=10), each(0..=29))
  for x in 840..970 by 3 {
    for y in 40..200 by 7 {
      var body = Body { at: Point { x, y }, vx, vy }, has_entered = false, is_judged = false
      if is_inside(body) { continue }
      while not body.touches_net() {
        next = body.moved()
        if is_inside(next) { has_entered = true }
        if passage(prop, flat, body, next) is not :apart { is_judged = true }
        body = next
      }

      expect (x, y, is_judged) == (x, y, has_entered)
    }
  }
}

test "a visit to a hoop counts once for each way that it goes through, wherever the arc peaks" {
  (lead, vx) = (6 * each(0..8), each(-10..=10))
  prop = hoop(60, 8, lead)
  for right in -60..=60 by 5 {
    for above in -50..=90 {
      // It rises for 17 ticks, by 153 units.
      var body = Body { at: Point { x: 968 + right - 17 * vx, y: 240 + above - 153 }, vx, vy: 17 }
      var ways = Set<Bool>(), cleared = 0
      for tick in 0..36 {
        next = body.moved()
        met = passage(prop, tick, body, next)
        if met is :clipped { break }
        if met is :cleared { cleared += 1 }
        if could_clip(body, next) { ways.add(is_going_in_at_back(body, lead + tick)) }
        if not is_inside(next) {
          expect (right, above, cleared) == (right, above, ways.size)
          (ways, cleared) = (Set(), 0)
        }

        body = next
      }
    }
  }
}

// Whether a hoop in cell (60, 8) has to be open on this step. Every path clips at one of these.
fn could_clip(before: Body, after: Body) -> Bool {
  [0, 16, 32].any(phase => passage(hoop(60, 8), phase, before, after) is :clipped)
}

// A hoop's back is the face that was underneath before it turned for this many ticks.
fn is_going_in_at_back(body: Body, ticks: Int) -> Bool {
  angle = pi * F64(ticks) / 48.0
  F64(body.vy) * angle.cos() > F64(body.vx) * angle.sin()
}

// Whether a body's waist is inside the rim of a hoop in cell (60, 8).
fn is_inside(body: Body) -> Bool {
  (body.at.x - 968).pow(2) + (body.at.y - 240).pow(2) <= 48 * 48
}
