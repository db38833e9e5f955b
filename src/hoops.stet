// How hoops turn, and whether a body gets through one.
//
// A hoop is seen from the side, and turns like a propeller. A body that flies at its opening clears
// it, and one that flies at its rim clips it.
import math { pi }
import ./motion { Body }
import ./rigging { Phase, Prop, hoop_period }
import ./ring { Cell }

pub const radius = 48

// In ticks. A body that rises from the bottom of a hoop to its top and drops back takes the
// longest.
const longest_visit = 30

// From a hoop's middle to its rim.
pub data Spoke { x: i8, y: i8 }

// Rounded once, when the program is built, so the act itself never touches a fraction.
const spokes = List.filled_by(hoop_period, step => {
  angle = pi * F64(step) / F64(hoop_period)
  Spoke { x: share_of_radius(angle.cos()), y: share_of_radius(angle.sin()) }
})

fn share_of_radius(share: F64) -> i8 {
  i8((share * F64(radius)).round().to_int() else panic("a sine is finite"))
}

pub fn turned(phase: Phase) -> Phase { (phase + 1) % hoop_period }

pub fn spoke(lead: Phase, phase: Phase) -> Spoke { spokes[(lead + phase) % hoop_period] }

pub type Passage = apart | cleared | clipped

// What a prop does to a body that moves from `before` to `after` in one tick. A hoop has to be
// open at the end of each approach to its middle, and is cleared once for each pass through it.
pub fn passage(prop: Prop, phase: Phase, before: Body, after: Body) -> Passage {
  // Only a hoop is cleared or clipped, and only by a body whose waist comes within its rim.
  claim if result is not :apart {
    prop.kind is :hoop(_) and (is_in_reach(before, prop.cell) or is_in_reach(after, prop.cell))
  }

  claim if result is not :apart and prop.kind is :hoop(lead) {
    (result is :cleared) == is_45_degrees_off(spoke(lead, phase), before)
  }

  // A closed hoop lets nobody by.
  claim if prop.kind is :hoop(lead) and ends_approach(prop.cell, before, after) {
    (result is :clipped) == not is_45_degrees_off(spoke(lead, phase), before)
  }

  // Whoever flies in is due to be judged, and can't get out again until they have been.
  claim if prop.kind is :hoop(_)
      and result is :apart
      and (flies_into(prop.cell, before, after) or is_due(before, prop.cell)) {
    is_due_before_leaving(after, prop.cell, longest_visit)
  }

  :hoop(lead) = prop.kind else return :apart
  if not ends_approach(prop.cell, before, after) { return :apart }
  if not is_open(spoke(lead, phase), before) { return :clipped }
  if pass_goes_on(prop.cell, lead, phase, before, after) { :apart } else { :cleared }
}

// An approach ends when the body's waist is closest to the hoop's middle, or else as it leaves.
fn ends_approach(hoop: Cell, before: Body, after: Body) -> Bool {
  (is_within(before, hoop) or is_within(after, hoop))
    and is_nearing(before, hoop)
    and not is_due(after, hoop)
}

// An arc that peaks inside a hoop can approach its middle twice. That's all one pass, unless the
// second approach goes back through the hoop the other way.
fn pass_goes_on(hoop: Cell, lead: Phase, phase: Phase, before: Body, after: Body) -> Bool {
  claim if result { is_due_before_leaving(after, hoop, longest_visit) }

  var flier = after, now = turned(phase)
  for tick in 0..longest_visit {
    invariant if is_due_before_leaving(flier, hoop, longest_visit - tick) {
      is_due_before_leaving(after, hoop, longest_visit)
    }

    if not is_within(flier, hoop) { break }
    if ends_approach(hoop, flier, flier.moved()) {
      // Each time that the spokes start over, they point to the opposite side of the rim.
      has_flipped = (lead + now) % hoop_period < (lead + phase) % hoop_period
      way = speed_across(spoke(lead, phase), before).sign()
      return speed_across(spoke(lead, now), flier).sign() == if has_flipped { -way } else { way }
    }

    flier = flier.moved()
    now = turned(now)
  }

  false
}

spec fn is_due_before_leaving(body: Body, hoop: Cell, ticks: Int) -> Bool {
  is_in_reach(body, hoop)
    and (is_due(body, hoop) or (ticks > 0 and is_due_before_leaving(body.moved(), hoop, ticks - 1)))
}

pub spec fn is_in_reach(body: Body, hoop: Cell) -> Bool {
  // These spare other proofs the squares.
  claim if result {
    (body.at.x - hoop.middle_x()).abs() <= radius
      and (body.waist_y() - hoop.middle_y()).abs() <= radius
  }

  claim if result and body.waist_y() == hoop.middle_y() + radius { body.at.x == hoop.middle_x() }

  square(body.at.x - hoop.middle_x()) + square(body.waist_y() - hoop.middle_y()) <= square(radius)
}

spec fn flies_into(hoop: Cell, before: Body, after: Body) -> Bool {
  not is_in_reach(before, hoop)
    and is_in_reach(after, hoop)
    and after.at.x == before.at.x + before.vx
    and (after.at.y == before.at.y + before.vy or hits_roof_above(hoop, before, after))
}

spec fn hits_roof_above(hoop: Cell, before: Body, after: Body) -> Bool {
  after == before.moved() and after.at.y == ring.roof and hoop.top() <= ring.roof
}

// The cosine of the angle between the path and the rim, squared, is at most a half.
spec fn is_45_degrees_off(rim: Spoke, body: Body) -> Bool {
  2 * square(body.vx * rim.x + body.vy * rim.y)
    <= (square(body.vx) + square(body.vy)) * (square(rim.x) + square(rim.y))
}

spec fn square(n: Int) -> Int { n * n }

// Whether a hoop has yet to judge this body. Gravity can turn a body toward the middle just as it
// leaves the rim, so that it's nearing isn't enough.
fn is_due(body: Body, hoop: Cell) -> Bool { is_within(body, hoop) and is_nearing(body, hoop) }

fn is_within(body: Body, hoop: Cell) -> Bool {
  (dx, dy) = (hoop.middle_x() - body.at.x, hoop.middle_y() - body.waist_y())
  dx * dx + dy * dy <= radius * radius
}

fn is_nearing(body: Body, hoop: Cell) -> Bool {
  (hoop.middle_x() - body.at.x) * body.vx + (hoop.middle_y() - body.waist_y()) * body.vy > 0
}

// A hoop is open to a body whose path is at least 45 degrees off its plane.
fn is_open(rim: Spoke, body: Body) -> Bool {
  claim result == is_45_degrees_off(rim, body)

  across = speed_across(rim, body)
  along = body.vx * rim.x + body.vy * rim.y

  // These are the sine and the cosine, each times both lengths.
  prove square(across) + square(along)
    == (square(body.vx) + square(body.vy)) * (square(rim.x) + square(rim.y))
  proof squares_keep_order(across, along)
  across.abs() >= along.abs()
}

// How fast a body crosses a hoop's plane, times the radius. The sign says which way.
fn speed_across(rim: Spoke, body: Body) -> Int { body.vx * rim.y - body.vy * rim.x }

proof fn squares_keep_order(a: Int, b: Int) {
  claim (a.abs() >= b.abs()) == (square(a) >= square(b))
}
