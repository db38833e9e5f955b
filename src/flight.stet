// A flight among the props: one tick of it, and a prediction of the rest.
//
// A flight depends on the props and never on other tumblers, which is why it can be predicted
// exactly.
import ./hoops
import ./motion { Body, Speed }
import ./rigging { Phase, Prop, Rig, Tilt }
import ./ring { Cell, Perch, Point }
import ./seesaw { End }

// How many ticks ahead a tumbler can see. Trampolines can keep a body up forever.
pub const foresight = 300

const softest_bounce = 18
const tilted_bounce_drift = 6

pub type Ending = platform(Perch) | seesaw(End, Speed) | miss

// One tick of a flight. `hoops` counts those that the body cleared.
pub data Move { body: Body, hoops: Size = 0, is_bounce: Bool = false, ending: Ending? = none }

// Moves a body on by a tick. `phase` is where the hoops are at the start of that tick.
pub fn fly(rig: Rig, phase: Phase, body: Body) -> Move {
  claim never panics

  // Clipping any hoop is a miss.
  claim every prop in rig.props {
    if hoops.passage(prop, phase, body, result.body) is :clipped { result.ending == :miss }
  }

  // The hoops that count are those that this very step clears. A clip spoils them all.
  claim result.hoops
    == if clips_a_hoop(rig, phase, body, result.body) {
      0
    } else {
      rig.props.count(prop => hoops.passage(prop, phase, body, result.body) is :cleared)
    }

  // A landing is on top of something that's really there.
  claim if result.ending is some(:platform(cell)) {
    rig.has_platform(cell) and stands_on(cell, rigging.reach(:platform), result.body.at)
  }

  claim if result.ending is some(:seesaw(end, speed)) {
    stands_on(ring.seesaw_pivot, ring.seesaw_reach, result.body.at)
      and seesaw.is_on_side(end, result.body.at.x)
      and speed == -body.vy
  }

  // Nobody falls through the seesaw or a platform, unless they clip a hoop just then.
  claim if not clips_a_hoop(rig, phase, body, result.body) {
    drops_onto(ring.seesaw_pivot, ring.seesaw_reach, body) == (result.ending is some(:seesaw(_, _)))
  }

  claim every perch: Perch {
    if rig.has_platform(perch) and not clips_a_hoop(rig, phase, body, result.body) {
      drops_onto(perch, rigging.reach(:platform), body) == (result.ending == :platform(perch))
    }
  }

  // Nor through a trampoline, and nothing else bounces them.
  claim every prop in rig.props {
    if prop.kind is :trampoline(_)
        and drops_onto(prop.cell, rigging.reach(prop.kind), body)
        and not clips_a_hoop(rig, phase, body, result.body) {
      result.is_bounce and result.body.at.y == prop.cell.top()
    }
  }

  claim if result.is_bounce {
    result.ending is none and result.body.vy > 0 and any prop in rig.props {
      prop.kind is :trampoline(_) and drops_onto(prop.cell, rigging.reach(prop.kind), body)
    }
  }

  // Otherwise a body flies freely. It always does inside a hoop, which `passage` relies on.
  claim if result.ending is none and not result.is_bounce { result.body == body.moved() }
  claim every prop in rig.props {
    if prop.kind is :hoop(_)
        and (hoops.is_in_reach(result.body, prop.cell)
          or hoops.is_in_reach(body.moved(), prop.cell)) {
      result.body == body.moved()
    }
  }

  // Nobody gets below the net, and reaching it is a miss. Nothing but a hoop or the net is one.
  claim result.body.at.y >= ring.net_height
  claim if result.body.at.y == ring.net_height { result.ending == :miss }
  claim if result.ending == :miss {
    clips_a_hoop(rig, phase, body, result.body) or result.body.touches_net()
  }

  move = move_ignoring_hoops(rig, body)
  if rig.props.any(prop => hoops.passage(prop, phase, body, move.body) is :clipped) {
    return Move { body: move.body, ending: :miss }
  }

  cleared = rig.props.count(prop => hoops.passage(prop, phase, body, move.body) is :cleared)
  Move { ..move, hoops: cleared }
}

pub spec fn stands_on(cell: Cell, reach: Int, feet: Point) -> Bool {
  feet.y == cell.top() and cell.column - reach <= feet.x / ring.cell_width <= cell.column + reach
}

// Whether a body's next step takes its feet down to a surface, or through it.
pub spec fn drops_onto(cell: Cell, reach: Int, body: Body) -> Bool {
  body.at.y + body.vy <= cell.top() < body.at.y
    and (cell.column - reach) * ring.cell_width <= body.at.x + body.vx
    and body.at.x + body.vx < (cell.column + reach + 1) * ring.cell_width
}

spec fn clips_a_hoop(rig: Rig, phase: Phase, before: Body, after: Body) -> Bool {
  rig.props.any(prop => hoops.passage(prop, phase, before, after) is :clipped)
}

fn move_ignoring_hoops(rig: Rig, body: Body) -> Move {
  next = body.moved()
  speed = max(-body.vy, 0)
  if comes_down_on(ring.seesaw_pivot, ring.seesaw_reach, body.at, next.at) {
    end = seesaw.end_at(next.at.x)
    return Move { body: set_on(ring.seesaw_pivot, next), ending: :seesaw(end, speed) }
  }

  prop = prop_underfoot(rig, body.at, next.at)
    else return Move { body: next, ending: if next.touches_net() { :miss } else { none } }

  if prop.kind is :trampoline(tilt) {
    Move { body: bounced(set_on(prop.cell, next), speed, tilt), is_bounce: true }
  } else {
    Move { body: set_on(prop.cell, next), ending: :platform(prop.cell) }
  }
}

fn prop_underfoot(rig: Rig, from: Point, to: Point) -> Prop? {
  if catches(rigging.ladder_perch, from, to) { return rigging.ladder_perch }
  rig.props.first_where(prop => catches(prop, from, to))
}

fn catches(prop: Prop, from: Point, to: Point) -> Bool {
  prop.kind is not :hoop(_) and comes_down_on(prop.cell, rigging.reach(prop.kind), from, to)
}

// A body that's on its way up passes in front of a surface.
fn comes_down_on(cell: Cell, reach: u8, from: Point, to: Point) -> Bool {
  to.y <= cell.top() < from.y and (to.x / ring.cell_width - cell.column).abs() <= reach
}

fn set_on(cell: Perch, body: Body) -> Body {
  Body { ..body, at: Point { x: body.at.x, y: cell.top() } }
}

fn bounced(body: Body, speed: Speed, tilt: Tilt) -> Body {
  vx = match tilt {
    :level => body.vx
    :rightward => tilted_bounce_drift
    :leftward => -tilted_bounce_drift
  }

  Body { at: body.at, vx, vy: max(speed, softest_bounce) }
}

// Whether a flight reaches a platform or the seesaw within this many ticks, with no miss on the
// way.
pub spec fn ends_safely(rig: Rig, phase: Phase, body: Body, ticks: Int) -> Bool {
  if ticks <= 0 { return false }
  move = fly(rig, phase, body)
  ending = move.ending else return ends_safely(rig, hoops.turned(phase), move.body, ticks - 1)
  ending is not :miss
}

// Whether a flight has this ending, after exactly this many ticks.
pub spec fn ends_with(rig: Rig, phase: Phase, body: Body, ending: Ending, ticks: Int) -> Bool {
  if ticks <= 0 { return false }
  move = fly(rig, phase, body)
  if move.ending is some(reached) { return ticks == 1 and reached == ending }
  ends_with(rig, hoops.turned(phase), move.body, ending, ticks - 1)
}

// The rest of a flight, which ends on its last tick.
pub data Arc { ending: Ending, ticks: Size, hoops: Size, bounces: Size }

// Returns none if the body would still be in the air after `foresight` ticks.
pub fn predict(rig: Rig, phase: Phase, body: Body) -> Arc? {
  claim (result is some(arc) and arc.ending is not :miss)
    == ends_safely(rig, phase, body, foresight)
  claim if result is some(arc) {
    arc.ticks <= foresight and ends_with(rig, phase, body, arc.ending, arc.ticks)
  }

  var flier = body, now = phase, cleared = 0, bounces = 0
  for tick in 0..foresight {
    invariant ends_safely(rig, phase, body, foresight)
      == ends_safely(rig, now, flier, foresight - tick)
    invariant every ending: Ending {
      every ticks in tick + 1..=foresight {
        ends_with(rig, phase, body, ending, ticks)
          == ends_with(rig, now, flier, ending, ticks - tick)
      }
    }

    invariant 0 <= cleared <= tick * rigging.max_props

    move = fly(rig, now, flier)
    cleared += move.hoops
    if move.is_bounce { bounces += 1 }
    if move.ending is some(ending) {
      return Arc { ending, ticks: tick + 1, hoops: cleared, bounces }
    }

    flier = move.body
    now = hoops.turned(now)
  }

  none
}
