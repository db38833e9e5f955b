// What has to hold of each tumbler from one scene to the next. `Scene.next` claims these, and
// `Scene.on_new_rig` claims the one about edits.
import ./act { Scene }
import ./flight { Ending, ends_safely, foresight }
import ./motion { Body }
import ./rigging { Phase, Rig }
import ./ring { net_height }
import ./seesaw { End }
import ./troupe { Activity, Tumbler }

// Only a rider leaves the ground unwillingly. Anyone else takes off on a flight that ends safely.
pub spec fn jumps_only_safely(
  rig: Rig,
  next_phase: Phase,
  before: Activity,
  after: Activity,
) -> Bool {
  :flying(body, _) = after else return true
  before is :flying(_, _) | :riding(_) or ends_safely(rig, next_phase, body, foresight)
}

// A flier does just what `fly` says, which is what predictions are made of.
pub spec fn follows_flight(rig: Rig, phase: Phase, before: Activity, after: Activity) -> Bool {
  :flying(body, launch) = before else return true
  move = flight.fly(rig, phase, body)
  ending = move.ending else return after == :flying(move.body, launch)
  is_outcome_of(ending, after) and (after is :riding(_) or after.position() == move.body.at)
}

pub spec fn is_outcome_of(ending: Ending, activity: Activity) -> Bool {
  match ending {
    :platform(perch) => activity is :heading(_, stance) and stance.perch == perch
    :seesaw(end, _) => activity == :riding(end)
    :miss => activity is :falling(_)
  }
}

// The only way onto an end of the seesaw is to come down on that side of its board.
pub spec fn rides_where_they_came_down(before: Activity, after: Activity) -> Bool {
  :riding(end) = after else return true
  :flying(body, _) = before else return before == after
  flight.drops_onto(ring.seesaw_pivot, ring.seesaw_reach, body)
    and seesaw.is_on_side(end, body.at.x + body.vx)
}

// A miss starts a fall above the net, and a fall goes straight down on every tick until it's there.
pub spec fn misses_into_net(rig: Rig, phase: Phase, before: Activity, after: Activity) -> Bool {
  match before {
    :flying(body, _) if flight.fly(rig, phase, body).ending == :miss => {
      after is :falling(missed) and missed.at.y >= net_height
    }
    :falling(body) if body.at.y > net_height => {
      after is :falling(lower) and lower.at.x == body.at.x and net_height <= lower.at.y < body.at.y
    }
    :falling(body) => after is :in_net(x, _) and x == body.at.x
    else => true
  }
}

// Only a miss starts a fall, and only a fall leads into the net.
pub spec fn falls_only_by_missing(
  rig: Rig,
  phase: Phase,
  before: Activity,
  after: Activity,
) -> Bool {
  match after {
    :falling(_) => before is :falling(_)
      or (before is :flying(body, _) and flight.fly(rig, phase, body).ending == :miss)
    :in_net(_, _) => before is :falling(_) | :in_net(_, _)
    else => true
  }
}

// Each arrival in the net counts as one fall, and nobody stays there for good.
pub spec fn counts_each_fall_once(before: Activity, after: Activity) -> Bool {
  after.has_just_hit_net() == (after is :in_net(_, _) and before is not :in_net(_, _))
    and if before is :in_net(_, was_left) and after is :in_net(_, left) { left < was_left }
}

// Nobody drops to the floor. The ways down there are out of the net, and by a rope.
pub spec fn reaches_floor_gently(before: Activity, after: Activity) -> Bool {
  if before.position().y >= net_height and after.position().y < net_height {
    before is :in_net(_, _) | :sliding(_)
  }
}

// A rider is thrown up and outward if somebody lands on the other end. Otherwise they stay put,
// except that the lightest climbs down if the whole troupe is riding.
pub spec fn is_thrown_by_landings(before: Scene, after: Scene, tumbler: Tumbler) -> Bool {
  :riding(end) = before.activity(tumbler) else return true
  has_landing = any lander: Tumbler {
    before.activity(lander) is :flying(_, _)
      and after.activity(lander) is :riding(struck)
      and struck != end
  }

  tops_whole_troupe = every other: Tumbler {
    before.activity(other) is :riding(_) and tumbler.weight <= other.weight
  }

  if has_landing {
    after.activity(tumbler) is :flying(body, :thrown) and is_throw_from(end, body)
  } else if tops_whole_troupe {
    after.activity(tumbler) == :sliding(end.seat())
  } else {
    after.activity(tumbler) == :riding(end)
  }
}

pub spec fn is_throw_from(end: End, body: Body) -> Bool {
  body.at == end.seat() and body.vy > 0 and if end is :left { body.vx < 0 } else { body.vx > 0 }
}

// Nobody stands on thin air, and nobody flies or falls below the net. Those on their way to the
// ladder's top may be on the floor or the ladder.
pub spec fn has_footing(rig: Rig, activity: Activity) -> Bool {
  if activity is :flying(body, _) | :falling(body) { return body.at.y >= net_height }
  :heading(_, stance) | :waiting(stance) = activity else return true
  at = activity.position()
  is_on_ladder = at.x == ring.ladder_top.middle_x() and at.y <= ring.ladder_top.top()
  rig.has_platform(stance.perch)
    and (flight.stands_on(stance.perch, rigging.reach(:platform), at)
      or (stance.perch == ring.ladder_top and (at.y == 0 or is_on_ladder)))
}

pub spec fn loses_platform(new_rig: Rig, activity: Activity) -> Bool {
  activity is :heading(_, stance) | :waiting(stance) and not new_rig.has_platform(stance.perch)
}

// An edit makes whoever loses their platform fall from where they stood, and disturbs nobody else.
pub spec fn is_after_edit(new_rig: Rig, before: Scene, after: Scene) -> Bool {
  after.phase == before.phase and every tumbler: Tumbler {
    if loses_platform(new_rig, before.activity(tumbler)) {
      after.activity(tumbler) is :falling(body) and body.at == before.activity(tumbler).position()
    } else {
      after.activity(tumbler) == before.activity(tumbler)
    }
  }
}
