// What has to hold of each tumbler from one scene to the next. `Scene.next` claims all of these.
import ./act { Scene }
import ./flight { ends_safely, foresight }
import ./rigging { Phase, Rig }
import ./ring { net_height }
import ./troupe { Activity, Tumbler }

// Only a rider leaves the ground unwillingly. Anyone else takes off on a flight that ends safely.
pub spec fn jumps_only_safely(
  rig: Rig,
  next_phase: Phase,
  before: Activity,
  after: Activity,
) -> Bool {
  :flying(body, _) = after else return true
  before is :flying(_, _) | :riding(_) or ends_safely(rig, next_phase, body, foresight)
}

// A flight that was to end safely within some ticks has now done so, or has one tick less to go.
pub spec fn flies_as_predicted(
  rig: Rig,
  before: Scene,
  after: Scene,
  tumbler: Tumbler,
  ticks: Int,
) -> Bool {
  :flying(body, _) = before.activity(tumbler) else return true
  if not ends_safely(rig, before.phase, body, ticks) { return true }
  match after.activity(tumbler) {
    :flying(moved, _) => ends_safely(rig, after.phase, moved, ticks - 1)
    :heading(_, stance) => rig.has_platform(stance.perch)
    :riding(_) => true
    else => false
  }
}

// A miss starts a fall above the net, and a fall goes straight down on every tick until it's there.
pub spec fn misses_into_net(rig: Rig, phase: Phase, before: Activity, after: Activity) -> Bool {
  match before {
    :flying(body, _) if flight.fly(rig, phase, body).ending == :miss => {
      after is :falling(missed) and missed.at.y >= net_height
    }
    :falling(body) if body.at.y > net_height => {
      after is :falling(lower) and lower.at.x == body.at.x and net_height <= lower.at.y < body.at.y
    }
    :falling(body) => after is :in_net(x, _) and x == body.at.x
    else => true
  }
}

// A rider is thrown upward if somebody lands on the other end, and otherwise stays where they are.
pub spec fn is_thrown_by_landings(before: Scene, after: Scene, tumbler: Tumbler) -> Bool {
  :riding(end) = before.activity(tumbler) else return true
  has_landing = any lander: Tumbler {
    before.activity(lander) is :flying(_, _)
      and after.activity(lander) is :riding(struck)
      and struck != end
  }

  if has_landing {
    after.activity(tumbler) is :flying(body, :thrown) and body.vy > 0
  } else {
    after.activity(tumbler) == :riding(end)
  }
}
