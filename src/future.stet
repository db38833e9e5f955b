// What the rules of one tick add up to, over many ticks on one rig.
import ./act { Scene }
import ./flight { Arc, Ending }
import ./motion { Body }
import ./rigging { Rig, hoop_period }
import ./ring
import ./rules
import ./troupe { Tumbler }

// The scene after this many ticks.
pub spec fn later(rig: Rig, scene: Scene, ticks: Int) -> Scene {
  if ticks <= 0 { scene } else { later(rig, scene, ticks - 1).next(rig) }
}

pub proof fn ticks_add_up(rig: Rig, scene: Scene, first: Int, second: Int) {
  require first >= 0, second >= 0

  claim later(rig, later(rig, scene, first), second) == later(rig, scene, first + second)
}

pub proof fn hoops_keep_turning(rig: Rig, scene: Scene, ticks: Int) {
  require ticks >= 0

  claim later(rig, scene, ticks).phase == (scene.phase + ticks) % hoop_period

  if ticks > 0 { hoops_keep_turning(rig, scene, ticks - 1) }
}

// A flier stays in the air until the predicted tick, and is then on the predicted platform, on the
// predicted end of the seesaw, or falling after the predicted miss.
pub proof fn predictions_come_true(rig: Rig, scene: Scene, tumbler: Tumbler, body: Body, arc: Arc) {
  require scene.activity(tumbler) is :flying(flier, _) and flier == body
  require flight.predict(rig, scene.phase, body) == arc

  claim flies_until(rig, scene, tumbler, arc.ending, arc.ticks)

  flight_runs_its_course(rig, scene, tumbler, body, arc.ending, arc.ticks)
}

spec fn flies_until(rig: Rig, scene: Scene, tumbler: Tumbler, ending: Ending, ticks: Int) -> Bool {
  rules.is_outcome_of(ending, later(rig, scene, ticks).activity(tumbler))
    and every tick in 0..ticks { later(rig, scene, tick).activity(tumbler) is :flying(_, _) }
}

proof fn flight_runs_its_course(
  rig: Rig,
  scene: Scene,
  tumbler: Tumbler,
  body: Body,
  ending: Ending,
  ticks: Int,
) {
  require scene.activity(tumbler) is :flying(flier, _) and flier == body
  require flight.ends_with(rig, scene.phase, body, ending, ticks)
  decreases ticks

  claim flies_until(rig, scene, tumbler, ending, ticks)

  if ticks > 1 {
    next = scene.next(rig)
    moved = flight.fly(rig, scene.phase, body).body
    flight_runs_its_course(rig, next, tumbler, moved, ending, ticks - 1)
    prove every tick in 1..=ticks { later(rig, scene, tick) == later(rig, next, tick - 1) }
  }
}

// Whoever takes off by choice flies until they're on a platform or the seesaw.
pub proof fn a_leap_never_misses(rig: Rig, scene: Scene, tumbler: Tumbler, takeoff: Body) {
  require scene.activity(tumbler) is not :flying(_, _) | :riding(_)
  require scene.next(rig).activity(tumbler) is :flying(body, _) and body == takeoff

  claim flight.predict(rig, scene.next(rig).phase, takeoff) is some(arc)
    and arc.ending is not :miss
    and flies_until(rig, scene.next(rig), tumbler, arc.ending, arc.ticks)

  next = scene.next(rig)
  if flight.predict(rig, next.phase, takeoff) is some(arc) {
    predictions_come_true(rig, next, tumbler, takeoff, arc)
  }
}

// How many ticks a fall has to go.
pub spec fn ticks_to_net(rig: Rig, scene: Scene, tumbler: Tumbler) -> Int {
  decreases scene.activity(tumbler).position().y
  claim result > 0

  :falling(body) = scene.activity(tumbler) else return 1
  if body.at.y <= ring.net_height { 1 } else { 1 + ticks_to_net(rig, scene.next(rig), tumbler) }
}

// Whoever is falling lands in the net right below them, and that counts as a fall.
pub proof fn a_fall_ends_in_the_net(rig: Rig, scene: Scene, tumbler: Tumbler) {
  require scene.activity(tumbler) is :falling(_)
  decreases scene.activity(tumbler).position().y

  spec landed = later(rig, scene, ticks_to_net(rig, scene, tumbler)).activity(tumbler)
  claim landed is :in_net(x, _) and x == scene.activity(tumbler).position().x
  claim landed.has_just_hit_net()

  next = scene.next(rig)
  prove later(rig, scene, 1) == next
  if scene.activity(tumbler).position().y > ring.net_height {
    a_fall_ends_in_the_net(rig, next, tumbler)
    ticks_add_up(rig, scene, 1, ticks_to_net(rig, next, tumbler))
  }
}

// Someone who is in the net has been recovering there all along, unless they fell in meanwhile.
pub proof fn time_in_the_net_runs_out(rig: Rig, scene: Scene, tumbler: Tumbler, ticks: Int) {
  require ticks >= 0
  require every tick in 1..=ticks {
    not later(rig, scene, tick).activity(tumbler).has_just_hit_net()
  }

  claim if later(rig, scene, ticks).activity(tumbler) is :in_net(_, left) {
    scene.activity(tumbler) is :in_net(_, was_left) and left + ticks <= was_left
  }

  if ticks > 0 { time_in_the_net_runs_out(rig, scene, tumbler, ticks - 1) }
}
