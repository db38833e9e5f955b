// What the rules of one tick add up to, over many ticks on one rig.
import ./act { Scene }
import ./flight { Arc, Ending }
import ./motion { Body }
import ./rigging { Rig }
import ./rules
import ./troupe { Tumbler }

// The scene after this many ticks.
pub spec fn later(rig: Rig, scene: Scene, ticks: Int) -> Scene {
  if ticks <= 0 { scene } else { later(rig, scene, ticks - 1).next(rig) }
}

pub proof fn ticks_add_up(rig: Rig, scene: Scene, first: Int, second: Int) {
  require first >= 0, second >= 0

  claim later(rig, later(rig, scene, first), second) == later(rig, scene, first + second)
}

// A flier stays in the air until the predicted tick, and is then on the predicted platform, on the
// predicted end of the seesaw, or falling after the predicted miss.
pub proof fn predictions_come_true(rig: Rig, scene: Scene, tumbler: Tumbler, body: Body, arc: Arc) {
  require scene.activity(tumbler) is :flying(flier, _) and flier == body
  require flight.predict(rig, scene.phase, body) == arc

  claim flies_until(rig, scene, tumbler, arc.ending, arc.ticks)

  flight_runs_its_course(rig, scene, tumbler, body, arc.ending, arc.ticks)
}

spec fn flies_until(rig: Rig, scene: Scene, tumbler: Tumbler, ending: Ending, ticks: Int) -> Bool {
  rules.is_outcome_of(ending, later(rig, scene, ticks).activity(tumbler))
    and every tick in 0..ticks { later(rig, scene, tick).activity(tumbler) is :flying(_, _) }
}

proof fn flight_runs_its_course(
  rig: Rig,
  scene: Scene,
  tumbler: Tumbler,
  body: Body,
  ending: Ending,
  ticks: Int,
) {
  require scene.activity(tumbler) is :flying(flier, _) and flier == body
  require flight.ends_with(rig, scene.phase, body, ending, ticks)
  decreases ticks

  claim flies_until(rig, scene, tumbler, ending, ticks)

  if ticks > 1 {
    next = scene.next(rig)
    moved = flight.fly(rig, scene.phase, body).body
    prove flight.fly(rig, scene.phase, body).ending is none
    prove rules.follows_flight(rig, scene.phase, scene.activity(tumbler), next.activity(tumbler))
    prove flight.ends_with(rig, next.phase, moved, ending, ticks - 1)
    flight_runs_its_course(rig, next, tumbler, moved, ending, ticks - 1)
    prove every tick in 1..=ticks { later(rig, scene, tick) == later(rig, next, tick - 1) } by {
      ticks_add_up(rig, scene, 1, tick - 1)
    }
  }
}
