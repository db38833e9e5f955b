// What the crowd makes of each tick.
import ./act { Scene }
import ./flight
import ./rigging { Phase, Rig }
import ./troupe { Activity, Tumbler }

const points_per_hoop = 100

pub type Bodies = Int where 0 <= it <= troupe.size
pub type Hoops = Int where 0 <= it <= troupe.size * rigging.max_props

// Someone who is falling after a miss doesn't count as aloft.
pub data Feat { aloft: Bodies, hoops: Hoops }

// What happens in the tick that starts from this scene.
pub fn feat(rig: Rig, scene: Scene) -> Feat {
  claim never panics
  claim result.aloft == scene.activities.count(activity => activity is :flying(_, _))
  claim (result.points() > 0) == any tumbler: Tumbler { scene.activity(tumbler) is :flying(_, _) }
  claim result.hoops == scene.activities.sum(activity => hoops_cleared(rig, scene.phase, activity))
  claim if result.hoops > 0 { result.aloft > 0 }

  var aloft = 0, hoops = 0
  for activity in scene.activities {
    invariant 0 <= hoops <= aloft * rigging.max_props

    :flying(body, _) = activity else continue
    aloft += 1
    hoops += flight.fly(rig, scene.phase, body).hoops
  }

  Feat { aloft, hoops }
}

spec fn hoops_cleared(rig: Rig, phase: Phase, activity: Activity) -> Int {
  if activity is :flying(body, _) { flight.fly(rig, phase, body).hoops } else { 0 }
}

// Each body aloft multiplies what the others earn.
pub fn Feat.points(self) -> Size { @aloft * (@aloft + points_per_hoop * @hoops) }

// Hoops are only ever cleared by someone who is aloft.
pub proof fn more_earns_more(lesser: Feat, greater: Feat) {
  require lesser.aloft <= greater.aloft, lesser.hoops <= greater.hoops, lesser != greater
  require greater.aloft > 0

  claim lesser.points() < greater.points()
}
