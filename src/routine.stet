// The act as it runs on one rig, and the judge that notices when it repeats.
import ./act { Scene }
import ./applause { Feat }
import ./rigging { Rig }
import ./troupe { Tumbler }

// What happened over a stretch of the act.
pub data Tally {
  ticks: Int = 0,
  applause: Int = 0,
  hoops: Int = 0,
  falls: Int = 0,
  ticks_on_floor: Int = 0,
}

fn Tally.after(self, scene: Scene, feat: Feat) -> Tally {
  Tally {
    ticks: @ticks + 1,
    applause: @applause + feat.points(),
    hoops: @hoops + feat.hoops,
    falls: @falls + falls_in(scene),
    ticks_on_floor: @ticks_on_floor
      + scene.activities.count(activity => activity.position().y == 0),
  }
}

// How many tumblers have just landed in the net.
fn falls_in(scene: Scene) -> Size {
  scene.activities.count(activity => activity is :in_net(_, left) and left == troupe.recovery_time)
}

fn Tally.since(self, earlier: Tally) -> Tally {
  Tally {
    ticks: @ticks - earlier.ticks,
    applause: @applause - earlier.applause,
    hoops: @hoops - earlier.hoops,
    falls: @falls - earlier.falls,
    ticks_on_floor: @ticks_on_floor - earlier.ticks_on_floor,
  }
}

pub type Verdict = stalled | has_falls | endless

// The verdict on one lap of a loop. Anyone aloft earns applause, so silence means that nobody flew.
pub fn Tally.verdict(self) -> Verdict {
  if @falls > 0 { :has_falls } else if @applause == 0 { :stalled } else { :endless }
}

// The rig can't be changed, so an edit has to start a new Routine, which has no verdict.
pub type Routine {
  pub readonly rig: Rig,
  pub readonly scene: Scene,
  // One lap of the loop, once the act has come back to an earlier scene.
  pub readonly lap: Tally? = none,
  pub readonly tally: Tally = Tally {},
  // The tally at each earlier scene. A loop has to bring the hoops back around, so it's enough to
  // keep the scenes whose phase is 0.
  seen: Map<Scene, Tally> = Map(),
}

pub fn Routine.new(take rig: Rig, scene: Scene) -> Routine { Routine { rig, scene } }

pub fn Routine.tick(edit self) -> Feat {
  feat = applause.feat(@rig, @scene)
  if @lap is none and @scene.phase == 0 { @seen[@scene] = @tally }
  @tally = @tally.after(@scene, feat)
  @scene = @scene.next(@rig)
  if @lap is none and @seen.get(@scene) is some(earlier) { @lap = @tally.since(earlier) }

  feat
}
